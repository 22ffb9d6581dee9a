// Finds the end of a line, which is LF or CR LF.

import ./stop { Stop }

// The first `checked` unread bytes have no LF, so a long line in small chunks is searched only
// once.
pub type LineSearch { checked: Size }

pub spec fn line_endings() -> [List<u8>] { [['\r', '\n'], ['\n']] }

pub spec fn LineSearch.is_within(self, unread: [u8]) -> Bool { @checked <= unread.size }

pub spec fn LineSearch.is_sound(self, unread: [u8]) -> Bool {
  @is_within(unread) and every at in 0..@checked { unread[at] != '\n' }
}

// The search is at least as far on as it was, before `released` bytes left the front.
pub spec fn LineSearch.has_kept_up(self, earlier: LineSearch, released: Int) -> Bool {
  @checked + released >= earlier.checked
}

// The search is no further ahead than it was, or else than a CR LF at `distance` would reach.
pub spec fn LineSearch.is_ahead_at_most(self, distance: Int, earlier: LineSearch) -> Bool {
  @checked <= max(earlier.checked, distance + 2)
}

pub fn LineSearch.new() -> LineSearch { LineSearch { checked: 0 } }

// `is_final` says that no more bytes will follow `unread`.
pub fn LineSearch.find(edit self, unread: [u8], is_final: Bool, max_size: Size) -> Stop {
  proved require @is_within(unread)
  claim if (old self).is_sound(unread) {
    @is_sound(unread) and result.is_right_up_to(max_size, line_endings(), unread, is_final)
  }

  // This holds whatever the checked bytes are, so it's false of a search that starts at the front.
  claim @has_kept_up(old self, 0)
  claim @is_ahead_at_most(min(max_size, result.body), old self)

  // A line that fits has ended by here, even with a CR LF.
  end = (max_size + 2).clamp(@checked, unread.size)
  @checked += unread[@checked..end].find_or_end('\n')
  follows_return = @checked > 0 and unread[@checked - 1] == '\r'
  body = if follows_return { @checked - 1 } else { @checked }
  if @checked < end { return Stop { body, delimiter: @checked + 1 - body } }

  // A last CR is held back for as long as an LF might follow it.
  Stop { body: if is_final and end == unread.size { end } else { body } }
}

// Moves on, as the first `size` unread bytes are released.
pub fn LineSearch.release(edit self, size: Size) { @checked = max(@checked - size, 0) }
