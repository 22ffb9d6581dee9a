// Finds the end of a line, which is LF or CR LF.

import cost
import ./stop { Stop }

// The first `checked` unread bytes have no LF, so a long line in small chunks is searched only
// once.
pub type LineSearch { checked: Size }

pub spec fn line_endings() -> [List<u8>] { [['\r', '\n'], ['\n']] }

pub spec fn LineSearch.is_sound(self, unread: [u8]) -> Bool {
  @checked <= unread.size and every at in 0..@checked { unread[at] != '\n' }
}

// The most steps that searching the rest of `size` unread bytes can take.
pub spec fn LineSearch.work_left(self, size: Int) -> Int { size - @checked }

pub fn LineSearch.new() -> LineSearch { LineSearch { checked: 0 } }

// `is_final` says that no more bytes will follow `unread`.
pub fn LineSearch.find(edit self, unread: [u8], is_final: Bool) -> Stop {
  proved require @is_sound(unread)
  claim @is_sound(unread) and result.is_right(line_endings(), unread, is_final)
  claim cost.steps() + @work_left(unread.size) <= (old self).work_left(unread.size)

  @checked += unread[@checked..].find_or_end('\n')
  follows_return = @checked > 0 and unread[@checked - 1] == '\r'
  body = if follows_return { @checked - 1 } else { @checked }
  if @checked < unread.size { return Stop { body, delimiter: @checked + 1 - body } }

  // A last CR is held back for as long as an LF might follow it.
  Stop { body: if is_final { unread.size } else { body } }
}

// Moves on, as the first `size` unread bytes are released.
pub fn LineSearch.release(edit self, size: Size) { @checked = max(@checked - size, 0) }
