// The search for the end of the current section, whichever kind it is.

import ./count { Countdown }
import ./delimiters { DelimiterSearch }
import ./line { LineSearch, line_endings }
import ./rules { most_look_ahead }
import ./stop { Stop }

pub type Search = line(LineSearch) | count(Countdown) | until(DelimiterSearch)

// The delimiters that can end the section.
pub spec fn Search.any_of(self) -> [List<u8>] {
  match self {
    :line(_) => line_endings()
    :count(_) => []
    :until(search) => search.any_of()
  }
}

pub spec fn Search.countdown(self) -> Countdown? {
  if self is :count(countdown) { countdown } else { none }
}

// All that the search remembers about the unread bytes is true.
pub spec fn Search.is_sound(self, unread: [u8], is_final: Bool) -> Bool {
  match self {
    :line(search) => search.is_sound(unread)
    :count(_) => true
    :until(search) => search.is_sound(unread, is_final)
  }
}

// The search is at least as far on as it was, before `released` bytes left the front.
pub spec fn Search.has_kept_up(self, earlier: Search, released: Int) -> Bool {
  match self {
    :line(search) => earlier is :line(before) and search.has_kept_up(before, released)
    :count(_) => earlier is :count(_)
    :until(search) => earlier is :until(before) and search.has_kept_up(before, released)
  }
}

// The search is no further ahead than it was, or else than a delimiter at `distance` would reach.
pub spec fn Search.is_ahead_at_most(self, distance: Int, earlier: Search) -> Bool {
  match self {
    :line(search) => earlier is :line(before) and search.is_ahead_at_most(distance, before)
    :count(_) => earlier is :count(_)
    :until(search) => earlier is :until(before) and search.is_ahead_at_most(distance, before)
  }
}

// `unread` may have grown since the last call, and may only have shrunk as `release` was told.
// `is_final` says that no more bytes will follow it. A body of more than `max_size` bytes may be
// longer than the result says, and its delimiter means nothing.
pub fn Search.find(edit self, unread: [u8], is_final: Bool, max_size: Size) -> Stop {
  proved require @is_sound(unread, is_final)
  claim @is_sound(unread, is_final) and @any_of() == (old self).any_of()
  claim @countdown() == (old self).countdown()
  claim if old self is :count(countdown) {
    result == countdown.find(unread)
  } else {
    result.is_right_up_to(max_size, @any_of(), unread, is_final)
  }

  claim @has_kept_up(old self, 0)
  claim @is_ahead_at_most(min(max_size + 1, most_look_ahead(result.body)), old self)

  match edit self {
    :line(search) => search.find(unread, is_final, max_size)
    :count(countdown) => countdown.find(unread)
    :until(search) => search.find(unread, is_final, max_size)
  }
}

// Moves on, as the first `size` unread bytes are released.
pub fn Search.release(
  edit self,
  size: Size,
  unread: ProofOnly<List<u8>>,
  is_final: ProofOnly<Bool>,
) {
  proved require @is_sound(unread, is_final) and size <= unread.size <= Size.largest()
  proved require if @countdown() is some(countdown) { size <= countdown.left }
  claim @is_sound(unread[size..], is_final) and @any_of() == (old self).any_of()
  claim @has_kept_up(old self, size) and @is_ahead_at_most(0, old self)

  match edit self {
    :line(search) => search.release(size)
    :count(countdown) => countdown.release(size)
    :until(search) => search.release(size, unread, is_final)
  }
}

// Goes on to another section of the same kind. A count starts afresh, but what a search for
// delimiters has learned about the unread bytes is still true.
pub inline fn Search.start_next_section(edit self) {
  if edit self is :count(countdown) { countdown = Countdown(countdown.count) }
}
