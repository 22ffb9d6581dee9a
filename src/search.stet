// The search for the end of the current section, whichever kind it is.

import ./count { Countdown }
import ./delimiters { DelimiterSearch }
import ./line { LineSearch }
import ./stop { Stop }

pub type Search = line(LineSearch) | count(Countdown) | until(DelimiterSearch)

// `unread` may have grown since the last call, and may only have shrunk as `release` was told.
// `is_final` says that no more bytes will follow it.
pub fn Search.find(edit self, unread: [u8], is_final: Bool) -> Stop {
  match edit self {
    :line(search) => search.find(unread, is_final)
    :count(countdown) => countdown.find(unread)
    :until(search) => search.find(unread, is_final)
  }
}

// Moves on, as the first `size` unread bytes are released. If they end the section, the search goes
// on to another of the same kind.
pub fn Search.release(edit self, size: Size, ends_section: Bool) {
  match edit self {
    :line(search) => search.release(size)
    :count(countdown) => {
      countdown.release(size)
      if ends_section { countdown = Countdown(countdown.count) }
    }
    :until(search) => search.release(size)
  }
}
