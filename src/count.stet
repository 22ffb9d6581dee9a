// Finds the end of a body that has an exact number of bytes.

import ./stop { Stop }

// `left` of the body's `count` bytes haven't been released yet.
pub type Countdown { pub readonly count: Size, pub readonly left: Size }

pub fn Countdown.new(count: Size) -> Countdown { Countdown { count, left: count } }

// A count needs no marker, so its delimiter is empty.
pub fn Countdown.find(self, unread: [u8]) -> Stop {
  if unread.size < @left { Stop { body: unread.size } } else { Stop { body: @left, delimiter: 0 } }
}

// Moves on, as `size` bytes of the body are released.
pub fn Countdown.release(edit self, size: Size) {
  proved require size <= @left

  @left -= size
}
