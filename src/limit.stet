// Holds a section's body to a `max_size`. The pieces that were already taken count toward it.

import system

// The size of a body that has `taken` bytes and then `more`. A stream has no largest size, so this
// stops at `system.no_limit`, which is over every `max_size` but that one.
pub inline fn body_size(taken: Size, more: Size) -> Size { min(taken + more, system.no_limit) }

// How many more bytes the body may have. Taking pieces doesn't use up `system.no_limit`.
pub inline fn room_left(max_size: Size, taken: Size) -> Size {
  if max_size == system.no_limit { system.no_limit } else { max(max_size - taken, 0) }
}
