// The terms that the reader's claims are stated in. None of this is compiled.

part of delimited

// The bytes of the input that a result holds, in order.
pub spec fn Piece.released(self) -> [u8] {
  match self {
    :bytes(bytes) | :end(bytes) => bytes
    :needs_input | :input_ended => []
  }
}

pub spec fn Whole.released(self) -> [u8] {
  match self {
    :section(body, delimiter) => body + delimiter
    :cut_off(body) => body
    :needs_input | :input_ended => []
  }
}

// The delimiters that can end the current section. A counted body has none.
pub spec fn Reader.any_of(self) -> [List<u8>] { @search.any_of() }

pub spec fn Reader.expects_line(self) -> Bool { @search is :line(_) }

// The delimiters may be in any order, and may be repeated.
pub spec fn Reader.expects_until(self, any_of: Delimiters) -> Bool {
  @search is :until(_) and has_same_members(@any_of(), any_of.any_of())
}

// How many bytes of the input are in the reader's memory, whether or not they've been released.
pub spec fn Reader.bytes_kept(self) -> Int { @buffer.bytes.size }

// No search has lost its place in the input since `earlier`. A `push` releases nothing.
pub spec fn Reader.has_kept_up(self, earlier: Reader) -> Bool {
  @search.has_kept_up(earlier.search, max(earlier.unread().size - @unread().size, 0))
}

// No search is further ahead of the first unread byte than it was in `earlier`, or else it's ahead
// by at most `distance` and the size of its delimiter.
pub spec fn Reader.is_ahead_at_most(self, distance: Int, earlier: Reader) -> Bool {
  @search.is_ahead_at_most(distance, earlier.search)
}

// Both hold the same bytes, and their searches know the same things about them.
spec fn Reader.has_same_search(self, other: Reader) -> Bool {
  identical(@buffer, other.buffer) and identical(@search, other.search)
}

// The size of a counted body, and how much of it is still to be released.
internal spec fn Reader.countdown(self) -> Countdown? { @search.countdown() }

// Both readers expect the same kind of section, and agree on whether the input has ended.
pub spec fn Reader.has_settings_of(self, other: Reader) -> Bool {
  @is_finished == other.is_finished
    and @any_of() == other.any_of()
    and @countdown()?.count == other.countdown()?.count
}

// How much of the current section's body has been taken, up to `system.no_limit`.
pub spec fn Reader.body_taken(self) -> Int { @taken }

// The `size` bytes that were released since `earlier` count as body, unless they ended the section.
pub spec fn Reader.has_counted(self, size: Int, ends_section: Bool, earlier: Reader) -> Bool {
  @body_taken() == if ends_section { 0 } else { min(earlier.body_taken() + size, system.no_limit) }
}

// There are `size` unread bytes, and they don't run past the end of a counted body.
spec fn Reader.can_release(self, size: Int) -> Bool {
  size <= @unread().size and if @countdown() is some(countdown) { size <= countdown.left }
}

// `bytes` are the first `size` that were unread in `earlier`, and the search has moved with them.
spec fn Reader.has_released(self, bytes: [u8], size: Int, earlier: Reader) -> Bool {
  0 <= size <= earlier.unread().size
    and bytes == earlier.unread()[..size]
    and @unread() == earlier.unread()[size..]
    and @has_settings_of(earlier)
    and @has_kept_up(earlier)
    and @is_ahead_at_most(0, earlier)
}

// What `next_piece` has to return for a line, or a body that ends at a delimiter.
pub spec fn Piece.is_right_until(self, any_of: [List<u8>], unread: [u8], is_final: Bool) -> Bool {
  match self {
    :bytes(bytes) => bytes.size > 0
      and is_body(any_of, unread, bytes.size, is_final)
      and not is_body(any_of, unread, bytes.size + 1, is_final)
    :end(delimiter) => is_longest_match(any_of, unread, 0, delimiter.size, is_final)
    :needs_input => not is_final and is_undecided(any_of, unread, 0, is_final)
    :input_ended => is_final and unread.size == 0
  }
}

// What `next_piece` has to return for a counted body, and what's left of the count afterward.
internal spec fn Piece.is_right_count(
  self,
  before: Countdown,
  after: Countdown,
  unread: [u8],
  is_final: Bool,
) -> Bool {
  match self {
    :bytes(bytes) =>
      0 < bytes.size == min(before.left, unread.size) and after.left == before.left - bytes.size
    :end(delimiter) => before.left == 0 and delimiter.size == 0 and after.left == before.count
    :needs_input => not is_final and unread.size == 0 < before.left == after.left
    :input_ended => is_final and unread.size == 0 < before.left == after.left
  }
}

// The same two, for `next_whole`.
pub spec fn Whole.is_right_until(self, any_of: [List<u8>], unread: [u8], is_final: Bool) -> Bool {
  match self {
    :section(body, delimiter) => is_body(any_of, unread, body.size, is_final)
      and is_longest_match(any_of, unread, body.size, delimiter.size, is_final)
    :cut_off(body) =>
      is_final and 0 < body.size == unread.size and is_body(any_of, unread, body.size, is_final)
    :needs_input => not is_final and any at in 0..unread.size + 1 {
      is_body(any_of, unread, at, is_final) and is_undecided(any_of, unread, at, is_final)
    }
    :input_ended => is_final and unread.size == 0
  }
}

internal spec fn Whole.is_right_count(
  self,
  before: Countdown,
  after: Countdown,
  unread: [u8],
  is_final: Bool,
) -> Bool {
  match self {
    :section(body, delimiter) =>
      body.size == before.left and delimiter.size == 0 and after.left == before.count
    :cut_off(body) => is_final
      and 0 < body.size == unread.size
      and body.size < before.left
      and after.left == before.left - body.size
    :needs_input => not is_final and unread.size < before.left == after.left
    :input_ended => is_final and unread.size == 0 < before.left == after.left
  }
}

// At least `size` of the unread bytes are certain to be in the current section's body.
pub spec fn Reader.has_body_of(self, size: Int) -> Bool {
  is_body(@any_of(), @unread(), size, @is_finished)
    and if @countdown() is some(countdown) { size <= countdown.left }
}

// The current section's body is certain to have more than `max_size` bytes, released or not.
pub spec fn Reader.is_over(self, max_size: Int) -> Bool {
  max_size < system.no_limit
    and (@body_taken() > max_size or @has_body_of(max_size + 1 - @body_taken()))
}

// Either some more of the body is certain, or the section's end is.
pub spec fn Reader.has_piece_or_end(self) -> Bool {
  @has_body_of(1) or @countdown()?.left == 0 or any delimiter in @any_of() {
    is_longest_match(@any_of(), @unread(), 0, delimiter.size, @is_finished)
  }
}
