// This file is only here for its proofs, and the package's users can't import it.
//
// The reader's own claims are about the bytes that it has seen so far. These are about the whole
// input, and don't mention chunks or partial matches, so they show that chunking doesn't matter.

must only panic explicitly

part laws/limits, laws/round_trip, laws/switching

import system
import ./delimited { Delimiters, Piece, Prefix, Reader, TooLong, Whole, join, never_matches_early }
import ./src/rules { is_body, is_longest_match, may_occur }

// The delimiter is none if the input ended first.
pub data Section { body: List<u8>, delimiter: List<u8>? }

spec fn Section.size(self) -> Int { @body.size + (@delimiter?.size else 0) }

// This is the section that starts at `start`. It has `count` bytes, or if that's none, it ends at
// the earliest and then the longest of `any_of`.
spec fn Section.is_right(self, any_of: [List<u8>], count: Int?, input: [u8], start: Int) -> Bool {
  end = start + @body.size
  0 <= start <= end <= input.size
    and @body == input[start..end]
    and has_no_match(any_of, input, start, end)
    and match (@delimiter, count) {
      (some(found), none) => is_longest_at(any_of, input, end, found)
      (some(found), some(size)) => found.is_empty() and @body.size == size
      (none, none) => end == input.size
      (none, some(size)) => end == input.size and @body.size < size
    }
}

spec fn has_no_match(any_of: [List<u8>], input: [u8], start: Int, end: Int) -> Bool {
  every delimiter in any_of {
    every at in start..end { not appears_at(input, delimiter, at) }
  }
}

// `found` is one of the delimiters and is at `at`, and no longer one is.
spec fn is_longest_at(any_of: [List<u8>], input: [u8], at: Int, found: [u8]) -> Bool {
  appears_at(input, found, at)
    and (any delimiter in any_of { delimiter == found })
    and every delimiter in any_of {
      if appears_at(input, delimiter, at) { delimiter.size <= found.size }
    }
}

// A reader in any state, which has been given the first `fed` bytes of the input, and wasn't
// finished too soon. Once the chunk sizes run out, the rest is one chunk.
pub type Stream { reader: Reader, input: List<u8>, fed: Size, chunk_sizes: List<Size> }
  claim @reader.unread().size <= @fed <= @input.size
  claim @reader.unread() == @input[@fed - @reader.unread().size..@fed]
  claim not @reader.is_finished or @fed == @input.size

// The reader was called more often than any section needs. The laws say that this never happens.
pub data Stuck {}

pub fn Stream.new(input: [u8], chunk_sizes: [Size]) -> Stream {
  Stream { reader: Reader(), input, fed: 0, chunk_sizes }
}

// Where the first unread byte is in the input.
spec fn Stream.position(self) -> Int { @fed - @reader.unread().size }

// How many bytes of a counted body are still to come.
spec fn Stream.count_left(self) -> Int? { @reader.countdown()?.left }

// The stream stands at the start of `section`.
spec fn Stream.is_before(self, section: Section) -> Bool {
  section.is_right(@reader.any_of(), @count_left(), @input, @position())
}

// Reading `section` took the stream from `before` to here. The section is right, the reader stands
// just after it, and a count that was completed starts afresh.
spec fn Stream.has_read(self, section: Section, before: Stream) -> Bool {
  before.is_before(section)
    and @position() == before.position() + section.size()
    and @is_like(before)
    and if @reader.countdown() is some(countdown) {
      if section.delimiter is none {
        before.count_left() == countdown.left + section.body.size
      } else {
        countdown.left == countdown.count
      }
    }
}

// Both have the same input, and expect the same kind of section.
spec fn Stream.is_like(self, other: Stream) -> Bool {
  @input == other.input
    and @reader.any_of() == other.reader.any_of()
    and @reader.countdown()?.count == other.reader.countdown()?.count
}

// Both stand at the same place in the same section, though one may have been given more input.
spec fn Stream.is_level_with(self, other: Stream) -> Bool {
  @is_like(other) and @position() == other.position() and @count_left() == other.count_left()
}

// The most times that the reader can still ask for input.
fn Stream.feeds_left(self) -> Int {
  if @reader.is_finished { 0 } else if @fed == @input.size { 1 } else { @chunk_sizes.size + 2 }
}

fn Stream.feed(edit self) {
  proved require not @reader.is_finished
  claim @is_level_with(old self) and @feeds_left() < (old self).feeds_left()
  claim @reader.body_taken() == (old self).reader.body_taken()

  if @fed == @input.size { return @reader.finish() }
  end = min(@fed + (@chunk_sizes.pop() else @input.size), @input.size)
  @reader.push(@input[@fed..end])
  @fed = end
}

// Reads what's left of the current section, whatever its kind, with `next_piece`.
pub fn Stream.read_in_pieces(edit self) -> Section fails Stuck {
  spec any_of = (old self).reader.any_of()
  spec start = (old self).position()

  claim succeeds and @has_read(result, old self)

  var body = List<u8>()
  most_calls = @input.size + @feeds_left() + 1
  for calls in 0..most_calls {
    invariant @is_like(old self) and @position() == start + body.size
    invariant body == @input[start..@position()]
      and has_no_match(any_of, @input, start, @position())
    invariant if (old self).count_left() is some(count) { @count_left() == count - body.size }
    invariant calls + @feeds_left() <= body.size + (old self).feeds_left()

    spec at = @position()
    match @reader.next_piece() {
      :bytes(piece) => {
        proof body_stays_body(any_of, @input, at, @fed, piece.size, @reader.is_finished)
        body.extend(piece)
      }
      :end(delimiter) => return Section { body, delimiter }
      :input_ended => return Section { body, delimiter: none }
      :needs_input => @feed()
    }
  }

  fail Stuck {}
}

// The same with `next_whole`, which refuses a body exactly when it's longer than `max_size`, with
// what was taken of it before. A body that has no more bytes and no end isn't refused.
pub fn Stream.read_whole(edit self, max_size: Size) -> Section fails Stuck | TooLong {
  spec any_of = (old self).reader.any_of()
  spec start = (old self).position()
  spec taken = (old self).reader.body_taken()

  claim never fails Stuck
  claim if succeeds { @has_read(result, old self) and result.body.size <= max_size }
  claim if succeeds and max_size < system.no_limit {
    taken + result.body.size <= max_size or (result.body.is_empty() and result.delimiter is none)
  }

  claim if fails {
    @is_level_with(old self) and every section: Section {
      if @is_before(section) { taken + section.body.size > max_size }
    }
  }

  for calls in 0..@feeds_left() + 1 {
    invariant @is_level_with(old self) and calls + @feeds_left() <= (old self).feeds_left()
    invariant @reader.body_taken() == taken

    proof if @reader.has_body_of(max_size + 1 - taken) {
      body_stays_body(any_of, @input, start, @fed, max_size + 1 - taken, @reader.is_finished)
    }

    match @reader.next_whole(max_size) {
      :section(body, delimiter) => {
        proof body_stays_body(any_of, @input, start, @fed, body.size, @reader.is_finished)
        return Section { body, delimiter }
      }
      :cut_off(body) => {
        proof body_stays_body(any_of, @input, start, @fed, body.size, @reader.is_finished)
        return Section { body, delimiter: none }
      }
      :input_ended => return Section { body: [], delimiter: none }
      :needs_input => @feed()
    }
  }

  fail Stuck {}
}

// Bytes that were certain to be body stay so, whatever comes after them.
proof fn body_stays_body(
  any_of: [List<u8>],
  input: [u8],
  start: Int,
  end: Int,
  size: Int,
  is_final: Bool,
) {
  require 0 <= start <= end <= input.size, not is_final or end == input.size
  require is_body(any_of, input[start..end], size, is_final)
  claim has_no_match(any_of, input, start, start + size)

  prove every delimiter in any_of {
    every at in start..start + size { not appears_at(input, delimiter, at) }
  } by {
    prove not may_occur(input[start..end], delimiter, at - start, is_final)
  }
}
