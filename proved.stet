// This file is only here for its proofs, and the package's users can't import it.
//
// The reader's own claims are about the bytes that it has seen so far. This one is about the whole
// input, and doesn't mention chunks or partial matches, so it shows that chunking doesn't matter.

part laws/limits

import cost
import ./delimited { Reader, TooLong, Whole }
import ./src/rules { is_body, is_longest_match, may_occur }

// The delimiter is none if the input ended first.
pub data Section { body: List<u8>, delimiter: List<u8>? }

// Reads a line, or a body that ends at a delimiter, from whatever state the reader is in. The input
// starts with the reader's unread bytes. Once the chunk sizes run out, the rest is one chunk.
pub fn read_section(edit reader: Reader, input: [u8], chunk_sizes: [Size]) -> Section {
  spec any_of = (old reader).any_of()

  proved require reader.countdown() is none and holds(reader, input, 0, reader.unread().size)
  claim result.body.is_prefix_of(input) and has_no_match_before(any_of, input, result.body.size)
  claim match result.delimiter {
    some(found) => is_longest_at(any_of, input, result.body.size, found)
    none => result.body == input
  }

  var body = List<u8>(), fed = reader.unread().size, sizes = copy chunk_sizes
  loop {
    invariant reader.any_of() == any_of and reader.countdown() is none
    invariant holds(reader, input, body.size, fed) and body == input[..body.size]

    match reader.next_piece() {
      :bytes(piece) => {
        proof body_stays_body(any_of, input, body.size, fed, piece.size, reader.is_finished)
        body.extend(piece)
      }
      :end(delimiter) => return Section { body, delimiter }
      :input_ended => return Section { body, delimiter: none }
      :needs_input => if fed == input.size {
        reader.finish()
      } else {
        end = min(fed + (sizes.pop() else input.size), input.size)
        reader.push(input[fed..end])
        fed = end
      }
    }
  }
}

// The reader's unread bytes are the input from `start` to `end`, and it wasn't finished too soon.
spec fn holds(reader: Reader, input: [u8], start: Int, end: Int) -> Bool {
  0 <= start <= end <= input.size
    and reader.unread() == input[start..end]
    and (not reader.is_finished or end == input.size)
}

spec fn has_no_match_before(any_of: [List<u8>], input: [u8], end: Int) -> Bool {
  every delimiter in any_of {
    every at in 0..end { not appears_at(input, delimiter, at) }
  }
}

// `found` is one of the delimiters and is at `at`, and no longer one is.
spec fn is_longest_at(any_of: [List<u8>], input: [u8], at: Int, found: [u8]) -> Bool {
  appears_at(input, found, at)
    and (any delimiter in any_of { delimiter == found })
    and every delimiter in any_of {
      if appears_at(input, delimiter, at) { delimiter.size <= found.size }
    }
}

// Bytes that were certain to be body stay so, whatever comes after them.
proof fn body_stays_body(
  any_of: [List<u8>],
  input: [u8],
  start: Int,
  end: Int,
  size: Int,
  is_final: Bool,
) {
  require 0 <= start <= end <= input.size, not is_final or end == input.size
  require is_body(any_of, input[start..end], size, is_final),
    has_no_match_before(any_of, input, start)
  claim has_no_match_before(any_of, input, start + size)

  prove every delimiter in any_of {
    every at in start..start + size { not appears_at(input, delimiter, at) }
  } by {
    prove not may_occur(input[start..end], delimiter, at - start, is_final)
  }
}
