// The terms that the searches' claims are stated in. None of this is compiled.

// The first `size` bytes of the delimiter are in the text at `at`.
pub spec fn agrees(text: [u8], delimiter: [u8], at: Int, size: Int) -> Bool {
  0 <= at
    and 0 <= size <= delimiter.size
    and at + size <= text.size
    and every k in 0..size { text[at + k] == delimiter[k] }
}

// The delimiter is in the text at `at`, or would be if the right bytes came next. `is_final` says
// that none will.
pub spec fn may_occur(text: [u8], delimiter: [u8], at: Int, is_final: Bool) -> Bool {
  agrees(
    text,
    delimiter,
    at,
    if is_final { delimiter.size } else { min(delimiter.size, text.size - at) },
  )
}

// None of the delimiters can start in the first `size` bytes of the text.
pub spec fn is_body(any_of: [List<u8>], text: [u8], size: Int, is_final: Bool) -> Bool {
  0 <= size <= text.size and every delimiter in any_of {
    every at in 0..size { not may_occur(text, delimiter, at, is_final) }
  }
}

// One of the delimiters takes up `size` bytes at `at`, and no longer one can start there.
pub spec fn is_longest_match(
  any_of: [List<u8>],
  text: [u8],
  at: Int,
  size: Int,
  is_final: Bool,
) -> Bool {
  (any delimiter in any_of { delimiter.size == size and agrees(text, delimiter, at, size) })
    and every delimiter in any_of {
      if delimiter.size > size { not may_occur(text, delimiter, at, is_final) }
    }
}

// The text from `at` on is empty, or else more bytes could turn all of it into a delimiter.
pub spec fn is_undecided(any_of: [List<u8>], text: [u8], at: Int, is_final: Bool) -> Bool {
  at == text.size or any delimiter in any_of {
    at + delimiter.size > text.size and may_occur(text, delimiter, at, is_final)
  }
}

pub spec fn has_same_members(a: [List<u8>], b: [List<u8>]) -> Bool {
  (every delimiter in a { b.has(delimiter) }) and every delimiter in b { a.has(delimiter) }
}

// How far a search may look, not counting a delimiter's own size, to find a body of `size` bytes.
// It may look at 256 bytes straight away, so that a short section takes one round, and each later
// round may double the distance.
pub spec fn most_look_ahead(size: Int) -> Int { 2 * size + 256 }
