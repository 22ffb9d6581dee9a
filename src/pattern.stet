// Searches a growing text for one delimiter, by the Knuth-Morris-Pratt method. No byte is searched
// twice, however long the delimiter is and however the text arrives.

import ./rules { agrees, may_occur }

// How much of a delimiter's front is used to skip ahead with vector instructions. A few bytes rule
// out nearly every position, and more would add to the cost of each small chunk.
const lead_size = 8

pub type Pattern {
  pub readonly bytes: List<u8>,

  // `borders[n]` is the size of the longest prefix of `bytes[..n]`, short of all of it, that's also
  // its suffix. That much of a match of n bytes survives when the match fails.
  borders: List<Size>,
}
  claim @bytes.size > 0 and @borders.size == @bytes.size + 1 and @borders[0] == 0
  claim every n in 1..@borders.size { is_longest_border(@bytes, n, @borders[n]) }

spec fn is_longest_border(bytes: [u8], n: Int, border: Int) -> Bool {
  border < n
    and agrees(bytes, bytes, n - border, border)
    and every at in 1..n - border { not agrees(bytes, bytes, at, n - at) }
}

// The earliest place where a delimiter may still occur, and how many of its bytes have been seen
// there.
pub data Candidate { at: Size = 0, matched: Size = 0 }

// How far into the text the search has got.
pub spec fn Candidate.end(self) -> Int { @at + @matched }

// The candidate's bytes do match, and no earlier place can.
pub spec fn Candidate.is_sound(self, delimiter: [u8], text: [u8], is_final: Bool) -> Bool {
  agrees(text, delimiter, @at, @matched)
    and every at in 0..@at { not may_occur(text, delimiter, at, is_final) }
}

// Neither end of the match has moved back, though `released` bytes have left the text's front.
pub spec fn Candidate.has_kept_up(self, earlier: Candidate, released: Int) -> Bool {
  @at + released >= earlier.at and @end() + released >= earlier.end()
}

pub fn Pattern.new(bytes: [u8]) -> Pattern {
  require not bytes.is_empty()
  claim result.bytes == bytes

  var borders: List<Size> = [0, 0], border: Size = 0
  for n in 1..bytes.size {
    invariant borders.size == n + 1 and border == borders[n]

    // Each border is found by searching the delimiter for itself, with the borders found so far.
    invariant every m in 1..borders.size { is_longest_border(bytes, m, borders[m]) }

    while border > 0 and bytes[n] != bytes[border] {
      decreases border
      invariant border < n and agrees(bytes, bytes, n - border, border)
      invariant every at in 1..n - border { not agrees(bytes, bytes, at, n + 1 - at) }

      proof slide_is_safe(bytes, bytes, n - border, border, borders[border])
      border = border_of(borders, border)
    }

    if bytes[n] == bytes[border] { border += 1 }
    borders.push(border)
  }

  Pattern { bytes, borders }
}

// `stet add` doesn't use claims to see that a loop ends, so this `require` shows it that they do.
fn border_of(borders: [Size], n: Size) -> Size {
  require n < borders.size and borders[n] < n

  borders[n]
}

// Moves a candidate on until it's a whole match, or runs into the end of a text that may still
// grow, or starts at `limit` or later.
pub fn Pattern.advance(
  self,
  from: Candidate,
  text: [u8],
  is_final: Bool,
  limit: Size,
) -> Candidate {
  require limit <= text.size
  proved require from.is_sound(@bytes, text, is_final)
  claim result.is_sound(@bytes, text, is_final)
  claim result.at >= limit
    or result.matched == @bytes.size
    or (not is_final and result.at + result.matched == text.size)
  claim result.has_kept_up(from, 0) and result.end() <= max(from.end(), limit + @bytes.size)

  var candidate = from
  while candidate.at < limit and candidate.matched < @bytes.size {
    // Each pass moves the start or the end of the match forward, which is why the time is linear.
    decreases 2 * (text.size - candidate.at) - candidate.matched

    next = candidate.at + candidate.matched
    if next == text.size {
      if not is_final { break }
      candidate = Candidate { at: text.size }
    } else if text[next] == @bytes[candidate.matched] {
      candidate.matched += 1
    } else if candidate.matched > 0 {
      proof slide_is_safe(
        text,
        @bytes,
        candidate.at,
        candidate.matched,
        @borders[candidate.matched],
      )
      candidate = @slide(candidate)
    } else {
      candidate = @skip(text, next + 1, limit)
    }
  }

  candidate
}

// Returns the candidate for what's left of the text once its first `size` bytes are gone. What has
// been matched beyond them is kept.
pub fn Pattern.release(
  self,
  from: Candidate,
  size: Size,
  text: ProofOnly<List<u8>>,
  is_final: ProofOnly<Bool>,
) -> Candidate {
  proved require size <= text.size <= Size.largest() and from.is_sound(@bytes, text, is_final)
  claim result.is_sound(@bytes, text[size..], is_final)
  claim result.has_kept_up(from, size) and result.end() <= from.end()

  var candidate = from
  while candidate.at < size and candidate.matched > 0 {
    decreases candidate.matched

    proof slide_is_safe(text, @bytes, candidate.at, candidate.matched, @borders[candidate.matched])
    candidate = @slide(candidate)
  }

  prove every at in 0..candidate.at - size {
    not may_occur(text[size..], @bytes, at, is_final)
  } by {
    prove not may_occur(text, @bytes, at + size, is_final)
  }

  Candidate { at: max(candidate.at - size, 0), matched: candidate.matched }
}

// Gives up a candidate for the next one that the bytes it matched allow.
fn Pattern.slide(self, candidate: Candidate) -> Candidate {
  proved require 0 < candidate.matched <= @bytes.size
    and candidate.at + candidate.matched <= Size.largest()

  border = border_of(@borders, candidate.matched)
  Candidate { at: candidate.at + candidate.matched - border, matched: border }
}

// Passes over the positions from `from` to `limit` that the delimiter's front rules out.
fn Pattern.skip(self, text: [u8], from: Size, limit: Size) -> Candidate {
  proved require from <= limit <= text.size
  claim agrees(text, @bytes, result.at, result.matched) and result.at >= from
  claim every at in from..result.at { not may_occur(text, @bytes, at, false) }

  lead = @bytes.first_items(lead_size)
  end = min(limit + lead.size - 1, text.size)
  prove every at in from..end - lead.size + 1 {
    if may_occur(text, @bytes, at, false) { appears_at(text[from..end], lead, at - from) }
  }

  if text[from..end].find_bytes(lead) is some(offset) {
    return Candidate { at: from + offset, matched: lead.size }
  }

  // The last few bytes are too few to hold the whole front, but may begin it.
  Candidate { at: max(from, end - lead.size + 1) }
}

// After a match of `matched` bytes at `at`, no later place before its border agrees as far as it
// did.
proof fn slide_is_safe(text: [u8], bytes: [u8], at: Int, matched: Int, border: Int) {
  require agrees(text, bytes, at, matched), is_longest_border(bytes, matched, border)
  claim agrees(text, bytes, at + matched - border, border)
  claim every later in at + 1..at + matched - border {
    not agrees(text, bytes, later, at + matched - later)
  }

  prove every later in at + 1..at + matched - border {
    not agrees(text, bytes, later, at + matched - later)
  } by {
    prove not agrees(bytes, bytes, later - at, matched - (later - at))
  }
}
