// Searches a growing text for one delimiter, by the Knuth-Morris-Pratt method. No byte is searched
// twice, however long the delimiter is and however the text arrives.

// How much of a delimiter's front is used to skip ahead with vector instructions. A few bytes rule
// out nearly every position, and more would add to the cost of each small chunk.
const lead_size = 8

pub type Pattern {
  pub readonly bytes: List<u8>,

  // `borders[n]` is the size of the longest prefix of `bytes[..n]`, short of all of it, that's also
  // its suffix. That much of a match of n bytes survives when the match fails.
  borders: List<Size>,
}

// The earliest place where a delimiter may still occur, and how many of its bytes have been seen
// there.
pub data Candidate { at: Size = 0, matched: Size = 0 }

pub fn Pattern.new(bytes: [u8]) -> Pattern {
  require not bytes.is_empty()

  var borders: List<Size> = [0, 0], border: Size = 0
  for n in 1..bytes.size {
    while border > 0 and bytes[n] != bytes[border] { border = borders[border] }
    if bytes[n] == bytes[border] { border += 1 }
    borders.push(border)
  }

  Pattern { bytes, borders }
}

// Moves a candidate on until it's a whole match, or runs into the end of a text that may still
// grow, or starts at `limit` or later.
pub fn Pattern.advance(
  self,
  from: Candidate,
  text: [u8],
  is_final: Bool,
  limit: Size,
) -> Candidate {
  require limit <= text.size

  var candidate = from
  while candidate.at < limit and candidate.matched < @bytes.size {
    next = candidate.at + candidate.matched
    if next == text.size {
      if not is_final { break }
      candidate = Candidate { at: text.size }
    } else if text[next] == @bytes[candidate.matched] {
      candidate.matched += 1
    } else if candidate.matched > 0 {
      candidate = @slide(candidate)
    } else {
      candidate = @skip(text, next + 1, limit)
    }
  }

  candidate
}

// Returns the candidate for what's left of the text once its first `size` bytes are gone. What has
// been matched beyond them is kept.
pub fn Pattern.release(self, from: Candidate, size: Size) -> Candidate {
  var candidate = from
  while candidate.at < size and candidate.matched > 0 { candidate = @slide(candidate) }
  Candidate { at: max(candidate.at - size, 0), matched: candidate.matched }
}

// Gives up a candidate for the next one that the bytes it matched allow.
fn Pattern.slide(self, candidate: Candidate) -> Candidate {
  border = @borders[candidate.matched]
  Candidate { at: candidate.at + candidate.matched - border, matched: border }
}

// Passes over the positions from `from` to `limit` that the delimiter's front rules out.
fn Pattern.skip(self, text: [u8], from: Size, limit: Size) -> Candidate {
  lead = @bytes.first_items(lead_size)
  end = min(limit + lead.size - 1, text.size)
  if text[from..end].find_bytes(lead) is some(offset) {
    return Candidate { at: from + offset, matched: lead.size }
  }

  // The last few bytes are too few to hold the whole front, but may begin it.
  Candidate { at: max(from, end - lead.size + 1) }
}
