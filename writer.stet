// Picks a boundary for some parts, and joins them with it.

part of delimited

// Build one with `Prefix("Acme")`, which fails unless that's 1 to 40 ASCII letters, digits, - or _.
pub type Prefix = prefix.Prefix
pub type BadPrefix = prefix.BadPrefix

// `bytes` is each part followed by `boundary`, the last one included.
pub data Joined { boundary: Text, bytes: List<u8> }

// Returns the prefix, which is `Boundary` unless you give one, and any digits that it needs to be
// in none of the parts. Written after any of them, it's first found exactly where it was written.
// The same prefix and parts get the same boundary, so it's no secret, and is only safe for the
// parts that it was chosen for.
pub fn choose_boundary(parts: [[u8]], prefix: Prefix = default_prefix) -> Text {
  claim terminates
  claim result.size > 0 and adds_only_digits(result, prefix.word)
  claim every part in parts { not part.contains(result) }
  claim every part in parts { never_matches_early(result.bytes, part) }
  claim if every part in parts { never_matches_early(prefix.word, part) } { result == prefix.word }

  var boundary = absent_word(parts, prefix)
  spec word = boundary

  // A word that overlaps itself can still match `shift` bytes early, as `--` does after `a-`. One
  // more digit spoils that match, and can't make a new one.
  for shift in 1..boundary.size {
    invariant every part in parts {
      every early in 1..shift { not matches_early_by(boundary, part, early) }
    }

    if boundary.bytes.starts_with(boundary.bytes[shift..])
        and parts.any(part => part.ends_with(boundary.bytes[..shift])) {
      prove every part in parts {
        if part.ends_with(boundary.bytes[..shift]) { matches_early_by(boundary, part, shift) }
      }

      boundary.push(if boundary[boundary.size - shift] == '0' { '1' } else { '0' })
    }
  }

  prove every part in parts {
    not part.contains(boundary) and never_matches_early(boundary, part)
  } by {
    no_match_is_left(word, boundary, part)
  }

  boundary
}

// Adds digits to the prefix until it's in none of the parts.
fn absent_word(parts: [[u8]], prefix: Prefix) -> Text {
  claim adds_only_digits(result, prefix.word)
  claim every part in parts { not part.contains(result) }
  claim if every part in parts { not part.contains(prefix.word) } { result == prefix.word }

  // A word that's longer than every part is in none of them, so the search has to end.
  longest = parts.max_by(part => part.size)?.size else 0
  var word = prefix.word
  while word.size <= longest and parts.any(part => part.contains(word)) {
    decreases longest - word.size

    word.push(rarest_next_digit(parts, word))
  }

  word
}

// Adding this digit leaves at most a tenth of the occurrences of `word`, so even parts that were
// made to defeat the search get a short boundary in a few passes.
fn rarest_next_digit(parts: [[u8]], word: [u8]) -> Ascii {
  require not word.is_empty()
  claim result.is_digit()

  var counts = [0; 10]
  for part in parts {
    var rest = part
    while rest.find_bytes(word) is some(at) {
      if rest.get(at + word.size) is some(next) and next.is_digit() {
        // The counts only rank the digits, and any digit is safe, so a count can stop at its limit.
        counts[next - '0'] = counts[next - '0'].saturating_add(1)
      }

      rest = rest[at + 1..]  // The next occurrence may overlap this one.
    }
  }

  var rarest: u8 = 0
  for digit in u8(1)..10 {
    if counts[digit] < counts[rarest] { rarest = digit }
  }

  '0' + rarest
}

// Chooses a boundary, and writes it after each part. Reading up to that boundary gives them back.
pub fn join(parts: [[u8]], prefix: Prefix = default_prefix) -> Joined {
  claim result.bytes == parts.flat_map(part => part + result.boundary.bytes)
  claim result.boundary == choose_boundary(parts, prefix)
  claim result.boundary.size > 0
  claim every part in parts { never_matches_early(result.boundary.bytes, part) }

  boundary = choose_boundary(parts, prefix)
  var bytes = List<u8>()
  for part in parts {
    bytes.extend(part)
    bytes.extend(boundary)
  }

  Joined { boundary, bytes }
}

// Once the boundary is written after the part, no match starts inside the part, even one that would
// run across its end.
pub spec fn never_matches_early(boundary: [u8], part: [u8]) -> Bool {
  every at in 0..part.size { not appears_at(part + boundary, boundary, at) }
}

// The boundary is the prefix, followed by nothing but digits.
pub spec fn adds_only_digits(boundary: [u8], prefix: [u8]) -> Bool {
  appears_at(boundary, prefix, 0)
    and every at in prefix.size..boundary.size { boundary[at].is_digit() }
}

// No claim here needs this, but users' claims may. `adds_only_digits` shows that a boundary is
// alphanumeric if its prefix is.
pub spec fn is_alphanumeric(word: [u8]) -> Bool {
  every byte in word { byte.is_letter() or byte.is_digit() }
}

// Written after the part, the boundary also matches `shift` bytes before the part's end.
spec fn matches_early_by(boundary: [u8], part: [u8], shift: Int) -> Bool {
  appears_at(part + boundary, boundary, part.size - shift)
}

// A match that's earlier than these would put the whole word inside the part.
proof fn no_match_is_left(word: [u8], boundary: [u8], part: [u8]) {
  require appears_at(boundary, word, 0), not part.contains(word)
  require every shift in 1..word.size { not matches_early_by(boundary, part, shift) }
  claim not part.contains(boundary) and never_matches_early(boundary, part)
}
