// Picks a boundary for some parts, and joins them with it.

part of delimited

// A boundary is this word and then some digits. Its first letter never comes again, so it can't
// overlap itself. That's what keeps the end of a part and the start of the boundary after it from
// adding up to an early match.
const stem = "Boundary"

// `bytes` is each part followed by `boundary`, the last one included.
pub data Joined { boundary: Text, bytes: List<u8> }

// Returns a short word of ASCII letters and digits that's in none of the parts. Written after any
// of them, it's first found exactly where it was written. The same parts get the same boundary, so
// it's no secret, and is only safe for the parts that it was chosen for.
pub fn choose_boundary(parts: [[u8]]) -> Text {
  claim terminates
  claim result.size > 0 and every byte in result.bytes { byte.is_letter() or byte.is_digit() }
  claim every part in parts { not part.contains(result) }
  claim every part in parts { never_matches_early(result.bytes, part) }

  // A word that's longer than every part is in none of them, so the search has to end.
  longest = parts.max_by(part => part.size)?.size else 0
  var boundary: Text = stem
  while boundary.size <= longest and parts.any(part => part.contains(boundary)) {
    // The only B is the first letter, so the boundary can't overlap itself.
    invariant boundary.size > 0 and boundary[0] == 'B'
    invariant every at in 1..boundary.size { boundary[at] != 'B' }
    decreases longest - boundary.size

    boundary.push(rarest_next_digit(parts, boundary))
  }

  boundary
}

// Adding this digit leaves at most a tenth of the occurrences of `prefix`, so even parts that were
// made to defeat the search get a short boundary in a few passes.
fn rarest_next_digit(parts: [[u8]], prefix: [u8]) -> Ascii {
  require not prefix.is_empty()
  claim result.is_digit()

  var counts = [0; 10]
  for part in parts {
    var rest = part
    while rest.find_bytes(prefix) is some(at) {
      rest = rest[at + prefix.size..]
      if rest.first() is some(next) and next.is_digit() {
        // The counts only rank the digits, and any digit is safe, so a count can stop at its limit.
        counts[next - '0'] = counts[next - '0'].saturating_add(1)
      }
    }
  }

  var rarest: u8 = 0
  for digit in u8(1)..10 {
    if counts[digit] < counts[rarest] { rarest = digit }
  }

  '0' + rarest
}

// Chooses a boundary, and writes it after each part. Reading up to that boundary gives them back.
pub fn join(parts: [[u8]]) -> Joined {
  claim result.bytes == parts.flat_map(part => part + result.boundary.bytes)
  claim result.boundary.size > 0
  claim every part in parts { never_matches_early(result.boundary.bytes, part) }

  boundary = choose_boundary(parts)
  var bytes = List<u8>()
  for part in parts {
    bytes.extend(part)
    bytes.extend(boundary)
  }

  Joined { boundary, bytes }
}

// Once the boundary is written after the part, no match starts inside the part, even one that would
// run across its end.
pub spec fn never_matches_early(boundary: [u8], part: [u8]) -> Bool {
  every at in 0..part.size { not appears_at(part + boundary, boundary, at) }
}
