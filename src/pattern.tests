expect Pattern("abaabab").borders == [0, 0, 0, 1, 1, 2, 3, 2]

fn first_candidate(delimiter: [u8], text: [u8], is_final: Bool = false) -> (Size, Size) {
  candidate = Pattern(delimiter).advance(Candidate {}, text, is_final, text.size)
  (candidate.at, candidate.matched)
}

test first_candidate {
  "aab", "aaaab", false                         => (2, 3)
  "aab", "xxaaa", false                         => (3, 2)
  "aab", "xxaaa", true                          => (5, 0)
  "aab", "xxxxx", false                         => (5, 0)
  "0123456789", "..01234567.0123456789.", false => (11, 10)
  "0123456789", "...........0123456", false     => (11, 7)
}

test "a search stops at its limit, and carries on from there" {
  pattern = Pattern("ab")
  text = ".......ab"
  paused = pattern.advance(Candidate {}, text, false, 4)
  expect paused == Candidate { at: 4 }
  expect pattern.advance(paused, text, false, text.size) == Candidate { at: 7, matched: 2 }
}

fn after_release(size: Size) -> Candidate {
  text = "...abab..".bytes
  Pattern("ababc")
    .release(Candidate { at: 3, matched: 4 }, size, proof_only(text), proof_only(false))
}

test "releasing the front of a match keeps the part that may begin another" {
  expect after_release(2) == Candidate { at: 1, matched: 4 }
  expect after_release(4) == Candidate { at: 1, matched: 2 }
  expect after_release(9) == Candidate {}
}

// With two letters, a delimiter often overlaps itself.
fn letters(bits: [Bool]) -> List<u8> {
  bits.map(bit => if bit { u8('a') } else { u8('b') })
}

test "fed a byte at a time, it finds the first place that agrees with the delimiter" (
  delimiter_bits: List<Bool>,
  text_bits: List<Bool>,
) {
  delimiter = letters(delimiter_bits + [true])
  text = letters(text_bits) + delimiter
  pattern = Pattern(delimiter)
  var candidate = Candidate {}
  for size in 0..=text.size {
    seen = text[..size]
    var first = 0
    while not delimiter.starts_with(seen[first..].first_items(delimiter.size)) { first += 1 }
    candidate = pattern.advance(candidate, seen, false, size)
    expect candidate == Candidate { at: first, matched: min(delimiter.size, size - first) }
    expect pattern.advance(Candidate {}, seen, false, size) == candidate
  }
}
