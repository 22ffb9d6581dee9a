// Compares the choice of a boundary with a plain version, which shares no code with it.

import delimited { Prefix, choose_boundary }

// Where the word starts in the text, overlaps included.
fn positions(text: Str, word: Str) -> List<Int> {
  List.filled_by(text.size, at => at).filter(at => text[at..].starts_with(word))
}

// Adds the rarest digit until the word is in no part. It gives no thought to a part's end.
fn plain_word(parts: [Text], prefix: Str) -> Text {
  var word: Text = prefix
  while parts.any(part => part.contains(word)) {
    longer = List.filled_by(10, digit => "{word}{digit}")
    word = longer.sorted_by(next => parts.sum(part => positions(part, next).size))[0]
  }

  word
}

fn is_safe(parts: [Text], word: Str) -> Bool {
  parts.all(part => positions(part + word, word) == [part.size])
}

// The boundary is the plain version's, unless that one would match early.
fn expect_plain_choice(parts: [Text], prefix: Str) {
  boundary = choose_boundary(parts.map(part => part.bytes), Prefix(prefix))
  plain = plain_word(parts, prefix)
  expect is_safe(parts, boundary)
  expect boundary.starts_with(plain) and boundary.bytes[plain.size..].all(byte => byte.is_digit())
  expect (boundary == plain) == is_safe(parts, plain)
}

// Counts through "", "0", "-", "00", "0-" and so on, from 1.
fn nth_word(n: Int) -> Text { n.to_radix(2, 1)[1..].replace("1", "-") }

test "every short prefix and part get the plain version's boundary, if it's safe" {
  for prefix in 2..64 {
    for part in 1..128 { expect_plain_choice([nth_word(part)], nth_word(prefix)) }
  }
}

test "a boundary is safe after every start of its prefix at once" {
  for n in 2..1024 {
    prefix = nth_word(n)
    expect_plain_choice(List.filled_by(prefix.size, size => copy prefix[..size]), prefix)
  }
}

// Parts are built from these, so that they often hold the prefix, or end with the start of it.
type PrefixScrap = whole | front(u8) | digit(u8) | all_ten

fn PrefixScrap.text_for(self, prefix: Str) -> Text {
  match self {
    :whole => prefix
    :front(size) => prefix[..Int(size) % prefix.size]
    :digit(n) => "{n % 10}"
    :all_ten => List.filled_by(10, digit => "{prefix}{digit}").join("")
  }
}

test "random parts get the plain version's boundary, if it's safe" (
  scraps: List<List<PrefixScrap>>,
) {
  prefix = each("Boundary", "----", "0", "1", "010", "a0aa0a")
  parts = scraps.map(part => part.map(scrap => scrap.text_for(prefix)).join(""))
  expect_plain_choice(parts, prefix)
}
