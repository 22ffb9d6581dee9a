import delimited { BadPrefix, Delimiters, Joined, Prefix, Reader, choose_boundary, join }
import ./samples { bad_prefixes }

expect choose_boundary([]) == "Boundary"
expect choose_boundary(["plain", ""]) == "Boundary"
expect choose_boundary(["a Boundary"]) == "Boundary0"
expect choose_boundary(["Boundary0", "Boundary1 Boundary3"]) == "Boundary2"
expect join([]).bytes.is_empty()
expect join(["a", "", "Bound"]).bytes == "aBoundaryBoundaryBoundBoundary"

// Splits at `delimiter`, and expects nothing to be left over.
fn read_back(bytes: [u8], delimiter: [u8], chunk_size: Int) -> List<List<u8>> {
  var reader = Reader(), parts = List<List<u8>>()
  reader.expect_until(Delimiters([delimiter]))
  for chunk in bytes.chunks(chunk_size) {
    reader.push(chunk)
    while reader.next_whole() is :section(body, _) { parts.push(body) }
  }

  expect reader.unread().is_empty()
  parts
}

// Parts are built from these, so that they often hold a boundary, or end with the start of one.
table BoundaryScrap | bytes: Str {
  letter            | "B"
  front             | "Bound"
  back              | "ary"
  stem              | "Boundary"
  zero              | "0"
  one               | "1"
  dashes            | "\r\n--"
  all_ten           | "Boundary0Boundary1Boundary2Boundary3Boundary4Boundary5Boundary6Boundary7Boundary8Boundary9"
}

fn part_of(scraps: [BoundaryScrap]) -> List<u8> { concat(scraps.map(scrap => scrap.bytes.bytes)) }

test "joined parts are read back as they were" (scraps: List<List<BoundaryScrap>>, chunk_size: u8) {
  parts = scraps.map(part_of)
  joined = join(parts.map(part => part[..]))
  expect parts.all(part => not part.contains(joined.boundary))
  expect read_back(joined.bytes, joined.boundary, Int(chunk_size) + 1) == parts
}

test "a boundary is safe with MIME's dashes before it" (scraps: List<List<BoundaryScrap>>) {
  parts = scraps.map(part_of)
  delimiter = concat(["\r\n--", choose_boundary(parts.map(part => part[..]))])
  expect read_back(parts.flat_map(part => part + delimiter), delimiter, 7) == parts
}

test "a joined message can be a part of another" {
  inner = join(["a", "b"])
  outer = join([inner.bytes, "c"])
  expect read_back(outer.bytes, outer.boundary, 3) == [inner.bytes, copy "c".bytes]
}

test "parts that were made to defeat the search still get a short boundary" {
  every_guess = List.filled_by(1000, n => "Boundary{n.zero_pad(3)}").join("")
  expect choose_boundary([every_guess]) == "Boundary0000"
  expect choose_boundary(["Boundary" + "0".repeat(1000)]) == "Boundary1"
}

test "a prefix that's in no part is the boundary" {
  acme = Prefix("Acme")
  expect choose_boundary(["a", "b"], acme) == "Acme"
  expect choose_boundary(["acme", "Boundary"], acme) == "Acme"
  expect join(["a", "b"], acme) == Joined { boundary: "Acme", bytes: "aAcmebAcme" }
  expect join(["one", "two"], Prefix("----")).bytes == "one----two----"
}

test "with no parts, a prefix is its own boundary" {
  word = each("Acme", "x", "x".repeat(40))
  expect choose_boundary([], Prefix(word)) == word
  expect join([], Prefix(word)) == Joined { boundary: word, bytes: [] }
}

test "a bad prefix is refused, even with no parts" {
  word = each(bad_prefixes)
  chosen = choose_boundary([], Prefix(word)) catch BadPrefix(_) { "refused" }
  joined = join([], Prefix(word)).boundary catch BadPrefix(_) { "refused" }
  expect chosen == "refused" and joined == "refused"
}

test "a prefix that's in a part gets digits" {
  expect choose_boundary(["an Acme tool"], Prefix("Acme")) == "Acme0"
  expect choose_boundary(["Acme0", "Acme1 Acme3"], Prefix("Acme")) == "Acme2"
  expect join(["a70b", "c"], Prefix("7")) == Joined { boundary: "71", bytes: "a70b71c71" }
}

test "no prefix is the same as the prefix Boundary" {
  expect join(["a", "b"]).bytes == "aBoundarybBoundary"
  expect join(["a", "b"], Prefix("Boundary")).bytes == "aBoundarybBoundary"
  expect choose_boundary(["a Boundary"], Prefix("Boundary")) == "Boundary0"
}

test "occurrences that overlap all count" {
  expect choose_boundary(["aaa0"], Prefix("aa")) == "aa1"
}

test "a boundary that would match across the end of a part gets more digits" {
  expect join(["one-", "two"], Prefix("----")).bytes == "one-----0two----0"
  expect choose_boundary(["ab"], Prefix("aba")) == "aba0"
  expect choose_boundary(["a0"], Prefix("00")) == "001"

  // Here it's the first digit that makes the boundary overlap itself.
  expect choose_boundary(["a0"], Prefix("0")) == "001"
  expect choose_boundary(["0a"], Prefix("0a")) == "0a00"

  // The digit that spoils the first match carries on the second.
  expect choose_boundary(["a0a"], Prefix("a0aa0a")) == "a0aa0a0"
  expect choose_boundary(["a0a", "a0aa0"], Prefix("a0aa0a")) == "a0aa0a00"
}

test "a part may end with the start of a prefix, if that makes no early match" {
  expect choose_boundary(["Ac"], Prefix("Acme")) == "Acme"
  expect choose_boundary(["a"], Prefix("aba")) == "aba"
}

test "parts are read back as they were, whatever the prefix" (scraps: List<List<BoundaryScrap>>) {
  parts = scraps.map(part_of)
  joined = join(parts.map(part => part[..]), Prefix(each("----", "BB", "0", "101")))
  expect read_back(joined.bytes, joined.boundary, 7) == parts
}
