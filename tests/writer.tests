import delimited { Delimiters, Reader, choose_boundary, join }

expect choose_boundary([]) == "Boundary"
expect choose_boundary(["plain", ""]) == "Boundary"
expect choose_boundary(["a Boundary"]) == "Boundary0"
expect choose_boundary(["Boundary0", "Boundary1 Boundary3"]) == "Boundary2"
expect join([]).bytes.is_empty()
expect join(["a", "", "Bound"]).bytes == "aBoundaryBoundaryBoundBoundary"

// Splits at `delimiter`, and expects nothing to be left over.
fn read_back(bytes: [u8], delimiter: [u8], chunk_size: Int) -> List<List<u8>> {
  var reader = Reader(), parts = List<List<u8>>()
  reader.expect_until(Delimiters([delimiter]))
  for chunk in bytes.chunks(chunk_size) {
    reader.push(chunk)
    while reader.next_whole() is :section(body, _) { parts.push(body) }
  }

  expect reader.unread().is_empty()
  parts
}

// Parts are built from these, so that they often hold a boundary, or end with the start of one.
table Scrap | bytes: Str {
  letter    | "B"
  front     | "Bound"
  back      | "ary"
  stem      | "Boundary"
  zero      | "0"
  one       | "1"
  dashes    | "\r\n--"
  all_ten   | "Boundary0Boundary1Boundary2Boundary3Boundary4Boundary5Boundary6Boundary7Boundary8Boundary9"
}

fn part_of(scraps: [Scrap]) -> List<u8> { concat(scraps.map(scrap => scrap.bytes.bytes)) }

test "joined parts are read back as they were" (scraps: List<List<Scrap>>, chunk_size: u8) {
  parts = scraps.map(part_of)
  joined = join(parts.map(part => part[..]))
  expect parts.all(part => not part.contains(joined.boundary))
  expect read_back(joined.bytes, joined.boundary, Int(chunk_size) + 1) == parts
}

test "a boundary is safe with MIME's dashes before it" (scraps: List<List<Scrap>>) {
  parts = scraps.map(part_of)
  delimiter = concat(["\r\n--", choose_boundary(parts.map(part => part[..]))])
  expect read_back(parts.flat_map(part => part + delimiter), delimiter, 7) == parts
}

test "a joined message can be a part of another" {
  inner = join(["a", "b"])
  outer = join([inner.bytes, "c"])
  expect read_back(outer.bytes, outer.boundary, 3) == [inner.bytes, copy "c".bytes]
}

test "parts that were made to defeat the search still get a short boundary" {
  every_guess = List.filled_by(1000, n => "Boundary{n.zero_pad(3)}").join("")
  expect choose_boundary([every_guess]) == "Boundary0000"
  expect choose_boundary(["Boundary" + "0".repeat(1000)]) == "Boundary1"
}
