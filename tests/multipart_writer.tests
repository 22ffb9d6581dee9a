import delimited {
  BadBoundary, BadPrefix, BoundaryInPart, Multipart, MultipartWriter, OutOfOrder, Part, Prefix,
  UnwritableHeader, write_multipart,
}
import ./message_scraps { MessageScrap, header_of, text_of }
import ./outcome { expect_read_back }
import ./samples { bad_boundaries, bad_prefixes, header }

test "the chosen boundary is in no header or body" {
  message = write_multipart([
    Part { headers: [header("A", "Boundary0")], body: "Boundary" },
    Part { headers: [], body: "" },
  ])

  x = message.boundary
  expect x != "Boundary" and x != "Boundary0"
  expect message.bytes == "--{x}\r\nA: Boundary0\r\n\r\nBoundary\r\n--{x}\r\n\r\n\r\n--{x}--\r\n"
}

test "a message with no parts is just its closing line" {
  message = write_multipart([])
  expect message.bytes == "--{message.boundary}--\r\n"
}

test "a prefix that's in no part is the boundary" {
  message = write_multipart([Part { headers: [header("A", "1")], body: "hi" }], Prefix("----Form"))
  expect message.boundary == "----Form"
  expect message.bytes == "------Form\r\nA: 1\r\n\r\nhi\r\n------Form--\r\n"
}

test "a prefix that's in a header or a body gets digits" {
  part = Part { headers: [header("A", "Part_0")], body: "Part_1" }
  message = write_multipart([part], Prefix("Part_"))
  expect message.boundary == "Part_2"
  expect message.bytes == "--Part_2\r\nA: Part_0\r\n\r\nPart_1\r\n--Part_2--\r\n"
}

test "a body may end with the start of a prefix that overlaps itself" {
  parts = [Part { headers: [], body: "one-" }]
  message = write_multipart(parts, Prefix("----"))
  expect message.boundary == "----"
  expect_read_back(message.bytes, message.boundary, parts, each(0, 99))
}

test "with no parts, a prefix is its own boundary" {
  word = each("x", "x".repeat(40))
  expect write_multipart([], Prefix(word)).boundary == word
}

fn write_with(word: Str, parts: [Part]) -> Multipart { write_multipart(parts, Prefix(word)) }

test "a bad prefix is refused, even with no parts, and ahead of a bad header" {
  word = each(bad_prefixes)
  expect write_with(word, []) fails BadPrefix {}
  expect write_with(word, [Part { headers: [header("A:", "1")], body: "" }]) fails BadPrefix {}
}

test "a header that wouldn't read back the same is refused" {
  bad = each(header("A", "1\r\nC: 2"), header("A", " 1"), header("A C", "1"), header("A:", "1"))
  expect write_multipart([Part { headers: [bad], body: "" }]) fails UnwritableHeader { .. }

  var writer = MultipartWriter("B")
  expect writer.start_part([bad]) fails UnwritableHeader { .. }
}

test "a step is refused if it's out of order, or would put the boundary in a part" {
  var writer = MultipartWriter("B")
  expect writer.write_body(each("x", "")) fails OutOfOrder {}
  expect writer.start_part([header("A", "--B")]) fails BoundaryInPart {}

  var written = writer.start_part([])
  written += writer.write_body("x-")
  expect writer.write_body("-B") fails BoundaryInPart {}
  written += writer.write_body("-C")
  written += writer.close()
  expect written == "--B\r\n\r\nx--C\r\n--B--\r\n"

  expect writer.start_part([]) fails OutOfOrder {}
  expect writer.write_body("x") fails OutOfOrder {}
  expect writer.close() fails OutOfOrder {}
}

test "a writer can be closed with no parts" {
  var writer = MultipartWriter("B")
  expect writer.close() == "--B--\r\n"
}

test "dashes at the end of one part don't join a boundary at the start of the next" {
  var writer = MultipartWriter("B")
  var written = writer.start_part([])
  written += writer.write_body("--")
  written += writer.start_part([])
  written += writer.write_body("B")
  written += writer.close()
  expect written == "--B\r\n\r\n--\r\n--B\r\n\r\nB\r\n--B--\r\n"
}

test "a boundary is noticed across a header's name and value" {
  var writer = MultipartWriter("A: 1")
  expect writer.start_part([header("--A", "1")]) fails BoundaryInPart {}
}

test "the longest boundary is noticed across pieces of any size" {
  boundary = "a".repeat(70)
  var writer = MultipartWriter(boundary)
  _ = writer.start_part([])
  for piece in "xx--{boundary[1..]}".bytes.chunks(each(1..75)) { _ = writer.write_body(piece) }
  expect writer.write_body("a") fails BoundaryInPart {}
}

test "the writer checks its boundary" {
  expect MultipartWriter(each(bad_boundaries)) fails BadBoundary {}
}

test "each refusal says what's wrong" {
  expect "{OutOfOrder {}}" == "a body needs a part, and nothing can follow a message's close"
  expect "{BoundaryInPart {}}" == "a part can't hold two dashes and the boundary"
  refusal = UnwritableHeader { name: "A:" }
  expect "{refusal}" == `the header "A:" wouldn't read back the same`
}

data Draft { headers: List<List<MessageScrap>>, body: List<MessageScrap> }

test "written parts are read back as they were" (drafts: List<Draft>, chunk_size: u8) {
  parts = drafts.map(draft => Part {
    headers: draft.headers.map(header_of),
    body: text_of(draft.body).bytes,
  })

  word: Str? = each(none, "-", "----", "B", "0")
  message = if word is some(given) {
    write_multipart(parts, Prefix(given))
  } else {
    write_multipart(parts)
  }

  for part in parts {
    expect not part.body.contains(message.boundary)
    expect part.headers.all(
      header => not "{header.name} {header.value.utf8_lossy()}".contains(message.boundary)
    )
  }

  expect_read_back(message.bytes, message.boundary, parts, chunk_size)
}

test "any bytes that are accepted are read back as they were" (part: Part, chunk_size: u8) {
  message = write_multipart([part]) catch UnwritableHeader(_) { return }
  expect_read_back(message.bytes, message.boundary, [part], chunk_size)
}
