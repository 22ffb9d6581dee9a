import delimited { Header, MultipartReader, Part, UnwritableHeader, write_multipart }
import ./outcome { Outcome, ReadPart, header, read }

test "the chosen boundary is in no header or body" {
  message = write_multipart([
    Part { headers: [header("A", "Boundary0")], body: "Boundary" },
    Part { headers: [], body: "" },
  ])

  x = message.boundary
  expect x != "Boundary" and x != "Boundary0"
  expect message.bytes == "--{x}\r\nA: Boundary0\r\n\r\nBoundary\r\n--{x}\r\n\r\n\r\n--{x}--\r\n"
}

test "a message with no parts is just its closing line" {
  message = write_multipart([])
  expect message.bytes == "--{message.boundary}--\r\n"
}

test "a header that wouldn't read back the same is refused" {
  bad = each(header("A", "1\r\nC: 2"), header("A", " 1"), header("A C", "1"), header("A:", "1"))
  expect write_multipart([Part { headers: [bad], body: "" }]) fails UnwritableHeader { .. }
}

// Parts are built from these, so that they often hold a boundary line, or a piece of one.
table Scrap | text: Str {
  dash      | "-"
  dashes    | "--"
  letter    | "B"
  stem      | "Boundary"
  zero      | "Boundary0"
  colon     | ":"
  space     | " "
  lone_cr   | "\r"
  line_end  | "\r\n"
}

fn text_of(scraps: [Scrap]) -> Text { scraps.map(scrap => scrap.text).join("") }

// The header is always one that can be written.
fn header_of(scraps: [Scrap]) -> Header {
  value = text_of(scraps.filter(scrap => scrap is not :lone_cr | :line_end))
  name = text_of(scraps.filter(scrap => scrap is :dash | :dashes | :letter | :stem | :zero))
  header(if name.is_empty() { "A" } else { name }, value.trim())
}

fn expect_read_back(bytes: [u8], boundary: Str, parts: [Part], chunk_size: u8) {
  reader = MultipartReader(boundary, Size.largest())
  expect read(reader, bytes.chunks(Int(chunk_size) + 1).list(), is_final: false)
    == Outcome { parts: parts.map(part => ReadPart { headers: part.headers, body: part.body }) }
}

data Draft { headers: List<List<Scrap>>, body: List<Scrap> }

test "written parts are read back as they were" (drafts: List<Draft>, chunk_size: u8) {
  parts = drafts.map(draft => Part {
    headers: draft.headers.map(header_of),
    body: text_of(draft.body).bytes,
  })

  message = write_multipart(parts)
  for part in parts {
    expect not part.body.contains(message.boundary)
    expect part.headers.all(
      header => not "{header.name} {header.value.utf8_lossy()}".contains(message.boundary)
    )
  }

  expect_read_back(message.bytes, message.boundary, parts, chunk_size)
}

test "any bytes that are accepted are read back as they were" (part: Part, chunk_size: u8) {
  message = write_multipart([part]) catch UnwritableHeader(_) { return }
  expect_read_back(message.bytes, message.boundary, [part], chunk_size)
}
