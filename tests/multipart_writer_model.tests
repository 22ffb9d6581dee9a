// Compares `MultipartWriter` with a plain version, which shares no code with it.

import delimited { BoundaryInPart, MultipartWriter, OutOfOrder, Part }
import ./message_scraps { MessageScrap, header_of, text_of }
import ./outcome { expect_read_back }

type WriterStep = start_part(List<List<MessageScrap>>) | write_body(List<MessageScrap>) | close

type Refusal = out_of_order | boundary_in_part

// Keeps every part whole, and looks through all of them after each step.
type PlainWriter { boundary: Text, parts: List<Part> = [], is_closed: Bool = false }

fn plain_part(part: Part) -> List<u8> {
  lines = part.headers.flat_map(header => concat([header.name, ": ", header.value, "\r\n"]))
  concat([lines, "\r\n", part.body])
}

// Returns none if the step is accepted. One that's refused changes nothing.
fn PlainWriter.try_step(edit self, step: WriterStep) -> Refusal? {
  if @is_closed { return :out_of_order }

  var wanted = copy @parts
  match step {
    :start_part(headers) => wanted.push(Part { headers: headers.map(header_of), body: [] })
    :write_body(scraps) => {
      edit part = wanted.last() else return :out_of_order
      part.body.extend(text_of(scraps))
    }
    :close => {}
  }

  if wanted.any(part => plain_part(part).contains("--{@boundary}")) { return :boundary_in_part }
  @parts = wanted
  @is_closed = step is :close
  none
}

fn PlainWriter.message(self) -> List<u8> {
  parts = @parts.flat_map(part => concat(["--{@boundary}\r\n", plain_part(part), "\r\n"]))
  concat([parts, "--{@boundary}--\r\n"])
}

fn take_step(edit writer: MultipartWriter, step: WriterStep) -> List<u8> {
  match step {
    :start_part(headers) => writer.start_part(headers.map(header_of))
    :write_body(scraps) => writer.write_body(text_of(scraps))
    :close => writer.close()
  }
}

test "writing in pieces refuses what a plain version does, and reads back" (
  steps: List<WriterStep>,
  chunk_size: u8,
) {
  boundary = each("B", "-", "-B", "Boundary0", " B", "B: B")
  var writer = MultipartWriter(boundary), plain = PlainWriter { boundary }, written = List<u8>()
  for step in steps + [:close] {
    match plain.try_step(step) {
      none => written += take_step(edit writer, step)
      some(:out_of_order) => expect take_step(edit writer, step) fails OutOfOrder {}
      some(:boundary_in_part) => expect take_step(edit writer, step) fails BoundaryInPart {}
    }
  }

  expect written == plain.message()
  expect_read_back(written, boundary, plain.parts, chunk_size)
}
