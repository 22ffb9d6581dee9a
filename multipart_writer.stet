// Writes a MIME multipart message.

part of delimited

pub type UnwritableHeader = headers.UnwritableHeader

pub data Part { headers: List<Header>, body: List<u8> }

// `bytes` is a whole message, and `boundary` goes in its Content-Type.
pub data Multipart { boundary: Text, bytes: List<u8> }

// Writes the parts with a boundary that's in none of their headers or bodies.
pub fn write_multipart(parts: [Part]) -> Multipart fails UnwritableHeader {
  blocks = parts.map(part => format_headers(part.headers))
  chosen = choose_boundary(blocks.map(block => block[..]) + parts.map(part => part.body[..]))
  var bytes = List<u8>()
  for index, part in parts {
    bytes.extend("--{chosen}\r\n")
    bytes.extend(blocks[index])
    bytes.extend(part.body)
    bytes.extend("\r\n")
  }

  bytes.extend("--{chosen}--\r\n")
  Multipart { boundary: chosen, bytes }
}

// Writes a message a step at a time, for parts that are too large for memory. Each step returns its
// bytes, and one that's refused leaves the writer as it was.
pub type MultipartWriter {
  boundary: Boundary,
  progress: Progress,

  // The end of the open part's body, in case the next piece completes a boundary that began there.
  tail: List<u8>,
}

type Progress = no_parts | in_part | closed

// A body piece came before any part, or a step came after `close`.
pub data OutOfOrder {}

OutOfOrder is Shown {
  fn text(self) -> Text {
    "a body needs a part, and nothing can follow a message's close"
  }
}

// A step would have put two dashes and the boundary inside a part.
pub data BoundaryInPart {}

BoundaryInPart is Shown {
  fn text(self) -> Text { "a part can't hold two dashes and the boundary" }
}

// The boundary is given without its dashes.
pub fn MultipartWriter.new(boundary: [u8]) -> MultipartWriter fails BadBoundary {
  MultipartWriter { boundary: Boundary(boundary), progress: :no_parts, tail: [] }
}

// Ends any open part, and starts another.
pub fn MultipartWriter.start_part(edit self, headers: [Header]) -> List<u8>
    fails OutOfOrder | UnwritableHeader | BoundaryInPart {
  if @progress is :closed { fail OutOfOrder {} }

  // The block ends in LF, which no boundary has, so none can run from it into the body.
  block = format_headers(headers)
  if block.contains(@boundary.dashed()) { fail BoundaryInPart {} }

  bytes = concat([@line_front(), "\r\n", block])
  @progress = :in_part
  @tail = []
  bytes
}

// Adds a piece to the open part's body.
pub fn MultipartWriter.write_body(edit self, piece: [u8]) -> List<u8>
    fails OutOfOrder | BoundaryInPart {
  if @progress is not :in_part { fail OutOfOrder {} }

  dashed = @boundary.dashed()
  overlap = dashed.size - 1
  seam = @tail + piece.first_items(overlap)
  if seam.contains(dashed) or piece.contains(dashed) { fail BoundaryInPart {} }

  @tail = if piece.size > overlap { piece.last_items(overlap) } else { seam.last_items(overlap) }
  piece
}

// Ends any open part, and the message.
pub fn MultipartWriter.close(edit self) -> List<u8> fails OutOfOrder {
  if @progress is :closed { fail OutOfOrder {} }

  bytes = concat([@line_front(), "--\r\n"])
  @progress = :closed
  bytes
}

// The next boundary line, as far as the boundary. Its CR LF is only there to end a part.
fn MultipartWriter.line_front(self) -> [u8] {
  if @progress is :in_part { @boundary.delimiter } else { @boundary.dashed() }
}
