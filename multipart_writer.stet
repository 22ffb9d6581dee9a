// Writes a MIME multipart message.

part of delimited

pub type UnwritableHeader = headers.UnwritableHeader

pub data Part { headers: List<Header>, body: List<u8> }

// `bytes` is a whole message, and `boundary` goes in its Content-Type.
pub data Multipart { boundary: Text, bytes: List<u8> }

// Writes the parts with a boundary that's in none of their headers or bodies. It's the prefix,
// which is `Boundary` unless you give one, and any digits that it needs.
pub fn write_multipart(parts: [Part], prefix: Prefix = default_prefix) -> Multipart
    fails UnwritableHeader {
  claim terminates
  claim succeeds == every part in parts {
    every header in part.headers { is_safe_header(header) }
  }

  claim if succeeds {
    result.bytes
      == written_parts(parts, result.boundary.bytes)
        + "--".bytes
        + result.boundary.bytes
        + "--\r\n".bytes
  }

  claim if succeeds { adds_only_digits(result.boundary, prefix.word) }
  claim if succeeds
      and (every part in parts {
        not header_block(part.headers).contains(prefix.word.bytes)
          and not part.body.contains(prefix.word)
      }) {
    result.boundary == prefix.word
  }

  claim if succeeds {
    every part in parts {
      not header_block(part.headers).contains(result.boundary.bytes)
        and not part.body.contains(result.boundary)
    }
  }

  blocks = parts.map(part => format_headers(part.headers))

  // No boundary has a CR or LF, so none can match across the end of a block or a body.
  chosen = absent_word(blocks.map(block => block[..]) + parts.map(part => part.body[..]), prefix)
  var bytes = List<u8>()
  for index, part in parts {
    invariant bytes == written_parts(parts[..index], chosen.bytes)

    bytes.extend("--{chosen}\r\n")
    bytes.extend(blocks[index])
    bytes.extend(part.body)
    bytes.extend("\r\n")
  }

  bytes.extend("--{chosen}--\r\n")
  Multipart { boundary: chosen, bytes }
}

// Writes a message a step at a time, for parts that are too large for memory. Each step returns its
// bytes, and one that's refused leaves the writer as it was.
pub type MultipartWriter {
  boundary: Boundary,
  progress: Progress,

  // The end of the open part's body, in case the next piece completes a boundary that began there.
  tail: List<u8>,

  // All that has been returned of the open part, from its first header on.
  part: ProofOnly<List<u8>>,
}
  claim not @part.contains(@boundary.dashed())
  claim if @progress is :in_part { is_tail_of(@part, @tail, @boundary.dashed().size - 1) }
  claim every pub method { @boundary.delimiter == old @boundary.delimiter }

type Progress = no_parts | in_part | closed

// A body piece came before any part, or a step came after `close`.
pub data OutOfOrder {}

OutOfOrder is Shown {
  fn text(self) -> Text {
    "a body needs a part, and nothing can follow a message's close"
  }
}

// A step would have put two dashes and the boundary inside a part.
pub data BoundaryInPart {}

BoundaryInPart is Shown {
  fn text(self) -> Text { "a part can't hold two dashes and the boundary" }
}

// The boundary is given without its dashes.
pub fn MultipartWriter.new(boundary: [u8]) -> MultipartWriter fails BadBoundary {
  claim succeeds == is_boundary(boundary)
  claim if succeeds {
    result.progress is :no_parts and result.boundary.dashed() == "--".bytes + boundary
  }

  MultipartWriter {
    boundary: Boundary(boundary),
    progress: :no_parts,
    tail: [],
    part: proof_only([]),
  }
}

// Ends any open part, and starts another.
pub fn MultipartWriter.start_part(edit self, headers: [Header]) -> List<u8>
    fails OutOfOrder | UnwritableHeader | BoundaryInPart {
  claim succeeds
    == (old @progress is not :closed
      and (every header in headers { is_safe_header(header) })
      and not header_block(headers).contains(@boundary.dashed()))
  claim if fails { identical(self, old self) }
  claim if succeeds {
    @progress is :in_part
      and @part == header_block(headers)
      and result == (old self).part_ending() + @boundary.dashed() + "\r\n".bytes + @part
  }

  if @progress is :closed { fail OutOfOrder {} }

  // The block ends in LF, which no boundary has, so none can run from it into the body.
  block = format_headers(headers)
  if block.contains(@boundary.dashed()) { fail BoundaryInPart {} }

  bytes = concat([@line_front(), "\r\n", block])
  @progress = :in_part
  @tail = []
  @part = proof_only(block)
  bytes
}

// Adds a piece to the open part's body.
pub fn MultipartWriter.write_body(edit self, piece: [u8]) -> List<u8>
    fails OutOfOrder | BoundaryInPart {
  claim succeeds
    == (old @progress is :in_part and not (old @part + piece).contains(@boundary.dashed()))
  claim if fails { identical(self, old self) }
  claim if succeeds {
    @progress is :in_part and @part == old @part + piece and result == piece
  }

  if @progress is not :in_part { fail OutOfOrder {} }

  dashed = @boundary.dashed()
  overlap = dashed.size - 1
  seam = @tail + piece.first_items(overlap)
  proof seam_is_enough(@part, @tail, piece, seam, dashed)
  if seam.contains(dashed) or piece.contains(dashed) { fail BoundaryInPart {} }

  @tail = if piece.size > overlap { piece.last_items(overlap) } else { seam.last_items(overlap) }
  @part = proof_only(@part + piece)
  piece
}

// Ends any open part, and the message.
pub fn MultipartWriter.close(edit self) -> List<u8> fails OutOfOrder {
  claim fails == (old @progress is :closed)
  claim if fails { identical(self, old self) }
  claim if succeeds {
    @progress is :closed
      and result == (old self).part_ending() + @boundary.dashed() + "--\r\n".bytes
  }

  if @progress is :closed { fail OutOfOrder {} }

  bytes = concat([@line_front(), "--\r\n"])
  @progress = :closed
  bytes
}

// The next boundary line, as far as the boundary. Its CR LF is only there to end a part.
fn MultipartWriter.line_front(self) -> [u8] {
  if @progress is :in_part { @boundary.delimiter } else { @boundary.dashed() }
}

// A match that a piece adds to a part is inside the piece, or else in the seam between the two.
proof fn seam_is_enough(part: [u8], tail: [u8], piece: [u8], seam: [u8], dashed: [u8]) {
  require dashed.size > 0, not dashed.has('\n'), not part.contains(dashed)
  require is_tail_of(part, tail, dashed.size - 1)
  require seam == tail + piece[..min(piece.size, dashed.size - 1)]
  claim (part + piece).contains(dashed) == (seam.contains(dashed) or piece.contains(dashed))

  start = part.size - tail.size
  prove every at in 0..seam.size + 1 {
    if appears_at(seam, dashed, at) { appears_at(part + piece, dashed, start + at) }
  }

  prove every at in 0..part.size + piece.size + 1 {
    if appears_at(part + piece, dashed, at) { seam.contains(dashed) or piece.contains(dashed) }
  } by {
    prove appears_at(seam, dashed, at - start) or appears_at(piece, dashed, at - part.size)
  }
}
