// Writes a MIME multipart message.

part of delimited

pub type UnwritableHeader = headers.UnwritableHeader

pub data Part { headers: List<Header>, body: List<u8> }

// `bytes` is a whole message, and `boundary` goes in its Content-Type.
pub data Multipart { boundary: Text, bytes: List<u8> }

// Writes the parts with a boundary that's in none of their headers or bodies.
pub fn write_multipart(parts: [Part]) -> Multipart fails UnwritableHeader {
  blocks = parts.map(part => format_headers(part.headers))
  chosen = choose_boundary(blocks.map(block => block[..]) + parts.map(part => part.body[..]))
  var bytes = List<u8>()
  for index, part in parts {
    bytes.extend("--{chosen}\r\n")
    bytes.extend(blocks[index])
    bytes.extend(part.body)
    bytes.extend("\r\n")
  }

  bytes.extend("--{chosen}--\r\n")
  Multipart { boundary: chosen, bytes }
}
