// The form of a part's headers.

import ./boundary { blanks }
import ./multipart_rules { header_block, is_safe_header }

// Nothing is decoded, so a value may be any bytes but CR and LF.
pub data Header { name: Text, value: List<u8> }

const name_characters = ascii_set_where(c => c is '!'..='~' and c != ':')

fn is_name(name: [u8]) -> Bool {
  not name.is_empty() and name.all(byte => name_characters.has(byte))
}

fn has_line_break(bytes: [u8]) -> Bool { bytes.has('\r') or bytes.has('\n') }

// `block` runs through a part's first empty line, or to its end. Returns none if it has a bad line.
pub fn parse_headers(block: [u8]) -> List<Header>? {
  var headers = List<Header>(), rest = block
  while not rest.is_empty() {
    (line, after) = rest.cut_bytes("\r\n")
    if line.is_empty() { break }
    if has_line_break(line) { return none }
    if blanks.has(line[0]) {
      edit header = headers.last() else return none
      header.value.extend(line)
    } else {
      (name, value) = line.cut(':')
      if not is_name(name) { return none }
      headers.push(Header { name: try name.utf8(), value: try value })
    }

    rest = after else break
  }

  // A value can only be trimmed once all of its lines are known.
  headers.map(header => Header { name: header.name, value: header.value.trim_chars(blanks) })
}

// The header with this name wouldn't read back the same.
pub data UnwritableHeader { name: Text }

UnwritableHeader is Shown {
  fn text(self) -> Text { "the header \"{@name}\" wouldn't read back the same" }
}

fn Header.is_writable(self) -> Bool {
  claim result == is_safe_header(self)

  is_name(@name) and not has_line_break(@value) and @value.trim_chars(blanks).size == @value.size
}

// Returns a line for each header, and then the empty line.
pub fn format_headers(headers: [Header]) -> List<u8> fails UnwritableHeader {
  claim succeeds == every header in headers { is_safe_header(header) }
  claim if succeeds { result == header_block(headers) }

  var block = List<u8>()
  for header in headers {
    if not header.is_writable() { fail UnwritableHeader { name: header.name } }
    block.extend(header.name)
    block.extend(": ")
    block.extend(header.value)
    block.extend("\r\n")
  }

  block.extend("\r\n")
  block
}
