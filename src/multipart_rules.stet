// How a multipart message is read and written, when all of it is known. These terms never mention
// chunks, and none of this is compiled.

import ./boundary { Boundary, Verdict }
import ./headers { Header }
import ./part_search { HeadersEnd }

// CR LF, two dashes, the boundary, two more dashes, the padding and CR LF.
pub const longest_line = 2 + 2 + 70 + 2 + 64 + 2

const spaces_and_tabs = ascii_set(" \t")

pub spec fn is_boundary(boundary: [u8]) -> Bool {
  1 <= boundary.size <= 70
    and (every byte in boundary { 32 <= byte <= 126 })
    and boundary[boundary.size - 1] != ' '
}

// `input` is what `seen` could turn out to be, once the rest has come.
pub spec fn may_become(seen: [u8], is_final: Bool, input: [u8]) -> Bool {
  appears_at(input, seen, 0) and (not is_final or input.size == seen.size)
}

// What the input starts with, which is never `:undecided`. `is_first` says that this is the very
// start of the message.
pub spec fn verdict_of(boundary: Boundary, input: [u8], is_first: Bool) -> Verdict {
  opaque

  claim if result is not :content { input.size > 0 and (is_first or input[0] == '\r') }

  front = boundary.delimiter[if is_first and not appears_at(input, "\r", 0) { 2 } else { 0 }..]
  if not appears_at(input, front, 0) { return :content }
  is_closing = appears_at(input, "--", front.size)
  start = front.size + if is_closing { 2 } else { 0 }
  end = input.skip(start, spaces_and_tabs)
  if end - start > 64 { return :too_much_padding }
  if appears_at(input, "\r\n", end) { return :line(end + 2, is_closing) }
  if is_closing and end == input.size { :line(end, true) } else { :content }
}

pub spec fn verdict_at(boundary: Boundary, input: [u8], at: Int, is_first: Bool) -> Verdict {
  if 0 <= at <= input.size {
    verdict_of(boundary, input[at..], is_first and at == 0)
  } else {
    :content
  }
}

// No boundary line starts in the first `size` bytes, and nor does one with too much padding.
pub spec fn is_content(boundary: Boundary, input: [u8], size: Int, is_first: Bool) -> Bool {
  every at in 0..size { verdict_at(boundary, input, at, is_first) is :content }
}

// Where a part's headers end, if they don't before `at`. It's `:undecided` if the input ends first.
pub spec fn end_of_headers(boundary: Boundary, part: [u8], max_size: Size, at: Int) -> HeadersEnd {
  require at >= 0
  decreases part.size - at

  if at > max_size { return :too_long }
  if at >= part.size { return :undecided }
  verdict = verdict_at(boundary, part, at, false)
  if verdict is :line(_, _) { return :complete(at) }
  if verdict is :too_much_padding { return :too_much_padding }
  if appears_at(part, "\r\n", at) and (at == 0 or appears_at(part, "\r\n", at - 2)) {
    return if at + 2 > max_size { :too_long } else { :complete(at + 2) }
  }

  end_of_headers(boundary, part, max_size, at + 1)
}

// The name is one that a reader accepts, and the value has nothing that it would split at or trim.
pub spec fn is_safe_header(header: Header) -> Bool {
  header.name.size > 0
    and (every byte in header.name.bytes { 33 <= byte <= 126 and byte != ':' })
    and (every byte in header.value { byte != '\r' and byte != '\n' })
    and if header.value.size > 0 {
      not spaces_and_tabs.has(header.value[0])
        and not spaces_and_tabs.has(header.value[header.value.size - 1])
    }
}

pub spec fn header_lines(headers: [Header]) -> [u8] {
  headers.flat_map(header => header.name.bytes + ": ".bytes + header.value + "\r\n".bytes)
}

// A part's headers as they're written, with their empty line.
pub spec fn header_block(headers: [Header]) -> [u8] { header_lines(headers) + "\r\n".bytes }
