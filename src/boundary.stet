// A multipart message's boundary, and the lines that it's written in.

import ./multipart_rules { is_boundary, longest_line, may_become, verdict_of }

const max_boundary_size = 70

// The most spaces and tabs that a boundary line may have.
pub const max_padding = 64

pub const blanks = ascii_set(" \t")

// `delimiter` is CR LF, two dashes and the boundary, which is how a boundary line starts.
pub type Boundary { pub readonly delimiter: List<u8> } where 5 <= delimiter.size <= 74
  claim appears_at(@delimiter, "\r\n--", 0)
  claim every at in 2..@delimiter.size { @delimiter[at] != '\n' }

pub data BadBoundary {}

BadBoundary is Shown {
  fn text(self) -> Text {
    "a boundary has to be 1 to {max_boundary_size} printable ASCII characters, the last not a space"
  }
}

pub fn Boundary.new(boundary: [u8]) -> Boundary fails BadBoundary {
  claim succeeds == is_boundary(boundary)
  claim if succeeds { result.delimiter == "\r\n--".bytes + boundary }

  if not (1 <= boundary.size <= max_boundary_size) { fail BadBoundary {} }
  if boundary.any(byte => byte is not ' '..='~') or boundary.ends_with(" ") { fail BadBoundary {} }
  Boundary { delimiter: "\r\n--".bytes + boundary }
}

// Two dashes and the boundary.
pub fn Boundary.dashed(self) -> [u8] { @delimiter[2..] }

// What starts at some place in the input.
pub type Verdict =
  | content           // No boundary line does.
  | undecided         // That depends on bytes that haven't come.
  | too_much_padding  // A boundary line would, but for its spaces and tabs.
  | line(Size, Bool)  // A boundary line of this size does, and this says if it's the closing one.

// Judges the front of `text`. `is_first` says that it's the very start of the message, and
// `is_final` that no more bytes will follow it.
//
// It looks no further than the longest boundary line, so asking again after each push is cheap.
pub fn Boundary.judge(self, text: [u8], is_first: Bool, is_final: Bool) -> Verdict {
  claim every input: [u8] {
    if may_become(text, is_final, input) and result is not :undecided {
      result == verdict_of(self, input, is_first)
    }
  }

  claim if result is :line(size, _) { 0 < size <= text.size }
  claim if result is :undecided { not is_final and text.size < longest_line }

  ran_out: Verdict = if is_final { :content } else { :undecided }
  front = if is_first and text.starts_with("-") { @dashed() } else { @delimiter[..] }
  if not text.starts_with(front) {
    return if front.starts_with(text) { ran_out } else { :content }
  }

  if text[front.size..] == "-" { return ran_out }

  is_closing = text[front.size..].starts_with("--")
  start = if is_closing { front.size + 2 } else { front.size }
  end = text.first_items(start + max_padding + 1).skip(start, blanks)
  if end - start > max_padding { return :too_much_padding }
  if text[end..].starts_with("\r\n") { return :line(end + 2, is_closing) }
  if is_closing and is_final and end == text.size { return :line(end, is_closing) }
  if "\r\n".bytes.starts_with(text[end..]) { ran_out } else { :content }
}
