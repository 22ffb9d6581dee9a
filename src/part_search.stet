// Finds where a multipart message's preamble, headers and bodies end.
//
// Both searches go from one CR to the next. A boundary line has a CR only at its two ends, so
// judging one never reads far past the next, and the time is linear.

import ./boundary { Boundary, Verdict }

// Returns how many bytes are certain to be preamble or body, and what comes after them. That's
// `:undecided` if nothing does.
pub fn find_content_end(
  boundary: Boundary,
  unread: [u8],
  is_first: Bool,
  is_final: Bool,
) -> (Size, Verdict) {
  claim result.0 <= unread.size and result.1 is not :content
  claim if result.1 is :line(size, _) { 0 < size <= unread.size - result.0 }
  claim if result.1 is :undecided {
    unread.size - result.0 < if is_final { 1 } else { 142 }
  }

  var at = 0
  while at < unread.size {
    verdict = boundary.judge(unread[at..], is_first and at == 0, is_final)
    if verdict is not :content { return (at, verdict) }
    at += 1 + unread[at + 1..].find_or_end('\r')
  }

  (unread.size, :undecided)
}

pub type HeadersEnd = complete(Size) | undecided | too_long | too_much_padding

// The headers don't end in the first `checked` unread bytes, so long ones that come in small chunks
// are searched only once.
pub type HeaderSearch { checked: Size }

pub fn HeaderSearch.new() -> HeaderSearch { HeaderSearch { checked: 0 } }

// `unread` starts where the part does, and may only have grown since the last call.
pub fn HeaderSearch.find(
  edit self,
  boundary: Boundary,
  unread: [u8],
  is_final: Bool,
  max_size: Size,
) -> HeadersEnd {
  claim if result is :complete(size) { size <= unread.size and size <= max_size }
  claim if result is :undecided { unread.size < max_size + 142 }

  end = min(max_size + 1, unread.size)
  while @checked < end {
    // A boundary line comes first, since it can take the CR LF of what looks like an empty line.
    match boundary.judge(unread[@checked..], is_first: false, is_final) {
      :line(_, _) => return :complete(@checked)
      :undecided => return :undecided
      :too_much_padding => return :too_much_padding
      :content => if is_empty_line(unread, @checked) {
        return if @checked + 2 > max_size { :too_long } else { :complete(@checked + 2) }
      }
    }

    @checked += 1 + unread[@checked + 1..end].find_or_end('\r')
  }

  if @checked > max_size { :too_long } else { :undecided }
}

fn is_empty_line(part: [u8], at: Size) -> Bool {
  require at <= part.size

  part[at..].starts_with("\r\n") and (at == 0 or part[..at].ends_with("\r\n"))
}
