// Finds where a multipart message's preamble, headers and bodies end.
//
// Both searches go from one CR to the next. A boundary line has a CR only at its two ends, so
// judging one never reads far past the next, and the time is linear.

import ./boundary { Boundary, Verdict }
import ./multipart_rules { end_of_headers, is_content, longest_line, may_become, verdict_at }

// The first `size` unread bytes are certain to be preamble or body, and `next` is what comes after
// them. That's `:undecided` if nothing does.
pub data ContentEnd { size: Size, next: Verdict }

pub fn find_content_end(
  boundary: Boundary,
  unread: [u8],
  is_first: Bool,
  is_final: Bool,
) -> ContentEnd {
  claim result.size <= unread.size and result.next is not :content
  claim if result.next is :line(size, _) { 0 < size <= unread.size - result.size }
  claim if result.next is :undecided {
    unread.size - result.size < if is_final { 1 } else { longest_line }
  }

  claim every input: [u8] {
    if may_become(unread, is_final, input) {
      is_content(boundary, input, result.size, is_first)
        and (result.next is :undecided
          or result.next == verdict_at(boundary, input, result.size, is_first))
    }
  }

  var at = 0
  while at < unread.size {
    // Only a CR can start a line, after the message's first byte, so the bytes between are content.
    invariant every input: [u8] {
      if may_become(unread, is_final, input) { is_content(boundary, input, at, is_first) }
    }

    verdict = judge_at(boundary, unread, at, is_first, is_final)
    if verdict is not :content { return ContentEnd { size: at, next: verdict } }
    at += 1 + unread[at + 1..].find_or_end('\r')
  }

  ContentEnd { size: unread.size, next: :undecided }
}

pub type HeadersEnd = complete(Size) | undecided | too_long | too_much_padding

// The headers don't end in the first `checked` unread bytes, so long ones that come in small chunks
// are searched only once.
pub type HeaderSearch { checked: Size }

// Whatever comes after `unread`, starting from the front would find what starting from here does.
pub spec fn HeaderSearch.is_sound(
  self,
  boundary: Boundary,
  unread: [u8],
  is_final: Bool,
  max_size: Size,
) -> Bool {
  @checked <= unread.size and every input: [u8] {
    if may_become(unread, is_final, input) {
      end_of_headers(boundary, input, max_size, 0)
        == end_of_headers(boundary, input, max_size, @checked)
    }
  }
}

pub fn HeaderSearch.new() -> HeaderSearch { HeaderSearch { checked: 0 } }

// `unread` starts where the part does, and may only have grown since the last call.
pub fn HeaderSearch.find(
  edit self,
  boundary: Boundary,
  unread: [u8],
  is_final: Bool,
  max_size: Size,
) -> HeadersEnd {
  claim if result is :complete(size) { size <= unread.size and size <= max_size }
  claim if result is :undecided { unread.size < max_size + longest_line }
  claim if (old self).is_sound(boundary, unread, is_final, max_size) {
    @is_sound(boundary, unread, is_final, max_size) and every input: [u8] {
      if may_become(unread, is_final, input) and (is_final or result is not :undecided) {
        result == end_of_headers(boundary, input, max_size, 0)
      }
    }
  }

  // This holds whatever the checked bytes are, so it's false of a search that starts at the front.
  claim @checked >= old @checked

  end = min(max_size + 1, unread.size)
  while @checked < end {
    invariant if (old self).is_sound(boundary, unread, is_final, max_size) {
      @is_sound(boundary, unread, is_final, max_size)
    }

    // A boundary line comes first, since it can take the CR LF of what looks like an empty line.
    match judge_at(boundary, unread, @checked, is_first: false, is_final) {
      :line(_, _) => return :complete(@checked)
      :undecided => return :undecided
      :too_much_padding => return :too_much_padding
      :content => if is_empty_line(unread, @checked) {
        return if @checked + 2 > max_size { :too_long } else { :complete(@checked + 2) }
      }
    }

    spec from = @checked + 1
    @checked += 1 + unread[@checked + 1..end].find_or_end('\r')
    prove every input: [u8] {
      if may_become(unread, is_final, input) {
        end_of_headers(boundary, input, max_size, from)
          == end_of_headers(boundary, input, max_size, @checked)
      }
    } by {
      only_a_cr_ends_headers(boundary, input, max_size, from, @checked)
    }
  }

  if @checked > max_size { :too_long } else { :undecided }
}

fn judge_at(boundary: Boundary, unread: [u8], at: Size, is_first: Bool, is_final: Bool) -> Verdict {
  require at <= unread.size
  claim every input: [u8] {
    if may_become(unread, is_final, input) and result is not :undecided {
      result == verdict_at(boundary, input, at, is_first)
    }
  }

  boundary.judge(unread[at..], is_first and at == 0, is_final)
}

fn is_empty_line(part: [u8], at: Size) -> Bool {
  require at <= part.size

  part[at..].starts_with("\r\n") and (at == 0 or part[..at].ends_with("\r\n"))
}

proof fn only_a_cr_ends_headers(
  boundary: Boundary,
  part: [u8],
  max_size: Size,
  from: Int,
  to: Int,
) {
  require 0 <= from <= to <= part.size,
    to <= max_size + 1,
    every at in from..to { part[at] != '\r' }
  decreases to - from
  claim end_of_headers(boundary, part, max_size, from)
    == end_of_headers(boundary, part, max_size, to)

  if from < to {
    only_a_cr_ends_headers(boundary, part, max_size, from + 1, to)
  }
}
