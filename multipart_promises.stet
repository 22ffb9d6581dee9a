// The terms that the multipart reader's and writers' claims are stated in. None of this is
// compiled.

part of delimited

// How many bytes of the input are in the reader's memory, whether or not they've been returned.
pub spec fn MultipartReader.bytes_kept(self) -> Int { @buffer.bytes.size }

pub spec fn MultipartReader.has_settings_of(self, other: MultipartReader) -> Bool {
  @boundary.delimiter == other.boundary.delimiter and @max_headers_size == other.max_headers_size
}

// The first unread byte is the first of a message with these settings.
spec fn MultipartReader.is_at_start(self, boundary: [u8], max_headers_size: Size) -> Bool {
  @stage is :start
    and @max_headers_size == max_headers_size
    and @boundary.delimiter == "\r\n--".bytes + boundary
}

// What `next` has failed with, if it has.
pub spec fn MultipartReader.failure(self) -> BadMultipart? {
  if @stage is :failed(problem) { problem } else { none }
}

// `input` runs from the first unread byte to the very end. The event is what comes next in it, and
// leads to the stage `after`.
spec fn MultipartReader.is_right_event(
  self,
  event: MultipartEvent,
  after: Stage,
  input: [u8],
) -> Bool {
  is_first = @stage is :start
  is_in_preamble = @stage is :start | :preamble
  match event {
    :preamble(piece) => is_in_preamble
      and after is :preamble
      and piece.size > 0
      and is_content(@boundary, input, piece.size, is_first)
    :preamble_end(line) => is_in_preamble and @is_at_line(line, after, input)
    :headers(parsed, block) => @stage is :headers(_)
      and after is :body
      and end_of_headers(@boundary, input, @max_headers_size, 0) is :complete(size)
      and size == block.size
      and parse_headers(block) == some(parsed)
    :body(piece) => @stage is :body
      and after is :body
      and piece.size > 0
      and is_content(@boundary, input, piece.size, false)
    :part_end(line) => @stage is :body and @is_at_line(line, after, input)
    :message_end => @stage is :closed and after is :closed
    :cut_off => @is_finished()
      and @stays_at(after)
      and if @stage is :headers(_) {
        end_of_headers(@boundary, input, @max_headers_size, 0) is :undecided
      } else {
        input.size == 0
      }
    :needs_input => not @is_finished() and @stays_at(after)
  }
}

spec fn MultipartReader.is_at_line(self, line: [u8], after: Stage, input: [u8]) -> Bool {
  verdict_at(@boundary, input, 0, @stage is :start) is :line(size, is_closing)
    and size == line.size
    and if is_closing { after is :closed } else { after is :headers(_) }
}

// The message is still open, and only a search for the headers' end may have moved on.
spec fn MultipartReader.stays_at(self, after: Stage) -> Bool {
  match @stage {
    :start | :preamble | :body => identical(after, @stage)
    :headers(_) => after is :headers(_)
    :closed | :failed(_) => false
  }
}

spec fn MultipartReader.is_right_failure(self, problem: BadMultipart, input: [u8]) -> Bool {
  match @stage {
    :start | :preamble | :body => problem is :too_much_padding
      and verdict_at(@boundary, input, 0, @stage is :start) is :too_much_padding
    :headers(_) => match end_of_headers(@boundary, input, @max_headers_size, 0) {
      :complete(size) => problem is :bad_header
        and size <= @unread().size
        and parse_headers(@unread()[..size]) is none
      :too_long => problem == :headers_too_long(@max_headers_size)
      :too_much_padding => problem is :too_much_padding
      :undecided => false
    }
    :closed => false
    :failed(earlier) => problem == earlier
  }
}

spec fn written_part(part: Part, boundary: [u8]) -> [u8] {
  "--".bytes + boundary + "\r\n".bytes + header_block(part.headers) + part.body + "\r\n".bytes
}

spec fn written_parts(parts: [Part], boundary: [u8]) -> [u8] {
  parts.flat_map(part => written_part(part, boundary))
}

// What a step writes before the boundary line that it starts.
spec fn MultipartWriter.part_ending(self) -> [u8] {
  if @progress is :in_part { "\r\n".bytes } else { [] }
}

// `tail` is the last `size` bytes of the part, or fewer that come just after an LF.
spec fn is_tail_of(part: [u8], tail: [u8], size: Int) -> Bool {
  tail.size <= size
    and tail.size < part.size
    and part[part.size - tail.size..] == tail
    and (tail.size == size or part[part.size - tail.size - 1] == '\n')
}
