// Reads a MIME multipart message.

part of delimited

pub type BadBoundary = boundary.BadBoundary
pub type Header = headers.Header

// Give it chunks with `push`, and take out what's ready with `next`.
//
// It isn't built on a `Reader`, since a boundary line's padding can take far too many forms to list
// as delimiters.
pub type MultipartReader {
  buffer: Buffer,
  has_input_ended: Bool,
  boundary: Boundary,
  max_headers_size: Size,
  stage: Stage,
}
  claim if @stage is :headers(search) {
    search.is_sound(@boundary, @unread(), @is_finished(), @max_headers_size)
  }
  claim every pub method except [push] { @bytes_kept() <= (old self).bytes_kept() }
  claim every pub method except [start_next_message] { @has_settings_of(old self) }
  claim every pub method except [next, start_next_message] { identical(@stage, old @stage) }

type Stage = start | preamble | headers(HeaderSearch) | body | closed | failed(BadMultipart)

// What `next` returns, in the order that it comes.
pub type MultipartEvent =
  | preamble(List<u8>)  // Some more of the preamble, and never empty.
  | preamble_end(List<u8>)  // The first boundary line, even if no preamble came before it.
  | headers(List<Header>, List<u8>)  // A part's headers, and the bytes that they were read from.
  | body(List<u8>)  // Some more of the part's body, and never empty.
  | part_end(List<u8>)  // The part is complete, and this is the boundary line after it.
  | message_end  // The last line was the closing one. What follows it is unread.
  | cut_off  // The input ended with no closing line.
  | needs_input  // Call `push` or `finish`.

// The bytes of the input that an event stands for.
pub fn MultipartEvent.bytes(self) -> [u8] {
  match self {
    :preamble(bytes) | :preamble_end(bytes) | :body(bytes) | :part_end(bytes) => bytes
    :headers(_, bytes) => bytes
    :message_end | :cut_off | :needs_input => []
  }
}

// `headers_too_long` holds the limit.
pub type BadMultipart = too_much_padding | headers_too_long(Size) | bad_header

BadMultipart is Shown {
  fn text(self) -> Text {
    match self {
      :too_much_padding => "a boundary line has more than {max_padding} spaces or tabs"
      :headers_too_long(limit) =>
        "a part's headers are longer than the max_headers_size of {limit} bytes"
      :bad_header => "a part has a bad header"
    }
  }
}

// The reader hasn't returned its message's closing line, so it can't go on to another.
pub data MessageNotEnded {}

MessageNotEnded is Shown {
  fn text(self) -> Text { "the message's closing line hasn't been read" }
}

// The boundary is given without its dashes. `max_headers_size` is for each part's headers, and
// counts their empty line.
pub fn MultipartReader.new(boundary: [u8], max_headers_size: Size = 16_384) -> MultipartReader
    fails BadBoundary {
  claim succeeds == is_boundary(boundary)
  claim if succeeds { result.unread().is_empty() and not result.is_finished() }
  claim if succeeds { result.is_at_start(boundary, max_headers_size) }

  MultipartReader {
    buffer: Buffer(),
    has_input_ended: false,
    boundary: Boundary(boundary),
    max_headers_size,
    stage: :start,
  }
}

// Adds the next chunk of the input. An empty chunk doesn't mean that the input has ended.
pub fn MultipartReader.push(edit self, chunk: [u8]) {
  require not @is_finished()
  claim @unread() == (old self).unread() + chunk and not @is_finished()
  claim @bytes_kept() <= 2 * (old self).unread().size + chunk.size

  @buffer.push(chunk)
}

// Marks the end of the input, so that nothing more is held back.
pub fn MultipartReader.finish(edit self) {
  claim @unread() == (old self).unread() and @is_finished()

  @has_input_ended = true
}

pub fn MultipartReader.is_finished(self) -> Bool { @has_input_ended }

// The bytes that have been pushed but not returned, such as those after the closing line.
pub fn MultipartReader.unread(self) -> [u8] { @buffer.unread() }

// Goes on to the message that starts at the first unread byte, once the closing line has been
// returned. The reader then acts as a new one would, given the unread bytes, the same
// `max_headers_size`, and a `finish` if it has had one.
pub fn MultipartReader.start_next_message(edit self, boundary: [u8])
    fails BadBoundary | MessageNotEnded {
  claim if not is_boundary(boundary) {
    fails BadBoundary
  } else if old @stage is not :closed {
    fails MessageNotEnded
  } else {
    succeeds
  }

  claim if fails { identical(self, old self) }
  claim if succeeds { @is_at_start(boundary, old @max_headers_size) }
  claim @unread() == (old self).unread() and @is_finished() == (old self).is_finished()

  checked = Boundary(boundary)
  if @stage is not :closed { fail MessageNotEnded {} }
  @boundary = checked
  @stage = :start
}

// Returns the next thing that's certain. `:message_end`, `:cut_off` and a failure all repeat.
pub fn MultipartReader.next(edit self) -> MultipartEvent fails BadMultipart {
  spec unread = (old self).unread()

  claim terminates
  claim if succeeds { result.bytes() + @unread() == unread } else { @unread() == unread }
  claim @is_finished() == (old self).is_finished()

  // The answer is right whatever comes later, so it can't depend on where the chunks end.
  claim every input: [u8] {
    if may_become(unread, @is_finished(), input) {
      if succeeds { (old self).is_right_event(result, @stage, input) }
    }
  }

  claim every input: [u8] {
    if may_become(unread, @is_finished(), input) {
      if fails problem { (old self).is_right_failure(problem, input) }
    }
  }

  // A failure repeats.
  claim if fails problem { @failure() == some(problem) } else { @failure() is none }
  claim if (old self).failure() is some(earlier) { fails problem and problem == earlier }

  // No message can make it hold more than a part's headers and most of a boundary line.
  claim if succeeds and result is :needs_input {
    not @is_finished()
      and @unread().size < longest_line + if @stage is :headers(_) { @max_headers_size } else { 0 }
  }

  match @stage {
    :start | :preamble | :body => @next_content()
    :headers(search) => @next_headers(search)
    :closed => :message_end
    :failed(problem) => fail problem
  }
}

fn MultipartReader.next_content(edit self) -> MultipartEvent fails BadMultipart {
  proved require @stage is :start | :preamble | :body

  is_in_part = @stage is :body
  content = find_content_end(@boundary, @unread(), @stage is :start, @is_finished())
  if content.size > 0 {
    if is_in_part { return :body(@buffer.release(content.size)) }
    @stage = :preamble
    return :preamble(@buffer.release(content.size))
  }

  match content.next {
    :line(line_size, is_closing) => {
      line = @buffer.release(line_size)
      @stage = if is_closing { :closed } else { :headers(HeaderSearch()) }
      if is_in_part { :part_end(line) } else { :preamble_end(line) }
    }
    :too_much_padding => fail @stop_at(:too_much_padding)
    :content | :undecided => @out_of_input()
  }
}

fn MultipartReader.next_headers(edit self, take search: HeaderSearch) -> MultipartEvent
    fails BadMultipart {
  proved require @stage is :headers(current) and identical(current, search)

  match search.find(@boundary, @unread(), @is_finished(), @max_headers_size) {
    :complete(size) => {
      parsed = parse_headers(@unread()[..size]) else fail @stop_at(:bad_header)
      @stage = :body
      :headers(parsed, @buffer.release(size))
    }
    :undecided => {
      @stage = :headers(search)
      @out_of_input()
    }
    :too_long => fail @stop_at(:headers_too_long(@max_headers_size))
    :too_much_padding => fail @stop_at(:too_much_padding)
  }
}

fn MultipartReader.out_of_input(self) -> MultipartEvent {
  if @is_finished() { :cut_off } else { :needs_input }
}

// Remembers a failure, so that it repeats with no more work.
fn MultipartReader.stop_at(edit self, problem: BadMultipart) -> BadMultipart {
  @stage = :failed(problem)
  problem
}
