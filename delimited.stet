// Splits a chunked byte stream into sections.

pub module

import ./src/line { LineSearch }

// The reader does no input or output. Give it chunks with `push`, and take out what's ready with
// `next_piece`.
pub type Reader {
  // The bytes before `start` have been released, and are kept until a `push` reuses their room.
  buffer: List<u8>,
  start: Size,
  pub readonly is_finished: Bool,
  search: LineSearch,
} where start <= buffer.size

// What `next_piece` returns.
pub type Piece =
  | bytes(List<u8>)  // Some more of the section's body, and never empty.
  | end(List<u8>)    // The section is complete, and this is its delimiter.
  | needs_input      // Call `push` or `finish`.
  | input_ended      // Every byte has been released, and the current section never ended.

pub fn Reader.new() -> Reader {
  Reader { buffer: [], start: 0, is_finished: false, search: LineSearch.new() }
}

// Adds the next chunk of the input. An empty chunk doesn't mean that the input has ended.
pub fn Reader.push(edit self, chunk: [u8]) {
  require not @is_finished

  // Waiting until half of the buffer is spent means that no more bytes are moved than released.
  if @start >= @buffer.size - @start {
    spent = replace(edit @start, 0)
    @buffer.remove_range(0, spent)
  }

  @buffer.extend(chunk)
}

// Marks the end of the input, so that nothing more is held back.
pub fn Reader.finish(edit self) { @is_finished = true }

// The bytes that have been pushed but not yet released, for handing the stream over to other code.
pub fn Reader.unread(self) -> [u8] { @buffer[@start..] }

// Releases as much of the current section's body as is certain, or else its delimiter.
pub fn Reader.next_piece(edit self) -> Piece {
  stop = @search.find(@buffer[@start..], @is_finished)
  if stop.body > 0 { return :bytes(@release(stop.body)) }
  if stop.delimiter is some(size) { return :end(@release(size)) }
  if @is_finished { :input_ended } else { :needs_input }
}

fn Reader.release(edit self, size: Size) -> List<u8> {
  @search.release(size)
  @start += size
  copy @buffer[@start - size..@start]
}
