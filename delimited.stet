// Splits a chunked byte stream into sections.

pub module

must only panic explicitly

part multipart_promises, multipart_reader, multipart_writer, promises, writer

import system
import ./src/boundary { Boundary, max_padding }
import ./src/buffer { Buffer }
import ./src/count { Countdown }
import ./src/delimiters { DelimiterSearch }
import ./src/headers { format_headers, parse_headers }
import ./src/limit { body_size, room_left }
import ./src/line { LineSearch, line_endings }
import ./src/multipart_rules {
  end_of_headers, header_block, is_boundary, is_content, is_safe_header, longest_line, may_become,
  verdict_at,
}
import ./src/part_search { HeaderSearch, find_content_end }
import ./src/prefix { default_prefix }
import ./src/rules { has_same_members, is_body, is_longest_match, is_undecided, most_look_ahead }
import ./src/search { Search }

// Build one with `Delimiters(["--next", "--last"])`, which fails if a delimiter is empty.
pub type Delimiters = delimiters.Delimiters
pub type EmptyDelimiter = delimiters.EmptyDelimiter

// The reader does no input or output. Give it chunks with `push`, and take out what's ready with
// `next_piece` or `next_whole`.
pub type Reader {
  buffer: Buffer,
  pub readonly is_finished: Bool,
  search: Search,

  // How much of the current section's body has been taken, up to `system.no_limit`.
  taken: Size,
}
  claim @search.is_sound(@buffer.unread(), @is_finished)
  claim every pub method except [push] { @bytes_kept() <= (old self).bytes_kept() }
  claim every pub method except [expect_line, expect_count, expect_until] { @has_kept_up(old self) }

// What `next_piece` returns.
pub type Piece =
  | bytes(List<u8>)  // Some more of the section's body, and never empty.
  | end(List<u8>)    // The section is complete, and this is its delimiter.
  | needs_input      // Call `push` or `finish`.
  | input_ended      // Every byte has been released, and the current section never ended.

// What `next_whole` returns.
pub type Whole =
  | section(List<u8>, List<u8>)  // A complete section's body, and its delimiter.
  | cut_off(List<u8>)  // The input ended inside this body, as in a last line with no LF.
  | needs_input  // Call `push` or `finish`.
  | input_ended  // Every byte has been released, and the current section never ended.

// A body has more than `max_size` bytes. The call that failed released nothing.
pub data TooLong { max_size: Size }

TooLong is Shown {
  fn text(self) -> Text { "a section is longer than its max_size of {@max_size} bytes" }
}

// A new reader expects lines.
pub fn Reader.new() -> Reader {
  claim result.unread().is_empty() and not result.is_finished and result.body_taken() == 0
  claim result.any_of() == line_endings() and result.countdown() is none

  Reader { buffer: Buffer(), is_finished: false, search: :line(LineSearch()), taken: 0 }
}

// Adds the next chunk of the input. An empty chunk doesn't mean that the input has ended.
pub fn Reader.push(edit self, chunk: [u8]) {
  require not @is_finished
  claim @unread() == (old self).unread() + chunk and @body_taken() == (old self).body_taken()
  claim @has_settings_of(old self) and @countdown() == (old self).countdown()
  claim @bytes_kept() <= 2 * (old self).unread().size + chunk.size
  claim @buffer.has_moved_little(old @buffer)

  @buffer.push(chunk)
}

// Marks the end of the input, so that nothing more is held back.
pub fn Reader.finish(edit self) {
  claim @unread() == (old self).unread() and @is_finished
  claim @body_taken() == (old self).body_taken()
  claim @any_of() == (old self).any_of() and @countdown() == (old self).countdown()

  @is_finished = true
}

// The bytes that have been pushed but not yet released, for handing the stream over to other code.
pub fn Reader.unread(self) -> [u8] { @buffer.unread() }

// Each `expect_` call starts a section at the first unread byte, even if another is under way. Once
// that section ends, the reader expects another like it until it's told otherwise. Naming the
// same delimiters again keeps the search that's under way, so its bytes aren't searched again. It's
// still a new section, so what was released before it doesn't count toward a `max_size`.

// Says that a line comes next, which ends at LF or CR LF.
pub fn Reader.expect_line(edit self) {
  claim @unread() == (old self).unread() and @is_finished == old @is_finished
  claim @any_of() == line_endings() and @countdown() is none and @body_taken() == 0
  claim if (old self).expects_line() { @has_same_search(old self) }

  @taken = 0
  if @search is not :line(_) { @search = :line(LineSearch()) }
}

// Says that exactly `count` bytes come next. Their delimiter is empty.
pub fn Reader.expect_count(edit self, count: Size) {
  claim @unread() == (old self).unread() and @is_finished == old @is_finished
  claim @countdown() is some(countdown) and countdown.count == count and countdown.left == count
  claim @body_taken() == 0

  @taken = 0
  @search = :count(Countdown(count))
}

// Says that everything up to one of `any_of` comes next. The earliest delimiter wins, and the
// longest wins a tie, so a match waits for as long as an earlier or a longer one is still possible.
pub fn Reader.expect_until(edit self, any_of: Delimiters) {
  claim @unread() == (old self).unread() and @is_finished == old @is_finished
  claim @any_of() == any_of.any_of() and @countdown() is none and @body_taken() == 0
  claim if (old self).expects_until(any_of) { @has_same_search(old self) }

  @taken = 0
  if edit @search is :until(search) and search.is_for(any_of) {
    // The set may have been built apart, and this makes it free to name again.
    search.share_key(any_of)
  } else {
    @search = :until(DelimiterSearch(any_of))
  }
}

// Releases as much of the current section's body as is certain, or else its delimiter.
pub fn Reader.next_piece(edit self) -> Piece {
  spec unread = (old self).unread()

  claim terminates
  claim result.released() + @unread() == unread and @has_settings_of(old self)
  claim @has_counted(result.released().size, ends_section: result is :end(_), old self)
  claim if (old self).countdown() is some(before) {
    @countdown() is some(after) and result.is_right_count(before, after, unread, @is_finished)
  } else {
    result.is_right_until(@any_of(), unread, @is_finished)
  }

  // A switch throws the search away, so it can't run far ahead of what's released.
  claim @is_ahead_at_most(most_look_ahead(result.released().size), old self)

  stop = @search.find(@buffer.unread(), @is_finished, max_size: system.no_limit)
  if stop.body > 0 { return :bytes(@release_body(stop.body)) }
  if stop.delimiter is some(size) { return :end(@release_delimiter(size)) }
  if @is_finished { :input_ended } else { :needs_input }
}

// Waits for the current section to end, and then releases all that's left of it at once.
//
// It fails once the body is known to have more than `max_size` bytes, counting the pieces that
// were already taken but not the delimiter. It only fails when `next_piece` has a piece or the end
// to return, and the section can then still be read, or skipped, with that.
//
// The default is `system.no_limit` by another name, which has `stet check` warn a server that
// leaves the limit out.
pub fn Reader.next_whole(edit self, max_size: Size = system.default_decode_limit) -> Whole
    fails TooLong {
  spec unread = (old self).unread()

  claim terminates
  claim fails == ((old self).is_over(max_size) and (old self).has_piece_or_end())
  claim if fails {
    @unread() == unread
      and @countdown() == (old self).countdown()
      and @body_taken() == (old self).body_taken()
  }

  claim if succeeds { result.released() + @unread() == unread }
  claim if succeeds {
    @has_counted(result.released().size, ends_section: result is :section(_, _), old self)
  }

  claim @has_settings_of(old self)
  claim if succeeds {
    if (old self).countdown() is some(before) {
      @countdown() is some(after) and result.is_right_count(before, after, unread, @is_finished)
    } else {
      result.is_right_until(@any_of(), unread, @is_finished)
    }
  }

  // A switch throws the search away, so it stops at the first byte that's over the limit.
  claim if max_size < system.no_limit {
    @is_ahead_at_most(max(max_size - (old self).body_taken(), 0) + 1, old self)
  }

  // Like `next_piece`, it also stays near what it releases, unless it has to wait for more.
  claim if succeeds and result is not :needs_input {
    @is_ahead_at_most(most_look_ahead(result.released().size), old self)
  }

  stop = @search.find(@buffer.unread(), @is_finished, max_size: room_left(max_size, @taken))
  has_piece_or_end = stop.body > 0 or stop.delimiter is not none
  if has_piece_or_end and body_size(@taken, stop.body) > max_size { fail TooLong { max_size } }
  if stop.delimiter is some(size) {
    body = @release_body(stop.body)
    return :section(body, @release_delimiter(size))
  }

  if not @is_finished { return :needs_input }
  if stop.body > 0 { :cut_off(@release_body(stop.body)) } else { :input_ended }
}

// Releases some of the current section's body, which counts toward a `max_size`.
fn Reader.release_body(edit self, size: Size) -> List<u8> {
  proved require @can_release(size)
  claim @has_released(result, size, old self) and @has_counted(size, ends_section: false, old self)
  claim if (old self).countdown() is some(before) { @countdown()?.left == before.left - size }

  @taken = body_size(@taken, size)
  @release(size)
}

// Releases the current section's delimiter, and starts another section of the same kind.
fn Reader.release_delimiter(edit self, size: Size) -> List<u8> {
  proved require @can_release(size)
  claim @has_released(result, size, old self) and @has_counted(size, ends_section: true, old self)
  claim if (old self).countdown() is some(before) { @countdown()?.left == before.count }

  delimiter = @release(size)
  @taken = 0
  @search.start_next_section()
  delimiter
}

// The search's positions count from the first unread byte, so it has to move with the buffer.
inline fn Reader.release(edit self, size: Size) -> List<u8> {
  proved require @can_release(size)

  @search.release(size, proof_only(@unread()), proof_only(@is_finished))
  @buffer.release(size)
}
