fn reader_of(input: [u8]) -> Reader {
  var reader = Reader()
  reader.push(input)
  reader
}

test "a line ends at LF or CR LF, and a lone CR is part of it" {
  var reader = reader_of("a\rb\n\r\n")
  expect reader.next_piece() == :bytes("a\rb")
  expect reader.next_piece() == :end("\n")
  expect reader.next_piece() == :end("\r\n")
  expect reader.next_piece() == :needs_input
}

test "a CR at the end of a chunk waits for the next byte" {
  var reader = reader_of("ab\r")
  expect reader.next_piece() == :bytes("ab")
  expect reader.next_piece() == :needs_input
  reader.push("")
  expect reader.next_piece() == :needs_input
  reader.push("\nc")
  expect reader.next_piece() == :end("\r\n")
  expect reader.unread() == "c"
}

test "the end of the input releases what was held back" {
  var reader = reader_of("\r")
  reader.finish()
  expect reader.next_piece() == :bytes("\r")
  expect reader.next_piece() == :input_ended
  expect reader.next_piece() == :input_ended
}

test "released bytes don't pile up" {
  (size, times) = each((11, 1000), (64 << 10, 4), (1 << 20, 4))
  chunk = "x".repeat(size - 1) + "\r"
  var reader = Reader()
  for _ in 0..times {
    reader.push(chunk)
    expect reader.next_piece() is :bytes(_)
    expect reader.buffer.bytes.size <= size + 1
  }
}

test "a counted body passes through as it arrives, whatever it holds" {
  var reader = reader_of("5\na\r")
  expect reader.next_piece() == :bytes("5")
  expect reader.next_piece() == :end("\n")
  reader.expect_count(5)
  expect reader.next_piece() == :bytes("a\r")
  expect reader.next_piece() == :needs_input
  reader.push("\nb\r\n")
  expect reader.next_piece() == :bytes("\nb\r")
  expect reader.next_piece() == :end("")

  // The CR went with the body, so it's no part of this line's ending.
  reader.expect_line()
  expect reader.next_piece() == :end("\n")
}

test "a count of zero ends without any input" {
  var reader = Reader()
  reader.expect_count(0)
  expect reader.next_piece() == :end("")
}

test "a count repeats, and a body that's cut short never ends" {
  var reader = reader_of("abc")
  reader.finish()
  reader.expect_count(2)
  expect reader.next_piece() == :bytes("ab")
  expect reader.next_piece() == :end("")
  expect reader.next_piece() == :bytes("c")
  expect reader.next_piece() == :input_ended
}

test "a whole line waits for its ending, and a last line without one is marked" {
  var reader = reader_of("GET")
  expect reader.next_whole() == :needs_input
  reader.push(" /\r\n\nrest\r")
  expect reader.next_whole() == :section("GET /", "\r\n")
  expect reader.next_whole() == :section("", "\n")
  expect reader.next_whole() == :needs_input
  reader.finish()
  expect reader.next_whole() == :cut_off("rest\r")
  expect reader.next_whole() == :input_ended
}

test "a counted body can be read whole" {
  var reader = reader_of("ab")
  reader.expect_count(3)
  expect reader.next_whole() == :needs_input
  reader.push("cd")
  expect reader.next_whole() == :section("abc", "")
  reader.finish()
  expect reader.next_whole() == :cut_off("d")
}

test "a counted body is only cut off if some of it came, and a count of zero still ends" {
  (input, expected) = each(("5\n", Whole.input_ended), ("5\nh", Whole.cut_off("h")))
  var reader = reader_of(input)
  reader.finish()
  expect reader.next_whole() == :section("5", "\n")
  reader.expect_count(5)
  expect reader.next_whole() == expected
  reader.expect_count(0)
  expect reader.next_whole() == :section("", "")
  expect reader.next_whole() == :section("", "")
}

test "max_size doesn't count the delimiter, or a tail that might begin one" {
  var reader = reader_of("abc\r")
  expect reader.next_whole(max_size: 3) == :needs_input
  reader.push("\n")
  expect reader.next_whole(max_size: 3) == :section("abc", "\r\n")
}

test "a line that's too long is refused before it ends, and can be skipped" {
  var reader = reader_of("abcd")
  expect reader.next_whole(max_size: 3) fails TooLong { max_size: 3 }
  expect reader.next_piece() == :bytes("abcd")
  reader.push("\nok\n")
  expect reader.next_piece() == :end("\n")
  expect reader.next_whole(max_size: 3) == :section("ok", "\n")
}

test "the end of a refused line doesn't pass as a line" {
  var reader = reader_of("x".repeat(12))
  expect reader.next_whole(10) fails TooLong { max_size: 10 }
  expect reader.next_piece() == :bytes("xxxxxxxxxxxx")
  expect reader.next_whole(10) == :needs_input
  reader.push("QUIT\nok\n")
  expect reader.next_whole(10) fails TooLong { max_size: 10 }
  expect reader.next_piece() == :bytes("QUIT")
  expect reader.next_whole(10) fails TooLong { max_size: 10 }
  expect reader.next_piece() == :end("\n")
  expect reader.next_whole(10) == :section("ok", "\n")
}

test "a refused line that came in one chunk doesn't leave an empty line" {
  var reader = reader_of("x".repeat(12) + "QUIT\nok\n")
  expect reader.next_whole(10) fails TooLong { max_size: 10 }
  expect reader.next_piece() == :bytes("xxxxxxxxxxxxQUIT")
  expect reader.next_whole(10) fails TooLong { max_size: 10 }
  expect reader.next_piece() == :end("\n")
  expect reader.next_whole(10) == :section("ok", "\n")
  expect reader.next_whole(10) == :needs_input
}

test "max_size counts the pieces that were taken" {
  var reader = reader_of("abcdef")
  expect reader.next_piece() == :bytes("abcdef")
  reader.push("ghij\n")
  expect reader.next_whole(9) fails TooLong { max_size: 9 }
  expect reader.next_whole(10) == :section("ghij", "\n")
}

test "max_size counts the pieces of a counted body too" {
  var reader = reader_of("abcdefgh")
  reader.expect_count(12)
  expect reader.next_piece() == :bytes("abcdefgh")
  reader.push("i")
  expect reader.next_whole(10) == :needs_input
  reader.push("jkl")
  expect reader.next_whole(10) fails TooLong { max_size: 10 }
  expect reader.next_whole() == :section("ijkl", "")
}

test "after a refused line's piece, the input can end, or a new line can start" {
  var reader = reader_of("x".repeat(12))
  expect reader.next_whole(10) fails TooLong { max_size: 10 }
  expect reader.next_piece() == :bytes("xxxxxxxxxxxx")
  if each(false, true) {
    reader.finish()
    expect reader.next_whole(10) == :input_ended
  } else {
    reader.expect_line()
    reader.push("QUIT\n")
    expect reader.next_whole(10) == :section("QUIT", "\n")
  }
}

test "a body of more than 2^56 bytes is over every limit, but can be read with none" {
  var reader = reader_of("abc")
  reader.taken = system.no_limit - 1
  expect reader.next_piece() == :bytes("abc")
  reader.push("d\n")
  expect reader.next_whole(system.no_limit - 1) fails TooLong { .. }
  expect reader.next_whole() == :section("d", "\n")
}

test "a section that just fits is found, wherever the search had to stop before" {
  any_of = each(none, some(Delimiters(["\n", "\r\n"])))
  size = each(1, 2, 255, 256, 257, 600)
  body = "x".repeat(size - 1) + "\r"
  var reader = reader_of(body + "\r\n" + "y".repeat(1000))
  if any_of is some(delimiters) { reader.expect_until(delimiters) }
  if each(false, true) { reader.finish() }
  for max_size in 0..size { expect reader.next_whole(max_size) fails TooLong { .. } }
  expect reader.next_whole(size) == :section(body.bytes, "\r\n")
}

expect "{TooLong { max_size: 3 }}" == "a section is longer than its max_size of 3 bytes"

fn reader_until(any_of: [[u8]], input: [u8]) -> Reader {
  var reader = reader_of(input)
  reader.expect_until(Delimiters(any_of))
  reader
}

test "only a tail that might begin a delimiter is held back" {
  var reader = reader_until(["--end"], "a--b---e")
  expect reader.next_piece() == :bytes("a--b-")
  expect reader.next_piece() == :needs_input
  reader.push("x")
  expect reader.next_piece() == :bytes("--ex")
  reader.push("--end")
  expect reader.next_piece() == :end("--end")
}

test "the earliest delimiter wins, even if a later one is complete first" {
  var reader = reader_until(["bc", "abcd"], "xabc")
  expect reader.next_whole() == :needs_input
  reader.push("dabce")
  expect reader.next_whole() == :section("x", "abcd")
  expect reader.next_whole() == :section("a", "bc")
}

test "the longest delimiter wins a tie, in whichever order they're given" {
  var reader = reader_until(each(["--b", "--b--"], ["--b--", "--b"]), "1--b-")
  expect reader.next_whole() == :needs_input
  reader.push("-2--b-")
  expect reader.next_whole() == :section("1", "--b--")
  expect reader.next_whole() == :needs_input

  // Now the longer one can't come.
  reader.finish()
  expect reader.next_whole() == :section("2", "--b")
  expect reader.next_whole() == :cut_off("-")
}

test "a body stays over its limit while its delimiter is undecided" {
  var reader = reader_until(["--", "--end"], "abcd--e")
  expect reader.next_whole(3) fails TooLong { max_size: 3 }
  expect reader.next_piece() == :bytes("abcd")
  expect reader.next_whole(3) == :needs_input
  reader.push("ndok--x")
  expect reader.next_whole(3) fails TooLong { max_size: 3 }
  expect reader.next_piece() == :end("--end")
  expect reader.next_whole(3) == :section("ok", "--")
}

test "naming the same delimiter again starts the count toward max_size afresh" {
  var reader = reader_until(["--end"], "abcd--e")
  expect reader.next_piece() == :bytes("abcd")
  reader.expect_until(Delimiters(["--end"]))
  reader.push("nd")
  expect reader.next_whole(0) == :section("", "--end")
  reader.push("x--end")
  expect reader.next_whole(0) fails TooLong { max_size: 0 }
}

test "a tail that was held back belongs to whatever is expected next" {
  var reader = reader_until(["ab\nc"], "ab\n")
  expect reader.next_piece() == :needs_input
  reader.expect_line()
  expect reader.next_whole() == :section("ab", "\n")
}

test "naming the same delimiters again keeps what the search has learned" {
  var reader = reader_until(["--end"], "abc--e")
  expect reader.next_whole() == :needs_input
  searched = copy reader.search
  reader.expect_until(Delimiters(["--end"]))
  expect reader.search == searched
  reader.expect_until(Delimiters(["--e"]))
  expect reader.next_whole() == :section("abc", "--e")
}

test "the same delimiters in another order, or with repeats, keep the search too" {
  var reader = reader_until(["--end", "--any"], "abc--e")
  expect reader.next_whole() == :needs_input
  searched = copy reader.search
  any_of: List<[u8]> = each(["--any", "--end"], ["--end", "--any", "--end"])
  reader.expect_until(Delimiters(any_of))
  expect reader.search == searched
}

test "expecting a line again keeps what the search has learned" {
  var reader = reader_of("abc")
  expect reader.next_whole() == :needs_input
  searched = copy reader.search
  reader.expect_line()
  expect reader.search == searched
}

// Writes over unread bytes behind the search's back. Only a second search of them could notice.
fn Reader.plant(edit self, bytes: [u8]) {
  released = @buffer.bytes.size - @unread().size
  var planted = Buffer()
  planted.push(concat([@buffer.bytes[..released], bytes, @unread()[bytes.size..]]))
  _ = planted.release(released)
  @buffer = planted
}

test "bytes that have been searched aren't searched again" {
  delimiter = each("\n", "--end", "-a-long-delimiter-")
  body = "x".repeat(each(40, 1000))
  var reader = reader_of(delimiter + body)
  if delimiter != "\n" { reader.expect_until(Delimiters([delimiter, "never"])) }
  expect reader.next_whole() == :section("", delimiter.bytes)
  expect reader.next_whole() == :needs_input
  reader.plant(delimiter)
  reader.push("y")
  expect reader.next_whole() == :needs_input
  reader.push(delimiter)
  expect reader.next_whole() is :section(found, _) and found.size == body.size + 1
}

test "with no delimiters, everything passes through" {
  var reader = reader_until([], "a\n")
  expect reader.next_piece() == :bytes("a\n")
  reader.finish()
  expect reader.next_piece() == :input_ended
}

test "a tie is settled the same way on either side of a horizon" {
  body = "-".repeat(each(0..530))
  var reader = reader_until(["-x", "-x123456789", "1"], body + "-x123456789...")
  expect reader.next_whole() == :section(body.bytes, "-x123456789")
}

expect Delimiters(["a", ""]) fails EmptyDelimiter { index: 1 }
expect "{EmptyDelimiter { index: 1 }}" == "delimiter 1 is empty"
