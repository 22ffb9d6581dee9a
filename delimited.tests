fn reader_of(input: [u8]) -> Reader {
  var reader = Reader()
  reader.push(input)
  reader
}

test "a line ends at LF or CR LF, and a lone CR is part of it" {
  var reader = reader_of("a\rb\n\r\n")
  expect reader.next_piece() == :bytes("a\rb")
  expect reader.next_piece() == :end("\n")
  expect reader.next_piece() == :end("\r\n")
  expect reader.next_piece() == :needs_input
}

test "a CR at the end of a chunk waits for the next byte" {
  var reader = reader_of("ab\r")
  expect reader.next_piece() == :bytes("ab")
  expect reader.next_piece() == :needs_input
  reader.push("")
  expect reader.next_piece() == :needs_input
  reader.push("\nc")
  expect reader.next_piece() == :end("\r\n")
  expect reader.unread() == "c"
}

test "the end of the input releases what was held back" {
  var reader = reader_of("\r")
  reader.finish()
  expect reader.next_piece() == :bytes("\r")
  expect reader.next_piece() == :input_ended
  expect reader.next_piece() == :input_ended
}

test "released bytes don't pile up" {
  var reader = Reader()
  for _ in 0..1000 {
    reader.push("0123456789\r")
    expect reader.next_piece() is :bytes(_)
    expect reader.buffer.size <= 12
  }
}

test "a counted body passes through as it arrives, whatever it holds" {
  var reader = reader_of("5\na\r")
  expect reader.next_piece() == :bytes("5")
  expect reader.next_piece() == :end("\n")
  reader.expect_count(5)
  expect reader.next_piece() == :bytes("a\r")
  expect reader.next_piece() == :needs_input
  reader.push("\nb\r\n")
  expect reader.next_piece() == :bytes("\nb\r")
  expect reader.next_piece() == :end("")

  // The CR went with the body, so it's no part of this line's ending.
  reader.expect_line()
  expect reader.next_piece() == :end("\n")
}

test "a count of zero ends without any input" {
  var reader = Reader()
  reader.expect_count(0)
  expect reader.next_piece() == :end("")
}

test "a count repeats, and a body that's cut short never ends" {
  var reader = reader_of("abc")
  reader.finish()
  reader.expect_count(2)
  expect reader.next_piece() == :bytes("ab")
  expect reader.next_piece() == :end("")
  expect reader.next_piece() == :bytes("c")
  expect reader.next_piece() == :input_ended
}
