fn reader_of(input: [u8]) -> Reader {
  var reader = Reader()
  reader.push(input)
  reader
}

test "a line ends at LF or CR LF, and a lone CR is part of it" {
  var reader = reader_of("a\rb\n\r\n")
  expect reader.next_piece() == :bytes("a\rb")
  expect reader.next_piece() == :end("\n")
  expect reader.next_piece() == :end("\r\n")
  expect reader.next_piece() == :needs_input
}

test "a CR at the end of a chunk waits for the next byte" {
  var reader = reader_of("ab\r")
  expect reader.next_piece() == :bytes("ab")
  expect reader.next_piece() == :needs_input
  reader.push("")
  expect reader.next_piece() == :needs_input
  reader.push("\nc")
  expect reader.next_piece() == :end("\r\n")
  expect reader.unread() == "c"
}

test "the end of the input releases what was held back" {
  var reader = reader_of("\r")
  reader.finish()
  expect reader.next_piece() == :bytes("\r")
  expect reader.next_piece() == :input_ended
  expect reader.next_piece() == :input_ended
}

test "released bytes don't pile up" {
  var reader = Reader()
  for _ in 0..1000 {
    reader.push("0123456789\r")
    expect reader.next_piece() is :bytes(_)
    expect reader.buffer.size <= 12
  }
}
