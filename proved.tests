// The law is only about calls that return, so this shows that they do.
test "the law's function reads a line in chunks of any size" {
  sizes = List.filled(9, Size(each(0..9)))
  var reader = Reader()
  expect read_section(edit reader, "a\rb\r\nc", sizes)
    == Section { body: "a\rb", delimiter: some("\r\n") }
  reader = Reader()
  expect read_section(edit reader, "a\r", sizes) == Section { body: "a\r", delimiter: none }
}
