fn content_end(unread: Str, is_final: Bool = false) -> ContentEnd {
  find_content_end(Boundary("B"), unread, is_first: true, is_final)
}

expect content_end("") == ContentEnd { size: 0, next: :undecided }
expect content_end("--B\r\n") == ContentEnd { size: 0, next: :line(5, false) }
expect content_end("a--B\r\n--B\r\n--B\r\n") == ContentEnd { size: 4, next: :line(7, false) }
expect content_end("\r\r\n--Bx\r\n--B\r\r\n-") == ContentEnd { size: 13, next: :undecided }
expect content_end("a\r\n-", is_final: true) == ContentEnd { size: 4, next: :undecided }

fn headers_end(unread: Str, max_size: Size, is_final: Bool = false) -> HeadersEnd {
  var search = HeaderSearch()
  search.find(Boundary("B"), unread, is_final, max_size)
}

test "headers run through the first empty line" {
  expect headers_end("\r\nx\r\n\r\nx", 99) == :complete(2)
  expect headers_end("A: 1\n\r\n\r\r\n\r\nx", 99) == :complete(12)
}

test "an empty line isn't certain while a boundary line could take its CR LF" {
  expect headers_end("A: 1\r\n\r\n", each(6, 7, 8)) == :undecided
  expect headers_end("A: 1\r\n\r\n--B\r\n", 6) == :complete(6)
  expect headers_end("A: 1\r\n\r\n", 8, is_final: true) == :complete(8)
  expect headers_end("A: 1\r\n\r\n--B" + " ".repeat(65), 8) == :too_much_padding
}

test "headers are too long as soon as that's certain" {
  expect headers_end("A: 1" + each("", "\r", "\r\n--B "), 4) == :undecided
  expect headers_end("A: 1" + each("x", "\r\r", "\r\n\r", "\r\n--Bx"), 4) == :too_long
  expect headers_end("A: 1\r", 4, is_final: true) == :too_long
  expect headers_end("A: 1\r\n\r\nx", 7) == :too_long
}

test "bytes that were searched aren't read again" {
  var search = HeaderSearch()
  expect search.find(Boundary("B"), "A: 12345", is_final: false, max_size: 99) == :undecided
  expect search.find(Boundary("B"), "A:\r\n\r\n456", is_final: false, max_size: 99) == :undecided
}
