import /tests/samples { bad_boundaries }

test "a boundary is 1 to 70 printable characters, the last not a space" {
  expect Boundary(each("B", "a b", " ~", "a".repeat(70))) succeeds
}

test "any other boundary is refused" { expect Boundary(each(bad_boundaries)) fails BadBoundary {} }

fn so_far(text: Str) -> Verdict { Boundary("B").judge(text, is_first: false, is_final: false) }

fn at_the_end(text: Str) -> Verdict { Boundary("B").judge(text, is_first: false, is_final: true) }

expect so_far("\r\n--B\r\nx") == :line(7, false)
expect so_far("\r\n--B-- \t\r\n") == :line(11, true)
expect at_the_end("\r\n--B--") == :line(7, true)
expect at_the_end("\r\n--B-- ") == :line(8, true)

test "the start of a boundary line is undecided, until the input ends there" {
  text = each("\r", "\r\n-", "\r\n--B", "\r\n--B-", "\r\n--B ", "\r\n--B\r", "\r\n--B--\r")
  expect so_far(text) == :undecided and at_the_end(text) == :content
}

test "anything else is content" {
  text =
    each("--B\r\n", "\n--B\r\n", "\r\n--Bx", "\r\n--B-\r", "\r\n--B---", "\r\n--B -", "\r\n--B\n")
  expect so_far(text) == :content
}

test "a 65th space or tab is too many, whatever follows" {
  padded = each("\r\n--B", "\r\n--B--") + " \t".repeat(32)
  expect so_far(padded) == :undecided
  expect so_far(padded + "\r\n") is :line(size, _) and size == padded.size + 2
  expect so_far(padded + " " + each("", "x", "\r\n")) == :too_much_padding
}

test "the first line of a message needs no CR LF before it" {
  line = each("--B\r\n", "\r\n--B\r\n")
  expect Boundary("B").judge(line, is_first: true, is_final: false) == :line(line.size, false)
}
