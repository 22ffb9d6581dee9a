import /tests/samples { header }

test "headers end at an empty line, or where the part does" {
  expect parse_headers(each("", "\r\n")) == some([])
  expect parse_headers("A: 1" + each("", "\r\n", "\r\n\r\n")) == some([header("A", "1")])
}

test "headers keep their order, case and repeats" {
  expect parse_headers("b:1\r\nA:2\r\nb:1\r\nB:")
    == some([header("b", "1"), header("A", "2"), header("b", "1"), header("B", "")])
}

test "only a value's outer spaces and tabs are trimmed, and nothing is decoded" {
  value = concat(["\u{c}a:  =?b?=%20", [0, 0xff]])
  expect parse_headers(concat(["!~: \t", value, "\t "])) == some([header("!~", value)])
}

test "a continued header loses just the CR LF" {
  expect parse_headers("A:\r\n b \r\n \r\n\tc: d\r\n ") == some([header("A", "b  \tc: d")])
}

test "a line that isn't a header is refused" {
  line = each("no colon", ": 1", "A : 1", "A\t: 1", "é: 1", "\u{7f}: 1", "A\r\n : 1")
  expect parse_headers(each("", "Z: 0\r\n") + line + "\r\n\r\n") is none
}

test "the first line has no header to continue" {
  expect parse_headers(each(" A: 1", "\t", " \r\n\r\n")) is none
}

test "a lone CR or LF is refused" {
  block = each("A: 1\nC: 2", "A: 1\rC: 2", "A: 1\r", "A: 1\r\r\n\r\n", "A: 1\r\n \n", "\n", "\r")
  expect parse_headers(block) is none
}

test "a header is refused exactly when it wouldn't read back the same" {
  name = each("A", "", "A C", "A:", " A", "A\r\nC", "--", "é", "\u{7f}")
  value = each("", "1", "a: b\tc", " 1", "1\t", " ", "1\r", "\n", "1\r\n 2", "1\r\nC: 2", "\u{c}é")
  block = "{name}: {value}\r\n\r\n"
  if parse_headers(block) == some([header(name, value)]) {
    expect format_headers([header(name, value)]) == block
  } else {
    expect format_headers([header("Z", "0"), header(name, value)]) fails UnwritableHeader { .. }
  }
}
