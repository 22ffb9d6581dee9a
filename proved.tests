// These run the laws' functions on real input, to show that the laws mean what they seem to.

test "a line is read in pieces, in chunks of any size" {
  var stream = Stream("a\rb\r\na\r", List.filled(9, Size(each(0..9))))
  expect stream.read_in_pieces() == Section { body: "a\rb", delimiter: some("\r\n") }
  expect stream.read_in_pieces() == Section { body: "a\r", delimiter: none }
}

test "a count is read in pieces, and then starts afresh" {
  var stream = Stream("a\nbcd", List.filled(9, Size(each(0..9))))
  stream.reader.expect_count(3)
  expect stream.read_in_pieces() == Section { body: "a\nb", delimiter: some("") }
  expect stream.read_in_pieces() == Section { body: "cd", delimiter: none }
}

test "a section is read whole if it fits, in chunks of any size" {
  var stream = Stream("a\rb\r\nlong", List.filled(9, Size(each(0..9))))
  expect stream.read_whole(3) == Section { body: "a\rb", delimiter: some("\r\n") }
  expect stream.read_whole(3) fails TooLong { max_size: 3 }
  expect stream.read_whole(4) == Section { body: "long", delimiter: none }
}

test "a whole read counts the earlier pieces, unless a new section has started" {
  calls: List<Call> = [:push("abc"), :piece, :push("d\n")]
  expect next_whole_after(calls, 4) == LateWhole { earlier: "abc", whole: :section("d", "\n") }
  expect next_whole_after(calls, 3) fails TooLong { max_size: 3 }
  expect next_whole_after(calls + [Call.request(:line)], 3)
    == LateWhole { earlier: "", whole: :section("d", "\n") }
}

test "sections of every kind follow one another" {
  max_size: Size? = each(none, 0, 9)
  steps = [
    Step { request: none, max_size },
    Step { request: :count(2), max_size },
    Step { request: none, max_size },
    Step { request: :until(Delimiters(["-", "--"])), max_size },
    Step { request: :line, max_size },
  ]

  expect read_sections("a\r\nb\n-de--f", List.filled(12, Size(each(1..4))), steps) == [
    Section { body: "a", delimiter: some("\r\n") },
    Section { body: "b\n", delimiter: some("") },
    Section { body: "-d", delimiter: some("") },
    Section { body: "e", delimiter: some("--") },
    Section { body: "f", delimiter: none },
  ]
}

test "joined parts come back, even those that hold or begin a boundary" {
  prefix = Prefix(each("Boundary", "dd"))
  bodies = join_and_split(
    ["a Boundary", "", "Bound"],
    List.filled(40, Size(each(1, 7))),
    each(none, 5),
    prefix,
  )
  expect bodies == ["a Boundary", "", "Bound"]
}
