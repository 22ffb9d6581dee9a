import delimited { BadBoundary, BadMultipart, MessageNotEnded, MultipartReader }
import ./outcome { Outcome, ReadPart, read }
import ./samples { bad_boundaries, header }

// The outcome has to be the same whole, cut in two anywhere, and a byte at a time.
fn outcome_of(input: [u8], is_final: Bool = false, limit: Size = 16_384) -> Outcome {
  reader = MultipartReader("B", limit)
  whole = read(reader, [input], is_final)
  for at in 0..=input.size {
    expect read(reader, [input[..at], input[at..]], is_final) == whole
  }

  expect read(reader, input.chunks(1).list(), is_final) == whole
  whole
}

const two_parts =
  "pre\r\n--B\r\nName: a:1\r\nname:  b\r\n\tc \r\n\r\nhi\r\n--B \t\r\n\r\nyo\r\n--B--\r\nNEXT"

test "a message ends with no need of a finish, and what follows it is unread" {
  expect outcome_of(two_parts) == Outcome {
    preamble: "pre",
    parts: [
      ReadPart { headers: [header("Name", "a:1"), header("name", "b\tc")], body: "hi" },
      ReadPart { body: "yo" },
    ],
    unread: "NEXT",
  }
}

test "each event has the bytes that it stands for" {
  var reader = MultipartReader("B")
  reader.push("pre\r\n--B\r\nA:  1\r\n\r\nhi\r\n--B-- \r\n")
  expect reader.next() == :preamble("pre")
  expect reader.next() == :preamble_end("\r\n--B\r\n")
  expect reader.next() == :headers([header("A", "1")], "A:  1\r\n\r\n")
  expect reader.next() == :body("hi")
  expect reader.next() == :part_end("\r\n--B-- \r\n")
  expect reader.next() == :message_end
}

test "near misses are body, and the input's end can complete the closing line" {
  body = "a\r\n--Bx\r\n--B--y\n--B\r\nz"
  input = "--B\r\n\r\n{body}\r\n--B--"
  expect outcome_of(input, is_final: true) == Outcome { parts: [ReadPart { body: body.bytes }] }
  expect outcome_of(input) == Outcome {
    parts: [ReadPart { body: body.bytes, is_ended: false }],
    ending: :needs_input,
    unread: "\r\n--B--",
  }
}

test "after a stray LF or byte order mark, the first part is preamble" {
  first = each("\n", "\u{feff}") + "--B\r\nA: 1\r\n\r\none"
  expect outcome_of(first + "\r\n--B\r\nA: 2\r\n\r\ntwo\r\n--B--\r\n") == Outcome {
    preamble: first.bytes,
    parts: [ReadPart { headers: [header("A", "2")], body: "two" }],
  }
}

data HasPreamble {}

// Reads an upload as README.md shows.
fn bodies_of_upload(input: [u8]) -> List<List<u8>> {
  var reader = MultipartReader("B"), bodies = List<List<u8>>()
  reader.push(input)
  loop {
    match reader.next() {
      :preamble(_) => fail HasPreamble {}
      :body(piece) => bodies.push(piece)
      :preamble_end(_) | :headers(_, _) | :part_end(_) => {}
      :message_end | :cut_off | :needs_input => return bodies
    }
  }
}

test "a reader that refuses a preamble doesn't lose the first part" {
  upload = "--B\r\nA: 1\r\n\r\none\r\n--B\r\nA: 2\r\n\r\ntwo\r\n--B--\r\n"
  expect bodies_of_upload(each("", "\r\n") + upload) == ["one", "two"]
  expect bodies_of_upload(each("\n", "\u{feff}") + upload) fails HasPreamble {}
}

test "a nearly right boundary line merges two parts, or two messages" {
  body = each("x\n--B\r\n\r\ny", "x\r\n--B----B\r\n\r\ny", "x\r\n--B--\n--B\r\n\r\ny")
  expect outcome_of("--B\r\n\r\n{body}\r\n--B--\r\n")
    == Outcome { parts: [ReadPart { body: body.bytes }] }
}

test "a part can end before, at or after its empty line" {
  input = "--B\r\nA: 1\r\n\r\n--B\r\nA: 2\r\n\r\n\r\n--B\r\nA:\r\n--B\r\n\r\n--B--\r\n"
  expect outcome_of(input) == Outcome {
    parts: [
      ReadPart { headers: [header("A", "1")] },
      ReadPart { headers: [header("A", "2")] },
      ReadPart { headers: [header("A", "")] },
      ReadPart {},
    ],
  }
}

expect outcome_of("--B--\r\n") == Outcome {}

test "a message that's cut off gives up what was held back, and its part gets no end" {
  expect outcome_of("--B\r\n\r\nabc\r\n--") == Outcome {
    parts: [ReadPart { body: "abc", is_ended: false }],
    ending: :needs_input,
    unread: "\r\n--",
  }

  expect outcome_of("--B\r\n\r\nabc\r\n--", is_final: true)
    == Outcome { parts: [ReadPart { body: "abc\r\n--", is_ended: false }], ending: :cut_off }
  expect outcome_of("--B", is_final: true) == Outcome { preamble: "--B", ending: :cut_off }
}

test "unfinished headers stay unread" {
  expect outcome_of("--B\r\nA: 1\r\nC", is_final: true)
    == Outcome { ending: :cut_off, unread: "A: 1\r\nC" }
}

test "a bad header is a failure" {
  part = each("no colon\r\n\r\nx", "A: 1\nC: 2\r\n\r\nx", " A: 1\r\n\r\nx", "--B\r\n\r\nx")
  expect outcome_of("--B\r\n" + part)
    == Outcome { ending: :failed(:bad_header), unread: part.bytes }
}

test "the limit on headers counts their empty line" {
  input = "--B\r\nA: 1\r\n\r\nx"
  expect outcome_of(input, limit: 8).parts[0].headers == [header("A", "1")]
  expect outcome_of(input, limit: 7).ending == :failed(:headers_too_long(7))
}

test "unfinished headers are cut off if they fit, and are too long if they don't" {
  expect outcome_of("--B\r\nA: 1", is_final: true, limit: 4)
    == Outcome { ending: :cut_off, unread: "A: 1" }
  expect outcome_of("--B\r\nA: 1\r", limit: 4) == Outcome { ending: :needs_input, unread: "A: 1\r" }
  expect outcome_of("--B\r\nA: 1\r", is_final: true, limit: 4)
    == Outcome { ending: :failed(:headers_too_long(4)), unread: "A: 1\r" }
}

test "headers may take 16,384 bytes unless there's another limit" {
  value = "v".repeat(16_384 - "A: \r\n\r\n".size)
  reader = MultipartReader("B")
  expect read(reader, ["--B\r\nA: {value}\r\n\r\nx"], false).parts[0].headers
    == [header("A", value)]
  expect read(reader, ["--B\r\nAA: {value}\r\n\r\nx"], false).ending
    == :failed(:headers_too_long(16_384))
}

test "a boundary line may have 64 spaces, and fails at once on a 65th" {
  expect outcome_of("--B" + " ".repeat(64) + "\r\n\r\nx").parts
    == [ReadPart { body: "x", is_ended: false }]
  expect outcome_of("--B" + " ".repeat(65)).ending == :failed(:too_much_padding)
}

test "the boundary is checked" {
  expect MultipartReader(each("a b", "a".repeat(70))) succeeds
  expect MultipartReader(each(bad_boundaries)) fails BadBoundary {}
}

test "a reader goes on to another message, once it has returned the closing line" {
  var reader = MultipartReader("B")
  reader.push("--B\r\n\r\nx\r\n--B--\r\n--C\r\nA: 1\r\n\r\ny\r\n--C--")
  reader.finish()
  expect reader.start_next_message("C") fails MessageNotEnded {}
  expect reader.start_next_message("") fails BadBoundary {}
  expect reader.next() == :preamble_end("--B\r\n")
  expect reader.next() == :headers([], "\r\n")
  expect reader.next() == :body("x")
  expect reader.start_next_message("C") fails MessageNotEnded {}
  expect reader.next() == :part_end("\r\n--B--\r\n")

  // The caller needn't wait for the message's end.
  if each(true, false) {
    expect reader.next() == :message_end
    expect reader.start_next_message("") fails BadBoundary {}
    expect reader.next() == :message_end
  }

  reader.start_next_message("C")
  expect reader.next() == :preamble_end("--C\r\n")
  expect reader.next() == :headers([header("A", "1")], "A: 1\r\n\r\n")
  expect reader.next() == :body("y")
  expect reader.next() == :part_end("\r\n--C--")
  expect reader.next() == :message_end
  reader.start_next_message("C")
  expect reader.next() == :cut_off
}

test "what's pushed after a message's end belongs to the next message" {
  var reader = MultipartReader("B")
  reader.push("--B--\r\nbye\r\n--C")
  expect reader.next() == :preamble_end("--B--\r\n")
  expect reader.next() == :message_end
  reader.push("\r\n\r\nx\r\n--B\r\n--C--\r\n")
  expect reader.next() == :message_end
  reader.start_next_message("C")
  expect read(reader, [], is_final: false)
    == Outcome { preamble: "bye", parts: [ReadPart { body: "x\r\n--B" }] }
}

test "the next message has the same limit on headers, and there's no going on from a failure" {
  var reader = MultipartReader("B", 7)
  reader.push("--B--\r\n--B\r\nA: 1\r\n\r\nx")
  expect reader.next() == :preamble_end("--B--\r\n")
  expect reader.next() == :message_end
  reader.start_next_message("B")
  expect reader.next() == :preamble_end("--B\r\n")
  expect reader.next() fails :headers_too_long(7)
  expect reader.start_next_message("B") fails MessageNotEnded {}
  expect reader.next() fails :headers_too_long(7)
}

test "each refusal to go on can be caught by its type" {
  (boundary, expected) = each(("", "boundary"), ("C", "not ended"))
  var reader = MultipartReader("B"), caught = ""
  reader.start_next_message(boundary) catch refusal {
    caught = match refusal {
      BadBoundary(_) => "boundary"
      MessageNotEnded(_) => "not ended"
    }
  }

  expect caught == expected
}

expect "{MessageNotEnded {}}" == "the message's closing line hasn't been read"
expect "{BadMultipart.headers_too_long(7)}".contains("max_headers_size of 7 bytes")
expect "{BadMultipart.too_much_padding}" == "a boundary line has more than 64 spaces or tabs"
expect "{BadMultipart.bad_header}" == "a part has a bad header"

expect "{BadBoundary {}}"
  == "a boundary has to be 1 to 70 printable ASCII characters, the last not a space"
