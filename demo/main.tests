import system { FakeLog, FakeStdout }

test "the demo prints each body in the pieces that were certain" {
  var stdout = FakeStdout.new()
  code = with Console = edit stdout, Log = FakeLog.new() { main() }
  expect code == 0
  expect stdout.out.utf8_lossy().lines() == [
    "COUNT 11",
    "  [hell]",
    "  [o world]",
    "UNTIL Boundary0",
    "  [Bound for the ]",
    "  [Boundary Waters]",
  ]
}

test "bad input is refused" with Console = FakeStdout.new() {
  expect serve(each("COUNT 3", "COUNT 3\nab", "UNTIL --\na-"), 2) fails Problem.truncated
  expect serve(each("COUNT -1\n", "COUNT x\n", "UNTIL\n"), 2) fails Problem.bad_command(_)
  expect serve("x".repeat(1001), 100) fails delimited.TooLong { .. }
}

fn lines_served(input: [u8], chunk_size: Int) -> List<Text> {
  var stdout = FakeStdout.new()
  with Console = edit stdout { serve(input, chunk_size) }
  stdout.out.utf8_lossy().lines().map(line => "{line}")
}

test "a marker needn't be UTF-8" {
  marker = [u8(0xff)]
  lines = lines_served(concat(["UNTIL ", marker, "\nab", marker, "COUNT 1\nx"]), 100)
  expect lines[1..] == ["  [ab]", "COUNT 1", "  [x]"]
}

test "a body ends at its marker, whatever bytes that has" (bytes: List<u8>) {
  // A marker is one word. This one starts with a byte that isn't in the body.
  marker = concat(["-", bytes.filter(byte => not byte.is_space())])
  input = concat(["UNTIL ", marker, "\nab", marker, "COUNT 1\nx"])
  if "UNTIL ".size + marker.size > 1000 {
    expect lines_served(input, input.size) fails delimited.TooLong { max_size: 1000 }
  } else {
    expect lines_served(input, input.size).last_items(3) == ["  [ab]", "COUNT 1", "  [x]"]
  }
}
