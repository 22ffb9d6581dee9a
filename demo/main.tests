import system { FakeLog, FakeStdout }

test "the demo prints each body in the pieces that were certain" {
  var stdout = FakeStdout.new()
  code = with Console = edit stdout, Log = FakeLog.new() { main() }
  expect code == 0
  expect stdout.out.utf8_lossy().lines() == [
    "COUNT 11",
    "  [hell]",
    "  [o world]",
    "UNTIL Boundary0",
    "  [Bound for the ]",
    "  [Boundary Waters]",
  ]
}

test "bad input is refused" with Console = FakeStdout.new() {
  expect serve(each("COUNT 3", "COUNT 3\nab", "UNTIL --\na-"), 2) fails Problem.truncated
  expect serve(each("COUNT -1\n", "COUNT x\n", "UNTIL\n"), 2) fails Problem.bad_command(_)
  expect serve("x".repeat(1001), 100) fails delimited.TooLong { .. }
}
