// Runs one case, compares what it returns, and prints its speed.

import cores
import tasks

pub const kilobyte = 1024
pub const megabyte = 1024 * kilobyte

// Each hostile input takes a second or two. A search that went over the same bytes again would take
// from minutes to hours.
pub const linear_time = tasks.Limits { cpu: :total(20s) }

// This is room for a few chunks, and far less than any input that's passed through it.
pub const small_memory = tasks.Limits { memory: 2 * megabyte }

data Mismatch { name: Text, expected: Text, found: Text }
data OverLimit { name: Text, limit: tasks.StopReason }

pub fn measure<R: Equal + Shown + Copy + Owned, E>(
  name: Str,
  input_size: Int,
  expected: R,
  run: fn() -> R fails E,
) {
  start = Clock.monotonic()
  found = run()
  seconds = (Clock.monotonic() - start).float_seconds()
  if found != expected {
    fail Mismatch { name, expected: "{expected}", found: "{found}" }
  }

  Console.print(
    "{name.pad_end(72)} {(F64(input_size) / 1e6 / seconds).to_fixed(0).pad_start(6)} MB/s"
  )
}

// Stops a case that goes over its limits, and names it. Counting slows the case down a little.
pub fn measure_within<R: Equal + Shown + Copy + Owned, E: Copy>(
  limits: tasks.Limits,
  name: Str,
  input_size: Int,
  expected: R,
  run: pure fn() -> R fails E,
) {
  measure(name, input_size, expected, () => {
    tasks.isolated(limits: limits, () => {
      cores.compute(() => run()) else panic("nothing here cancels a case")
    }) catch tasks.StopReport(report) {
      fail OverLimit { name, limit: report.reason }
    }
  })
}
