// Once a reader's input has ended, a push is the caller's bug.

import delimited { MultipartReader, Reader }
import sim
import tasks

test "finishing twice is harmless, and a push after that panics" {
  sim.allow_panics(1)
  var reader = Reader()
  reader.push("a")
  reader.finish()
  reader.finish()
  chunk = each("", "b")
  expect tasks.isolated(() => {
    var finished = copy reader
    finished.push(chunk)
  }) fails tasks.StopReport { reason: :panic, .. }

  expect reader.next_whole() == :cut_off("a")
}

test "a multipart reader is still finished when it has gone on to another message" {
  sim.allow_panics(1)
  var reader = MultipartReader("B")
  reader.push("--B--")
  reader.finish()
  expect reader.next() == :preamble_end("--B--")
  reader.start_next_message("B")
  expect tasks.isolated(() => {
    var finished = copy reader
    finished.push("")
  }) fails tasks.StopReport { reason: :panic, .. }
}
