// The laws about how long reading takes, and how large a section may be.

part of proved

pub type Call = push(List<u8>) | finish | next_piece | next_whole(Size)

// While the reader expects the same delimiters, any calls in any order take linear time. The limit
// doesn't depend on how long the delimiters are.
pub fn make_calls(edit reader: Reader, calls: [Call]) {
  spec steps_per_item = 200 * ((old reader).any_of().size + 1)

  claim cost.steps() <= steps_per_item * ((old reader).bytes_kept() + items_in(calls))

  for index, call in calls {
    invariant reader.any_of() == (old reader).any_of()
    invariant cost.steps() + reader.work_left()
      <= (old reader).work_left() + steps_per_item * items_in(calls[..index])

    match call {
      :push(chunk) => if not reader.is_finished { reader.push(chunk) }
      :finish => reader.finish()
      :next_piece => _ = reader.next_piece()
      :next_whole(max_size) => _ = reader.next_whole(max_size) catch TooLong(_) { continue }
    }
  }
}

// Counts the calls, and the bytes that they push.
spec fn items_in(calls: [Call]) -> Int {
  calls.sum(call => if call is :push(chunk) { 1 + chunk.size } else { 1 })
}

// With no `max_size`, no section is too long. `next_whole`'s own claims say what it returns.
pub fn next_whole_with_no_limit(edit reader: Reader) -> Whole {
  claim succeeds

  reader.next_whole()
}
