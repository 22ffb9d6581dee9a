// The law about how large a section may be.

part of proved

// With no `max_size`, no section is too long. `next_whole`'s own claims say what it returns.
pub fn next_whole_with_no_limit(edit reader: Reader) -> Whole {
  claim succeeds

  reader.next_whole()
}
