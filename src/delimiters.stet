// Finds the earliest of several delimiters, and the longest of those that start there.

import codec
import ./pattern { Candidate, Pattern }
import ./rules { has_same_members, is_body }
import ./stop { Stop }

// How far the first round of a search looks. `most_look_ahead` says how far the claims let it.
const first_horizon = 256

// A set of delimiters that's ready to search for. Copies share their tables, so build it once, and
// use it for any number of sections and readers.
pub type Delimiters {
  longest_first: Frozen<List<Pattern>>,

  // Each delimiter in hex, which is what sets are compared by. JavaScript compares two copies of
  // one text at once, but would go through two copies of the tables in full.
  key: Frozen<List<Text>>,
}
  claim is_longest_first(@longest_first.value) and is_key_of(@key.value, @longest_first.value)

// A key can be decoded again, so no two sets have the same one.
spec fn is_key_of(key: [Text], patterns: [Pattern]) -> Bool {
  key.size == patterns.size and every index, pattern in patterns {
    key[index] == codec.hex_of(pattern.bytes)
      and codec.hex_decoded(key[index]) == some(pattern.bytes)
  }
}

pub spec fn Delimiters.any_of(self) -> [List<u8>] {
  @longest_first.value.map(pattern => pattern.bytes)
}

// An older name for `any_of`, which users' claims may still have.
pub spec fn Delimiters.all(self) -> [List<u8>] { @any_of() }

// There are no repeats, and ties are in the order of their bytes, so a set has only one such list.
spec fn is_longest_first(patterns: [Pattern]) -> Bool {
  every i in 0..patterns.size {
    every j in 0..i { comes_before(patterns[j].bytes, patterns[i].bytes) }
  }
}

spec fn comes_before(a: [u8], b: [u8]) -> Bool { a.size > b.size or (a.size == b.size and a < b) }

// The delimiter at `index` is empty. It would match everywhere, and the reader would never move on.
pub data EmptyDelimiter { index: Size }

EmptyDelimiter is Shown {
  fn text(self) -> Text { "delimiter {@index} is empty" }
}

// The delimiters' order doesn't matter, and nor do repeats. With none at all, a section runs to the
// end of the input.
pub fn Delimiters.new(delimiters: [[u8]]) -> Delimiters fails EmptyDelimiter {
  claim terminates
  claim fails == delimiters.any(bytes => bytes.is_empty())
  claim if succeeds {
    every given in delimiters {
      any kept in result.any_of() { kept == given }
    }
  }

  claim if succeeds {
    every kept in result.any_of() {
      any given in delimiters { kept == given }
    }
  }

  if delimiters.find_where(bytes => bytes.is_empty()) is some(index) {
    fail EmptyDelimiter { index }
  }

  var in_order = delimiters.sorted_by(bytes => (-bytes.size, bytes))
  in_order.dedup()
  Delimiters {
    longest_first: Frozen.of(in_order.map(bytes => Pattern(bytes))),
    key: Frozen.of(in_order.map(bytes => codec.hex(bytes))),
  }
}

// Each pattern has a candidate, which lasts from one call, and one section, to the next.
pub type DelimiterSearch { set: Delimiters, candidates: List<Candidate> }
  claim @candidates.size == @set.longest_first.size

pub spec fn DelimiterSearch.any_of(self) -> [List<u8>] { @set.any_of() }

pub spec fn DelimiterSearch.is_sound(self, unread: [u8], is_final: Bool) -> Bool {
  every index, pattern in @set.longest_first.value {
    @candidates[index].is_sound(pattern.bytes, unread, is_final)
  }
}

// Each candidate is at least as far on as it was, before `released` bytes left the front.
pub spec fn DelimiterSearch.has_kept_up(self, earlier: DelimiterSearch, released: Int) -> Bool {
  @candidates.size == earlier.candidates.size and every index, candidate in @candidates {
    candidate.has_kept_up(earlier.candidates[index], released)
  }
}

// Each candidate is no further ahead than it was, or else than a match at `distance` would reach.
pub spec fn DelimiterSearch.is_ahead_at_most(
  self,
  distance: Int,
  earlier: DelimiterSearch,
) -> Bool {
  @candidates.size == earlier.candidates.size and every index, candidate in @candidates {
    candidate.end()
      <= max(earlier.candidates[index].end(), distance + @set.longest_first[index].bytes.size)
  }
}

pub fn DelimiterSearch.new(delimiters: Delimiters) -> DelimiterSearch {
  candidates = List.filled(delimiters.longest_first.size, Candidate {})
  DelimiterSearch { set: delimiters, candidates }
}

// Copies of one `Delimiters` share their key, so for those this doesn't compare any bytes.
pub fn DelimiterSearch.is_for(self, delimiters: Delimiters) -> Bool {
  claim result == (@any_of() == delimiters.any_of())
  claim result == has_same_members(@any_of(), delimiters.any_of())

  proof if has_same_members(@any_of(), delimiters.any_of()) {
    same_members_sorted(@any_of(), delimiters.any_of(), (a, b) => comes_before(a, b))
  }

  @set.key == delimiters.key
}

// Takes on the key of an equal set, so that `is_for` needn't compare their bytes again. The tables
// come with it, so that the search doesn't keep a second copy of them.
pub fn DelimiterSearch.share_key(edit self, delimiters: Delimiters) {
  proved require @is_for(delimiters)
  claim identical(self, old self)

  @set = delimiters
}

// `is_final` says that no more bytes will follow `unread`.
pub fn DelimiterSearch.find(edit self, unread: [u8], is_final: Bool, max_size: Size) -> Stop {
  proved require @is_sound(unread, is_final)
  claim @is_sound(unread, is_final) and @any_of() == (old self).any_of()
  claim result.is_right_up_to(max_size, @any_of(), unread, is_final)
  claim @has_kept_up(old self, 0)
  claim @is_ahead_at_most(min(max_size + 1, 2 * result.body + first_horizon), old self)

  // The horizon doubles in each round. If a rare delimiter were sought to the end of a large chunk
  // at once, that work would be thrown away each time that the caller switched to another section.
  last_horizon = min(max_size + 1, unread.size)
  var horizon = min(first_horizon, last_horizon)
  loop {
    decreases last_horizon - horizon
    invariant horizon <= last_horizon and @is_ahead_at_most(horizon, old self)

    // The horizon is at most twice the body that's been found, and that never shrinks.
    invariant horizon <= first_horizon
      or every candidate in @candidates { horizon <= 2 * candidate.at }

    stop = @find_before(horizon, unread, is_final)
    if stop.body < horizon or stop.body >= last_horizon { return stop }
    horizon = min(2 * stop.body, last_horizon)
  }
}

// The result is only final if its body is short of the horizon, or is all of `unread`.
fn DelimiterSearch.find_before(edit self, horizon: Size, unread: [u8], is_final: Bool) -> Stop {
  proved require @is_sound(unread, is_final) and horizon <= unread.size
  claim @is_sound(unread, is_final) and @any_of() == (old self).any_of()
  claim if result.body < horizon or result.body == unread.size {
    result.is_right(@any_of(), unread, is_final)
  }

  // The body ends at the earliest candidate.
  claim is_body(@any_of(), unread, result.body, is_final)
  claim every candidate in @candidates { result.body <= candidate.at }
  claim result.body == unread.size or any candidate in @candidates { result.body == candidate.at }
  claim @has_kept_up(old self, 0) and @is_ahead_at_most(horizon, old self)

  var stop = Stop { body: unread.size }
  spec var best = 0
  for index, pattern in @set.longest_first.value {
    // `best` is the first pattern whose candidate is the earliest so far, and `stop` describes it.
    invariant every i in 0..index { @candidates[i].at >= stop.body }
    invariant if stop.body == unread.size {
      stop.delimiter is none
    } else {
      0 <= best < index
        and @candidates[best].at == stop.body
        and (every i in 0..best { @candidates[i].at > stop.body })
        and match stop.delimiter {
          some(size) =>
            size == @candidates[best].matched and size == @set.longest_first[best].bytes.size
          none => @candidates[best].matched < @set.longest_first[best].bytes.size
            and (stop.body >= horizon
              or (not is_final and stop.body + @candidates[best].matched == unread.size))
        }
    }

    candidate = pattern.advance(@candidates[index], unread, is_final, min(horizon, stop.body))
    @candidates[index] = candidate

    // Later patterns are no longer than this one, so they have to start earlier to beat it, even
    // while it's only a partial match.
    if candidate.at < stop.body {
      spec best = index
      is_whole = candidate.matched == pattern.bytes.size
      stop = Stop { body: candidate.at, delimiter: if is_whole { candidate.matched } else { none } }
    }
  }

  stop
}

// Moves on, as the first `size` unread bytes are released.
pub fn DelimiterSearch.release(
  edit self,
  size: Size,
  unread: ProofOnly<List<u8>>,
  is_final: ProofOnly<Bool>,
) {
  proved require @is_sound(unread, is_final) and size <= unread.size <= Size.largest()
  claim @is_sound(unread[size..], is_final) and @any_of() == (old self).any_of()
  claim @has_kept_up(old self, size) and @is_ahead_at_most(0, old self)

  for index, pattern in @set.longest_first.value {
    @candidates[index] = pattern.release(@candidates[index], size, unread, is_final)
  }
}
