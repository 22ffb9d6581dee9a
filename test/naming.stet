// Names the same delimiters before each section, which mustn't cost their length each time. A build
// decides how two sets are compared, so test/naming_in_js_and_wasm.sh runs this in two more.

import delimited { Delimiters, Reader }
import random { Rng }

data TooSlow { name: Text, limit: Duration }
data WrongCount { name: Text, sections: Int }

// Each case takes a fraction of a second, and far longer than this if it compares the delimiters.
const limit = 3s

// Names `first`, and then `any_of` after each section. JavaScript has no limit on CPU time, so this
// reads the clock.
fn check_naming(name: Str, first: Delimiters, any_of: Delimiters, input: [u8], expected: Int) {
  start = Clock.monotonic()
  var reader = Reader(), sections = 0
  reader.push(input)
  reader.finish()
  reader.expect_until(first)
  while reader.next_whole() is :section(_, _) {
    sections += 1
    reader.expect_until(any_of)
    if sections % 1000 == 0 and Clock.monotonic() - start > limit { fail TooSlow { name, limit } }
  }

  if sections != expected { fail WrongCount { name, sections } }
  Console.print("{name.pad_end(52)} {Clock.monotonic() - start}")
}

// A set has `a`, and up to three delimiters of any bytes that are up to 1 MB long. Some of those
// start with a long run of `a`, so that each section waits on a partial match which has to be kept.
// The first set that's named may be a copy, or an equal one that was built apart.
fn check_drawn_set(edit rng: Rng) {
  var members: List<List<u8>> = ["a"]
  for _ in 0..rng.between(1, 3) {
    run = List.filled(if rng.chance(0.5) { 50_000 } else { 0 }, u8('a'))
    members.push(concat([run, "b", rng.bytes(rng.between(100_000, 950_000))]))
  }

  any_of = Delimiters(members.map(member => member[..]))
  first = if rng.chance(0.5) {
    any_of
  } else {
    Delimiters(members.reversed().map(member => member[..]))
  }

  size = members.sum(member => member.size)
  check_naming("a drawn set of {size} bytes", first, any_of, "a".repeat(100_000), 100_000)
}

fn main() {
  var rng = random.new(1)
  for _ in 0..8 { check_drawn_set(edit rng) }

  marks = Delimiters([",", "x".repeat(20_000)])
  check_naming("fields, with a 20 KB delimiter", marks, marks, "abc,".repeat(200_000), 200_000)
}
