// Names the same delimiters before each section, which mustn't cost their length each time. A build
// decides how two sets are compared, so test/builds.sh runs this as JavaScript and Wasm too.

import delimited { Delimiters, Reader }

data TooSlow { name: Text, limit: Duration }
data WrongCount { name: Text, sections: Int }

// JavaScript has no limit on CPU time, so this reads the clock.
fn check_naming(name: Str, any_of: Delimiters, input: [u8], expected: Int, limit: Duration) {
  start = Clock.monotonic()
  var reader = Reader(), sections = 0
  reader.push(input)
  reader.finish()
  reader.expect_until(any_of)
  while reader.next_whole() is :section(_, _) {
    sections += 1
    reader.expect_until(any_of)
    if sections % 1000 == 0 and Clock.monotonic() - start > limit { fail TooSlow { name, limit } }
  }

  if sections != expected { fail WrongCount { name, sections } }
  Console.print("{name.pad_end(52)} {Clock.monotonic() - start}")
}

fn main() {
  marks = Delimiters([",", "x".repeat(20_000)])
  check_naming("fields, with a 20 KB delimiter", marks, "abc,".repeat(200_000), 200_000, 3s)
}
