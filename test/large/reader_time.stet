// The time that a `Reader` takes, which has to be linear on any input.

import delimited { Delimiters, Reader, TooLong }
import random
import ./measure { kilobyte, linear_time, measure, measure_within, megabyte }
import ./totals { Totals, pump, reader_until, take_pieces, take_wholes }

pub fn check_all() {
  check_rebuilt_delimiters()
  check_hostile_inputs()
  check_naming_again()
  check_switching()
  check_refusals()
  check_ordinary_inputs()
  check_large_whole()
}

// For each of many chunks, the same delimiters are built anew, in any order and with repeats, and
// are then named before each section.
fn check_rebuilt_delimiters() {
  run = "a".repeat(256 * kilobyte)
  members: List<Text> = ["a", "c", run + "b", run + "c"]
  times = 16
  measure_within(
    linear_time,
    "equal delimiters, built anew for each chunk",
    times * run.size,
    Totals { sections: times * run.size },
    () => {
      var rng = random.new(1)
      pump(Reader(), run, times, (reader, totals) => {
        var named = members + members.filter(_ => rng.chance(0.3))
        rng.shuffle(edit named)
        any_of = Delimiters(named.map(member => member.bytes))
        take_expected(edit reader, edit totals, each_reader => each_reader.expect_until(any_of))
      })
    },
  )
}

fn check_hostile_inputs() {
  size = 4 * megabyte
  run = "a".repeat(megabyte)
  near_miss = run + "b"
  measure_within(
    linear_time,
    "one line, a byte at a time",
    size,
    Totals { body_bytes: size },
    () => pump(Reader(), "a", size, take_wholes),
  )
  measure_within(
    linear_time,
    "a 1 MB delimiter that never quite matches",
    16 * size,
    Totals { body_bytes: 16 * size },
    () => pump(reader_until(Delimiters([near_miss])), run, 64, take_pieces),
  )
  measure_within(
    linear_time,
    "a 1 MB delimiter that never quite matches, a byte at a time",
    size,
    Totals { body_bytes: size },
    () => pump(reader_until(Delimiters([near_miss])), "a", size, take_pieces),
  )

  nested = Delimiters(["a", run + "b"])
  measure_within(
    linear_time,
    "a short delimiter that waits on a 1 MB one",
    size,
    Totals { sections: size },
    () => pump(reader_until(nested), run, 4, take_wholes),
  )
}

fn check_naming_again() {
  size = 4 * megabyte
  run = "a".repeat(megabyte)
  nested = Delimiters(["a", run + "b"])
  measure_within(
    linear_time,
    "a short and a 1 MB delimiter, named again for each section",
    size,
    Totals { sections: size },
    () => pump(Reader(), run, 4, (reader, totals) => {
      take_expected(edit reader, edit totals, each_reader => each_reader.expect_until(nested))
    }),
  )
  measure_within(
    linear_time,
    "a short and a 1 MB delimiter, named again after an equal set",
    size,
    Totals { sections: size },
    () => pump(reader_until(Delimiters(["a", run + "b"])), run, 4, (reader, totals) => {
      take_expected(edit reader, edit totals, each_reader => each_reader.expect_until(nested))
    }),
  )
  measure_within(
    linear_time,
    "one line, expected anew after each byte",
    size,
    Totals { body_bytes: size },
    () => pump(Reader(), "a", size, (reader, totals) => {
      reader.expect_line()
      take_wholes(edit reader, edit totals)
    }),
  )
}

// Each section starts a new search, and one of its delimiters is nowhere in the chunk.
fn check_switching() {
  count = 4 * megabyte
  rare = Delimiters([",", "never"])
  fields = "abc,".repeat(count)
  measure_within(
    linear_time,
    "a switch after each field of one 16 MB chunk",
    fields.size,
    Totals { sections: count, body_bytes: "abc".size * count },
    () => pump(Reader(), fields, 1, (reader, totals) => {
      take_expected(edit reader, edit totals, each_reader => {
        each_reader.expect_line()
        each_reader.expect_until(rare)
      })
    }),
  )
}

fn check_refusals() {
  measure_wrapping(
    "a line of 64 MB, refused and cut every 256 bytes",
    reader => reader.expect_line(),
  )
  any_of = Delimiters(["\n", "never"])
  measure_wrapping(
    "a part of 64 MB with two delimiters, refused and cut every 256 bytes",
    reader => reader.expect_until(any_of),
  )
}

fn check_ordinary_inputs() {
  lines = ("x".repeat(38) + "\r\n").repeat(1600)
  measure(
    "whole lines of 40 bytes",
    2000 * lines.size,
    Totals { sections: 2000 * 1600, body_bytes: 2000 * 1600 * 38 },
    () => pump(Reader(), lines, 2000, take_wholes),
  )

  var rng = random.new(1)
  noise = rng.bytes(64 * kilobyte)
  mime = Delimiters(["\r\n--Boundary\r\n", "\r\n--Boundary--"])
  size = 80_000 * noise.size
  measure(
    "a binary part of 5 GB, with two delimiters",
    size,
    Totals { body_bytes: size },
    () => pump(reader_until(mime), noise, 80_000, take_pieces),
  )
  measure(
    "a text part of 5 GB, with two delimiters",
    80_000 * lines.size,
    Totals { body_bytes: 80_000 * lines.size },
    () => pump(reader_until(mime), lines, 80_000, take_pieces),
  )

  var counted = Reader()
  counted.expect_count(size)
  measure(
    "a counted body of 5 GB",
    size,
    Totals { sections: 1, body_bytes: size },
    () => pump(counted, noise, 80_000, take_pieces),
  )
}

// With no max_size, a body is only limited by memory.
fn check_large_whole() {
  chunk = "x".repeat(64 * kilobyte)
  size = 100 * megabyte
  measure_within(
    linear_time,
    "a line of 100 MB, read whole",
    size,
    Totals { body_bytes: size },
    () => pump(Reader(), chunk, size / chunk.size, take_wholes),
  )
}

// Each refusal is followed by a switch, which throws away what the search had looked at.
fn measure_wrapping(name: Str, say_next: pure fn(edit Reader)) {
  size = 64 * megabyte
  chunk = "x".repeat(size) + "\n"
  measure_within(
    linear_time,
    name,
    size,
    Totals { sections: size / 256, body_bytes: size },
    () => pump(Reader(), chunk, 1, (reader, totals) => {
      take_wrapped(edit reader, edit totals, 256, say_next)
    }),
  )
}

// Takes out complete sections, and says what comes next before each.
fn take_expected(edit reader: Reader, edit totals: Totals, say_next: fn(edit Reader)) {
  loop {
    say_next(edit reader)
    :section(body, _) = reader.next_whole() else return
    totals.body_bytes += body.size
    totals.sections += 1
  }
}

// Takes out complete sections, and cuts one that's too long into counted ones of `max_size` bytes.
fn take_wrapped(
  edit reader: Reader,
  edit totals: Totals,
  max_size: Size,
  say_next: fn(edit Reader),
) {
  loop {
    say_next(edit reader)
    whole = reader.next_whole(max_size) catch TooLong(_) {
      reader.expect_count(max_size)
      reader.next_whole()
    }

    :section(body, _) = whole else return
    totals.body_bytes += body.size
    totals.sections += 1
  }
}
