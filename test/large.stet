// Runs large and hostile inputs through the built package, checks what comes out, and prints the
// speeds.

import cores
import delimited {
  Delimiters, Header, MultipartReader, MultipartWriter, Part, Prefix, Reader, TooLong, join,
  write_multipart,
}
import random { Rng }
import system
import tasks

const kilobyte = 1024
const megabyte = 1024 * kilobyte

// Each hostile input takes a second or two. A search that went over the same bytes again would take
// from minutes to hours.
const linear_time = tasks.Limits { cpu: :total(20s) }

// What came out of a reader.
data Totals { sections: Int = 0, body_bytes: Int = 0 }

data Mismatch { name: Text, expected: Totals, found: Totals }

fn check<E>(name: Str, input_size: Int, expected: Totals, run: fn() -> Totals fails E) {
  start = Clock.monotonic()
  found = run()
  seconds = (Clock.monotonic() - start).float_seconds()
  if found != expected { fail Mismatch { name, expected, found } }
  Console.print(
    "{name.pad_end(52)} {(F64(input_size) / 1e6 / seconds).to_fixed(0).pad_start(6)} MB/s"
  )
}

data OverLimit { name: Text, limit: tasks.StopReason }

// Stops a case that goes over its limits, and names it. Counting slows the case down a little.
fn check_within<E: Copy>(
  limits: tasks.Limits,
  name: Str,
  input_size: Int,
  expected: Totals,
  run: pure fn() -> Totals fails E,
) {
  check(name, input_size, expected, () => {
    tasks.isolated(limits: limits, () => {
      cores.compute(() => run()) else panic("nothing here cancels a case")
    }) catch tasks.StopReport(report) {
      fail OverLimit { name, limit: report.reason }
    }
  })
}

fn take_pieces(edit reader: Reader, edit totals: Totals) {
  loop {
    match reader.next_piece() {
      :bytes(bytes) => totals.body_bytes += bytes.size
      :end(_) => totals.sections += 1
      :needs_input | :input_ended => return
    }
  }
}

fn take_wholes(edit reader: Reader, edit totals: Totals) {
  loop {
    match reader.next_whole() {
      :section(body, _) => {
        totals.body_bytes += body.size
        totals.sections += 1
      }
      :cut_off(body) => totals.body_bytes += body.size
      :needs_input | :input_ended => return
    }
  }
}

// Takes out complete sections, and says what comes next before each.
fn take_expected(edit reader: Reader, edit totals: Totals, say_next: fn(edit Reader)) {
  loop {
    say_next(edit reader)
    :section(body, _) = reader.next_whole() else return
    totals.body_bytes += body.size
    totals.sections += 1
  }
}

// Takes out complete sections, and cuts one that's too long into counted ones of `max_size` bytes.
fn take_wrapped(
  edit reader: Reader,
  edit totals: Totals,
  max_size: Size,
  say_next: fn(edit Reader),
) {
  loop {
    say_next(edit reader)
    whole = reader.next_whole(max_size) catch TooLong(_) {
      reader.expect_count(max_size)
      reader.next_whole()
    }

    :section(body, _) = whole else return
    totals.body_bytes += body.size
    totals.sections += 1
  }
}

// Pushes `times` copies of a chunk, and takes out what's ready after each.
fn pump<E>(
  take first: Reader,
  chunk: [u8],
  times: Int,
  drain: fn(edit Reader, edit Totals) fails E,
) -> Totals {
  var reader = first, totals = Totals {}
  for _ in 0..times {
    reader.push(chunk)
    drain(edit reader, edit totals)
  }

  reader.finish()
  drain(edit reader, edit totals)
  totals
}

fn reader_until(any_of: Delimiters) -> Reader {
  var reader = Reader()
  reader.expect_until(any_of)
  reader
}

fn check_ordinary_inputs() {
  lines = ("x".repeat(38) + "\r\n").repeat(1600)
  check(
    "whole lines of 40 bytes",
    2000 * lines.size,
    Totals { sections: 2000 * 1600, body_bytes: 2000 * 1600 * 38 },
    () => pump(Reader(), lines, 2000, take_wholes),
  )

  var rng = random.new(1)
  noise = rng.bytes(64 * kilobyte)
  mime = Delimiters(["\r\n--Boundary\r\n", "\r\n--Boundary--"])
  size = 80_000 * noise.size
  check(
    "a binary part of 5 GB, with two delimiters",
    size,
    Totals { body_bytes: size },
    () => pump(reader_until(mime), noise, 80_000, take_pieces),
  )
  check(
    "a text part of 5 GB, with two delimiters",
    80_000 * lines.size,
    Totals { body_bytes: 80_000 * lines.size },
    () => pump(reader_until(mime), lines, 80_000, take_pieces),
  )

  var counted = Reader()
  counted.expect_count(size)
  check(
    "a counted body of 5 GB",
    size,
    Totals { sections: 1, body_bytes: size },
    () => pump(counted, noise, 80_000, take_pieces),
  )
}

// With no max_size, a body is only limited by memory.
fn check_large_whole() {
  chunk = "x".repeat(64 * kilobyte)
  size = 100 * megabyte
  check_within(
    linear_time,
    "a line of 100 MB, read whole",
    size,
    Totals { body_bytes: size },
    () => pump(Reader(), chunk, size / chunk.size, take_wholes),
  )
}

// Passes 512 MB through in pieces, and is stopped if that takes more than 2 MB of memory.
fn check_memory(name: Str, reader: Reader, chunk: [u8], per_chunk: Totals) {
  times = 512 * megabyte / chunk.size
  check_within(
    tasks.Limits { memory: 2 * megabyte },
    name,
    times * chunk.size,
    Totals { sections: times * per_chunk.sections, body_bytes: times * per_chunk.body_bytes },
    () => pump(reader, chunk, times, take_pieces),
  )
}

// A tail that's held back keeps the reader from ever emptying its buffer.
fn check_small_memory() {
  lines = ("x".repeat(62) + "\n\r").repeat(kilobyte)
  check_memory("lines, with a CR at each chunk's end", Reader(), lines, Totals {
    sections: kilobyte,
    body_bytes: 63 * kilobyte,
  })

  check_memory(
    "a part, with a near miss at each chunk's end",
    reader_until(Delimiters(["\r\n--Boundary"])),
    "x".repeat(64 * kilobyte - 9) + "\r\n--Bound",
    Totals { body_bytes: 64 * kilobyte },
  )

  var counted = Reader()
  counted.expect_count(kilobyte)
  check_memory("counted bodies of 1 KB", counted, lines, Totals {
    sections: 64,
    body_bytes: 64 * kilobyte,
  })
}

// Each upload is dropped, and the checksum that follows it in a chunk of its own is kept.
fn check_kept_checksums() {
  upload = "PUT\n" + "x".repeat(64 * kilobyte)
  checksum = "c".repeat(32)
  times = 8000
  check_within(
    tasks.Limits { memory: 2 * megabyte },
    "keeping a checksum from after each upload",
    times * upload.size,
    Totals { sections: times, body_bytes: times * checksum.size },
    () => {
      var reader = Reader(), kept = List<List<u8>>(), dropped = Totals {}
      for _ in 0..times {
        reader.expect_line()
        reader.push(upload)
        take_pieces(edit reader, edit dropped)
        reader.expect_count(checksum.size)
        reader.push(checksum)
        if take reader.next_whole() is :section(body, _) { kept.push(body) }
      }

      Totals { sections: kept.size, body_bytes: kept.sum(body => body.size) }
    },
  )
}

// Takes out what's ready, as any mix of sections, whole or in pieces. It leaves at most a CR.
fn take_any(edit rng: Rng, edit reader: Reader, edit kept: List<List<u8>>) {
  while reader.unread().size > 1 or rng.chance(0.7) {
    match rng.below(3) {
      0 => reader.expect_line()
      1 => reader.expect_count(rng.below(reader.unread().size + 1))
      else => reader.expect_until(Delimiters(["a", "\r\n"]))
    }

    if rng.chance(0.5) {
      if take reader.next_piece() is :bytes(bytes) | :end(bytes) { kept.push(bytes) }
    } else if take reader.next_whole() is :section(body, delimiter) {
      kept.push(body)
      kept.push(delimiter)
    }
  }
}

// Each reader gets a large chunk and then a few small ones. Only what came of the large one is
// dropped. The rest and the readers take about 1 MB, unless some of them have kept its room.
fn check_kept_after_large_chunks() {
  large = ("x".repeat(16 * kilobyte - 2) + "\n\r").repeat(16)
  small_chunks = ["", "x", "a", "\r", "\n", "\r\n", "xax", "x\nx\r"]
  times = 1000
  check_within(
    tasks.Limits { memory: 4 * megabyte },
    "keeping all that comes after a large chunk",
    times * large.size,
    Totals { sections: times },
    () => {
      var rng = random.new(1), readers = List<Reader>(), kept = List<List<u8>>()
      for _ in 0..times {
        var reader = Reader(), dropped = List<List<u8>>()
        reader.push(large)
        take_any(edit rng, edit reader, edit dropped)
        for _ in 0..rng.between(1, 4) {
          reader.push(small_chunks[rng.below(small_chunks.size)])
          take_any(edit rng, edit reader, edit kept)
        }

        readers.push(reader)
      }

      // This uses both lists, so they're still in memory here.
      Totals { sections: if kept.is_empty() { 0 } else { readers.size } }
    },
  )
}

fn check_hostile_inputs() {
  size = 4 * megabyte
  run = "a".repeat(megabyte)
  near_miss = run + "b"
  check_within(
    linear_time,
    "one line, a byte at a time",
    size,
    Totals { body_bytes: size },
    () => pump(Reader(), "a", size, take_wholes),
  )
  check_within(
    linear_time,
    "a 1 MB delimiter that never quite matches",
    16 * size,
    Totals { body_bytes: 16 * size },
    () => pump(reader_until(Delimiters([near_miss])), run, 64, take_pieces),
  )
  check_within(
    linear_time,
    "the same, a byte at a time",
    size,
    Totals { body_bytes: size },
    () => pump(reader_until(Delimiters([near_miss])), "a", size, take_pieces),
  )

  nested = Delimiters(["a", run + "b"])
  check_within(
    linear_time,
    "a short delimiter that waits on a 1 MB one",
    size,
    Totals { sections: size },
    () => pump(reader_until(nested), run, 4, take_wholes),
  )

  check_within(
    linear_time,
    "the same, expected anew for each section",
    size,
    Totals { sections: size },
    () => pump(Reader(), run, 4, (reader, totals) => {
      take_expected(edit reader, edit totals, each_reader => each_reader.expect_until(nested))
    }),
  )
  check_within(
    linear_time,
    "the same, after an equal one that was built apart",
    size,
    Totals { sections: size },
    () => pump(reader_until(Delimiters(["a", run + "b"])), run, 4, (reader, totals) => {
      take_expected(edit reader, edit totals, each_reader => each_reader.expect_until(nested))
    }),
  )
  check_within(
    linear_time,
    "one line, expected anew after each byte",
    size,
    Totals { body_bytes: size },
    () => pump(Reader(), "a", size, (reader, totals) => {
      reader.expect_line()
      take_wholes(edit reader, edit totals)
    }),
  )

  // Each section starts a new search, and one of its delimiters is nowhere in the chunk.
  rare = Delimiters([",", "never"])
  fields = "abc,".repeat(size)
  check_within(
    linear_time,
    "a switch after each field of one 16 MB chunk",
    fields.size,
    Totals { sections: size, body_bytes: 3 * size },
    () => pump(Reader(), fields, 1, (reader, totals) => {
      take_expected(edit reader, edit totals, each_reader => {
        each_reader.expect_line()
        each_reader.expect_until(rare)
      })
    }),
  )
}

// For each of many chunks, the same delimiters are built anew, in any order and with repeats, and
// are then named before each section.
fn check_rebuilt_delimiters() {
  run = "a".repeat(256 * kilobyte)
  members: List<Text> = ["a", "c", run + "b", run + "c"]
  times = 16
  check_within(
    linear_time,
    "the same delimiters, built anew for each chunk",
    times * run.size,
    Totals { sections: times * run.size },
    () => {
      var rng = random.new(1)
      pump(Reader(), run, times, (reader, totals) => {
        var named = members + members.filter(_ => rng.chance(0.3))
        rng.shuffle(edit named)
        any_of = Delimiters(named.map(member => member.bytes))
        take_expected(edit reader, edit totals, each_reader => each_reader.expect_until(any_of))
      })
    },
  )
}

// Each refusal is followed by a switch, which throws away what the search had looked at.
fn check_wrapping(name: Str, say_next: pure fn(edit Reader)) {
  size = 64 * megabyte
  chunk = "x".repeat(size) + "\n"
  check_within(
    linear_time,
    name,
    size,
    Totals { sections: size / 256, body_bytes: size },
    () => pump(Reader(), chunk, 1, (reader, totals) => {
      take_wrapped(edit reader, edit totals, 256, say_next)
    }),
  )
}

fn check_refusals() {
  check_wrapping("a line of 64 MB, refused and cut every 256 bytes", reader => reader.expect_line())
  any_of = Delimiters(["\n", "never"])
  check_wrapping("the same, with two delimiters", reader => reader.expect_until(any_of))
}

fn check_writer() {
  guesses = List.filled_by(1_000_000, n => "Boundary{n.zero_pad(6)}").join("")
  check_within(
    linear_time,
    "joining and splitting a million guessed boundaries",
    2 * guesses.size,
    Totals { sections: 2, body_bytes: 2 * guesses.size },
    () => {
      joined = join([guesses, guesses])
      boundary = Delimiters([joined.boundary])
      pump(reader_until(boundary), joined.bytes, 1, take_wholes)
    },
  )
}

// Counts the parts that end, and the bytes of preamble and body.
fn take_events(edit reader: MultipartReader, edit totals: Totals) {
  loop {
    match reader.next() {
      :preamble(piece) | :body(piece) => totals.body_bytes += piece.size
      :part_end(_) => totals.sections += 1
      :preamble_end(_) | :headers(_, _) => {}
      :message_end | :cut_off | :needs_input => return
    }
  }
}

// Reads `front`, then `times` copies of `middle` in chunks of `chunk_size`, and then a closing
// line.
fn check_multipart(
  name: Str,
  front: Str,
  middle: Str,
  times: Int,
  chunk_size: Int,
  expected: Totals,
  limits: tasks.Limits = tasks.Limits { ..linear_time, memory: 2 * megabyte },
  max_headers_size: Size = 16_384,
) {
  check_within(limits, name, times * middle.size, expected, () => {
    var reader = MultipartReader("B", max_headers_size), totals = Totals {}
    reader.push(front)
    for _ in 0..times {
      for chunk in middle.bytes.chunks(chunk_size) {
        reader.push(chunk)
        take_events(edit reader, edit totals)
      }
    }

    reader.push("\r\n--B--\r\n")
    take_events(edit reader, edit totals)
    totals
  })
}

fn check_hostile_multipart() {
  empty_parts = "\r\n--B\r\n".repeat(200_000)
  check_multipart(
    "200,000 empty parts in one chunk",
    "",
    empty_parts,
    1,
    empty_parts.size,
    Totals { sections: 200_000 },
    limits: linear_time,
  )

  near_miss = "\r\n--B" + " ".repeat(64) + "x"
  check_multipart(
    "padded near misses, a byte at a time",
    "--B\r\n\r\n",
    near_miss,
    100_000,
    1,
    Totals { sections: 1, body_bytes: 100_000 * near_miss.size },
  )

  returns = "\r".repeat(64 * kilobyte)
  check_multipart("a preamble of nothing but CR", "", returns, kilobyte, returns.size, Totals {
    body_bytes: 64 * megabyte,
  })

  full = "\r\n--B\r\n" + "A:\r\n".repeat(4095) + "\r\nx"
  check_multipart("parts with all the headers that fit", "", full, 2000, 1000, Totals {
    sections: 2000,
    body_bytes: 2000,
  })

  check_multipart(
    "a header of 4 million lines, a byte at a time",
    "--B\r\nA:",
    "\r\n x",
    4_000_000,
    1,
    Totals { sections: 1 },
    limits: linear_time,
    max_headers_size: system.no_limit,
  )
}

fn check_many_messages() {
  times = 80_000
  chunk = "--B\r\nA: 1\r\n\r\n{"x".repeat(78)}\r\n--B--\r\n".repeat(times)
  check_within(
    tasks.Limits { cpu: :total(2s) },
    "80,000 messages in one chunk",
    chunk.size,
    Totals { sections: times, body_bytes: 78 * times },
    () => {
      var reader = MultipartReader("B"), totals = Totals {}
      reader.push(chunk)
      for _ in 0..times {
        take_events(edit reader, edit totals)
        reader.start_next_message("B")
      }

      totals
    },
  )
}

// Messages of any shape and boundary, with anything up to 64 MB waiting behind each. More is pushed
// between some of them, and the input is finished while much of it is still waiting.
fn check_message_backlog() {
  var rng = random.new(1)
  messages = List.filled_by(1000, _ => {
    parts = List.filled_by(rng.below(4), _ => Part {
      headers: List.filled(rng.below(3), Header { name: "A", value: "1" }),
      body: List.filled(rng.below(100), u8('x')),
    })

    write_multipart(parts, Prefix("B".repeat(rng.between(1, 40))))
  })

  block = messages.flat_map(message => message.bytes[..])
  times = 64 * megabyte / block.size
  var per_block = Totals {}
  for message in messages {
    var reader = MultipartReader(message.boundary)
    reader.push(message.bytes)
    take_events(edit reader, edit per_block)
  }

  check_within(
    linear_time,
    "mixed messages, with up to 64 MB waiting",
    2 * times * block.size,
    Totals {
      sections: 2 * times * per_block.sections,
      body_bytes: 2 * times * per_block.body_bytes,
    },
    () => {
      var reader = MultipartReader(messages[0].boundary), totals = Totals {}
      for _ in 0..times { reader.push(block) }
      for round in 0..2 * times {
        if round < times { reader.push(block) } else { reader.finish() }
        for index in 1..=messages.size {
          take_events(edit reader, edit totals)
          reader.start_next_message(messages[index % messages.size].boundary)
        }
      }

      totals
    },
  )
}

data WrongBytes { at: Int }

// The body is one block of noise, again and again, so each piece that's read can be compared.
fn check_streamed_multipart() {
  var rng = random.new(1)
  noise = rng.bytes(64 * kilobyte - 3) + "\r\n-".bytes
  repeated = noise + noise + noise
  size = 512 * megabyte
  check_within(
    tasks.Limits { memory: 2 * megabyte },
    "writing 512 MB in pieces, straight into a reader",
    size,
    Totals { sections: 1, body_bytes: size },
    () => {
      var writer = MultipartWriter("B"), reader = MultipartReader("B"), totals = Totals {}
      reader.push(writer.start_part([]))
      pieces = size / noise.size
      for index in 0..=pieces {
        reader.push(if index < pieces { writer.write_body(noise) } else { writer.close() })
        loop {
          match reader.next() {
            :body(piece) => {
              at = totals.body_bytes
              if not repeated[at % noise.size..].starts_with(piece) { fail WrongBytes { at } }
              totals.body_bytes += piece.size
            }
            :part_end(_) => totals.sections += 1
            :preamble(_) | :preamble_end(_) | :headers(_, _) => {}
            :message_end | :cut_off | :needs_input => break
          }
        }
      }

      totals
    },
  )
}

fn check_whole_multipart() {
  parts = List.filled_by(1_000_000, n => Part {
    headers: [Header { name: "Boundary{n.zero_pad(6)}", value: "v" }],
    body: "--Boundary{n.zero_pad(7)}".bytes,
  })

  check_within(
    linear_time,
    "writing and reading a million parts that guess",
    57 * parts.size,
    Totals { sections: parts.size, body_bytes: 17 * parts.size },
    () => {
      message = write_multipart(parts)
      var reader = MultipartReader(message.boundary), totals = Totals {}
      reader.push(message.bytes)
      take_events(edit reader, edit totals)
      totals
    },
  )
}

// The longest prefix occurs at nearly every byte, and so does the prefix with a 0 added.
fn check_overlapping_prefix() {
  prefix = Prefix("0".repeat(40))
  zeros = "0".repeat(16 * megabyte)
  expected = Totals { sections: 1, body_bytes: zeros.size }
  check_within(linear_time, "joining a part that's all prefix", zeros.size, expected, () => {
    joined = join([zeros], prefix)
    pump(reader_until(Delimiters([joined.boundary])), joined.bytes, 1, take_wholes)
  })

  check_within(linear_time, "the same, as multipart", zeros.size, expected, () => {
    message = write_multipart([Part { headers: [], body: zeros.bytes }], prefix)
    var reader = MultipartReader(message.boundary), totals = Totals {}
    reader.push(message.bytes)
    take_events(edit reader, edit totals)
    totals
  })

  starts = List.filled_by(1_000_000, n => zeros.bytes[..n % 40])
  size = starts.sum(start => start.size)
  check_within(
    linear_time,
    "joining a million parts that start the prefix",
    size,
    Totals { sections: starts.size, body_bytes: size },
    () => {
      joined = join(starts, prefix)
      pump(reader_until(Delimiters([joined.boundary])), joined.bytes, 1, take_wholes)
    },
  )
}

fn main() {
  // These come first, since they're the quickest to name a search that has become quadratic.
  check_rebuilt_delimiters()
  check_hostile_inputs()
  check_refusals()
  check_writer()
  check_ordinary_inputs()
  check_large_whole()
  check_small_memory()
  check_kept_after_large_chunks()
  check_kept_checksums()
  check_hostile_multipart()
  check_message_backlog()
  check_many_messages()
  check_streamed_multipart()
  check_whole_multipart()
  check_overlapping_prefix()
}
