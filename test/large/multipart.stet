// The time and memory that a `MultipartReader` takes, on hostile messages and on many in a row.

import delimited { Header, MultipartReader, Part, Prefix, write_multipart }
import random
import system
import tasks
import ./measure { kilobyte, linear_time, measure_within, megabyte, small_memory }
import ./totals { Totals, take_events }

pub fn check_all() {
  check_hostile_messages()
  check_message_backlog()
  check_many_messages()
}

fn check_hostile_messages() {
  empty_parts = "\r\n--B\r\n".repeat(200_000)
  measure_message(
    "200,000 empty parts in one chunk",
    "",
    empty_parts,
    1,
    empty_parts.size,
    Totals { sections: 200_000 },
    limits: linear_time,
  )

  near_miss = "\r\n--B" + " ".repeat(64) + "x"
  measure_message(
    "padded near misses, a byte at a time",
    "--B\r\n\r\n",
    near_miss,
    100_000,
    1,
    Totals { sections: 1, body_bytes: 100_000 * near_miss.size },
  )

  returns = "\r".repeat(64 * kilobyte)
  measure_message("a preamble of nothing but CR", "", returns, kilobyte, returns.size, Totals {
    body_bytes: 64 * megabyte,
  })

  full = "\r\n--B\r\n" + "A:\r\n".repeat(4095) + "\r\nx"
  measure_message("parts with all the headers that fit", "", full, 2000, 1000, Totals {
    sections: 2000,
    body_bytes: 2000,
  })

  measure_message(
    "a header of 4 million lines, a byte at a time",
    "--B\r\nA:",
    "\r\n x",
    4_000_000,
    1,
    Totals { sections: 1 },
    limits: linear_time,
    max_headers_size: system.no_limit,
  )
}

// Messages of any shape and boundary, with anything up to 64 MB waiting behind each. More is pushed
// between some of them, and the input is finished while much of it is still waiting.
fn check_message_backlog() {
  var rng = random.new(1)
  messages = List.filled_by(1000, _ => {
    parts = List.filled_by(rng.below(4), _ => Part {
      headers: List.filled(rng.below(3), Header { name: "A", value: "1" }),
      body: List.filled(rng.below(100), u8('x')),
    })

    write_multipart(parts, Prefix("B".repeat(rng.between(1, 40))))
  })

  block = messages.flat_map(message => message.bytes[..])
  times = 64 * megabyte / block.size
  var per_block = Totals {}
  for message in messages {
    var reader = MultipartReader(message.boundary)
    reader.push(message.bytes)
    take_events(edit reader, edit per_block)
  }

  measure_within(
    linear_time,
    "mixed messages, with up to 64 MB waiting",
    2 * times * block.size,
    Totals {
      sections: 2 * times * per_block.sections,
      body_bytes: 2 * times * per_block.body_bytes,
    },
    () => {
      var reader = MultipartReader(messages[0].boundary), totals = Totals {}
      for _ in 0..times { reader.push(block) }
      for round in 0..2 * times {
        if round < times { reader.push(block) } else { reader.finish() }
        for index in 1..=messages.size {
          take_events(edit reader, edit totals)
          reader.start_next_message(messages[index % messages.size].boundary)
        }
      }

      totals
    },
  )
}

fn check_many_messages() {
  times = 80_000
  body = "x".repeat(78)  // This makes a message of 100 bytes.
  chunk = "--B\r\nA: 1\r\n\r\n{body}\r\n--B--\r\n".repeat(times)
  measure_within(
    tasks.Limits { cpu: :total(2s) },
    "80,000 messages in one chunk",
    chunk.size,
    Totals { sections: times, body_bytes: body.size * times },
    () => {
      var reader = MultipartReader("B"), totals = Totals {}
      reader.push(chunk)
      for _ in 0..times {
        take_events(edit reader, edit totals)
        reader.start_next_message("B")
      }

      totals
    },
  )
}

// Reads `front`, then `times` copies of `middle` in chunks of `chunk_size`, and then a closing
// line.
fn measure_message(
  name: Str,
  front: Str,
  middle: Str,
  times: Int,
  chunk_size: Int,
  expected: Totals,
  limits: tasks.Limits = tasks.Limits { ..linear_time, memory: small_memory.memory },
  max_headers_size: Size = 16_384,
) {
  measure_within(limits, name, times * middle.size, expected, () => {
    var reader = MultipartReader("B", max_headers_size), totals = Totals {}
    reader.push(front)
    for _ in 0..times {
      for chunk in middle.bytes.chunks(chunk_size) {
        reader.push(chunk)
        take_events(edit reader, edit totals)
      }
    }

    reader.push("\r\n--B--\r\n")
    take_events(edit reader, edit totals)
    totals
  })
}
