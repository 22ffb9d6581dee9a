// The time and memory that the writers take. All that they write is read back.

import delimited {
  Delimiters, Header, MultipartReader, MultipartWriter, Part, Prefix, join, write_multipart,
}
import random
import ./measure { kilobyte, linear_time, measure_within, megabyte, small_memory }
import ./totals { Totals, pump, reader_until, take_events, take_wholes }

pub fn check_all() {
  check_guessed_boundaries()
  check_overlapping_prefix()
  check_streamed_multipart()
}

// The parts hold every boundary that's the prefix and up to six digits.
fn check_guessed_boundaries() {
  prefix = Prefix("Boundary")
  guesses = List.filled_by(1_000_000, n => "Boundary{n.zero_pad(6)}").join("")
  measure_join("joining and splitting a million guessed boundaries", [guesses, guesses], prefix)

  parts = List.filled_by(1_000_000, n => Part {
    headers: [Header { name: "Boundary{n.zero_pad(6)}", value: "v" }],
    body: "--Boundary{n.zero_pad(7)}".bytes,
  })

  measure_multipart("writing and reading a million parts that guess", parts, prefix)
}

// The longest prefix occurs at nearly every byte, and so does the prefix with a 0 added.
fn check_overlapping_prefix() {
  prefix = Prefix("0".repeat(40))
  zeros = "0".repeat(16 * megabyte)
  measure_join("joining a part that's all prefix", [zeros], prefix)

  part = Part { headers: [], body: zeros.bytes }
  measure_multipart("writing and reading a multipart body that's all prefix", [part], prefix)

  starts = List.filled_by(1_000_000, n => zeros.bytes[..n % prefix.word.size])
  measure_join("joining a million parts that start the prefix", starts, prefix)
}

data WrongBytes { at: Int }

// The body is one block of noise, again and again, so each piece that's read can be compared.
fn check_streamed_multipart() {
  var rng = random.new(1)
  noise = rng.bytes(64 * kilobyte - 3) + "\r\n-".bytes
  repeated = noise + noise + noise
  size = 512 * megabyte
  measure_within(
    small_memory,
    "writing 512 MB in pieces, straight into a reader",
    size,
    Totals { sections: 1, body_bytes: size },
    () => {
      var writer = MultipartWriter("B"), reader = MultipartReader("B"), totals = Totals {}
      reader.push(writer.start_part([]))
      pieces = size / noise.size
      for index in 0..=pieces {
        reader.push(if index < pieces { writer.write_body(noise) } else { writer.close() })
        loop {
          match reader.next() {
            :body(piece) => {
              at = totals.body_bytes
              if not repeated[at % noise.size..].starts_with(piece) { fail WrongBytes { at } }
              totals.body_bytes += piece.size
            }
            :part_end(_) => totals.sections += 1
            :preamble(_) | :preamble_end(_) | :headers(_, _) => {}
            :message_end | :cut_off | :needs_input => break
          }
        }
      }

      totals
    },
  )
}

// Joins the parts, and splits them again.
fn measure_join(name: Str, parts: [[u8]], prefix: Prefix) {
  size = parts.sum(part => part.size)
  measure_within(linear_time, name, size, Totals { sections: parts.size, body_bytes: size }, () => {
    joined = join(parts, prefix)
    pump(reader_until(Delimiters([joined.boundary])), joined.bytes, 1, take_wholes)
  })
}

// Writes the parts as one message, and reads it again. The speed counts only their bodies.
fn measure_multipart(name: Str, parts: [Part], prefix: Prefix) {
  size = parts.sum(part => part.body.size)
  measure_within(linear_time, name, size, Totals { sections: parts.size, body_bytes: size }, () => {
    message = write_multipart(parts, prefix)
    var reader = MultipartReader(message.boundary), totals = Totals {}
    reader.push(message.bytes)
    take_events(edit reader, edit totals)
    totals
  })
}
