// The memory that a `Reader` and its pieces take, which mustn't grow with the input.

import delimited { Delimiters, Reader }
import random { Rng }
import tasks
import ./measure { kilobyte, measure_within, megabyte, small_memory }
import ./totals { Totals, pump, reader_until, take_pieces }

pub fn check_all() {
  check_held_back_tails()
  check_kept_after_large_chunks()
  check_kept_checksums()
}

// A tail that's held back keeps the reader from ever emptying its buffer.
fn check_held_back_tails() {
  lines = ("x".repeat(62) + "\n\r").repeat(kilobyte)
  measure_memory("lines, with a CR at each chunk's end", Reader(), lines, Totals {
    sections: kilobyte,
    body_bytes: 63 * kilobyte,
  })

  measure_memory(
    "a part, with a near miss at each chunk's end",
    reader_until(Delimiters(["\r\n--Boundary"])),
    "x".repeat(64 * kilobyte - 9) + "\r\n--Bound",
    Totals { body_bytes: 64 * kilobyte },
  )

  var counted = Reader()
  counted.expect_count(kilobyte)
  measure_memory("counted bodies of 1 KB", counted, lines, Totals {
    sections: 64,
    body_bytes: 64 * kilobyte,
  })
}

data Kept { readers: Int, has_pieces: Bool }

// Each reader gets a large chunk and then a few small ones. Only what came of the large one is
// dropped. The rest and the readers take about 1 MB, unless some of them have kept its room.
fn check_kept_after_large_chunks() {
  large = ("x".repeat(16 * kilobyte - 2) + "\n\r").repeat(16)
  small_chunks = ["", "x", "a", "\r", "\n", "\r\n", "xax", "x\nx\r"]
  times = 1000
  measure_within(
    tasks.Limits { memory: 4 * megabyte },
    "keeping all that comes after a large chunk",
    times * large.size,
    Kept { readers: times, has_pieces: true },
    () => {
      var rng = random.new(1), readers = List<Reader>(), kept = List<List<u8>>()
      for _ in 0..times {
        var reader = Reader(), dropped = List<List<u8>>()
        reader.push(large)
        take_any(edit rng, edit reader, edit dropped)
        for _ in 0..rng.between(1, 4) {
          reader.push(small_chunks[rng.below(small_chunks.size)])
          take_any(edit rng, edit reader, edit kept)
        }

        readers.push(reader)
      }

      // This uses both lists, so they're still in memory here.
      Kept { readers: readers.size, has_pieces: not kept.is_empty() }
    },
  )
}

// Each upload is dropped, and the checksum that follows it in a chunk of its own is kept.
fn check_kept_checksums() {
  upload = "PUT\n" + "x".repeat(64 * kilobyte)
  checksum = "c".repeat(32)
  times = 8000
  measure_within(
    small_memory,
    "keeping a checksum from after each upload",
    times * upload.size,
    Totals { sections: times, body_bytes: times * checksum.size },
    () => {
      var reader = Reader(), kept = List<List<u8>>(), dropped = Totals {}
      for _ in 0..times {
        reader.expect_line()
        reader.push(upload)
        take_pieces(edit reader, edit dropped)
        reader.expect_count(checksum.size)
        reader.push(checksum)
        if take reader.next_whole() is :section(body, _) { kept.push(body) }
      }

      Totals { sections: kept.size, body_bytes: kept.sum(body => body.size) }
    },
  )
}

// Passes 512 MB through in pieces, and is stopped if that takes more than 2 MB of memory.
fn measure_memory(name: Str, reader: Reader, chunk: [u8], per_chunk: Totals) {
  times = 512 * megabyte / chunk.size
  measure_within(
    small_memory,
    name,
    times * chunk.size,
    Totals { sections: times * per_chunk.sections, body_bytes: times * per_chunk.body_bytes },
    () => pump(reader, chunk, times, take_pieces),
  )
}

// Takes out what's ready, as any mix of sections, whole or in pieces. It leaves at most a CR.
fn take_any(edit rng: Rng, edit reader: Reader, edit kept: List<List<u8>>) {
  while reader.unread().size > 1 or rng.chance(0.7) {
    match rng.below(3) {
      0 => reader.expect_line()
      1 => reader.expect_count(rng.below(reader.unread().size + 1))
      else => reader.expect_until(Delimiters(["a", "\r\n"]))
    }

    if rng.chance(0.5) {
      if take reader.next_piece() is :bytes(bytes) | :end(bytes) { kept.push(bytes) }
    } else if take reader.next_whole() is :section(body, delimiter) {
      kept.push(body)
      kept.push(delimiter)
    }
  }
}
