// Compares the multipart reader with a plain version of the format that README.md and NOTES.md
// give. That sees the whole input at once, and shares no code with the reader.

import delimited { Header, MessageNotEnded, MultipartReader }
import random { Rng }
import ./outcome { Outcome, ReadPart, read }

// `end` is none if the line has too much padding.
data Line { start: Size, end: Size?, is_closing: Bool }

fn is_blank(byte: u8) -> Bool { byte == ' ' or byte == '\t' }

fn line_at(input: [u8], boundary: [u8], start: Size) -> Line? {
  rest = input[start..]
  dashes = try (rest.strip_prefix("\r\n") else if start == 0 { rest } else { none })
  after = try dashes.strip_prefix(concat(["--", boundary]))
  is_closing = after.starts_with("--")
  var tail = if is_closing { after[2..] } else { after }
  for _ in 0..=64 {
    end = input.size - tail.size
    if tail.starts_with("\r\n") { return Line { start, end: end + 2, is_closing } }
    if tail.is_empty() and is_closing { return Line { start, end, is_closing } }
    if tail.is_empty() or not is_blank(tail[0]) { return none }
    tail = tail[1..]
  }

  Line { start, end: none, is_closing }
}

fn next_line(input: [u8], boundary: [u8], from: Size) -> Line? {
  for start in from..input.size {
    if line_at(input, boundary, start) is some(line) { return line }
  }

  none
}

fn through_empty_line(part: [u8]) -> Size? {
  if part.starts_with("\r\n") { 2 } else { (try part.find_bytes("\r\n\r\n")) + 4 }
}

fn plain_headers(block: [u8]) -> List<Header>? {
  if block.starts_with("\r\n") { return some([]) }
  unfolded = block.replace("\r\n ", " ").replace("\r\n\t", "\t")
  var headers = List<Header>()
  for line in unfolded.split_bytes("\r\n").filter(line => not line.is_empty()) {
    colon = try line.find(':')
    if colon == 0 or line[..colon].any(byte => byte <= 32 or byte >= 127) { return none }
    var value = line[colon + 1..]
    if value.any(byte => byte == '\r' or byte == '\n') { return none }
    while value.size > 0 and is_blank(value[0]) { value = value[1..] }
    while value.size > 0 and is_blank(value[value.size - 1]) { value = value[..value.size - 1] }
    headers.push(Header { name: line[..colon].utf8_lossy(), value })
  }

  headers
}

fn plain_outcome(input: [u8], boundary: [u8], limit: Size) -> Outcome {
  var line = next_line(input, boundary, 0)
  var outcome = Outcome { preamble: input[..line?.start else input.size] }
  while line is some(before) {
    start = before.end else return Outcome {
      ..outcome,
      ending: :failed(:too_much_padding),
      unread: input[before.start..],
    }

    stopped = Outcome { ..outcome, unread: input[start..] }
    if before.is_closing { return stopped }

    line = next_line(input, boundary, start)
    part = input[start..line?.start else input.size]
    is_ended = line is some(after) and after.end is not none
    size = through_empty_line(part) else part.size
    if size > limit {
      return Outcome { ..stopped, ending: :failed(:headers_too_long(limit)) }
    }

    if not is_ended and through_empty_line(part) is none {
      return Outcome {
        ..stopped,
        ending: if line is none { :cut_off } else { :failed(:too_much_padding) },
      }
    }

    headers = plain_headers(part[..size])
      else return Outcome { ..stopped, ending: :failed(:bad_header) }
    outcome.parts.push(ReadPart { headers, body: part[size..], is_ended })
  }

  Outcome { ..outcome, ending: :cut_off }
}

// Some boundaries look like dashes, padding or a header.
const boundaries: List<Text> = ["B", "B", "-", "--", "B--", " B", "A: 1", "B--B"]

fn random_message(edit rng: Rng, boundary: Str) -> List<u8> {
  line = "\r\n--{boundary}"
  common: List<Text> = [line + "\r\n", line + "\r\n\r\n", "A: 1\r\n", "\r\n", "b:", line]
  rare: List<Text> = [line + "--", "--{boundary}", "--", "-", "\r", "\n", " ", "\t", "x", ":", "é"]
  var message = if rng.chance(0.5) { "--{boundary}\r\n" } else { "" }
  for _ in 0..rng.below(16) {
    scraps = if rng.chance(0.7) { common } else { rare }
    message += scraps[rng.below(scraps.size)]
    if rng.chance(0.05) { message += " ".repeat(rng.between(63, 66)) }
  }

  if rng.chance(0.5) { message += line + "--" }
  if rng.chance(0.3) { message += "\r\nNEXT".first_bytes(rng.below(7)) }
  message.into_bytes()
}

fn random_chunks(edit rng: Rng, input: [u8]) -> List<List<u8>> {
  largest = if rng.chance(0.5) { 3 } else { 100 }
  var chunks = List<List<u8>>(), rest = input
  while not rest.is_empty() {
    chunk = rest.first_items(rng.below(largest))
    chunks.push(chunk)
    rest = rest[chunk.size..]
  }

  chunks
}

fn random_limit(edit rng: Rng) -> Size {
  if rng.chance(0.3) { rng.below(16) } else { 16_384 }
}

test "any message, in any chunks, is read as the plain version reads it" (seed: Int) {
  var rng = random.new(seed)
  for _ in 0..50 {
    boundary = boundaries[rng.below(boundaries.size)]
    input = random_message(edit rng, boundary)
    limit = random_limit(edit rng)
    chunks = random_chunks(edit rng, input)
    expect read(MultipartReader(boundary, limit), chunks.map(chunk => chunk[..]), is_final: true)
      == plain_outcome(input, boundary, limit)
  }
}

// Takes out what's ready, up to the message's end. Returns false if it stopped short of that.
fn pass_message(edit reader: MultipartReader) -> Bool {
  loop {
    event = reader.next() catch _ { return false }
    if event is :message_end | :cut_off | :needs_input { return event is :message_end }
  }
}

test "each message of several, in any chunks, is read as the plain version reads it" (seed: Int) {
  var rng = random.new(seed)
  for _ in 0..20 {
    in_order = List.filled_by(4, _ => copy boundaries[rng.below(boundaries.size)])
    var rest = List<u8>()
    for boundary in in_order {
      rest += random_message(edit rng, boundary) + "\r\n--{boundary}--\r\n".bytes
    }

    limit = random_limit(edit rng)
    var reader = MultipartReader(in_order[0], limit), chunks = random_chunks(edit rng, rest)
    for index, boundary in in_order {
      if index > 0 { reader.start_next_message(boundary) }

      // One copy of the reader reads to the very end, and the other only as far as it has to.
      expected = plain_outcome(rest, boundary, limit)
      expect read(reader, chunks.map(chunk => chunk[..]), is_final: true) == expected
      while not pass_message(edit reader) and not reader.is_finished() {
        expect reader.start_next_message("B") fails MessageNotEnded {}
        if chunks.is_empty() { reader.finish() } else { reader.push(chunks.remove(0)) }
      }

      if expected.ending is not :message_end {
        expect reader.start_next_message("B") fails MessageNotEnded {}
        break
      }

      rest = expected.unread
    }
  }
}

fn Outcome.content(self) -> List<u8> { @preamble + @parts.flat_map(part => part.body[..]) }

// One of these completes any boundary line that has begun, and another spoils it.
fn continuations(boundary: Str) -> List<List<u8>> {
  line = "\r\n--{boundary}--\r\n".bytes
  List.filled_by(line.size + 1, at => copy line[at..]) + [copy "x".bytes]
}

test "content and too long headers are reported once nothing that follows could change them" (
  seed: Int,
) {
  var rng = random.new(seed)
  for _ in 0..20 {
    boundary = boundaries[rng.below(boundaries.size)]
    message = random_message(edit rng, boundary)
    input = message[..rng.below(message.size + 1)]
    limit = random_limit(edit rng)
    so_far = read(MultipartReader(boundary, limit), [input], is_final: false)
    possible = continuations(boundary).map(more => plain_outcome(input + more, boundary, limit))
    expect possible.all(outcome => outcome.content().starts_with(so_far.content()))
    expect possible.any(outcome => outcome.content() == so_far.content())
    expect (so_far.ending is :failed(:headers_too_long(_)))
      == possible.all(outcome => outcome.ending is :failed(:headers_too_long(_)))
  }
}
