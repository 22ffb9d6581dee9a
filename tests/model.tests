// Compares the reader with a plain version that's written from the spec. That sees the whole input
// at once, and shares no code with the reader.

import delimited { Delimiters, Piece, Reader, TooLong, Whole }
import random { Rng }
import system

type Request = line | count(Size) | until(List<List<u8>>)

// The delimiter is none if the input ended first.
data Section { body: List<u8>, delimiter: List<u8>? }

fn delimiters_of(request: Request) -> List<List<u8>> {
  match request {
    :line => ["\n", "\r\n"]
    :count(_) => []
    :until(any_of) => any_of
  }
}

fn plain_section(input: [u8], request: Request) -> Section {
  if request is :count(count) and count <= input.size {
    return Section { body: input[..count], delimiter: some([]) }
  }

  any_of = delimiters_of(request)
  for at in 0..input.size {
    matches = any_of.filter(delimiter => input[at..].starts_with(delimiter))
    if matches.max_by(delimiter => delimiter.size) is some(longest) {
      return Section { body: input[..at], delimiter: some(longest) }
    }
  }

  Section { body: input, delimiter: none }
}

// Whether some further bytes would turn all of `tail` into a delimiter.
fn might_begin_delimiter(tail: [u8], request: Request) -> Bool {
  delimiters_of(request)
    .any(delimiter => delimiter.size > tail.size and delimiter.starts_with(tail))
}

fn Reader.expect_request(edit self, request: Request) {
  match request {
    :line => @expect_line()
    :count(count) => @expect_count(count)
    :until(any_of) => @expect_until(Delimiters(any_of.map(delimiter => delimiter[..])))
  }
}

// A reader, and the input that it hasn't been given yet.
type Stream { reader: Reader, input: List<u8>, fed: Size, chunk_sizes: List<Size> }

// Once the chunk sizes run out, the rest of the input is one chunk.
fn Stream.feed(edit self) {
  expect not @reader.is_finished
  if @fed == @input.size { return @reader.finish() }
  chunk = @input[@fed..].first_items(@chunk_sizes.pop() else @input.size)
  @reader.push(chunk)
  @fed += chunk.size
}

fn Stream.read_in_pieces(edit self, request: Request) -> Section {
  var body = List<u8>()
  loop {
    match @reader.next_piece() {
      :bytes(bytes) => {
        expect not bytes.is_empty()
        body.extend(bytes)
      }
      :end(delimiter) => return Section { body, delimiter }
      :input_ended => return Section { body, delimiter: none }
      :needs_input => {
        expect @reader.unread().is_empty() or might_begin_delimiter(@reader.unread(), request)
        @feed()
      }
    }
  }
}

// Returns none if the section is too long.
fn Stream.read_whole(edit self, max_size: Size) -> Section? {
  loop {
    whole = @reader.next_whole(max_size) catch TooLong(_) { return none }
    match whole {
      :section(body, delimiter) => return Section { body, delimiter }
      :cut_off(body) => return Section { body, delimiter: none }
      :input_ended => return Section { body: [], delimiter: none }
      :needs_input => @feed()
    }
  }
}

// With no request, the last one is left in force. With no max_size, it's read in pieces.
data Step { request: Request?, max_size: Size? }

fn expect_agreement(input: [u8], chunk_sizes: [Size], steps: [Step]) {
  var stream = Stream { reader: Reader(), input, fed: 0, chunk_sizes }
  var request = Request.line, returned = List<u8>()
  for step in steps {
    if step.request is some(next) {
      request = next
      stream.reader.expect_request(request)
    }

    expected = plain_section(input[returned.size..], request)
    whole = if step.max_size is some(max_size) { stream.read_whole(max_size) } else { none }
    if step.max_size is some(max_size) { expect (whole is none) == (expected.body.size > max_size) }
    section = whole else stream.read_in_pieces(request)
    expect section == expected
    returned += section.body + (section.delimiter else [])
    expect returned + stream.reader.unread() == input[..stream.fed]
  }
}

// With so few letters, delimiters often overlap themselves and each other.
fn random_word(edit rng: Rng, size: Size) -> List<u8> {
  letters = "ab\r\n".bytes[..rng.between(1, 4)]
  List.filled_by(size, _ => letters[rng.below(letters.size)])
}

// Returns a piece of the input, so that long delimiters match too, or miss by only their last byte.
fn random_delimiter(edit rng: Rng, input: [u8]) -> List<u8> {
  piece =
    input[rng.below(input.size + 1)..].first_items(rng.below(if rng.chance(0.5) { 4 } else { 40 }))
  if piece.is_empty() or rng.chance(0.5) { piece + random_word(edit rng, 1) } else { piece }
}

fn random_request(edit rng: Rng, input: [u8]) -> Request {
  match rng.below(4) {
    0 => :line
    1 => :count(rng.below(12))
    else => :until(List.filled_by(rng.below(5), _ => random_delimiter(edit rng, input)))
  }
}

test "any mix of sections, in any chunks, is split as the plain version splits it" (seed: Int) {
  var rng = random.new(seed)
  for _ in 0..10 {
    var input = List<u8>()
    for _ in 0..rng.below(12) {
      size = rng.below(if rng.chance(0.1) { 400 } else { 20 })
      input += random_word(edit rng, size)
    }

    largest_chunk = if rng.chance(0.5) { 3 } else { 600 }
    chunk_sizes: List<Size> = List.filled_by(rng.below(200), _ => rng.below(largest_chunk))
    steps = List.filled_by(20, _ => Step {
      request: if rng.chance(0.4) { random_request(edit rng, input) } else { none },
      max_size: if rng.chance(0.5) { rng.below(30) } else { none },
    })

    expect_agreement(input, chunk_sizes, steps)
  }
}

// Every word of a and b that has up to `max_size` letters, shortest first.
fn all_words(max_size: Size) -> List<List<u8>> {
  var words: List<List<u8>> = [[]]
  for index in 0..(1 << max_size) - 1 {
    words += [words[index] + "a".bytes, words[index] + "b".bytes]
  }

  words
}

test "every pair of short delimiters splits every short input as the plain version does" {
  set_time_limit(120s)
  delimiters = all_words(3)[1..]
  for input in all_words(6) {
    for index, first in delimiters {
      for second in delimiters[index..] {
        steps = [Step { request: :until([first, second]), max_size: none }]
          + List.filled(input.size, Step { request: none, max_size: none })
        expect_agreement(input, [], steps)
        expect_agreement(input, List.filled(input.size, 1), steps)
      }
    }
  }
}

// What's certain of the section that `seen` starts with, when more input may still come.
fn plain_section_so_far(seen: [u8], request: Request) -> Section {
  section = plain_section(seen, request)
  for at in 0..=section.body.size {
    if might_begin_delimiter(seen[at..], request) {
      return Section { body: seen[..at], delimiter: none }
    }
  }

  section
}

// Says what each call returns. `seen` starts where the current section does, and the first `taken`
// bytes of it have been returned.
type PlainReader {
  seen: List<u8> = [],
  taken: Size = 0,
  request: Request = :line,
  is_finished: Bool = false,
}

fn PlainReader.section(self) -> Section {
  if @is_finished { plain_section(@seen, @request) } else { plain_section_so_far(@seen, @request) }
}

// What counts as certain so far is also true of the whole input, which goes on with `rest`.
fn PlainReader.is_right_given(self, rest: [u8]) -> Bool {
  certain = @section()
  actual = plain_section(@seen + rest, @request)
  if certain.delimiter is none { actual.body.starts_with(certain.body) } else { actual == certain }
}

fn PlainReader.start_section(edit self, at: Size) {
  @seen.remove_range(0, at)
  @taken = 0
}

fn PlainReader.next_piece(edit self) -> Piece {
  section = @section()
  if section.body.size > @taken {
    return :bytes(section.body[replace(edit @taken, section.body.size)..])
  }

  delimiter = section.delimiter else return if @is_finished { :input_ended } else { :needs_input }
  @start_section(@taken + delimiter.size)
  :end(delimiter)
}

// Returns none for a refusal.
fn PlainReader.next_whole(edit self, max_size: Size) -> Whole? {
  section = @section()
  rest = section.body[@taken..]
  if rest.is_empty() and section.delimiter is none {
    return if @is_finished { :input_ended } else { :needs_input }
  }

  if section.body.size > max_size { return none }
  if section.delimiter is some(delimiter) {
    @start_section(section.body.size + delimiter.size)
    return :section(rest, delimiter)
  }

  if not @is_finished { return :needs_input }
  @taken = section.body.size
  :cut_off(rest)
}

// Makes random calls on a reader and on the plain version. The laws' caller only pushes when it's
// asked to, and never leaves a section unfinished, but this one pushes ahead and abandons sections.
// Its limits are below `limit_bound`, or else it gives none.
fn expect_same_answers(edit rng: Rng, take stream: Stream, calls: Size, limit_bound: Size) {
  input = copy stream.input
  var plain = PlainReader {}
  for _ in 0..calls {
    match rng.below(10) {
      0 => {
        // Half of these name the same kind of section again.
        if rng.chance(0.5) { plain.request = random_request(edit rng, input) }
        plain.start_section(plain.taken)
        stream.reader.expect_request(plain.request)
      }
      1..=3 => if not plain.is_finished {
        fed = stream.fed
        expect plain.is_right_given(input[fed..])
        stream.feed()
        plain.seen.extend(input[fed..stream.fed])
        plain.is_finished = fed == input.size
      }
      4..=5 => expect stream.reader.next_piece() == plain.next_piece()
      else => {
        max_size = if rng.chance(0.1) { system.no_limit } else { rng.below(limit_bound) }
        whole: Whole? = some(stream.reader.next_whole(max_size)) catch TooLong(_) { none }
        expect whole == plain.next_whole(max_size)
      }
    }

    expect stream.reader.unread() == plain.seen[plain.taken..]
  }
}

test "any calls, in any order and with any limits, return what the plain version's do" (seed: Int) {
  var rng = random.new(seed)
  for _ in 0..10 {
    input = List.filled_by(10, _ => random_word(edit rng, 10)).join([])
    chunk_sizes: List<Size> = List.filled_by(50, _ => rng.below(12))
    stream = Stream { reader: Reader(), input, fed: 0, chunk_sizes }
    expect_same_answers(edit rng, stream, calls: 100, limit_bound: 16)
  }
}

test "any calls on an input with long runs return what the plain version's do" (seed: Int) {
  var rng = random.new(seed)
  input = random_word(edit rng, 100) + random_word(edit rng, 500) + random_word(edit rng, 100)
  chunk_sizes: List<Size> = List.filled_by(100, _ => rng.below(20))
  stream = Stream { reader: Reader(), input, fed: 0, chunk_sizes }
  expect_same_answers(edit rng, stream, calls: 600, limit_bound: 30)
}
