// The law about a whole input, read as any mix of lines, counted bodies and delimited parts.

part of proved

pub type Request = line | count(Size) | until(Delimiters)

// With no request, the last one is left in force. With a `max_size`, the section is read whole if
// it fits, and otherwise in pieces.
pub data Step { request: Request?, max_size: Size? }

// The line endings are spelled out, so that this doesn't rest on the reader's own list of them.
spec fn Request.any_of(self) -> [List<u8>] {
  match self {
    :line => [['\r', '\n'], ['\n']]
    :count(_) => []
    :until(set) => set.any_of()
  }
}

spec fn Request.exact_size(self) -> Int? {
  if self is :count(count) { count } else { none }
}

// The request that's in force after the steps. A new reader expects lines.
spec fn last_request(steps: [Step]) -> Request {
  last = steps.last() else return :line
  last.request else last_request(steps[..steps.size - 1])
}

spec fn total_size(sections: [Section]) -> Int { sections.sum(section => section.size()) }

// There's a section for each step. Each starts where the one before ended, and is the right one for
// the request that's in force.
spec fn is_split(input: [u8], steps: [Step], sections: [Section]) -> Bool {
  if steps.size != sections.size { return false }
  last = sections.last() else return true
  earlier = sections[..sections.size - 1]
  request = last_request(steps)
  is_split(input, steps[..steps.size - 1], earlier)
    and last.is_right(request.any_of(), request.exact_size(), input, total_size(earlier))
}

pub fn read_sections(input: [u8], chunk_sizes: [Size], steps: [Step]) -> List<Section> {
  claim succeeds and is_split(input, steps, result)

  var stream = Stream(input, chunk_sizes), sections = List<Section>()
  for index, step in steps {
    invariant stream.input == input and stream.position() == total_size(sections)
    invariant stream.is_ready_for(last_request(steps[..index]))

    if step.request is some(request) { stream.expect_request(request) }
    sections.push(stream.read(step.max_size))
  }

  sections
}

// The next section is of the requested kind. Only the input's end leaves a count partly used.
spec fn Stream.is_ready_for(self, request: Request) -> Bool {
  @reader.any_of() == request.any_of()
    and @reader.countdown()?.count == request.exact_size()
    and if @reader.countdown() is some(countdown) {
      countdown.left == countdown.count
        or (@position() == @input.size and 0 < countdown.left <= countdown.count)
    }
}

fn Stream.expect_request(edit self, request: Request) {
  claim @is_ready_for(request) and @input == old @input and @position() == (old self).position()

  request.tell(edit @reader)
}

fn Request.tell(self, edit reader: Reader) {
  match self {
    :line => reader.expect_line()
    :count(count) => reader.expect_count(count)
    :until(set) => reader.expect_until(set)
  }
}

fn Stream.read(edit self, max_size: Size?) -> Section {
  claim succeeds and @has_read(result, old self)

  limit = max_size else return @read_in_pieces()
  @read_whole(limit) catch TooLong(_) { @read_in_pieces() }
}

// There's only one right way to split an input. So chunking changes nothing that's returned.
pub proof fn split_is_unique(input: [u8], steps: [Step], a: [Section], b: [Section]) {
  require is_split(input, steps, a), is_split(input, steps, b)
  claim a == b

  if steps.size > 0 {
    last = steps.size - 1
    split_is_unique(input, steps[..last], a[..last], b[..last])
  }
}
