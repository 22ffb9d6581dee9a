// The law that a reader gives back what the writer joined.

part of proved

// The input ended with bytes that no boundary followed.
pub data LeftOver {}

// Joins the parts, and reads up to the boundary until the input ends. The reading only knows the
// boundary and the bytes.
pub fn join_and_split(
  parts: [[u8]],
  chunk_sizes: [Size],
  max_size: Size?,
  prefix: Prefix,
) -> List<List<u8>> {
  claim succeeds
    and result.size == parts.size
    and every index, part in parts { result[index] == part }

  joined = join(parts, prefix)
  request = Request.until(Delimiters([joined.boundary]))
  var stream = Stream(joined.bytes, chunk_sizes), bodies = List<List<u8>>()
  stream.expect_request(request)
  spec boundary = joined.boundary.bytes
  for done in 0..joined.bytes.size + 1 {
    invariant stream.input == joined.bytes and stream.is_ready_for(request)
    invariant bodies.size == done and done <= parts.size and done <= stream.position()
    invariant stream.position() == with_boundaries(parts[..done], boundary).size

    spec start = stream.position()
    section = stream.read(max_size)
    proof if done < parts.size {
      part_is_section(parts[done], boundary, request.any_of(), joined.bytes, start, section)
    }

    if section.delimiter is none {
      if not section.body.is_empty() { fail LeftOver {} }
      return bodies
    }

    bodies.push(section.body)
  }

  fail Stuck {}
}

spec fn with_boundaries(parts: [[u8]], boundary: [u8]) -> [u8] {
  parts.flat_map(part => part + boundary)
}

// Where a part and a boundary that's safe for it come next, the part is the next section.
proof fn part_is_section(
  part: [u8],
  boundary: [u8],
  any_of: [List<u8>],
  input: [u8],
  start: Int,
  section: Section,
) {
  require any_of.size > 0, every delimiter in any_of { delimiter == boundary }
  require boundary.size > 0, never_matches_early(boundary, part)
  require 0 <= start, start + part.size + boundary.size <= input.size
  require input[start..start + part.size + boundary.size] == part + boundary
  require section.is_right(any_of, none, input, start)
  claim section.body == part and section.delimiter is some(found) and found == boundary

  prove appears_at(input, any_of[0], start + part.size)
  prove if section.body.size < part.size {
    not appears_at(part + boundary, boundary, section.body.size)
  }
}
