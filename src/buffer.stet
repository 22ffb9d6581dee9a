// Holds the input that a reader has been given, until the reader releases it.
//
// The methods are inline because both readers use them for every chunk and piece. As calls, they
// add as much as a fifth to the cost of a tiny chunk.

// The bytes before `start` have been released, and are kept until a `push` drops them.
pub type Buffer { pub readonly bytes: List<u8>, start: Size } where start <= bytes.size

pub fn Buffer.new() -> Buffer { Buffer { bytes: [], start: 0 } }

pub inline fn Buffer.unread(self) -> [u8] { @bytes[@start..] }

// The unread bytes are where they were in `earlier`, or else at least as many had been released.
pub spec fn Buffer.has_moved_little(self, earlier: Buffer) -> Bool {
  @start == earlier.start or earlier.unread().size <= earlier.start
}

pub inline fn Buffer.push(edit self, chunk: [u8]) {
  claim @unread() == (old self).unread() + chunk

  // Released bytes don't pile up, whatever the chunks' sizes.
  claim @bytes.size <= 2 * (old self).unread().size + chunk.size

  // Making room never moves more bytes than were released.
  claim @has_moved_little(old self)

  if @start < @bytes.size - @start { return @bytes.extend(chunk) }

  // The old list may have room for far more, which a small piece could then take with it.
  @bytes = concat([@unread(), chunk])
  @start = 0
}

// Takes out the first `size` unread bytes.
pub inline fn Buffer.release(edit self, size: Size) -> List<u8> {
  proved require size <= @unread().size
  claim result == (old self).unread()[..size] and @unread() == (old self).unread()[size..]
  claim @bytes.size <= old @bytes.size

  // Most chunks of a large body leave just as they came, so those aren't copied a second time.
  if size == @bytes.size { return replace(edit @bytes, []) }
  @start += size
  copy @bytes[@start - size..@start]
}
