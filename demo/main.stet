// A small protocol that mixes lines with raw bodies. Each command is a line:
//
//     COUNT 5         is followed by exactly five bytes
//     UNTIL marker    is followed by any bytes, and then the marker

import delimited { Delimiters, Reader }

// Without a limit, a peer that never sent an LF could fill our memory.
const max_line_size = 1000

type Problem = bad_command(List<u8>) | truncated

// In a real program, the chunks would come from a socket or a file.
type Connection { reader: Reader, chunks: Deque<List<u8>> }

fn Connection.receive(edit self) {
  if @chunks.pop_front() is some(chunk) { @reader.push(chunk) } else { @reader.finish() }
}

// Returns none if the input ends cleanly, between two commands. A command stays as bytes, since a
// marker needn't be UTF-8.
fn Connection.read_command(edit self) -> List<u8>? {
  @reader.expect_line()
  loop {
    match @reader.next_whole(max_line_size) {
      :section(line, _) => return line
      :needs_input => @receive()
      :cut_off(_) => fail Problem.truncated
      :input_ended => return none
    }
  }
}

// A body is never held whole, so it can be any size.
fn Connection.print_body(edit self) {
  loop {
    match @reader.next_piece() {
      :bytes(piece) => Console.print("  [{piece.utf8_lossy()}]")
      :end(_) => return
      :needs_input => @receive()
      :input_ended => fail Problem.truncated
    }
  }
}

fn serve(input: [u8], chunk_size: Int) {
  var connection = Connection { reader: Reader(), chunks: Deque() }
  for chunk in input.chunks(chunk_size) { connection.chunks.push_back(chunk) }
  while connection.read_command() is some(command) {
    Console.print(command.utf8_lossy())
    match command.words().list() {
      ["COUNT", digits] => {
        count = Size.of(digits.to_int() else fail Problem.bad_command(command))
        connection.reader.expect_count(count else fail Problem.bad_command(command))
      }
      ["UNTIL", marker] => connection.reader.expect_until(Delimiters([marker]))
      else => fail Problem.bad_command(command)
    }

    connection.print_body()
  }
}

fn main() {
  letter = "Bound for the Boundary Waters"
  boundary = delimited.choose_boundary([letter])
  serve("COUNT 11\r\nhello worldUNTIL {boundary}\r\n{letter}{boundary}", chunk_size: 14)
}
