// Gathers what a multipart reader returns, in a form that doesn't show how the input was chunked.

import delimited { BadMultipart, Header, MultipartReader, Part }
import system

pub data ReadPart { headers: List<Header> = [], body: List<u8> = [], is_ended: Bool = true }

pub type Ending = needs_input | message_end | cut_off | failed(BadMultipart)

pub data Outcome {
  preamble: List<u8> = [],
  parts: List<ReadPart> = [],
  ending: Ending = :message_end,
  unread: List<u8> = [],
}

// Takes out what's ready after each chunk. It checks the events' order, that they and what's unread
// add up to the input, and that the ending repeats.
pub fn read(take reader: MultipartReader, chunks: [[u8]], is_final: Bool) -> Outcome {
  var outcome = Outcome {}, pushed = copy reader.unread(), returned = List<u8>()
  for chunk in chunks {
    reader.push(chunk)
    pushed.extend(chunk)
    outcome.take_ready(edit reader, edit returned)
    expect returned + reader.unread() == pushed
  }

  if is_final { reader.finish() }
  outcome.take_ready(edit reader, edit returned)
  outcome.unread = reader.unread()
  expect returned + outcome.unread == pushed

  var again = copy outcome
  again.take_ready(edit reader, edit returned)
  expect again == outcome and reader.unread() == outcome.unread
  outcome
}

fn Outcome.take_ready(edit self, edit reader: MultipartReader, edit returned: List<u8>) {
  @ending = @take_events(edit reader, edit returned) catch problem { :failed(problem) }
}

fn Outcome.take_events(edit self, edit reader: MultipartReader, edit returned: List<u8>) -> Ending {
  loop {
    event = reader.next()
    is_in_preamble = returned.size == @preamble.size
    is_in_part = @parts.last() is some(last) and not last.is_ended
    returned.extend(event.bytes())
    match event {
      :preamble(piece) => {
        expect is_in_preamble and not piece.is_empty()
        @preamble.extend(piece)
      }
      :preamble_end(_) => expect is_in_preamble
      :headers(headers, _) => {
        expect not is_in_preamble and not is_in_part
        @parts.push(ReadPart { headers, is_ended: false })
      }
      :body(piece) => {
        expect is_in_part and not piece.is_empty()
        @parts[@parts.size - 1].body.extend(piece)
      }
      :part_end(_) => {
        expect is_in_part
        @parts[@parts.size - 1].is_ended = true
      }
      :message_end => return :message_end
      :cut_off => return :cut_off
      :needs_input => return :needs_input
    }
  }
}

// Expects a whole message to be read as just these parts.
pub fn expect_read_back(bytes: [u8], boundary: Str, parts: [Part], chunk_size: u8) {
  reader = MultipartReader(boundary, system.no_limit)
  expect read(reader, bytes.chunks(Int(chunk_size) + 1).list(), is_final: false)
    == Outcome { parts: parts.map(part => ReadPart { headers: part.headers, body: part.body }) }
}
