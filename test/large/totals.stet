// Takes what's ready out of either reader, and adds it up.

import delimited { Delimiters, MultipartReader, Reader }

// `sections` counts the sections or parts that ended. A preamble counts toward `body_bytes`.
pub data Totals { sections: Int = 0, body_bytes: Int = 0 }

pub fn reader_until(any_of: Delimiters) -> Reader {
  var reader = Reader()
  reader.expect_until(any_of)
  reader
}

// Pushes `times` copies of a chunk, and takes out what's ready after each.
pub fn pump<E>(
  take first: Reader,
  chunk: [u8],
  times: Int,
  drain: fn(edit Reader, edit Totals) fails E,
) -> Totals {
  var reader = first, totals = Totals {}
  for _ in 0..times {
    reader.push(chunk)
    drain(edit reader, edit totals)
  }

  reader.finish()
  drain(edit reader, edit totals)
  totals
}

pub fn take_pieces(edit reader: Reader, edit totals: Totals) {
  loop {
    match reader.next_piece() {
      :bytes(bytes) => totals.body_bytes += bytes.size
      :end(_) => totals.sections += 1
      :needs_input | :input_ended => return
    }
  }
}

pub fn take_wholes(edit reader: Reader, edit totals: Totals) {
  loop {
    match reader.next_whole() {
      :section(body, _) => {
        totals.body_bytes += body.size
        totals.sections += 1
      }
      :cut_off(body) => totals.body_bytes += body.size
      :needs_input | :input_ended => return
    }
  }
}

pub fn take_events(edit reader: MultipartReader, edit totals: Totals) {
  loop {
    match reader.next() {
      :preamble(piece) | :body(piece) => totals.body_bytes += piece.size
      :part_end(_) => totals.sections += 1
      :preamble_end(_) | :headers(_, _) => {}
      :message_end | :cut_off | :needs_input => return
    }
  }
}
