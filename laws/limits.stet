// The laws about how large a section may be.

part of proved

// With no `max_size`, no section is too long. `next_whole`'s own claims say what it returns.
pub fn next_whole_with_no_limit(edit reader: Reader) -> Whole {
  claim succeeds

  reader.next_whole()
}

// After a refusal there's always something to take, so a caller who skips never goes in circles.
// The result is none if nothing was refused.
pub fn next_piece_after_refusal(edit reader: Reader, max_size: Size) -> Piece? {
  claim if result is some(piece) { piece is :bytes(_) | :end(_) }

  _ = reader.next_whole(max_size) catch TooLong(_) { return reader.next_piece() }
  none
}

// Anything that a caller can do to a reader.
pub type Call = push(List<u8>) | finish | request(Request) | piece | whole(Size)

// A whole read, and what the caller had already been given of the same body.
pub data LateWhole { earlier: List<u8>, whole: Whole }

// Whatever calls came before it, a whole read never gives any of a body that's over its limit.
pub fn next_whole_after(calls: [Call], max_size: Size) -> LateWhole fails TooLong {
  claim if succeeds and result.whole is :section(rest, _) | :cut_off(rest) {
    result.earlier.size + rest.size <= max_size
  }

  var caller = Caller { reader: Reader(), body: [] }
  for call in calls { caller.make(call) }
  whole = caller.reader.next_whole(max_size)
  LateWhole { earlier: caller.body, whole }
}

// `body` is all that the reader has returned of the current section.
type Caller { reader: Reader, body: List<u8> }
  claim @reader.body_taken() == @body.size

fn Caller.make(edit self, call: Call) {
  match call {
    :push(chunk) => if not @reader.is_finished { @reader.push(chunk) }
    :finish => @reader.finish()
    :request(request) => {
      request.tell(edit @reader)
      @body.clear()
    }
    :piece => match @reader.next_piece() {
      :bytes(piece) => @body.extend(piece)
      :end(_) => @body.clear()
      :needs_input | :input_ended => {}
    }
    :whole(max_size) => {
      whole = @reader.next_whole(max_size) catch TooLong(_) { return }
      match whole {
        :cut_off(rest) => @body.extend(rest)
        :section(_, _) => @body.clear()
        :needs_input | :input_ended => {}
      }
    }
  }
}
