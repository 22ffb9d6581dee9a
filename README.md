# delimited
Splits a chunked byte stream into lines, counted bodies, and parts that end at delimiters of any length. You push chunks in and say what comes next. Large bodies pass through piece by piece, and only a tail that might begin a delimiter is held back. A matching writer picks a boundary that's in none of your parts. It also reads and writes MIME multipart messages, such as web uploads. The package does no input or output of its own.

Add it with `stet add DIR you/delimited`, where DIR is this folder.

```stet
import you/delimited { Delimiters, Reader }

fn main() {
  var reader = Reader()
  reader.expect_until(Delimiters(["--", "--end"]))
  for chunk in ["one-", "-two--e", "nd"] {
    reader.push(chunk)
    print_ready(edit reader)
  }

  reader.finish()  // This releases whatever was still held back.
  print_ready(edit reader)
}

// Prints "body one", "delimiter --", "body two" and "delimiter --end".
fn print_ready(edit reader: Reader) {
  loop {
    match reader.next_piece() {
      :bytes(piece) => Console.print("body {piece.utf8_lossy()}")
      :end(delimiter) => Console.print("delimiter {delimiter.utf8_lossy()}")
      :needs_input | :input_ended => return
    }
  }
}
```

demo/main.stet is a small protocol that switches among all three kinds of section, and refuses input that's cut short.

## Reading
A *section* is a body and the delimiter that ends it. A new reader expects lines, and it goes on expecting the same kind of section until you name another.

| Call | What it does |
|-|-|
| `push(chunk)` | Adds input. |
| `finish()` | Marks the end of the input. A `push` after it panics. |
| `expect_line()` | A line comes next. It ends at LF or CR LF. |
| `expect_count(n)` | Exactly n bytes come next. Their delimiter is empty. |
| `expect_until(delimiters)` | Everything up to one of the delimiters comes next. The earliest wins, and the longest wins a tie. |
| `next_piece()` | Returns `:bytes(piece)` for as much of the body as is certain, and then `:end(delimiter)`. |
| `next_whole(max_size)` | Waits for the section's end, and returns `:section(body, delimiter)`, or `:cut_off(body)` if the input ends first. It fails with `TooLong`, and releases nothing, once more than `max_size` bytes of the body have arrived, counting any pieces that you've taken. There's no limit unless you give one, so give one for untrusted input. |
| `unread()` | The bytes that were pushed and haven't been returned. |

Both `next_` calls return `:needs_input` when they want a `push` or a `finish`, and `:input_ended` when nothing is left and the current section has no end. Call an `expect_` once for a section, and not before each piece, since it starts a new section, where a count and `max_size` start afresh.

A count of zero ends on every call, so after its `:end`, say what comes next, or a loop like the one above never stops. A piece can end inside a UTF-8 character, so join the pieces before you decode them. Check a count from outside with `Size.of(n)`, since one that's negative or over 2^56 panics.

Build a `Delimiters` once and reuse it. It fails if a delimiter is empty. A match waits while an earlier or a longer one is still possible, so with `--` and `--end`, a `--` isn't reported until the next byte or `finish()`.

### Skipping a section that's too long
After `TooLong`, `next_piece` always has a piece or the section's end for you. Drop it, and read again. The rest of the section is refused too, until you've taken its `:end`. While there's nothing to take, `next_whole` returns `:needs_input` or `:input_ended` as usual.

```stet
import you/delimited { Reader, TooLong }

fn main() {
  var reader = Reader()
  for chunk in ["xxxxxxxxxxxx", "QUIT\nok\n"] {
    reader.push(chunk)
    print_short_lines(edit reader)
  }
}

// Prints "skipped a line" and "line ok".
fn print_short_lines(edit reader: Reader) {
  loop {
    whole = reader.next_whole(max_size: 10) catch TooLong(_) {
      if reader.next_piece() is :end(_) { Console.print("skipped a line") }
      continue
    }

    match whole {
      :section(line, _) => Console.print("line {line.utf8_lossy()}")
      :cut_off(_) => Console.print("the last line was cut off")
      :needs_input | :input_ended => return
    }
  }
}
```

Don't call an `expect_` until that `:end`, not even to name the same kind of section again. It would make the rest of the refused section a new one, and here `QUIT` would pass as a line.

## Writing
`choose_boundary(parts)` returns a short word of letters and digits, such as `Boundary0`, that's in none of the parts. `join(parts)` chooses one and writes it after each part, so `join(["a", "b"])` has the `boundary` `Boundary` and the `bytes` `aBoundarybBoundary`. Reading up to that boundary gives the parts back.

To start a boundary with your own word, give `choose_boundary`, `join` or `write_multipart` a prefix, as in `join(parts, Prefix("Acme"))`. `Prefix(word)` fails with `BadPrefix` unless the word is 1 to 40 characters, each an ASCII letter, a digit, `-` or `_`. Its case matters. The boundary is the prefix itself, unless that's in a part, and then it gets digits. `choose_boundary` and `join` also add digits if it would match across the end of a part. So with the prefix `----`, the part `one-` gets `----0`, since `one-----` would read back as `one`. Always use the boundary that's returned.

The same prefix and parts always get the same boundary. So a boundary is predictable, and is only safe for the parts that it was chosen for. If you write headers or anything else between boundaries, make them part of the parts.

## Reading multipart
```stet
import you/delimited { MultipartReader }

// The boundary comes from the Content-Type header, without its quotes.
fn main() {
  var reader = MultipartReader("B")
  for chunk in ["--B\r\nContent-Disposition: form-data; name=a\r\n\r\nhel", "lo\r\n--B--"] {
    reader.push(chunk)
    print_ready(edit reader)
  }

  reader.finish()
  print_ready(edit reader)
}

data CutOff {}
data HasPreamble {}

// Prints the header, "body hel", "body lo" and "end of part".
fn print_ready(edit reader: MultipartReader) {
  loop {
    match reader.next() {
      // An upload has no preamble, so this could be a part whose boundary line was spoiled.
      :preamble(_) => fail HasPreamble {}
      :preamble_end(_) => {}
      :headers(headers, _) =>
        for header in headers { Console.print("{header.name}: {header.value.utf8_lossy()}") }
      :body(piece) => Console.print("body {piece.utf8_lossy()}")
      :part_end(_) => Console.print("end of part")
      :needs_input | :message_end => return
      :cut_off => fail CutOff {}
    }
  }
}
```

`MultipartReader(boundary, max_headers_size)` fails with `BadBoundary` unless the boundary is 1 to 70 printable ASCII characters, the last not a space. Its `push`, `finish` and `unread` are like a `Reader`'s. `next()` returns these events, and an event's `bytes()` are the input that it stands for.

| Event | What it means |
|-|-|
| `:preamble(piece)` | Some of what comes before the first boundary line. |
| `:preamble_end(line)` | The first boundary line, whether or not there was a preamble. |
| `:headers(headers, bytes)` | A part's headers, in order, with their case and repeats. Continued lines are joined and values are trimmed, but nothing is decoded. |
| `:body(piece)` | As much of the part's body as is certain. |
| `:part_end(line)` | The part is complete, and this is the boundary line after it. |
| `:message_end` | The last line was the closing one. What follows it is in `unread()`, and `start_next_message` goes on to it. |
| `:cut_off` | The input ended with no closing line. The open part gets no end, and unfinished headers stay unread. |
| `:needs_input` | Call `push` or `finish`. |

A boundary line is CR LF, `--`, the boundary, another `--` on the closing line, up to 64 spaces or tabs, and CR LF. The message's first needs no CR LF before it, and the input's end can replace the closing line's last one. Anything else is content.

**A boundary line that's nearly right is content too, so parts or messages can merge with no failure.**
- After a stray LF or a byte order mark, the first boundary line and the whole first part are preamble. If you throw the preamble away, that part goes missing. So when you read an upload, fail on `:preamble`, as the example does. That doesn't suit mail, which often has a real preamble.
- If a later boundary line has only an LF before it, the next part becomes more of the one before.
- If another message follows a closing line with no CR LF between them, that line is content, and the two messages become one.

Refusing a preamble only catches the first of these.

`next()` fails with a `BadMultipart`, and then goes on failing the same way:
- `:too_much_padding`, at a boundary line's 65th space or tab.
- `:headers_too_long(limit)`, as soon as a part's headers and their empty line are certain to take more than `max_headers_size` bytes. That's 16,384 unless you give it.
- `:bad_header`, if the complete headers have a lone CR or LF, or a line that isn't a name, a colon and a value. A name is printable ASCII with no spaces.

After a failure or `:message_end`, all that you push piles up in `unread()`, so stop pushing, unless you go on to another message. The number of parts and the size of a body are yours to limit.

### Several messages in a row
Keep the same reader, and call `start_next_message(boundary)` after each message. The reader then acts as a new one would, given the unread bytes, the same `max_headers_size`, and a `finish()` if it has had one. Don't push `unread()` into a new reader instead. That copies all the bytes that are waiting, so with many messages in a chunk, the time grows with the square of the chunk.

```stet
import you/delimited { MultipartReader }

fn main() {
  var reader = MultipartReader("B")
  for chunk in ["--B\r\n\r\none\r\n--B--\r\n--B\r\n", "\r\ntwo\r\n--B--\r\n"] {
    reader.push(chunk)
    print_bodies(edit reader)
  }

  reader.finish()
  print_bodies(edit reader)
}

data CutOff {}
data HasPreamble {}

// Prints "body one" and "body two".
fn print_bodies(edit reader: MultipartReader) {
  loop {
    match reader.next() {
      :preamble(_) => fail HasPreamble {}
      :preamble_end(_) | :headers(_, _) | :part_end(_) => {}
      :body(piece) => Console.print("body {piece.utf8_lossy()}")
      :message_end => {
        // Wait until another message has begun, or a clean end would be reported as cut off.
        if reader.unread().is_empty() { return }
        reader.start_next_message("B")
      }
      :needs_input => return
      :cut_off => fail CutOff {}
    }
  }
}
```

`start_next_message` fails with `BadBoundary` as `MultipartReader` does. Otherwise it fails with `MessageNotEnded` until `next()` has returned the closing line, in a `:part_end` or a `:preamble_end`. A refusal changes nothing.

## Writing multipart
```stet
import you/delimited { Header, Part, Prefix, write_multipart }

fn main() {
  field = Header { name: "Content-Disposition", value: "form-data; name=greeting" }
  message = write_multipart([Part { headers: [field], body: "hello" }], Prefix("----Form"))

  // Send these as the request's Content-Type and its body. Here the boundary is ----Form.
  Console.print("multipart/form-data; boundary={message.boundary}")
  Console.print(message.bytes.utf8_lossy())
}
```

`write_multipart(parts)` picks a boundary that's in none of the parts' headers or bodies. The prefix is optional, and is `Boundary` if you leave it out. The call fails with `UnwritableHeader` if a header wouldn't read back the same: one with a bad name, a CR or LF in its value, or a space or tab at either end of its value. It doesn't limit the headers' size, and it doesn't quote or encode anything, such as a file's name.

For a file that's too large for memory, give a `MultipartWriter` the boundary, and send what each step returns.

```stet
import uuid
import you/delimited { Header, MultipartWriter }

fn main() {
  // Nobody can guess a random boundary, so no file is refused for holding it.
  boundary = "{uuid.v4(Random.bytes(16))}"
  var writer = MultipartWriter(boundary)
  field = Header { name: "Content-Disposition", value: `form-data; name=file; filename="a.txt"` }
  send(writer.start_part([field]))
  for piece in ["hel", "lo"] { send(writer.write_body(piece)) }
  send(writer.close())
}

// A real program would write these to a socket or a file.
fn send(bytes: [u8]) { Console.print(bytes.utf8_lossy()) }
```

Its boundary and headers follow the same rules. A step also fails with `OutOfOrder` if it's a body piece before any part, or comes after `close`, and with `BoundaryInPart` if it would put `--` and the boundary inside a part, even across pieces. A refusal leaves the writer as it was.

## Speed
Time is linear in the input for each delimiter, whatever the delimiter's length and however the input is chunked. Each delimiter is sought separately, which suits a handful and not thousands. If you take out what's ready after each push, `next_piece` needs memory for about the largest chunk and the longest delimiter.

One exception to linear time is a switch to another kind of section, or to other delimiters, which starts a new search. That's usually cheap, but two things can make it slow:
- Each switch can cost as much as the longest delimiter. If a peer chooses one of several delimiters, limit its length.
- If you switch away from a section that `next_whole` was waiting on, all that it had looked at is searched again. A `max_size` limits that.

The other exception is naming a `Delimiters` that was built apart from the one in force. Even if the two are equal, that may cost their length, as a switch does, so two equal sets that are named by turns cost it each time. Naming the same one again, or a copy of it, doesn't.

On one core, test/large.stet passed counted bodies at 24 GB/s, parts with two MIME delimiters at 6 GB/s or more, and 40-byte lines at 1 GB/s. A hostile input, where every byte is a section, ran at 15 MB/s.

Reading multipart takes linear time, whatever the message, and however many follow it by `start_next_message`. If you take out what's ready after each push, it needs memory for about the largest chunk and one part's headers. Writing a binary body straight into a reader ran at 3 GB/s, and the slowest hostile message, pushed a byte at a time, at 35 MB/s.

## What's proved
Of each call (delimited.stet and writer.stet):
- The pieces and delimiters returned, followed by `unread()`, are exactly the bytes that were pushed.
- `next_piece` releases every byte that's certain to be body. When it asks for input, it's holding nothing, or else a tail that more bytes could turn into a delimiter.
- `next_whole` fails exactly when more than `max_size` bytes are certain to be body, counting those already released, and there's a piece or an end to take. It then releases nothing. With no `max_size`, it never fails.
- That counting starts afresh when a section ends and at each `expect_` call, and at no other time.
- Released bytes don't pile up. After a `push`, the reader keeps at most that chunk and twice the bytes that were unread, and no other call adds to them.
- A search never loses its place in the input, unless you switch to something else. Calling `expect_line` or `expect_until` again for the same delimiters, in any order, leaves the search as it was.
- A search doesn't look far ahead. `next_whole` looks at most a delimiter's length past the first unread byte that's over `max_size`. A call that returns n bytes looks at most 2n + 256 bytes ahead, plus a delimiter's length.
- A chosen boundary is in none of the parts. Written after a part, it has no match that starts inside that part, even across its end. `join` writes each part and then the boundary that `choose_boundary` gives.
- A prefix is accepted exactly when it's 1 to 40 ASCII letters, digits, `-` or `_`.
- A chosen boundary is the prefix followed by nothing but digits. It gets digits only if the prefix is in a part, or would match across the end of one.
- `next_piece`, `next_whole`, `Delimiters` and `choose_boundary` always come to an end. No index is ever out of range, and no arithmetic overflows.

Of many calls together (proved.stet and laws/):
- Any mix of lines, counted bodies and delimited parts is split in the one right way, however the input is chunked, and whether each section is read whole or in pieces. A section starts just where the last one ended. It has exactly its count of bytes, or ends at the earliest delimiter and the longest one there, or is reported as cut off by the end of the input.
- A section that's read whole is refused exactly when its body is longer than `max_size`, and can then be read in pieces.
- Whatever calls came before it, a whole read never gives any of a body that's over its `max_size`, counting all that was returned since the section started. After a refusal, `next_piece` returns a piece or the end.
- A `Reader` that reads up to the boundary gives back exactly the parts that `join` wrote, with any prefix and in any chunks.

Of multipart (multipart_reader.stet and multipart_writer.stet):
- The events' bytes, followed by `unread()`, are exactly the bytes that were pushed. A failure releases nothing, and repeats.
- Each event and failure is the right one for the whole input, whatever is pushed later, so chunking can't change where the preamble, headers, bodies or message end, or which failure comes. Headers are parsed from the right bytes. The names and values that come out, and which headers fail as `:bad_header`, are only tested.
- When `next` asks for input, it's holding back fewer than 142 bytes, or fewer than `max_headers_size` + 142 if it's in a part's headers. Returned bytes don't pile up, just as in a `Reader`.
- `next` always comes to an end, and never asks for input after `finish()`.
- `start_next_message` is refused exactly when its boundary is bad or the closing line hasn't been returned, and a refusal changes nothing. Otherwise the reader is at the start of a message with that boundary, with the same unread bytes, limit and `finish()`.
- A boundary that you give is accepted exactly when it's 1 to 70 printable ASCII characters, the last not a space.
- Both writers return exactly the format: for each part its boundary line, headers, an empty line, the body and CR LF, and then the closing line.
- `write_multipart` fails exactly when a header has a bad name, a CR or LF, or a space or tab at an end of its value.
- Its boundary is the prefix followed by nothing but digits, and is in no part's headers or body. It gets digits only if the prefix is in a part's headers or body.
- A `MultipartWriter` refuses a step exactly when it's out of order, has a header that `write_multipart` would refuse, or would put `--` and the boundary inside a part, across any pieces. A refusal changes nothing.

Where the proofs stop:
- The rules about how a whole input is split, refused or read back are proved for a caller who pushes only when the reader asks, and switches only when a section has ended. If you push sooner, or abandon a section, the rules about each call still hold, and a whole read still gives none of a body that's over its limit.
- Speed isn't proved. The proofs say how far a search has got, and not how many bytes it read to get there.
- Memory is counted as bytes of input, which leaves out a list's spare room and the delimiters' tables.

A `push` after `finish()`, and a count or `max_size` that isn't a `Size`, are checked at run time, and panic. `stet add` has no unproved guard or loop to warn of, which test/add.sh checks.

## What's only tested
- That searched bytes aren't read again. A test plants a delimiter among them, and expects it to go unnoticed.
- That time is linear, and that real memory stays small. test/large.stet stops and names a hostile input that takes 20 seconds, or a stream of 512 MB that takes 2 MB of memory.
- That a small piece, and a reader that has gone on to small chunks, don't keep the room that a large chunk needed.
- That switching after each field or each refusal in a large chunk stays fast, as do naming the same `Delimiters` again and the writer. test/naming_in_js_and_wasm.sh also times naming it again in JavaScript and Wasm builds.
- Which digits a boundary gets. That's compared with a plain version, wherever the plain version's boundary wouldn't match across the end of a part.
- That a boundary is short, and that one with no prefix given is still safe with MIME's `\r\n--` before it.
- That a multipart message which was written reads back the same, and that `write_multipart`'s boundary is one that a reader accepts.
- How headers are parsed, and which failure a writer names when it refuses.
- That multipart events and failures come as soon as they're certain.
- That what `start_next_message` costs doesn't depend on how much input is waiting.
- That reading multipart takes linear time and little real memory. test/large.stet tries hostile messages and many messages in one chunk, and passes 512 MB from a writer to a reader in 2 MB.

The reader is also compared with a plain version, on random mixes of sections and chunks, with a caller who pushes ahead or abandons sections, call by call with any limits, and on every short input for every pair of short delimiters. The multipart reader and `MultipartWriter` are compared with plain versions too, on random messages, runs of messages, chunks and steps.
