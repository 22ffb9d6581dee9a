# delimited
This Stet package splits a stream of bytes that arrives in chunks, as it does from a socket or a file. It's for protocols that mix lines of text with raw bodies. You push chunks in, and say whether a line, an exact count of bytes, or everything up to a delimiter comes next. Large bodies pass through piece by piece, and only a tail that might begin a delimiter is held back.

A matching writer picks a boundary that's in none of your parts. The package also reads and writes MIME multipart messages, such as web uploads. It does no input or output of its own.

It's proved that no byte is lost, and that chunking doesn't change how the input is split. Speed and real memory use are only tested. The last section says just how far the proofs go.

## Getting started
Make a program and add the package to it, where DIR is the full path of this folder.

```sh
stet new app tool empty
cd app
stet add DIR you/delimited
```

Put this in src/main.stet. It splits three chunks at `--` or `--end`. Each of the later examples is a whole program too.

```stet
import you/delimited { Delimiters, Reader }

fn main() {
  var reader = Reader()
  reader.expect_until(Delimiters(["--", "--end"]))
  for chunk in ["one-", "-two--e", "nd"] {
    reader.push(chunk)
    print_ready(edit reader)
  }

  reader.finish()  // This releases whatever was still held back.
  print_ready(edit reader)
}

fn print_ready(edit reader: Reader) {
  loop {
    match reader.next_piece() {
      :bytes(piece) => Console.print("body {piece.utf8_lossy()}")
      :end(delimiter) => Console.print("delimiter {delimiter.utf8_lossy()}")
      :needs_input | :input_ended => return
    }
  }
}
```

Then `stet run` prints this.

```text
body one
delimiter --
body two
delimiter --end
```

**This example doesn't notice input that's cut short.** Given only `one--tw`, it prints `body tw` and stops with no warning. [Noticing input that's cut short](#noticing-input-thats-cut-short) shows what to add.

For a fuller example, run `stet run demo/main.stet` in this folder. It's a small protocol that switches among lines, counted bodies and delimited parts, and refuses input that's cut short.

## Reading
A *section* is a body and the delimiter that ends it. A new reader expects lines, and it goes on expecting the same kind of section until you name another.

| Call | What it does |
|-|-|
| `push(chunk)` | This adds a chunk to the input. |
| `finish()` | This marks the end of the input. A `push` after it panics. |
| `expect_line()` | A line comes next. It ends at LF or CR LF. |
| `expect_count(n)` | Exactly n bytes come next. Their delimiter is empty. |
| `expect_until(delimiters)` | Everything up to one of the delimiters comes next. The earliest wins, and the longest wins a tie. |
| `next_piece()` | This returns `:bytes(piece)` for as much of the body as is certain, and then `:end(delimiter)`. |
| `next_whole(max_size)` | This waits for the section's end, and returns `:section(body, delimiter)`, or `:cut_off(body)` if the input ends first. It fails with `TooLong`, and releases nothing, once more than `max_size` bytes of the body have arrived, counting any pieces that you've taken. There's no limit unless you give one, so give one for untrusted input. |
| `unread()` | This returns the bytes that were pushed and haven't been returned. |

Both `next_` calls return `:needs_input` when they want a `push` or a `finish`, and `:input_ended` when nothing is left and the current section has no end. Call an `expect_` once for a section, and not before each piece, since it starts a new section, where a count and `max_size` start afresh.

A count of zero ends on every call, so after its `:end`, say what comes next, or a loop like the one above never stops. A piece can end inside a UTF-8 character, so join the pieces before you decode them. Check a count from outside with `Size.of(n)`, since one that's negative or over 2^56 panics.

Build a `Delimiters` once and reuse it. It fails if a delimiter is empty. A match waits while an earlier or a longer one is still possible, so with `--` and `--end`, a `--` isn't reported until the next byte or `finish()`.

### Noticing input that's cut short
`:input_ended` only says that nothing is left, so you get it both at a clean end and in the middle of a section. The reader releases what it was holding back, and never gives an unfinished section an `:end`. You can tell the difference in these ways:
- If you've taken a piece since the last section ended, `:input_ended` means that the input was cut short.
- If you read sections whole, `:cut_off` says so, but only if it has some bytes to give you.
- If your protocol says that a section has to come, treat `:input_ended` as cut short until that section has ended. After `expect_count(5)`, a body of which no byte came is just `:input_ended`, even from `next_whole`.

```stet
import you/delimited { Delimiters, Reader }

// Prints "the input was cut short". With "one--two--", it prints "the input ended cleanly".
fn main() {
  var reader = Reader(), is_in_section = false
  reader.expect_until(Delimiters(["--", "--end"]))
  reader.push("one--tw")
  loop {
    match reader.next_piece() {
      :bytes(_) => is_in_section = true
      :end(_) => is_in_section = false
      :needs_input => reader.finish()  // A real program would push any further chunk here.
      :input_ended => break
    }
  }

  Console.print(if is_in_section { "the input was cut short" } else { "the input ended cleanly" })
}
```

Input that's cut exactly between two sections still looks clean. Only your protocol can catch that, for instance by requiring that the last delimiter is `--end`.

### Skipping a section that's too long
After `TooLong`, `next_piece` always has a piece or the section's end for you. Drop it, and read again. The rest of the section is refused too, until you've taken its `:end`. While there's nothing to take, `next_whole` returns `:needs_input` or `:input_ended` as usual.

```stet
import you/delimited { Reader, TooLong }

fn main() {
  var reader = Reader()
  for chunk in ["xxxxxxxxxxxx", "QUIT\nok\n"] {
    reader.push(chunk)
    print_short_lines(edit reader)
  }
}

// Prints "skipped a line" and "line ok".
fn print_short_lines(edit reader: Reader) {
  loop {
    whole = reader.next_whole(max_size: 10) catch TooLong(_) {
      if reader.next_piece() is :end(_) { Console.print("skipped a line") }
      continue
    }

    match whole {
      :section(line, _) => Console.print("line {line.utf8_lossy()}")
      :cut_off(_) => Console.print("the last line was cut off")
      :needs_input | :input_ended => return
    }
  }
}
```

Don't call an `expect_` until that `:end`, not even to name the same kind of section again. It would make the rest of the refused section a new one, and here `QUIT` would pass as a line.

## Writing
`choose_boundary(parts)` returns a short word of letters and digits, such as `Boundary0`, that's in none of the parts. `join(parts)` chooses one and writes it after each part, so `join(["a", "b"])` has the `boundary` `Boundary` and the `bytes` `aBoundarybBoundary`. Reading up to that boundary gives the parts back.

To start a boundary with your own word, give `choose_boundary`, `join` or `write_multipart` a prefix, as in `join(parts, Prefix("Acme"))`. `Prefix(word)` fails with `BadPrefix` unless the word is 1 to 40 characters, each an ASCII letter, a digit, `-` or `_`. Its case matters. The boundary is the prefix itself, unless that's in a part, and then it gets digits. `choose_boundary` and `join` also add digits if it would match across the end of a part. So with the prefix `----`, the part `one-` gets `----0`, since `one-----` would read back as `one`. Always use the boundary that's returned.

The same prefix and parts always get the same boundary. So a boundary is predictable, and is only safe for the parts that it was chosen for. If you write headers or anything else between boundaries, make them part of the parts.

## Reading multipart
A `MultipartReader` takes chunks in the same way, and returns each part's headers and then its body in pieces.

```stet
import you/delimited { MultipartReader }

// The boundary comes from the Content-Type header, without its quotes.
fn main() {
  var reader = MultipartReader("B")
  for chunk in ["--B\r\nContent-Disposition: form-data; name=a\r\n\r\nhel", "lo\r\n--B--"] {
    reader.push(chunk)
    print_ready(edit reader)
  }

  reader.finish()
  print_ready(edit reader)
}

data CutOff {}
data HasPreamble {}

// Prints the header, "body hel", "body lo" and "end of part".
fn print_ready(edit reader: MultipartReader) {
  loop {
    match reader.next() {
      // An upload has no preamble, so this could be a part whose boundary line was spoiled.
      :preamble(_) => fail HasPreamble {}
      :preamble_end(_) => {}
      :headers(headers, _) =>
        for header in headers { Console.print("{header.name}: {header.value.utf8_lossy()}") }
      :body(piece) => Console.print("body {piece.utf8_lossy()}")
      :part_end(_) => Console.print("end of part")
      :needs_input | :message_end => return
      :cut_off => fail CutOff {}
    }
  }
}
```

`MultipartReader(boundary, max_headers_size)` fails with `BadBoundary` unless the boundary is 1 to 70 printable ASCII characters, the last not a space. Its `push`, `finish` and `unread` are like a `Reader`'s. `next()` returns these events, and an event's `bytes()` are the input that it stands for.

| Event | What it means |
|-|-|
| `:preamble(piece)` | This is some of what comes before the first boundary line. |
| `:preamble_end(line)` | This is the first boundary line, whether or not there was a preamble. |
| `:headers(headers, bytes)` | These are a part's headers, in order, with their case and repeats. Continued lines are joined and values are trimmed, but nothing is decoded. |
| `:body(piece)` | This is as much of the part's body as is certain. |
| `:part_end(line)` | The part is complete, and this is the boundary line after it. |
| `:message_end` | The last line was the closing one. What follows it is in `unread()`, and `start_next_message` goes on to it. |
| `:cut_off` | The input ended with no closing line. The open part gets no end, and unfinished headers stay unread. |
| `:needs_input` | Call `push` or `finish`. |

A boundary line is CR LF, `--`, the boundary, another `--` on the closing line, up to 64 spaces or tabs, and CR LF. The message's first needs no CR LF before it, and the input's end can replace the closing line's last one. Anything else is content.

**A boundary line that's nearly right is content too, so parts or messages can merge with no failure.**
- After a stray LF or a byte order mark, the first boundary line and the whole first part are preamble. If you throw the preamble away, that part goes missing. So when you read an upload, fail on `:preamble`, as the example does. That doesn't suit mail, which often has a real preamble.
- If a later boundary line has only an LF before it, the next part becomes more of the one before.
- If another message follows a closing line with no CR LF between them, that line is content, and the two messages become one.

Refusing a preamble only catches the first of these.

`next()` fails with a `BadMultipart`, and then goes on failing the same way:
- `:too_much_padding` comes at a boundary line's 65th space or tab.
- `:headers_too_long(limit)` comes as soon as a part's headers and their empty line are certain to take more than `max_headers_size` bytes. That's 16,384 unless you give it. Short headers take about 30 times their size in memory, so raise it with care.
- `:bad_header` comes if the complete headers have a lone CR or LF, or a line that isn't a name, a colon and a value. A name is printable ASCII with no spaces.

After a failure or `:message_end`, all that you push piles up in `unread()`, so stop pushing, unless you go on to another message. The number of parts and the size of a body are yours to limit.

### Several messages in a row
Keep the same reader, and call `start_next_message(boundary)` after each message. The reader then acts as a new one would, given the unread bytes, the same `max_headers_size`, and a `finish()` if it has had one. Don't push `unread()` into a new reader instead, which is one of the [exceptions to linear time](#exceptions-to-linear-time).

```stet
import you/delimited { MultipartReader }

fn main() {
  var reader = MultipartReader("B")
  for chunk in ["--B\r\n\r\none\r\n--B--\r\n--B\r\n", "\r\ntwo\r\n--B--\r\n"] {
    reader.push(chunk)
    print_bodies(edit reader)
  }

  reader.finish()
  print_bodies(edit reader)
}

data CutOff {}
data HasPreamble {}

// Prints "body one" and "body two".
fn print_bodies(edit reader: MultipartReader) {
  loop {
    match reader.next() {
      :preamble(_) => fail HasPreamble {}
      :preamble_end(_) | :headers(_, _) | :part_end(_) => {}
      :body(piece) => Console.print("body {piece.utf8_lossy()}")
      :message_end => {
        // Wait until another message has begun, or a clean end would be reported as cut off.
        if reader.unread().is_empty() { return }
        reader.start_next_message("B")
      }
      :needs_input => return
      :cut_off => fail CutOff {}
    }
  }
}
```

`start_next_message` fails with `BadBoundary` as `MultipartReader` does. Otherwise it fails with `MessageNotEnded` until `next()` has returned the closing line, in a `:part_end` or a `:preamble_end`. A refusal changes nothing.

## Writing multipart
If the parts fit in memory, `write_multipart` writes the whole message at once.

```stet
import you/delimited { Header, Part, Prefix, write_multipart }

fn main() {
  field = Header { name: "Content-Disposition", value: "form-data; name=greeting" }
  message = write_multipart([Part { headers: [field], body: "hello" }], Prefix("----Form"))

  // Send these as the request's Content-Type and its body. Here the boundary is ----Form.
  Console.print("multipart/form-data; boundary={message.boundary}")
  Console.print(message.bytes.utf8_lossy())
}
```

`write_multipart(parts)` picks a boundary that's in none of the parts' headers or bodies. The prefix is optional, and is `Boundary` if you leave it out. The call fails with `UnwritableHeader` if a header wouldn't read back the same: one with a bad name, a CR or LF in its value, or a space or tab at either end of its value. It doesn't limit the headers' size, and it doesn't quote or encode anything, such as a file's name.

For a file that's too large for memory, give a `MultipartWriter` the boundary, and send what each step returns.

```stet
import uuid
import you/delimited { Header, MultipartWriter }

fn main() {
  // Nobody can guess a random boundary, so no file is refused for holding it.
  boundary = "{uuid.v4(Random.bytes(16))}"
  var writer = MultipartWriter(boundary)
  field = Header { name: "Content-Disposition", value: `form-data; name=file; filename="a.txt"` }
  send(writer.start_part([field]))
  for piece in ["hel", "lo"] { send(writer.write_body(piece)) }
  send(writer.close())
}

// A real program would write these to a socket or a file.
fn send(bytes: [u8]) { Console.print(bytes.utf8_lossy()) }
```

Its boundary and headers follow the same rules. A step also fails with `OutOfOrder` if it's a body piece before any part, or comes after `close`, and with `BoundaryInPart` if it would put `--` and the boundary inside a part, even across pieces. A refusal leaves the writer as it was.

## Speed and memory
A `Reader` takes time that's linear in the input for each delimiter, whatever the delimiter's length and however the input is chunked. Each delimiter is sought separately, which suits a handful and not thousands. Reading multipart takes linear time, whatever the message, and however many follow it by `start_next_message`.

On one core, test/large.stet passed counted bodies at 24 GB/s, parts with two MIME delimiters at 6 GB/s or more, and 40-byte lines at 1 GB/s. A hostile input, where every byte is a section, ran at 15 MB/s. Writing a binary multipart body straight into a reader ran at 3 GB/s, and the slowest hostile message, pushed a byte at a time, at 35 MB/s.

### Exceptions to linear time
A switch to another kind of section, or to other delimiters, starts a new search. That's usually cheap, but it's behind the first two of these four exceptions.
- Each switch can cost as much as the longest delimiter. If a peer chooses one of several delimiters, limit its length.
- If you switch away from a section that `next_whole` was waiting on, all that it had looked at is searched again. Doing that again and again takes time that grows with the square of the chunk, unless you give a `max_size`.
- Naming a `Delimiters` that was built apart from the one in force may cost their length, even if the two are equal. So two equal sets that are named by turns cost it each time. Naming the same one again, or a copy of it, doesn't.
- Pushing `unread()` into a new reader copies all the bytes that are waiting. If you do that after each of many messages in a chunk, the time grows with the square of the chunk. Use `start_next_message` instead.

### Memory
If you take out what's ready after each push, `next_piece` needs memory for about the largest chunk and the longest delimiter. `next_whole` has to hold the whole body too.

A `MultipartReader` that's used in the same way needs memory for about the largest chunk and one part's headers. Short headers take about 30 times their size. That's under 1 MB for a part at the default `max_headers_size`, but with a raised limit, 10 MB of them took 327 MB.

## What's proved, and what's only tested
In short, these things are proved:
- Neither reader loses, repeats or reorders a byte, and chunking doesn't change where anything ends.
- A section has exactly its count of bytes, or ends at the earliest delimiter and the longest one there.
- A whole read never gives you any of a body that's over your limit.
- A chosen boundary is in none of your parts, and what `join` wrote reads back the same.
- The multipart writers return exactly the format.

For a `Reader`, the proofs about chunking and reading back assume that you push only when it asks, and switch only when a section has ended. Other ways of calling it are tested against a plain version.

Speed and real memory use are only tested. So are the parsing of headers, and that a multipart message which was written reads back the same. `stet prove --thorough` checks the proofs, and `stet test --thorough --scripts` runs the tests. The rest of this section says just how far each goes.

### Reading sections
After any call, the pieces and delimiters returned, followed by `unread()`, are proved to be exactly the bytes that were pushed. `next_piece` releases every byte that's certain to be body. When it asks for input, it's holding nothing, or else a tail that more bytes could turn into a delimiter.

Any mix of lines, counted bodies and delimited parts is proved to be split in the one right way, however the input is chunked, and whether each section is read whole or in pieces. Each section starts just where the last one ended, and one that has no end is reported as such. A section that's read whole is refused exactly when its body is longer than `max_size`, and can then be read in pieces. These proofs about a whole input are for a caller who pushes only when the reader asks, and switches only when a section has ended. For other callers, those rules are only tested.

The limit on a whole read is proved for any caller. `next_whole` fails exactly when more than `max_size` bytes are certain to be body, counting those already taken, and there's a piece or an end to take. It then releases nothing, and `next_piece` returns that piece or end. The counting starts afresh when a section ends and at each `expect_` call, and at no other time. With no `max_size`, it never fails.

### Choosing a boundary
A prefix is proved to be accepted exactly when it's 1 to 40 ASCII letters, digits, `-` or `_`. A chosen boundary is the prefix followed by nothing but digits, and gets those only if the prefix is in a part, or would match across the end of one. Written after a part, the boundary has no match that starts inside that part. `join` writes each part and then the boundary that `choose_boundary` gives. A `Reader` that reads up to it gives back exactly the parts, with any prefix and in any chunks, for the same kind of caller as above.

It's only tested which digits a boundary gets, that it's short, and that one with no prefix given is still safe with MIME's `\r\n--` before it.

### Multipart
The events' bytes, followed by `unread()`, are proved to be exactly the bytes that were pushed. Each event and failure is the right one for the whole input, whatever is pushed later, and headers are parsed from the right bytes. A failure releases nothing, and repeats. `next` never asks for input after `finish()`.

A boundary that you give is proved to be accepted exactly when it's 1 to 70 printable ASCII characters, the last not a space. `start_next_message` is refused exactly when its boundary is bad or the closing line hasn't been returned, and a refusal changes nothing. Otherwise the reader is at the start of a message with that boundary, with the same unread bytes, limit and `finish()`.

Both writers are proved to return each part's boundary line, headers, empty line, body and CR LF, and then the closing line. `write_multipart` fails exactly when a header has a bad name, a CR or LF, or a space or tab at an end of its value. Its boundary is in no part's headers or body, and is the prefix followed by nothing but digits, which it gets only if the prefix is in one of those. A `MultipartWriter` refuses a step exactly when it's out of order, has such a header, or would put `--` and the boundary inside a part, across any pieces. A refusal changes nothing.

It's only tested which names and values come out of the headers, which headers fail as `:bad_header`, and that events and failures come as soon as they're certain. The same goes for which failure a writer names, that `write_multipart`'s boundary is one that a reader accepts, and that a written message reads back the same.

### Time, memory and panics
The proofs say how far a search has got, and not how many bytes it read to get there. A `Reader`'s search never loses its place unless you switch, and calling `expect_line` or `expect_until` again for the same delimiters, in any order, leaves it as it was. `next_whole` looks at most a delimiter's length past the first unread byte that's over `max_size`. A call that returns n bytes looks at most 2n + 256 bytes ahead, plus a delimiter's length, unless it's a whole read that has to wait or is refused.

The proofs count memory as bytes of input, which leaves out a list's spare room, the delimiters' tables and the parsed headers. After a `push`, either reader keeps at most that chunk and twice the bytes that were unread, and no other call adds to them. When a `MultipartReader` asks for input, it's holding back fewer than 142 bytes, or fewer than `max_headers_size` + 142 if it's in a part's headers.

`next_piece`, `next_whole`, `next`, `Delimiters` and `choose_boundary` are proved to come to an end. No index is ever out of range, and no arithmetic overflows. A `push` after `finish()`, and a count or `max_size` that isn't a `Size`, are checked at run time, and panic. `stet add` has no unproved guard or loop to warn of, which test/add.sh checks.

That time is linear and real memory stays small is only tested. test/large.stet stops and names a hostile input that takes 20 seconds, or a stream of 512 MB that takes 2 MB of memory. It covers both readers, the writers, switching after each field or refusal, naming the same `Delimiters` again, and going on to the next message with much input waiting. It also checks that a small piece, and a reader that has gone on to small chunks, don't keep the room that a large chunk needed. test/naming_in_js_and_wasm.sh times naming a set again in JavaScript and Wasm builds. Another test plants a delimiter among bytes that were searched, and expects it to go unnoticed.

### The plain versions
The tests also compare the package with slow, plain versions that share no code with it. A `Reader` is compared on random mixes of sections and chunks, on every short input for every pair of short delimiters, and call by call with any limits, for a caller who pushes ahead or abandons sections. The multipart reader and `MultipartWriter` are compared on random messages, runs of messages, chunks and steps. A boundary's digits are compared wherever the plain version's boundary wouldn't match across the end of a part.
