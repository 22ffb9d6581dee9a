# Reviews

## 2027-01-07, of 5261e50
**No bug found.**

### What I tried
All of it was from programs that added the package with `stet add`, and are not committed.
- The reader, against a Python model written for this review, on 12,000 random sessions: ties, delimiters of up to 301 bytes, sections of around 256 and 512 bytes, switches in mid-section, `max_size` at each edge, counts of 0 and 2^56, and a reader fed its own `unread()`.
- The multipart reader, against a model written from its ticket, on 120,000 messages in random chunks: boundaries such as `-`, `A:` and 70 dashes, padding around 64, tiny header limits, odd bytes in headers, and messages cut short.
- All the writers, on 30,000 sets of parts and steps, with prefixes that overlap themselves, and each single byte as a prefix. The digits were those that NOTES.md gives, and Python's `email` read back the same bodies.
- Time, as the input doubled twice: a large backlog, tiny pushes, 1,000 delimiters that nearly tie, 64 MB that's all prefix, 2 million headers, and messages nested 1,000 deep. All were fast.
- README.md's four examples, and seven callers that were written for the version before prefixes.

### For the owner to decide
Each of these is documented, or follows from what was asked for, but could hurt a user. The worst come first.
1. **Should there be a cheap way on to the next message?** README.md says to push `unread()` into another reader, which copies all that's waiting, so the time grows with the square of the chunk. In one chunk, 20,000 messages of 100 bytes took 2 s, and 80,000 (8 MB) took 35 s. The same 8 MB in chunks of 64 KB took 0.1 s. README.md doesn't warn of it.
2. **Should a nearly right boundary line lose a part with no warning?** With the boundary `B`, `\n--B\r\nA: 1\r\n\r\none\r\n--B\r\nA: 2\r\n\r\ntwo\r\n--B--\r\n` ends normally with only the part `two`. The first part is preamble, which README.md's example throws away. A UTF-8 byte order mark in place of the first `\n` does the same. Between parts, `one\n--B\r\n` makes the next part more of the body. That's the format as specified.
3. **Should the package quote a file's name?** It doesn't, so the name `a.txt"; name="admin`, put between quotes in a header, is written as `filename="a.txt"; name="admin"`. Each caller has to escape names from outside.
4. **Is it acceptable that prefixes broke one kind of caller?** The ticket says that programs need no change. But `pick = choose_boundary` and then `pick(["a"])` gave `Boundary` at 07d711a, and is now a compile error (`arg-count`). So is `pick = if … { choose_boundary } else { other }`. Plain calls work, as does passing a writer to a function or to `map`. Stet does this for any new optional parameter.
5. **Should README.md's Speed section name one more exception?** Naming two equal `Delimiters` by turns costs their length each time, if they were built apart. With `,` and a delimiter of 200 KB in each, 200,000 sections (400 KB) took 28 s. It needs a huge delimiter, and a caller who doesn't reuse one set as README.md advises.
6. **Should a reader keep what's pushed after a message's end?** It does, with no limit, so a caller who pushes until the peer stops lets the peer fill memory. After `--B--\r\n`, 262 MB that I pushed was all in `unread()`. README.md says to stop pushing.

Two gaps that you've already settled behave as NOTES.md says. A count of zero gave `:end` a million times running, and giving up on `next_whole()` every 4 bytes of a 1.6 MB chunk took 9 s.

## 2027-01-07, of 4ada581
**One bug found,** which only shows in a JavaScript build, with a long delimiter.

### The bug: in JavaScript, naming the same delimiters again costs their length each time
**Input.** Run this with `stet run FILE --js`, with or without `--release`. It builds one `Delimiters` and reuses it, as README.md advises, and never switches.

```stet
import you/delimited { Delimiters, Reader }

fn main() {
  marks = Delimiters([",", "x".repeat(200_000)])
  var reader = Reader(), sections = 0
  reader.push("abc,".repeat(200_000))
  reader.expect_until(marks)
  while reader.next_whole() is :section(_, _) {
    sections += 1
    reader.expect_until(marks)
  }

  Console.print("{sections}")
}
```

**The right answer.** It should read these 800 KB in well under a second. SPEC.md allows delimiters of any length. README.md says that time is linear in the input "whatever the delimiter's length", makes an exception only for a switch, and says that naming the same delimiters again stays fast. Nothing limits that to native builds.

**What it did.** It found the right 200,000 sections, but took 145 s. The time grows with the sections times the delimiter's length.

| The long delimiter | JavaScript release | The same, without the loop's `expect_until` |
|-|-|-|
| 70 bytes | 0.26 s | 0.25 s |
| 1,000 bytes | 0.88 s | 0.16 s |
| 10,000 bytes | 7.2 s | 0.10 s |
| 200,000 bytes | 145 s | 0.13 s |

The last case takes 0.03 s natively, and 0.06 s in Wasm. It differs from question 5 of the first review, which needed two sets that were built apart.

### What else I tried
I looked where the first review didn't, from callers that aren't committed. Nothing else was wrong.
- Other builds. 20,000 random sessions of both readers and `join` gave the same answers in a plain build, a release, JavaScript and Wasm. Large inputs stayed fast in `--dev`, `--debug` and a caller's tests. A copy of test/large.stet also passed in JavaScript, without its limits or its three cases that name long delimiters again.
- Other programs. Go's `mime/multipart` read 30,000 written messages, and wrote 2,000 to be read. I also read curl's uploads (an empty file, an odd name, a nested part, and an upload of an upload) and mail from Python's `email`.
- A message put twice inside another, 12 levels deep, with five prefixes.
- Sizes past 32 bits: one chunk of 4.3 GB, and a count of 10 GB.
- The process's real memory, while keeping small pieces and headers from among 8 GB of bodies. It was 9 MB.
- 64 tasks that share one `Delimiters`, and copies of a reader and a writer in mid-stream.
- Misuse: forging a `Prefix`, undoing `finish()`, a late `push`, a negative count, and a refused header's name with CR LF in a log.

### For the owner to decide
Each of these is documented, or follows from what was asked for, but could hurt a user. The worst come first.
1. **Should the rest of a refused section pass as a whole one?** NOTES.md says that `max_size` counts only what hasn't been released. Push 12 `x`s, have `next_whole(10)` refuse them, and drop them with one `next_piece()`. After a push of `QUIT\n`, `next_whole(10)` returns the line `QUIT`, which is really the end of the long line. In one chunk, the same calls return an empty line. README.md doesn't say that skipping has to go on until `:end`.
2. **Should input that's cut short always look different from a clean end?** After the line `5`, with `expect_count(5)`, `next_whole` gives `:cut_off` if one byte of the body came, but `:input_ended` if none did. `next_piece` ends with `:input_ended` after both `one--` and `one--tw`, so the loop in README.md's first example takes `tw` with no warning. Only the caller can tell, as demo/main.stet does.
3. **Should two messages in a row be able to merge?** A message may end at `--B--` with no CR LF. If another with the same boundary follows, as in `--B\r\n\r\nx\r\n--B----B\r\n\r\ny\r\n--B--`, the reader ends normally with one part, `x\r\n--B----B\r\n\r\ny`. An LF between them does the same. That's the format as specified, like question 2 of the first review.
4. **Should README.md say how much memory headers take?** It says "about" one part's headers, but short ones take some 30 times their size. With a raised limit, 10 MB of `a:b` lines took 327 MB. At the default limit it's under 1 MB for each part.
5. **Should a `Delimiters` be allowed as a constant?** README.md says to build one once and reuse it, but `const marks = Delimiters(["--", "--end"])` is a compile error (`const-owns`). A `Prefix` can be a constant.
