# Reviews

## 2027-01-07, of 5261e50
**No bug found.**

### What I tried
All of it was from programs that added the package with `stet add`, and are not committed.
- The reader, against a Python model written for this review, on 12,000 random sessions: ties, delimiters of up to 301 bytes, sections of around 256 and 512 bytes, switches in mid-section, `max_size` at each edge, counts of 0 and 2^56, and a reader fed its own `unread()`.
- The multipart reader, against a model written from its ticket, on 120,000 messages in random chunks: boundaries such as `-`, `A:` and 70 dashes, padding around 64, tiny header limits, odd bytes in headers, and messages cut short.
- All the writers, on 30,000 sets of parts and steps, with prefixes that overlap themselves, and each single byte as a prefix. The digits were those that NOTES.md gives, and Python's `email` read back the same bodies.
- Time, as the input doubled twice: a large backlog, tiny pushes, 1,000 delimiters that nearly tie, 64 MB that's all prefix, 2 million headers, and messages nested 1,000 deep. All were fast.
- README.md's four examples, and seven callers that were written for the version before prefixes.

### For the owner to decide
Each of these is documented, or follows from what was asked for, but could hurt a user. The worst come first.
1. **Should there be a cheap way on to the next message?** README.md says to push `unread()` into another reader, which copies all that's waiting, so the time grows with the square of the chunk. In one chunk, 20,000 messages of 100 bytes took 2 s, and 80,000 (8 MB) took 35 s. The same 8 MB in chunks of 64 KB took 0.1 s. README.md doesn't warn of it.
2. **Should a nearly right boundary line lose a part with no warning?** With the boundary `B`, `\n--B\r\nA: 1\r\n\r\none\r\n--B\r\nA: 2\r\n\r\ntwo\r\n--B--\r\n` ends normally with only the part `two`. The first part is preamble, which README.md's example throws away. A UTF-8 byte order mark in place of the first `\n` does the same. Between parts, `one\n--B\r\n` makes the next part more of the body. That's the format as specified.
3. **Should the package quote a file's name?** It doesn't, so the name `a.txt"; name="admin`, put between quotes in a header, is written as `filename="a.txt"; name="admin"`. Each caller has to escape names from outside.
4. **Is it acceptable that prefixes broke one kind of caller?** The ticket says that programs need no change. But `pick = choose_boundary` and then `pick(["a"])` gave `Boundary` at 07d711a, and is now a compile error (`arg-count`). So is `pick = if … { choose_boundary } else { other }`. Plain calls work, as does passing a writer to a function or to `map`. Stet does this for any new optional parameter.
5. **Should README.md's Speed section name one more exception?** Naming two equal `Delimiters` by turns costs their length each time, if they were built apart. With `,` and a delimiter of 200 KB in each, 200,000 sections (400 KB) took 28 s. It needs a huge delimiter, and a caller who doesn't reuse one set as README.md advises.
6. **Should a reader keep what's pushed after a message's end?** It does, with no limit, so a caller who pushes until the peer stops lets the peer fill memory. After `--B--\r\n`, 262 MB that I pushed was all in `unread()`. README.md says to stop pushing.

Two gaps that you've already settled behave as NOTES.md says. A count of zero gave `:end` a million times running, and giving up on `next_whole()` every 4 bytes of a 1.6 MB chunk took 9 s.
