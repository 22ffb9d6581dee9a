# Notes

## Open questions about the spec
- **What ends a line?** The spec doesn't say. Here LF and CR LF both do, and a lone CR is part of the line. A protocol that needs exactly CR LF can ask for that as a delimiter.
- **What if the input ends inside a section?** The spec doesn't say. Here the bytes that were held back are released, and the caller is told that the input ended, never that the section did.
- **What does the writer write?** The spec only has it pick a boundary. Here it can also join the parts, with the boundary after each one, the last included. MIME's headers and dashes are left to the caller.
- **Should a search survive a switch?** Here it doesn't, so each switch can cost as much as the longest delimiter. With `a` and a near miss of 8 KB as delimiters, and a count after each section, 4 MB took 32 s, against 3 s with one of 70 bytes. Giving up on `next_whole()` with no `max_size`, for a count of 1,000 each time, took 5 s for a chunk of 16 MB, and grows with its square. Keeping the line's search and the last delimiters' would cure both, but every call would have to update them.
- **Should a count of zero repeat?** Here it ends at once, even after the input has ended, and goes on doing so until the next `expect_` call. So a loop that reads records of a size that a peer chose never stops on 0. It could end once and then fail instead.
- **Should a count over `max_size` be refused at once?** Here `next_whole` waits until more than `max_size` bytes have come, since the input may be cut off sooner. So a peer who announces too much and then waits isn't refused.

## Rules that must always hold
1. No byte is lost, repeated or reordered: the pieces and delimiters that I get add up to exactly what I fed in.
2. How the input was chunked never changes where a section ends, or which delimiter ends it.
3. The earliest delimiter wins, and the longest wins a tie.
4. A counted body has exactly the bytes that I asked for, whatever they are.
5. I get body bytes as soon as they're certain. Only a tail that might begin a delimiter is held back.
6. A chosen boundary never matches early, whether inside a part or across the end of one.
7. While I keep expecting the same delimiters, no input, however it's chunked, makes the reader search the same bytes over and over. That holds even if I name them again before each section.
8. If I take out what's ready after each push, reading in pieces doesn't take more memory as the input grows. A small piece that I keep takes little memory, whatever came before it.
9. What it costs to read a section, or to have it refused, doesn't depend on how much input is waiting behind it, even if I switch after each one.

## Other rules
- An `expect_` call in the middle of a section abandons it. What was held back belongs to the new section.
- With no delimiters at all, everything passes through until the input ends. Repeated delimiters count once.
- `max_size` counts only the part of the body that hasn't been released, and never the delimiter. After `TooLong`, `next_piece` can still read or skip the section.
- A reader keeps the memory of what it has released until a later `push`, which may be empty.
