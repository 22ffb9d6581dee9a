# Notes

## Open questions about the spec
None. The owner has also answered those in REVIEWS.md's first two reviews.

## Rules that must always hold
1. No byte is lost, repeated or reordered: the pieces and delimiters that I get add up to exactly what I fed in.
2. How the input was chunked never changes where a section ends, or which delimiter ends it.
3. The earliest delimiter wins, and the longest wins a tie.
4. A counted body has exactly the bytes that I asked for, whatever they are.
5. I get body bytes as soon as they're certain. Only a tail that might begin a delimiter is held back.
6. A chosen boundary never matches early, whether inside a part or across the end of one.
7. While I keep expecting the same delimiters, no input, however it's chunked, makes the reader search the same bytes over and over. That holds even if I name them again before each section. Naming the same set again doesn't cost its length, in any build, though naming one that was built apart may.
8. If I take out what's ready after each push, reading in pieces doesn't take more memory as the input grows. A small piece that I keep takes little memory, whatever came before it.
9. What it costs to read a section, or to have it refused, doesn't depend on how much input is waiting behind it, even if I switch after each one.
10. A multipart message that I write reads back as the same headers and bodies, given room for the headers.
11. However a multipart message is chunked, I get the same parts and the same failure, and what's returned and what's unread add up to exactly the input.
12. If I take out what's ready, no multipart message, however hostile, makes reading take more than linear time, or memory that grows with its length.
13. A picked boundary is my prefix followed by nothing but digits, and is in none of the parts.
14. The same prefix and parts always get the same boundary.
15. Unless I start a new section, a whole read never gives me any of a body that's already over my limit, however the input is chunked.
16. Going on to the next message loses and repeats no byte, and its cost doesn't depend on how much input is waiting.

## Other rules
- An `expect_` call in the middle of a section abandons it. What was held back belongs to the new section.
- With no delimiters at all, everything passes through until the input ends. Repeated delimiters count once.
- A `max_size` of 2^56, the largest, is the same as none.
- A reader keeps the memory of what it has released until a later `push`, which may be empty.
- A part's headers wait for the bytes after their empty line, since its CR LF may turn out to begin a boundary line. If it does, it doesn't count toward their limit.
- Unfinished headers that are over their limit when the input ends fail as too long, and aren't reported as cut off.
- A multipart failure leaves the headers or the boundary line at fault unread. What's pushed after a failure, or after the message's end, is kept as unread too.
- A message that has failed or was cut off never returns its closing line, so `start_next_message` refuses to go on from it.
- A multipart writer can be closed with no parts. An empty body piece is out of order wherever any other would be.
- While a boundary is in a part, it gets the digit that follows it least often there, and the lowest wins a tie. Occurrences that overlap all count.
- If it would then match across the end of a part, it gets the lowest digit that spoils each such match, starting with the match that takes the fewest bytes of a part.

The owner has settled these nine as they were built:
- LF and CR LF both end a line, and a lone CR is part of it. A protocol that needs exactly CR LF can ask for that as a delimiter.
- If the input ends inside a section, the bytes that were held back are released. The caller is told that the input ended, never that the section did.
- `join` writes the boundary after each part, the last included, with none of MIME's headers or dashes.
- A search doesn't survive a switch. So each switch can cost as much as the longest delimiter, and giving up on `next_whole()` with no `max_size` again and again takes time that grows with the square of the chunk.
- A count of zero ends at once, even after the input has ended, and goes on doing so until the next `expect_` call.
- `next_whole` doesn't refuse a count over `max_size` until more than `max_size` bytes have come, since the input may be cut off sooner.
- A multipart message's first boundary line is a result of its own, `:preamble_end`. Each later one goes with the end of the part before it, so the message's end stands for no bytes.
- A boundary line with too much padding doesn't complete the headers before it, even if it begins with what would have been their empty line. The failure is for the padding, and those headers stay unread.
- A prefix that's in no part, but would match across the end of one, gets digits from `choose_boundary` and `join`, as rule 6 requires. `write_multipart` never needs to add them, since CR LF follows each of its parts.
