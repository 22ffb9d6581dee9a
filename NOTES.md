# Notes

## Open questions about the spec
None.

## Rules that must always hold
1. However the input is chunked, either reader gives me the same sections, delimiters, parts and failures. No byte is lost, repeated or reordered, even from one message to the next: what's returned and what's unread add up to exactly what I fed in.
2. The earliest delimiter wins, and the longest wins a tie.
3. A counted body has exactly the bytes that I asked for, whatever they are.
4. I get body bytes as soon as they're certain. Only a tail that might begin a delimiter is held back.
5. Unless I start a new section, a whole read never gives me any of a body that's already over my limit, however the input is chunked.
6. No input, however hostile and however it's chunked, makes reading take more than linear time, while I read multipart or keep expecting the same delimiters. That holds even if I name them again before each section, which doesn't cost their length in any build, though naming a set that was built apart may. What it costs to read a section, to have it refused, or to go on to the next message doesn't depend on how much input is waiting behind it, even if I switch after each section.
7. If I take out what's ready after each push, reading in pieces or reading multipart doesn't take more memory as the input grows, however hostile it is. A small piece that I keep takes little memory, whatever came before it.
8. A chosen boundary is my prefix followed by nothing but digits. It's in none of the parts, and never matches early across the end of one. The same prefix and parts always get the same boundary.
9. A multipart message that I write reads back as the same headers and bodies, given room for the headers.

## Other rules
Reading sections:
- A lone CR is part of a line. A protocol that needs exactly CR LF can ask for that as a delimiter.
- With no delimiters at all, everything passes through until the input ends. Repeated delimiters count once.
- An `expect_` call in the middle of a section abandons it. What was held back belongs to the new section.
- A count of zero ends even after the input has ended.
- `next_whole` doesn't refuse a count over `max_size` until more than `max_size` bytes have come, since the input may be cut off sooner.
- A `max_size` of 2^56, the largest, is the same as none.
- A reader keeps the memory of what it has released until a later `push`, which may be empty.

Reading multipart:
- A part's headers wait for the bytes after their empty line, since its CR LF may turn out to begin a boundary line. If it does, it doesn't count toward their limit.
- A boundary line with too much padding doesn't complete the headers before it, even if it begins with what would have been their empty line. The failure is for the padding, and those headers stay unread.
- Unfinished headers that are over their limit when the input ends fail as too long, and aren't reported as cut off.
- A failure leaves the headers or the boundary line at fault unread.
- `:message_end` stands for no bytes, since the closing line comes in the event before it.
- A message that has failed or was cut off never returns its closing line, so `start_next_message` refuses to go on from it.

Writing:
- A multipart writer can be closed with no parts. An empty body piece is out of order wherever any other would be.
- While a boundary is in a part, it gets the digit that follows it least often there, and the lowest wins a tie. Occurrences that overlap all count.
- If it would then match across the end of a part, it gets the lowest digit that spoils each such match, starting with the match that takes the fewest bytes of a part.
