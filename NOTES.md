# Notes

## Open questions about the spec
None.

## Rules that must always hold
1. A child that claims more bytes than any enclosing container has left is rejected at its header, before any of its contents is needed or comes out.
2. Honoring a skip request, wholly or in part, gives the same values as feeding every byte of a valid message, with or without limits.
3. No skip ever passes over a wanted field, with or without limits.
4. I get every wanted value once, in order, and nothing else, however the message is cut into chunks.
5. A message that was cut short is never taken for a whole one, if the input ends at the cut. Bytes that follow a cut, such as zeros or another message, can read as the rest of it.
6. No message can crash the decoder, hang it or make it use more memory.
7. Once the decoder says that it's satisfied, no bytes could make another value come out, until I start it on the next message.
8. Decoding allocates nothing, a larger limit takes no more memory, and decoders that share a table count separately.
9. Whatever came before, the next message gives the same values, offers and rejections as it would when pushed or skimmed into a new decoder.
10. Starting on the next message allocates nothing, and nothing comes out.
11. Programs that read one message compile unchanged, with the same answers and speed.
12. If the last message that had any bytes was cut short, as in rule 5, or rejected, `finish` never succeeds, whatever calls I make that give no bytes.

## Other rules that a user would notice
- A path that's empty, is listed twice or has a number outside the format's range is refused.
- A refusal names the first path that's bad in any way. Two paths with the same numbers and different limits are refused as a conflict, and not as a repeat.
- If one path is inside another, each field comes out once, under the longest path that it's at or inside.
- If a path expects a container and the message has an integer or bytes there, that field is just unwanted. It still counts toward the step's limit.
- Once `skim` or `skip` is called while there's an offer, even `skip(0)`, all that the offer covers is dropped unchecked, also by later calls of `push`. So a damaged message can pass when skips are honored and fail when they aren't.
- No byte is kept back for a marked container's end marker. A child that leaves no room for one comes out or is offered as a skip, and the message is rejected after it as `:unclosed`, as in `06 05 07 05 02 68 69 00`.
- Unwanted bytes fields are offered as skips too. An unwanted marked container has no length, so it has to be read.
- `max_depth` counts containers of both kinds, including one that's skipped, but not those inside that one.
- After a rejection, every `push`, `skim` and `finish` fails in the same way. After `visit` has failed, they fail with `:interrupted`. `push` and `skim` do so until `next_message`, and `finish` until another message has had bytes.
- `:truncated` gives the offset of the next byte that the decoder needed, which is past the end of the input if a skip went past it. The demo never skips that far, so it gives how much of the message the input had.
- A decoder reads one message at a time. It leaves the bytes after that alone, and later pushes return `:done(0)` until `next_message`.
- `next_message` drops what's open without a word, so a wanted container gets no `:end`, and a bytes value no last piece.
- When `finish` looks for the last message that had any bytes, empty chunks and `skip(0)` aren't bytes, and a part of a header is.
- `skim`, like `push`, rejects a marked container whose space runs out with the very field that uses up a limit. With the path `1.2:1.3:1`, both give 7 from `06 03 0b 0c 07 00` and then fail as `:unclosed`.
- A counted container has ended once a skip reaches its end, and the demo's `pick` stops after a skip that satisfies the decoder. With the path `1:1.2`, it's satisfied after `06 04 0d 02` and `skip(2)`.
- The demo's `sample` follows a link, and keeps a file's mode. It writes in place to a device or a descriptor, such as /dev/null or /dev/fd/3, so a failure there can leave a part of the message.
