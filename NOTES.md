# Notes

## Rules that must always hold
1. A child that claims more bytes than any enclosing container has left is rejected at its header, before any of its contents is needed or comes out.
2. Honoring a skip request, wholly or in part, gives the same values as feeding every byte of a valid message, with or without limits.
3. No skip ever passes over a wanted field, with or without limits.
4. Every wanted value comes out once, in order, and nothing else does, however the message is cut into chunks. Decoders that share a table count toward its limits separately.
5. If the last message that had any bytes was cut short or rejected, it's never taken for a whole one: `finish` fails, and no call that gives no bytes can change that. This needs the input to end at the cut, since bytes that follow one, such as zeros or another message, can read as the rest of it.
6. No message can crash the decoder or hang it.
7. A decoder's memory is fixed when it's made. Neither decoding a message nor starting on the next one allocates anything, and a larger limit takes no more memory.
8. Once the decoder says that it's satisfied, no bytes could make another value come out, until it's started on the next message.
9. Nothing comes out when the decoder is started on the next message. Whatever came before, that message gives the same values, offers and rejections as it would when pushed or skimmed into a new decoder.

## Other rules that a user would notice
- A refusal names the first path that's bad in any way. Two paths with the same numbers and different limits are refused as a conflict, and not as a repeat.
- If a path expects a container and the message has an integer or bytes there, that field is just unwanted.
- Once `skim` or `skip` is called while there's an offer, even `skip(0)`, all that the offer covers is dropped unchecked, also by later calls of `push`.
- No byte is kept back for a marked container's end marker. A child that leaves no room for one comes out or is offered as a skip, and the message is rejected after it as `:unclosed`, as in `06 05 07 05 02 68 69 00`.
- `skim`, like `push`, rejects a marked container whose space runs out with the very field that uses up a limit. With the path `1.2:1.3:1`, both give 7 from `06 03 0b 0c 07 00` and then fail as `:unclosed`.
- An unwanted marked container has no length, so it has to be read.
- `max_depth` counts containers of both kinds, including one that's skipped, but not those inside that one.
- After a rejection or an interruption, every `push` and `skim` fails in the same way until `next_message`.
- `:truncated` gives the offset of the next byte that the decoder needed, which is past the end of the input if a skip went past it. The demo never skips that far, so it gives how much of the message the input had.
- Once a message has ended, later pushes return `:done(0)` until `next_message`.
- When `finish` looks for the last message that had any bytes, a part of a header counts as bytes.
- The demo's `pick` stops after a skip that satisfies the decoder. With the path `1:1.2`, that's after `06 04 0d 02` and `skip(2)`.
- The demo's `sample` follows a link, and keeps a file's mode. It writes in place to a device or a descriptor, such as /dev/null or /dev/fd/3, so a failure there can leave a part of the message.
