# Notes

## Open questions about the spec
- **Is a bad child inside an unwanted container rejected?** It can't be if the container is skipped, since its header is never read. We take "feeding every byte" to mean that every header is checked, wanted or not. So a damaged message can pass when skips are honored and fail when they aren't. `skim` honors them too, even for bytes that it was given: with the path 2, it accepts `06 02 05 09 08 07 00`, which `push` rejects. The alternative is to check all the bytes that are given, at the speed of `push`.
- **What does a path to a container ask for?** We take it to mean all that's inside, so that no skip passes over any part of a wanted field.
- **Does a marked container's end marker count against what a child may claim?** We take it that it doesn't. So a child that fills the counted container around a marked one passes its header, and comes out or is offered as a skip. The message is only rejected after it, as `:unclosed`, as in `06 05 07 05 02 68 69 00`. The alternative is to keep a byte back for each open marked container, and reject that child at its header.
- **Should a message whose tail has turned to zeros be noticed?** It often isn't, since the end marker is a zero byte and there's no checksum. A file that was given its full size and then only partly written can read as a whole message: `05 04 61 62 00 00 00` gives a value that ends in two zeros. The caller's only sign is that bytes may be left over after `:done`. The alternative is an end marker that isn't zero, which changes the format.

## Rules that must always hold
1. A child that claims more bytes than any enclosing container has left is rejected at its header, before any of its contents is needed or comes out.
2. Honoring a skip request, wholly or in part, gives the same values as feeding every byte of a valid message.
3. No skip ever passes over a wanted field.
4. I get every wanted value once, in order, and nothing else, however the message is cut into chunks.
5. A message that was cut short is never taken for a whole one.
6. No message can crash the decoder, hang it or make it use more memory.

## Other rules that a user would notice
- A path that's empty, is listed twice or has a number outside the format's range is refused.
- If one path is inside another, each field comes out once, under the longest path that it's at or inside.
- If a path expects a container and the message has an integer or bytes there, that field is just unwanted.
- Once `skim` or `skip` is called in an unwanted counted container, even `skip(0)`, the rest of the outermost such container is dropped unchecked, also by later calls of `push`.
- Unwanted bytes fields are offered as skips too. An unwanted marked container has no length, so it has to be read.
- `max_depth` counts containers of both kinds, including one that's skipped, but not those inside that one.
- After a rejection, every `push`, `skim` and `finish` fails in the same way. After `visit` has failed, they fail with `:interrupted`.
- `:truncated` gives the offset of the next byte that the decoder needed, which is past the end of the input if a skip went past it. The demo never skips that far, so it gives the input's size.
- A decoder reads one message. It leaves the bytes after that alone, and later pushes return `:done(0)`.
