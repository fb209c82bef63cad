# Reviews

## 2027-01-06, at 47eb5bb
**No bug was found.**

### What was tried
- **The decoder, as an importer, against a model written for this review.** 200,000 random messages and 3.3 million calls agreed on every value, offer, rejection, `is_satisfied` and `finish`. They had damage, padded varints, the largest numbers and limits, paths inside paths, depths from 0, and ends around byte 2^62. The calls mixed `push`, `skim`, partial skips, a failing `visit`, and `next_message` at any point.
- **A message inside another's bytes field,** read by a second decoder in `visit`, both whole and damaged.
- **Sizes.** A million paths compile in 0.4 s, and a path a million deep compiles and decodes in 0.4 s. With a million limits, `next_message` takes 1 ms.
- **The demo.** 150 logs with known answers, whole and cut short, from a file and a pipe. Also a link, redirected input, a slow pipe, bad paths, lengths up to 2^64 - 1, and a file that's shortened (an error), replaced (it reads the old one) or extended (it stops at the first size) while it's read.
- **README.md.** Its first example, on the sample and on lengths that reach byte 2^62, its demo commands, and its advice on `claim never panics`. `stet add` does report a copy of the package with a false claim.

### Gaps for the owner to decide
Each was seen, and each follows from README.md or NOTES.md.
1. **In a log, a tail of zeros leaves no bytes over,** which README.md gives as the only sign of one. `each` with the path `1` and `04 07 00 04 00 00 00 00`, where only four bytes were written, prints a false 0, counts the last two zeros as empty messages, and exits with 0.
2. **A message that's cut short in the middle of a log can merge with the next,** as when a writer crashes and later appends. `each` with the path `1:1`, given `04 07` and then `04 08 00`, reports one message of 5 bytes, never shows the 8, and exits with 0. No decoder of this format could tell, but rule 5 of NOTES.md has no such exception. The choice to keep the format as it is was made before there were logs.
3. **`next_message` hides a cut from `finish`** (the first open question in NOTES.md). With the path `1`, push `09 64`, call `skip(100)` and `next_message`, and `finish` succeeds. So a caller who moves on by an index has to check for themselves that the log's last message is all there.

Two gaps that the owner has already settled behave as NOTES.md says: damage that's skipped goes unseen, and no byte is kept back for an end marker. A `max_depth` of 10 million takes 560 MB, as README.md warns.
