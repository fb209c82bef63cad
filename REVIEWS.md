# Reviews

## 2027-01-06, at 47eb5bb
**No bug was found.**

### What was tried
- **The decoder, as an importer, against a model written for this review.** 200,000 random messages and 3.3 million calls agreed on every value, offer, rejection, `is_satisfied` and `finish`. They had damage, padded varints, the largest numbers and limits, paths inside paths, depths from 0, and ends around byte 2^62. The calls mixed `push`, `skim`, partial skips, a failing `visit`, and `next_message` at any point.
- **A message inside another's bytes field,** read by a second decoder in `visit`, both whole and damaged.
- **Sizes.** A million paths compile in 0.4 s, and a path a million deep compiles and decodes in 0.4 s. With a million limits, `next_message` takes 1 ms.
- **The demo.** 150 logs with known answers, whole and cut short, from a file and a pipe. Also a link, redirected input, a slow pipe, bad paths, lengths up to 2^64 - 1, and a file that's shortened (an error), replaced (it reads the old one) or extended (it stops at the first size) while it's read.
- **README.md.** Its first example, on the sample and on lengths that reach byte 2^62, its demo commands, and its advice on `claim never panics`. `stet add` does report a copy of the package with a false claim.

### Gaps for the owner to decide
Each was seen, and each follows from README.md or NOTES.md.
1. **In a log, a tail of zeros leaves no bytes over,** which README.md gives as the only sign of one. `each` with the path `1` and `04 07 00 04 00 00 00 00`, where only four bytes were written, prints a false 0, counts the last two zeros as empty messages, and exits with 0.
2. **A message that's cut short in the middle of a log can merge with the next,** as when a writer crashes and later appends. `each` with the path `1:1`, given `04 07` and then `04 08 00`, reports one message of 5 bytes, never shows the 8, and exits with 0. No decoder of this format could tell, but rule 5 of NOTES.md has no such exception. The choice to keep the format as it is was made before there were logs.
3. **`next_message` hides a cut from `finish`** (the first open question in NOTES.md). With the path `1`, push `09 64`, call `skip(100)` and `next_message`, and `finish` succeeds. So a caller who moves on by an index has to check for themselves that the log's last message is all there.

Two gaps that the owner has already settled behave as NOTES.md says: damage that's skipped goes unseen, and no byte is kept back for an end marker. A `max_depth` of 10 million takes 560 MB, as README.md warns.

## 2027-01-07, at 3cacd24
**One small bug was found, which stops a release.** No wrong value, lost data or panic was seen.

### Bugs
1. **A program that says `must only panic explicitly` can't be released if it calls `skip(0)` after a push, or honors an offer in two parts.** Add the package to a new project, and run `stet release` on this:

   ```stet
   must only panic explicitly

   import acme/nestpush { Decoder, Table }

   fn main() {
     var decoder = Decoder.new(Table.compile([[1]]))
     _ = decoder.push([0x09, 100], _ => {})
     decoder.skip(0)
     Console.print("{decoder.position}")
   }
   ```

   For the second case, replace the push and the skip with this:

   ```stet
   if decoder.push([0x09, 100], _ => {}) is :skip(n) {
     decoder.skip(n / 2)
     decoder.skip(n - n / 2)
   }
   ```

   - **The right answer.** Both are released, and print 2 and 102, as they do without the `must` line. README.md says that a program may have that line and that `skip` honors a part of a request, and NOTES.md allows `skip(0)`. Neither program can panic, and `claim never panics` is proved of each one's calls.
   - **What happened.** Both releases fail as `unproved`. The first is told that `Decoder.skippable` "can panic", and the second that its last `skip` "may not satisfy a `require`".
   - **How far it goes.** Both are released if the refused call is written as `skip(min(size, decoder.skippable()))`, which README.md doesn't mention. Both also fail with the package as it was before limits (5bc8fd2).

### What was tried
This review left the decoder's answers to the last one, and looked at what's around them.
- **Importers with `must` lines.** README.md's three examples under `must only panic explicitly`, decoders kept in a list of records, a generic wrapper, a `visit` that always fails, and a dozen ways to call `skip`. `stet prove deps` passes in an importer.
- **The writer, against an encoder written from README.md.** 35,898 pairs of a field number and a value or length, on each side of every power of two, agreed byte for byte. Their integers read back.
- **Copies, tasks and threads.** A decoder with limits was copied at each of a message's 343 bytes, and the copies finished together with a `visit` that sleeps. A million decoders shared one table across threads. All gave the right values.
- **Awkward tables.** 300,000 numbers that share their low bits compile in 0.1 s, as do 3,000 paths that are each inside the last. With 100,000 limits, 3 million containers take 0.5 s.
- **Rule 11's speed.** The benchmark runs as many instructions as before `next_message`, and 2.4% more than before limits. One timed run of each showed no clear difference.
- **The demo.** `sample` over a longer file, through a link, into a pipe and with bad sizes. `pick` or `each` on a named pipe, on input that was partly read already, on files of other formats, into a full disk and onto the end of its own log.

### Gaps for the owner to decide
1. **The demo's `pick` doesn't say that bytes follow the message,** though README.md gives that as the only sign of a tail of zeros. With the path `1`, it exits with 0 on a tar file of 10,240 bytes, after `skipped 0 of 192 bytes`, and on the start of an MP4 file, after `skipped 0 of 1 bytes`.
2. **`is_satisfied` takes longer the deeper the decoder is, once it's satisfied.** With the path `1:1` and a `max_depth` of 100,000, push `04 01` and then that many nested marked containers, a byte at a time. That takes 12 ms, or 22 s if you ask after each push. It doesn't show at the default depth, or for a caller who stops once satisfied.
3. **Under `must terminate`, a loop can't be shown to end by using up an offer.** `while decoder.skippable() > 0 { decoder.skip(min(decoder.skippable(), 16)) }` is refused, even with `decreases decoder.skippable()`. A `for` over the request's count is accepted.
4. **A `sample` that fails has already replaced the file.** A video of 2^50 bytes, which the command allows, is too large for ext4. It says so, and leaves 34 bytes of a message in place of what was there.
