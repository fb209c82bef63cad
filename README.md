# nestpush
nestpush is a Stet package that picks a few fields out of a nested binary message, which may be larger than memory and may still be arriving. You list the fields that you want, and push the message's bytes in chunks of any size. The wanted values come out as they pass, and the decoder tells you how many bytes you may skip unread. Messages are in [the package's own format](#the-format), and it has the functions to write them too.

It's proved that a skip never passes over a wanted field, that skipping gives the same values as reading every byte of a valid message, and that no input can crash the decoder. The writer and the demo are only tested. [The last section](#whats-proved-and-whats-only-tested) has the full list.

## A first program
Make a project with `stet new . tool empty` in an empty folder, and add the package with `stet add DIR acme/nestpush`, where DIR is this folder. That checks the package, which can take a minute. Then put this in src/main.stet, and run it with `stet run`.

```stet
import acme/nestpush { Decoder, Table }
import acme/nestpush/writer

fn main() {
  // Field 1 is an id, field 2 is a megabyte of video, and field 3 is a container with a duration.
  var summary = List<u8>(), message = List<u8>()
  writer.integer(edit summary, 1, 86_400)
  writer.integer(edit message, 1, 42)
  writer.bytes(edit message, 2, List.filled(1_000_000, u8(0)))
  writer.counted(edit message, 3, summary)
  writer.end(edit message)

  // Path 0 asks for field 1, and path 1 for the field 1 that's inside field 3.
  var decoder = Decoder.new(Table.compile([[1], [3, 1]]))
  while decoder.position < message.size {
    chunk = message[decoder.position..].first_items(16)
    request = decoder.push(chunk, field => if field.value is :integer(n) {
      Console.print("path {field.path} is {n}")
    })

    match request {
      :more => {}
      :skip(count) => {
        Console.print("skipping {count} bytes")
        decoder.skip(count)  // This moves decoder.position, so the next chunk starts after them.
      }
      :done(_) => break
    }
  }

  decoder.finish()  // This fails if the input ended inside the message.
}
```

It prints:

```text
path 0 is 42
skipping 999990 bytes
path 1 is 86400
```

## The calls
A **path** is a list of field numbers that leads from the message, through its containers, to a field. `visit` is your function, which is given each wanted field.

| Call | What it does |
|-|-|
| `Table.compile(paths)` | It compiles the paths into a table, which many decoders can share. It fails with a `BadPath` if a path is empty, is listed twice or has a number outside the format's range. |
| `Table.compile_limited(paths)` | It does the same for lists of `Step`, each of which may have a [limit](#limits). |
| `Decoder.new(table, max_depth = 64)` | It makes a decoder, and allocates its whole stack, at 56 bytes a level. So don't pass a huge `max_depth` to mean no limit. |
| `push(chunk, visit)` | It checks every header in the chunk, and calls `visit` with the wanted fields. It returns `:more`, `:skip(count)` or `:done(bytes_used)`. A skip is offered over unwanted bytes fields and counted containers. |
| `skim(chunk, visit)` | It's like `push`, but takes each offer itself as far as the chunk goes, which is faster. |
| `skip(count)` | It honors a request, or a part of one, and then the rest is still offered. You may also ignore a request and push the bytes. `skippable()` repeats the offer. |
| `is_satisfied()` | It says whether nothing more could come out, so that you may stop reading. Once the decoder is satisfied, this takes time in proportion to how deep it is in the message. |
| `next_message()` | It starts on [the next message](#one-message-after-another), and allocates nothing. |
| `finish()` | It fails unless the last message that had any bytes was decoded whole. |

A bytes value comes out in pieces, one for each chunk that it's in. A wanted container comes out as `:begin`, all that it holds, and `:end`. A field's `parent` tells repeated containers apart. If one path is inside another, each field comes out once, under the longest path that it's at or inside.

Your program may say `must only panic explicitly` and `must terminate`, and still skip 0 or take an offer in parts. It can't say `must not panic`, which doesn't use the package's longer proofs, and so counts some of its checks as able to fail. Put `claim never panics` on your function that decodes instead.

## Damage that can go unnoticed
- **Values come out before the rest of the message has been checked.** So wait for `finish` before you act on them for good.
- **What's skipped or skimmed over isn't checked.** So a damaged message can pass when you honor skips, and fail when you don't.
- **A cut is only caught if the input ends there.** The format has no checksum, so bytes that follow a cut can read as the rest of the message, and no reader could tell. If a writer stops after `04 07` and later appends `04 08 00`, those read as one message.
- **A tail of zeros can read as a whole message,** since the end marker is a zero byte. That can happen to a file that was given its full size and then only partly written: `05 04 61 62 00 00 00` passes `finish`, with a value that ends in two zeros. After a single message, bytes may be left over after `:done`, but they needn't be.
- **In a log of many messages, a tail of zeros leaves no sign at all,** since each zero that's left over is an empty message. If only the first four bytes of `04 07 00 04 00 00 00 00` were written, the path `1` gives 7, a false 0 and two empty messages. `finish` succeeds, and the demo's `each` exits with 0.

If a cut matters to you, keep a length and a checksum for each message, as in an index, and check them before you act on its values. If a checksum is a field of the message, refuse a message that lacks it, even an empty one. For a log, you can instead record its length somewhere else after each sync of whole messages. Read only that far, and cut the log back to it before you append.

## Limits
Any field may repeat, so a plain path is looked for to the end of its container. A step with a limit of N only matches the first N fields with its number, of any kind, directly inside one container or the message. Each container counts afresh. A field past the limit is treated as if no path named that step, so it's unwanted unless a shorter path wants a container around it.

```stet
import acme/nestpush { Decoder, Step, Table }
import acme/nestpush/writer

fn main() {
  // Three batches, each with an id in field 1 and then a thousand readings.
  var message = List<u8>()
  for id in 1..=3 {
    var batch = List<u8>()
    writer.integer(edit batch, 1, u64(id))
    for _ in 0..1000 { writer.integer(edit batch, 2, 7) }
    writer.counted(edit message, 2, batch)
  }

  writer.end(edit message)

  // The first 1 of each of the first two 2s.
  table = Table.compile_limited([[Step { number: 2, limit: 2 }, Step { number: 1, limit: 1 }]])
  var decoder = Decoder.new(table)
  while not decoder.is_satisfied() {
    chunk = message[min(decoder.position, message.size)..].first_items(16)
    if chunk.is_empty() { decoder.finish() }  // This fails, since the message was cut short.
    request = decoder.skim(chunk, field => if field.value is :integer(id) {
      Console.print("batch {id}")
    })

    if request is :skip(count) and not decoder.is_satisfied() {
      Console.print("skipping {count} bytes")
      decoder.skip(count)
    }
  }

  Console.print("stopped at byte {decoder.position} of {message.size}")
}
```

It prints:

```text
batch 1
skipping 1989 bytes
batch 2
stopped at byte 2021 of 6016
```

- **Skips.** Once nothing more could come out of a counted container, the rest of it is offered, up to the end of the outermost such container. That's judged by the paths and the counts, and not by the room that's left. A wanted field comes out whole first.
- **Stopping.** The decoder is satisfied once nothing more could come out of the message, which includes when it has ended or there are no paths. It isn't after a failed `push` or `skim`. If you stop there, the rest is unchecked, and `finish` fails unless the message's end was reached. A `skip` to the end of a container can satisfy it too, or lead to another offer.
- **Refusals.** Besides a `BadPath`, `compile_limited` can fail with a `BadLimit`. That's `:below_one(path)`, or `:conflict(path)` if a path begins with the same numbers as an earlier one and doesn't give those steps the same limits, or none where it has none.
- **Memory.** If its table has any limits, a decoder takes 16 bytes more for each limited step and for each level, however large the limits are. Decoders that share a table count separately.

## One message after another
Between calls, `next_message` starts the decoder on the next message. It keeps its table and its `max_depth`, and reads on like a new one. Its position and offsets start at 0, every limit counts afresh, and being satisfied speaks of the new message alone. Push what's left of the chunk yourself.

```stet
import acme/nestpush { Decoder, Table }

fn main() {
  log: List<u8> = [0x04, 7, 0x00, 0x04, 8, 0x00]
  var decoder = Decoder.new(Table.compile([[1]]))
  for chunk in log.chunks(4) {
    var rest = chunk
    loop {
      request = decoder.push(rest, field => if field.value is :integer(n) { Console.print("{n}") })
      :done(used) = request else break
      Console.print("a message of {decoder.position} bytes has ended")
      decoder.next_message()
      rest = rest[used..]
    }
  }

  decoder.finish()  // This fails if the log ended inside a message.
}
```

It prints:

```text
7
a message of 3 bytes has ended
8
a message of 3 bytes has ended
```

- **Leaving a message early.** If you know where the next one begins, you may also call `next_message` partway through a message, or after a failure. Nothing comes out, so an open container gets no `:end`, and a bytes value no last piece.
- **Finishing.** `finish` judges the last message that had any bytes. With no bytes since `next_message`, it answers as it would have just before you left that message, with the same reason and offset, however often you've called `next_message`. So it fails if you left that message early, even on purpose. If no message had any bytes, it fails as truncated at 0. **It says nothing about the messages before that one,** so to be sure that one of those was whole, wait for its `:done`.
- **Cost.** `next_message` clears a count for each limited step and for each level where something was counted, so a large `max_depth` doesn't slow it.

## The demo
demo/main.stet is a command that uses the package, and its `read_message` is a loop to copy for a file or a pipe.

`sample` writes a message to try things on. Field 1 is a title, field 2 is a track whose field 1 is a video of the size that you give, and field 3 holds a duration and a camera's name. The video is a hole in a sparse file, so even 100 GB takes a few kilobytes of disk. If a sample can't be written, as when it's too large, the file is left as it was, or isn't created.

`pick` prints the fields at the paths that you give, from a file, or from standard input if the file is `-`. Run these in this folder:

    stet build demo/main.stet -o tmp/demo
    tmp/demo sample otters.bin 100000000000
    tmp/demo pick otters.bin 1 3.1 3.2

It prints:

    1: field 1 has 14 of its 14 bytes: Otters at dawn
    3.1: field 1 is 86400
    3.2: field 2 has 12 of its 12 bytes: river camera
    skipped 99,999,995,934 of 100,000,000,051 bytes

If any byte follows the message, `pick` then prints `more bytes follow the message`, and still exits with 0. On a pipe it waits for one more byte or the end, and never for the rest.

A limit goes after a colon: `2.1:1` is the first 1 of every 2, and `2:10.1` is every 1 of the first ten 2s. If any path has one, the demo stops reading once it's satisfied, and doesn't look for bytes after the message. So `tmp/demo pick otters.bin 1:1` prints:

    1:1: field 1 has 14 of its 14 bytes: Otters at dawn
    stopped early: the rest is unchecked

`each` takes the same arguments as `pick`, and reads every message of a log. It honors skips, and never stops early.

    tmp/demo sample short.bin 1000000
    cat short.bin short.bin > log.bin
    tmp/demo each log.bin 3.1

It prints:

    3.1: field 1 is 86400
    message 1 ends at byte 1000045
    3.1: field 1 is 86400
    message 2 ends at byte 2000090

Those ends count from the start of the input, but a failure's offset is within its message. An empty input fails as truncated.

## Reading a file
This loop reads each chunk from the decoder's position, so a skip costs nothing. It reads the otters.bin that the demo wrote above. Move that file into your project, and in its package.stet add `may read otters.bin` as an indented line below `limits src/main.stet`.

```stet
import io
import acme/nestpush { Decoder, Table }

fn main() {
  // Field 1, and fields 1 and 2 of the container that's field 3.
  var decoder = Decoder.new(Table.compile([[1], [3, 1], [3, 2]]))
  var buffer = List.filled(64 << 10, u8(0))
  file = io.open("otters.bin")
  loop {
    size = file.read_at(decoder.position, edit buffer)
    if size == 0 { break }
    request = decoder.skim(buffer[..size], field => match field.value {
      :integer(n) => Console.print("path {field.path} is {n}")
      :bytes(piece) => Console.print("path {field.path} has {piece.data.size} more bytes")
      :begin | :end => {}
    })

    match request {
      :more => {}
      :skip(count) => decoder.skip(count)  // This moves decoder.position, so the next read jumps.
      :done(_) => break
    }
  }

  decoder.finish()  // This fails if the input ended inside the message.
}
```

It prints:

```text
path 0 has 14 more bytes
path 1 is 86400
path 2 has 12 more bytes
```

## The format
A **varint** holds up to 64 bits in 1 to 9 bytes. Each leading 1 bit of its first byte stands for one more byte. After those and a 0 bit comes the number, highest bit first. So 5 is `05`, 300 is `81 2c`, and `ff` is followed by all 64 bits. A varint may be longer than it needs to be.

A **field** starts with a tag, which is the varint `number * 4 + kind`. Numbers go from 1 to 2^62 - 1, and may repeat and come in any order.

| Kind | Field | After the tag |
|-|-|-|
| 0 | Integer | A varint, which is unsigned |
| 1 | Bytes | A varint length, and that many bytes |
| 2 | Counted container | A varint length, and fields that take exactly that many bytes |
| 3 | Marked container | Fields, and then the end marker, which is the tag 0 |

A field's **header** is its tag and the varint after it, if there is one. A **message** is fields and then the end marker, in at most 2^62 bytes.

## Speed
bench/main.stet times messages that are dense with small fields, which is the slow case, since the decoder never looks at the bytes of a long value. These are for messages of 30 GB, in 64 KB chunks, on one 2 GHz Xeon core. The whole run used under 14 MB of memory.

| Message | `push` | `skim` |
|-|-:|-:|
| Integers of 1 to 5 bytes, none wanted | 0.6 GB/s | 0.6 GB/s |
| Counted records of 8 fields, none wanted | 0.8 GB/s | 11 GB/s |
| Marked records, none wanted | 0.9 GB/s | 1.1 GB/s |
| Counted records, one field of each wanted | 0.8 GB/s | 0.8 GB/s |
| Counted records, all wanted | 0.4 GB/s | 0.5 GB/s |

## What's proved, and what's only tested
rules/ defines the format, what a list of paths asks for, and a plain reader that takes one byte at a time. The proofs compare the decoder with those definitions, which are themselves only tested. proved.stet states the promises, and proofs/ has the steps.

These are proved for any input, valid or damaged, with or without limits:
- `push`, `skim`, `skip`, `is_satisfied` and `finish` do just what the plain reader does, however the message is cut into chunks. That covers which values come out and in what order, where each field and the message end, the size of each offer, and the reason and offset of each rejection.
- A child that claims more bytes than any enclosing container has left is rejected at its header, and nothing of it comes out. That's for the headers that are read, and not those in a container that's skipped or skimmed over.
- No skip passes over a wanted field. Whatever bytes an offer covers, nothing would come out if you pushed them.
- Once the decoder is satisfied, nothing more comes out, whatever calls follow and whatever bytes they're given, until `next_message`.
- Whatever came before `next_message`, the decoder then gives the same values, offers, rejections and other answers as a new one. The one difference is that until there have been bytes, `finish` answers as it did just before `next_message`.
- If `finish` would fail, no calls that give no bytes can make it succeed, whether they're `next_message`, skips or empty chunks. On a new decoder, it fails as truncated at 0.
- Once you have a decoder, none of these calls panics, loops forever or allocates, unless your `visit` does or you skip more than was offered.

These are proved for a valid message, which is one that the plain reader accepts:
- Any mix of `push`, `skim` and whole or partial skips accepts it, and gives the same values as feeding every byte.
- If the input ends partway through it, `finish` fails, even after a skip past the cut. This doesn't cover [a cut that other bytes follow](#damage-that-can-go-unnoticed).

These are proved of `Table.compile` and `Table.compile_limited`:
- They accept exactly the lists with no empty path, repeated path, number out of range, limit below 1 or conflict of limits.
- They never panic or hang. So the one call of `panic` that `stet add` mentions is never reached.
- The table gives each field the longest path that it's at or inside, and each step its limit. It marks a container as holding nothing wanted exactly when no path leads to it, into it or to a container around it.

The proofs stop short in four ways:
- In the proofs, a value "comes out" when a two-line function (`deliver`) records it. That your `visit` is called with exactly the recorded values is only tested.
- They're checked for the `visit` functions in this repository, which include ones that change things, print and fail. A plain build doesn't check them again for yours.
- They say nothing about the values that came out of a call whose `visit` failed, or about how long a call takes.
- They assume that there's memory for the table, the stack and the counts. If there isn't, compiling or `Decoder.new` ends the program.

These are only tested, mostly by comparing the decoder with a second model (tests/model.tests) on random valid and damaged messages, with random chunks and mixes of calls:
- The definitions in rules/ match the format and the limits as they're described above, so that valid messages are accepted, a limit takes the right fields, each offer reaches as far as it could, and the decoder is satisfied as soon as it could be.
- No piece of a bytes value is empty, unless the whole value is.
- After `visit` has failed, later calls fail with `:interrupted`.
- A `BadPath` or a `BadLimit` names the right path and reason.
- The writer and the demo work as described, and this page's four programs print what's shown. Of the writer, it's only proved that its guards can't fail.
- Adding the package reports no unproved guard or loop, and a program that uses it can be released, even if it says `must only panic explicitly` and `must terminate`, and skips 0 or splits an offer in two (test/importer.sh).

One rule is checked at run time: `skip` panics if it's given more than was offered.
