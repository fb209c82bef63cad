# nestpush
Picks a few fields out of a nested binary message that may be larger than memory, while its bytes are still arriving. You list the paths that you want and push chunks of any size. Wanted values come out as they pass, and the decoder tells you how many bytes you may skip unread.

Add it to a project with `stet add DIR acme/nestpush`, where DIR is this folder. This program reads the demo's sample (below), so its package.stet has to say `may read otters.bin`.

```stet
import io
import acme/nestpush { Decoder, Table }

fn main() {
  // Field 1, and fields 1 and 2 of the container that's field 3.
  var decoder = Decoder.new(Table.compile([[1], [3, 1], [3, 2]]))
  var buffer = List.filled(64 << 10, u8(0))
  file = io.open("otters.bin")
  loop {
    size = file.read_at(decoder.position, edit buffer)
    if size == 0 { break }
    request = decoder.skim(buffer[..size], field => match field.value {
      :integer(n) => Console.print("path {field.path} is {n}")
      :bytes(piece) => Console.print("path {field.path} has {piece.data.size} more bytes")
      :begin | :end => {}
    })

    match request {
      :more => {}
      :skip(count) => decoder.skip(count)  // This moves decoder.position, so the next read jumps.
      :done(_) => break
    }
  }

  decoder.finish()  // This fails if the message was cut short.
}
```

| Call | What it does |
|-|-|
| `Table.compile(paths)` | Compiles lists of field numbers. Many decoders can share one table. |
| `Decoder.new(table, max_depth = 64)` | Starts a message, and allocates the fixed stack. |
| `push(chunk, visit)` | Checks every header in the chunk, and calls `visit` with the wanted fields. Returns `:more`, `:skip(count)` or `:done(bytes_used)`. |
| `skim(chunk, visit)` | The same, but it jumps over unwanted counted containers inside the chunk, and so doesn't see damage in them. |
| `skip(count)` | Honors a request, or a part of one. You may also ignore it and push the bytes. `skippable()` repeats the offer. |
| `finish()` | Fails unless the whole message was decoded. |

A bytes value comes out in pieces, one for each chunk that it's in. A wanted container comes out as `:begin`, all that it holds, and `:end`. A field's `parent` tells repeated containers apart. Values come out before the rest of the message has been checked, so wait for `finish` before you act on them for good.

`import acme/nestpush/writer` has the functions that write a message.

## The demo
demo/main.stet reads from a file or a pipe. This sample is a sparse file, which takes a few kilobytes of disk.

    stet build demo/main.stet -o tmp/demo
    tmp/demo sample otters.bin 100000000000
    tmp/demo pick otters.bin 1 3.1 3.2

It prints:

    1: field 1 has 14 of its 14 bytes: Otters at dawn
    3.1: field 1 is 86400
    3.2: field 2 has 12 of its 12 bytes: river camera
    skipped 99,999,995,934 of 100,000,000,051 bytes

## The format
A **varint** holds up to 64 bits in 1 to 9 bytes. Each leading 1 bit of its first byte stands for one more byte. After those and a 0 bit comes the number, highest bit first. So 5 is `05`, 300 is `81 2c`, and `ff` is followed by all 64 bits. A varint may be longer than it needs to be.

A **field** starts with a tag, which is the varint `number * 4 + kind`. Numbers go from 1 to 2^62 - 1, and may repeat and come in any order.

| Kind | Field | After the tag |
|-|-|-|
| 0 | Integer | A varint, which is unsigned |
| 1 | Bytes | A varint length, and that many bytes |
| 2 | Counted container | A varint length, and fields that take exactly that many bytes |
| 3 | Marked container | Fields, and then the end marker, which is the tag 0 |

A field's **header** is its tag and the varint after it, if there is one. A **message** is fields and then the end marker, in at most 2^62 bytes.

## Speed
bench/main.stet times messages that are dense with small fields, which is the slow case, since the decoder never looks at the bytes of a long value. These are for messages of 30 GB, in 64 KB chunks, on one 2 GHz Xeon core. The whole run used under 14 MB of memory.

| Message | `push` | `skim` |
|-|-:|-:|
| Integers of 1 to 5 bytes, none wanted | 0.6 GB/s | 0.6 GB/s |
| Counted records of 8 fields, none wanted | 0.8 GB/s | 11 GB/s |
| Marked records, none wanted | 0.9 GB/s | 1.1 GB/s |
| Counted records, one field of each wanted | 0.8 GB/s | 0.8 GB/s |
| Counted records, all wanted | 0.4 GB/s | 0.5 GB/s |

## What's proved, and what's only tested
Proved:
- No field that's open ever ends after a container around it, and the decoder's position, even after a skip, is never past the end of one. The prover checks this for the `visit` functions in this repository and for any that has no effects and can't fail. That the recorded ends are the ones that the headers gave is only tested.
- `push`, `skim`, `skip` and `finish` never allocate, unless your `visit` does.

Only tested, mostly by comparing the decoder with a plain one (tests/model.tests) on random valid and damaged messages, cut into random chunks:
- A child that claims too many bytes is rejected at its header, and other damage is rejected with the right reason and offset.
- Exactly the wanted values come out, whether skips are honored wholly, in part or not at all.
- No skip passes over a wanted field, and each reaches the end of the outermost field that can be skipped.
- A message that's cut short is never accepted.
- No message makes the decoder panic or hang. Some of its indexes and offsets are still checked at run time.

Checked at run time: `skip` panics if it's given more than was offered.
