// Times the decoder on messages that are dense with small fields, which is its slowest case.
// The argument is how many megabytes each case decodes.

import nestpush { Decoder, Field, Table }
import random { Rng }
import nestpush/writer

// A message repeats one block of fields. It's too long for a processor to learn its branches.
const block_size = 4_000_000
const chunk_size = 64 << 10

// What a message is a series of.
type Item = integer | counted_record | marked_record

fn main() -> u8 {
  [argument] = Env.args() else return usage()
  megabytes = u32.of(argument.to_int() else return usage()) else return usage()
  size = Int(megabytes) * 1_000_000
  time("integers, none wanted", :integer, [9], size)
  time("counted records, none wanted", :counted_record, [9], size)
  time("marked records, none wanted", :marked_record, [9], size)
  time("counted records, one field of each", :counted_record, [1, 3], size)
  time("counted records, all wanted", :counted_record, [1], size)
  0
}

fn usage() -> u8 {
  Log.line("usage: bench MEGABYTES")
  2
}

fn time(title: Str, item: Item, path: List<Int>, size: Int) {
  var rng = random.new(1), block = List<u8>()
  while block.size < block_size { put_item(edit block, item, edit rng) }
  table = Table.compile([path])
  for is_skimming in [false, true] {
    start = Clock.monotonic()
    (decoded, checksum) = decode(table, block, size.ceil_div(block.size), is_skimming)
    rate = F64(decoded) / 1e6 / (Clock.monotonic() - start).float_seconds()
    call = if is_skimming { "skim" } else { "push" }
    Console.print(
      "{title.pad_end(36)} {call} {rate.to_fixed(0).pad_start(6)} MB/s  {checksum.hex(16)}"
    )
  }
}

// Returns the message's size, and a checksum of what came out.
fn decode(table: Table, block: [u8], repeats: Int, is_skimming: Bool) -> (Int, u64) {
  var decoder = Decoder.new(table), checksum = u64(0)
  for _ in 0..repeats {
    for chunk in block.chunks(chunk_size) {
      _ = if is_skimming {
        decoder.skim(chunk, field => { checksum = checksum +% digest(field) })
      } else {
        decoder.push(chunk, field => { checksum = checksum +% digest(field) })
      }
    }
  }

  _ = decoder.push([0], _ => {})
  decoder.finish()
  (decoder.position, checksum)
}

fn digest(field: Field) -> u64 {
  match field.value {
    :integer(n) => n
    :bytes(piece) => u64(piece.data.size)
    :begin | :end => u64(field.offset)
  }
}

fn put_item(edit out: List<u8>, item: Item, edit rng: Rng) {
  match item {
    :integer => writer.integer(edit out, 1, any_integer(edit rng))
    :counted_record => writer.counted(edit out, 1, record(edit rng))
    :marked_record => {
      writer.begin_marked(edit out, 1)
      out.extend(record(edit rng))
      writer.end(edit out)
    }
  }
}

// Six integers and two short strings, in about 45 bytes.
fn record(edit rng: Rng) -> List<u8> {
  var out = List<u8>()
  for number in 1..=8 {
    if number % 4 == 0 {
      writer.bytes(edit out, number, List.filled(rng.below(20), u8('x')))
    } else {
      writer.integer(edit out, number, any_integer(edit rng))
    }
  }

  out
}

// Its varint takes from one to five bytes, unpredictably.
fn any_integer(edit rng: Rng) -> u64 { u64(rng.below(1 << (1 + rng.below(32)))) }
