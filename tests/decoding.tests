// Tests of feeding every byte.

import random
import tasks
import ../nestpush { Decoder, Rejected, Table }
import ../writer
import ./driver { Full, Run, compile, hex, parse, start, values }
import ./model
import ./samples

// Each generated seed is used for this many messages.
const rounds = 40

test "a valid message gives the model's fields, however it's cut" (seed: Int) {
  var rng = random.new(seed)
  for _ in 0..rounds {
    message = samples.message(edit rng)
    paths = samples.paths(edit rng)
    expected = model.read(message, parse(paths)).outcome
    for largest in [1, 7, 60, 10_000] {
      expect driver.outcome(message, paths, :feeds_all, largest, edit rng) == expected
    }
  }
}

test "a damaged message gives the model's fields and ending, however it's cut" (seed: Int) {
  var rng = random.new(seed)
  for _ in 0..rounds {
    message = samples.damaged_message(edit rng)
    paths = samples.paths(edit rng)
    max_depth = rng.below(7)
    expected = model.read(message, parse(paths), model.Options { max_depth }).outcome
    for largest in [1, 7, 60, 10_000] {
      expect driver.outcome(message, paths, :feeds_all, largest, edit rng, u32(max_depth))
        == expected
    }
  }
}

// The samples' values are all short, and no proof covers the call of `visit` itself.
test "a long wanted value comes out whole, in one piece or in several" {
  var rng = random.new(1), message = List<u8>()
  value = List.filled_by(200_000, _ => u8(rng.below(256)))
  writer.bytes(edit message, 1, value)
  writer.end(edit message)

  var run = start("1")
  skims = each(false, true)
  for chunk in message.chunks(each(64 << 10, message.size)) {
    _ = if skims { run.skim(chunk) } else { run.push(chunk) }
  }

  run.decoder.finish()
  expect values(run) == [:bytes(value, value.size)]
}

test "decoders that share a table can run at the same time" (seed: Int) {
  var rng = random.new(seed)
  paths = samples.paths(edit rng)
  table = compile(paths)
  messages = List.filled_by(3, _ => samples.message(edit rng))
  found = tasks.map(messages, message => {
    var run = Run { decoder: Decoder.new(table) }
    for chunk in message.chunks(40) {
      _ = run.push(chunk)
      _ = tasks.sleep(1ms)
    }

    run.fields
  })

  expect found == messages.map(message => model.read(message, parse(paths)).outcome.fields)
}

test "a message that's cut short anywhere is truncated" (seed: Int) {
  var rng = random.new(seed)
  message = samples.message(edit rng)
  for size in 0..min(message.size, 200) {
    ending = driver.outcome(message[..size], "1", :feeds_all, 50, edit rng).ending
    expect ending == :rejected(model.Rejected { reason: :truncated, offset: size })
  }
}

test "varints may be longer than they need to be, and so may an end marker that's cut in two" {
  var run = start("1")
  expect run.push(hex("80 04 c0 00 07 80")) == :more and values(run) == [:integer(7)]
  expect run.decoder.finish() fails Rejected { reason: :truncated, offset: 6 }
  expect run.push(hex("00 04")) == :done(1) and run.decoder.position == 7
  run.decoder.finish()
}

test "a child that's one byte too long is rejected by its header's last byte" {
  // Field 1 has 10 bytes. In it are two marked containers, and then a header that leaves 6.
  tag = each("05", "06")
  var run = start(each("", "1", "1.1.1.2"))
  _ = run.push(hex("06 0a 07 07 {tag}"))
  var fitting = copy run
  _ = fitting.push(hex("06"))
  expect fitting.decoder.position == 6

  before = run.fields.size
  expect run.push(hex("07")) fails Rejected { reason: :overrun, offset: 4 }
  expect run.fields.size == before
}

test "a header that itself crosses its container's end is rejected" {
  expect start("1").push(hex("06 02 04 81")) fails Rejected { reason: :overrun, offset: 2 }
  expect start("1").push(hex("06 01 04 01 00")) fails Rejected { reason: :overrun, offset: 2 }
}

test "a length near 2^63 or 2^64 doesn't wrap around" {
  var header = List<u8>()
  writer.begin_counted(edit header, 1, each(u64(1) << 62, u64(1) << 63, u64.max_value()))
  expect start("").push(header) fails Rejected { reason: :overrun, offset: 0 }
}

test "end markers and tags that make no sense are rejected" {
  expect start("").push(hex("06 01 07")) fails Rejected { reason: :unclosed, offset: 3 }
  expect start("").push(hex("07 06 01 00")) fails Rejected { reason: :stray_end, offset: 3 }

  tag = each("01", "02", "03")
  expect start("").push(hex("04 01 {tag}")) fails Rejected { reason: :bad_tag, offset: 2 }
}

test "containers nest 64 deep by default, with a bytes field in the last" {
  var decoder = Decoder.new(Table.compile([]))
  expect decoder.push(List.filled(64, u8(0x07)) + hex("05 02 68"), _ => {}) == :skip(1)
  expect decoder.push(hex("69 07"), _ => {}) fails Rejected { reason: :too_deep, offset: 68 }
}

test "bytes after the message are left for the caller" {
  var run = start("1")
  expect run.push(hex("04 05 00 04 06")) == :done(3)
  expect run.push(hex("04 07")) == :done(0)
  expect values(run) == [:integer(5)] and run.decoder.position == 3
}

test "a rejected message stays rejected" {
  var run = start("")
  expect run.push(hex("01")) fails Rejected { reason: :bad_tag, offset: 0 }
  expect run.push(hex("00")) fails Rejected { reason: :bad_tag, offset: 0 }
  expect run.decoder.finish() fails Rejected { reason: :bad_tag, offset: 0 }
}

test "each reason's message gives the offset" {
  expect "{Rejected { reason: each(nestpush.Reason.all), offset: 1234 }}".contains("byte 1234")
}

test "the caller's own failure passes through, and ends the decoding" {
  var decoder = start("1").decoder
  expect decoder.push(hex("04 05 04 06"), _ => fail Full {}) fails Full {}
  expect decoder.push(hex("00"), _ => {}) fails Rejected { reason: :interrupted, offset: 0 }
}

test "an interruption gives the start of the chunk that was lost" {
  var decoder = start("1").decoder
  _ = decoder.push(hex("04 05 08"), _ => {})
  expect decoder.push(hex("06 04 07"), _ => fail Full {}) fails Full {}
  expect decoder.finish() fails Rejected { reason: :interrupted, offset: 3 }
}

test "wherever the caller's failure comes, every later call is refused" {
  // It has a container's begin and end, an integer, and bytes that are cut by the first chunk.
  message = hex("06 02 04 05 05 02 68 69 00")
  var decoder = start("1").decoder, left = each(0..4)
  expect decoder.push(message[..7], _ => {
    if left == 0 { fail Full {} }
    left -= 1
  }) fails Full {}

  interrupted = Rejected { reason: :interrupted, offset: 0 }
  expect decoder.push(message[7..], _ => panic("a field came out")) fails interrupted
  expect decoder.skim(message[7..], _ => panic("a field came out")) fails interrupted
  expect decoder.finish() fails interrupted
  expect decoder.skippable() == 0
}
