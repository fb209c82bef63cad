// Tests of reading one message after another with the same decoder.

import random { Rng }
import ../nestpush { Decoder, Rejected }
import ../writer
import ./driver { Full, Habit, Run, hex, parse, start, values }
import ./model
import ./samples

test "the rest of a chunk is read as the next message, with offsets from 0" {
  log = hex("04 07 00 04 08 00")
  var run = start("1")
  expect run.push(log) == :done(3) and values(run) == [:integer(7)]
  run.decoder.next_message()
  expect run.push(log[3..]) == :done(3)
  expect values(run) == [:integer(7), :integer(8)] and run.fields[1].offset == 0
  run.decoder.next_message()
  expect run.push([]) == :more and run.decoder.position == 0
  run.decoder.finish()
}

test "a container counts afresh where the last message had one at the same offset" {
  var run = start("1.2:1")
  for message in [hex("06 04 08 07 08 08 00"), hex("06 04 08 05 08 06 00")] {
    for byte in message[..4] { _ = run.push([byte]) }
    expect run.decoder.skippable() == 2
    for byte in message[4..] { _ = run.push([byte]) }
    run.decoder.next_message()
  }

  expect values(run) == [:integer(7), :integer(5)]
}

test "an offer and being satisfied don't carry over" {
  var run = start("1:1")
  expect run.push(hex("04 07 09 64")) == :skip(100) and run.decoder.is_satisfied()
  run.decoder.next_message()
  expect not run.decoder.is_satisfied() and run.decoder.skippable() == 0
  expect run.push(hex("04 08 00")) == :done(3) and values(run) == [:integer(7), :integer(8)]
}

test "the greatest depth is kept" {
  var run = start("2", max_depth: 1)
  expect run.push(hex("07 00 00")) == :done(3)
  run.decoder.next_message()
  expect run.push(hex("07 07")) fails Rejected { reason: :too_deep, offset: 1 }
}

test "a greatest depth of 0 allows bytes, before and after a container is refused" {
  var run = start("1", max_depth: 0)
  expect run.push(hex("05 01 61")) == :more and values(run) == [:bytes(['a'], 1)]
  expect run.push(hex("06 00")) fails Rejected { reason: :too_deep, offset: 3 }
  run.decoder.next_message()
  expect run.skim(hex("05 00 00")) == :done(3)
  expect values(run) == [:bytes(['a'], 1), :bytes([], 0)]
}

fn failure_of_finish(decoder: Decoder) -> Rejected? {
  decoder.finish() catch e { return e }
  none
}

test "until more bytes come, finishing answers as it did before the last message was left" {
  var run = start("1")
  _ = run.push(hex(each("", "04 07 00", "04", "07 05 02 61", "09 64", "01"))) catch _ { :more }
  before = failure_of_finish(run.decoder)
  for _ in 0..each(1, 2) { run.decoder.next_message() }
  expect failure_of_finish(run.decoder) == before
  expect run.push([]) == :more and run.skim([]) == :more
  run.decoder.skip(0)
  expect failure_of_finish(run.decoder) == before
}

test "finishing fails after a message that was cut short has been left" {
  var run = start("1")
  expect run.push(hex("04 07 00")) == :done(3)
  run.decoder.next_message()
  expect run.push(hex("05 05 61 62")) == :more
  run.decoder.next_message()
  expect run.decoder.finish() fails Rejected { reason: :truncated, offset: 4 }
  run.decoder.next_message()
  expect run.push([]) == :more
  run.decoder.skip(0)
  expect run.decoder.position == 0
  expect run.decoder.finish() fails Rejected { reason: :truncated, offset: 4 }
}

test "a skip past the input's end fails finishing, until another message has bytes" {
  var run = start("1")
  expect run.push(hex("09 64")) == :skip(100)
  run.decoder.skip(100)
  run.decoder.next_message()
  expect run.decoder.finish() fails Rejected { reason: :truncated, offset: 102 }
  expect run.push(hex("04")) == :more
  expect run.decoder.finish() fails Rejected { reason: :truncated, offset: 1 }
  expect run.push(hex("08 00")) == :done(2) and values(run) == [:integer(8)]
  run.decoder.finish()
}

test "leaving a message partway through a skip drops the offer, and fails finishing there" {
  var run = start("1")
  expect run.push(hex("09 64")) == :skip(100)
  run.decoder.skip(30)
  expect run.decoder.skippable() == 70
  run.decoder.next_message()
  expect run.decoder.skippable() == 0
  expect run.decoder.finish() fails Rejected { reason: :truncated, offset: 32 }
  expect run.push(hex("04 07 00")) == :done(3)
  expect values(run) == [:integer(7)] and run.fields[0].offset == 0
  run.decoder.finish()
}

test "a copy remembers that the last message was cut short, and then goes its own way" {
  var run = start("1")
  _ = run.push(hex("05 05 61"))
  run.decoder.next_message()
  var other = copy run
  expect other.decoder.finish() fails Rejected { reason: :truncated, offset: 3 }
  expect other.push(hex("00")) == :done(1)
  other.decoder.finish()
  expect run.decoder.finish() fails Rejected { reason: :truncated, offset: 3 }
}

test "a rejection fails finishing, until another message has bytes" {
  var run = start("2")
  expect run.push(hex("06 01 05")) fails Rejected { reason: :overrun, offset: 2 }
  run.decoder.next_message()
  expect run.decoder.finish() fails Rejected { reason: :overrun, offset: 2 }
  expect run.push([]) == :more
  expect run.push(hex("08 07 00")) == :done(3) and values(run) == [:integer(7)]
  run.decoder.next_message()
  run.decoder.next_message()
  run.decoder.finish()
}

test "finishing fails if no message had bytes, or the last one was interrupted" {
  var run = start("1")
  run.decoder.next_message()
  expect run.decoder.finish() fails Rejected { reason: :truncated, offset: 0 }
  expect run.push(hex("00")) == :done(1)
  run.decoder.next_message()
  run.decoder.finish()
  expect run.decoder.push(hex("04 07 00"), _ => fail Full {}) fails Full {}
  run.decoder.next_message()
  expect run.decoder.finish() fails Rejected { reason: :interrupted, offset: 0 }
}

test "once the next message has had a byte, finishing judges it" {
  (bytes, rejected) = each<(Text, Rejected)>(
    ("04", Rejected { reason: :truncated, offset: 1 }),
    ("80", Rejected { reason: :truncated, offset: 1 }),
    ("04 08", Rejected { reason: :truncated, offset: 2 }),
    ("01", Rejected { reason: :bad_tag, offset: 0 }),
    ("08 07", Rejected { reason: :interrupted, offset: 0 }),
  )

  var run = start("2")
  expect run.push(hex("00")) == :done(1)
  run.decoder.next_message()
  _ = run.decoder.push(hex(bytes), _ => fail Full {}) catch _ { :more }
  expect run.decoder.finish() fails rejected
}

test "a new decoder that has had no bytes is truncated" {
  var run = start("1")
  if each(true, false) { _ = run.push([]) }
  expect run.decoder.finish() fails Rejected { reason: :truncated, offset: 0 }
}

test "every message may be the largest" {
  // Its header takes 10 bytes, and what follows the skip takes 5.
  length = nestpush.max_message_size - 15
  var header = List<u8>(), run = start("2:1.1:1")
  writer.begin_counted(edit header, 1, u64(length))
  for count in 1..=5 {
    expect run.push(header) == :skip(length)
    run.decoder.skip(length)
    expect run.push(hex("0a 02 04 07 00")) == :done(5) and run.fields.size == count
    run.decoder.next_message()
  }
}

// Leaves the decoder anywhere in a message, at its end, rejected or interrupted.
fn read_some(edit decoder: Decoder, message: [u8], edit rng: Rng) {
  chunk = message.first_items(rng.below(2 * message.size + 1))
  _ = match rng.below(3) {
    0 => decoder.push(chunk, _ => {})
    1 => decoder.skim(chunk, _ => {})
    else => decoder.push(chunk, _ => if rng.below(3) == 0 { fail Full {} })
  }

  if rng.below(2) == 0 { decoder.skip(rng.below(decoder.skippable() + 1)) }
}

fn any_message(edit rng: Rng) -> List<u8> {
  if rng.below(2) == 0 { samples.message(edit rng) } else { samples.damaged_message(edit rng) }
}

test "whatever came before, the next message reads as in a new decoder and the model" (seed: Int) {
  var rng = random.new(seed)
  for habit in Habit.all {
    paths = samples.paths(edit rng)
    max_depth = rng.below(7)
    var run = start(paths, u32(max_depth))
    for _ in 0..8 {
      // A stale count would show most easily in a second reading of the same message.
      message = any_message(edit rng)
      earlier = if rng.below(2) == 0 { message } else { any_message(edit rng) }
      read_some(edit run.decoder, earlier, edit rng) catch _ {}
      before = failure_of_finish(run.decoder)
      run.decoder.next_message()
      run = Run { decoder: run.decoder }

      var fresh = start(paths, u32(max_depth)), same_rng = copy rng
      expect run.decoder.is_satisfied() == fresh.decoder.is_satisfied()
      expect failure_of_finish(run.decoder) == before
      if message.is_empty() { continue }  // That's the log's end, and not a message.

      outcome = run.feed(message, habit, 12, edit rng)
      expect outcome == fresh.feed(message, habit, 12, edit same_rng)
      expect run.offers == fresh.offers and run.satisfied == fresh.satisfied
      options = model.Options { max_depth, lapses: run.lapses }
      expect outcome == model.read(message, parse(paths), options).outcome
      run.decoder.next_message()
    }
  }
}

test "a log that's read by an index finishes just if it ends where a message does" (seed: Int) {
  var rng = random.new(seed), log = List<u8>(), index = List<model.Span>()
  for _ in 0..3 {
    start_at = log.size
    log.extend(samples.message(edit rng))
    index.push(model.Span { start: start_at, end: log.size })
  }

  for cut in List.filled_by(20, _ => rng.below(log.size)) + index.map(span => span.end) {
    var decoder = start(samples.paths(edit rng)).decoder
    for span in index {
      // The index is trusted, so a skip may pass the cut, and the messages after it get no bytes.
      loop {
        at = span.start + decoder.position
        chunk = log[min(at, cut)..min(span.end, cut)].first_items(1 + rng.below(12))
        if decoder.push(chunk, _ => {}) is :skip(size) { decoder.skip(rng.below(size + 1)) }
        if chunk.is_empty() { break }
      }

      decoder.next_message()
    }

    expect (failure_of_finish(decoder) is none) == index.any(span => span.end == cut)
  }
}
