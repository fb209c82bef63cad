// Tests of skip requests.

import random
import sim
import tasks
import ../nestpush { Rejected }
import ../writer
import ./driver { Habit, hex, parse, start, values }
import ./model
import ./samples

// Each generated seed is used for this many messages.
const rounds = 20

test "honoring skips gives the same fields as feeding every byte" (seed: Int) {
  var rng = random.new(seed)
  for _ in 0..rounds {
    message = samples.message(edit rng)
    paths = samples.paths(edit rng)
    expected = driver.outcome(message, paths, :feeds_all, 10_000, edit rng)
    for habit in Habit.all {
      for largest in [3, 60, 10_000] {
        expect driver.outcome(message, paths, habit, largest, edit rng) == expected
      }
    }
  }
}

test "no skip is offered over any byte of a wanted field" (seed: Int) {
  var rng = random.new(seed)
  for _ in 0..rounds {
    message = samples.message(edit rng)
    paths = samples.paths(edit rng)
    wanted = model.read(message, parse(paths)).wanted
    var run = start(paths)
    _ = run.feed(message, :erratic, 5, edit rng)
    for offer in run.offers {
      expect wanted.all(field => max(offer.start, field.start) >= min(offer.end, field.end))
    }
  }
}

// Otherwise a decoder that never offered a skip would pass the tests above.
test "each offer reaches the end of the outermost field that could be skipped" (seed: Int) {
  var rng = random.new(seed)
  for _ in 0..rounds {
    message = samples.message(edit rng)
    paths = samples.paths(edit rng)
    skippable = model.read(message, parse(paths)).skippable
    for habit in Habit.all {
      var run = start(paths)
      _ = run.feed(message, habit, 30, edit rng)
      for offer in run.offers {
        around = skippable.filter(span => span.start <= offer.start < span.end)
        expect offer.end == (around.map(span => span.end).max() else offer.start)
      }
    }
  }
}

test "skimming finds all the damage that's outside what it skips" (seed: Int) {
  var rng = random.new(seed)
  for _ in 0..2 * rounds {
    message = samples.damaged_message(edit rng)
    paths = samples.paths(edit rng)
    max_depth = rng.below(7)
    options = model.Options { max_depth, lapses: [model.Span { start: 0, end: message.size }] }
    expected = model.read(message, parse(paths), options).outcome
    for habit in [Habit.skims, :skims_and_skips] {
      for largest in [3, 60, 10_000] {
        expect driver.outcome(message, paths, habit, largest, edit rng, u32(max_depth)) == expected
      }
    }
  }
}

test "any mix of calls finds just the damage that it didn't skim or skip" (seed: Int) {
  var rng = random.new(seed)
  for _ in 0..2 * rounds {
    message = samples.damaged_message(edit rng)
    paths = samples.paths(edit rng)
    max_depth = rng.below(7)
    for habit in [Habit.erratic, :pushes_and_skips] {
      for largest in [3, 12, 60] {
        var run = start(paths, u32(max_depth))
        outcome = run.feed(message, habit, largest, edit rng)
        options = model.Options { max_depth, lapses: run.lapses }
        expect outcome == model.read(message, parse(paths), options).outcome
      }
    }
  }
}

test "skim drops the rest of an unwanted container that push entered" {
  // Field 1 has 5 bytes. The first chunk ends in its child's header, and a bad tag comes next.
  rest = hex("2c 01 01 08 07 00")
  var run = start("2")
  expect run.push(hex("06 05 04 81")) == :skip(3)
  var checking = copy run
  expect checking.push(rest) fails Rejected { reason: :bad_tag, offset: 5 }
  expect run.skim(rest) == :done(6)
  expect run.fields.map(field => (field.offset, field.value)) == [(7, :integer(7))]
}

test "push doesn't check the rest of a container that was skimmed or partly skipped" {
  var run = start("")
  expect run.push(hex("06 03")) == :skip(3)
  if each(true, false) { expect run.skim([]) == :skip(3) } else { run.decoder.skip(0) }
  expect run.push(hex("01 01 01 00")) == :done(4)
}

test "an unwanted counted container is offered as soon as its header ends" {
  var run = start("2")
  expect run.push(hex("06")) == :more
  expect run.push(hex("64")) == :skip(100)
  run.decoder.skip(100)
  expect run.push(hex("08 07 00")) == :done(3)
  expect run.fields.map(field => (field.offset, field.value)) == [(102, :integer(7))]
}

test "an unwanted marked container has to be read, but what's counted inside it doesn't" {
  var run = start("2")
  expect run.push(hex("07")) == :more
  expect run.push(hex("06 64")) == :skip(100)
}

test "bytes are skipped where a path expected a container" {
  expect start("1.2").push(hex("05 64")) == :skip(100)
}

test "a child that's too long is rejected, and not offered as a skip" {
  message = hex(each("06 04 07 09 02", "06 04 07 0a 02"))
  expect start("1.1.1").skim(message) fails Rejected { reason: :overrun, offset: 3 }
}

test "a skip past the end of the input leaves the message truncated" {
  var run = start("")
  expect run.push(hex("05 64")) == :skip(100)
  run.decoder.skip(100)
  expect run.decoder.finish() fails Rejected { reason: :truncated, offset: 102 }
}

test "a rejected message offers no skip" {
  var run = start("")
  expect run.push(hex("06 64 01")) fails Rejected { reason: :bad_tag, offset: 2 }
  expect run.decoder.skippable() == 0
}

// Returns whether a skip panics after these bytes, when field 2 is wanted.
fn skip_panics(bytes: Str, size: nestpush.Offset) -> Bool {
  tasks.isolated(() => {
    var run = start("2")
    _ = run.push(hex(bytes)) catch _ { :more }
    run.decoder.skip(size)
  }) catch tasks.StopReport(stop) {
    return stop.reason is :panic
  }

  false
}

test "a skip of more than was offered panics" {
  sim.allow_panics(1)
  (bytes, offered) = each<(Text, Int)>(
    ("", 0),          // Nothing has been read.
    ("06 09 04", 8),  // It's in an unwanted container.
    ("0a 09", 0),     // It's in a wanted container.
    ("09 09", 0),     // It's in wanted bytes.
    ("06 09 01", 0),  // The message was rejected.
    ("00", 0),        // The message has ended.
  )

  expect not skip_panics(bytes, offered)
  expect skip_panics(bytes, offered + 1)
}

test "the largest message can be skipped through, and one more byte can't" {
  // Its header takes 10 bytes, and an integer and the end marker take 3.
  length = nestpush.max_message_size - 13
  var header = List<u8>(), run = start("2")
  writer.begin_counted(edit header, 1, u64(length))
  expect run.push(header) == :skip(length)
  run.decoder.skip(length)
  var longer = copy run
  expect run.push(hex("08 07 00")) == :done(3) and run.fields.size == 1
  expect longer.push(hex("08 80 07 00")) fails Rejected { reason: :unclosed, .. }
}
