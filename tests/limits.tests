// Tests of paths whose steps have limits.

import random
import ../nestpush { BadLimit, BadPath, Decoder, Rejected, Table }
import ./driver { Full, Habit, Run, compile, hex, parse, start, values }
import ./model
import ./samples

test "a limit below 1 is refused" {
  expect compile("1:0") fails BadLimit.below_one(0)
  expect compile("1:1 2.3:-1") fails BadLimit.below_one(1)
}

test "paths that begin with the same numbers have to agree on those steps' limits" {
  paths = each("1:1.2 1.3", "1.2 1:1.3", "1:1 1:2", "1 1:1.2", "1.40:2.3 1.40:3")
  expect compile(paths) fails BadLimit.conflict(1)
  _ = compile("1:2.2 1:2.3:1 2.3:5")
}

test "it's the first bad path that's named, whether for its numbers or its limits" {
  expect compile("1:1 2 1.2 0") fails BadLimit.conflict(2)
  expect compile("1:1 2 0 1.2") fails BadPath.bad_number(2)
  expect compile("1:1 2 1:1 3:0") fails BadPath.duplicate(2)
  expect "{each(BadLimit.below_one(2), BadLimit.conflict(2))}".starts_with("path 2 ")
}

test "each container counts afresh" {
  message = hex("06 06 08 07 08 08 0c 09 06 04 0c 01 08 05 00")
  var run = start("1.2:1"), with_more = start("1.2:1 1.3")
  expect run.push(message) == :done(15) and with_more.push(message) == :done(15)
  expect values(run) == [:integer(7), :integer(5)]
  expect values(with_more) == [:integer(7), :integer(9), :integer(1), :integer(5)]
}

test "a field past its limit comes out under a shorter path that's around it" {
  var run = start("1 1.2:1")
  _ = run.push(hex("06 04 08 07 08 08 00"))
  expect run.fields.map(field => (field.path, field.value))
    == [(0, :begin), (1, :integer(7)), (0, :integer(8)), (0, :end)]
}

test "a field of any kind uses up a limit" {
  var run = start("1:1.2")
  _ = run.push(hex(each("04 09", "05 00", "05 01 61", "06 00", "07 00")))
  expect run.push(hex("06 02 08 07 00")) == :done(5) and run.fields.is_empty()
}

test "a limit may be as large as an Int" {
  var run = start("1:{Int.max_value()}")
  expect run.push(hex("04 07 04 08 00")) == :done(5) and run.fields.size == 2
}

test "decoders that share a table count separately, and so does a copy" {
  table = compile("1:2")
  var first = Run { decoder: Decoder.new(table) }, second = Run { decoder: Decoder.new(table) }
  _ = first.push(hex("04 01"))
  var third = copy first
  _ = second.push(hex("04 02 04 03 04 04"))
  _ = first.push(hex("04 05 04 06"))
  _ = third.push(hex("04 07 04 08"))
  expect values(first) == [:integer(1), :integer(5)]
  expect values(second) == [:integer(2), :integer(3)]
  expect values(third) == [:integer(1), :integer(7)]
}

// Pushes a byte at a time, and returns the offer before each byte.
fn offers(edit run: Run, message: Str) -> List<Int> {
  var found = List<Int>()
  for byte in hex(message) {
    found.push(run.decoder.skippable())
    _ = run.push([byte])
  }

  found
}

test "the rest of a counted container is offered once its limits are used up" {
  message = "06 06 08 07 08 08 0c 09 06 04 0c 01 08 05 00"
  var run = start("1.2:1"), with_more = start("1.2:1 1.3")
  expect offers(edit run, message) == [0, 0, 0, 0, 4, 3, 2, 1, 0, 0, 0, 0, 0, 0, 0]
  expect offers(edit with_more, message).max() == 0
}

test "an offer covers an open marked container, and waits for a wanted one's end" {
  message = "06 08 0b 0c 07 0c 08 00 04 01 00"
  var both = start("1.2:1.3:1"), inner = start("1.2.3:1"), outer = start("1.2:1")
  expect offers(edit both, message) == [0, 0, 0, 0, 0, 5, 4, 3, 2, 1, 0]
  expect offers(edit inner, message).max() == 0
  expect offers(edit outer, message) == [0, 0, 0, 0, 0, 0, 0, 0, 2, 1, 0]
  expect values(both) == [:integer(7)] and values(inner) == [:integer(7)]
  expect values(outer) == [:begin, :integer(7), :integer(8), :end]
}

test "nothing is offered in a container that a shorter path wants" {
  var run = start("1 1.2:1")
  expect offers(edit run, "06 04 08 07 08 08 00").max() == 0
}

test "a skip to the end of a container leads to the offer that pushing would" {
  var run = start("1.2:1.3")
  expect run.push(hex("06 10 0a 04 05 02")) == :skip(2)
  run.decoder.skip(2)
  expect run.decoder.skippable() == 10
}

test "a skip drops the start of a header that a chunk ended in" {
  var run = start("1.2:1")
  expect run.push(hex("06 06 08 07 08")) == :skip(3) and values(run) == [:integer(7)]
  run.decoder.skip(1)
  expect run.push(hex("01 01")) == :more
  expect run.push(hex("06 02 08 09 00")) == :done(5) and run.decoder.position == 13
  expect values(run) == [:integer(7), :integer(9)]
  expect run.fields[1].offset == 10 and run.fields[1].parent == 8
}

test "skimming doesn't excuse a marked container that's out of room before any offer" {
  message = hex(each("06 05 06 03 0b 0c 07 00", "06 07 06 03 0b 0c 07 04 01 00"))
  var run = start("1.1:1.2:1.3:1")
  expect run.skim(message) fails Rejected { reason: :unclosed, offset: 7 }
  expect values(run) == [:integer(7)]
}

test "skimming takes an offer that starts in unwanted bytes, however they're cut" {
  // The bytes use up the last limit, and leave no room for the marked container's end.
  var run = start("1.2:1.3:1.4")
  for chunk in hex("06 05 0b 0d 02 68 69 00").chunks(each(1..=8)) { _ = run.skim(chunk) }
  run.decoder.finish()
  expect run.decoder.position == 8
}

test "it's satisfied as soon as the model is, and nothing is wanted after that" (seed: Int) {
  var rng = random.new(seed)
  for _ in 0..20 {
    message = samples.message(edit rng)
    paths = samples.paths(edit rng)
    reading = model.read(message, parse(paths))
    from = reading.satisfied_at else panic("a valid message satisfies by its end")
    expect reading.wanted.all(field => field.end <= from)
    for habit in Habit.all {
      var run = start(paths)
      _ = run.feed(message, habit, 8, edit rng)
      for (at, is_satisfied) in run.satisfied { expect is_satisfied == (at >= from) }
    }
  }
}

test "a first step with no limit is only satisfied by the message's end" {
  var run = start("1.2:1")
  for byte in hex("06 06 08 07 08 08 0c 09 06 04 0c 01 08 05 00") {
    expect not run.decoder.is_satisfied()
    _ = run.push([byte])
  }

  expect run.decoder.is_satisfied()
}

test "it's satisfied by a value's last piece, and can't finish there but can go on" {
  message = hex("05 01 61 05 02 62 63 05 03 64 65 66 00")
  var run = start("1:2")
  expect run.push(message[..6]) == :more and not run.decoder.is_satisfied()
  expect run.push(message[6..7]) == :more and run.decoder.is_satisfied()
  expect run.decoder.finish() fails Rejected { reason: :truncated, offset: 7 }
  expect run.push(message[7..9]) == :skip(3) and run.decoder.is_satisfied()
  expect run.push(message[9..]) == :done(4) and run.decoder.position == 13
  expect values(run) == [:bytes(['a'], 1), :bytes(['b', 'c'], 2)]
}

test "it can be satisfied with nothing having come out" {
  expect start("").decoder.is_satisfied()

  var run = start("1:1.2")
  expect run.push(hex("04 09")) == :more and run.decoder.is_satisfied()
  expect run.push(hex("06 02")) == :skip(2)
  expect run.push(hex("08 07 00")) == :done(3) and run.fields.is_empty()
}

test "a skip to the end of the last container that could match satisfies it" {
  var run = start("1:1.2")
  expect run.push(hex("06 04 0d 02")) == :skip(2)
  run.decoder.skip(1)
  expect not run.decoder.is_satisfied()
  run.decoder.skip(1)
  expect run.decoder.is_satisfied()
}

test "pushing still finds damage after it's satisfied, and skimming passes over it" {
  message = hex("06 04 08 07 05 09 00")
  var pushed = start("1:1.2:1"), skimmed = start("1:1.2:1")
  expect pushed.push(message[..4]) == :skip(2) and pushed.decoder.is_satisfied()
  expect pushed.push(message[4..]) fails Rejected { reason: :overrun, offset: 4 }
  expect not pushed.decoder.is_satisfied()
  expect skimmed.skim(message) == :done(7)
  expect values(pushed) == [:integer(7)] and values(skimmed) == [:integer(7)]
}

test "it isn't satisfied after the caller's own failure" {
  var decoder = start("1:1").decoder
  expect decoder.push(hex("04 07"), _ => fail Full {}) fails Full {}
  expect not decoder.is_satisfied()
}
