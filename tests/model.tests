// A plain decoder to compare the real one with. It has the whole message in memory, recurses, and
// reads a bit at a time. It's written from the format's description, and uses none of the package.

pub data Step { number: Int, limit: Int? = none }

pub type Value = integer(u64) | bytes(data: List<u8>, total: Int) | begin | end

pub data Field { path: Int, number: Int, offset: Int, parent: Int?, value: Value }

pub type Reason = overrun | unclosed | stray_end | bad_tag | too_deep | truncated
pub data Rejected { reason: Reason, offset: Int }
pub type Ending = done(size: Int) | rejected(Rejected)

pub data Outcome { fields: List<Field>, ending: Ending }

// The bytes from `start` up to `end`.
pub data Span { start: Int, end: Int }

pub data Reading {
  outcome: Outcome,
  wanted: List<Span>,     // Every wanted field, with its header.
  skippable: List<Span>,  // The rest of a bytes field or counted container with no more to give.
  satisfied_at: Int?,     // The first offset from which nothing more could come out.
}

// A lapse is where the caller stopped checking: the chunk of a `skim`, or the empty span where it
// called `skip`. What may be skipped is only checked up to the first lapse that it meets.
pub data Options { max_depth: Int = 64, lapses: List<Span> = [] }

// The message, or a container that's being read.
data Container {
  end: Int? = none,      // Only a counted one has this.
  matching: List<Int>,   // The paths that it's on the way to, at or inside.
  seen: List<Int> = [],  // The numbers of its fields so far.
}

// A lapse has met an offer to skip the rest of the open container at this depth.
data Dropped { depth: Int }

type Reader {
  input: [u8],
  paths: [List<Step>],
  options: Options,
  open: List<Container>,
  offered: Int? = none,  // The depth of the outermost one that may be skipped.
  satisfied_at: Int? = none,
  at: Int = 0,
  counted_ends: List<Int> = [1 << 62],  // It starts with the format's limit on a message.
  fields: List<Field> = [],
  wanted: List<Span> = [],
  skippable: Set<Span> = Set(),
}

pub fn read(input: [u8], paths: [List<Step>], options: Options = Options {}) -> Reading {
  var reader = Reader { input, paths, options, open: [Container { matching: range(paths.size) }] }
  ending = {
    reader.read_fields([], none, false)
    reader.satisfied_at = reader.satisfied_at else reader.at
    Ending.done(reader.at)
  } catch e {
    Rejected(rejected) = e else panic("the message itself was dropped")
    :rejected(rejected)
  }

  outcome = Outcome { fields: reader.fields, ending }
  Reading {
    outcome,
    wanted: reader.wanted,
    skippable: reader.skippable.keys(),
    satisfied_at: reader.satisfied_at,
  }
}

fn reject(reason: Reason, offset: Int) -> never { fail Rejected { reason, offset } }

fn Reader.fits(self, size: u64) -> Bool { @counted_ends.all(end => size <= u64(end - @at)) }

fn Reader.byte(edit self, header: Int) -> u8 {
  if not @fits(1) { reject(:overrun, header) }
  @drop_at_lapse(@at + 1)
  byte = @input.get(@at) else reject(:truncated, @input.size)
  @at += 1
  byte
}

fn Reader.varint(edit self, header: Int) -> u64 {
  first = @byte(header)
  var ones = 0, value = u64(0)
  while ones < 8 and (first >> (7 - ones)) & 1 == 1 { ones += 1 }
  for bit in reverse 0..7 - ones { value = value * 2 + u64((first >> bit) & 1) }
  for _ in 0..ones { value = value * 256 + u64(@byte(header)) }
  value
}

// Reads a length, and returns where the contents end.
fn Reader.contents_end(edit self, header: Int) -> Int {
  length = @varint(header)
  if not @fits(length) { reject(:overrun, header) }
  @at + Int(length)
}

fn Reader.pass(edit self, end: Int) {
  if end > @input.size { reject(:truncated, @input.size) }
  @at = end
}

// Whether a path wants an open container or one that's open in it, or could match another field
// there.
fn Reader.could_give_more(self, depth: Int) -> Bool {
  range(@open.size)[depth..].any(inner => @open[inner].matching.any(path => {
    @paths[path].size <= inner or @would_match(path, inner, @paths[path][inner].number)
  }))
}

// Notes what there's no more need to read, from here on.
fn Reader.take_stock(edit self) {
  if @satisfied_at is none and not @could_give_more(0) { @satisfied_at = @at }
  @offered = range(@open.size)
    .find_where(depth => @open[depth].end is not none and not @could_give_more(depth))
  if @offered is some(depth) and @open[depth].end is some(end) {
    @skippable.add(Span { start: @at, end })
  }
}

// Stops checking the container that's offered, if there's a lapse between here and `end`.
fn Reader.drop_at_lapse(self, end: Int) {
  depth = @offered else return
  if @at < end and @options.lapses.any(span => span.end >= @at and span.start < end) {
    fail Dropped { depth }
  }
}

fn Reader.read_fields(edit self, outer: [Int], parent: Int?, is_counted: Bool)
    fails Rejected | Dropped {
  loop {
    if not @fits(1) {
      if is_counted { return }
      reject(:unclosed, @at)
    }

    @take_stock()
    offset = @at
    tag = @varint(offset)
    if tag == 0 and is_counted { reject(:stray_end, offset) }
    if tag == 0 { return }
    if tag < 4 { reject(:bad_tag, offset) }
    @read_field(outer + [Int(tag / 4)], Int(tag % 4), offset, parent)
  }
}

fn Reader.read_field(edit self, place: [Int], kind: Int, offset: Int, parent: Int?)
    fails Rejected | Dropped {
  depth = place.size - 1
  matching = @open[depth].matching.filter(i => @would_match(i, depth, place[depth]))
  @open[depth].seen.push(place[depth])
  path = matching.filter(i => @paths[i].size <= place.size).max_by(i => @paths[i].size)
  field = path.map(index => {
    Field { path: index, number: place[depth], offset, parent, value: :begin }
  })

  if kind == 0 {
    value = @varint(offset)
    @report(field, :integer(value))
  } else if kind == 1 {
    end = @contents_end(offset)
    if path is none {
      @skippable.add(Span { start: @at, end })
      @take_stock()
      @drop_at_lapse(end)
    }

    data = copy @input[@at..min(end, @input.size)]
    if end == @at or not data.is_empty() { @report(field, :bytes(data, end - @at)) }
    @pass(end)
  } else {
    end = if kind == 2 { some(@contents_end(offset)) } else { none }
    if place.size > @options.max_depth { reject(:too_deep, offset) }
    @report(field, :begin)
    @open.push(Container { end, matching })
    if end is some(stop) { @counted_ends.push(stop) }
    counted = @counted_ends.size
    @read_fields(place, offset, end is not none) catch Dropped(dropped) {
      if dropped.depth < place.size { fail dropped }
      @counted_ends.truncate(counted)
      @pass(@counted_ends[counted - 1])
    }

    if end is not none { _ = @counted_ends.pop() }
    @open.truncate(place.size)
    @report(field, :end)
  }

  if path is not none { @wanted.push(Span { start: offset, end: @at }) }
}

// Whether a path that matches an open container would match its next field, if that had this
// number.
fn Reader.would_match(self, path: Int, depth: Int, number: Int) -> Bool {
  step = @paths[path].get(depth) else return true
  earlier = @open[depth].seen.count(other => other == number)
  step.number == number and not (step.limit is some(limit) and earlier >= limit)
}

fn Reader.report(edit self, field: Field?, take value: Value) {
  if field is some(found) { @fields.push(Field { ..found, value }) }
}

fn range(size: Size) -> List<Int> { List.filled_by(size, i => i) }

test "the model reads a message that was worked by hand" {
  message: List<u8> = [
    0x04, 0x81, 0x2c, 0x0a, 4, 0x05, 2, 'h', 'i', 0x0f, 0x80, 0x80, 7, 0x00, 0x00,
  ]
  reading = read(message, [[Step { number: 3 }], [Step { number: 1 }]])
  expect reading.outcome.ending == :done(15)
  expect reading.outcome.fields == [
    Field { path: 1, number: 1, offset: 0, parent: none, value: :integer(300) },
    Field { path: 0, number: 3, offset: 9, parent: none, value: :begin },
    Field { path: 0, number: 32, offset: 10, parent: 9, value: :integer(7) },
    Field { path: 0, number: 3, offset: 9, parent: none, value: :end },
  ]
  expect reading.skippable == [Span { start: 5, end: 9 }, Span { start: 7, end: 9 }]
}
