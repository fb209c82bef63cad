// The helpers that the decoder's tests share. They run the real decoder, and record what it does in
// the model's terms.

import codec
import random { Rng }
import ../nestpush { Decoder, Field, Step, Table }
import ./model

// How a caller treats skip requests. An erratic one chooses again for each chunk, between `push`
// and `skim`, and between honoring a request wholly, in part and not at all.
pub type Habit = feeds_all | skims | skims_and_skips | pushes_and_skips | erratic

pub type Run {
  pub decoder: Decoder,
  pub fields: List<model.Field> = [],

  // What the decoder offered to skip after each call. The span is empty if it offered nothing.
  pub offers: List<model.Span> = [],

  // The offset after each call that didn't fail, and whether the decoder was then satisfied.
  pub satisfied: List<(Int, Bool)> = [],

  // Where the caller skimmed or skipped, in order.
  pub lapses: List<model.Span> = [],
}

// Reads paths as the demo writes them, such as "2.1:1 3".
pub fn parse(paths: Str) -> List<List<model.Step>> {
  paths.words().map(path => path.split('.').map(step => {
    (number, limit) = step.cut(':')
    model.Step { number: whole_number(number), limit: limit.map(whole_number) }
  }))
}

fn whole_number(text: Str) -> Int { text.to_int() else panic("{text} isn't a number") }

// Paths with no limits go through `Table.compile`, as a user's would.
pub fn compile(paths: Str) -> Table {
  steps = parse(paths)
  if not paths.has(':') {
    return Table.compile(steps.map(path => path.map(step => step.number)))
  }

  Table.compile_limited(steps.map(path => path.map(step => Step {
    number: step.number,
    limit: step.limit,
  })))
}

pub fn start(paths: Str, max_depth: u32 = 64) -> Run {
  Run { decoder: Decoder.new(compile(paths), max_depth) }
}

// A failure of the caller's own, for a `visit` to fail with.
pub data Full {}

pub fn hex(text: Str) -> List<u8> {
  codec.from_hex(text.replace(" ", "")) else panic("{text} isn't hex")
}

pub fn values(run: Run) -> List<model.Value> { run.fields.map(field => field.value) }

pub fn Run.push(edit self, chunk: [u8]) -> nestpush.Request {
  @decoder.push(chunk, field => record(edit @fields, field))
}

pub fn Run.skim(edit self, chunk: [u8]) -> nestpush.Request {
  @decoder.skim(chunk, field => record(edit @fields, field))
}

// Feeds the input in chunks of random sizes, from 0 to `largest`.
pub fn Run.feed(
  edit self,
  input: [u8],
  habit: Habit,
  largest: Size,
  edit rng: Rng,
) -> model.Outcome {
  ending = @feed_all(input, habit, largest, edit rng) catch nestpush.Rejected(rejected) {
    reason = model.Reason.from_name(rejected.reason.name) else panic("{rejected}")
    :rejected(model.Rejected { reason, offset: rejected.offset })
  }

  model.Outcome { fields: @fields, ending }
}

fn Run.feed_all(
  edit self,
  input: [u8],
  habit: Habit,
  largest: Size,
  edit rng: Rng,
) -> model.Ending {
  var at = 0
  loop {
    chunk = input[at..].first_items(rng.below(largest + 1))
    skims = habit is :skims | :skims_and_skips or (habit is :erratic and rng.below(4) == 0)
    if skims { @lapses.push(model.Span { start: at, end: at + chunk.size }) }
    request = if skims { @skim(chunk) } else { @push(chunk) }
    @satisfied.push((@decoder.position, @decoder.is_satisfied()))
    if request is :done(used) {
      @decoder.finish()
      return :done(at + used)
    }

    if at == input.size { @decoder.finish() }
    at += chunk.size
    offered = if request is :skip(size) { size } else { 0 }
    @offers.push(model.Span { start: at, end: at + offered })
    if size_to_skip(habit, min(offered, input.size - at), edit rng) is some(size) {
      @lapses.push(model.Span { start: at, end: at })
      @decoder.skip(size)
      at += size
      @satisfied.push((at, @decoder.is_satisfied()))
      @offers.push(model.Span { start: at, end: at + @decoder.skippable() })
    }
  }
}

fn size_to_skip(habit: Habit, most: Size, edit rng: Rng) -> Size? {
  match habit {
    :feeds_all | :skims => none
    :skims_and_skips | :pushes_and_skips => most
    :erratic => match rng.below(4) {
      0 => most
      1 => rng.below(most + 1)
      else => none
    }
  }
}

// Feeds the input to a new decoder.
pub fn outcome(
  input: [u8],
  paths: Str,
  habit: Habit,
  largest: Size,
  edit rng: Rng,
  max_depth: u32 = 64,
) -> model.Outcome {
  var run = start(paths, max_depth)
  run.feed(input, habit, largest, edit rng)
}

// Joins a value's pieces, and checks that each starts where the last one stopped.
fn record(edit fields: List<model.Field>, field: Field) {
  Field { path, number, offset, parent, .. } = field
  value: model.Value = match field.value {
    :integer(n) => :integer(n)
    :begin => :begin
    :end => :end
    :bytes(piece) => {
      if piece.data.is_empty() and piece.total > 0 { panic("an empty piece") }
      var data = List<u8>()
      if piece.at > 0 {
        earlier = fields.pop() else panic("a first piece is missing")
        :bytes(start, total) = earlier.value else panic("a piece follows another kind of value")
        same = model.Field { path, number, offset, parent, value: earlier.value }
        if earlier != same or start.size != piece.at or total != piece.total {
          panic("a piece doesn't continue the one before")
        }

        data.extend(start)
      }

      data.extend(piece.data)
      if piece.is_last() != (data.size == piece.total) { panic("is_last is wrong") }
      :bytes(data, piece.total)
    }
  }

  fields.push(model.Field { path, number, offset, parent, value })
}
