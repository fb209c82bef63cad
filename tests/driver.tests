// Runs the real decoder, and records what it does in the model's terms.

import ../nestpush { Decoder, Field, Table }
import ./model

pub type Run { pub decoder: Decoder, pub fields: List<model.Field> = [] }

pub fn Run.new(paths: [List<Int>], max_depth: u32 = 64) -> Run {
  Run { decoder: Decoder.new(Table.compile(paths), max_depth) }
}

pub fn Run.push(edit self, chunk: [u8]) -> nestpush.Request {
  @decoder.push(chunk, field => record(edit @fields, field))
}

// Feeds every byte of the input, in chunks whose sizes come from `next_size`.
pub fn Run.feed(take self, input: [u8], next_size: fn() -> Size) -> model.Outcome {
  ending = @feed_all(input, next_size) catch nestpush.Rejected(rejected) {
    reason = model.Reason.from_name(rejected.reason.name) else panic("{rejected}")
    :rejected(model.Rejected { reason, offset: rejected.offset })
  }

  model.Outcome { fields: @fields, ending }
}

fn Run.feed_all(edit self, input: [u8], next_size: fn() -> Size) -> model.Ending {
  var at = 0
  loop {
    chunk = input[at..].first_items(next_size())
    if @push(chunk) is :done(used) {
      @decoder.finish()
      return :done(at + used)
    }

    if at == input.size { @decoder.finish() }
    at += chunk.size
  }
}

// Joins a value's pieces, and checks that each starts where the last one stopped.
fn record(edit fields: List<model.Field>, field: Field) {
  Field { path, number, offset, parent, .. } = field
  value: model.Value = match field.value {
    :integer(n) => :integer(n)
    :begin => :begin
    :end => :end
    :bytes(piece) => {
      if piece.data.is_empty() and piece.total > 0 { panic("an empty piece") }
      var data = List<u8>()
      if piece.at > 0 {
        earlier = fields.pop() else panic("a first piece is missing")
        :bytes(start, total) = earlier.value else panic("a piece follows another kind of value")
        same = model.Field { path, number, offset, parent, value: earlier.value }
        if earlier != same or start.size != piece.at or total != piece.total {
          panic("a piece doesn't continue the one before")
        }

        data.extend(start)
      }

      data.extend(piece.data)
      if piece.is_last() != (data.size == piece.total) { panic("is_last is wrong") }
      :bytes(data, piece.total)
    }
  }

  fields.push(model.Field { path, number, offset, parent, value })
}
