// Decodes a message of 64 GiB in a built program, once with every byte fed and once with skips. The
// message is made as it's read, so it's never in memory or on a disk.

import nestpush { Decoder, Table }
import nestpush/writer

const tracks = 8
const track_size = 8 << 30
const chunk_size = 1 << 20

data Mismatch { what: Text }

fn main() {
  fed = decode(honors_skips: false)
  skipped = decode(honors_skips: true)
  expected = List.filled_by(tracks, track => u64(track))
  if fed.values != expected or skipped.values != expected { fail Mismatch { what: "values" } }
  if fed.size != skipped.size or fed.pushed != fed.size { fail Mismatch { what: "sizes" } }
  if skipped.pushed != skipped.size - tracks * track_size { fail Mismatch { what: "skips" } }
  Console.print("pushed {fed.pushed} bytes without skips, and {skipped.pushed} with them")
}

data Outcome { values: List<u64> = [], pushed: Int = 0, size: Int = 0 }

// Each track is a marked container with a counted one of frames, and then its own index.
fn decode(honors_skips: Bool) -> Outcome {
  var decoder = Decoder.new(Table.compile([[1, 2]])), outcome = Outcome {}
  frames = chunk_of_frames()
  for track in 0..tracks {
    var head = List<u8>(), tail = List<u8>()
    writer.begin_marked(edit head, 1)
    writer.begin_counted(edit head, 1, track_size)
    writer.integer(edit tail, 2, u64(track))
    writer.end(edit tail)

    if push(edit decoder, head, edit outcome) is :skip(size) and honors_skips {
      decoder.skip(size)
    } else {
      for _ in 0..track_size / chunk_size { _ = push(edit decoder, frames, edit outcome) }
    }

    _ = push(edit decoder, tail, edit outcome)
  }

  _ = push(edit decoder, [0], edit outcome)
  decoder.finish()
  Outcome { ..outcome, size: decoder.position }
}

fn push(edit decoder: Decoder, chunk: [u8], edit outcome: Outcome) -> nestpush.Request {
  outcome.pushed += chunk.size
  decoder.push(chunk, field => if field.value is :integer(n) { outcome.values.push(n) })
}

// A frame takes 4,096 bytes with its header. It has the wanted number, but at the wrong depth.
fn chunk_of_frames() -> List<u8> {
  var out = List<u8>()
  while out.size < chunk_size { writer.bytes(edit out, 2, List.filled(4093, u8(0x08))) }
  out
}
