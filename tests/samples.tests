// Makes random messages and paths. They use few field numbers, so that paths often match.

import random { Rng }
import ../writer
import ./driver { parse }
import ./model

const numbers: List<Int> = [1, 1, 1, 2, 2, 2, 31, 32, 5000, (1 << 62) - 1]

// Returns paths as `parse` reads them. Half of the lists have no limits.
pub fn paths(edit rng: Rng) -> Text {
  var distinct = Set<List<Int>>()
  for _ in 0..rng.below(5) {
    distinct.add(List.filled_by(1 + rng.below(4), _ => any_number(edit rng)))
  }

  has_limits = rng.below(2) == 0
  var limits = Map<List<Int>, Int>()  // Paths share the limits of the steps that they begin with.
  written = distinct.keys().map(path => {
    steps = List.filled_by(path.size, at => {
      limit = limits.get_or_insert(path[..=at], [0, 1, 1, 1, 1, 2, 2, 3][rng.below(8)])
      if has_limits and limit > 0 { "{path[at]}:{limit}" } else { "{path[at]}" }
    })

    steps.join(".")
  })

  written.join(" ")
}

pub fn message(edit rng: Rng) -> List<u8> {
  var out = fields(edit rng, 4)
  out.extend(fields(edit rng, 4))
  put_end(edit rng, edit out)
  out
}

// Returns a message with a few bytes changed, added or dropped, or with its end cut off.
pub fn damaged_message(edit rng: Rng) -> List<u8> {
  var out = message(edit rng)
  for _ in 0..=rng.below(3) {
    if out.is_empty() { break }
    at = rng.below(out.size)
    match rng.below(7) {
      0 => out[at] = out[at] +% 1
      1 => out[at] = out[at] -% 1
      2 => out[at] = u8(rng.below(256))
      3 => out.insert(at, u8(rng.below(12)))
      4 => _ = out.remove(at)
      // What may be an end marker becomes the start of another marked container.
      5 => if out[at..].find(0) is some(distance) { out[at + distance] = 0x07 }
      else => out.truncate(at)
    }
  }

  out
}

fn any_number(edit rng: Rng) -> Int { numbers[rng.below(numbers.size)] }

fn fields(edit rng: Rng, levels: Int) -> List<u8> {
  var out = List<u8>()
  for _ in 0..rng.below(6) {
    number = any_number(edit rng)
    match rng.below(if levels > 0 { 5 } else { 2 }) {
      0 => writer.integer(edit out, number, any_u64(edit rng) >> rng.below(64))
      1 => {
        size = rng.below(if rng.below(10) == 0 { 200 } else { 6 })
        writer.bytes(edit out, number, List.filled_by(size, _ => u8(rng.below(256))))
      }
      2 => writer.counted(edit out, number, fields(edit rng, levels - 1))
      3 => {
        writer.begin_marked(edit out, number)
        out.extend(fields(edit rng, levels - 1))
        put_end(edit rng, edit out)
      }
      else => {
        inner = fields(edit rng, levels - 1)
        put_padded(edit out, u64(number) * 4 + 2)
        put_padded(edit out, u64(inner.size))
        out.extend(inner)
      }
    }
  }

  out
}

fn any_u64(edit rng: Rng) -> u64 { (u64(rng.below(1 << 32)) << 32) | u64(rng.below(1 << 32)) }

fn put_end(edit rng: Rng, edit out: List<u8>) {
  if rng.below(8) == 0 { put_padded(edit out, 0) } else { writer.end(edit out) }
}

// The writer never uses more bytes than a varint needs, but another program may.
fn put_padded(edit out: List<u8>, value: u64) {
  out.push(0xff)
  out.put_be64(value)
}

test "the model accepts every sample" (seed: Int) {
  var rng = random.new(seed)
  whole = message(edit rng)
  expect model.read(whole, parse(paths(edit rng))).outcome.ending == :done(whole.size)
}

test "damaged samples are rejected for every reason" {
  var rng = random.new(1), reasons = Set<model.Reason>()
  for _ in 0..300 {
    reading = model.read(damaged_message(edit rng), [], model.Options { max_depth: 3 })
    if reading.outcome.ending is :rejected(rejected) { reasons.add(rejected.reason) }
  }

  expect reasons == Set.of(model.Reason.all)
}
