#!/bin/sh
# Adds the package to a new project, as a user would, and releases a program with its own `visit`.
# That build checks `push` and `skim` again, and fails if one of their guards needs a long proof.
set -eu

package=$PWD
project=$(mktemp -d)
trap 'rm -rf "$project"' EXIT
cd "$project"

stet new . tool empty
stet add "$package" acme/nestpush > added.txt 2>&1 || { cat added.txt; exit 1; }
if grep -E 'unproved guard|may not terminate' added.txt; then exit 1; fi

rm -f src/*.tests

# Releases the program that's on standard input, which then has to print $1.
release() {
  cat > src/main.stet
  stet release > released.txt 2>&1 || { cat released.txt; exit 1; }
  test "$(out/main)" = "$1"
}

release "[0] 1" <<'END'
import acme/nestpush { Decoder, Table }

data TooMany {}

// A program with no limits only has these failures to handle.
fn compile(paths: [List<Int>]) -> Table {
  Table.compile(paths) catch e {
    match e {
      :empty(path) | :bad_number(path) | :duplicate(path) => panic("path {path} is bad")
    }
  }
}

fn main() {
  var decoder = Decoder.new(compile([[1], [3, 1]])), paths = List<Int>()
  _ = decoder.push([0x04, 5, 0x0f], field => paths.push(field.path))
  _ = decoder.skim([0x04, 6, 0x00, 0x00], field => {
    if paths.size > 1 { fail TooMany {} }
    Console.print("{paths} {field.path}")
  })

  decoder.finish()
}
END

# It shouldn't have to repeat the package's proofs either.
if grep '^Proved' released.txt; then exit 1; fi

# A program may ask for proofs of its own, which then cover each call that it makes to the package.
# So this one makes every call that there is, and acts on each kind of request.
release "[1, 4, 0, 2, 2]" <<'END'
must only panic explicitly
must terminate

import acme/nestpush { Decoder, Step, Table }
import acme/nestpush/writer

fn main() {
  var inner = List<u8>(), head = List<u8>(), middle = List<u8>(), tail = List<u8>()
  writer.bytes(edit inner, 1, "hi")
  writer.counted(edit head, 1, inner)
  writer.begin_bytes(edit head, 2, 100)
  writer.begin_marked(edit middle, 3)
  writer.begin_counted(edit middle, 2, 100)
  writer.integer(edit tail, 4, 5)
  writer.end(edit tail)
  writer.end(edit tail)

  var decoder = Decoder.new(Table.compile([[1, 1], [3, 4]])), numbers = List<Int>()
  request = decoder.push(head, field => if field.value is :bytes(piece) and piece.is_last() {
    numbers.push(field.number)
  })

  if request is :skip(count) { decoder.skip(count / 2) }
  decoder.skip(decoder.skippable())
  if decoder.skim(middle, _ => {}) is :skip(count) { decoder.skip(count) }
  if decoder.skim(tail, field => numbers.push(field.number)) is :done(used) {
    numbers.push(tail[used..].size)
  }

  decoder.finish()

  var limited = Decoder.new(Table.compile_limited([[Step { number: 2, limit: 1 }]]))
  _ = limited.push([0x08, 5, 0x08, 6], field => numbers.push(field.number))
  limited.next_message()
  _ = limited.push([0x08, 7, 0x08, 8], field => numbers.push(field.number))
  if limited.is_satisfied() { Console.print("{numbers}") }
}
END

# Releases a program that runs the code in $2, and then has to print the position $1.
release_skipping() {
  release "$1" <<END
must only panic explicitly

import acme/nestpush { Decoder, Table }

fn main() {
  var decoder = Decoder.new(Table.compile([[1]]))
  $2
  Console.print("{decoder.position}")
}
END
}

release_skipping 2 '_ = decoder.push([0x09, 100], _ => {})
  decoder.skip(0)'
release_skipping 102 'if decoder.push([0x09, 100], _ => {}) is :skip(n) {
    decoder.skip(n / 2)
    decoder.skip(n - n / 2)
  }'
release_skipping 102 'if decoder.push([0x09, 100], _ => {}) is :skip(n) {
    decoder.skip(min(n, 16))
    decoder.skip(n - min(n, 16))
  }'

# These functions take any decoder and any size, so they stand for every way to split an offer.
release 408 <<'END'
must only panic explicitly
must terminate

import acme/nestpush { Decoder, Offset, Table }

pub fn skip_nothing(edit decoder: Decoder) { decoder.skip(0) }

pub fn split_offer(edit decoder: Decoder, first: Offset) {
  size = decoder.skippable()
  if first > size { return }
  decoder.skip(first)
  decoder.skip(size - first)
}

pub fn split_by_position(edit decoder: Decoder, first: Offset) {
  end = decoder.position + decoder.skippable()
  if first > decoder.skippable() { return }
  decoder.skip(first)
  decoder.skip(end - decoder.position)
}

// A request is never for 0 bytes, so one can always be split off.
pub fn split_request(edit decoder: Decoder, chunk: [u8], is_skimming: Bool) {
  request = if is_skimming { decoder.skim(chunk, _ => {}) } else { decoder.push(chunk, _ => {}) }
  :skip(size) = request else return
  decoder.skip(1)
  decoder.skip(size - 1)
}

fn main() {
  var decoder = Decoder.new(Table.compile([[1]]))
  skip_nothing(edit decoder)
  _ = decoder.push([0x09, 100], _ => {})
  split_offer(edit decoder, 30)
  _ = decoder.push([0x09, 100], _ => {})
  split_by_position(edit decoder, 30)
  for is_skimming in [false, true] { split_request(edit decoder, [0x09, 100], is_skimming) }
  Console.print("{decoder.position}")
}
END

# README.md's examples print what they're said to. The last one reads the demo's sample.
block() {
  sed -n "/^## $1/,/^## /p" "$package/README.md" | sed -n '/^```'"$2"'$/,/^```$/p' | sed '1d;$d'
}

stet build "$package/demo/main.stet" -o demo
./demo sample otters.bin 100000000000
awk '{ print } /^limits / { print "  may read otters.bin" }' package.stet > granted.txt
mv granted.txt package.stet
for section in "A first program" "Limits" "One message after another" "Reading a file"; do
  block "$section" stet > src/main.stet
  block "$section" text > expected.txt
  stet run > printed.txt
  diff expected.txt printed.txt
done
