// The format's varints and headers. README.md describes the whole format.

import ./rules/headers

// The largest field number whose tag fits in 64 bits.
pub const max_field_number = (1 << 62) - 1

pub const max_varint_size = 9
pub const max_header_size = 2 * max_varint_size

pub type FieldNumber = Int where 1 <= it <= max_field_number
pub type VarintSize = Int where 1 <= it <= max_varint_size
pub type HeaderSize = Int where 1 <= it <= max_header_size

// A tag is a field's number, followed by two bits that hold one of these kinds.
pub const integer: u64 = 0
pub const bytes: u64 = 1
pub const counted: u64 = 2
pub const marked: u64 = 3

pub const end_marker: u64 = 0

// What a field's contents are. Raw contents aren't read as fields.
pub type Shape = counted | marked | raw

// The argument is an integer's value or the length of what follows, and 0 if there isn't one.
pub data Header { tag: u64, argument: u64, size: HeaderSize }

pub spec fn Header.meaning(self) -> headers.Header {
  headers.Header { tag: @tag, argument: @argument, size: @size }
}

pub fn tag(number: FieldNumber, kind: u64) -> u64 {
  require kind <= marked

  u64(number) * 4 + kind
}

pub fn number_of(tag: u64) -> Int { Int(tag >> 2) }

pub fn kind_of(tag: u64) -> u64 { tag & 3 }

// This is for a field that isn't an integer.
pub fn shape_of(tag: u64) -> Shape {
  match kind_of(tag) {
    format.bytes => :raw
    format.counted => :counted
    else => :marked
  }
}

// Reads the header at a position. The input needs room for the longest one, so that each varint
// takes a single load. Padding is safe: if the header ends inside the real bytes, the padding has
// no effect, and otherwise the header's size is larger than they are.
pub inline fn read_header(input: [u8], at: Size) -> Header {
  require at + max_header_size <= input.size
  claim headers.header(input[at..]) == result.meaning()

  // Most tags take one byte, and a predicted branch lets the argument's load start at once.
  (tag, tag_size) = if input[at] < 0x80 { (u64(input[at]), 1) } else { read_varint(input, at) }
  if number_of(tag) == 0 or kind_of(tag) == marked {
    return Header { tag, argument: 0, size: tag_size }
  }

  (argument, argument_size) = read_varint(input, at + tag_size)
  Header { tag, argument, size: tag_size + argument_size }
}

// The start of a header that a chunk ended in. It's empty between headers.
pub type PartialHeader { buffer: [u8; max_header_size], pub readonly size: Size }
  where size < max_header_size
  claim headers.header(@buffer[..@size]) is none

pub spec fn PartialHeader.bytes(self) -> [u8] { @buffer[..@size] }

pub fn PartialHeader.new() -> PartialHeader {
  claim result.size == 0

  PartialHeader { buffer: [0; max_header_size], size: 0 }
}

// Returns the next header if the chunk completes it, and how many bytes from `at` that took.
// Otherwise it holds on to the rest of the chunk. The count's type rules out 0, which is how an
// importer's build knows that the decoder's loops end.
pub inline fn PartialHeader.complete(edit self, chunk: [u8], at: Size) -> (Header, HeaderSize)? {
  require at <= chunk.size
  claim @has_joined(old self, chunk[at..], result)

  if @size == 0 and at + max_header_size <= chunk.size {
    header = read_header(chunk, at)
    (header, header.size)
  } else {
    @add(chunk[at..])
  }
}

// Whether this is what's held, and what's found, once the input is joined to what was held before.
spec fn PartialHeader.has_joined(
  self,
  before: PartialHeader,
  input: [u8],
  found: (Header, HeaderSize)?,
) -> Bool {
  joined = before.bytes() + input
  match found {
    some((header, used)) => headers.header(joined) == header.meaning()
      and before.size + used == header.size
      and @size == 0
    none => headers.header(joined) is none and @bytes() == joined
  }
}

// The slow way to complete a header, which copies it to where there's room for the longest one.
fn PartialHeader.add(edit self, input: [u8]) -> (Header, HeaderSize)? {
  claim if result is some((_, used)) { used <= input.size }
  claim @has_joined(old self, input, result)

  before = @size
  added = input.first_items(max_header_size - before)
  available = before + added.size
  @buffer[before..available].copy_from(added)
  header = read_header(@buffer, 0)

  is_whole = header.size <= available
  @size = if is_whole { 0 } else { available }
  if is_whole { (header, header.size - before) } else { none }
}

// Each 1 bit at the top of a varint's first byte stands for one more byte.
const varint_sizes: [VarintSize; 256] = count_varint_sizes()

fn count_varint_sizes() -> [VarintSize; 256] {
  var sizes: [VarintSize; 256] = [1; 256]
  for first in 0..256 { sizes[first] = u8(255 - first).leading_zeros() + 1 }
  sizes
}

// The next header's position waits on this, and a lookup has less latency than counting the bits.
pub inline fn varint_size(first: u8) -> VarintSize {
  claim result == headers.varint_size(first)

  varint_sizes[first]
}

pub inline fn read_varint(input: [u8], at: Size) -> (u64, VarintSize) {
  require at + max_varint_size <= input.size
  claim headers.varint(input[at..]) == headers.Varint { value: result.0, size: result.1 }

  size = varint_size(input[at])
  if size == max_varint_size { return (input.load_be64(at + 1), size) }

  // The first shift drops the bits that give the size, and the second drops the later bytes.
  proof shifts_give_value(input, at, size)
  ((input.load_be64(at) <<% size) >> (64 - 7 * size), size)
}

proof fn shifts_give_value(input: [u8], at: Size, size: Int) {
  require at + 8 <= input.size, 1 <= size <= 8
  claim (input.load_be64(at) <<% size) >> (64 - 7 * size)
    == headers.varint_value(input[at..at + size])

  word = input.load_be64(at)

  // The word is the varint's bytes, and then those that the shift drops.
  big_endian_join(input[at..at + size], input[at + size..at + 8])
  prove word == big_endian(input[at..at + 8])
  prove word >> (64 - 8 * size) == big_endian(input[at..at + size])

  prove (word <<% size) >> (64 - 7 * size) == (word >> (64 - 8 * size)) % (1 << (7 * size))
}

// Appends a varint in as few bytes as it takes.
pub fn put_varint(edit out: List<u8>, value: u64) {
  size = max(value.bit_width(), 1).ceil_div(7)
  if size >= max_varint_size {
    out.push(0xff)
    out.put_be64(value)
    return
  }

  size_bits = (u64(1) << size) - 2
  out.extend(((size_bits << (7 * size)) | value).be_bytes()[8 - size..])
}
