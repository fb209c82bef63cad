// Defines varints and headers for the proofs, from README.md's description and without the code.

pub spec data Varint { value: Int, size: Int }

// The argument is an integer's value or a length, and 0 if there isn't one.
pub spec data Header { tag: Int, argument: Int, size: Int }

// Each leading 1 bit of a varint's first byte stands for one more byte.
pub spec fn varint_size(first: u8) -> Int {
  claim 1 <= result <= 9

  match first {
    0x00..=0x7f => 1
    0x80..=0xbf => 2
    0xc0..=0xdf => 3
    0xe0..=0xef => 4
    0xf0..=0xf7 => 5
    0xf8..=0xfb => 6
    0xfc..=0xfd => 7
    0xfe => 8
    0xff => 9
  }
}

// The number in a varint's bytes. Each of them adds 7 bits, except that the ninth adds 8.
pub spec fn varint_value(bytes: [u8]) -> Int {
  opaque

  claim result >= 0

  if bytes.size == 9 { big_endian(bytes[1..]) } else { big_endian(bytes) % (1 << (7 * bytes.size)) }
}

// The varint that these bytes start with, or none if they don't have all of it.
pub spec fn varint(bytes: [u8]) -> Varint? {
  if bytes.is_empty() { return none }
  size = varint_size(bytes[0])
  if size <= bytes.size { Varint { value: varint_value(bytes[..size]), size } } else { none }
}

// The header that these bytes start with, or none if they don't have all of it.
pub spec fn header(bytes: [u8]) -> Header? {
  opaque

  claim if result is some(found) {
    1 <= found.size <= min(bytes.size, 18) and found.tag >= 0 and found.argument >= 0
  }

  claim bytes.size < 18 or result is not none

  tag = try varint(bytes)
  if tag.value < 4 or tag.value % 4 == 3 {
    return Header { tag: tag.value, argument: 0, size: tag.size }
  }

  argument = try varint(bytes[tag.size..])
  Header { tag: tag.value, argument: argument.value, size: tag.size + argument.size }
}

// A header doesn't depend on what follows it, and no part of one is a header too.
pub proof fn header_of_start(bytes: [u8], size: Int) {
  require 0 <= size <= bytes.size
  claim header(bytes[..size])
    == if header(bytes) is some(found) and found.size <= size { some(found) } else { none }
}

// A tag or an argument below 128 may take a single byte, which is then its value.
pub proof fn short_header(bytes: [u8]) {
  require bytes.size >= 2 and 4 <= bytes[0] < 0x80 and bytes[0] % 4 != 3
  require 1 + varint_size(bytes[1]) <= bytes.size
  claim header(bytes) is some(found)
    and found.tag == bytes[0]
    and found.size == 1 + varint_size(bytes[1])
    and (bytes[1] >= 0x80 or found.argument == bytes[1])
}
