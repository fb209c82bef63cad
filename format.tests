fn encoded(value: u64) -> List<u8> {
  var out = List<u8>()
  put_varint(edit out, value)
  out
}

fn padded(start: [u8], padding: u8) -> List<u8> {
  concat([start, List.filled(max_header_size, padding)])
}

test "varints, worked by hand" {
  expect encoded(0) == [0x00]
  expect encoded(127) == [0x7f]
  expect encoded(128) == [0x80, 0x80]
  expect encoded(300) == [0x81, 0x2c]
  expect encoded(0x4000) == [0xc0, 0x40, 0x00]
  expect encoded((1 << 56) - 1) == [0xfe, 0xff, 0xff, 0xff, 0xff, 0xff, 0xff, 0xff]
  expect encoded(1 << 56) == [0xff, 0x01, 0, 0, 0, 0, 0, 0, 0]
}

test "a varint reads back, whatever follows it" (value: u64, padding: u8) {
  expect read_varint(padded(encoded(value), padding), 0) == (value, encoded(value).size)
}

test "the smallest and largest number of each width read back" {
  for bits in 1..=64 {
    for value in [u64(1) << (bits - 1), u64.max_value() >> (64 - bits)] {
      expect read_varint(padded(encoded(value), 0xff), 0) == (value, min(bits.ceil_div(7), 9))
    }
  }
}

test "a varint may be longer than it needs to be" {
  expect read_varint(padded([0xff, 0, 0, 0, 0, 0, 0, 0, 5], 0), 0) == (5, 9)
}

test "only integers, bytes and counted containers have an argument" {
  expect read_header(padded([0x04], 7), 0) == Header { tag: tag(1, integer), argument: 7, size: 2 }
  expect read_header(padded([0x05], 7), 0) == Header { tag: tag(1, bytes), argument: 7, size: 2 }
  expect read_header(padded([0x06], 7), 0) == Header { tag: tag(1, counted), argument: 7, size: 2 }
  expect read_header(padded([0x07], 7), 0) == Header { tag: tag(1, marked), argument: 0, size: 1 }
  expect read_header(padded([0x00], 7), 0) == Header { tag: end_marker, argument: 0, size: 1 }
}

test "a header that's cut short is larger than the bytes it has" (
  number: FieldNumber,
  value: u64,
  padding: u8,
) {
  whole = encoded(tag(number, integer)) + encoded(value)
  for size in 0..whole.size {
    expect read_header(padded(whole[..size], padding), 0).size > size
  }
}
