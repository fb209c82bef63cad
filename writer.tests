test "a message with every kind of field, worked by hand" {
  var inner = List<u8>(), out = List<u8>()
  bytes(edit inner, 1, "hi")
  integer(edit out, 1, 300)
  counted(edit out, 2, inner)
  begin_marked(edit out, 3)
  integer(edit out, 32, 7)
  end(edit out)
  end(edit out)
  expect out == [0x04, 0x81, 0x2c, 0x0a, 4, 0x05, 2, 'h', 'i', 0x0f, 0x80, 0x80, 7, 0x00, 0x00]
}

test "a header reads back, with any number and any value or length" (number: FieldNumber, n: u64) {
  argument = each(n, u64.max_value() - n)
  kind = each(format.integer, format.bytes, format.counted, format.marked)
  var out = List<u8>()
  match kind {
    format.integer => integer(edit out, number, argument)
    format.bytes => begin_bytes(edit out, number, argument)
    format.counted => begin_counted(edit out, number, argument)
    else => begin_marked(edit out, number)
  }

  header = format.read_header(out + List.filled(format.max_header_size, u8(0)), 0)
  expect format.number_of(header.tag) == number and format.kind_of(header.tag) == kind
  expect header.argument == if kind == format.marked { 0 } else { argument }
  expect header.size == out.size
}
