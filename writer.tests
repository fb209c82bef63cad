test "a message with every kind of field, worked by hand" {
  var inner = List<u8>(), out = List<u8>()
  bytes(edit inner, 1, "hi")
  integer(edit out, 1, 300)
  counted(edit out, 2, inner)
  begin_marked(edit out, 3)
  integer(edit out, 32, 7)
  end(edit out)
  end(edit out)
  expect out == [0x04, 0x81, 0x2c, 0x0a, 4, 0x05, 2, 'h', 'i', 0x0f, 0x80, 0x80, 7, 0x00, 0x00]
}
