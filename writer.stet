// Writes messages. Each function appends to a list, which the caller may send and clear between
// calls, so a message can be larger than memory. Nothing here checks that lengths and end markers
// match what's written around them.

pub module

must only panic explicitly

import ./format

pub type FieldNumber = format.FieldNumber

pub fn integer(edit out: List<u8>, number: FieldNumber, value: u64) {
  format.put_varint(edit out, format.tag(number, format.integer))
  format.put_varint(edit out, value)
}

pub fn bytes(edit out: List<u8>, number: FieldNumber, value: [u8]) {
  begin_bytes(edit out, number, u64(value.size))
  out.extend(value)
}

// Writes just the header of a bytes field. Exactly `length` bytes have to follow.
pub fn begin_bytes(edit out: List<u8>, number: FieldNumber, length: u64) {
  format.put_varint(edit out, format.tag(number, format.bytes))
  format.put_varint(edit out, length)
}

// Writes a counted container around fields that were written to another list.
pub fn counted(edit out: List<u8>, number: FieldNumber, fields: [u8]) {
  begin_counted(edit out, number, u64(fields.size))
  out.extend(fields)
}

// Writes just the header of a counted container. Exactly `length` bytes of fields have to follow.
pub fn begin_counted(edit out: List<u8>, number: FieldNumber, length: u64) {
  format.put_varint(edit out, format.tag(number, format.counted))
  format.put_varint(edit out, length)
}

// Begins a container whose length isn't known. Call `end` after its fields.
pub fn begin_marked(edit out: List<u8>, number: FieldNumber) {
  format.put_varint(edit out, format.tag(number, format.marked))
}

// Ends the innermost marked container, or the message if there isn't one.
pub fn end(edit out: List<u8>) { format.put_varint(edit out, format.end_marker) }
