// Shows what the plain reader does with many bytes at once.

import ../rules/headers { Header }
import ../rules/reader { Setup, State, read }

// It doesn't matter where a message is cut into chunks.
pub proof fn reads_in_turn(setup: Setup, state: State, first: [u8], second: [u8]) {
  decreases (first.size, state.open.size)
  claim read(setup, state, first + second) == read(setup, read(setup, state, first), second)

  if not state.open.is_empty() {
    if state.position >= state.inner().end {
      reads_in_turn(setup, state.closed(), first, second)
    } else if not first.is_empty() {
      reads_in_turn(setup, reader.read_byte(setup, state, first[0]), first[1..], second)
    }
  }
}

// The state after these bytes of raw contents.
pub spec fn after_raw(state: State, bytes: [u8]) -> State {
  require not state.open.is_empty()

  inner = state.inner()
  added =
    reader.byte_events(inner.label, bytes, state.position - inner.start, inner.end - inner.start)
  State { ..state, position: state.position + bytes.size, events: state.events + added }
}

pub proof fn reads_raw(setup: Setup, state: State, bytes: [u8], size: Int) {
  require not state.open.is_empty() and state.inner().shape is :raw
  require 0 <= size <= bytes.size and state.position + size <= state.inner().end
  decreases size
  claim read(setup, state, bytes) == read(setup, after_raw(state, bytes[..size]), bytes[size..])

  if size > 0 {
    next = reader.read_byte(setup, state, bytes[0])
    reads_raw(setup, next, bytes[1..], size - 1)
  }
}

// Whether the next byte belongs to a header.
pub spec fn expects_header(state: State) -> Bool {
  not state.open.is_empty()
    and state.inner().shape is not :raw
    and state.position < state.inner().end
    and headers.header(state.held) is none
}

pub proof fn reads_header(setup: Setup, state: State, bytes: [u8]) {
  require expects_header(state)
  decreases bytes.size

  spec offset = state.position - state.held.size
  spec room = state.inner().end - state.position

  claim match headers.header(state.held + bytes) {
    some(header) if header.size - state.held.size <= room => {
      used = header.size - state.held.size
      after = State { ..state, position: state.position + used, held: [] }
      used > 0
        and read(setup, state, bytes)
          == read(setup, reader.read_header(setup, after, header, offset), bytes[used..])
    }
    _ if bytes.size >= room => read(setup, state, bytes) == state.rejected(:overrun, offset)
    else => read(setup, state, bytes)
      == State { ..state, position: state.position + bytes.size, held: state.held + bytes }
  }

  joined = state.held + bytes
  headers.header_of_start(joined, state.held.size)
  if not bytes.is_empty() {
    if headers.header(state.held + [bytes[0]]) is none and room > 1 {
      next = reader.read_byte(setup, state, bytes[0])
      reads_header(setup, next, bytes[1..])
    }
  }
}

// Raw contents that are all there come out, and leave nothing open. `state` is just after a header.
pub proof fn reads_value(setup: Setup, state: State, header: Header, offset: Int, bytes: [u8]) {
  require not state.open.is_empty() and state.held.is_empty() and header.tag >= 4

  spec field = reader.field_of(setup, state, header, offset)
  spec size = header.argument
  spec added = reader.value_events(field.label, bytes[..size], 0, size)

  claim if field.shape is :raw
      and 0 <= size <= min(bytes.size, state.inner().end - state.position)
      and (header.tag % 4 == 1 or state.open.size <= setup.max_depth) {
    read(setup, reader.read_header(setup, state, header, offset), bytes) == read(
      setup,
      State { ..state, position: state.position + size, events: state.events + added },
      bytes[size..],
    )
  }

  opened = reader.read_header(setup, state, header, offset)
  if field.shape is :raw and 0 <= size <= bytes.size and not opened.open.is_empty() {
    reads_raw(setup, opened, bytes, size)
  }
}

pub proof fn stays_ended(setup: Setup, state: State, bytes: [u8]) {
  claim not state.open.is_empty() or read(setup, state, bytes) == state
}

// A message only ends by reading its end marker.
pub proof fn needs_a_byte_to_end(setup: Setup, state: State) {
  decreases state.open.size
  claim state.is_done() or not read(setup, state, []).is_done()

  if not state.open.is_empty() { needs_a_byte_to_end(setup, state.closed()) }
}
