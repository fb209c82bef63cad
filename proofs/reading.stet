// Shows what the plain reader does with many bytes at once.

import ../rules/headers { Header }
import ../rules/reader { Setup, State, read }

// Whether the reader would go on to the next byte without first taking an offer.
pub spec fn is_ready(setup: Setup, state: State) -> Bool {
  not setup.is_skimming or state.skimmed() == state
}

pub proof fn skimming_twice_is_once(state: State) {
  claim state.skimmed().skimmed() == state.skimmed()

  // The field that was given up is still the outermost one that may be skipped.
  if state.offer() > 0 {
    depth = reader.skip_depth(state.open)
    again = reader.skip_depth(state.skimmed().open)
    prove reader.may_skip(state.skimmed().open, depth)
    prove reader.may_skip(state.open, again)
    prove again == depth
  }
}

// It doesn't matter where a message is cut into chunks.
pub proof fn reads_in_turn(setup: Setup, state: State, first: [u8], second: [u8]) {
  decreases (first.size, state.open.size)
  claim read(setup, state, first + second) == read(setup, read(setup, state, first), second)

  if not state.open.is_empty() {
    if state.position >= state.inner().end {
      reads_in_turn(setup, state.closed(), first, second)
    } else if first.is_empty() {
      skimming_twice_is_once(state)
    } else {
      ready = if setup.is_skimming { state.skimmed() } else { state }
      reads_in_turn(setup, reader.read_byte(setup, ready, first[0]), first[1..], second)
    }
  }
}

// The state after these bytes of raw contents.
pub spec fn after_raw(state: State, bytes: [u8]) -> State {
  require not state.open.is_empty()

  inner = state.inner()
  added =
    reader.byte_events(inner.label, bytes, state.position - inner.start, inner.end - inner.start)
  State { ..state, position: state.position + bytes.size, events: state.events + added }
}

pub proof fn reads_raw(setup: Setup, state: State, bytes: [u8], size: Int) {
  require not state.open.is_empty() and state.inner().shape is :raw and is_ready(setup, state)
  require 0 <= size <= bytes.size and state.position + size <= state.inner().end
  decreases size
  claim read(setup, state, bytes) == read(setup, after_raw(state, bytes[..size]), bytes[size..])

  if size > 0 {
    next = reader.read_byte(setup, state, bytes[0])
    reads_raw(setup, next, bytes[1..], size - 1)
  }
}

// Whether the next byte belongs to a header.
pub spec fn expects_header(state: State) -> Bool {
  not state.open.is_empty()
    and state.inner().shape is not :raw
    and state.position < state.inner().end
    and headers.header(state.held) is none
}

pub proof fn reads_header(setup: Setup, state: State, bytes: [u8]) {
  require expects_header(state) and (not setup.is_skimming or reader.skip_depth(state.open) == 0)
  decreases bytes.size

  spec offset = state.position - state.held.size
  spec room = state.inner().end - state.position

  claim match headers.header(state.held + bytes) {
    some(header) if header.size - state.held.size <= room => {
      used = header.size - state.held.size
      after = State { ..state, position: state.position + used, held: [] }
      used > 0
        and read(setup, state, bytes)
          == read(setup, reader.read_header(setup, after, header, offset), bytes[used..])
    }
    _ if bytes.size >= room => read(setup, state, bytes) == state.rejected(:overrun, offset)
    else => read(setup, state, bytes)
      == State { ..state, position: state.position + bytes.size, held: state.held + bytes }
  }

  joined = state.held + bytes
  headers.header_of_start(joined, state.held.size)
  if not bytes.is_empty() {
    if headers.header(state.held + [bytes[0]]) is none and room > 1 {
      next = reader.read_byte(setup, state, bytes[0])
      reads_header(setup, next, bytes[1..])
    }
  }
}

// Raw contents that are all there come out, and leave nothing open. `state` is just after a header.
pub proof fn reads_value(setup: Setup, state: State, header: Header, offset: Int, bytes: [u8]) {
  require not state.open.is_empty() and state.held.is_empty() and header.tag >= 4
  require 0 <= header.argument <= min(bytes.size, state.inner().end - state.position)

  spec field = reader.field_of(setup, state, header, offset)
  spec open = reader.counting(setup.paths, state.open, header.tag / 4)
  spec size = header.argument
  spec added = reader.value_events(field.label, bytes[..size], 0, size)
  spec after = State {
    ..state,
    open,
    position: state.position + size,
    events: state.events + added,
  }

  spec is_skimmed = header.tag % 4 == 2
    and setup.is_skimming
    and field.is_spent
    and state.open.size <= setup.max_depth

  claim if (header.tag % 4 == 1 or is_skimmed)
      and (size == 0 or not setup.is_skimming or reader.skip_depth(open) == 0) {
    read(setup, reader.read_header(setup, state, header, offset), bytes)
      == read(setup, after, bytes[size..])
  }

  if header.tag % 4 != 1 and not is_skimmed { return }
  opened = reader.read_header(setup, state, header, offset)
  prove opened.open == open + [field] and opened.open[..open.size] == open
  if size == 0 {
    prove opened.closed() == after
  } else if not setup.is_skimming or reader.skip_depth(open) == 0 {
    ready = if setup.is_skimming { opened.skimmed() } else { opened }
    unfold reader.skip_depth(opened.open)
    prove ready == State { ..state, open: open + [reader.Open { ..field, shape: :raw }] }
    skimming_twice_is_once(opened)
    prove read(setup, ready, bytes) == read(setup, opened, bytes)
    reads_raw(setup, ready, bytes, size)
    prove after_raw(ready, bytes[..size]).closed() == after
  }
}

pub proof fn stops_at_end(setup: Setup, state: State, bytes: [u8]) {
  require not state.open.is_empty() and state.position == state.inner().end
  claim read(setup, state, bytes)
    == if state.inner().shape is :marked {
      state.rejected(:unclosed, state.position)
    } else {
      read(setup, state.closed(), bytes)
    }
}

pub proof fn catching_up_changes_nothing(setup: Setup, state: State, bytes: [u8]) {
  decreases state.open.size
  claim read(setup, state.caught_up(), bytes) == read(setup, state, bytes)

  if not state.open.is_empty() { catching_up_changes_nothing(setup, state.closed(), bytes) }
}

pub proof fn stays_ended(setup: Setup, state: State, bytes: [u8]) {
  claim not state.open.is_empty() or read(setup, state, bytes) == state
}

// A message only ends by reading its end marker.
pub proof fn needs_a_byte_to_end(setup: Setup, state: State) {
  decreases state.open.size
  claim state.is_done() or not read(setup, state, []).is_done()

  if not state.open.is_empty() { needs_a_byte_to_end(setup, state.closed()) }
}
