// The package's promises, as they apply to the plain reader.

import ../rules/headers { Header }
import ../rules/reader { Setup, State, read }
import ../rules/wanted
import ./limits
import ./nesting { are_nested }
import ./reading

// A child that claims more bytes than any enclosing container has left is rejected at its header.
// The bytes may end with that header, and nothing comes out of them.
pub proof fn overrun_is_rejected(setup: Setup, state: State, bytes: [u8], outer: Int) {
  require are_nested(setup.paths, state.open) and reading.expects_header(state)
  require 0 <= outer < state.open.size and reading.is_ready(setup, state)

  spec offset = state.position - state.held.size

  claim if headers.header(state.held + bytes) is some(header)
      and offset + header.size + length_in(header) > state.open[outer].end {
    read(setup, state, bytes) == state.rejected(:overrun, offset)
  }

  reading.reads_header(setup, state, bytes)
}

// How many bytes a header says that its field has.
pub spec fn length_in(header: Header) -> Int {
  if header.tag >= 4 and header.tag % 4 is 1 | 2 { header.argument } else { 0 }
}

// Whatever bytes an offer covers, nothing would come out of them if they were read.
pub proof fn offer_hides_nothing(setup: Setup, state: State, bytes: [u8]) {
  require are_nested(setup.paths, state.open)
    and 0 < bytes.size <= state.offer()
    and not setup.is_skimming
  claim read(setup, state, bytes).events == state.events

  is_silent(setup, state, bytes, reader.skip_depth(state.open))
}

// If the rest of a message is valid, it gives the same events and ending after a skip of any size
// that was offered.
pub proof fn skip_changes_nothing(setup: Setup, state: State, rest: [u8], size: Int) {
  require are_nested(setup.paths, state.open) and read(setup, state, rest).is_done()
  require 0 <= size <= state.offer() and not setup.is_skimming
  claim size <= rest.size
    and read(setup, state.skipped(size), rest[size..]) == read(setup, state, rest)

  if state.offer() > 0 {
    depth = reader.skip_depth(state.open)
    giving_up_changes_nothing(setup, state, rest, depth)
    reading.reads_raw(setup, state.given_up(depth), rest, min(size, rest.size))
    moved = State { ..state.skimmed(), position: state.position + size }
    reading.catching_up_changes_nothing(setup, moved, rest[size..])
  }
}

// The same is true after a chunk has been skimmed.
pub proof fn skim_changes_nothing(setup: Setup, state: State, chunk: [u8], rest: [u8]) {
  require are_nested(setup.paths, state.open) and read(setup, state, chunk + rest).is_done()
  require not setup.is_skimming
  decreases (chunk.size, state.open.size)

  spec skimming = Setup { ..setup, is_skimming: true }

  claim read(setup, read(skimming, state, chunk), rest) == read(setup, state, chunk + rest)

  if state.open.is_empty() { return }
  if state.position >= state.inner().end {
    if state.inner().shape is not :marked {
      skim_changes_nothing(setup, state.closed(), chunk, rest)
    }
  } else {
    ready = state.skimmed()
    if state.offer() > 0 {
      giving_up_changes_nothing(setup, state, chunk + rest, reader.skip_depth(state.open))
    }

    if chunk.is_empty() { return }
    next = reader.read_byte(setup, ready, chunk[0])
    nesting.byte_stays_nested(setup, ready, chunk[0])
    skim_changes_nothing(setup, next, chunk[1..], rest)
  }
}

// Once every open field is spent, no bytes give anything, or open a field that isn't spent.
pub proof fn stays_spent(setup: Setup, state: State, bytes: [u8]) {
  require are_nested(setup.paths, state.open) and reader.are_spent_from(state.open, 0)
  decreases (bytes.size, state.open.size)

  spec after = read(setup, state, bytes)

  claim after.events == state.events and reader.are_spent_from(after.open, 0)

  if state.open.is_empty() { return }
  if state.position >= state.inner().end {
    stays_spent(setup, state.closed(), bytes)
  } else {
    ready = if setup.is_skimming { state.skimmed() } else { state }
    if bytes.is_empty() { return }
    byte_stays_inside(setup, ready, bytes[0], 0)
    stays_spent(setup, reader.read_byte(setup, ready, bytes[0]), bytes[1..])
  }
}

// Nor does a skip.
pub proof fn skip_stays_spent(setup: Setup, state: State, size: Int) {
  require are_nested(setup.paths, state.open) and reader.are_spent_from(state.open, 0)
  claim state.skipped(size).events == state.events
    and reader.are_spent_from(state.skipped(size).open, 0)

  catches_up_silently(State { ..state.skimmed(), position: state.position + size })
}

proof fn catches_up_silently(state: State) {
  require every field in state.open { field.is_spent and field.label is none }
  decreases state.open.size
  claim state.caught_up().events == state.events
    and reader.are_spent_from(state.caught_up().open, 0)

  if not state.open.is_empty() { catches_up_silently(state.closed()) }
}

proof fn giving_up_changes_nothing(setup: Setup, state: State, rest: [u8], depth: Int) {
  require are_nested(setup.paths, state.open) and read(setup, state, rest).is_done()
  require reader.may_skip(state.open, depth) and not setup.is_skimming
  decreases (rest.size, state.open.size)
  claim read(setup, state.given_up(depth), rest) == read(setup, state, rest)

  if state.position >= state.inner().end {
    if depth < state.open.size - 1 {
      giving_up_changes_nothing(setup, state.closed(), rest, depth)
    }
  } else {
    next = reader.read_byte(setup, state, rest[0])
    byte_stays_inside(setup, state, rest[0], depth)
    prove not next.open.is_empty()
    prove reader.read_byte(setup, state.given_up(depth), rest[0]) == next.given_up(depth)
    giving_up_changes_nothing(setup, next, rest[1..], depth)
  }
}

proof fn is_silent(setup: Setup, state: State, bytes: [u8], depth: Int) {
  require are_nested(setup.paths, state.open) and not setup.is_skimming
  require reader.may_skip(state.open, depth)
    and state.position + bytes.size <= state.open[depth].end
  decreases (bytes.size, state.open.size)
  claim read(setup, state, bytes).events == state.events

  if state.position >= state.inner().end {
    if depth < state.open.size - 1 {
      is_silent(setup, state.closed(), bytes, depth)
    } else {
      closes_silently(setup, state, bytes)
    }
  } else if not bytes.is_empty() {
    next = reader.read_byte(setup, state, bytes[0])
    byte_stays_inside(setup, state, bytes[0], depth)
    if not next.open.is_empty() { is_silent(setup, next, bytes[1..], depth) }
  }
}

proof fn closes_silently(setup: Setup, state: State, bytes: [u8]) {
  require bytes.is_empty() and every field in state.open { field.label is none }
  decreases state.open.size
  claim read(setup, state, bytes).events == state.events

  if not state.open.is_empty() { closes_silently(setup, state.closed(), bytes) }
}

// A byte in a field that's spent gives nothing, and only an end marker gets the reader out of it.
proof fn byte_stays_inside(setup: Setup, state: State, byte: u8, depth: Int) {
  require are_nested(setup.paths, state.open) and 0 <= depth < state.open.size
  require reader.are_spent_from(state.open, depth)

  spec next = reader.read_byte(setup, state, byte)

  claim next.events == state.events and are_nested(setup.paths, next.open)
  claim reader.are_spent_from(next.open, depth)
  claim state.open[depth].shape is :marked
    or if next.open.is_empty() {
      next.ending is some(:rejected(_, _))
    } else {
      depth < next.open.size
        and next.open[..=depth] == state.open[..=depth]
        and next.position == state.position + 1
    }

  nesting.byte_stays_nested(setup, state, byte)
  inner = state.inner()
  prove inner.is_spent and inner.label is none
  if inner.shape is not :raw and headers.header(state.held + [byte]) is some(header) {
    place = inner.next_place(setup.paths, header.tag / 4)
    limits.spent_holds_nothing(setup.paths, inner.place, inner.counted, header.tag / 4)
    limits.irrelevant_is_spent(setup.paths, place)
    prove reader.counting(setup.paths, state.open, header.tag / 4) == state.open
  }
}
