// Defines for the proofs what it means to read a message. This reader takes one byte at a time,
// and knows nothing of chunks or of the compiled table.

import ../format { Shape }
import ../nestpush { Reason, Step }
import ./headers { Header }
import ./wanted

pub spec data Setup { paths: List<List<Step>>, max_depth: Int, is_skimming: Bool = false }

// Which wanted field something came from, in the terms of nestpush.Field.
pub spec data Label { path: Int, number: Int, offset: Int, parent: Int? }

// Bytes come out one at a time, so that it doesn't matter how they were cut into pieces.
pub spec type Content = integer(Int) | byte(value: u8, at: Int, total: Int) | no_bytes | begin | end

pub spec data Event { label: Label, content: Content }

// A field whose header has been read and whose end hasn't been reached. It has a label if it's
// wanted. A marked container's `end` is where its space runs out.
pub spec data Open {
  shape: Shape,
  place: List<Int>,
  label: Label?,
  counted: List<Int> = [],  // The number of each of its fields that has counted toward a limit.

  // Whether nothing more could come out of it, leaving aside any field that's open inside it.
  is_spent: Bool,

  offset: Int,
  start: Int,
  end: Int,
}

pub spec type Ending = done(size: Int) | rejected(reason: Reason, offset: Int)

// Once there's an ending, only that and the events are kept.
pub spec data State {
  events: List<Event>,  // All that has come out so far.
  position: Int = 0,
  open: List<Open> = [],  // The message comes first, and the innermost field last.
  held: List<u8> = [],    // The start of a header.
  ending: Ending? = none,
} where ending is none or open.is_empty()

pub spec fn start(paths: [List<Step>]) -> State {
  message = Open {
    shape: :marked,
    place: [],
    label: none,
    is_spent: wanted.is_spent(paths, [], []),
    offset: 0,
    start: 0,
    end: 1 << 62,
  }

  State { events: [], open: [message] }
}

// Reads these bytes, and closes each field as soon as its end is reached. Skimming then takes any
// offer that there is.
pub spec fn read(setup: Setup, state: State, bytes: [u8]) -> State {
  opaque

  decreases (bytes.size, state.open.size)

  inner = state.open.last() else return state
  if state.position >= inner.end {
    if inner.shape is :marked { return state.rejected(:unclosed, state.position) }
    return read(setup, state.closed(), bytes)
  }

  ready = if setup.is_skimming { state.skimmed() } else { state }
  if bytes.is_empty() { ready } else { read(setup, read_byte(setup, ready, bytes[0]), bytes[1..]) }
}

pub spec fn read_byte(setup: Setup, state: State, byte: u8) -> State {
  require not state.open.is_empty()

  inner = state.inner()
  position = state.position + 1
  if inner.shape is :raw {
    content = Content.byte(byte, state.position - inner.start, inner.end - inner.start)
    return State { ..state, position, events: state.events + events(inner.label, content) }
  }

  offset = state.position - state.held.size
  match headers.header(state.held + [byte]) {
    some(header) => read_header(setup, State { ..state, position, held: [] }, header, offset)
    none if position == inner.end => state.rejected(:overrun, offset)
    none => State { ..state, position, held: state.held + [byte] }
  }
}

// Acts on a header, which started at `offset` and has just ended.
pub spec fn read_header(setup: Setup, state: State, header: Header, offset: Int) -> State {
  require not state.open.is_empty()

  if header.tag == 0 {
    if state.inner().shape is :counted { return state.rejected(:stray_end, offset) }
    if state.open.size > 1 { return state.closed() }
    return State { events: state.events, ending: :done(state.position) }
  }

  if header.tag < 4 { return state.rejected(:bad_tag, offset) }
  kind = header.tag % 4
  label = label_of(setup.paths, state.open, header.tag / 4, offset)
  around = counting(setup.paths, state.open, header.tag / 4)
  if kind == 0 {
    return State { ..state, open: around }.reported(label, :integer(header.argument))
  }

  field = field_of(setup, state, header, offset)
  if field.end > state.inner().end { return state.rejected(:overrun, offset) }
  if kind != 1 and state.open.size > setup.max_depth { return state.rejected(:too_deep, offset) }

  opened = State { ..state, open: around + [field] }
  if field.shape is not :raw { return opened.reported(label, :begin) }
  if header.argument == 0 { opened.reported(label, :no_bytes) } else { opened }
}

// The bytes field or container that a header opens.
pub spec fn field_of(setup: Setup, state: State, header: Header, offset: Int) -> Open {
  require not state.open.is_empty()

  kind = header.tag % 4
  place = state.inner().next_place(setup.paths, header.tag / 4)
  label = label_of(setup.paths, state.open, header.tag / 4, offset)
  is_spent = if kind == 1 { label is none } else { wanted.is_spent(setup.paths, place, []) }
  shape: Shape = if kind == 1 { :raw } else if kind == 2 { :counted } else { :marked }
  end = if kind == 3 { state.inner().end } else { state.position + header.argument }
  Open { shape, place, label, is_spent, offset, start: state.position, end }
}

pub spec fn Open.next_place(self, paths: [List<Step>], number: Int) -> [Int] {
  wanted.next_place(paths, @place, @counted, number)
}

// Whether its next field would count toward a limit, if it had this number.
pub spec fn Open.would_count(self, paths: [List<Step>], number: Int) -> Bool {
  wanted.limit_of(paths, @place + [number]) is not none
    and not wanted.is_used_up(paths, @place, @counted, number)
}

// The open fields, once a field with this number has begun directly inside the last of them.
pub spec fn counting(paths: [List<Step>], open: [Open], number: Int) -> [Open] {
  opaque

  require not open.is_empty()
  claim result.size == open.size
  claim result[open.size - 1].end == open[open.size - 1].end

  inner = open[open.size - 1]
  if not inner.would_count(paths, number) { return open }
  counted = inner.counted + [number]
  is_spent = wanted.is_spent(paths, inner.place, counted)
  open.with_item_at(open.size - 1, Open { ..inner, counted, is_spent })
}

// The label of a field that's directly inside the last of these, or none if it isn't wanted.
pub spec fn label_of(paths: [List<Step>], around: [Open], number: Int, offset: Int) -> Label? {
  container = try around.last()
  path = try wanted.path_of(paths, container.next_place(paths, number))
  Label {
    path,
    number,
    offset,
    parent: if around.size > 1 { some(container.offset) } else { none },
  }
}

pub spec fn events(label: Label?, content: Content) -> [Event] {
  if label is some(found) { [Event { label: found, content }] } else { [] }
}

// The events for some bytes that start `at` bytes into a value.
pub spec fn byte_events(label: Label?, bytes: [u8], at: Int, total: Int) -> [Event] {
  claim label is not none or result.is_empty()

  if bytes.is_empty() { return [] }
  events(label, :byte(bytes[0], at, total)) + byte_events(label, bytes[1..], at + 1, total)
}

// The same, where the value may be empty.
pub spec fn value_events(label: Label?, bytes: [u8], at: Int, total: Int) -> [Event] {
  if total == 0 { events(label, :no_bytes) } else { byte_events(label, bytes, at, total) }
}

pub spec fn State.is_done(self) -> Bool { @ending is some(:done(_)) }

pub spec fn State.inner(self) -> Open {
  require not @open.is_empty()

  @open[@open.size - 1]
}

pub spec fn State.reported(self, label: Label?, content: Content) -> State {
  State { ..self, events: @events + events(label, content) }
}

pub spec fn State.closed(self) -> State {
  require not @open.is_empty()

  outside = State { events: @events, position: @position, open: @open[..@open.size - 1] }
  if @inner().shape is :raw { outside } else { outside.reported(@inner().label, :end) }
}

pub spec fn State.rejected(self, reason: Reason, offset: Int) -> State {
  State { events: @events, ending: :rejected(reason, offset) }
}

// Whether nothing more could come out of the open field at this depth.
pub spec fn are_spent_from(open: [Open], depth: Int) -> Bool {
  every index, field in open { index < depth or field.is_spent }
}

pub spec fn State.is_satisfied(self) -> Bool {
  @is_done() or (@ending is none and are_spent_from(@open, 0))
}

pub spec fn may_skip(open: [Open], depth: Int) -> Bool {
  0 < depth < open.size and open[depth].shape is not :marked and are_spent_from(open, depth)
}

// The position in `open` of the outermost field that may be skipped, or 0 if there's none.
pub spec fn skip_depth(open: [Open]) -> Int {
  opaque

  claim result == 0 or may_skip(open, result)
  claim every index in 1..open.size {
    if may_skip(open, index) { 0 < result <= index }
  }

  if open.size <= 1 or not open[open.size - 1].is_spent { return 0 }
  outer = skip_depth(open[..open.size - 1])
  if outer == 0 and open[open.size - 1].shape is not :marked { open.size - 1 } else { outer }
}

// How many of the next bytes may be left out. A field that's at its end has to be dealt with first.
pub spec fn State.offer(self) -> Int {
  depth = skip_depth(@open)
  if depth > 0 and @position < @inner().end { @open[depth].end - @position } else { 0 }
}

// Takes the offer, if there is one, so that all it covers will be read as raw contents.
pub spec fn State.skimmed(self) -> State {
  if @offer() > 0 { @given_up(skip_depth(@open)) } else { self }
}

// Takes the offer, and leaves out some of its bytes.
pub spec fn State.skipped(self, size: Int) -> State {
  if @offer() == 0 { return self }
  State { ..@skimmed(), position: @position + size }.caught_up()
}

// Closes the bytes fields and counted containers whose ends have been reached.
pub spec fn State.caught_up(self) -> State {
  decreases @open.size

  inner = @open.last() else return self
  if @position >= inner.end and inner.shape is not :marked { @closed().caught_up() } else { self }
}

// Stops reading the contents of one of the open fields as fields.
pub spec fn State.given_up(self, depth: Int) -> State {
  require 0 <= depth < @open.size

  State { ..self, open: @open[..depth] + [Open { ..@open[depth], shape: :raw }], held: [] }
}
