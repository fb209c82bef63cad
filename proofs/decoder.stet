// Relates the decoder's insides to the plain reader's state, for the proofs in nestpush.stet.

part of nestpush

spec fn is_right_frame(table: Table, stack: [Frame], open: [Open], index: Int) -> Bool {
  require 0 <= index < open.size <= stack.size

  frame = stack[index]
  agrees(table, frame, open[index])
    and (if frame.shape is :raw { index == open.size - 1 } else { index + 2 <= stack.size })
    and (index == 0
      or (stack[index - 1].start <= frame.start
        and open[index].label
          == label_at(table, stack, frame.node, frame.number, frame.offset, index - 1)))
    and (frame.skip_depth == 0 or (frame.skip_depth <= index and open[frame.skip_depth].may_skip))
    and every outer in 1..=index { not open[outer].may_skip or 0 < frame.skip_depth <= outer }
}

spec fn agrees(table: Table, frame: Frame, field: Open) -> Bool {
  paths.is_node_for(table, frame.node, field.place)
    and frame.shape == field.shape
    and frame.offset == field.offset
    and frame.start == field.start
    and frame.end == field.end
}

// The label that the decoder gives a field.
spec fn label_at(
  table: Table,
  stack: [Frame],
  node: NodeId,
  number: Int,
  offset: Int,
  parent_depth: Int,
) -> reader.Label? {
  require paths.has_node(table, node) and 0 <= parent_depth < stack.size

  if node == paths.unwanted { return none }
  path = try paths.node(table, node).path
  parent = if parent_depth > 0 { some(stack[parent_depth].offset) } else { none }
  reader.Label { path, number, offset, parent }
}

// Whether a position is in a frame's contents, along with any part of a header that came before it.
spec fn can_be_at(frame: Frame, held: PartialHeader, position: Int) -> Bool {
  frame.start + held.size <= position <= frame.end
    and (held.size == 0 or (position < frame.end and frame.shape is not :raw))
}

// Whether the decoder can be at this place in a chunk that it's decoding.
spec fn Decoder.is_inside(self, chunk: [u8], at: Int) -> Bool {
  @status is not :reading
    and 0 <= at <= chunk.size
    and (at == 0 or @held.size == 0)
    and can_be_at(@stack[@depth], @held, @position + at)
}

// Whether a step of `decode` left the decoder ready for the next one.
spec fn Decoder.is_after(self, progress: Progress, chunk: [u8], at: Int) -> Bool {
  match progress {
    :opened | :spent => @is_inside(chunk, at)
    :closed => @is_inside(chunk, at) and @held.size == 0
    :starved => can_be_at(@stack[@depth], @held, @position + chunk.size)
  }
}

// Whether the innermost frame is a container with this node, which ends here in the chunk.
spec fn Decoder.has_innermost(self, container: paths.Node, end: Int) -> Bool {
  frame = @stack[@depth]
  frame.shape is not :raw
    and identical(container, paths.node(@table, frame.node))
    and end == frame.end - @position
}

// What the plain reader would make of the rest of the chunk. No step of `decode` changes it.
spec fn Decoder.outlook(self, is_skimming: Bool, chunk: [u8], at: Int) -> State {
  require 0 <= at <= chunk.size

  reader.read(@setup(is_skimming), @state_at(at), chunk[at..])
}

// The same, where `decode` has yet to act on a step.
spec fn Decoder.outlook_after(
  self,
  progress: Progress,
  is_skimming: Bool,
  chunk: [u8],
  at: Int,
) -> State {
  require progress is :starved or 0 <= at <= chunk.size

  match progress {
    :opened | :spent => @outlook(is_skimming, chunk, at)
    :starved => @state_at(chunk.size)
    :closed if @depth > 0 => reader.read(@setup(is_skimming), @state_at(at).closed(), chunk[at..])
    :closed => State { events: @delivered, ending: :done(@position + at) }
  }
}

proof fn piece_is_read(decoder: Decoder, is_skimming: Bool, chunk: [u8], at: Int, size: Int) {
  require decoder.is_inside(chunk, at) and decoder.stack[decoder.depth].shape is :raw

  spec setup = decoder.setup(is_skimming)
  spec room = decoder.stack[decoder.depth].end - decoder.position - at
  spec after = reading.after_raw(decoder.state_at(at), chunk[at..at + size])

  claim if size == min(room, chunk.size - at) {
    decoder.outlook(is_skimming, chunk, at)
      == if size == room { reader.read(setup, after.closed(), chunk[at + size..]) } else { after }
  }

  if size == min(room, chunk.size - at) {
    reading.reads_raw(setup, decoder.state_at(at), chunk[at..], size)
  }
}

// The plain reader finds nothing in a field that `pass_unwanted` moves past.
proof fn small_field_is_passed(
  decoder: Decoder,
  is_skimming: Bool,
  chunk: [u8],
  at: Int,
  next: Int,
) {
  require decoder.is_inside(chunk, at) and decoder.held.size == 0
  require decoder.stack[decoder.depth].shape is not :raw
  require at + 2 <= next <= min(chunk.size, decoder.stack[decoder.depth].end - decoder.position)
  require 4 <= chunk[at] < 0x80
  require paths.node(decoder.table, decoder.stack[decoder.depth].node).child(chunk[at] / 4)
    == paths.unwanted
  require if chunk[at] % 4 == 0 {
    next == at + 1 + headers.varint_size(chunk[at + 1])
  } else {
    chunk[at + 1] < 0x80
      and next == at + 2 + chunk[at + 1]
      and (chunk[at] % 4 == 1
        or (chunk[at] % 4 == 2 and is_skimming and decoder.depth + 2 < decoder.stack.size))
  }

  claim decoder.outlook(is_skimming, chunk, next) == decoder.outlook(is_skimming, chunk, at)

  setup = decoder.setup(is_skimming)
  place = decoder.open_fields[decoder.depth].place
  paths.child_is_for_field(decoder.table, decoder.stack[decoder.depth].node, place, chunk[at] / 4)
  headers.short_header(chunk[at..])
  reading.reads_header(setup, decoder.state_at(at), chunk[at..])
  if chunk[at] % 4 > 0 and headers.header(chunk[at..]) is some(header) {
    reading.reads_value(
      setup,
      decoder.state_at(at + 2),
      header,
      decoder.position + at,
      chunk[at + 2..],
    )
  }
}
