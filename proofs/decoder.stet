// Relates the decoder's insides to the plain reader's state, for the proofs in nestpush.stet.

part of nestpush

spec fn is_right_frame(table: Table, stack: [Frame], open: [Open], index: Int) -> Bool {
  require 0 <= index < open.size <= stack.size

  frame = stack[index]
  agrees(table, frame, open[index])
    and (if frame.shape is :raw { index == open.size - 1 } else { index + 2 <= stack.size })
    and (index == 0
      or (stack[index - 1].start <= frame.start
        and open[index].label
          == label_at(table, stack, frame.node, frame.number, frame.offset, index - 1)))
    and open[index].place.size == index
    and frame.skip_depth
      == if index == 0 or not frame.is_spent {
        0
      } else if stack[index - 1].skip_depth == 0 and frame.shape is not :marked {
        index
      } else {
        stack[index - 1].skip_depth
      }
}

// Whether the plain reader would offer just the bytes up to `end`.
spec fn is_offer(open: [Open], position: Int, end: Int) -> Bool {
  opaque

  max(end - position, 0) == State { events: [], position, open }.offer()
}

spec fn container_of(frame: Frame, field: Open) -> counting.Container {
  counting.Container {
    node: frame.node,
    start: field.start,
    place: field.place,
    counted: field.counted,
  }
}

proof fn message_starts_right(table: Table, tally: Counts) {
  require tally.are_zero_in(0)

  spec message = reader.start(table.paths).open[0]

  claim agrees(table, message_frame(table), message)
  claim counting.are_right(table, tally, container_of(message_frame(table), message))

  paths.node_has_limits(table, paths.root, [])

  // No step starts used up, so the message only starts spent if it has no steps.
  limits.none_start_used_up(table.paths, [], paths.node(table, paths.root).steps)
  limits.spent_when_all_are_used_up(table.paths, [], [], paths.node(table, paths.root).steps)

  // The message's counts are right for the same reason as any new container's.
  counting.start_right(table, tally, container_of(message_frame(table), message))
}

proof fn skip_depth_is_right(decoder: Decoder, index: Int) {
  require 0 <= index <= decoder.depth
  decreases index
  claim decoder.stack[index].skip_depth == reader.skip_depth(decoder.open_fields[..index + 1])

  if index > 0 { skip_depth_is_right(decoder, index - 1) }
}

proof fn offer_is_right(decoder: Decoder) {
  claim decoder.stack[decoder.depth].skip_depth == reader.skip_depth(decoder.open_fields)

  skip_depth_is_right(decoder, decoder.depth)
}

proof fn starts_no_later(decoder: Decoder, outer: Int) {
  require 0 <= outer <= decoder.depth
  decreases decoder.depth - outer
  claim decoder.stack[outer].start <= decoder.stack[decoder.depth].start

  if outer < decoder.depth { starts_no_later(decoder, outer + 1) }
}

spec fn agrees(table: Table, frame: Frame, field: Open) -> Bool {
  paths.is_node_for(table, frame.node, field.place)
    and frame.shape == field.shape
    and frame.offset == field.offset
    and frame.start == field.start
    and frame.end == field.end
    and frame.is_spent == field.is_spent
}

// The label that the decoder gives a field.
spec fn label_at(
  table: Table,
  stack: [Frame],
  node: NodeId,
  number: Int,
  offset: Int,
  parent_depth: Int,
) -> reader.Label? {
  require paths.has_node(table, node) and 0 <= parent_depth < stack.size

  if node == paths.unwanted { return none }
  path = try paths.node(table, node).path
  parent = if parent_depth > 0 { some(stack[parent_depth].offset) } else { none }
  reader.Label { path, number, offset, parent }
}

// Whether a position is in a frame's contents, along with any part of a header that came before it.
spec fn can_be_at(frame: Frame, held: PartialHeader, position: Int) -> Bool {
  frame.start + held.size <= position <= frame.end
    and (held.size == 0 or (position < frame.end and frame.shape is not :raw))
}

// Whether the decoder can be at this place in a chunk that it's decoding.
spec fn Decoder.is_inside(self, chunk: [u8], at: Int) -> Bool {
  @status is :in_call
    and 0 <= at <= chunk.size
    and (at == 0 or @held.size == 0)
    and @counts.latest <= @position + at
    and can_be_at(@stack[@depth], @held, @position + at)
}

// Whether a step of `read_chunk` left the decoder ready for the next one.
spec fn Decoder.is_after(self, progress: Progress, chunk: [u8], at: Int) -> Bool {
  match progress {
    :opened | :spent => @is_inside(chunk, at)
    :closed => @is_inside(chunk, at) and @held.size == 0
    :starved => @status is :in_call
      and can_be_at(@stack[@depth], @held, @position + chunk.size)
      and @counts.latest <= @position + chunk.size
  }
}

// Whether the innermost frame is a container, which ends here in the chunk.
spec fn Decoder.is_container_until(self, end: Int) -> Bool {
  @stack[@depth].shape is not :raw and end == @stack[@depth].end - @position
}

// The same, where it has this node.
spec fn Decoder.has_innermost(self, container: paths.Node, end: Int) -> Bool {
  @is_container_until(end) and identical(container, paths.node(@table, @stack[@depth].node))
}

// Whether a field's header can have just ended here, with a number that leads to this node.
spec fn Decoder.is_after_header(self, header: Header, named: NodeId, chunk: [u8], at: Int) -> Bool {
  @is_inside(chunk, at)
    and @held.size == 0
    and max(@stack[@depth].start, @counts.latest) < @position + at
    and header.tag >= 4
    and (header.tag % 4 != 3 or header.argument == 0)
    and @is_at_field(named, header.tag / 4)
}

// What the plain reader would make of the rest of the chunk. No step of `read_chunk` changes it.
spec fn Decoder.outlook(self, is_skimming: Bool, chunk: [u8], at: Int) -> State {
  require 0 <= at <= chunk.size

  reader.read(@setup(is_skimming), @state_at(at), chunk[at..])
}

// The same, where a header has just ended and the decoder has yet to act on it.
spec fn Decoder.outlook_from(
  self,
  header: Header,
  offset: Int,
  is_skimming: Bool,
  chunk: [u8],
  at: Int,
) -> State {
  require 0 <= at <= chunk.size

  reader.read(@setup(is_skimming), @state_after(header, offset, is_skimming, at), chunk[at..])
}

spec fn Decoder.state_after(
  self,
  header: Header,
  offset: Int,
  is_skimming: Bool,
  at: Int,
) -> State {
  reader.read_header(@setup(is_skimming), @state_at(at), header.meaning(), offset)
}

// The outlook, where `read_chunk` has yet to act on a step.
spec fn Decoder.outlook_after(
  self,
  progress: Progress,
  is_skimming: Bool,
  chunk: [u8],
  at: Int,
) -> State {
  require progress is :starved or 0 <= at <= chunk.size

  match progress {
    :opened | :spent => @outlook(is_skimming, chunk, at)
    :starved => @state_at(chunk.size)
    :closed if @depth > 0 => reader.read(@setup(is_skimming), @state_at(at).closed(), chunk[at..])
    :closed => State { events: @delivered, ending: :done(@position + at) }
  }
}

proof fn piece_is_read(decoder: Decoder, is_skimming: Bool, chunk: [u8], at: Int, size: Int) {
  require decoder.is_inside(chunk, at) and decoder.stack[decoder.depth].shape is :raw

  spec setup = decoder.setup(is_skimming)
  spec room = decoder.stack[decoder.depth].end - decoder.position - at
  spec after = reading.after_raw(decoder.state_at(at), chunk[at..at + size])

  claim if size == min(room, chunk.size - at) and reading.is_ready(setup, decoder.state_at(at)) {
    decoder.outlook(is_skimming, chunk, at)
      == if size == room { reader.read(setup, after.closed(), chunk[at + size..]) } else { after }
  }

  if size == min(room, chunk.size - at) and reading.is_ready(setup, decoder.state_at(at)) {
    reading.reads_raw(setup, decoder.state_at(at), chunk[at..], size)
  }
}

// The plain reader finds nothing in a field that `pass_unwanted` moves past.
proof fn small_field_is_passed(
  decoder: Decoder,
  is_skimming: Bool,
  chunk: [u8],
  at: Int,
  next: Int,
) {
  require decoder.is_inside(chunk, at) and decoder.held.size == 0
  require decoder.stack[decoder.depth].shape is not :raw
  require at + 2 <= next <= min(chunk.size, decoder.stack[decoder.depth].end - decoder.position)
  require not is_skimming or decoder.stack[decoder.depth].skip_depth == 0
  require 4 <= chunk[at] < 0x80
  require paths.node(decoder.table, decoder.stack[decoder.depth].node).child(chunk[at] / 4)
    == paths.unwanted
  require if chunk[at] % 4 == 0 {
    next == at + 1 + headers.varint_size(chunk[at + 1])
  } else {
    chunk[at + 1] < 0x80
      and next == at + 2 + chunk[at + 1]
      and (chunk[at] % 4 == 1
        or (chunk[at] % 4 == 2 and is_skimming and decoder.depth + 2 < decoder.stack.size))
  }

  claim decoder.outlook(is_skimming, chunk, next) == decoder.outlook(is_skimming, chunk, at)

  setup = decoder.setup(is_skimming)
  place = decoder.open_fields[decoder.depth].place
  paths.child_is_for_field(decoder.table, decoder.stack[decoder.depth].node, place, chunk[at] / 4)
  offer_is_right(decoder)
  limits.irrelevant_is_spent(setup.paths, place + [chunk[at] / 4])
  prove reader.counting(setup.paths, decoder.open_fields, chunk[at] / 4) == decoder.open_fields
  headers.short_header(chunk[at..])
  reading.reads_header(setup, decoder.state_at(at), chunk[at..])
  if chunk[at] % 4 > 0 and headers.header(chunk[at..]) is some(header) {
    reading.reads_value(
      setup,
      decoder.state_at(at + 2),
      header,
      decoder.position + at,
      chunk[at + 2..],
    )
  }
}

// Whether a field with this number can begin in the innermost frame, and the table gives it this
// node.
spec fn Decoder.is_at_field(self, named: NodeId, number: FieldNumber) -> Bool {
  @status is :in_call
    and @stack[@depth].shape is not :raw
    and named == paths.node(@table, @stack[@depth].node).child(number)
}

// Whether all that has changed is that such a field was counted, as the plain reader would count
// it.
spec fn Decoder.has_counted(self, before: Decoder, number: Int) -> Bool {
  frame = before.stack[before.depth]
  @open_fields == reader.counting(before.table.paths, before.open_fields, number)
    and @depth == before.depth
    and @position == before.position
    and @status == before.status
    and identical(@held, before.held)
    and @delivered == before.delivered
    and @stack[@depth].shape == frame.shape
    and @stack[@depth].start == frame.start
    and @stack[@depth].end == frame.end
    and @stack[@depth].offset == frame.offset
    and @counts.latest <= max(before.counts.latest, frame.start)
}

// The table and the counts say just what the plain reader knows about the step that a field takes.
proof fn step_is_known(decoder: Decoder, named: NodeId, number: FieldNumber) {
  require decoder.is_at_field(named, number)

  spec table = decoder.table
  spec frame = decoder.stack[decoder.depth]
  spec inner = decoder.open_fields[decoder.depth]

  claim paths.is_node_for(table, named, inner.place + [number])
  claim paths.is_node_for(table, paths.node(table, frame.node).unlisted, inner.place + [0])
  claim paths.is_limit(
    paths.node(table, named).limit,
    wanted.limit_of(table.paths, inner.place + [number]),
  )
  claim if paths.node(table, named).limit is some(limit) {
    limit.index < paths.limits_in(table)
      and decoder.counts.matched_in(limit.index, frame.start) == inner.counted.count_of(number)
  }

  claim decoder.counts.used_up_in(decoder.depth, frame.start)
    <= paths.node(table, frame.node).step_count
  claim inner.would_count(table.paths, number)
    or reader.counting(table.paths, decoder.open_fields, number) == decoder.open_fields

  paths.node_has_limits(table, frame.node, inner.place)
  paths.node_has_limits(table, named, inner.place + [number])
  counting.tell_of_step(table, decoder.counts, container_of(frame, inner), number)
}

// Once `Counts.add` has counted a field, the counts are right again, and tell if its frame is
// spent.
proof fn field_is_counted(
  decoder: Decoder,
  after: Counts,
  number: FieldNumber,
  limit: paths.Limit,
) {
  require counting.limit_on(decoder.table, decoder.stack[decoder.depth].node, number) == limit
  require after.has_added(decoder.counts, limit, decoder.stack[decoder.depth].start, decoder.depth)

  spec table = decoder.table
  spec depth = decoder.depth
  spec node = paths.node(table, decoder.stack[depth].node)
  spec inner = container_of(decoder.stack[depth], decoder.open_fields[depth])
  spec counted = inner.counted + [number]
  spec is_spent = after.used_up_in(depth, inner.start) == node.step_count and node.path is none

  claim reader.counting(table.paths, decoder.open_fields, number)
    == decoder.open_fields.with_item_at(depth, Open {
      ..decoder.open_fields[depth],
      counted,
      is_spent,
    })

  claim not wanted.is_spent(table.paths, inner.place, inner.counted)
  claim counting.are_right(table, after, counting.Container { ..inner, counted })
  claim every index in 0..depth {
    counting.are_right(table, after, container_of(decoder.stack[index], decoder.open_fields[index]))
  }

  paths.node_has_limits(table, inner.node, inner.place)
  paths.node_has_limits(table, node.child(number), inner.place + [number])
  counting.stay_right_inside(table, decoder.counts, after, inner, number, limit)
  limits.spent_when_all_are_used_up(table.paths, inner.place, counted, node.steps)
  prove every index in 0..depth {
    counting.are_right(table, after, container_of(decoder.stack[index], decoder.open_fields[index]))
  } by {
    counting.stay_right_outside(
      table,
      decoder.counts,
      after,
      inner,
      number,
      container_of(decoder.stack[index], decoder.open_fields[index]),
    )
  }
}
