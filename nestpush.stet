// Picks wanted fields out of a nested binary message as its bytes arrive, in a fixed amount of
// memory. README.md describes the format.

pub module

import ./format { PartialHeader, max_header_size }
import ./paths { NodeId }

pub type Table = paths.Table
pub type BadPath = paths.BadPath

pub const max_message_size = 1 << 62
pub const default_max_depth = 64

// A count of bytes, usually from the start of the message.
pub type Offset = Int where 0 <= it <= max_message_size

// A wanted field, or a part of one.
pub data Field {
  path: Size,       // The position in the list of the longest wanted path that it's at or inside.
  number: Int,      // Its own field number.
  offset: Offset,   // Where its header starts.
  parent: Offset?,  // The offset of the container that holds it, or none at the top level.
  value: Value,
}

// A wanted container comes out as `begin`, then each field that it holds, and then `end`.
pub type Value = integer(u64) | bytes(Piece) | begin | end

// The part of a bytes value that was in one chunk. It starts `at` bytes into the value, which has
// `total` bytes. A piece is only empty if the whole value is.
pub data Piece { data: [u8], at: Offset, total: Offset }

pub fn Piece.is_last(self) -> Bool { @at + @data.size == @total }

// What the decoder asks for after a chunk.
pub type Request =
  | more              // Push the bytes that come next.
  | skip(Offset)      // The same, but up to this many of them may be left out, by calling `skip`.
  | done(used: Size)  // The message ended after this many bytes of the chunk.

pub type Reason =
  | overrun      // A field claims more bytes than an enclosing container has left.
  | unclosed     // A marked container has no room left for its end marker.
  | stray_end    // There's an end marker directly inside a counted container.
  | bad_tag      // A tag has the field number 0, and isn't the end marker.
  | too_deep     // Containers are nested more than max_depth deep.
  | truncated    // The input ended before the message did.
  | interrupted  // An earlier call's `visit` failed, so the rest of its chunk was lost.

// The offset is where the bad header starts, or where the missing bytes should have been.
pub data Rejected { reason: Reason, offset: Offset }

Rejected is Shown {
  fn text(self) -> Text {
    match @reason {
      :overrun => "the field at byte {@offset} claims more bytes than its container has left"
      :unclosed => "a marked container is still open at byte {@offset}, where its space ends"
      :stray_end => "the end marker at byte {@offset} is directly inside a counted container"
      :bad_tag => "the tag at byte {@offset} has the field number 0"
      :too_deep => "the container at byte {@offset} is nested deeper than max_depth"
      :truncated => "the input ended with the message unfinished at byte {@offset}"
      :interrupted => "decoding was interrupted in the chunk at byte {@offset}"
    }
  }
}

// What a frame's contents are. Raw contents aren't read as fields.
type Shape = counted | marked | raw

// A field whose header has been read and whose end hasn't been reached.
data Frame {
  shape: Shape,
  node: NodeId,
  number: Int,
  offset: Offset,
  start: Offset,

  // A marked container takes its parent's end. So no frame ends after one that encloses it, and a
  // child that fits the innermost frame fits them all.
  end: Offset,

  // The depth of the outermost frame around or at this one that may be skipped, or 0 for none.
  skip_depth: Size,
}

type Status = reading | done | rejected(Rejected)

// Decodes one message.
pub type Decoder {
  table: Table,
  status: Status = :reading,

  // The offset of the next byte that the decoder expects.
  pub readonly position: Offset = 0,

  // The message is at index 0, and the innermost open field is at `depth`. The last slot is kept
  // for a bytes field, since those don't count toward max_depth.
  stack: List<Frame>,
  depth: Size = 0,

  held: PartialHeader = PartialHeader(),
}
  // No open field ends after one that encloses it, and the decoder hasn't passed the end of any.
  claim @depth < @stack.size and @position <= @stack[@depth].end
  claim every inner in 0..=@depth {
    every outer in 0..inner { @stack[inner].end <= @stack[outer].end }
  }

  claim every index in 0..=@depth { @stack[index].skip_depth <= index }

// This allocates the stack, which has room for max_depth containers inside one another.
pub fn Decoder.new(table: Table, max_depth: u32 = default_max_depth) -> Decoder {
  message = Frame {
    shape: :marked,
    node: paths.root,
    number: 0,
    offset: 0,
    start: 0,
    end: max_message_size,
    skip_depth: 0,
  }

  Decoder { table, stack: List.filled(Int(max_depth) + 2, message) }
}

// Decodes the next chunk, which may have any size, and calls `visit` with each wanted field in it.
// Every header is checked, even in unwanted containers. Once a call has failed, all later ones do.
pub fn Decoder.push<E>(edit self, chunk: [u8], visit: fn(Field) fails E) -> Request
    fails Rejected | E {
  @decode(chunk, false, visit)
}

// Like `push`, but it honors skip requests itself as far as the chunk goes. That's faster, and
// gives the same fields for a valid message, but misses damage inside unwanted counted containers.
pub fn Decoder.skim<E>(edit self, chunk: [u8], visit: fn(Field) fails E) -> Request
    fails Rejected | E {
  if @skippable() > 0 { @skip(0) }
  @decode(chunk, true, visit)
}

// Returns how many of the next bytes may be left out. They reach to the end of the outermost
// unwanted counted container or bytes field that the decoder is in.
pub fn Decoder.skippable(self) -> Offset {
  skip_depth = @stack[@depth].skip_depth
  if @status is :reading and skip_depth > 0 { @stack[skip_depth].end - @position } else { 0 }
}

// Tells the decoder that the next `size` bytes are being left out. If that's fewer than it offered,
// it drops the rest unread as they're pushed.
pub fn Decoder.skip(edit self, size: Offset) {
  require size <= @skippable()

  if @skippable() == 0 { return }
  @depth = @stack[@depth].skip_depth
  @stack[@depth].shape = :raw
  @held = PartialHeader()
  @position += size
}

// Call this when the input has ended. It fails unless the whole message has been decoded.
pub fn Decoder.finish(self) fails Rejected {
  match @status {
    :reading => fail Rejected { reason: :truncated, offset: @position }
    :done => {}
    :rejected(rejected) => fail rejected
  }
}

// While a chunk is being decoded, `position` stays at its start, and `at` is the place in it.
inline fn Decoder.decode<E>(
  edit self,
  chunk: [u8],
  is_skimming: Bool,
  visit: fn(Field) fails E,
) -> Request fails Rejected | E {
  match @status {
    :reading => {}
    :done => return :done(0)
    :rejected(rejected) => fail rejected
  }

  // This is only left in place if `visit` fails.
  @status = :rejected(Rejected { reason: :interrupted, offset: @position })

  var at: Size = 0
  loop {
    step = if @stack[@depth].shape is :raw {
      @read_raw(chunk, edit at, visit)
    } else {
      @read_fields(chunk, edit at, is_skimming, visit)
    }

    match step {
      :opened => {}
      :starved => break
      :closed if @depth > 0 => @close(visit)
      :closed => {
        @position += at
        @status = :done
        return :done(at)
      }
    }
  }

  @position += chunk.size
  @status = :reading
  skippable = @skippable()
  if skippable > 0 { :skip(skippable) } else { :more }
}

spec fn Decoder.is_inside(self, chunk: [u8], at: Int) -> Bool {
  at <= chunk.size and @position + at <= @stack[@depth].end
}

// Why the reading of a frame stopped: a child was opened, the frame ended, or the chunk did.
type Step = opened | closed | starved

inline fn Decoder.read_raw<E>(self, chunk: [u8], edit at: Size, visit: fn(Field) fails E) -> Step
    fails E {
  proved require @is_inside(chunk, at)
  claim @is_inside(chunk, at)
  claim if succeeds and result is :starved { @position + chunk.size <= @stack[@depth].end }

  frame = @stack[@depth]
  end = frame.end - @position
  data = chunk[at..min(end, chunk.size)]
  if not data.is_empty() {
    piece = Piece { data, at: @position + at - frame.start, total: frame.end - frame.start }
    @report(frame.node, frame.number, frame.offset, @depth - 1, :bytes(piece), visit)
  }

  at += data.size
  if at == end { :closed } else { :starved }
}

// This is the hot loop. A field that's dealt with inside the chunk never touches the stack.
inline fn Decoder.read_fields<E>(
  edit self,
  chunk: [u8],
  edit at: Size,
  is_skimming: Bool,
  visit: fn(Field) fails E,
) -> Step fails Rejected | E {
  proved require @is_inside(chunk, at)
  claim @position == old @position
  claim if succeeds { @is_inside(chunk, at) }
  claim if succeeds and result is :starved { @position + chunk.size <= @stack[@depth].end }

  base = @position
  end = @stack[@depth].end - base
  container = paths.node(@table, @stack[@depth].node)
  skips_counted = is_skimming and @depth + 2 < @stack.size
  loop {
    if @held.size == 0 { at = pass_unwanted(chunk, at, end, container, skips_counted) }
    if at == end { break }

    // A header that began in an earlier chunk starts at a negative place.
    start = at - @held.size
    header = if @held.size == 0 and at + max_header_size <= chunk.size {
      format.read_header(chunk, at)
    } else if @held.add(chunk[at..]) is some(joined) {
      joined
    } else {
      if chunk.size >= end { @reject(:overrun, base + start) }
      return :starved
    }

    offset = base + start
    if start + header.size > end { @reject(:overrun, offset) }
    at = start + header.size

    number = format.number_of(header.tag)
    if number == 0 {
      if header.tag != format.end_marker { @reject(:bad_tag, offset) }
      if @stack[@depth].shape is :counted { @reject(:stray_end, offset) }
      return :closed
    }

    node = container.child(number)
    kind = format.kind_of(header.tag)
    if kind == format.integer {
      @report(node, number, offset, @depth, :integer(header.argument), visit)
      continue
    }

    if header.argument > u64(end - at) { @reject(:overrun, offset) }
    length = Int(header.argument)
    if kind != format.bytes and @depth + 2 == @stack.size { @reject(:too_deep, offset) }
    is_raw =
      kind == format.bytes or (is_skimming and kind == format.counted and node == paths.unwanted)
    if is_raw and at + length <= chunk.size {
      piece = Piece { data: chunk[at..at + length], at: 0, total: length }
      @report(node, number, offset, @depth, :bytes(piece), visit)
      at += length
      continue
    }

    shape: Shape = if is_raw { :raw } else if kind == format.counted { :counted } else { :marked }
    child_end = if shape is :marked { end } else { at + length }
    @open(
      Frame { shape, node, number, offset, start: base + at, end: base + child_end, skip_depth: 0 },
      visit,
    )
    return :opened
  }

  if @stack[@depth].shape is :marked { @reject(:unclosed, base + at) }
  :closed
}

// Moves past a run of the commonest unwanted fields, which have one-byte tags and lie well inside
// the chunk. It stops at anything else, including damage, and leaves that to `read_fields`.
inline fn pass_unwanted(
  chunk: [u8],
  from: Size,
  end: Int,
  container: paths.Node,
  skips_counted: Bool,
) -> Size {
  stop = min(end, chunk.size - format.max_varint_size)
  var at = from
  while at < stop {
    tag = u64(chunk[at])
    number = format.number_of(tag)
    if not 1 <= number < paths.direct_numbers or container.child(number) != paths.unwanted { break }
    kind = format.kind_of(tag)
    first = chunk[at + 1]
    next = if kind == format.integer {
      at + 1 + format.varint_size(first)
    } else if first < 0x80
        and (kind == format.bytes or (kind == format.counted and skips_counted)) {
      at + 2 + Int(first)
    } else {
      break
    }

    if next > stop { break }
    at = next
  }

  at
}

inline fn Decoder.open<E>(edit self, frame: Frame, visit: fn(Field) fails E) fails E {
  proved require @position <= frame.end <= @stack[@depth].end

  if frame.shape is not :raw {
    @report(frame.node, frame.number, frame.offset, @depth, :begin, visit)
  }

  is_skippable = match frame.shape {
    :raw => paths.node(@table, frame.node).path is none
    :counted => frame.node == paths.unwanted
    :marked => false
  }

  outer = @stack[@depth].skip_depth
  @depth += 1
  @stack[@depth] = Frame {
    ..frame,
    skip_depth: if outer == 0 and is_skippable { @depth } else { outer },
  }
}

inline fn Decoder.close<E>(edit self, visit: fn(Field) fails E) fails E {
  frame = @stack[@depth]
  @depth -= 1
  if frame.shape is not :raw {
    @report(frame.node, frame.number, frame.offset, @depth, :end, visit)
  }
}

// Passes a field to `visit` if it's wanted.
inline fn Decoder.report<E>(
  self,
  node: NodeId,
  number: Int,
  offset: Offset,
  parent_depth: Size,
  value: Value,
  visit: fn(Field) fails E,
) fails E {
  if node == paths.unwanted { return }
  path = paths.node(@table, node).path else return
  parent = if parent_depth > 0 { some(@stack[parent_depth].offset) } else { none }
  visit(Field { path, number, offset, parent, value })
}

fn Decoder.reject(edit self, reason: Reason, offset: Offset) -> never fails Rejected {
  rejected = Rejected { reason, offset }
  @status = :rejected(rejected)
  fail rejected
}
