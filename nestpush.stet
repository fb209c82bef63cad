// Picks wanted fields out of a nested binary message as its bytes arrive, in a fixed amount of
// memory. README.md describes the format.

pub module

import ./format { Header, max_header_size }
import ./paths { NodeId }

pub type Table = paths.Table
pub type BadPath = paths.BadPath

pub const max_message_size = 1 << 62
pub const default_max_depth = 64

// A count of bytes, usually from the start of the message.
pub type Offset = Int where 0 <= it <= max_message_size

// A wanted field, or a part of one.
pub data Field {
  path: Size,       // The position in the list of the longest wanted path that it's at or inside.
  number: Int,      // Its own field number.
  offset: Offset,   // Where its header starts.
  parent: Offset?,  // The offset of the container that holds it, or none at the top level.
  value: Value,
}

// A wanted container comes out as `begin`, then each field that it holds, and then `end`.
pub type Value = integer(u64) | bytes(Piece) | begin | end

// The part of a bytes value that was in one chunk. It starts `at` bytes into the value, which has
// `total` bytes. A piece is only empty if the whole value is.
pub data Piece { data: [u8], at: Offset, total: Offset }

pub fn Piece.is_last(self) -> Bool { @at + @data.size == @total }

// What the decoder asks for after a chunk.
pub type Request =
  | more              // Push the bytes that come next.
  | skip(Offset)      // The same, but up to this many of them may be left out, by calling `skip`.
  | done(used: Size)  // The message ended after this many bytes of the chunk.

pub type Reason =
  | overrun      // A field claims more bytes than an enclosing container has left.
  | unclosed     // A marked container has no room left for its end marker.
  | stray_end    // There's an end marker directly inside a counted container.
  | bad_tag      // A tag has the field number 0, and isn't the end marker.
  | too_deep     // Containers are nested more than max_depth deep.
  | truncated    // The input ended before the message did.
  | interrupted  // An earlier call's `visit` failed, so the rest of its chunk was lost.

// The offset is where the bad header starts, or where the missing bytes should have been.
pub data Rejected { reason: Reason, offset: Offset }

Rejected is Shown {
  fn text(self) -> Text {
    match @reason {
      :overrun => "the field at byte {@offset} claims more bytes than its container has left"
      :unclosed => "a marked container is still open at byte {@offset}, where its space ends"
      :stray_end => "the end marker at byte {@offset} is directly inside a counted container"
      :bad_tag => "the tag at byte {@offset} has the field number 0"
      :too_deep => "the container at byte {@offset} is nested deeper than max_depth"
      :truncated => "the input ended with the message unfinished at byte {@offset}"
      :interrupted => "decoding was interrupted in the chunk at byte {@offset}"
    }
  }
}

// What a frame's contents are. Raw contents aren't read as fields.
type Shape = counted | marked | raw

// A field whose header has been read and whose end hasn't been reached.
data Frame {
  shape: Shape,
  node: NodeId,
  number: Int,
  offset: Offset,
  start: Offset,

  // A marked container takes its parent's end. So no frame ends after one that encloses it, and a
  // child that fits the innermost frame fits them all.
  end: Offset,

  // The depth of the outermost frame around or at this one that may be skipped, or 0 for none.
  skip_depth: Size,
}

type Status = reading | done | rejected(Rejected)

// Decodes one message.
pub type Decoder {
  table: Table,
  status: Status = :reading,

  // The offset of the next byte that the decoder expects.
  pub readonly position: Offset = 0,

  // The message is at index 0, and the innermost open field is at `depth`. The last slot is kept
  // for a bytes field, since those don't count toward max_depth.
  stack: List<Frame>,
  depth: Size = 0,

  // The start of a header that the last chunk ended in.
  held: [u8; max_header_size] = [0; max_header_size],
  held_size: Size = 0,
}

// This allocates the stack, which has room for max_depth containers inside one another.
pub fn Decoder.new(table: Table, max_depth: u32 = default_max_depth) -> Decoder {
  message = Frame {
    shape: :marked,
    node: paths.root,
    number: 0,
    offset: 0,
    start: 0,
    end: max_message_size,
    skip_depth: 0,
  }

  Decoder { table, stack: List.filled(Int(max_depth) + 2, message) }
}

// Decodes the next chunk, which may have any size, and calls `visit` with each wanted field in it.
// Every header is checked, even in unwanted containers. Once a call has failed, all later ones do.
pub fn Decoder.push<E>(edit self, chunk: [u8], visit: fn(Field) fails E) -> Request
    fails Rejected | E {
  @decode(chunk, false, visit)
}

// Like `push`, but it honors skip requests itself as far as the chunk goes. That's faster, and
// gives the same fields for a valid message, but misses damage inside unwanted counted containers.
pub fn Decoder.skim<E>(edit self, chunk: [u8], visit: fn(Field) fails E) -> Request
    fails Rejected | E {
  if @skippable() > 0 { @skip(0) }
  @decode(chunk, true, visit)
}

// Returns how many of the next bytes may be left out. They reach to the end of the outermost
// unwanted counted container or bytes field that the decoder is in.
pub fn Decoder.skippable(self) -> Offset {
  skip_depth = @stack[@depth].skip_depth
  if @status is :reading and skip_depth > 0 { @stack[skip_depth].end - @position } else { 0 }
}

// Tells the decoder that the next `size` bytes are being left out. If that's fewer than it offered,
// it drops the rest unread as they're pushed.
pub fn Decoder.skip(edit self, size: Offset) {
  require size <= @skippable()

  if @skippable() == 0 { return }
  @depth = @stack[@depth].skip_depth
  @stack[@depth].shape = :raw
  @held_size = 0
  @position += size
}

// Call this when the input has ended. It fails unless the whole message has been decoded.
pub fn Decoder.finish(self) fails Rejected {
  match @status {
    :reading => fail Rejected { reason: :truncated, offset: @position }
    :done => {}
    :rejected(rejected) => fail rejected
  }
}

fn Decoder.decode<E>(edit self, chunk: [u8], is_skimming: Bool, visit: fn(Field) fails E) -> Request
    fails Rejected | E {
  match @status {
    :reading => {}
    :done => return :done(0)
    :rejected(rejected) => fail rejected
  }

  // This is only left in place if `visit` fails.
  @status = :rejected(Rejected { reason: :interrupted, offset: @position })

  var at: Size = 0
  loop {
    frame = @stack[@depth]
    if @position == frame.end {
      if frame.shape is :marked { @reject(:unclosed, @position) }
      @close(visit)
    } else if at == chunk.size {
      @status = :reading
      skippable = @skippable()
      return if skippable > 0 { :skip(skippable) } else { :more }
    } else if frame.shape is :raw {
      size = min(frame.end - @position, chunk.size - at)
      piece = Piece {
        data: chunk[at..at + size],
        at: @position - frame.start,
        total: frame.end - frame.start,
      }

      @report(frame.node, frame.number, frame.offset, @depth - 1, :bytes(piece), visit)
      @position += size
      at += size
    } else if @next_header(chunk, edit at) is some(header) {
      if header.tag != format.end_marker {
        @begin_field(header, is_skimming, visit)
      } else if frame.shape is :counted {
        @reject(:stray_end, @position - header.size)
      } else if @depth > 0 {
        @close(visit)
      } else {
        @status = :done
        return :done(at)
      }
    }
  }
}

fn Decoder.reject(edit self, reason: Reason, offset: Offset) -> never fails Rejected {
  rejected = Rejected { reason, offset }
  @status = :rejected(rejected)
  fail rejected
}

// Moves past the next header. If the chunk ends first, it holds on to the part that has come, and
// returns none.
fn Decoder.next_header(edit self, chunk: [u8], edit at: Size) -> Header? fails Rejected {
  offset = @position - @held_size
  copied = min(max_header_size - @held_size, chunk.size - at)
  @held[@held_size..@held_size + copied].copy_from(chunk[at..at + copied])
  header = format.read_header(@held, 0)
  is_whole = header.size <= @held_size + copied

  // An unfinished header needs at least one more byte. Its size can't be trusted beyond that.
  needed = if is_whole { header.size } else { @held_size + copied + 1 }
  if needed > @stack[@depth].end - offset { @reject(:overrun, offset) }

  used = if is_whole { header.size - @held_size } else { copied }
  at += used
  @position += used
  @held_size = if is_whole { 0 } else { @held_size + copied }
  if is_whole { header } else { none }
}

// Handles a header that has just been passed.
fn Decoder.begin_field<E>(edit self, header: Header, is_skimming: Bool, visit: fn(Field) fails E)
    fails Rejected | E {
  parent = @stack[@depth]
  offset = @position - header.size
  number = format.number_of(header.tag)
  kind = format.kind_of(header.tag)
  if number == 0 { @reject(:bad_tag, offset) }
  node = paths.node(@table, parent.node).child(number)
  if kind == format.integer {
    return @report(node, number, offset, @depth, :integer(header.argument), visit)
  }

  if header.argument > u64(parent.end - @position) { @reject(:overrun, offset) }
  end = if kind == format.marked { parent.end } else { @position + Int(header.argument) }
  var shape: Shape = match kind {
    format.bytes => :raw
    format.counted => :counted
    else => :marked
  }

  if shape is not :raw {
    if @depth + 2 == @stack.size { @reject(:too_deep, offset) }
    @report(node, number, offset, @depth, :begin, visit)
  } else if end == @position {
    return @report(node, number, offset, @depth, :bytes(Piece { data: [], at: 0, total: 0 }), visit)
  }

  is_skippable = match shape {
    :raw => paths.node(@table, node).path is none
    :counted => node == paths.unwanted
    :marked => false
  }

  if is_skippable and is_skimming { shape = :raw }
  @depth += 1
  skip_depth = if is_skippable and parent.skip_depth == 0 { @depth } else { parent.skip_depth }
  @stack[@depth] = Frame { shape, node, number, offset, start: @position, end, skip_depth }
}

fn Decoder.close<E>(edit self, visit: fn(Field) fails E) fails E {
  frame = @stack[@depth]
  @depth -= 1
  if frame.shape is not :raw {
    @report(frame.node, frame.number, frame.offset, @depth, :end, visit)
  }
}

// Passes a field to `visit` if it's wanted.
fn Decoder.report<E>(
  self,
  node: NodeId,
  number: Int,
  offset: Offset,
  parent_depth: Size,
  value: Value,
  visit: fn(Field) fails E,
) fails E {
  path = paths.node(@table, node).path else return
  parent = if parent_depth > 0 { some(@stack[parent_depth].offset) } else { none }
  visit(Field { path, number, offset, parent, value })
}
