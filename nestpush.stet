// Picks wanted fields out of a nested binary message as its bytes arrive, in a fixed amount of
// memory. README.md describes the format.

pub module

// An importer's build checks the generic and inline functions again, and may not use the claims
// for that. So an index or an offset that's only safe because of a claim belongs in a plain helper.
must only panic explicitly
must terminate

part proofs/decoder

import ./counts { Counts }
import ./format { FieldNumber, Header, PartialHeader, Shape }
import ./paths { NodeId }
import ./proofs/counting
import ./proofs/limits
import ./proofs/nesting
import ./proofs/reading
import ./rules/headers
import ./rules/reader { Event, Open, Setup, State }
import ./rules/wanted

pub type Table = paths.Table
pub type Step = paths.Step
pub type BadPath = paths.BadPath
pub type BadLimit = paths.BadLimit

pub const max_message_size = 1 << 62
pub const default_max_depth = 64

// A count of bytes, usually from the start of the message.
pub type Offset = Int where 0 <= it <= max_message_size

// A wanted field, or a part of one.
pub data Field {
  path: Size,       // The position in the list of the longest wanted path that it's at or inside.
  number: Int,      // Its own field number.
  offset: Offset,   // Where its header starts.
  parent: Offset?,  // The offset of the container that holds it, or none at the top level.
  value: Value,
}

// A wanted container comes out as `begin`, then each field that it holds, and then `end`.
pub type Value = integer(u64) | bytes(Piece) | begin | end

// The part of a bytes value that was in one chunk. It starts `at` bytes into the value, which has
// `total` bytes. A piece is only empty if the whole value is.
pub data Piece { data: [u8], at: Offset, total: Offset }

pub fn Piece.is_last(self) -> Bool { @at + @data.size == @total }

// What the decoder asks for after a chunk.
pub type Request =
  | more              // Push the bytes that come next.
  | skip(Offset)      // The same, but up to this many of them may be left out, by calling `skip`.
  | done(used: Size)  // The message ended after this many bytes of the chunk.

pub type Reason =
  | overrun      // A field claims more bytes than an enclosing container has left.
  | unclosed     // A marked container has no room left for its end marker.
  | stray_end    // There's an end marker directly inside a counted container.
  | bad_tag      // A tag has the field number 0, and isn't the end marker.
  | too_deep     // Containers are nested more than max_depth deep.
  | truncated    // The input ended before the message did.
  | interrupted  // An earlier call's `visit` failed, so the rest of its chunk was lost.

// The offset is where the bad header starts, or where the missing bytes should have been.
pub data Rejected { reason: Reason, offset: Offset }

Rejected is Shown {
  fn text(self) -> Text {
    match @reason {
      :overrun => "the field at byte {@offset} claims more bytes than its container has left"
      :unclosed => "a marked container is still open at byte {@offset}, where its space ends"
      :stray_end => "the end marker at byte {@offset} is directly inside a counted container"
      :bad_tag => "the tag at byte {@offset} has the field number 0"
      :too_deep => "the container at byte {@offset} is nested deeper than max_depth"
      :truncated => "the input ended with the message unfinished at byte {@offset}"
      :interrupted => "decoding was interrupted in the chunk at byte {@offset}"
    }
  }
}

// A field whose header has been read and whose end hasn't been reached.
data Frame {
  shape: Shape,
  node: NodeId,
  number: Int,
  offset: Offset,
  start: Offset,

  // A marked container takes its parent's end. So no frame ends after one that encloses it, and a
  // child that fits the innermost frame fits them all.
  end: Offset,

  // Whether nothing more could come out of it, leaving aside any field that's open inside it.
  is_spent: Bool,

  // The depth of the outermost frame that may be skipped while this is the innermost, or 0 for
  // none.
  skip_depth: Size = 0,
}

type Status =
  // It's between calls, and offers to skip up to `offer_end`, if that's past its position. The
  // stack says so too, but reading it takes guards, which would stop an importer's release.
  | waiting(offer_end: Offset)
  // A call is moving it through the message. If `visit` fails, that call never gets to its end, and
  // so a later one that finds this status fails as :interrupted.
  | in_call
  | done
  | rejected(Rejected)

const no_header = PartialHeader()

// Decodes one message at a time. A field with a default goes back to it in `next_message`, except
// for `earlier_failure`.
pub type Decoder {
  table: Table,
  status: Status = :waiting(0),

  // Why `finish` would have failed just before the current message was started, if it would have.
  earlier_failure: Rejected? = Rejected { reason: :truncated, offset: 0 },

  // The offset of the next byte that the decoder expects, from the start of the current message.
  pub readonly position: Offset = 0,

  // The message is at index 0, and the innermost open field is at `depth`. The last slot is kept
  // for a bytes field, since those don't count toward max_depth.
  stack: List<Frame>,
  depth: Size = 0,

  held: PartialHeader = no_header,
  counts: Counts,

  // The stack as the plain reader would have it, and all that has come out of this message.
  open_fields: ProofOnly<List<Open>>,
  delivered: ProofOnly<List<Event>> = proof_only([]),
} where depth < stack.size
  // No open field ends after one that encloses it, and the decoder hasn't passed the end of any.
  claim @position <= @stack[@depth].end
  claim every inner in 0..=@depth {
    every outer in 0..inner { @stack[inner].end <= @stack[outer].end }
  }

  claim every index in 0..=@depth { @stack[index].skip_depth <= index }
  claim @stack[0].shape is :marked
  claim @open_fields.size == @depth + 1 and nesting.are_nested(@table.paths, @open_fields)
  claim every index in 0..=@depth { is_right_frame(@table, @stack, @open_fields, index) }
  claim if @status is :waiting(offer_end) {
    can_be_at(@stack[@depth], @held, @position) and is_offer(@open_fields, @position, offer_end)
  }

  // Each open container has the counts that the plain reader does, and a later one has none yet.
  claim @counts.has_room(paths.limits_in(@table), @stack.size)
  claim every index in 0..=@depth {
    counting.are_right(@table, @counts, container_of(@stack[index], @open_fields[index]))
  }

  claim if @status is :waiting(_) { @counts.latest <= @position }
  claim every method {
    identical(@table, old @table) and @stack.size == old @stack.size
  }

// The plain reader's state that a decoder stands for. The claims on its calls say that they change
// this just as the plain reader would.
internal spec fn Decoder.state(self) -> State {
  match @status {
    :waiting(_) => @state_at(0)
    :in_call => @state_at(0).rejected(:interrupted, @position)
    :done => State { events: @delivered, ending: :done(@position) }
    :rejected(rejected) => @state_at(0).rejected(rejected.reason, rejected.offset)
  }
}

spec fn Decoder.state_at(self, at: Int) -> State {
  State { events: @delivered, position: @position + at, open: @open_fields, held: @held.bytes() }
}

internal spec fn Decoder.setup(self, is_skimming: Bool) -> Setup {
  Setup { paths: @table.paths, max_depth: @stack.size - 2, is_skimming }
}

// Whether this is the right request after a chunk that started at `start`.
spec fn Decoder.asks_for(self, request: Request, start: Int, chunk: [u8]) -> Bool {
  is_waiting = @status is :waiting(_) and @position == start + chunk.size
  match request {
    :more => is_waiting and @state().offer() == 0
    :skip(size) => is_waiting and @state().offer() == size > 0
    :done(used) => @status is :done and @position == start + used and used <= chunk.size
  }
}

spec fn is_rejection(rejected: Rejected, state: State) -> Bool {
  state.ending == some(:rejected(rejected.reason, rejected.offset))
}

// What a field that's passed to `visit` says.
spec fn events_of(field: Field?) -> [Event] {
  Field { path, number, offset, parent, value } = field else return []
  events_for(reader.Label { path, number, offset, parent }, value)
}

spec fn events_for(label: reader.Label?, value: Value) -> [Event] {
  match value {
    :integer(n) => reader.events(label, :integer(n))
    :bytes(piece) => reader.value_events(label, piece.data, piece.at, piece.total)
    :begin => reader.events(label, :begin)
    :end => reader.events(label, :end)
  }
}

// This allocates the stack, which has room for max_depth containers inside one another, and a
// count for each of the table's limits.
pub fn Decoder.new(table: Table, max_depth: u32 = default_max_depth) -> Decoder {
  claim result.state() == reader.start(table.paths)
  claim result.setup(false) == Setup { paths: table.paths, max_depth }
  claim result.failure() == Rejected { reason: :truncated, offset: 0 }

  stack = List.filled(Int(max_depth) + 2, message_frame(table))
  counts = Counts(paths.limits_in(table), stack.size)
  proof message_starts_right(table, counts)
  Decoder { table, stack, counts, open_fields: proof_only(reader.start(table.paths).open) }
}

// Starts on the next message, and reads it as a new decoder would. It may be called after a failure
// or partway through a message, whose rest is then never checked. It allocates nothing.
pub fn Decoder.next_message(edit self) {
  claim @state() == reader.start(@setup(false).paths) and @setup(false) == (old self).setup(false)
  claim @has_had_no_bytes()

  // This repeats `new`'s state, and both are proved to give `reader.start`, so they can't drift
  // apart. They can't share a constructor. Passing it the stack and the counts would be a copy to
  // the check of `never allocates`, and would be slower on small messages.
  @earlier_failure = @failure()
  @status = :waiting(0)
  @position = 0
  @stack[0] = message_frame(@table)
  @depth = 0
  @held = no_header
  @counts.clear()
  @open_fields = proof_only(reader.start(@table.paths).open)
  @delivered = proof_only([])
  proof message_starts_right(@table, @counts)
}

fn message_frame(table: Table) -> Frame {
  Frame {
    shape: :marked,
    node: paths.root,
    number: 0,
    offset: 0,
    start: 0,
    end: max_message_size,
    is_spent: paths.node(table, paths.root).step_count == 0,
  }
}

// Decodes the next chunk, which may have any size, and calls `visit` with each wanted field in it.
// Every header is checked, even in unwanted containers. Once a call has failed, all later ones do.
pub fn Decoder.push<E>(edit self, chunk: [u8], visit: fn(Field) fails E) -> Request
    fails Rejected | E {
  spec expected = reader.read((old self).setup(false), (old self).state(), chunk)

  claim if succeeds {
    @state() == expected and @asks_for(result, old @position, chunk)
  }

  claim if fails Rejected(rejected) { @state() == expected and is_rejection(rejected, expected) }

  // These follow from the first claim, but an importer's guards can only use short ones.
  claim if succeeds and result is :skip(size) { 0 < size == @skippable() }
  claim if succeeds and result is :done(used) { used <= chunk.size }

  @decode(chunk, visit, is_skimming: false)
}

// Like `push`, but it honors skip requests itself as far as the chunk goes. That's faster, and
// gives the same fields for a valid message, but misses damage in what it passes over.
pub fn Decoder.skim<E>(edit self, chunk: [u8], visit: fn(Field) fails E) -> Request
    fails Rejected | E {
  spec expected = reader.read((old self).setup(true), (old self).state(), chunk)

  claim if succeeds {
    @state() == expected and @asks_for(result, old @position, chunk)
  }

  claim if fails Rejected(rejected) { @state() == expected and is_rejection(rejected, expected) }

  // As in `push`, these are for an importer's guards.
  claim if succeeds and result is :skip(size) { 0 < size == @skippable() }
  claim if succeeds and result is :done(used) { used <= chunk.size }

  @decode(chunk, visit, is_skimming: true)
}

// Returns how many of the next bytes may be left out. They reach to the end of the outermost
// counted container or bytes field that the decoder is in and that nothing more could come out of.
pub fn Decoder.skippable(self) -> Offset {
  claim result == @state().offer()

  // A guard here would stop an importer's release, since `skip` calls this in its `require`.
  if @status is :waiting(offer_end) and @position < offer_end { offer_end - @position } else { 0 }
}

// Goes back to waiting, with the offer that the stack now allows.
fn Decoder.end_call(edit self) {
  proved require @status is :in_call
  proved require can_be_at(@stack[@depth], @held, @position) and @counts.latest <= @position
  claim identical(self, Decoder { ..old self, status: @status }) and @status is :waiting(_)

  proof offer_is_right(self)
  @status = :waiting(if @could_skip(0) { @stack[@stack[@depth].skip_depth].end } else { 0 })
}

// Whether there would be an offer if the call ended at this place in its chunk. Between calls, ask
// `skippable`. A frame that has reached its end has to be closed first, or rejected if it's marked.
fn Decoder.could_skip(self, at: Size) -> Bool {
  proved require @status is :in_call
  claim result == (@state_at(at).offer() > 0)

  proof offer_is_right(self)
  @stack[@depth].skip_depth > 0 and @position + at < @stack[@depth].end
}

// Stops reading what the offer covers as fields, so that it's dropped as unwanted bytes are.
fn Decoder.give_up(edit self) {
  proved require @status is :in_call and @stack[@depth].skip_depth > 0
  claim @state_at(0) == (old self).state_at(0).given_up(reader.skip_depth(old @open_fields))
  claim @stack[@depth].start <= (old @stack)[old @depth].start
  claim @stack[@depth].end >= (old @stack)[old @depth].end
  claim @depth <= old @depth

  proof {
    offer_is_right(self)
    starts_no_later(self, @stack[@depth].skip_depth)
  }

  @open_fields = proof_only(@state_at(0).given_up(@stack[@depth].skip_depth).open)

  // The `min` changes nothing, but it lets an importer's build see that `read_chunk`'s loop ends.
  @depth = min(@stack[@depth].skip_depth, @depth)
  @stack[@depth].shape = :raw
  @held = no_header
}

// Tells the decoder that the next `size` bytes are being left out. If that's fewer than it offered,
// it drops the rest unread as they're pushed.
pub fn Decoder.skip(edit self, size: Offset) {
  require size <= @skippable()
  claim @state() == (old self).state().skipped(size)
  claim if old @status is :waiting(_) { @status is :waiting(_) } else { @status == old @status }

  // These are short, so that an importer can show that it may skip the rest.
  claim @position == old @position + size
  claim if size < old @skippable() { @skippable() == old @skippable() - size }

  :waiting(offer_end) = @status else return
  if @position >= offer_end { return }
  proof offer_is_right(self)
  proof reading.skimming_twice_is_once(@state_at(0))
  prove every field in @open_fields { field.label is none }
  @status = :in_call
  @give_up()
  @position += size
  if @position < offer_end {
    @status = :waiting(offer_end)  // The rest of the same offer stands.
    return
  }

  // Closing what has ended may let more be skipped. Nothing around an offer is wanted, so no `end`
  // has to come out.
  while @stack[@depth].shape is not :marked and @position == @stack[@depth].end {
    invariant @status is :in_call and @held.size == 0 and @position == old @position + size
    invariant every field in @open_fields { field.label is none }
    invariant @state_at(0).caught_up() == (old self).state().skipped(size)
    decreases @depth

    @pop()
  }

  @end_call()
}

// Returns whether nothing more could come out of the message, judging by the paths and the counts.
// The caller may stop there, which leaves the rest unchecked. It's false once `push` or `skim`
// has failed.
pub fn Decoder.is_satisfied(self) -> Bool {
  claim result == @state().is_satisfied()

  match @status {
    :waiting(_) => @stack[..=@depth].all(frame => frame.is_spent)
    :done => true
    :in_call | :rejected(_) => false
  }
}

// Call this when the input has ended. It fails unless the last message that had any bytes was
// decoded whole, even if `next_message` has been called since.
pub fn Decoder.finish(self) fails Rejected {
  claim succeeds == if @has_had_no_bytes() { @earlier_failure is none } else { @state().is_done() }
  claim if fails Rejected(rejected) {
    if @has_had_no_bytes() {
      @earlier_failure == rejected
    } else if @status is :waiting(_) {
      rejected == Rejected { reason: :truncated, offset: @position }
    } else {
      is_rejection(rejected, @state())
    }
  }

  if @failure() is some(rejected) { fail rejected }
}

// What `finish` would fail with.
fn Decoder.failure(self) -> Rejected? {
  match @status {
    :waiting(_) if @has_had_no_bytes() => @earlier_failure
    :waiting(_) => Rejected { reason: :truncated, offset: @position }
    :in_call => Rejected { reason: :interrupted, offset: @position }
    :done => none
    :rejected(rejected) => rejected
  }
}

// This speaks of the current message, so it's true of a new decoder and just after `next_message`.
internal fn Decoder.has_had_no_bytes(self) -> Bool { @status is :waiting(_) and @position == 0 }

fn Decoder.has_limits(self) -> Bool { paths.limits_in(@table) > 0 }

// Chooses the loop for `push` or `skim`. `read_chunk` is compiled once for tables with limits and
// once for those without, so that a table with no limits pays nothing for counting.
inline fn Decoder.decode<E>(
  edit self,
  chunk: [u8],
  visit: fn(Field) fails E,
  is_skimming: Bool,
) -> Request fails Rejected | E {
  if @has_limits() {
    @read_chunk_with_limits(chunk, visit, is_skimming)
  } else {
    @read_chunk(chunk, visit, is_skimming, has_limits: false)
  }
}

// This isn't inline, so that the two loops aren't in one function. If they are, the one without
// limits runs about a tenth more instructions on small chunks.
fn Decoder.read_chunk_with_limits<E>(
  edit self,
  chunk: [u8],
  visit: fn(Field) fails E,
  is_skimming: Bool,
) -> Request fails Rejected | E {
  proved require @has_limits()

  // An importer's build doesn't look inside this function, so it needs `push`'s short claims here.
  claim if succeeds and result is :skip(size) { 0 < size == @skippable() }
  claim if succeeds and result is :done(used) { used <= chunk.size }

  @read_chunk(chunk, visit, is_skimming, has_limits: true)
}

// While a chunk is being read, `position` stays at its start, and `at` is the place in it.
inline fn Decoder.read_chunk<E>(
  edit self,
  chunk: [u8],
  visit: fn(Field) fails E,
  is_skimming: Bool,
  has_limits: Bool,
) -> Request fails Rejected | E {
  proved require has_limits == @has_limits()

  spec expected = reader.read((old self).setup(is_skimming), (old self).state(), chunk)

  claim if succeeds {
    @state() == expected and @asks_for(result, old @position, chunk)
  }

  claim if fails Rejected(rejected) { @state() == expected and is_rejection(rejected, expected) }

  proof unfold reader.read(@setup(is_skimming), @state(), chunk)
  if @status is not :waiting(_) {
    @finish()  // This fails unless the message has ended.
    return :done(0)
  }

  @status = :in_call
  var at: Size = 0
  loop {
    invariant at <= chunk.size  // This stands alone so that an importer's build can use it.
    invariant @is_inside(chunk, at) and @position == old @position
    invariant @outlook(is_skimming, chunk, at) == expected
    decreases (chunk.size - at, @depth)

    if is_skimming { @take_offer(proof_only(chunk), at) }
    progress = if @stack[@depth].shape is :raw {
      @read_raw(chunk, edit at, visit)
    } else {
      @read_fields(chunk, edit at, is_skimming, has_limits, visit)
    }

    match progress {
      :opened | :spent => {}
      :starved => break
      :closed if @depth > 0 => {
        spec closed = @state_at(at).closed()
        prove reader.read(@setup(is_skimming), closed, chunk[at..]) == expected
        @close(visit)
      }
      :closed => {
        @position += at
        @status = :done
        return :done(at)
      }
    }
  }

  @position += chunk.size
  @end_call()
  skippable = @skippable()
  if skippable > 0 { :skip(skippable) } else { :more }
}

inline fn Decoder.take_offer(edit self, chunk: ProofOnly<List<u8>>, at: Size) {
  proved require @is_inside(chunk, at)
  claim @is_inside(chunk, at) and @position == old @position
  claim @depth <= old @depth
  claim @outlook(true, chunk, at) == (old self).outlook(true, chunk, at)
  claim reading.is_ready(@setup(true), @state_at(at))

  spec before = @state_at(at)
  proof reading.skimming_twice_is_once(before)
  if @could_skip(at) { @give_up() }
  prove @state_at(at) == before.skimmed()
}

// Why the reading of a frame stopped: a child was opened, the rest may be skimmed over, the frame
// ended, or the chunk did.
type Progress = opened | spent | closed | starved

inline fn Decoder.read_raw<E>(
  edit self,
  chunk: [u8],
  edit at: Size,
  visit: fn(Field) fails E,
) -> Progress fails E {
  proved require @is_inside(chunk, at) and @stack[@depth].shape is :raw
  claim identical(self, Decoder { ..old self, delivered: @delivered }) and at >= old at
  claim if succeeds {
    result is :closed | :starved and @is_after(result, chunk, at)
  }

  claim if succeeds {
    every is_skimming: Bool {
      not reading.is_ready(@setup(is_skimming), (old self).state_at(old at))
        or @outlook_after(result, is_skimming, chunk, at)
          == (old self).outlook(is_skimming, chunk, old at)
    }
  }

  piece = @next_piece(chunk, at)
  proof piece_is_read(self, false, chunk, at, piece.data.size)
  proof piece_is_read(self, true, chunk, at, piece.data.size)
  if not piece.data.is_empty() {
    deliver(@innermost_field(:bytes(piece)), edit @delivered, visit)
  }

  at += piece.data.size
  if piece.is_last() { :closed } else { :starved }
}

// As much of the innermost frame's contents as the chunk has.
fn Decoder.next_piece(self, chunk: [u8], at: Size) -> Piece {
  from chunk
  proved require @is_inside(chunk, at)
  claim at + result.data.size <= chunk.size

  frame = @stack[@depth]
  data = chunk[at..].first_items(frame.end - @position - at)
  Piece { data, at: @position + at - frame.start, total: frame.end - frame.start }
}

// This is the hot loop, which reads the innermost container's fields. `read_field` is inline too,
// so that the flags are constants there.
inline fn Decoder.read_fields<E>(
  edit self,
  chunk: [u8],
  edit at: Size,
  is_skimming: Bool,
  has_limits: Bool,
  visit: fn(Field) fails E,
) -> Progress fails Rejected | E {
  proved require @is_inside(chunk, at) and @stack[@depth].shape is not :raw
  proved require has_limits == @has_limits() and not (is_skimming and @could_skip(at))

  spec expected = (old self).outlook(is_skimming, chunk, old at)

  claim @position == old @position and @status is :in_call | :rejected(_)
  claim if succeeds {
    @is_after(result, chunk, at) and @outlook_after(result, is_skimming, chunk, at) == expected
  }

  claim if fails Rejected(rejected) { @state() == expected and is_rejection(rejected, expected) }
  claim if succeeds {
    if result is :opened | :spent { at > old at } else { at >= old at and @depth == old @depth }
  }

  end = @stack[@depth].end - @position
  skips_counted = is_skimming and @depth + 2 < @stack.size
  loop {
    invariant at <= chunk.size  // This stands alone so that an importer's build can use it.
    invariant @is_inside(chunk, at) and at >= old at
    invariant @outlook(is_skimming, chunk, at) == expected
    invariant @depth == old @depth and @is_container_until(end)
    invariant not is_skimming or at == end or @stack[@depth].skip_depth == 0
    decreases chunk.size - at

    container = paths.node(@table, @stack[@depth].node)
    if @held.size == 0 {
      at = pass_unwanted(
        chunk,
        at,
        end,
        container,
        skips_counted,
        proof_only(self),
        proof_only(is_skimming),
      )
    }

    if at == end { break }

    proof offer_is_right(self)
    proof reading.reads_header(@setup(is_skimming), @state_at(at), chunk[at..])
    offset = @header_offset(at)
    (header, used) = @held.complete(chunk, at) else {
      if chunk.size >= end { @reject(:overrun, offset) }
      return :starved
    }

    if at + used > end { @reject(:overrun, offset) }
    at += used
    prove @outlook_from(header, offset, is_skimming, chunk, at) == expected

    number = format.number_of(header.tag)
    if number == 0 {
      spec next = @state_after(header, offset, is_skimming, at)
      proof reading.stays_ended(@setup(is_skimming), next, chunk[at..])
      if header.tag != format.end_marker { @reject(:bad_tag, offset) }
      if @stack[@depth].shape is :counted { @reject(:stray_end, offset) }
      return :closed
    }

    named = container.child(number)
    progress =
      @read_field(header, offset, named, chunk, edit at, end, is_skimming, has_limits, visit)
    if progress is some(reason) { return reason }
  }

  proof reading.stops_at_end(@setup(is_skimming), @state_at(at), chunk[at..])
  if @stack[@depth].shape is :marked { @reject(:unclosed, @position + at) }
  :closed
}

// Acts on the field whose header ends at `at`, in a container that ends at `end`. An integer, or
// raw contents that are all in the chunk, are dealt with here and never touch the stack. Returns
// none if the container's next field can be read straight away.
inline fn Decoder.read_field<E>(
  edit self,
  header: Header,
  offset: Offset,
  named: NodeId,
  chunk: [u8],
  edit at: Size,
  end: Int,
  is_skimming: Bool,
  has_limits: Bool,
  visit: fn(Field) fails E,
) -> Progress? fails Rejected | E {
  proved require @is_after_header(header, named, chunk, at) and @is_container_until(end)
  proved require has_limits == @has_limits() and not (is_skimming and @stack[@depth].skip_depth > 0)

  spec setup = (old self).setup(is_skimming)
  spec before = (old self).state_at(old at)
  spec next = (old self).state_after(header, offset, is_skimming, old at)
  spec expected = (old self).outlook_from(header, offset, is_skimming, chunk, old at)

  claim @position == old @position and @status is :in_call | :rejected(_)
  claim if succeeds {
    @is_inside(chunk, at) and at >= old at and @outlook(is_skimming, chunk, at) == expected
  }

  claim if fails Rejected(rejected) { @state() == expected and is_rejection(rejected, expected) }
  claim if succeeds {
    match result {
      some(progress) => progress is :opened | :spent
      none => @depth == old @depth
        and @is_container_until(end)
        and not (is_skimming and @stack[@depth].skip_depth > 0)
    }
  }

  spec field = reader.field_of(setup, before, header.meaning(), offset)
  proof offer_is_right(self)
  proof reading.stays_ended(setup, next, chunk[at..])
  number = format.number_of(header.tag)
  node = @match_field(named, has_limits, proof_only(number))
  proof offer_is_right(self)
  proof limits.starts_spent_if_irrelevant(setup.paths, field.place)
  prove field.label == label_at(@table, @stack, node, number, offset, @depth)

  // If this field used up its container's last limit, skimming has to take the offer that follows.
  starts_offer = has_limits and is_skimming and @stack[@depth].skip_depth > 0
  kind = format.kind_of(header.tag)
  if kind == format.integer {
    deliver(@field(node, number, offset, @depth, :integer(header.argument)), edit @delivered, visit)
    return if starts_offer { :spent } else { none }
  }

  if header.argument > u64(end - at) { @reject(:overrun, offset) }
  if kind != format.bytes and @depth + 2 == @stack.size { @reject(:too_deep, offset) }
  length = Int(header.argument)
  is_raw =
    kind == format.bytes or (is_skimming and kind == format.counted and node == paths.unwanted)

  // That offer may start inside the field's contents, so those are left to `read_chunk`.
  if is_raw and at + length <= chunk.size and (length == 0 or not starts_offer) {
    proof reading.reads_value(setup, before, header.meaning(), offset, chunk[at..])
    piece = Piece { data: chunk[at..at + length], at: 0, total: length }
    deliver(@field(node, number, offset, @depth, :bytes(piece)), edit @delivered, visit)
    at += length
    return if starts_offer { :spent } else { none }
  }

  proof nesting.opening_stays_nested(setup, before, header.meaning(), offset)
  frame = child_frame(@table, header, offset, node, @position + at, @position + end)
  @open(frame, proof_only(field))
  if frame.shape is not :raw { deliver(@innermost_field(:begin), edit @delivered, visit) }
  prove @is_inside(chunk, at) and @state_at(at) == next
  :opened
}

// The frame for a bytes field or a container, whose contents begin at `start` and fit its parent.
inline fn child_frame(
  table: Table,
  header: Header,
  offset: Offset,
  node: NodeId,
  start: Offset,
  parent_end: Offset,
) -> Frame {
  shape = format.shape_of(header.tag)
  Frame {
    shape,
    node,
    number: format.number_of(header.tag),
    offset,
    start,
    end: if shape is :marked { parent_end } else { start + Int(header.argument) },
    is_spent: if shape is :raw {
      paths.node(table, node).path is none
    } else {
      node == paths.unwanted
    },
  }
}

// Counts a field of the innermost frame against its step's limit, if there is one. `named` is the
// node that its number leads to. Returns that, or an unlisted field's node if it's past the limit.
inline fn Decoder.match_field(
  edit self,
  named: NodeId,
  has_limits: Bool,
  number: ProofOnly<FieldNumber>,
) -> NodeId {
  proved require @is_at_field(named, number) and has_limits == @has_limits()
  claim @has_counted(old self, number)
  claim paths.is_node_for(
    @table,
    result,
    (old @open_fields)[@depth].next_place(@table.paths, number),
  )
  claim has_limits or identical(self, old self)

  proof step_is_known(self, named, number)
  if not has_limits { return named }
  limit = paths.node(@table, named).limit else return named
  if @counts.is_used_up(limit, @stack[@depth].start) {
    return paths.node(@table, @stack[@depth].node).unlisted
  }

  @count_field(limit, proof_only(named), number)
  named
}

fn Decoder.count_field(
  edit self,
  limit: paths.Limit,
  named: ProofOnly<NodeId>,
  number: ProofOnly<FieldNumber>,
) {
  proved require @is_at_field(named, number)
    and counting.limit_on(@table, @stack[@depth].node, number) == limit
  proved require @open_fields[@depth].would_count(@table.paths, number)
  claim @has_counted(old self, number)

  spec before = self
  proof step_is_known(self, named, number)
  frame = @stack[@depth]
  container = paths.node(@table, frame.node)
  used_up = @counts.add(limit, frame.start, @depth)
  proof field_is_counted(before, @counts, number, limit)
  proof nesting.counting_stays_nested(@table.paths, @open_fields, number)
  @open_fields = proof_only(reader.counting(@table.paths, @open_fields, number))
  if used_up == container.step_count and container.path is none {
    spent = Frame { ..frame, is_spent: true }
    @stack[@depth] = Frame { ..spent, skip_depth: skip_depth_of(spent, @stack, @depth) }
  }
}

// Where the next header starts, which may be in an earlier chunk.
fn Decoder.header_offset(self, at: Size) -> Offset {
  proved require can_be_at(@stack[@depth], @held, @position + at)

  @position + at - @held.size
}

// Moves past a run of the commonest unwanted fields, which have one-byte tags and lie well inside
// the chunk. It stops at anything else, including damage, and leaves that to `read_fields`.
inline fn pass_unwanted(
  chunk: [u8],
  from: Size,
  end: Int,
  container: paths.Node,
  skips_counted: Bool,
  decoder: ProofOnly<Decoder>,
  is_skimming: ProofOnly<Bool>,
) -> Size {
  proved require decoder.is_inside(chunk, from) and decoder.held.size == 0
  proved require decoder.has_innermost(container, end)
  proved require not is_skimming or from == end or decoder.stack[decoder.depth].skip_depth == 0
  proved require not skips_counted or (is_skimming and decoder.depth + 2 < decoder.stack.size)
  claim from <= result <= max(from, min(end, chunk.size))
  claim decoder.outlook(is_skimming, chunk, result) == decoder.outlook(is_skimming, chunk, from)

  stop = min(end, chunk.size - format.max_varint_size)
  var at = from
  while at < stop {
    // The plain reader would find nothing in the fields that have been passed.
    invariant decoder.outlook(is_skimming, chunk, at) == decoder.outlook(is_skimming, chunk, from)

    tag = u64(chunk[at])
    number = format.number_of(tag)
    if not 1 <= number < paths.direct_numbers or container.child(number) != paths.unwanted { break }
    kind = format.kind_of(tag)
    first = chunk[at + 1]
    next = if kind == format.integer {
      at + 1 + format.varint_size(first)
    } else if first < 0x80
        and (kind == format.bytes or (kind == format.counted and skips_counted)) {
      at + 2 + Int(first)
    } else {
      break
    }

    if next > stop { break }
    proof small_field_is_passed(decoder, is_skimming, chunk, at, next)
    at = next
  }

  at
}

fn Decoder.open(edit self, frame: Frame, field: ProofOnly<Open>) {
  proved require @position <= frame.end <= @stack[@depth].end
  proved require @status is :in_call and @stack[@depth].shape is not :raw
  proved require frame.shape is :raw or @depth + 2 < @stack.size
  proved require @stack[@depth].start <= frame.start and agrees(@table, frame, field)
  proved require field.label
    == label_at(@table, @stack, frame.node, frame.number, frame.offset, @depth)
  proved require nesting.are_nested(@table.paths, @open_fields + [field])
  proved require field.counted.is_empty()
    and field.place.size == @depth + 1
    and @counts.latest < frame.start
  claim identical(self, Decoder {
    ..old self,
    stack: @stack,
    depth: old @depth + 1,
    open_fields: @open_fields,
  })

  claim @open_fields == old @open_fields + [field]

  proof counting.start_right(@table, @counts, container_of(frame, field))
  @depth += 1
  @open_fields = proof_only(@open_fields + [field])
  @stack[@depth] = Frame { ..frame, skip_depth: skip_depth_of(frame, @stack, @depth) }
}

// A frame only becomes spent while it's the innermost, so those around it are up to date.
fn skip_depth_of(frame: Frame, stack: [Frame], depth: Size) -> Size {
  proved require depth < stack.size

  if depth == 0 or not frame.is_spent { return 0 }
  outer = stack[depth - 1].skip_depth
  if outer == 0 and frame.shape is not :marked { depth } else { outer }
}

inline fn Decoder.close<E>(edit self, visit: fn(Field) fails E) fails E {
  proved require @status is :in_call and @depth > 0 and @held.size == 0
  claim if succeeds { @state_at(0) == (old self).state_at(0).closed() }
  claim if succeeds {
    identical(self, Decoder {
      ..old self,
      depth: old @depth - 1,
      open_fields: @open_fields,
      delivered: @delivered,
    })
  }

  if @stack[@depth].shape is not :raw { deliver(@innermost_field(:end), edit @delivered, visit) }
  @pop()
}

fn Decoder.pop(edit self) {
  proved require @status is :in_call and @depth > 0
  claim @depth == old @depth - 1
  claim identical(self, Decoder { ..old self, depth: @depth, open_fields: @open_fields })
  claim @open_fields == (old @open_fields)[..old @depth]

  @open_fields = proof_only(@open_fields[..@depth])
  @depth -= 1
}

// This is the only place that calls `visit` or adds to `delivered`.
inline fn deliver<E>(
  field: Field?,
  edit delivered: ProofOnly<List<Event>>,
  visit: fn(Field) fails E,
) fails E {
  delivered = proof_only(delivered + events_of(field))
  if field is some(wanted) { visit(wanted) }
}

fn Decoder.innermost_field(self, value: Value) -> Field? {
  from value
  proved require @depth > 0
  claim events_of(result) == events_for(@open_fields[@depth].label, value)

  frame = @stack[@depth]
  @field(frame.node, frame.number, frame.offset, @depth - 1, value)
}

// Returns none if the field isn't wanted.
inline fn Decoder.field(
  self,
  node: NodeId,
  number: Int,
  offset: Offset,
  parent_depth: Size,
  value: Value,
) -> Field? {
  from value
  require parent_depth <= @depth
  proved require paths.has_node(@table, node)
  claim events_of(result)
    == events_for(label_at(@table, @stack, node, number, offset, parent_depth), value)

  if node == paths.unwanted { return none }
  path = try paths.node(@table, node).path
  parent = if parent_depth > 0 { some(@stack[parent_depth].offset) } else { none }
  Field { path, number, offset, parent, value }
}

fn Decoder.reject(edit self, reason: Reason, offset: Offset) -> never fails Rejected {
  rejected = Rejected { reason, offset }
  @status = :rejected(rejected)
  fail rejected
}
