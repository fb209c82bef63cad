// The package's promises. Each is a function that makes real calls, and claims what comes of them.
// The few helpers that they share come last, and the steps of their proofs are in proofs/.
//
// This file has no "pub module" line, so the package's users can't import it.

part proofs/calls

import ./nestpush { Decoder, Field, Offset, Rejected, Request, Step, Table }
import ./proofs/nesting
import ./proofs/promises
import ./proofs/reading
import ./rules/headers
import ./rules/reader { read }

// A caller's next move. It may push or skim up to this many bytes of some input, skip up to this
// many of those that are offered, or start on the next message.
pub type Call = push(Size) | skim(Size) | skip(Offset) | next_message

pub type CallInMessage = Call where it is not :next_message

// A child that claims more bytes than any enclosing container has left is rejected at its header.
// The header may have begun in an earlier chunk, and this one may end with it. Nothing comes out
// after the place `at` in it.
pub fn rejects_overrun(edit decoder: Decoder, chunk: [u8], at: Size, is_skimming: Bool) {
  require at <= chunk.size

  spec setup = (old decoder).setup(is_skimming)
  spec first = (old decoder).state()
  spec state = read(setup, first, chunk[..at])
  spec offset = state.position - state.held.size

  claim if reading.expects_header(state)
      and headers.header(state.held + chunk[at..]) is some(header)
      and any outer in state.open {
        offset + header.size + promises.length_in(header) > outer.end
      } {
    fails Rejected(rejected)
      and rejected.reason is :overrun
      and rejected.offset == offset
      and decoder.state().events == state.events
  }

  proof {
    prove chunk[..at] + chunk[at..] == chunk
    reading.reads_in_turn(setup, first, chunk[..at], chunk[at..])
    nesting.reading_stays_nested(setup, first, chunk[..at])
    if reading.expects_header(state) {
      reading.reads_in_turn(setup, first, chunk[..at], [])
      promises.overrun_is_rejected(setup, state, chunk[at..], state.open.size - 1)
    }
  }

  _ = if is_skimming {
    decoder.skim(chunk, _ => {})
  } else {
    decoder.push(chunk, _ => {})
  }
}

// No skip passes over a wanted field. Whatever bytes it covers, pushing them would give nothing.
pub fn offers_nothing_wanted(edit decoder: Decoder, bytes: [u8]) {
  claim if 0 < bytes.size <= (old decoder).skippable() {
    decoder.state().events == (old decoder).state().events
  }

  proof if 0 < bytes.size <= decoder.skippable() {
    promises.offer_hides_nothing(decoder.setup(false), decoder.state(), bytes)
  }

  _ = decoder.push(bytes, _ => {})
}

// Once the decoder says that it's satisfied, nothing more comes out, whatever calls follow and
// whatever bytes each is given.
pub fn gives_nothing_once_satisfied(edit decoder: Decoder, calls: [(CallInMessage, List<u8>)]) {
  claim if (old decoder).is_satisfied() { decoder.state().events == (old decoder).state().events }

  if not decoder.is_satisfied() { return }
  for (call, input) in calls {
    // A rejection ends being satisfied, but what's open stays spent.
    invariant reader.are_spent_from(decoder.state().open, 0)

    // So nothing has come out yet.
    invariant decoder.state().events == (old decoder).state().events

    proof call_stays_spent(decoder, call, input)
    _ = answer(edit decoder, call, input)
  }
}

// Any series of calls, followed by a push of what's left, gives the same values as feeding every
// byte of a valid message at once.
pub fn gives_same_values(
  table: Table,
  max_depth: u32,
  message: [u8],
  calls: [CallInMessage],
) -> ProofOnly<Bool> {
  claim succeeds and result

  var fed = Decoder.new(table, max_depth), decoder = Decoder.new(table, max_depth)
  request = fed.push(message, _ => {}) catch _ { return proof_only(true) }
  if request is not :done(_) { return proof_only(true) }

  for call in calls {
    invariant is_on_course(decoder, message, fed.state())

    continue_message(edit decoder, message, message.size, call, proof_only(fed.state()))
  }

  _ = decoder.push(message[decoder.position..], _ => {})
  decoder.finish()
  proof_only(decoder.state().events == fed.state().events and decoder.position == fed.position)
}

// No series of calls gets a valid message accepted if its bytes stop at `cut`, even by skipping
// past there.
pub fn refuses_cut_message(
  table: Table,
  max_depth: u32,
  message: [u8],
  cut: Size,
  calls: [CallInMessage],
) -> Bool {
  claim succeeds and result

  var fed = Decoder.new(table, max_depth), decoder = Decoder.new(table, max_depth)
  request = fed.push(message, _ => {}) catch _ { return true }
  if request is not :done(_) or cut >= fed.position { return true }

  for call in calls {
    invariant is_on_course(decoder, message, fed.state()) and not decoder.state().is_done()

    continue_message(edit decoder, message, cut, call, proof_only(fed.state()))
    proof reading.stays_ended(decoder.setup(false), decoder.state(), message[decoder.position..])
  }

  decoder.finish() catch _ { return true }
  false
}

// Whatever came before, each call on the next message gives the same values, offers and rejections
// as on a new decoder. So does `finish` once there have been bytes, and until then it answers as it
// did before `next_message`.
pub fn reads_next_as_new(
  edit decoder: Decoder,
  table: Table,
  max_depth: u32,
  calls: [(CallInMessage, List<u8>)],
) -> ProofOnly<Bool> {
  proved require decoder.setup(false) == reader.Setup { paths: table.paths, max_depth }
  claim result

  before = failure_of_finish(decoder)
  decoder.next_message()
  var fresh = Decoder.new(table, max_depth), has_had_bytes = false
  for (call, input) in calls {
    invariant are_in_step(decoder, fresh)
    invariant decoder.has_had_no_bytes() == not has_had_bytes
    invariant has_had_bytes or decoder.state() == reader.start(table.paths)
    invariant has_had_bytes or failure_of_finish(decoder) == before

    if answer_from_start(edit decoder, call, input) != answer_from_start(edit fresh, call, input) {
      return proof_only(false)
    }

    if gives_bytes(call, input) { has_had_bytes = true }
  }

  proof_only(
    decoder.state().events == fresh.state().events
      and decoder.skippable() == fresh.skippable()
      and decoder.is_satisfied() == fresh.is_satisfied()
      and failure_of_finish(decoder)
        == if has_had_bytes { failure_of_finish(fresh) } else { before }
  )
}

// If `finish` would fail, it still does after any calls that give no bytes.
pub fn needs_bytes_to_finish(edit decoder: Decoder, calls: [Call]) {
  claim if failure_of_finish(old decoder) is not none { failure_of_finish(decoder) is not none }

  if failure_of_finish(decoder) is none { return }
  for call in calls {
    invariant failure_of_finish(decoder) is not none

    proof reading.needs_a_byte_to_end(decoder.setup(false), decoder.state())
    proof reading.needs_a_byte_to_end(decoder.setup(true), decoder.state())
    _ = answer(edit decoder, call, [])
  }
}

// No list of paths and no limit on depth can make the setting up of a decoder panic or hang. It can
// still run out of memory, as it does with the largest max_depth.
pub fn set_up(paths: [List<Int>], max_depth: u32) -> Decoder {
  claim never panics
  claim terminates

  Decoder.new(Table.compile(paths), max_depth)
}

pub fn set_up_with_limits(paths: [List<Step>], max_depth: u32) -> Decoder {
  claim never panics
  claim terminates

  Decoder.new(Table.compile_limited(paths), max_depth)
}

// No call panics, hangs or allocates, whatever came before it. These claims can't go on `push`
// itself, where they would also forbid a caller's `visit` to.
pub fn use_any_call(edit decoder: Decoder, input: [u8], call: Call) -> Int {
  claim never panics
  claim terminates
  claim never allocates

  _ = decoder.is_satisfied()
  _ = failure_of_finish(decoder)

  // This `visit` both changes something and may fail, so that the proofs cover those that do.
  var last_number = 0
  _ = make_call(edit decoder, call, input, field => {
    if field.number == last_number { fail Refused {} }
    last_number = field.number
  })

  last_number
}

data Refused {}

// This is the only place where a Call is made. It returns the request, if that call gives one.
fn make_call<E>(
  edit decoder: Decoder,
  call: Call,
  input: [u8],
  visit: fn(Field) fails E,
) -> Request? fails Rejected | E {
  match call {
    :push(size) => return decoder.push(input.first_items(size), visit)
    :skim(size) => return decoder.skim(input.first_items(size), visit)
    :skip(most) => decoder.skip(min(most, decoder.skippable()))
    :next_message => decoder.next_message()
  }

  none
}

type Answer = returned(Request?) | rejected(Rejected)

// Makes a call, and says how it ended. What comes out is in the decoder's state.
fn answer(edit decoder: Decoder, call: Call, input: [u8]) -> Answer {
  Answer.returned(make_call(edit decoder, call, input, _ => {})) catch e { :rejected(e) }
}

fn gives_bytes(call: Call, input: [u8]) -> Bool {
  call is :push(size) | :skim(size) and not input.first_items(size).is_empty()
}

fn failure_of_finish(decoder: Decoder) -> Rejected? {
  decoder.finish() catch e { return e }
  none
}
