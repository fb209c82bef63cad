// Shows what one Call keeps true, for the loops in proved.stet.

part of proved

// Once every open field is spent, no call gives anything, or opens a field that isn't spent.
proof fn call_stays_spent(decoder: Decoder, call: CallInMessage, input: [u8]) {
  require reader.are_spent_from(decoder.state().open, 0)

  spec after = state_after(decoder, call, input)

  claim after.events == decoder.state().events and reader.are_spent_from(after.open, 0)

  if call is :push(size) | :skim(size) {
    promises.stays_spent(decoder.setup(call is :skim(_)), decoder.state(), input.first_items(size))
  } else if call is :skip(most) {
    promises.skip_stays_spent(decoder.setup(false), decoder.state(), min(most, decoder.skippable()))
  }
}

// Where a call leaves the plain reader.
spec fn state_after(decoder: Decoder, call: Call, input: [u8]) -> reader.State {
  match call {
    :push(size) => read(decoder.setup(false), decoder.state(), input.first_items(size))
    :skim(size) => read(decoder.setup(true), decoder.state(), input.first_items(size))
    :skip(most) => decoder.state().skipped(min(most, decoder.skippable()))
    :next_message => reader.start(decoder.setup(false).paths)
  }
}

// Whether pushing the rest of the message would finish it, with this result.
spec fn is_on_course(decoder: Decoder, message: [u8], whole: reader.State) -> Bool {
  whole.is_done()
    and decoder.position <= message.size
    and read(decoder.setup(false), decoder.state(), message[decoder.position..]) == whole
}

// Makes a call with the message's next bytes, which stop at `cut` if they would go past there.
fn continue_message(
  edit decoder: Decoder,
  message: [u8],
  cut: Size,
  call: CallInMessage,
  whole: ProofOnly<reader.State>,
) {
  proved require is_on_course(decoder, message, whole)
  claim succeeds and is_on_course(decoder, message, whole)
  claim (old decoder).state().is_done() or not decoder.state().is_done() or decoder.position <= cut

  rest = message[decoder.position..]
  available = rest.first_items(max(cut - decoder.position, 0))
  proof if call is :push(size) | :skim(size) {
    chunk_stays_on_course(decoder, call is :skim(_), rest, min(size, available.size))
  } else if call is :skip(most) {
    size = min(most, decoder.skippable())
    promises.skip_changes_nothing(decoder.setup(false), decoder.state(), rest, size)
  }

  _ = make_call(edit decoder, call, available, _ => {})
  proof reading.stays_ended(decoder.setup(false), decoder.state(), message[decoder.position..])
}

// Pushing or skimming the start of a valid message's rest doesn't change how it will end.
proof fn chunk_stays_on_course(decoder: Decoder, is_skimming: Bool, rest: [u8], size: Int) {
  require read(decoder.setup(false), decoder.state(), rest).is_done() and 0 <= size <= rest.size

  spec setup = decoder.setup(false)
  spec before = decoder.state()
  spec after = read(decoder.setup(is_skimming), before, rest[..size])

  claim read(setup, after, rest[size..]) == read(setup, before, rest)
  claim not after.open.is_empty() or after == read(setup, before, rest)
  claim size > 0 or before.is_done() or not after.is_done()

  if is_skimming {
    promises.skim_changes_nothing(setup, before, rest[..size], rest[size..])
  } else {
    reading.reads_in_turn(setup, before, rest[..size], rest[size..])
  }

  reading.needs_a_byte_to_end(decoder.setup(is_skimming), before)
}

spec fn are_in_step(one: Decoder, other: Decoder) -> Bool {
  one.setup(false) == other.setup(false) and one.state() == other.state()
}

// This is `answer`, for a decoder that has been at the start of its message until its first bytes.
fn answer_from_start(edit decoder: Decoder, call: CallInMessage, input: [u8]) -> Answer {
  proved require not decoder.has_had_no_bytes()
    or decoder.state() == reader.start(decoder.setup(false).paths)
  claim decoder.has_had_no_bytes()
    == ((old decoder).has_had_no_bytes() and not gives_bytes(call, input))
  claim if decoder.has_had_no_bytes() {
    failure_of_finish(decoder) == failure_of_finish(old decoder)
  }

  answer(edit decoder, call, input)
}
