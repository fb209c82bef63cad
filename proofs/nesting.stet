// Shows what's always true of the fields that the plain reader has open.

import ../nestpush { Step }
import ../rules/headers { Header }
import ../rules/reader { Open, Setup, State }
import ../rules/wanted

pub spec fn are_nested(paths: [List<Step>], open: [Open]) -> Bool {
  (every field in open { is_sound(paths, field) }) and every inner in 0..open.size {
    every outer in 0..inner { can_hold(open[outer], open[inner]) }
  }
}

spec fn is_sound(paths: [List<Step>], field: Open) -> Bool {
  (field.label is none) == (wanted.path_of(paths, field.place) is none)
    and field.is_spent
      == if field.shape is :raw {
        field.label is none
      } else {
        wanted.is_spent(paths, field.place, field.counted)
      }
}

// What's inside a wanted field is wanted.
spec fn can_hold(outer: Open, inner: Open) -> Bool {
  inner.end <= outer.end and (outer.label is none or inner.label is not none)
}

pub proof fn counting_stays_nested(paths: [List<Step>], open: [Open], number: Int) {
  require are_nested(paths, open) and not open.is_empty() and open[open.size - 1].shape is not :raw
  claim are_nested(paths, reader.counting(paths, open, number))
}

pub proof fn opening_stays_nested(setup: Setup, state: State, header: Header, offset: Int) {
  require are_nested(setup.paths, state.open)
  require not state.open.is_empty() and state.inner().shape is not :raw

  spec field = reader.field_of(setup, state, header, offset)

  claim if field.end <= state.inner().end and header.tag % 4 > 0 {
    are_nested(setup.paths, reader.counting(setup.paths, state.open, header.tag / 4) + [field])
  }

  counting_stays_nested(setup.paths, state.open, header.tag / 4)
  unfold reader.counting(setup.paths, state.open, header.tag / 4)
  prove is_sound(setup.paths, field)
  prove state.inner().label is none or field.label is not none
}

pub proof fn byte_stays_nested(setup: Setup, state: State, byte: u8) {
  require are_nested(setup.paths, state.open) and not state.open.is_empty()
  claim are_nested(setup.paths, reader.read_byte(setup, state, byte).open)

  if state.inner().shape is not :raw and headers.header(state.held + [byte]) is some(header) {
    after = State { ..state, position: state.position + 1, held: [] }
    opening_stays_nested(setup, after, header, state.position - state.held.size)
  }
}

pub proof fn reading_stays_nested(setup: Setup, state: State, bytes: [u8]) {
  require are_nested(setup.paths, state.open)
  decreases (bytes.size, state.open.size)
  claim are_nested(setup.paths, reader.read(setup, state, bytes).open)

  if state.open.is_empty() { return }
  if state.position >= state.inner().end {
    reading_stays_nested(setup, state.closed(), bytes)
  } else {
    // Taking an offer only drops inner fields, so those that are left are still nested.
    skimming_stays_nested(setup.paths, state)
    ready = if setup.is_skimming { state.skimmed() } else { state }
    if bytes.is_empty() { return }
    byte_stays_nested(setup, ready, bytes[0])
    reading_stays_nested(setup, reader.read_byte(setup, ready, bytes[0]), bytes[1..])
  }
}

pub proof fn skimming_stays_nested(paths: [List<Step>], state: State) {
  require are_nested(paths, state.open)
  claim are_nested(paths, state.skimmed().open)
}
