// Shows what's always true of the fields that the plain reader has open.

import ../nestpush { Step }
import ../rules/headers { Header }
import ../rules/reader { Open, Setup, State }
import ../rules/wanted

pub spec fn are_nested(paths: [List<Step>], open: [Open]) -> Bool {
  (every field in open { is_sound(paths, field) }) and every inner in 0..open.size {
    every outer in 0..inner { can_hold(paths, open[outer], open[inner]) }
  }
}

spec fn is_sound(paths: [List<Step>], field: Open) -> Bool {
  (field.label is none) == (wanted.path_of(paths, field.place) is none) and match field.shape {
    :raw => not field.may_skip or field.label is none
    :counted => not field.may_skip or wanted.is_irrelevant(paths, field.place)
    :marked => not field.may_skip
  }
}

// What's inside a wanted field is wanted, and what's inside one that may be skipped is irrelevant.
spec fn can_hold(paths: [List<Step>], outer: Open, inner: Open) -> Bool {
  inner.end <= outer.end
    and (outer.label is none or inner.label is not none)
    and (not outer.may_skip or wanted.is_irrelevant(paths, inner.place))
}

pub proof fn opening_stays_nested(setup: Setup, state: State, header: Header, offset: Int) {
  require are_nested(setup.paths, state.open)
  require not state.open.is_empty() and state.inner().shape is not :raw

  spec field = reader.field_of(setup, state, header, offset)

  claim if field.end <= state.inner().end and header.tag % 4 > 0 {
    are_nested(setup.paths, state.open + [field])
  }
}

pub proof fn byte_stays_nested(setup: Setup, state: State, byte: u8) {
  require are_nested(setup.paths, state.open) and not state.open.is_empty()
  claim are_nested(setup.paths, reader.read_byte(setup, state, byte).open)
}

pub proof fn reading_stays_nested(setup: Setup, state: State, bytes: [u8]) {
  require are_nested(setup.paths, state.open)
  decreases (bytes.size, state.open.size)
  claim are_nested(setup.paths, reader.read(setup, state, bytes).open)

  if state.open.is_empty() { return }
  if state.position >= state.inner().end {
    reading_stays_nested(setup, state.closed(), bytes)
  } else if not bytes.is_empty() {
    byte_stays_nested(setup, state, bytes[0])
    reading_stays_nested(setup, reader.read_byte(setup, state, bytes[0]), bytes[1..])
  }
}

pub proof fn skipping_stays_nested(paths: [List<Step>], state: State, size: Int) {
  require are_nested(paths, state.open)
  claim are_nested(paths, state.skipped(size).open)
}
