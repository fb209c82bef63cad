// This file is only here for its proofs. It has no "pub module" line, so the package's users can't
// import it.
import ./nestpush { Decoder, Table }

data Refused {}

// No list of paths and no limit on depth can crash or hang the setting up of a decoder.
pub fn set_up(paths: [List<Int>], max_depth: u32) -> Decoder {
  claim never panics
  claim terminates

  Decoder.new(Table.compile(paths), max_depth)
}

// Decoding never panics, hangs or allocates. These claims can't go on `push` itself, where they
// would also forbid a caller's `visit` to.
pub fn use_every_call(edit decoder: Decoder, chunk: [u8], size: nestpush.Offset) -> Int {
  claim never panics
  claim terminates
  claim never allocates

  var last_number = 0
  _ = decoder.push(chunk, field => note(edit last_number, field))
  _ = decoder.skim(chunk, field => note(edit last_number, field))
  decoder.skip(min(size, decoder.skippable()))
  decoder.finish()
  last_number
}

// This visitor both changes something and may fail, so that the proofs cover those that do.
fn note(edit last_number: Int, field: nestpush.Field) {
  if field.number == last_number { fail Refused {} }
  last_number = field.number
}
