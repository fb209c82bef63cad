// This file is only here for its proofs. It has no "pub module" line, so the package's users can't
// import it.
import ./nestpush { Decoder }

// Decoding never allocates. The claim can't go on `push` itself, where it would also forbid a
// caller's `visit` to allocate.
pub fn use_every_call(edit decoder: Decoder, chunk: [u8]) -> Int {
  claim never allocates

  var last_number = 0
  _ = decoder.push(chunk, field => { last_number = field.number })
  _ = decoder.skim(chunk, field => { last_number = field.number })
  decoder.skip(decoder.skippable())
  decoder.finish()
  last_number
}
