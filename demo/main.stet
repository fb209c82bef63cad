// A program that uses the package. It writes a sample message, and picks fields out of any message
// or log of messages.

import cli
import file_changes { SaveOptions }
import file_details
import io
import nestpush { Decoder, Field, Offset, Step, Table }
import system
import nestpush/writer

// Picks fields out of a nested binary message.
type Command =
  // write a recording, whose video is a hole in the file
  | sample(file: cli.File, video_bytes: VideoSize)
  // print the fields at paths such as 3.1 or 2:10.1
  | pick(file: cli.FileOrDash, paths: List<Text>)
  // print those fields for every message of a log
  | each(file: cli.FileOrDash, paths: List<Text>)

type VideoSize = Int where 0 <= it <= 1 << 50

Command is cli.Cli

data NotAPath { text: Text }

NotAPath is Shown {
  fn text(self) -> Text { "{@text} isn't a path such as 3.1" }
}

fn main() -> u8 {
  command = cli.read<Command>("demo") catch e { return cli.report(e) }
  match command {
    :sample(file, video_bytes) => write_sample(file.path(), video_bytes)
    :pick(file, paths) => pick(file.path(), paths)
    :each(file, paths) => pick_from_each(file.path(), paths)
  }

  0
}

fn pick(file: Path?, paths: [Text]) {
  steps = paths.map(parse_path)
  may_stop_early = steps.any(path => path.any(step => step.limit is not none))
  var decoder = Decoder.new(Table.compile_limited(steps))
  var input = io.reader_or_stdin(file)
  (stop, skipped) = read_message(edit decoder, edit input, paths, may_stop_early)
  if stop is :satisfied {
    Console.print("stopped early: the rest is unchecked")
    return
  }

  decoder.finish()
  Console.print("skipped {skipped.with_commas()} of {decoder.position.with_commas()} bytes")

  // On a pipe, this may wait for one more byte or the end.
  if not may_stop_early and input.fill(1) > 0 { Console.print("more bytes follow the message") }
}

fn pick_from_each(file: Path?, paths: [Text]) {
  var decoder = Decoder.new(Table.compile_limited(paths.map(parse_path)))
  var input = io.reader_or_stdin(file), messages = 0
  loop {
    (stop, _) = read_message(edit decoder, edit input, paths, may_stop_early: false)
    if stop is :input_ended { break }
    messages += 1
    Console.print("message {messages} ends at byte {input.position()}")
    decoder.next_message()
  }

  decoder.finish()
}

type Stop = message_ended | input_ended | satisfied

// Prints one message's wanted fields, and leaves whatever follows it in the input. Returns why it
// stopped, and how many bytes it skipped. It's inline since a log's messages may be tiny.
inline fn read_message(
  edit decoder: Decoder,
  edit input: io.Reader,
  paths: [Text],
  may_stop_early: Bool,
) -> (Stop, Int) {
  var offered: Offset = 0, skipped = 0

  // Each pass takes either a skip or a chunk, since either can satisfy the decoder.
  while not (may_stop_early and decoder.is_satisfied()) {
    if offered > 0 {
      skipped += honor_skip(edit decoder, edit input, offered)
      offered = 0
      continue
    }

    if input.fill(1) == 0 { return (:input_ended, skipped) }
    request = decoder.skim(input.buffered(), field => print_field(paths, field))
    input.skip(if request is :done(used) { used } else { input.buffered().size })
    match request {
      :more => {}
      :skip(size) => offered = size
      :done(_) => return (:message_ended, skipped)
    }
  }

  (:satisfied, skipped)
}

// Returns how many bytes were passed. If the input is too short for the skip, this stops at its
// end, which `finish` reports.
fn honor_skip(edit decoder: Decoder, edit input: io.Reader, size: Offset) -> Int {
  start = input.position()
  _ = input.seek(min(start + size, system.no_limit))
  passed = input.position() - start
  decoder.skip(passed)
  passed
}

fn parse_path(text: Text) -> List<Step> {
  text.split('.').map(part => parse_step(part) else fail NotAPath { text })
}

// A limit comes after a colon.
fn parse_step(text: Str) -> Step? {
  (before, after) = text.cut(':')
  number = try before.to_int()
  limit = after else return Step { number }
  Step { number, limit: try limit.to_int() }
}

fn print_field(paths: [Text], field: Field) {
  Console.print("{paths[field.path]}: {describe(field)}")
}

fn describe(field: Field) -> Text {
  match field.value {
    :integer(n) => "field {field.number} is {n}"
    :bytes(piece) => {
      // The bytes could be anything, so they're escaped.
      shown =
        piece.data.first_items(32).percent_encode(ascii_set_where(c => c is ' '..='~' and c != '%'))
      "field {field.number} has {piece.data.size} of its {piece.total} bytes: {shown}"
    }
    :begin => "field {field.number} begins"
    :end => "field {field.number} ends"
  }
}

// Field 1 is a title, 2 is a track with the video in it, and 3 is a summary.
fn write_sample(path: Path, video_bytes: VideoSize) {
  var video_header = List<u8>(), head = List<u8>(), tail = List<u8>()
  writer.begin_bytes(edit video_header, 1, u64(video_bytes))
  writer.bytes(edit head, 1, "Otters at dawn")
  writer.begin_counted(edit head, 2, u64(video_header.size + video_bytes))
  head.extend(video_header)

  writer.begin_marked(edit tail, 3)
  writer.integer(edit tail, 1, 86_400)
  writer.bytes(edit tail, 2, "river camera")
  writer.end(edit tail)
  writer.end(edit tail)

  save_with_hole(path, head, video_bytes, tail) catch e { fail io.error(path, e.reason) }
}

// Like `io.save`, this replaces a file all at once or not at all, and keeps a link to it.
fn save_with_hole(path: Path, head: [u8], hole_size: VideoSize, tail: [u8]) {
  target = file_details.resolve_link(path)

  // Something like /dev/null can't be replaced, so `io.save` writes it in place or refuses it.
  if io.stat_no_follow(target) is some(stat) and stat.kind is not :file {
    io.save(path, head)
    file = io.open_to_write(path)
    file.write_at(head.size + hole_size, tail)
    file.close()
    return
  }

  file_details.with_parent(target, (folder, name) => {
    file_changes.with_uncommitted_file_in(folder, name, SaveOptions { mode: 0o666 }, draft => {
      draft.file.write_at(0, head)
      draft.file.write_at(head.size + hole_size, tail)
      draft.commit()
    })
  })
}
