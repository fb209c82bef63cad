import server/scenarios {
  CommandResult, becomes_true, check_all_or_nothing, main_host, read_file_bytes, run_command,
  start_command, write_file,
}

// Has the demo write otters.bin, and returns what's in it.
fn make_sample(video_bytes: Int) -> List<u8> {
  _ = run_command("sample otters.bin {video_bytes}")
  read_file_bytes("otters.bin") else panic("the sample wasn't written")
}

test "the demo picks three fields from its sample, and seeks over the video" with scenarios {
  scenarios.run(main, autostart: false, () => {
    expect run_command("sample otters.bin 100000") == CommandResult {}
    expect run_command("pick otters.bin 1 3.1 3.2").stdout == """
      1: field 1 has 14 of its 14 bytes: Otters at dawn
      3.1: field 1 is 86400
      3.2: field 2 has 12 of its 12 bytes: river camera
      skipped 95,928 of 100,045 bytes

      """
  })
}

test "pick shows a container's begin and end, and escapes bytes" with scenarios {
  scenarios.run(main, autostart: false, () => {
    stdout = """
      1: field 1 begins
      1: field 2 has 2 of its 2 bytes: %25%0A
      1: field 1 ends
      skipped 0 of 7 bytes

      """
    expect run_command("pick - 1", [0x06, 4, 0x09, 2, '%', '\n', 0x00]) == CommandResult { stdout }
  })
}

test "pick shows the first 32 bytes of a piece" with scenarios {
  scenarios.run(main, autostart: false, () => {
    stdout = "1: field 1 has 40 of its 40 bytes: {"a".repeat(32)}\nskipped 0 of 43 bytes\n"
    expect run_command("pick - 1", [0x05, 40] + List.filled(40, u8('a')) + [0x00])
      == CommandResult { stdout }
  })
}

test "a sample's video may be empty" with scenarios {
  scenarios.run(main, autostart: false, () => {
    sample = make_sample(0)
    expect sample.size == 41
    stdout = "2.1: field 1 has 0 of its 0 bytes: \nskipped 0 of 41 bytes\n"
    expect run_command("pick otters.bin 2.1") == CommandResult { stdout }
  })
}

test "a sample is written whole or not at all, whatever goes wrong" with scenarios {
  has_file = each(true, false)
  scenarios.run(main, autostart: false, () => {
    if has_file { write_file("otters.bin", "precious") }
    check_all_or_nothing("sample otters.bin 10000")
  })
}

// A sample with a video of 1,000 bytes has 1,043 in all.
type Room = Int where 8 <= it < 1043

test "a sample that's too large changes no file, wherever it's stopped" (room: Room)
    with scenarios {
  scenarios.run(main, autostart: false, () => {
    write_file("otters.bin", "precious")
    main_host().edit_disk(disk => { disk.max_file_size = room })
    before = main_host().edit_disk(disk => copy disk.files)
    for name in ["otters.bin", "new.bin"] {
      stderr = "error: \"{name}\": it's too large\n"
      expect run_command("sample {name} 1000") == CommandResult { stderr, exit_code: 1 }
      expect main_host().edit_disk(disk => copy disk.files) == before
    }
  })
}

test "the demo fails on a file that ends in the video" with scenarios {
  scenarios.run(main, autostart: false, () => {
    whole = make_sample(100_000)
    write_file("short.bin", whole[..50_000])
    result = run_command("pick short.bin 3.1")
    expect result.exit_code == 1 and result.stderr.contains("unfinished at byte 50000\n")
  })
}

// A sample with a video of 20,000 bytes has 20,045 in all.
type Cut = Int where 0 <= it < 20_045

test "the demo says where its input ended, whatever it was asked for" (cut: Cut) with scenarios {
  scenarios.run(main, autostart: false, () => {
    whole = make_sample(20_000)
    write_file("short.bin", whole[..cut])
    error = "error: the input ended with the message unfinished at byte {cut}\n"

    // The first skips the track, the second just its video, and the third nothing in it.
    for path in ["3.1", "2.2", "2"] {
      for result in [
        run_command("pick short.bin {path}"),
        run_command("pick - {path}", whole[..cut]),
      ] {
        expect result.exit_code == 1 and result.stderr == error
      }
    }
  })
}

test "the demo refuses a bad path" with scenarios {
  scenarios.run(main, autostart: false, () => {
    result = run_command("pick otters.bin 3.x")
    expect result.exit_code == 1 and result.stderr.contains("3.x isn't a path")
  })
}

test "the demo fails on a length that no file could have" with scenarios {
  size = each(10, 20_000)
  scenarios.run(main, autostart: false, () => {
    write_file("huge.bin", [0x05, 0xff, 0x20] + List.filled(size - 3, u8(0)))
    result = run_command("pick huge.bin 3.1")
    expect result.exit_code == 1 and result.stderr.contains("unfinished at byte {size}\n")
  })
}

const stopped = "stopped early: the rest is unchecked\n"

test "with a limit, the demo stops after the chunk that satisfies it" with scenarios {
  scenarios.run(main, autostart: false, () => {
    _ = make_sample(100_000)
    stdout = "1:1: field 1 has 14 of its 14 bytes: Otters at dawn\n{stopped}"
    expect run_command("pick otters.bin 1:1") == CommandResult { stdout }

    // It's the skip over the video that ends the track.
    expect run_command("pick otters.bin 2:1.2") == CommandResult { stdout: stopped }
  })
}

test "the demo doesn't stop early if that chunk ends the message or is damaged" with scenarios {
  scenarios.run(main, autostart: false, () => {
    expect run_command("pick - 1:1", [0x04, 7, 0x04, 8, 0x00])
      == CommandResult { stdout: "1:1: field 1 is 7\nskipped 0 of 5 bytes\n" }
    damaged = run_command("pick - 1:1", [0x04, 7, 0x01])
    expect damaged.exit_code == 1 and damaged.stdout == "1:1: field 1 is 7\n"
  })
}

test "with no paths, the demo still reads to the end" with scenarios {
  scenarios.run(main, autostart: false, () => {
    _ = make_sample(100_000)
    expect run_command("pick otters.bin").stdout == "skipped 95,928 of 100,045 bytes\n"
  })
}

const more_follow = "more bytes follow the message\n"

test "pick says that bytes follow a half-written message" with scenarios {
  scenarios.run(main, autostart: false, () => {
    input: List<u8> = [0x05, 4, 'a', 'b', 0, 0, 0, 0, 0]
    stdout = "1: field 1 has 4 of its 4 bytes: ab%00%00\nskipped 0 of 7 bytes\n"
    for (size, last_line) in [(9, more_follow), (7, "")] {
      write_file("half.bin", input[..size])
      expected = CommandResult { stdout: stdout + last_line }
      expect run_command("pick half.bin 1") == expected
      expect run_command("pick - 1", input[..size]) == expected
    }
  })
}

// The first chunk has 4,096 bytes, which is just the size of a sample with a video of 4,053.
type Video = Int where 0 <= it <= 20_000

test "with no limit, pick accounts for all its input" (video: Video, after: List<u8>)
    with scenarios {
  scenarios.run(main, autostart: false, () => {
    for size in [video, 4052, 4053, 4054] {
      sample = make_sample(size)
      write_file("longer.bin", sample + after)
      ending = " of {sample.size.with_commas()} bytes\n"
        + if after.is_empty() { "" } else { more_follow }
      for paths in ["", "2", "3.1"] {
        for result in [
          run_command("pick longer.bin {paths}"),
          run_command("pick - {paths}", sample + after),
        ] {
          expect result.exit_code == 0 and result.stdout.ends_with(ending)
        }
      }
    }
  })
}

test "on a pipe, pick waits for one more byte or the end" with scenarios {
  has_more = each(true, false)
  scenarios.run(main, autostart: false, () => {
    demo = start_command("pick - 1")
    demo.type_bytes([0x04, 7, 0x00])
    stdout = "1: field 1 is 7\nskipped 0 of 3 bytes\n"
    expect becomes_true(1s, () => demo.stdout() == stdout) and demo.exit_code() is none
    if has_more { demo.type_bytes([0x00]) } else { demo.close_input() }
    expect demo.wait_for_exit(1s) == 0
    expect demo.stdout() == if has_more { stdout + more_follow } else { stdout }
  })
}

test "with a limit, pick doesn't look past the message" with scenarios {
  after = each<List<u8>>([], [0x00])
  scenarios.run(main, autostart: false, () => {
    demo = start_command("pick - 1:1")
    demo.type_bytes([0x04, 7, 0x00] + after)
    expect demo.wait_for_exit(1s) == 0
    expect demo.stdout() == "1:1: field 1 is 7\nskipped 0 of 3 bytes\n"
  })
}

test "the demo refuses a bad limit" with scenarios {
  (paths, error) = each<(Text, Text)>(
    ("1:", "1: isn't a path"),
    (":1", ":1 isn't a path"),
    ("1:2:3", "1:2:3 isn't a path"),
    ("1:0", "path 0 has a limit below 1"),
    ("1:1.2 1.3", "path 1 disagrees"),
  )

  scenarios.run(main, autostart: false, () => {
    result = run_command("pick otters.bin {paths}")
    expect result.exit_code == 1 and result.stderr.contains(error)
  })
}

test "each reads every message of a pipe, and doesn't stop early" with scenarios {
  scenarios.run(main, autostart: false, () => {
    stdout = """
      1:1: field 1 is 7
      message 1 ends at byte 5
      message 2 ends at byte 6
      1:1: field 1 is 8
      message 3 ends at byte 9

      """
    expect run_command("each - 1:1", [0x04, 7, 0x04, 9, 0x00, 0x00, 0x04, 8, 0x00])
      == CommandResult { stdout }
  })
}

test "with no paths, each still says where every message ends" with scenarios {
  scenarios.run(main, autostart: false, () => {
    expect run_command("each -", [0x04, 7, 0x00, 0x00])
      == CommandResult { stdout: "message 1 ends at byte 3\nmessage 2 ends at byte 4\n" }
  })
}

test "each skips the video of two samples in a row" with scenarios {
  scenarios.run(main, autostart: false, () => {
    sample = make_sample(1_000_000)
    write_file("log.bin", sample + sample)
    stdout = """
      3.1: field 1 is 86400
      message 1 ends at byte 1000045
      3.1: field 1 is 86400
      message 2 ends at byte 2000090

      """
    expect run_command("each log.bin 3.1") == CommandResult { stdout }
    expect run_command("each - 3.1", sample + sample) == CommandResult { stdout }
  })
}

test "each fails at the place in its last message where a log was cut" (cut: Cut) with scenarios {
  scenarios.run(main, autostart: false, () => {
    sample = make_sample(20_000)
    log = sample + sample[..cut]
    write_file("log.bin", log)
    stdout = "message 1 ends at byte 20045\n"
    stderr = "error: the input ended with the message unfinished at byte {cut}\n"
    expected = if cut == 0 {
      CommandResult { stdout }
    } else {
      CommandResult { stdout, stderr, exit_code: 1 }
    }

    // The first skips the track, the second just its video, and the third is satisfied at once.
    for path in ["4", "2.2", "1:1.1"] {
      expect run_command("each log.bin {path}") == expected
      expect run_command("each - {path}", log) == expected
    }
  })
}

test "each reports a bad message as pick does, with offsets within it" with scenarios {
  damaged = each<List<u8>>(
    [0x04, 8, 0x01, 0x00],
    [0x06, 1, 0x05, 0x00],
    [0x09, 0xff, 0x3f, 0, 0, 0, 0, 0, 0, 0],  // No file could have this length.
  )

  scenarios.run(main, autostart: false, () => {
    alone = run_command("pick - 1", damaged)
    stdout = "1: field 1 is 7\nmessage 1 ends at byte 3\n{alone.stdout}"
    expect run_command("each - 1", [0x04, 7, 0x00] + damaged)
      == CommandResult { stdout, stderr: alone.stderr, exit_code: 1 }
  })
}

test "each fails as pick does on an empty input or a bad path" with scenarios {
  path = each("1", "3.x", "1:0")
  scenarios.run(main, autostart: false, () => {
    write_file("empty.bin", "")
    result = run_command("each empty.bin {path}")
    expect result.exit_code == 1 and result == run_command("pick empty.bin {path}")
  })
}

test "each can't tell a cut that other bytes follow, as README.md warns" with scenarios {
  scenarios.run(main, autostart: false, () => {
    stdout = """
      1: field 1 is 7
      message 1 ends at byte 3
      1: field 1 is 0
      message 2 ends at byte 6
      message 3 ends at byte 7
      message 4 ends at byte 8

      """
    expect run_command("each - 1", [0x04, 7, 0x00, 0x04, 0, 0, 0, 0]) == CommandResult { stdout }
    expect run_command("each - 1", [0x04, 7, 0x04, 8, 0x00])
      == CommandResult { stdout: "1: field 1 is 7\n1: field 1 is 8\nmessage 1 ends at byte 5\n" }
  })
}
