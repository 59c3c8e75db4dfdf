// These tests run the real main on a simulated machine.
import server/scenarios { CommandResult, main_host, read_file, run_command, write_file }

const script = "draft: It's your fault\ndraft: It's my fault\nsend 400\n"

fn with_tool(body: fn()) {
  scenarios.run(main, autostart: false, files: [("in", script)], body)
}

fn failure(exit_code: Int, message: Str) -> CommandResult {
  CommandResult { exit_code, stderr: "hesitate: {message}\n" }
}

test "saves the same take for the same seed" with scenarios {
  with_tool(() => {
    expect run_command("in --svg a.svg --log a.csv") == CommandResult {}
    expect run_command("in --svg b.svg --log b.csv --seed 1") == CommandResult {}
    expect run_command("in --svg c.svg --log c.csv --seed 2") == CommandResult {}
    expect read_file("a.csv")?.ends_with("400,16.667,send,It's my fault,,script\n") == true
    expect read_file("a.csv") == read_file("b.csv") and read_file("a.csv") != read_file("c.csv")
    expect read_file("a.svg") == read_file("b.svg") and read_file("a.svg") != read_file("c.svg")
  })
}

test "a cue that can't be made is reported, and nothing is saved" with scenarios {
  with_tool(() => {
    write_file("in", "draft: hi\nsend 11")
    expect run_command("in --svg a.svg --log a.csv") == failure(
      1,
      "line 2: the typist can't get there in time for frame 11. The earliest is frame 12",
    )
    expect read_file("a.csv") is none and read_file("a.svg") is none
  })
}

test "a scene that's missing or wrong is reported" with scenarios {
  with_tool(() => {
    expect run_command("x --svg a.svg --log a.csv") == failure(2, "\"x\": no such file or folder")
    write_file("in", "\nreceive 5:")
    expect run_command("in --svg a.svg --log a.csv") == failure(2, "line 2: the message is empty")
  })
}

test "no file is saved over another" with scenarios {
  with_tool(() => {
    outputs = each("--svg a --log ./in", "--svg in --log a", "--svg a --log ./a")
    expect run_command("in {outputs}")
      == failure(2, "SCENE, --svg and --log have to be different files")
    expect read_file("in") == script
  })
}

test "two names for one new file are reported on a disk that ignores case" with scenarios {
  with_tool(() => {
    main_host().edit_disk(disk => { disk.ignores_case = true })
    expect run_command("in --svg take --log Take")
      == failure(2, "SCENE, --svg and --log have to be different files")
  })
}

test "if one file can't be made, neither is saved" with scenarios {
  with_tool(() => {
    expect run_command(each("in --svg a --log no/b", "in --svg no/b --log a")).exit_code == 3
    expect read_file("a") is none
  })
}

test "a disk with room for the log but not the SVG keeps the earlier take" with scenarios {
  with_tool(() => {
    expect run_command("in --svg a.svg --log a.csv") == CommandResult {}
    earlier = (read_file("a.svg"), read_file("a.csv"))
    main_host().edit_disk(disk => { disk.free_bytes = 5000 })
    expect run_command("in --svg a.svg --log a.csv --seed 2")
      == failure(3, "\"a.svg\": the disk is full")
    expect (read_file("a.svg"), read_file("a.csv")) == earlier
  })
}

fn read_take(name: Str) -> (Text, Text) {
  (read_file("{name}.svg") else panic("no SVG"), read_file("{name}.csv") else panic("no log"))
}

test "both files are replaced if there's room for both, and otherwise neither is" (
  seed: u8,
  percent: u8,
  is_limit_per_file: Bool,
) with scenarios {
  with_tool(() => {
    expect run_command("in --svg a.svg --log a.csv --seed 256") == CommandResult {}
    expect run_command("in --svg b.svg --log b.csv --seed {seed}") == CommandResult {}
    (earlier, later) = (read_take("a"), read_take("b"))
    needed = if is_limit_per_file { later.0.size } else { later.0.size + later.1.size }
    room = needed * percent / 100
    main_host().edit_disk(disk => {
      if is_limit_per_file { disk.max_file_size = room } else { disk.free_bytes = room }
    })

    exit_code = run_command("in --svg a.svg --log a.csv --seed {seed}").exit_code
    expect (exit_code, read_take("a")) == if room >= needed { (0, later) } else { (3, earlier) }
  })
}

test "a cue that leaves no time for mistakes gets a note" with scenarios {
  with_tool(() => {
    write_file("in", "receive 0: ?\ndraft: hi\nsend 13")
    note = "hesitate: line 3: frame 13 is tight, so slips and autocorrections were left out\n"
    expect run_command("in --svg a.svg --log a.csv") == CommandResult { stderr: note }
  })
}

test "a cued draft that's too early is refused, and one that's tight gets a note" with scenarios {
  with_tool(() => {
    write_file("in", "fps: 25\ndraft 13: Sorry\nsend 100\n")
    expect run_command("in --svg a.svg --log a.csv") == failure(
      1,
      "line 2: the typist can't get there in time for frame 13. The earliest is frame 14",
    )
    expect read_file("a.csv") is none and read_file("a.svg") is none

    write_file("in", "fps: 25\ndraft 14: Sorry\nsend 100\n")
    note = "hesitate: line 2: frame 14 is tight, so slips and autocorrections were left out\n"
    expect run_command("in --svg a.svg --log a.csv") == CommandResult { stderr: note }
  })
}

test "holds count toward the earliest frame of a send or a start" with scenarios {
  with_tool(() => {
    write_file("in", "fps: 25\nstart 50\ndraft 53: No\nhold for 40\ndraft: Ok\nsend 104\n")
    expect run_command("in --svg a.svg --log a.csv") == failure(
      1,
      "line 6: the typist can't get there in time for frame 104. The earliest is frame 105",
    )

    write_file("in", "fps: 25\ndraft: Hi\nhold for 30\nstart 37\ndraft: Hi you\nsend 200\n")
    expect run_command("in --svg a.svg --log a.csv") == failure(
      1,
      "line 4: the typist can't get there in time for frame 37. The earliest is frame 38",
    )
    expect read_file("a.csv") is none and read_file("a.svg") is none
  })
}

test "dots that can't have all of their frames get a note, and the take is saved" with scenarios {
  with_tool(() => {
    (text, line, got, first) = each(
      ("dots for 48\nreceive 24: Hello\n", 1, 24, 0),
      ("dots for 48\nreceive 0: Hello\n", 1, 0, 0),
      ("draft: Hi\nsend 200\ndots for 48\n\nreceive 247: Hello\n", 3, 47, 200),
    )
    write_file("in", text)
    note = "line {line}: the dots got {got} of 48 frames, as they can't begin before frame {first}"
    expect run_command("in --svg a.svg --log a.csv")
      == CommandResult { stderr: "hesitate: {note}\n" }
    expect read_file("a.csv")?.ends_with("receive,Hello,,script\n") == true
  })
}

test "dots that only just have all of their frames get no note" with scenarios {
  with_tool(() => {
    write_file("in", "dots for 48\nreceive 48: Hello\ndots for 1\nreceive 49: Well?\n")
    expect run_command("in --svg a.svg --log a.csv") == CommandResult {}
  })
}

test "dots make no cue later" with scenarios {
  with_tool(() => {
    write_file("in", "fps: 25\ndraft: Hi\ndots for 3\nreceive 8: Well?\n")
    expect run_command("in --svg a.svg --log a.csv") == failure(
      1,
      "line 4: the typist can't get there in time for frame 8. The earliest is frame 9",
    )
  })
}

test "dots with no message or no length are a mistake in the scene" with scenarios {
  with_tool(() => {
    write_file("in", "draft: Hi\ndots for 24\nsend 100\nreceive 200: Oh\n")
    expect run_command("in --svg a.svg --log a.csv")
      == failure(2, "line 2: the dots have to be followed by a receive")

    write_file("in", "receive 0: Hello\ndots for 0\nreceive 100: Well?\n")
    expect run_command("in --svg a.svg --log a.csv")
      == failure(2, "line 2: the dots last a whole number of frames from 1 to 999999999")
  })
}

test "a start with nothing to type is a mistake in the scene" with scenarios {
  with_tool(() => {
    write_file("in", "draft: Hi\nreceive 100: Well?\nstart 150\ndraft: Hi\nsend 300\n")
    expect run_command("in --svg a.svg --log a.csv")
      == failure(2, "line 3: a start has to be followed by a draft that changes the field's text")
  })
}

test "a timecode in place of a frame is refused, and nothing is saved" with scenarios {
  with_tool(() => {
    (text, line) = each(
      ("receive 00:00:10:00: Where were you?\n", 1),
      ("receive 0: Well?\n# one hour and ten seconds in\ndraft 01:00:10;00: I'm sorry\n", 3),
      ("receive 0: When?\ndots for 24\nreceive 100:10:30 tonight?\n", 3),
    )
    write_file("in", text)
    expect run_command("in --svg a.svg --log a.csv") == failure(
      2,
      "line {line}: a cue is a frame number, not a timecode. "
        + "A text which begins with a digit needs a space before it",
    )
    expect read_file("a.csv") is none and read_file("a.svg") is none
  })
}

test "a text may begin with a digit after a space, or in a draft with no cue" with scenarios {
  with_tool(() => {
    write_file(
      "in",
      "fps: 25\nreceive 100: 10:30 tonight?\nreceive 125:Or 11:00?\ndraft:9\nsend 136\n",
    )
    expect run_command("in --svg a.svg --log a.csv").exit_code == 0
    expect read_file("a.csv") == """
      frame,seconds,event,text,number,reason
      100,4.000,receive,10:30 tonight?,,script
      125,5.000,receive,Or 11:00?,,script
      131,5.240,key,9,,script
      132,5.280,draft,9,,script
      136,5.440,send,9,,script

      """
  })
}
