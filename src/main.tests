// These tests run the real main on a simulated machine.
import server/scenarios { CommandResult, main_host, read_file, run_command, write_file }

const script = "draft: It's your fault\ndraft: It's my fault\nsend 400\n"

fn with_tool(body: fn()) {
  scenarios.run(main, autostart: false, files: [("in", script)], body)
}

fn failure(exit_code: Int, message: Str) -> CommandResult {
  CommandResult { exit_code, stderr: "hesitate: {message}\n" }
}

test "saves the same take for the same seed" with scenarios {
  with_tool(() => {
    expect run_command("in --svg a.svg --log a.csv") == CommandResult {}
    expect run_command("in --svg b.svg --log b.csv --seed 1") == CommandResult {}
    expect run_command("in --svg c.svg --log c.csv --seed 2") == CommandResult {}
    expect read_file("a.csv")?.ends_with("400,16.667,send,It's my fault,,script\n") == true
    expect read_file("a.csv") == read_file("b.csv") and read_file("a.csv") != read_file("c.csv")
    expect read_file("a.svg") == read_file("b.svg") and read_file("a.svg") != read_file("c.svg")
  })
}

test "a cue that can't be made is reported, and nothing is saved" with scenarios {
  with_tool(() => {
    write_file("in", "draft: hi\nsend 11")
    expect run_command("in --svg a.svg --log a.csv") == failure(
      1,
      "line 2: the typist can't get there in time for frame 11. The earliest is frame 12",
    )
    expect read_file("a.csv") is none and read_file("a.svg") is none
  })
}

test "a scene that's missing or wrong is reported" with scenarios {
  with_tool(() => {
    expect run_command("x --svg a.svg --log a.csv") == failure(2, "\"x\": no such file or folder")
    write_file("in", "\nreceive 5:")
    expect run_command("in --svg a.svg --log a.csv") == failure(2, "line 2: the message is empty")
  })
}

test "no file is saved over another" with scenarios {
  with_tool(() => {
    outputs = each("--svg a --log ./in", "--svg in --log a", "--svg a --log ./a")
    expect run_command("in {outputs}")
      == failure(2, "SCENE, --svg and --log have to be different files")
    expect read_file("in") == script
  })
}

test "two names for one new file are reported on a disk that ignores case" with scenarios {
  with_tool(() => {
    main_host().edit_disk(disk => { disk.ignores_case = true })
    expect run_command("in --svg take --log Take")
      == failure(2, "SCENE, --svg and --log have to be different files")
  })
}

test "if one file can't be made, neither is saved" with scenarios {
  with_tool(() => {
    expect run_command(each("in --svg a --log no/b", "in --svg no/b --log a")).exit_code == 3
    expect read_file("a") is none
  })
}

test "a disk with room for the log but not the SVG keeps the earlier take" with scenarios {
  with_tool(() => {
    expect run_command("in --svg a.svg --log a.csv") == CommandResult {}
    earlier = (read_file("a.svg"), read_file("a.csv"))
    main_host().edit_disk(disk => { disk.free_bytes = 5000 })
    expect run_command("in --svg a.svg --log a.csv --seed 2")
      == failure(3, "\"a.svg\": the disk is full")
    expect (read_file("a.svg"), read_file("a.csv")) == earlier
  })
}

fn read_take(name: Str) -> (Text, Text) {
  (read_file("{name}.svg") else panic("no SVG"), read_file("{name}.csv") else panic("no log"))
}

test "both files are replaced if there's room for both, and otherwise neither is" (
  seed: u8,
  percent: u8,
  is_limit_per_file: Bool,
) with scenarios {
  with_tool(() => {
    expect run_command("in --svg a.svg --log a.csv --seed 256") == CommandResult {}
    expect run_command("in --svg b.svg --log b.csv --seed {seed}") == CommandResult {}
    (earlier, later) = (read_take("a"), read_take("b"))
    needed = if is_limit_per_file { later.0.size } else { later.0.size + later.1.size }
    room = needed * percent / 100
    main_host().edit_disk(disk => {
      if is_limit_per_file { disk.max_file_size = room } else { disk.free_bytes = room }
    })

    exit_code = run_command("in --svg a.svg --log a.csv --seed {seed}").exit_code
    expect (exit_code, read_take("a")) == if room >= needed { (0, later) } else { (3, earlier) }
  })
}

test "a cue that leaves no time for mistakes gets a note" with scenarios {
  with_tool(() => {
    write_file("in", "receive 0: ?\ndraft: hi\nsend 13")
    note = "hesitate: line 3: frame 13 is tight, so slips and autocorrections were left out\n"
    expect run_command("in --svg a.svg --log a.csv") == CommandResult { stderr: note }
  })
}

test "a cued draft that's too early is refused, and one that's tight gets a note" with scenarios {
  with_tool(() => {
    write_file("in", "fps: 25\ndraft 13: Sorry\nsend 100\n")
    expect run_command("in --svg a.svg --log a.csv") == failure(
      1,
      "line 2: the typist can't get there in time for frame 13. The earliest is frame 14",
    )
    expect read_file("a.csv") is none and read_file("a.svg") is none

    write_file("in", "fps: 25\ndraft 14: Sorry\nsend 100\n")
    note = "hesitate: line 2: frame 14 is tight, so slips and autocorrections were left out\n"
    expect run_command("in --svg a.svg --log a.csv") == CommandResult { stderr: note }
  })
}

test "holds count toward the earliest frame of a send or a start" with scenarios {
  with_tool(() => {
    write_file("in", "fps: 25\nstart 50\ndraft 53: No\nhold for 40\ndraft: Ok\nsend 104\n")
    expect run_command("in --svg a.svg --log a.csv") == failure(
      1,
      "line 6: the typist can't get there in time for frame 104. The earliest is frame 105",
    )

    write_file("in", "fps: 25\ndraft: Hi\nhold for 30\nstart 37\ndraft: Hi you\nsend 200\n")
    expect run_command("in --svg a.svg --log a.csv") == failure(
      1,
      "line 4: the typist can't get there in time for frame 37. The earliest is frame 38",
    )
    expect read_file("a.csv") is none and read_file("a.svg") is none
  })
}

test "dots that can't have all of their frames get a note, and the take is saved" with scenarios {
  with_tool(() => {
    (text, line, got, first) = each(
      ("dots for 48\nreceive 24: Hello\n", 1, 24, 0),
      ("dots for 48\nreceive 0: Hello\n", 1, 0, 0),
      ("draft: Hi\nsend 200\ndots for 48\n\nreceive 247: Hello\n", 3, 47, 200),
    )
    write_file("in", text)
    note = "line {line}: the dots got {got} of 48 frames, as they can't begin before frame {first}"
    expect run_command("in --svg a.svg --log a.csv")
      == CommandResult { stderr: "hesitate: {note}\n" }
    expect read_file("a.csv")?.ends_with("receive,Hello,,script\n") == true
  })
}

test "dots that only just have all of their frames get no note" with scenarios {
  with_tool(() => {
    write_file("in", "dots for 48\nreceive 48: Hello\ndots for 1\nreceive 49: Well?\n")
    expect run_command("in --svg a.svg --log a.csv") == CommandResult {}
  })
}

test "dots make no cue later" with scenarios {
  with_tool(() => {
    write_file("in", "fps: 25\ndraft: Hi\ndots for 3\nreceive 8: Well?\n")
    expect run_command("in --svg a.svg --log a.csv") == failure(
      1,
      "line 4: the typist can't get there in time for frame 8. The earliest is frame 9",
    )
  })
}

test "dots with no message or no length are a mistake in the scene" with scenarios {
  with_tool(() => {
    write_file("in", "draft: Hi\ndots for 24\nsend 100\nreceive 200: Oh\n")
    expect run_command("in --svg a.svg --log a.csv")
      == failure(2, "line 2: the dots have to be followed by a receive")

    write_file("in", "receive 0: Hello\ndots for 0\nreceive 100: Well?\n")
    expect run_command("in --svg a.svg --log a.csv")
      == failure(2, "line 2: the dots last a whole number of frames from 1 to 999999999")
  })
}

test "a start with nothing to type is a mistake in the scene" with scenarios {
  with_tool(() => {
    write_file("in", "draft: Hi\nreceive 100: Well?\nstart 150\ndraft: Hi\nsend 300\n")
    expect run_command("in --svg a.svg --log a.csv")
      == failure(2, "line 3: a start has to be followed by a draft that changes the field's text")
  })
}

test "a timecode in place of a frame is refused, and nothing is saved" with scenarios {
  with_tool(() => {
    (text, line) = each(
      ("receive 00:00:10:00: Where were you?\n", 1),
      ("receive 0: Well?\n# one hour and ten seconds in\ndraft 01:00:10;00: I'm sorry\n", 3),
      ("receive 0: When?\ndots for 24\nreceive 100:10:30 tonight?\n", 3),
    )
    write_file("in", text)
    expect run_command("in --svg a.svg --log a.csv") == failure(
      2,
      "line {line}: a cue is a frame number, not a timecode. "
        + "A text which begins with a digit needs a space before it",
    )
    expect read_file("a.csv") is none and read_file("a.svg") is none
  })
}

test "a text may begin with a digit after a space, or in a draft with no cue" with scenarios {
  with_tool(() => {
    write_file(
      "in",
      "fps: 25\nreceive 100: 10:30 tonight?\nreceive 125:Or 11:00?\ndraft:9\nsend 136\n",
    )
    expect run_command("in --svg a.svg --log a.csv").exit_code == 0
    expect read_file("a.csv") == """
      frame,seconds,event,text,number,reason
      100,4.000,receive,10:30 tonight?,,script
      125,5.000,receive,Or 11:00?,,script
      131,5.240,key,9,,script
      132,5.280,draft,9,,script
      136,5.440,send,9,,script

      """
  })
}

fn tight(line: Int, frame: Int) -> Text {
  "hesitate: line {line}: frame {frame} is tight, so slips and autocorrections were left out\n"
}

// Runs a scene that's accepted, and returns its log.
fn saved_log(text: Str, notes: Str = "", seed: Int = 1) -> Text {
  write_file("in", text)
  expect run_command("in --svg a.svg --log a.csv --seed {seed}") == CommandResult { stderr: notes }
  read_take("a").1
}

test "the log of a revision that moves the cursor" with scenarios {
  with_tool(() => {
    text = "fps: 25\nmood: calm\ndraft: You were late\ndraft: We were late\nsend 56\n"
    expect saved_log(text, tight(5, 56)) == """
      frame,seconds,event,text,number,reason
      5,0.200,key,Y,,script
      7,0.280,key,o,,script
      9,0.360,key,u,,script
      11,0.440,space,,,script
      13,0.520,key,w,,script
      15,0.600,key,e,,script
      17,0.680,key,r,,script
      19,0.760,key,e,,script
      21,0.840,space,,,script
      23,0.920,key,l,,script
      25,1.000,key,a,,script
      27,1.080,key,t,,script
      29,1.160,key,e,,script
      30,1.200,draft,You were late,,script
      36,1.440,cursor,,8,script
      37,1.480,cursor,,5,script
      38,1.520,cursor,,4,script
      39,1.560,cursor,,3,script
      43,1.720,backspace,,,script
      44,1.760,backspace,,,script
      45,1.800,backspace,,,script
      49,1.960,key,W,,script
      51,2.040,key,e,,script
      52,2.080,draft,We were late,,script
      56,2.240,send,We were late,,script

      """
  })
}

test "the log of quotation marks, an emoji and a deleted draft" with scenarios {
  with_tool(() => {
    text = "fps: 23.976\nmood: angry\ndraft: \"Oh,\" 👩🏽‍🚀\ndraft:\nend 22\n"
    expect saved_log(text, tight(5, 22)) == """
      frame,seconds,event,text,number,reason
      3,0.125,key,""\"",,script
      4,0.167,key,O,,script
      5,0.209,key,h,,script
      6,0.250,key,",",,script
      7,0.292,key,""\"",,script
      8,0.334,space,,,script
      9,0.375,key,👩🏽‍🚀,,script
      10,0.417,draft,""\"Oh,"" 👩🏽‍🚀",,script
      14,0.584,backspace,,,script
      15,0.626,backspace,,,script
      16,0.667,backspace,,,script
      17,0.709,backspace,,,script
      18,0.751,backspace,,,script
      19,0.792,backspace,,,script
      20,0.834,backspace,,,script
      21,0.876,draft,,,script
      22,0.918,end,,,script

      """
  })
}

test "the log of an autocorrection and its repair" with scenarios {
  with_tool(() => {
    text = "fps: 1\nmood: angry\nlayout: 123 456\nwords: worry\ndraft: Sorry\nsend 17\n"
    expect saved_log(text) == """
      frame,seconds,event,text,number,reason
      0,0.000,key,S,,script
      1,1.000,key,o,,script
      2,2.000,key,r,,script
      3,3.000,key,r,,script
      4,4.000,key,y,,script
      5,5.000,autocorrect,Worry,5,autocorrect
      6,6.000,backspace,,,repair
      7,7.000,backspace,,,repair
      8,8.000,backspace,,,repair
      9,9.000,backspace,,,repair
      10,10.000,backspace,,,repair
      11,11.000,key,S,,repair
      12,12.000,key,o,,repair
      13,13.000,key,r,,repair
      14,14.000,key,r,,repair
      15,15.000,key,y,,repair
      16,16.000,draft,Sorry,,script
      17,17.000,send,Sorry,,script

      """
  })
}

test "the log of a slip and its repair" with scenarios {
  with_tool(() => {
    text = "mood: tipsy\ndraft: So sorry\nsend 200\n"
    expect saved_log(text, seed: 2) == """
      frame,seconds,event,text,number,reason
      60,2.500,key,S,,script
      63,2.625,key,o,,script
      70,2.917,space,,,script
      85,3.542,key,s,,script
      88,3.667,key,o,,script
      95,3.958,key,r,,script
      98,4.083,key,r,,script
      104,4.333,key,h,,slip
      142,5.917,backspace,,,repair
      170,7.083,key,y,,repair
      171,7.125,draft,So sorry,,script
      200,8.333,send,So sorry,,script

      """
  })
}

test "the log of dots that are cut short by a send" with scenarios {
  with_tool(() => {
    text = "fps: 25\ndraft: Hi\nsend 12\ndots for 48\nreceive 22: ok\n"
    note = "hesitate: line 4: the dots got 10 of 48 frames, as they can't begin before frame 12\n"
    expect saved_log(text, tight(3, 12) + note) == """
      frame,seconds,event,text,number,reason
      5,0.200,key,H,,script
      7,0.280,key,i,,script
      8,0.320,draft,Hi,,script
      12,0.480,send,Hi,,script
      12,0.480,dots,,,script
      22,0.880,receive,ok,,script

      """
  })
}

test "not even a setting may follow the end" with scenarios {
  with_tool(() => {
    write_file("in", "receive 0: Hi\nend 24\nfps: 25\n")
    expect run_command("in --svg a.svg --log a.csv")
      == failure(2, "line 3: nothing can follow the end")
    expect read_file("a.csv") is none and read_file("a.svg") is none
  })
}

test "an output that's refused is named, and nothing is saved" with scenarios {
  with_tool(() => {
    (outputs, exit_code, message) = each(
      ("--svg ./in --log a.csv", 2, "SCENE, --svg and --log have to be different files"),
      ("--svg a.svg --log missing/a.csv", 3, "\"missing/a.csv\": no such file or folder"),
    )
    expect run_command("in {outputs}") == failure(exit_code, message)
    expect read_file("a.csv") is none and read_file("a.svg") is none and read_file("in") == script
  })
}
