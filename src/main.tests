// These tests run the real main on a simulated machine.
import server/scenarios { CommandResult, read_file, run_command, write_file }

const script = "draft: It's your fault\ndraft: It's my fault\nsend 400\n"

fn with_tool(body: fn()) {
  scenarios.run(main, autostart: false, files: [("in", script)], body)
}

fn failure(exit_code: Int, message: Str) -> CommandResult {
  CommandResult { exit_code, stderr: "hesitate: {message}\n" }
}

test "saves the same take for the same seed" with scenarios {
  with_tool(() => {
    expect run_command("in --log a.csv") == CommandResult {}
    expect run_command("in --log b.csv --seed 1") == CommandResult {}
    expect run_command("in --log c.csv --seed 2") == CommandResult {}
    expect read_file("a.csv")?.ends_with("400,16.667,send,It's my fault,,script\n") == true
    expect read_file("a.csv") == read_file("b.csv") and read_file("a.csv") != read_file("c.csv")
  })
}

test "a cue that can't be made is reported, and nothing is saved" with scenarios {
  with_tool(() => {
    write_file("in", "draft: hi\nsend 11")
    expect run_command("in --log a.csv") == failure(
      1,
      "line 2: the typist can't get there in time for frame 11. The earliest is frame 12",
    )
    expect read_file("a.csv") is none
  })
}

test "a scene that's missing or wrong is reported" with scenarios {
  with_tool(() => {
    expect run_command("x --log a.csv") == failure(2, "\"x\": no such file or folder")
    write_file("in", "\nreceive 5:")
    expect run_command("in --log a.csv") == failure(2, "line 2: the message is empty")
  })
}

test "the scene is never overwritten" with scenarios {
  with_tool(() => {
    expect run_command("in --log ./in").exit_code == 2
    expect read_file("in") == script
  })
}
