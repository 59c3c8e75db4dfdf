// Replays the log as a reader of README.md would, with none of the program's own editing code.
import unicode
import ./performance
import ./samples { Sample }
import ./scene

fn log_of(script: Str, seed: Int) -> Text {
  parsed = scene.parse(script)
  write(performance.perform(parsed, seed), parsed.rate)
}

fn number_in(cell: Str) -> Int { cell.to_int() else panic("expected a number") }

// Returns the drafts and cues that the log amounts to, written as lines of a scene.
fn replayed(log: Str) -> List<Text> {
  var seen = List<Text>(), typed = List<Text>(), cursor = 0, last_frame = -1
  rows = csv.rows(log, ',')
  for row in rows[1..] {
    [frame, _, event, text, number, _] = row else panic("expected six cells")
    expect number_in(frame) > last_frame
    last_frame = number_in(frame)

    removed = match event {
      "backspace" => 1
      "autocorrect" => number_in(number)
      else => 0
    }

    expect 0 <= removed <= cursor
    if event is "draft" | "send" { expect text == typed.join("") }
    if event == "key" { expect unicode.grapheme_count(text) == 1 }

    typed.remove_range(cursor - removed, cursor)
    cursor -= removed
    match event {
      "key" | "space" | "autocorrect" => for glyph in unicode.graphemes(
        if event == "space" { " " } else { text[..] }
      ) {
        typed.insert(cursor, glyph)
        cursor += 1
      }
      "cursor" => cursor = number_in(number)
      "draft" => seen.push("draft: {typed.join("")}")
      "send" => {
        seen.push("send {frame}: {typed.take().join("")}")
        cursor = 0
      }
      "receive" => seen.push("receive {frame}: {text}")
      "end" => seen.push("end {frame}")
      else => expect event == "backspace"
    }

    expect 0 <= cursor <= typed.size
  }

  seen
}

test "the log of a message typed at top speed" {
  expect log_of("draft: a ,\ndraft: a\nsend 22", 1) == """
    frame,seconds,event,text,number,reason
    5,0.208,key,a,,script
    7,0.292,space,,,script
    9,0.375,key,",",,script
    10,0.417,draft,"a ,",,script
    16,0.667,backspace,,,script
    17,0.708,backspace,,,script
    18,0.750,draft,a,,script
    22,0.917,send,a,,script

    """
}

test "replaying the log gives every draft in order, and each message on its frame" (
  sample: Sample,
) {
  staged = sample.stage()
  expect replayed(log_of(staged.script, sample.seed)) == staged.story
}
