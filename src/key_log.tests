import unicode
import ./log_reader { Row, characters, replay }
import ./performance
import ./samples { Sample }
import ./scene

fn log_of(script: Str, seed: Int) -> Text {
  parsed = scene.parse(script)
  write(performance.perform(parsed, seed), parsed.rate)
}

// The drafts and cues that the log amounts to, written as lines of a scene.
fn story_of(rows: [Row]) -> List<Text> {
  var story = List<Text>()
  for row in rows {
    match row.event {
      "draft" => story.push("draft: {row.field.join("")}")
      "send" => story.push("send {row.frame}: {row.removed.join("")}")
      "receive" => story.push("receive {row.frame}: {row.text}")
      "end" => story.push("end {row.frame}")
      else => {}
    }
  }

  story
}

test "the log of a message typed at top speed" {
  expect log_of("draft: a ,\ndraft: a\nsend 22", 1) == """
    frame,seconds,event,text,number,reason
    5,0.208,key,a,,script
    7,0.292,space,,,script
    9,0.375,key,",",,script
    10,0.417,draft,"a ,",,script
    16,0.667,backspace,,,script
    17,0.708,backspace,,,script
    18,0.750,draft,a,,script
    22,0.917,send,a,,script

    """
}

test "replaying the log gives every draft in order, and each message on its frame" (
  sample: Sample,
) {
  staged = sample.stage()
  rows = replay(log_of(staged.script, sample.seed))
  expect story_of(rows) == staged.story
  for row in rows {
    ms = F64(row.frame) * 1e6 / F64(sample.fps.thousandths)
    expect row.seconds.to_float() is some(seconds) and (seconds * 1000.0 - ms).abs() < 0.501
  }
}

// The row of a character's key, and how many keys its middle is from the middle of that row.
fn place_of(rows: Str, character: Str) -> (Int, F64) {
  for row, keys in rows.words().map(characters) {
    if keys.find(unicode.lower_simple(character)) is some(at) {
      return (row, F64(at) + 0.5 - F64(keys.size) / 2.0)
    }
  }

  panic("{character} has no key")
}

// Returns how many slips there are. What was meant is the key that follows a slip's backspaces.
fn check_slips(rows: [Row], keys: Str) -> Int {
  runs = rows.chunks_by(row => row.reason == "slip")
  for at, run in runs {
    if run[0].reason != "slip" { continue }
    mending = runs[at + 1][..run.size + 1]
    expect mending.all(row => row.reason == "repair")
    expect mending[..run.size].all(row => row.event == "backspace")

    (hit, meant) = (run[0].text, mending[run.size].text)
    expect hit != meant
    if unicode.lower(meant) == meant {
      expect unicode.lower(hit) == hit
    } else {
      expect unicode.upper(hit) == hit
    }

    // Σ is the capital of two keys.
    (row, across) = place_of(keys, meant)
    expect (if hit == "Σ" { characters("σς") } else { characters(hit) }).any(key => {
      (hit_row, hit_across) = place_of(keys, key)
      apart = (across - hit_across).abs()
      if hit_row == row { apart == 1.0 } else { (hit_row - row).abs() == 1 and apart < 1.0 }
    })
  }

  runs.count(run => run[0].reason == "slip")
}

test "each slip in the log is on a key that touches the one that was meant" (sample: Sample) {
  staged = sample.stage()

  // This long draft has every key, so that the test can't pass for want of slips.
  every_key = "{sample.layout.rows} {unicode.upper(sample.layout.rows)} ".repeat(5)
  script = "{staged.script}mood: tipsy\ndraft: {every_key}\nsend 999999999"
  expect check_slips(replay(log_of(script, sample.seed)), sample.layout.rows) > 0
}
