import ./log_reader { Row, replay }
import ./pipeline { log_of }
import ./samples { Sample }

// The drafts and cues that the log amounts to, written as lines of a scene.
fn story_of(rows: [Row]) -> List<Text> {
  var story = List<Text>()
  for row in rows {
    match row.event {
      "draft" => story.push("draft: {row.field.join("")}")
      "send" => story.push("send {row.frame}: {row.removed.join("")}")
      "receive" => story.push("receive {row.frame}: {row.text}")
      "end" => story.push("end {row.frame}")
      else => {}
    }
  }

  story
}

test "the log of a message typed at top speed" {
  expect log_of("draft: a ,\ndraft: a\nsend 22", 1) == """
    frame,seconds,event,text,number,reason
    5,0.208,key,a,,script
    7,0.292,space,,,script
    9,0.375,key,",",,script
    10,0.417,draft,"a ,",,script
    16,0.667,backspace,,,script
    17,0.708,backspace,,,script
    18,0.750,draft,a,,script
    22,0.917,send,a,,script

    """
}

test "replaying the log gives every draft in order, and each message on its frame" (
  sample: Sample,
) {
  staged = sample.stage()
  rows = replay(log_of("{staged.script}draft: Never mind\nend 999999999", sample.seed))
  expect story_of(rows) == staged.story + ["draft: Never mind", "end 999999999"]
  for row in rows {
    ms = F64(row.frame) * 1e6 / F64(sample.fps.thousandths)
    expect row.seconds.to_float() is some(seconds) and (seconds * 1000.0 - ms).abs() < 0.501
  }
}
