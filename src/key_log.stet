// The keystroke log, as CSV.
import csv
import ./field { Action, Field }
import ./frames { Rate }
import ./performance { Take }
import ./recording { Reason }
import ./timeline

data Cells { event: Text, text: Text = "", number: Text = "" }

// `field` is as it was before the action.
fn cells_for(action: Action, field: Field) -> Cells? {
  match action {
    :key(" ") => Cells { event: "space" }  // A phone gives it a sound of its own.
    :key(glyph) => Cells { event: "key", text: glyph }
    :backspace => Cells { event: "backspace" }
    :cursor(position) => Cells { event: "cursor", number: "{position}" }
    :autocorrect(replaced, word) => {
      Cells { event: "autocorrect", text: word.join(""), number: "{replaced}" }
    }
    :draft => Cells { event: "draft", text: field.text() }
    :send => Cells { event: "send", text: field.text() }
    :receive(message) => Cells { event: "receive", text: message.join("") }
    :end => Cells { event: "end" }
    :start => none  // The next stroke has its frame.
  }
}

fn row(frame: Int, rate: Rate, take cells: Cells, reason: Reason) -> List<Text> {
  ["{frame}", rate.seconds_at(frame), cells.event, cells.text, cells.number, reason.name]
}

pub fn write(takes: [Take], rate: Rate) -> Text {
  // The writer for spreadsheets would put a quote before a key such as =, and spoil a replay.
  var writer = csv.Writer.for_programs(',', :lf), field = Field {}
  writer.write_row(["frame", "seconds", "event", "text", "number", "reason"])
  for (frame, event) in timeline.events(takes) {
    match event {
      :dots => writer.write_row(row(frame, rate, Cells { event: "dots" }, :script))
      :stroke(stroke) => {
        if cells_for(stroke.action, field) is some(cells) {
          writer.write_row(row(frame, rate, cells, stroke.reason))
        }

        field.apply(stroke.action)
      }
    }
  }

  writer.take_text()
}
