// Replays the log as a reader of README.md would, with none of the program's own editing code.
import csv
import unicode

// A row of the log, and the field that it leaves. `removed` is what it took out of the field.
pub data Row {
  frame: Int,
  seconds: Text,
  event: Text,
  text: Text,
  reason: Text,
  removed: List<Text>,
  field: List<Text>,
  cursor: Int,
}

pub fn characters(text: Str) -> List<Text> { unicode.graphemes(text).map(glyph => "{glyph}") }

fn number_in(cell: Str) -> Int { cell.to_int() else panic("expected a number") }

// Fails the test at any row that README.md gives no meaning.
pub fn replay(log: Str) -> List<Row> {
  var rows = List<Row>(), field = List<Text>(), cursor = 0
  for cells in csv.rows(log, ',')[1..] {
    [frame, seconds, event, text, number, reason] = cells else panic("expected six cells")
    previous = rows.last()?.frame else -1
    if event == "dots" {
      expect number_in(frame) >= max(previous, 0) and (text, number, reason) == ("", "", "script")
    } else {
      expect number_in(frame) > previous
    }

    if event is "draft" | "send" { expect text == field.join("") }
    if event == "key" { expect characters(text).size == 1 }

    (start, end, added): (Int, Int, Text) = match event {
      "key" => (cursor, cursor, text)
      "space" => (cursor, cursor, " ")
      "backspace" => (cursor - 1, cursor, "")
      "autocorrect" => (cursor - number_in(number), cursor, text)
      "cursor" => (number_in(number), number_in(number), "")
      "send" => (0, field.size, "")
      "draft" | "receive" | "dots" | "end" => (cursor, cursor, "")
      else => panic("unknown event {event}")
    }

    expect 0 <= start <= end <= field.size
    removed = field[start..end].list()
    field = field[..start] + characters(added) + field[end..]
    cursor = start + characters(added).size
    rows.push(Row { frame: number_in(frame), seconds, event, text, reason, removed, field, cursor })
  }

  rows
}
