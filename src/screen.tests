import ./log_reader { Row }
import ./pipeline { film_of }
import ./samples { Sample, with_dots }

fn Film.at(self, frame: Int) -> List<Sprite> {
  @spans
    .filter(span => span.from <= frame < (span.until else Int.max_value()))
    .map(span => span.sprite)
}

// The field's lines from the top, with a slash between them.
fn Film.text_at(self, frame: Int) -> Text {
  @at(frame)
    .filter_map(sprite => if sprite is :line(row, _, _, text, _) {
      some((-row, text))
    } else {
      none
    })
    .sorted()
    .map(((_, text)) => text)
    .join("/")
}

fn Film.message_count_at(self, frame: Int) -> List<Int> {
  @at(frame).filter_map(sprite => if sprite is :conversation(count, _, _) {
    some(Int(count))
  } else {
    none
  })
}

const quarrel = """
  mood: tipsy
  words: worry latte
  receive 0: Well?
  draft: You were late too, and I don't see why I should be the one who's sorry
  draft: I was late, and I don't see why I should be the one who's sorry 😢
  send 1500
  draft: Hello?
  end 1700
  """

fn units(characters: [Text]) -> Int { total_width(typeset.measure(characters)) }

// Each way to show the row's field with its cursor in view. Spaces that end a line leave no ink,
// but they do move the caret.
fn views_of(row: Row) -> List<Set<Sprite>> {
  lines = typeset.wrap(typeset.measure(row.field), field_width)
  rows = min(lines.size, 5)
  cursor_line = lines.find_where(line => row.cursor < line.end) else lines.size - 1
  var views = List<Set<Sprite>>()
  for top in max(cursor_line + 1 - rows, 0)..=min(cursor_line, lines.size - rows) {
    var view = Set<Sprite>()
    view.add(:input(rows, row.field.is_empty()))
    for from_bottom, line in lines[top..top + rows].reversed() {
      shown = row.field[line.start..line.end]
      inked = shown[..(shown.find_last_where(character => character != " ") else -1) + 1]
      if not inked.is_empty() {
        view.add(:line(from_bottom, 0, units(inked), inked.join(""), :left_to_right))
      }

      if line == lines[cursor_line] {
        view.add(:caret(from_bottom, units(row.field[line.start..row.cursor])))
      }
    }

    views.push(view)
  }

  views
}

fn touch_for(row: Row) -> Touch? {
  match row.event {
    "key" => :key(row.text)
    "space" => :key(" ")
    "backspace" => :backspace
    "cursor" => :slide
    else => none
  }
}

fn check_frame(sprites: [Sprite], row: Row, message_count: Int, dots: Int?) {
  field = sprites.filter(sprite => sprite is :input(_, _) | :line(_, _, _, _, _) | :caret(_, _))
  expect views_of(row).any(view => view.size == field.size and view == Set.of(field))

  [:conversation(count, rows, since)] = sprites.filter(sprite => sprite is :conversation(_, _, _))
    else panic("expected one conversation")
  expect count == message_count and since == dots and field.has(:input(rows, row.field.is_empty()))
  if touch_for(row) is some(touch) {
    expect sprites.filter(sprite => sprite is :touch(_)) == [:touch(touch)]
  }
}

fn check_against_log(script: Str, seed: Int) {
  played = pipeline.play(script, seed)
  shot = played.film()
  var rows = log_reader.replay(played.log())
  if rows[0].frame > 0 {
    rows.insert(0, Row { ..rows[0], frame: 0, event: "", field: [], cursor: 0 })
  }

  // Apart from a thumb lifting, nothing changes between two rows, so this covers every frame.
  frames = Set.of(rows.map(row => row.frame))
  for span in shot.spans {
    expect frames.has(span.from) and (span.sprite is :touch(_) or frames.has(span.until else 0))
  }

  starting = shot.spans.group_by(span => span.from)
  var shown = Film {}, dots: Int? = none
  for at, row in rows {
    if row.event is "send" | "receive" {
      glyphs = log_reader.characters(row.text)
      (is_sent, replaces_dots) = (row.event == "send", dots is not none)
      shown.messages.push(Message { glyphs, is_sent, frame: row.frame, replaces_dots })
    }

    // Dots that share a row's frame are seen along with it.
    if row.event == "receive" { dots = none }
    if rows[at..].first_items(2).any(near => near.event == "dots" and near.frame == row.frame) {
      dots = row.frame
    }

    if rows.get(at - 1)?.frame != row.frame and starting.get(row.frame) is some(spans) {
      shown.spans.extend(spans)
    }

    shown.spans.retain(span => (span.until else Int.max_value()) > row.frame)
    check_frame(shown.at(row.frame), row, shown.messages.size, dots)
  }

  expect shot.messages == shown.messages
}

test "each stroke shows on its own frame, and not before" (seed: u8) {
  check_against_log(quarrel, seed)
}

test "the screen agrees with the log in every frame of any scene" (sample: Sample, dots: List<u8>) {
  check_against_log(with_dots(sample.stage().script, dots), sample.seed)
}

test "the dots are on screen from their frame until their message, and at no other time" {
  script = "dots for 9\nreceive 5: a\ndots for 9\nreceive 7: b\ndots for 2\nreceive 12: c\nend 20"
  check_against_log(script, 1)
  shot = film_of(script, 1)
  expect List
      .filled_by(25, frame => frame)
      .filter(frame => shot.at(frame).any(sprite => sprite is :conversation(_, _, some(_))))
    == [0, 1, 2, 3, 4, 5, 6, 10, 11]
}

test "the dots change nothing on the screen but the conversation" (length: u8, seed: Int) {
  // They may come while a key is down, or a swapped word is highlighted.
  plain = "words: worry\ndraft: so sorry about that\nreceive 250: Well?"
  spans = [plain, with_dots(plain, [length])].map(script => {
    film_of(script, seed).spans.filter(span => span.sprite is not :conversation(_, _, _))
  })

  expect spans[0] == spans[1]
}

test "the screen agrees with the log while the field scrolls, and through lines of spaces" {
  middle = " and so on".repeat(12) + " ".repeat(150) + "W".repeat(40)
  check_against_log("draft: First{middle} last\ndraft: Once{middle} more\nsend 9000", 1)
}

test "a cursor between two lines is at the start of the second" {
  (first, second) = ("W".repeat(16), "WWW and so on and so on")
  script = "draft: {first} {second}\ndraft: {first} MMM {second}\nsend 9000"
  check_against_log(script, 1)
  expect film_of(script, 1).spans
    .any(span => span.from > 0 and span.sprite == :caret(0, 0) and span.until is not none)
}

test "a bubble appears on its cued frame" {
  shot = film_of(quarrel, 1)
  expect [0, 1499, 1500].map(frame => shot.message_count_at(frame)) == [[1], [1], [2]]
  expect shot.messages.map(message => message.is_sent) == [false, true]
}

test "a long draft scrolls to keep the cursor in view" {
  middle = " and so on".repeat(40)
  shot =
    film_of("draft: First{middle} last\nreceive 5000: ?\ndraft: Once{middle} last\nend 6000", 1)
  expect shot.text_at(5000).ends_with("last") and not shot.text_at(5000).contains("First")
  expect shot.text_at(6000).starts_with("Once") and not shot.text_at(6000).contains("last")
  expect shot.at(6000).has(:input(5, false)) and shot.at(6000).has(:caret(4, 2390))
}

test "a swapped word is highlighted until it's repaired" {
  shot = film_of("words: worry\ndraft: so sorry\nsend 300", 1)
  [span] = shot.spans.filter(span => span.sprite is :highlight(_, _, _)) else panic("expected one")
  expect span.sprite == :highlight(0, 1334, 2444) and shot.text_at(span.from) == "so worry"
  expect span.until is some(frame) and shot.text_at(frame) == "so worr"
  expect shot.at(span.from).has(:suggestion("worry", true))
}

test "a line that reads to the left starts at the right, and so do its caret and its highlight" {
  shot = film_of("words: מצטבר\ndraft: אני מצטער\nsend 300", 1)
  [span] = shot.spans.filter(span => span.sprite is :highlight(_, _, _)) else panic("expected one")
  (word, width) = (units(log_reader.characters("מצטבר")), units(log_reader.characters("אני מצטבר")))
  expect span.sprite == :highlight(0, reach - width, word)
  expect shot.at(span.from).has(:line(0, reach - width, width, "אני מצטבר", :right_to_left))
  expect shot.at(span.from).has(:caret(0, reach - width))
}

test "a highlight is behind the text that's drawn on its row, whichever way that runs" (
  words_before: u8,
  repeats: u8,
  seed: Int,
) {
  (filler, typed, listed) = each(("so ", "sorry", "worry"), ("אני ", "מצטער", "מצטבר"))

  // A long word is broken over two lines.
  tail = typed.repeat(repeats % 10)
  draft = "{filler.repeat(words_before % 40)}{typed}{tail} {filler}"
  script = "words: {listed}{tail}\ndraft: {draft}\nsend 9000"
  shot = film_of(script, seed)
  highlights = shot.spans.filter(span => span.sprite is :highlight(_, _, _))
  expect highlights.size > 0
  for span in highlights {
    :highlight(row, x, width) = span.sprite else panic("expected a highlight")
    for frame in span.from..(span.until else panic("it's never repaired")) {
      expect shot.at(frame).any(sprite => {
        sprite is :line(on, left, length, _, _)
          and on == row
          and left <= x < x + width <= left + length
      })
    }
  }
}

test "a swapped word that runs against the text doesn't put a highlight behind other words" {
  (listed, draft, frame, shown) = each(
    ("worry", "שלום I am sorry", 327, "שלום I am worry"),
    ("חלום", "She said תודה רבה שלום", 385, "She said תודה רבה חלום"),
  )
  shot = film_of("words: {listed}\ndraft: {draft}\nsend 600", 1)
  expect shot.text_at(frame) == shown and shot.at(frame).has(:suggestion(listed, true))
  expect not shot.spans.any(span => span.sprite is :highlight(_, _, _))
}
