import ./performance
import ./scene

fn takes_of(script: Str, seed: Int) -> List<Take> { performance.perform(scene.parse(script), seed) }

fn Film.at(self, frame: Int) -> List<Sprite> {
  @spans
    .filter(span => span.from <= frame < (span.until else Int.max_value()))
    .map(span => span.sprite)
}

// The field's lines from the top, with no spaces, since those at the ends of lines aren't drawn.
fn Film.letters_at(self, frame: Int) -> Text {
  @at(frame)
    .filter_map(sprite => if sprite is :line(row, text, _) { some((-row, text)) } else { none })
    .sorted()
    .map(((_, text)) => text.replace(" ", ""))
    .join("")
}

fn Film.message_count_at(self, frame: Int) -> List<Int> {
  @at(frame)
    .filter_map(sprite => if sprite is :conversation(count, _) { some(Int(count)) } else { none })
}

const quarrel = """
  mood: tipsy
  words: worry latte
  receive 0: Well?
  draft: You were late too, and I don't see why I should be the one who's sorry
  draft: I was late, and I don't see why I should be the one who's sorry 😢
  send 1500
  draft: Hello?
  end 1700
  """

test "each stroke shows on its own frame, and not before" (seed: u8) {
  takes = takes_of(quarrel, seed)
  shot = film(takes, Rate.standard())
  var field = Field {}
  for played in takes {
    for at, stroke in played.recording.strokes {
      frame = played.frames[at]
      expect shot.letters_at(frame - 1) == field.text().replace(" ", "")
      field.apply(stroke.action)
      expect shot.letters_at(frame) == field.text().replace(" ", "")
      expect shot.at(frame).count(sprite => sprite is :caret(_, _)) == 1
      touches = shot.at(frame).filter(sprite => sprite is :touch(_))
      if stroke.action is :key(glyph) { expect touches == [:touch(:key(glyph))] }
    }
  }
}

test "a bubble appears on its cued frame" {
  shot = film(takes_of(quarrel, 1), Rate.standard())
  expect [0, 1499, 1500].map(frame => shot.message_count_at(frame)) == [[1], [1], [2]]
  expect shot.messages.map(message => message.is_sent) == [false, true]
}

test "a long draft scrolls to keep the cursor in view" {
  middle = " and so on".repeat(40)
  takes =
    takes_of("draft: First{middle} last\nreceive 5000: ?\ndraft: Once{middle} last\nend 6000", 1)
  shot = film(takes, Rate.standard())
  expect shot.letters_at(5000).ends_with("last") and not shot.letters_at(5000).contains("First")
  expect shot.letters_at(6000).starts_with("Once") and not shot.letters_at(6000).contains("last")
  expect shot.at(6000).has(:input(5, false)) and shot.at(6000).has(:caret(4, 2390))
}

test "a swapped word is highlighted until it's repaired" {
  shot = film(takes_of("words: worry\ndraft: so sorry\nsend 300", 1), Rate.standard())
  [span] = shot.spans.filter(span => span.sprite is :highlight(_, _, _)) else panic("expected one")
  expect span.sprite == :highlight(0, 1334, 2444) and shot.letters_at(span.from) == "soworry"
  expect span.until is some(frame) and shot.letters_at(frame) == "soworr"
  expect shot.at(span.from).has(:suggestion("worry", true))
}
