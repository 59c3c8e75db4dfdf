import ./field { glyphs_of }

// The field after each edit. A bar marks the cursor, there and in `from`.
fn steps(from: Str, to: Str, patience: Int) -> List<Text> {
  (before, after) = from.cut('|')
  var field = Field { before: glyphs_of(before), after: glyphs_of(after else "") }
  draft = glyphs_of(to)
  var seen = List<Text>()
  for step in plan(field, draft, patience) {
    text = field.glyphs()
    field = Field { before: draft[..step.finished], after: text[text.size - step.spared..] }
    seen.push("{field.before.join("")}|{field.after.join("")}")
  }

  seen
}

test "a change near the cursor is reached by backspacing" {
  expect steps("I miss you|", "I need you", 4) == ["I need you|"]
  expect steps("Fine.|", "", 0) == ["|"]
}

test "a change far from the cursor is reached by moving, unless the typist is stubborn" {
  expect steps("You were wrong about it|", "We were wrong about it", 8)
    == ["We| were wrong about it"]
  expect steps("You were wrong about it|", "We were wrong about it", 40)
    == ["We were wrong about it|"]
}

test "changes that are far apart are made one at a time, and close ones together" {
  expect steps("You were late again, ok|", "I was late again, sorry", 4)
    == ["I was| late again, ok", "I was late again, sorry|"]
}

test "the cursor moves forward to a change that's after it" {
  expect steps("I| was late", "I was late.", 40) == ["I was late.|"]
}

test "the same draft needs no edits" { expect steps("so|rry", "sorry", 4).is_empty() }

table Piece | text: Str {
  i         | "I"
  so        | "so"
  sorry     | "sorry"
  space     | " "
  stop      | "."
  face      | "😢"
}

fn joined(pieces: [Piece]) -> Text { pieces.map(piece => "{piece.text}").join("") }

test "the last edit leaves the new draft" (
  before: List<Piece>,
  after: List<Piece>,
  to: List<Piece>,
  patience: u8,
) {
  from = "{joined(before)}|{joined(after)}"
  last = steps(from, joined(to), patience % 12).last() else from
  expect last.replace("|", "") == joined(to)
}
