import ./scene

// A letter for each key, < for a backspace, [n] for the cursor, / for a draft and ! for the cue.
fn keys(script: Str, manner: Manner) -> Text {
  strokes = play(Field {}, scene.parse(script).passages[0], manner).strokes
  strokes
    .map(stroke => match stroke.action {
      :key(glyph) => glyph
      :backspace => "<"
      :cursor(position) => "[{position}]"
      :autocorrect(_, word) => "({word.join("")})"
      :hold => "/"
      :send | :receive(_) | :end => "!"
    })
    .join("")
}

test "backspaces only as far as the drafts differ" {
  expect keys("draft: I waited\ndraft: I wait\ndraft:\nend 9", :flawless) == "I waited/<</<<<<<</!"
}

test "a calm typist moves the cursor where an angry one backspaces" {
  script = "draft: You were late\ndraft: We were late\nsend 9"
  expect keys("mood: calm\n{script}", :flawless) == "You were late/[8][5][4][3]<<<We/!"
  expect keys("mood: angry\n{script}", :flawless) == "You were late/{"<".repeat(13)}We were late/!"
  expect keys("mood: angry\n{script}", :direct) == keys("mood: calm\n{script}", :flawless)
}

test "a repeated draft is another look at it" {
  expect keys("draft: ok\ndraft: ok\nsend 9", :flawless) == "ok//!"
}
