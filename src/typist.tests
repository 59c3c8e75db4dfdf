import ./recording { Stroke }
import ./scene

fn strokes_of(script: Str, manner: Manner, seed: Int) -> List<Stroke> {
  parsed = scene.parse(script)
  var typist = Typist {
    manner,
    layout: parsed.layout,
    autocorrect: Autocorrect(parsed.words),
    rng: random.new(seed),
  }

  passage = parsed.passages[0]
  typist.play(Field {}, passage.drafts, passage.cue).strokes
}

// A letter for each key, < for a backspace, [n] for the cursor, / for a draft and ! for the cue.
fn keys(script: Str, manner: Manner) -> Text {
  strokes_of(script, manner, 1)
    .map(stroke => match stroke.action {
      :key(glyph) => glyph
      :backspace => "<"
      :cursor(position) => "[{position}]"
      :autocorrect(_, word) => "({word.join("")})"
      :draft => "/"
      :send | :receive(_) | :end | :start => "!"
    })
    .join("")
}

test "backspaces only as far as the drafts differ" {
  expect keys("draft: I waited\ndraft: I wait\ndraft:\nend 9", :flawless) == "I waited/<</<<<<<</!"
}

test "a calm typist moves the cursor where an angry one backspaces" {
  script = "draft: You were late\ndraft: We were late\nsend 9"
  expect keys("mood: calm\n{script}", :flawless) == "You were late/[8][5][4][3]<<<We/!"
  expect keys("mood: angry\n{script}", :flawless) == "You were late/{"<".repeat(13)}We were late/!"
  expect keys("mood: angry\n{script}", :direct) == keys("mood: calm\n{script}", :flawless)
}

test "a repeated draft is another look at it" {
  expect keys("draft: ok\ndraft: ok\nsend 9", :flawless) == "ok//!"
}

// For each slip, the key that was hit and the one that was then typed to repair it.
fn slips_in(strokes: [Stroke]) -> List<(Text, Text)> {
  var found = List<(Text, Text)>()
  for at, stroke in strokes {
    if stroke.reason != :slip or strokes.get(at - 1)?.reason == :slip { continue }
    mended = strokes[at..].first_where(later => later.reason is :repair and later.action is :key(_))
    (:key(hit), some(:key(meant))) = (stroke.action, mended?.action) else panic("expected keys")
    found.push((hit, meant))
  }

  found
}

test "slips land on the keys that touch, in the scene's own layout" (seed: Int) {
  (layout, near) = each(("qwerty", "weadz"), ("dvorak", "rlnz"))
  script = "layout: {layout}\nmood: tipsy\ndraft: {"s ".repeat(300)}\nsend 9"
  found = slips_in(strokes_of(script, :natural, seed))
  expect found.size > 0
  expect found.all(((hit, meant)) => meant == "s" and near.contains(hit))
}

test "the mood and the manner set how often the typist slips" {
  script = "draft: {"sorry".repeat(2000)}\nsend 9"
  expect 80 < slips_in(strokes_of("mood: calm\n{script}", :natural, 1)).size < 160
  expect 550 < slips_in(strokes_of("mood: angry\n{script}", :natural, 1)).size < 750
  expect 200 < slips_in(strokes_of("mood: angry\n{script}", :careful, 1)).size < 320
  expect slips_in(strokes_of("mood: angry\n{script}", :flawless, 1)).is_empty()
}

test "an autocorrected word is backspaced and retyped" {
  expect keys("words: worry\ndraft: sorry\nsend 9", :steady) == "sorry(worry)<<<<<sorry/!"
  expect keys("words: latte\ndraft: so late.\nsend 9", :steady) == "so late(latte).<<<e./!"
  expect keys("words: latte\ndraft: so late.\nsend 9", :flawless) == "so late./!"
}

test "autocorrect waits for the end of a word, and sees all of it" {
  expect keys("words: latte\ndraft: lateness\nsend 9", :steady) == "lateness/!"
  expect keys("words: latte\ndraft: la\ndraft: late\nsend 9", :steady) == "la/te(latte)<<e/!"
}

test "quotation marks aren't part of a word, but an apostrophe inside one is" {
  expect keys("words: sorry\ndraft: ‘sorry’\nsend 9", :steady) == "‘sorry’/!"
  expect keys("words: latte\ndraft: 'late'\nsend 9", :steady) == "'late(latte)'<<<e'/!"
  expect keys("words: dot\ndraft: don't\nsend 9", :steady) == "don't/!"
  expect keys("words: won't\ndraft: don't\nsend 9", :steady) == "don't(won't)<<<<<don't/!"
}

test "a Korean word is swapped like any other" {
  expect keys("words: 사랑해\ndraft: 사과해\nsend 9", :steady) == "사과해(사랑해)<<과해/!"
}
