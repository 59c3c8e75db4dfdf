import ./field { glyphs_of }

// Five of the letter n fit on a line.
fn wrapped(text: Str) -> List<Text> {
  glyphs = glyphs_of(text)
  wrap(measure(glyphs), 5 * 556).map(line => glyphs[line.start..line.end].join(""))
}

test "lines break after spaces" {
  expect wrapped("nn nn nnn") == ["nn nn ", "nnn"]
  expect wrapped("nnnnn nn") == ["nnnnn ", "nn"]
  expect wrapped("") == [""]
}

test "a word that's longer than a line is cut" {
  expect wrapped("n nnnnnnnnnnnn") == ["n ", "nnnnn", "nnnnn", "nn"]
}

test "wide characters break anywhere" { expect wrapped("n ごめんね") == ["n ご", "めん", "ね"] }

test "widths follow the letters" {
  expect ascii_widths.size == 95
  expect ["i", "W", "~", "é", "e\u{301}"].map(width_of) == [222, 944, 584, 556, 556]
  expect (latin_widths.size, greek_widths.size, cyrillic_widths.size) == (224, 73, 96)
  expect ["\u{a0}", "Æ", "ί", "ω", "г", "Ю"].map(width_of) == [278, 1000, 222, 781, 365, 1010]
  expect ["ご", "한", "😢", "❤️", "👩🏽‍🚀"].map(width_of) == [1000, 1000, 1250, 1250, 1250]
}

test "any text wraps, with no empty lines" (text: Text) {
  lines = wrapped(text)
  expect lines.join("") == text and (text.is_empty() or not lines.has(""))
}
