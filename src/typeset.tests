import ./field { glyphs_of }

// Five of the letter n fit on a line.
fn wrapped(text: Str) -> List<Text> {
  glyphs = glyphs_of(text)
  wrap(measure(glyphs), 5 * 556).map(line => glyphs[line.start..line.end].join(""))
}

test "lines break after spaces" {
  expect wrapped("nn nn nnn") == ["nn nn ", "nnn"]
  expect wrapped("nnnnn nn") == ["nnnnn ", "nn"]
  expect wrapped("") == [""]
}

test "a word that's longer than a line is cut" {
  expect wrapped("n nnnnnnnnnnnn") == ["n ", "nnnnn", "nnnnn", "nn"]
}

test "wide characters break anywhere" { expect wrapped("n ごめんね") == ["n ご", "めん", "ね"] }

test "Chinese, Japanese and emoji may end a line, and so may a broad syllable of Thai or Khmer" {
  glyph = each(
    "我",
    "ご",
    "メ",
    "ー",
    "ㄅ",
    "。",
    "！",
    "Ｋ",
    "７",
    "\u{3000}",
    "😢",
    "❤️",
    "ℹ️",
    "7️⃣",
    "🇫🇷",
    "👩🏽‍🚀",
    "ทำ",
    "កា",
  )
  expect wrapped("n{glyph}nnnn") == ["n{glyph}", "nnnn"]
}

// Blocks of Unicode whose scripts are written with spaces.
table Block | first: Int | size: Int {
  latin     | 0xc0       | 0x190
  cyrillic  | 0x400      | 0x100
  hebrew    | 0x590      | 0x70
  arabic    | 0x600      | 0x100
  hindi     | 0x900      | 0x80
  bengali   | 0x980      | 0x80
  gurmukhi  | 0xa00      | 0x80
  gujarati  | 0xa80      | 0x80
  odia      | 0xb00      | 0x80
  tamil     | 0xb80      | 0x80
  telugu    | 0xc00      | 0x80
  kannada   | 0xc80      | 0x80
  malayalam | 0xd00      | 0x80
  sinhala   | 0xd80      | 0x80
  ethiopic  | 0x1200     | 0x160
  korean    | 0xac00     | 0x2ba4
  jamo      | 0x1100     | 0x100
  lone_jamo | 0x3131     | 0x33
}

// A letter, and then any of the block's letters, signs and marks.
fn Block.word(self, picks: [u16]) -> Text {
  chars = List
    .filled_by(@size, at => Char.of(u32(@first + at)) else panic("not a character"))
    .filter(char => unicode.is_printable(char))
  letters = chars.filter(char => unicode.is_letter(char))
  var word = "{letters[picks.size % letters.size]}"
  for pick in picks { word.push_char(chars[pick % chars.size]) }
  word
}

test "in a script with spaces, a word is only split if it's too long for a line of its own" (
  picks: List<List<u16>>,
  room: u16,
) {
  (block, gap) = (each(Block.all), each(" ", "\u{2009}"))
  words = picks.first_items(12).map(word => glyphs_of(block.word(word)))
  limit = widest + room % 16_000
  starts = wrap(measure(words.join([gap])), limit).map(line => Int(line.start))
  var first = 0
  for word in words {
    is_split = starts.any(start => first < start < first + word.size)
    expect is_split == (total_width(measure(word)) > limit)
    first += word.size + 1
  }
}

test "widths follow the letters" {
  expect ascii_widths.size == 95
  expect ["i", "W", "~", "é", "e\u{301}"].map(width_of) == [222, 944, 584, 556, 556]
  expect (latin_widths.size, greek_widths.size, cyrillic_widths.size) == (224, 73, 96)
  expect ["\u{a0}", "Æ", "ί", "ω", "г", "Ю"].map(width_of) == [278, 1000, 222, 781, 365, 1010]
  expect ["ご", "한", "😢", "❤️", "👩🏽‍🚀"].map(width_of) == [1000, 1000, 1250, 1250, 1250]
}

test "any text wraps, with no empty lines" (text: Text) {
  lines = wrapped(text)
  expect lines.join("") == text and (text.is_empty() or not lines.has(""))
}

test "a word runs against its text by its own letters, and a number by what it follows" {
  (direction, before, word, is_against): (Direction, Str, Str, Bool) = each(
    (:left_to_right, "She said שלום ", "worry", false),
    (:left_to_right, "She said ", "חלום", true),
    (:left_to_right, "She said שלום to ", "2025", false),
    (:left_to_right, "", "2025", false),
    (:left_to_right, "She said שלום, ", "2nite", true),
    (:left_to_right, "She said שלום ", "b4", false),
    (:right_to_left, "שלום I am ", "מצטבר", false),
    (:right_to_left, "שלום ", "worry", true),
    (:right_to_left, "שלום 1,", "000", true),
  )
  expect runs_against(direction, glyphs_of(before), glyphs_of(word)) == is_against
}
