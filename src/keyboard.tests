fn neighbors(layout: Str, glyph: Str) -> Text { Layout.parse(layout).neighbors(glyph).join("") }

test "a key's neighbors are the keys that touch it" {
  expect neighbors("qwerty", "s") == "weadz"
  expect neighbors("qwerty", "p") == "ol"
  expect neighbors("azerty", "s") == "zqdw"
  expect neighbors("Dvorak", "e") == ".oujk"
}

test "a slip keeps the shift key down" {
  expect neighbors("qwerty", "I") == "UOJK"
  expect neighbors("aß cd", "A") == "ßC"
}

test "a key with the same capital is no slip" {
  expect neighbors("ςε σδ", "σ") == "ςδ" and neighbors("ςε σδ", "Σ") == "Δ"
}

test "what isn't on the letter keys has no neighbors" {
  expect neighbors("qwerty", each(" ", "7", "é", "😢")) == ""
}

test "a layout can be given as its rows" {
  expect neighbors("йцукен фывапр", "Ц") == "ЙУЫ"
  expect Layout.parse(each("", "qwertty")) fails :unknown
  expect Layout.parse("abc dAe") fails :repeated("a")
}

test "a vowel sign is a key of its own, and no slip lands on it" {
  thai = "ๆไำพะัีรนยบล ฟหกดเ้่าสวง ผปแอิืทมใฝ"
  expect Layout.parse(thai).row_sizes == [12, 11, 10]
  expect neighbors(thai, "ด") == "พะกเแอ"
  expect neighbors("ब\u{93e}\u{940} हप\u{93f}", each("ब", "प")) == "ह"
}

test "an accented letter or an emoji is one key" {
  expect Layout.parse("a\u{30a}e\u{323}\u{301} ❤️👍🏽🇫🇷").row_sizes == [2, 3]
}

test "on a Turkish layout, I is the capital of ı, and İ of i" {
  turkish = "qwertyuıopğü asdfghjklşi zxcvbnmöç"
  expect neighbors(turkish, "I") == "UOJK"
  expect neighbors(turkish, each("İ", "I\u{307}")) == "ĞÜŞ"
  expect neighbors(turkish, "Ş") == "PĞLİÇ"
}

test "every key of a named layout has a neighbor, and touching is mutual" {
  layout = Layout.parse(each(Named.all).name)
  for key in layout.keys {
    near = layout.neighbors(key.glyph)
    expect near.size > 0 and not near.has(key.glyph)
    expect near.all(other => layout.neighbors(other).has(key.glyph))
  }
}
