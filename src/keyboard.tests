fn neighbors(layout: Str, glyph: Str) -> Text { Layout.parse(layout).neighbors(glyph).join("") }

test "a key's neighbors are the keys that touch it" {
  expect neighbors("qwerty", "s") == "weadz"
  expect neighbors("qwerty", "p") == "ol"
  expect neighbors("azerty", "s") == "zqdw"
  expect neighbors("Dvorak", "e") == ".oujk"
}

test "a slip keeps the shift key down" {
  expect neighbors("qwerty", "I") == "UOJK"
  expect neighbors("aß cd", "A") == "ßC"
}

test "a key with the same capital is no slip" {
  expect neighbors("ςε σδ", "σ") == "ςδ" and neighbors("ςε σδ", "Σ") == "Δ"
}

test "what isn't on the letter keys has no neighbors" {
  expect neighbors("qwerty", each(" ", "7", "é", "😢")) == ""
}

test "a layout can be given as its rows" {
  expect neighbors("йцукен фывапр", "Ц") == "ЙУЫ"
  expect Layout.parse(each("", "qwertty")) fails :unknown
  expect Layout.parse("abc dAe") fails :repeated("a")
}

test "every key of a named layout has a neighbor, and touching is mutual" {
  layout = Layout.parse(each(Named.all).name)
  for key in layout.keys {
    near = layout.neighbors(key.glyph)
    expect near.size > 0 and not near.has(key.glyph)
    expect near.all(other => layout.neighbors(other).has(key.glyph))
  }
}
