fn Cap.overlaps(self, other: Cap) -> Bool {
  @x < other.x + other.width
    and other.x < @x + @width
    and @y < other.y + other.height
    and other.y < @y + @height
}

test "keys stay on the screen, and off each other" {
  layout = Layout.parse(
    each("qwerty", "azerty", "dvorak", "a b", "1234567890 йцукенгшщзх фывапролджэ ячсмитьбю")
  )
  caps = layout.keys.map(key => letter_key(layout, key))
    + [shift_key(layout), backspace_key(layout), symbols_key, space_key, return_key]
  for at, cap in caps {
    expect cap.x >= 0 and cap.width > 0 and cap.x + cap.width <= 390
    expect not caps[..at].any(other => cap.overlaps(other))
  }
}

test "every character comes from a likely key" {
  layout = Layout.parse("qwerty")
  expect home_of(layout, each("E", "é", "É")) == home_of(layout, "e")
  expect home_of(layout, "e") != home_of(layout, "r")
  expect ["?", "😢", "."].map(glyph => home_of(layout, glyph)) == [symbols_key, emoji_key, stop_key]
}
