fn text_after(typed: Str, actions: [Action]) -> Text {
  var field = Field { before: glyphs_of(typed) }
  for action in actions { field.apply(action) }
  "{field.before.join("")}|{field.after.join("")}"
}

test "keys and backspaces act at the cursor" {
  expect text_after("sory", [:cursor(3), :key("r")]) == "sorr|y"
  expect text_after("sorry", [:cursor(1), :backspace, :key("w"), :cursor(5)]) == "worry|"
}

test "a backspace removes a whole emoji or accented letter" {
  expect text_after("ok👩🏽‍🚀", [:backspace]) == "ok|"
  expect text_after("cafe\u{301}", [:backspace]) == "caf|"
}

test "autocorrect replaces the word before the cursor" {
  expect text_after("so late!", [:cursor(7), :autocorrect(4, glyphs_of("latte"))]) == "so latte|!"
}

test "only sending empties the field" {
  expect text_after("hi", [:cursor(1), :draft, :receive(["?"]), :end]) == "h|i"
  expect text_after("hi", [:cursor(1), :send]) == "|"
}
