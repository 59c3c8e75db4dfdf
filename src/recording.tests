import ./field { glyphs_of }

fn recording_of(text: Str) -> Recording { Recording(Field { before: glyphs_of(text) }) }

fn Recording.actions(self) -> List<Action> { @strokes.map(stroke => stroke.action) }

test "a repair backspaces only as far as the mistake" {
  var recording = recording_of("sorty")
  recording.repair(glyphs_of("sorry"))
  expect recording.actions() == [:backspace, :backspace, :key("r"), :key("y")]
  expect recording.field.text() == "sorry"
}

test "the cursor slows as it arrives, and a long way takes no more than six steps" {
  var near = recording_of("sorry"), far = recording_of("a".repeat(1000))
  near.glide_to(0)
  far.glide_to(0)
  expect near.actions() == [:cursor(2), :cursor(1), :cursor(0)]
  expect far.strokes.size == 6 and far.field.before.is_empty()
}

test "a cursor that's already there doesn't move" {
  var recording = recording_of("sorry")
  recording.glide_to(5)
  expect recording.strokes.is_empty()
}
