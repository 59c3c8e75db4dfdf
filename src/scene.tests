fn problem(text: Str) -> Text {
  _ = parse(text) catch e { return "{e.line}: {e.message}" }
  "no problem"
}

test "drafts are grouped with the cue that follows them" {
  scene = parse("receive 0: Well?\ndraft: No\nmood: sad\ndraft:\ndraft: Sorry: #1\nsend 90\nend 99")
  [received, sent, ended] = scene.passages else panic("expected three passages")
  expect received.cue == :receive(glyphs_of("Well?")) and received.drafts.is_empty()
  expect sent.drafts.map(draft => draft.glyphs.join("")) == ["No", "", "Sorry: #1"]
  expect sent.drafts.map(draft => draft.mood) == [:nervous, :sad, :sad]
  expect (sent.cue, sent.frame, sent.line) == (:send, 90, 6)
  expect ended.cue == :end
}

test "settings, comments and Windows text files" {
  scene = parse(
    "\u{feff}# A note\r\n\r\ncontact: Mum\r\nfps: 25\r\nlayout: azerty\r\n"
      + "words: duck, sorry\r\nwords: worry\r\nend 1\r\n"
  )
  expect scene.contact == "Mum" and scene.rate == Rate.parse("25")
  expect scene.layout.keys[0].glyph == "a"
  expect scene.words == ["duck", "sorry", "worry"]
}

test "any kind of space parts the words and rows, and is dropped from the ends of a text" {
  space = each(" ", "\u{a0}", "\u{202f}", "\u{3000}")
  scene = parse(
    "layout: ab{space}cd\nwords: worry,{space}latte\ndraft:{space}a{space}b{space}\nsend{space}9"
  )
  expect scene.words == ["worry", "latte"] and scene.layout.row_sizes == [2, 2]
  expect scene.passages[0].drafts[0].glyphs.join("") == "a{space}b"
  expect problem("draft: {space}\nsend 9").starts_with("2: there's nothing to send")
  expect problem("receive 9: {space}") == "1: the message is empty"
}

test "a draft can be sent after a message has interrupted it" {
  expect problem("draft: a\nreceive 50: b\nsend 90") == "no problem"
}

test "a cued draft ends its passage, and may end the scene" {
  scene = parse("draft: No\ndraft 50: Sorry: #1\nsend 90\ndraft 99: a\ndraft 120:")
  expect scene.passages.map(passage => (passage.cue, Int(passage.frame), passage.line))
    == [(:draft, 50, 2), (:send, 90, 3), (:draft, 99, 4), (:draft, 120, 5)]
  expect scene.passages[0].drafts.map(draft => draft.glyphs.join("")) == ["No", "Sorry: #1"]
}

test "a cued draft is checked like any cue" {
  expect problem("receive 9: a\ndraft 9: b") == "2: frame 9 isn't after frame 9, cued on line 1"
  expect problem("draft 9: b\nsend 8") == "2: frame 8 isn't after frame 9, cued on line 1"
  expect problem("draft {each("x", "-1", "1000000000")}: a").starts_with("1: a frame is")
  expect problem(each("draft", "draft 9", "draft 9 9: a")).starts_with("1: a draft is written")
  expect problem("draft: a\ndraft 50:\nsend 90").starts_with("3: there's nothing to send")
}

test "a hold belongs to the draft above it, cued or not" {
  scene = parse(
    "draft: a\nhold for 1\ndraft: b\ndraft 90: c\n# Wait.\n\nmood: sad\nfps: 25\nhold for 999999999"
  )
  expect scene.passages[0].drafts.map(draft => draft.hold) == [some(1), none, some(999_999_999)]
}

test "a hold that's out of place or out of range is refused" {
  expect problem("hold for 5\ndraft 90: a") == "1: a hold has to follow a draft"
  expect problem("{each("draft", "draft 50")}: a\n{each("send 90", "receive 90: b")}\nhold for 5")
    == "3: a hold has to follow a draft"
  expect problem("{each("draft", "draft 50")}: a\nhold for 5\nmood: sad\nhold for 5")
    == "4: the draft above is already held"
  expect problem("draft: a\nhold for 5").starts_with("1: this draft needs a cue")
}

test "a hold is a number of frames" {
  expect problem("draft: a\nhold for {each("0", "-1", "1.5", "2s", "1000000000", "9".repeat(30))}")
    == "2: a hold is a whole number of frames from 1 to 999999999"
  expect problem("draft: a\n{each("hold", "hold 5", "hold: 5", "hold for", "hold for 5: a")}")
    == "2: a hold is written as `hold for 48`"
}

test "a start ends the passage above it, in the mood of the draft below it" {
  scene =
    parse("draft: a\nstart 50\n# Later.\n\nmood: sad\nwords: b\ndraft:\nmood: calm\ndraft 90: c")
  [started, _] = scene.passages else panic("expected two passages")
  expect (started.cue, started.frame, started.line, started.mood) == (:start, 50, 2, :sad)
  expect started.drafts.map(draft => draft.mood) == [:nervous]
}

test "a start needs a draft that changes the field's text" {
  refusal = "3: a start has to be followed by a draft that changes the field's text"
  next = each("send 200", "receive 200: a", "end 200", "start 200", "draft: Hi", "draft 200:  Hi ")
  expect problem("draft: Hi\nreceive 100: Well?\nstart 150\n{next}") == refusal
  expect problem("draft: Hi\nreceive 100: Well?\nstart 150\n{next}\ndraft 300: Oh") == refusal
  expect problem("draft: Hi\nsend 100\nstart 150\n# No more.") == refusal
  expect problem("draft: Hi\nsend 100\nstart 150\ndraft 200:") == refusal
  expect problem("draft: Hi\nsend 100\nstart 150\ndraft 200: Hi") == "no problem"
  expect problem("draft: Hi\nstart 50\nhold for 5\ndraft 90: Oh")
    == "3: a hold can't come between the start on line 2 and its draft"
}

test "a start is checked like any cue" {
  expect problem("draft 9: a\nstart 9") == "2: frame 9 isn't after frame 9, cued on line 1"
  expect problem("start 9\ndraft 9: a") == "2: frame 9 isn't after frame 9, cued on line 1"
  expect problem(each("start", "start: 9", "start 9: a")).starts_with("1: a cue is written")
  expect problem("start 9\ndraft: a").starts_with("2: this draft needs a cue")
}

test "dots belong to the receive below them, and to no other" {
  scene = parse(
    "dots for 1\nreceive 5: a\nreceive 9: b\ndraft: c\nhold for 5\n"
      + "dots for 999999999\n# Wait.\n\nmood: sad\nwords: d\nfps: 25\nreceive 90: e"
  )
  expect scene.passages.map(passage => passage.dots)
    == [some(Dots { frames: 1, line: 1 }), none, some(Dots { frames: 999_999_999, line: 6 })]
}

test "dots that aren't followed by a receive are refused on their own line" {
  refusal = "2: the dots have to be followed by a receive"
  next =
    each("send 100", "end 100", "start 100", "draft: a", "draft 100: a", "hold for 5", "dots for 5")
  expect problem("draft: Hi\ndots for 24\n{next}\nreceive 200: Oh") == refusal
  expect problem("{each("draft: Hi", "receive 0: Hi", "")}\ndots for 24\n# No more.") == refusal
  expect problem("start 9\ndots for 24\n{each("draft: a\n", "")}receive 200: Oh")
    == "2: the dots can't come between the start on line 1 and its draft"
}

test "the dots last a number of frames" {
  frames = each("0", "-1", "1.5", "2s", "1000000000", "9".repeat(30))
  expect problem("receive 0: Hello\ndots for {frames}\nreceive 100: Well?")
    == "2: the dots last a whole number of frames from 1 to 999999999"
  expect problem("{each("dots", "dots 5", "dots: 5", "dots for", "dots for 5: a")}\nreceive 9: a")
    == "1: the dots are written as `dots for 48`"
}

test "no line takes a timecode for a number of frames" (hours: u8, rest: [u8; 3], has_text: Bool) {
  set_time_limit(120s)
  [minutes, seconds, frames] =
    rest.map(part => Int(part).zero_pad(2)) else panic("expected three parts")
  tail = each("", ":{seconds}", ":{seconds}:{frames}", ":{seconds};{frames}", ":{seconds}.{frames}")
  word = each("receive", "draft", "send", "start", "end", "hold for", "dots for")
  line = "{word} {Int(hours).zero_pad(2)}:{minutes}{tail}{if has_text { ": Well?" } else { "" }}"
  expect problem("draft: a\n{line}\nreceive 999: b").starts_with("2: ")
}

test "a cue's text is read as it's written, unless a digit comes directly after the colon" (
  frame: Frame,
  digits: u8,
) {
  set_time_limit(120s)
  head = "{each("receive", "draft")} {frame}{each("", " ")}:"
  text = each("{digits}", "{digits}:30 tonight?", "at {digits}:30", ":{digits}", "٣ أيام")
  gap = each("", " ", "\u{a0}")
  line = "{head}{gap}{text}"
  if gap.is_empty() and "0123456789".has(text[0]) {
    expect problem(line).starts_with("1: a cue is a frame number")
    return
  }

  [passage] = parse(line).passages else panic("expected one passage")
  expect passage.frame == frame
  expect passage.cue == :receive(glyphs_of(text)) or passage.drafts[0].glyphs == glyphs_of(text)
}

test "a timecode is named as the mistake, though its hours come before the cue above" {
  expect problem("receive 240: a\n{each("receive", "draft")} 00:00:20:00: b")
    .starts_with("2: a cue is a frame number")
}

test "a mistake in the scene is reported with its line" {
  expect problem("") == "1: the scene has no drafts or cues"
  expect problem("draft: a\n# b").starts_with("1: this draft needs a cue")
  expect problem("draft: a\nsend 9\nsend 20").starts_with("3: there's nothing to send")
  expect problem("draft: a\ndraft:\nsend 20").starts_with("3: there's nothing to send")
  expect problem("receive 9: a\nend 9") == "2: frame 9 isn't after frame 9, cued on line 1"
  expect problem("end 9\ndraft: a") == "2: nothing can follow the end"
  expect problem("receive 9:") == "1: the message is empty"
  expect problem("end " + each("-1", "1.5", "1000000000", "9".repeat(30)))
    .starts_with("1: a frame is")
  expect problem(each("send", "send: 9", "receive 9", "end 9: a"))
    .starts_with("1: a cue is written")
  expect problem("I'm sorry").starts_with("1: expected a draft")
  expect problem("draft: a\tb").starts_with("1: a tab or another")
  expect problem("mood: happy") == "1: the moods are calm, nervous, sad, angry, tipsy"
  expect problem("fps: 0").starts_with("1: fps is a number")
  expect problem("fps: 24\nfps: 25") == "2: fps is already set"
  expect problem("layout: colemak").starts_with("1: a layout is qwerty, qwertz")
  expect problem("layout: ab ca") == "1: the layout has a twice"
  expect problem("darft: a").starts_with("1: the settings are")
}

test "any text is read or refused" (lines: List<Text>) { _ = problem(lines.join("\n")) }
