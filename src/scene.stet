// The scene that the filmmaker writes, and its parser.
import unicode
import ./field { Action, Glyph, glyphs_of }
import ./frames { Frame, FrameCount, Rate }
import ./keyboard { Layout }
import ./mood { Mood }

// If the draft has a `hold`, nothing may happen for so many frames after it's finished.
pub data Draft { glyphs: List<Glyph>, mood: Mood, hold: FrameCount? = none }

pub type Cue =
  | send
  | receive(List<Glyph>)
  | end
  | draft  // the passage's last draft is finished
  | start  // the next passage's first keystroke is made

pub fn Cue.action(self) -> Action {
  // The claims about cues are stated by this function, so it needs its own.
  claim (result is :send) == (self is :send) and (result is :end) == (self is :end)
  claim if self is :receive(message) { result == :receive(message) }
  claim (result is :draft) == (self is :draft) and (result is :start) == (self is :start)

  match self {
    :send => :send
    :receive(message) => :receive(message)
    :end => :end
    :draft => :draft
    :start => :start
  }
}

// The other person is to be seen typing for so many frames before their message.
pub data Dots { frames: FrameCount, line: Int }

// Some drafts, and the cue that they lead up to. `mood` and `line` are the cue's, and a start's
// mood is that of the draft that it begins.
pub data Passage { drafts: List<Draft>, cue: Cue, frame: Frame, mood: Mood, line: Int, dots: Dots? }
  where dots is none or cue is :receive(_)

// When a passage's first stroke may come, which the cue above it decides.
pub type Opening =
  | free              // as soon as the typist is ready
  | held(FrameCount)  // not until a cued draft's hold is over
  | started           // on the start's own frame

pub fn Passage.next_opening(self) -> Opening {
  match @cue {
    :start => :started
    :draft => if @drafts[@drafts.size - 1].hold is some(frames) { :held(frames) } else { :free }
    :send | :receive(_) | :end => :free
  }
}

pub fn Opening.hold(self) -> Int {
  if self is :held(frames) { frames } else { 0 }
}

pub data Scene {
  contact: Text = "Messages",
  clock: Text = "23:41",
  rate: Rate = Rate.standard(),
  layout: Layout,
  words: List<Text> = [],
  passages: List<Passage> = [],
}

pub data ScriptError { line: Int, message: Text }

// A line whose place in the scene matters, as a setting's doesn't. A cued draft is two steps. The
// numbers are still as they were written, so a line that's out of place is refused for that first.
type Step = draft(text: Str) | cue(cue: Cue, frame: Str) | hold(frames: Str) | dots(frames: Str)

type Parser {
  scene: Scene,
  line: Int = 0,
  mood: Mood = :nervous,
  settings_seen: Set<Text> = Set(),
  drafts: List<Draft> = [],  // those since the last cue
  last_draft_line: Int = 0,
  dots: Dots? = none,  // those whose message hasn't come yet
  text: Text = "",     // what will be in the field
}

pub fn parse(text: Str) -> Scene {
  layout = Layout.parse("qwerty") catch _ { panic("qwerty is a named layout") }
  var parser = Parser { scene: Scene { layout } }
  for line in text.trim_prefix("\u{feff}").lines() {
    parser.line += 1
    parser.read_line(unicode.trim(line))
  }

  parser.finish()
}

fn Parser.error(self, message: Str) -> ScriptError { ScriptError { line: @line, message } }

fn Parser.read_line(edit self, line: Str) {
  if line.is_empty() or line.starts_with("#") { return }
  if @scene.passages.last()?.cue == :end { fail @error("nothing can follow the end") }

  (head, rest) = line.cut(':')
  value = rest.map(text => unicode.trim(text))
  if value?.char_list().any(is_unprintable) == true {
    fail @error("a tab or another control character can't be shown on the phone")
  }

  match (unicode.words(head), value) {
    (["draft" | "receive", _], _) if rest?.get(0)?.is_digit() == true => {
      fail @error(
        "a cue is a frame number, not a timecode. "
          + "A text which begins with a digit needs a space before it"
      )
    }
    (["draft"], some(text)) => @add(:draft(text))
    (["draft", frame], some(text)) => {
      @add(:draft(text))
      @add(:cue(:draft, frame))
    }
    (["send", frame], none) => @add(:cue(:send, frame))
    (["receive", frame], some(text)) => @add(:cue(:receive(glyphs_of(text)), frame))
    (["end", frame], none) => @add(:cue(:end, frame))
    (["start", frame], none) => @add(:cue(:start, frame))
    (["send" | "receive" | "end" | "start", ..], _) => {
      fail @error("a cue is written as `send 240`, `receive 240: text`, `start 240` or `end 240`")
    }
    (["draft", ..], _) => fail @error("a draft is written as `draft: text` or `draft 240: text`")
    (["hold", "for", frames], none) => @add(:hold(frames))
    (["hold", ..], _) => fail @error("a hold is written as `hold for 48`")
    (["dots", "for", frames], none) => @add(:dots(frames))
    (["dots", ..], _) => fail @error("the dots are written as `dots for 48`")
    (["mood"], some(name)) => @set_mood(name)
    (["words"], some(words)) => @add_words(words)
    ([name], some(text)) => @set(name, text)
    else => fail @error("expected a draft, a cue or a setting, such as `draft: I'm sorry`")
  }
}

// SVG can't hold the last two.
fn is_unprintable(char: Char) -> Bool {
  char.is_unsafe_to_print() or char is '\u{fffe}' | '\u{ffff}'
}

// The last cue, if it's a start whose draft hasn't come yet.
fn Parser.open_start(self) -> edit Passage? {
  edit passage = try @scene.passages.last()
  if passage.cue is :start and @drafts.is_empty() { passage } else { none }
}

// What may follow a `dots for` or a `start`. `next` is none at the end of the file.
fn Parser.check_order(self, next: Step?) {
  // The dots have to be followed by their message.
  if @dots is some(dots) and next is not some(:cue(:receive(_), _)) {
    fail ScriptError { line: dots.line, message: "the dots have to be followed by a receive" }
  }

  // A start has to be followed by a draft that changes the field.
  start = @open_start() else return
  match next {
    some(:draft(text)) if text != @text => {}
    some(:hold(_)) => {
      fail @error("a hold can't come between the start on line {start.line} and its draft")
    }
    some(:dots(_)) => {
      fail @error("the dots can't come between the start on line {start.line} and its draft")
    }
    some(:draft(_) | :cue(_, _)) | none => {
      message = "a start has to be followed by a draft that changes the field's text"
      fail ScriptError { line: start.line, message }
    }
  }
}

fn Parser.add(edit self, take step: Step) {
  @check_order(step)
  match take step {
    :draft(text) => @add_draft(text)
    :cue(cue, frame) => @add_cue(cue, frame)
    :hold(frames) => @add_hold(frames)
    :dots(frames) => @add_dots(frames)
  }
}

fn parse_frame_count(digits: Str) -> FrameCount? { FrameCount.of(try digits.parse_digits(10)) }

fn Parser.add_dots(edit self, digits: Str) {
  frames = parse_frame_count(digits)
    else fail @error("the dots last a whole number of frames from 1 to 999999999")
  @dots = Dots { frames, line: @line }
}

fn Parser.add_draft(edit self, text: Str) {
  mood = @mood
  if edit @open_start() is some(start) { start.mood = mood }
  @drafts.push(Draft { glyphs: glyphs_of(text), mood })
  @last_draft_line = @line
  @text = text
}

fn Parser.add_hold(edit self, digits: Str) {
  hold = parse_frame_count(digits)
    else fail @error("a hold is a whole number of frames from 1 to 999999999")

  edit draft = @latest_draft() else fail @error("a hold has to follow a draft")
  if draft.hold is not none { fail @error("the draft above is already held") }
  draft.hold = hold
}

// The last draft, unless a cue has come after it.
fn Parser.latest_draft(self) -> edit Draft? {
  if not @drafts.is_empty() { return @drafts.last() }
  edit passage = try @scene.passages.last()
  if passage.cue is :draft { passage.drafts.last() } else { none }
}

fn Parser.add_cue(edit self, take cue: Cue, digits: Str) {
  frame = digits.parse_digits(10).map(number => Frame.of(number)) else none
  some(cued) = frame else fail @error("a frame is a whole number from 0 to 999999999")
  if @scene.passages.last() is some(previous) and cued <= previous.frame {
    fail @error("frame {cued} isn't after frame {previous.frame}, cued on line {previous.line}")
  }

  if cue is :receive(message) and message.is_empty() { fail @error("the message is empty") }
  if cue is :send {
    if @text.is_empty() {
      fail @error("there's nothing to send: write a draft with some text first")
    }

    @text = ""
  }

  @scene.passages.push(Passage {
    drafts: @drafts.take(),
    cue,
    frame: cued,
    mood: @mood,
    line: @line,
    dots: @dots.take(),
  })
}

fn Parser.set_mood(edit self, name: Str) {
  @mood = Mood.from_name(name)
    else fail @error("the moods are {Mood.all.map(mood => "{mood.name}").join(", ")}")
}

fn Parser.add_words(edit self, words: Str) {
  for word in unicode.words(words.replace(",", " ")) { @scene.words.push(word) }
}

fn Parser.set(edit self, name: Str, value: Str) {
  match name {
    "contact" => @scene.contact = value
    "clock" => @scene.clock = value
    "fps" => {
      @scene.rate =
        Rate.parse(value) else fail @error("fps is a number from 1 to 1000, such as 24 or 29.97")
    }
    "layout" => {
      @scene.layout = Layout.parse(value) catch e { fail @error(layout_problem(e)) }
    }
    else => fail @error("the settings are contact, clock, fps, layout, mood and words")
  }

  if @settings_seen.has(name) { fail @error("{name} is already set") }
  @settings_seen.add(name)
}

fn layout_problem(error: keyboard.LayoutError) -> Text {
  match error {
    :repeated(glyph) => "the layout has {glyph} twice"
    :unknown => {
      names = keyboard.Named.all.map(named => "{named.name}").join(", ")
      "a layout is {names}, or rows of keys with spaces between them"
    }
  }
}

fn Parser.finish(take self) -> Scene {
  @check_order(none)
  if not @drafts.is_empty() {
    message = "this draft needs a cue after it, such as `send 240` or `end 240`"
    fail ScriptError { line: @last_draft_line, message }
  }

  if @scene.passages.is_empty() {
    fail ScriptError { line: max(@line, 1), message: "the scene has no drafts or cues" }
  }

  @scene
}
