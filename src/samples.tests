// Generated scenes, for the tests of several modules.
import ./mood { Mood }
import ./performance { TooLate }
import ./pipeline

pub table Piece | text: Str {
  i             | "I"
  sorry         | " sorry"
  capital       | " Late"
  longer        | " it was never my fault"
  gap           | "   "
  broad         | "WWWWWWWWWWWW"
  ending        | "ed"
  marks         | "\",=<"
  accent        | " cafe\u{301}"
  emoji         | "👩🏽‍🚀"
  wide          | "ごめん"
}

pub fn phrase(pieces: [Piece]) -> Text {
  pieces.first_items(12).map(piece => "{piece.text}").join("").trim()
}

pub table Fps | text: Str | thousandths: Int {
  film        | "24"      | 24_000
  slowest     | "1"       | 1_000
  video       | "59.94"   | 59_940
  fastest     | "1000"    | 1_000_000
}

pub table Keys | setting: Str                   | rows: Str {
  qwerty       | "qwerty"                       | "qwertyuiop asdfghjkl zxcvbnm"
  qwertz       | "qwertz"                       | "qwertzuiop asdfghjkl yxcvbnm"
  azerty       | "azerty"                       | "azertyuiop qsdfghjklm wxcvbn'"
  dvorak       | "dvorak"                       | "',.pyfgcrl aoeuidhtns qjkxbmwvz"
  greek        | ";ςερτυθιοπ ασδφγηξκλ ζχψωβνμ" | ";ςερτυθιοπ ασδφγηξκλ ζχψωβνμ"
  ragged       | "SORYLATEIWNV f mud cb"        | "sorylateiwnv f mud cb"
}

// Several of these are close to the pieces' words, and to each other.
pub const words: List<Text> = [
  "worry", "Worry", "lorry", "latte", "later", "nerve", "faulty", "gas", "cake",
]

pub type Line =
  | draft(List<Piece>)
  | directed(List<Piece>, Directions)
  | mood(Mood)
  | send(spare: u8)
  | receive(spare: u8)

// A draft's start and its cue are each given as the time to spare before them.
pub data Directions { start: u8? = none, cue: u8? = none, hold: u8 = 0 }

// What the scene asks of one draft, in frames.
pub data Timing { start: Int? = none, cue: Int? = none, hold: Int }

pub data Sample { lines: List<Line>, layout: Keys, fps: Fps, seed: Int }

// A scene that the command accepts. `story` has its drafts and cues, with the text of each send.
// `frame` is the last cue's, and `draft` is what that leaves in the field.
pub data Staged {
  script: Text,
  story: List<Text> = [],
  timings: List<Timing> = [],  // one for each draft
  frame: Int = -1,
  draft: Text = "",
}

// Each cue is put on the earliest frame that the command allows, or somewhat later.
pub fn Sample.stage(self) -> Staged {
  var staged = Staged {
    script: "layout: {@layout.setting}\nfps: {@fps.text}\nwords: {words.join(", ")}\n",
  }

  for line in @lines.first_items(16) + [Line.receive(255)] {
    match line {
      :mood(mood) => staged.script += "mood: {mood.name}\n"
      :draft(pieces) => @add_draft(edit staged, phrase(pieces), Directions {})
      :directed(pieces, directions) => @add_draft(edit staged, phrase(pieces), directions)
      :send(spare) => if not staged.draft.is_empty() {
        staged.frame = @workable_frame(staged, "send", "", spare)
        staged.script += "send {staged.frame}\n"
        staged.story.push("send {staged.frame}: {staged.draft}")
        staged.draft = ""
      }
      :receive(spare) => {
        staged.frame = @workable_frame(staged, "receive", ": ?", spare)
        staged.add("receive {staged.frame}: ?")
      }
    }
  }

  staged
}

fn Sample.add_draft(self, edit staged: Staged, text: Str, directions: Directions) {
  var timing = Timing { hold: directions.hold }
  if directions.start is some(spare) and text != staged.draft {
    staged.frame = @workable_frame(staged, "start", "\ndraft 999999999: {text}", spare)
    staged.script += "start {staged.frame}\n"
    timing.start = staged.frame
  }

  if directions.cue is some(spare) {
    staged.frame = @workable_frame(staged, "draft", ": {text}", spare)
    staged.script += "draft {staged.frame}: {text}\n"
    timing.cue = staged.frame
  } else {
    staged.script += "draft: {text}\n"
  }

  if timing.hold > 0 { staged.script += "hold for {timing.hold}\n" }
  staged.draft = text
  staged.story.push("draft: {text}")
  staged.timings.push(timing)
}

fn Staged.add(edit self, line: Str) {
  @script += "{line}\n"
  @story.push(line)
}

fn Sample.workable_frame(self, staged: Staged, cue: Str, rest: Str, spare: Int) -> Int {
  soonest = staged.frame + 1
  earliest = refusal("{staged.script}{cue} {soonest}{rest}", @seed) else return soonest
  earliest + spare * spare * @fps.thousandths / 384_000
}

// The script with dots before its messages, each for the next of `lengths`. A 0 leaves them out.
pub fn with_dots(script: Str, lengths: [u8]) -> Text {
  var dotted = "", messages = 0
  for line in script.lines() {
    if line.starts_with("receive") {
      if lengths.get(messages) is some(length) and length > 0 { dotted += "dots for {length}\n" }
      messages += 1
    }

    dotted += "{line}\n"
  }

  dotted
}

// Splits a cue, a hold or the dots around its number.
pub fn split_number(line: Str) -> (Text, Int, Text)? {
  (head, rest) = line.cut(':')
  (name, digits) = head.cut_last(' ')
  ("{name}", try (try digits).to_int(), rest.map(text => ":{text}") else "")
}

pub fn is_cue(name: Str) -> Bool { name is not "hold for" | "dots for" }

// The frame that the command names if it refuses the scene.
pub fn refusal(script: Str, seed: Int) -> Int? {
  _ = pipeline.play(script, seed) catch TooLate(late) { return late.earliest }
  none
}
