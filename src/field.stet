// The phone's text field, and what each action does to it.
import unicode

// One character as a person sees it, so that a backspace removes a whole accented letter or emoji.
pub type Glyph = Text

pub fn glyphs_of(text: Str) -> List<Glyph> {
  var glyphs = List<Glyph>()
  for glyph in unicode.graphemes(text) { glyphs.push(glyph) }
  glyphs
}

// Whether a glyph can be part of a word. Chinese and Japanese have no spaces, so each of their
// characters is taken to be a word by itself.
//
// This finds the words that are revised and autocorrected, where typeset.is_written_with_spaces
// finds those that a line keeps whole. They differ on scripts such as Thai, which have no spaces
// between words but are spelled in letters. One letter is no word to retype or swap, so here the
// whole phrase counts as one.
pub fn is_wordlike(glyph: Str) -> Bool {
  (char, _) = glyph.bytes.decode_char(0) else return false
  is_spelled = unicode.char_width(char) < 2 or unicode.script(char) is :hangul
  is_spelled and (unicode.is_letter(char) or char is '0'..='9' or is_apostrophe(glyph))
}

// At either end of a word, this is taken to be a quotation mark.
pub fn is_apostrophe(glyph: Str) -> Bool { glyph is "'" | "’" }

pub type Action =
  | key(Glyph)
  | backspace
  | cursor(position: Size)
  | autocorrect(replaced: Size, word: List<Glyph>)  // replaces the glyphs just before the cursor
  | draft                                           // the typist has finished a draft
  | send
  | receive(List<Glyph>)
  | end
  | start  // the typist is about to make a cued keystroke

// The text on each side of the cursor.
pub data Field { before: List<Glyph> = [], after: List<Glyph> = [] }

pub fn Field.glyphs(self) -> List<Glyph> { @before + @after }

pub fn Field.text(self) -> Text { @glyphs().join("") }

// The part of a word that comes just before the cursor.
pub fn Field.word_so_far(self) -> [Glyph] {
  quoted = @before[(@before.find_last_where(glyph => not is_wordlike(glyph)) else -1) + 1..]
  quoted[(quoted.find_where(glyph => not is_apostrophe(glyph)) else quoted.size)..]
}

pub fn Field.apply(edit self, action: Action) {
  claim is_possible(old @before, old @after, action)  // Any other action panics.
  claim @before == before_cursor(old @before, old @after, action)
  claim @after == after_cursor(old @before, old @after, action)

  match action {
    :key(glyph) => @before.push(glyph)
    :backspace => @before.truncate(@before.size - 1)
    :cursor(position) => {
      @before.append(@after.take())
      @after = @before.split_off(position)
    }
    :autocorrect(replaced, word) => {
      @before.truncate(@before.size - replaced)
      @before.extend(word)
    }
    :send => self = Field {}
    :draft | :receive(_) | :end | :start => {}
  }
}

// Whether README.md gives the action a meaning in this field.
pub spec fn is_possible(before: [Glyph], after: [Glyph], action: Action) -> Bool {
  match action {
    :backspace => before.size > 0
    :cursor(position) => position <= before.size + after.size
    :autocorrect(replaced, _) => replaced <= before.size
    :key(_) | :draft | :send | :receive(_) | :end | :start => true
  }
}

// These two say what an action means, for the claims about replaying.
pub spec fn before_cursor(before: [Glyph], after: [Glyph], action: Action) -> [Glyph] {
  require is_possible(before, after, action)

  match action {
    :key(glyph) => before + [glyph]
    :backspace => before[..before.size - 1]
    :cursor(position) => (before + after)[..position]
    :autocorrect(replaced, word) => before[..before.size - replaced] + word
    :send => []
    :draft | :receive(_) | :end | :start => before
  }
}

pub spec fn after_cursor(before: [Glyph], after: [Glyph], action: Action) -> [Glyph] {
  require is_possible(before, after, action)

  match action {
    :cursor(position) => (before + after)[position..]
    :send => []
    else => after
  }
}
