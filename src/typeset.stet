// Measures and wraps text. Widths are in thousandths of the font's size.
import unicode
import ./field { Glyph }

// Helvetica's widths, which Arial and Liberation Sans share, from the space to the tilde.
const ascii_widths: List<Width> = [
  278, 278, 355, 556, 556, 889, 667, 191, 333, 333, 389, 584, 278, 333, 278, 278, 556, 556, 556,
  556, 556, 556, 556, 556, 556, 556, 278, 278, 584, 584, 584, 556, 1015, 667, 667, 722, 722, 667,
  611, 778, 722, 278, 500, 667, 556, 833, 722, 778, 667, 778, 722, 667, 611, 722, 667, 944, 667,
  667, 611, 278, 278, 278, 469, 556, 333, 556, 556, 500, 556, 556, 278, 556, 556, 222, 222, 500,
  222, 833, 556, 556, 556, 556, 333, 500, 278, 556, 500, 722, 500, 500, 500, 334, 260, 334, 584,
]

// Arial's and Liberation Sans's widths, from the no-break space to ſ, from Ά to ώ, and from Ѐ to џ.
const latin_widths: List<Width> = [
  278, 333, 556, 556, 556, 556, 260, 556, 333, 737, 370, 556, 584, 333, 737, 552, 400, 549, 333,
  333, 333, 576, 537, 278, 333, 333, 365, 556, 834, 834, 834, 611, 667, 667, 667, 667, 667, 667,
  1000, 722, 667, 667, 667, 667, 278, 278, 278, 278, 722, 722, 778, 778, 778, 778, 778, 584, 778,
  722, 722, 722, 722, 667, 667, 611, 556, 556, 556, 556, 556, 556, 889, 500, 556, 556, 556, 556,
  278, 278, 278, 278, 556, 556, 556, 556, 556, 556, 556, 549, 611, 556, 556, 556, 556, 500, 556,
  500, 667, 556, 667, 556, 667, 556, 722, 500, 722, 500, 722, 500, 722, 500, 722, 615, 722, 556,
  667, 556, 667, 556, 667, 556, 667, 556, 667, 556, 778, 556, 778, 556, 778, 556, 778, 556, 722,
  556, 722, 556, 278, 278, 278, 278, 278, 278, 278, 222, 278, 278, 735, 444, 500, 222, 667, 500,
  500, 556, 222, 556, 222, 556, 292, 556, 334, 556, 222, 722, 556, 722, 556, 722, 556, 604, 723,
  556, 778, 556, 778, 556, 778, 556, 1000, 944, 722, 333, 722, 333, 722, 333, 667, 500, 667, 500,
  667, 500, 667, 500, 611, 278, 611, 375, 611, 278, 722, 556, 722, 556, 722, 556, 722, 556, 722,
  556, 722, 556, 944, 722, 667, 500, 667, 611, 500, 611, 500, 611, 500, 222,
]

const greek_widths: List<Width> = [
  667, 278, 784, 838, 384, 720, 774, 720, 855, 752, 222, 667, 667, 551, 668, 667, 611, 722, 778,
  278, 667, 668, 833, 722, 650, 778, 722, 667, 720, 618, 611, 667, 798, 667, 835, 748, 278, 667,
  578, 446, 556, 222, 547, 578, 575, 500, 557, 446, 441, 556, 556, 222, 500, 500, 576, 500, 448,
  556, 690, 569, 482, 617, 395, 547, 648, 525, 713, 781, 222, 547, 556, 547, 781,
]

const cyrillic_widths: List<Width> = [
  667, 667, 865, 542, 719, 667, 278, 278, 500, 1057, 1010, 854, 583, 722, 635, 719, 667, 656, 667,
  542, 677, 667, 923, 604, 719, 719, 583, 656, 833, 722, 778, 719, 667, 722, 611, 635, 760, 667,
  740, 667, 917, 938, 792, 885, 656, 719, 1010, 722, 556, 573, 531, 365, 583, 556, 669, 458, 559,
  559, 438, 583, 688, 552, 556, 542, 556, 500, 458, 500, 823, 500, 573, 521, 802, 823, 625, 719,
  521, 510, 750, 542, 556, 556, 556, 365, 510, 500, 222, 278, 222, 906, 812, 556, 438, 559, 500,
  552,
]

const widest = 1250
pub const space = 278

pub type Width = Int where 0 <= it <= widest

fn listed_width(char: Char) -> Width? {
  match char {
    ' '..='~' => ascii_widths[Int(char) - ' ']
    '\u{ad}' => 0  // a soft hyphen
    '\u{a0}'..='\u{17f}' => latin_widths[Int(char) - 0xa0]
    '\u{386}'..='\u{3ce}' => greek_widths[Int(char) - 0x386]
    '\u{400}'..='\u{45f}' => cyrillic_widths[Int(char) - 0x400]
    'Ґ' => 489
    'ґ' => 411
    '‘' | '’' | '‚' => 222
    '“' | '”' | '„' | '‹' | '›' => 333
    '•' => 350
    '–' | '€' => 556
    '…' | '—' => 1000
    else => none
  }
}

// Outside the tables this is an estimate. The picture stretches each line to the width that's found
// here, so a poor estimate puts the caret in the wrong place in the middle of a line.
fn width_of(glyph: Str) -> Width {
  if glyph.size == 1 and glyph[0] is ' '..='~' { return ascii_widths[glyph[0] - ' '] }
  (letter, _) = unicode.nfc(glyph).bytes.decode_char(0) else return 0
  (base, _) = unicode.nfd(glyph).bytes.decode_char(0) else return 0
  if unicode.display_width(glyph) > 1 {
    return if is_east_asian(base) { 1000 } else { widest }
  }

  // An accent can widen its letter, as in í, so the bare letter is only a second choice.
  if (listed_width(letter) else listed_width(base)) is some(width) { return width }
  if unicode.display_width(glyph) == 0 { return 0 }
  match base {
    '\u{5d5}' | '\u{5d9}' | '\u{5df}' => 260  // Hebrew's thin letters: vav, yod and final nun
    '\u{5d2}' | '\u{5d6}' | '\u{5e0}' => 380  // and its narrow ones: gimel, zayin and nun
    else => if unicode.is_upper(base) { 720 } else { 570 }
  }
}

fn is_east_asian(char: Char) -> Bool {
  unicode.is_letter(char) or char is '\u{3000}'..='\u{303f}' | '\u{ff00}'..='\u{ffef}'
}

// `left_side` is what SVG calls the left of a line.
pub table Direction | svg_name: Str | left_side: Str {
  left_to_right     | "ltr"         | "start"
  right_to_left     | "rtl"         | "end"
}

// As on a phone, a text's first letter decides for all of its lines.
pub fn direction_of(glyphs: [Glyph]) -> Direction {
  for glyph in glyphs {
    if glyph.chars.first_where(char => unicode.is_letter(char)) is some(letter) {
      return if is_right_to_left(letter) { :right_to_left } else { :left_to_right }
    }
  }

  :left_to_right
}

// Whether any of `word` is in a stretch that runs against `direction`, and so isn't drawn in the
// order of typing. `before` is its line up to there. A number runs to the right, but belongs to any
// leftward stretch that it follows.
pub fn runs_against(direction: Direction, before: [Glyph], word: [Glyph]) -> Bool {
  is_leftward = direction is :right_to_left
  var follows_leftward = false
  for at, glyph in before + word {
    (char, _) = glyph.bytes.decode_char(0) else panic("a glyph isn't empty")
    if unicode.is_digit(char) {
      if at >= before.size and (is_leftward or follows_leftward) { return true }
    } else if unicode.is_letter(char) or is_right_to_left(char) {
      follows_leftward = is_right_to_left(char)
      if at >= before.size and follows_leftward != is_leftward { return true }
    }
  }

  false
}

// These are the blocks that Unicode keeps for Hebrew, Arabic and other such scripts.
fn is_right_to_left(char: Char) -> Bool {
  char is '\u{590}'..='\u{8ff}' | '\u{fb1d}'..='\u{fdff}' | '\u{fe70}'..='\u{feff}'
    or char is '\u{10800}'..='\u{10fff}' | '\u{1e800}'..='\u{1efff}'
}

// The left of something `width` wide that's `offset` from the start of a line with so much `room`.
pub fn Direction.left_of(self, offset: Int, width: Int, room: Int) -> Int {
  match self {
    :left_to_right => offset
    :right_to_left => room - offset - width
  }
}

// All that wrapping needs to know about a glyph.
pub data Metric { width: Width, is_space: Bool, may_end_line: Bool }

pub fn measure(glyphs: [Glyph]) -> List<Metric> {
  glyphs.map(glyph => Metric {
    width: width_of(glyph),
    is_space: glyph == " ",
    may_end_line: may_end_line(glyph),
  })
}

// A line may end after a space, or after a wide glyph such as a Chinese character or an emoji. A
// syllable of Hindi or Korean is wide too, but belongs to its word.
fn may_end_line(glyph: Str) -> Bool {
  if glyph.size == 1 { return glyph == " " }
  if glyph.chars.any(is_breaking_space) { return true }
  unicode.display_width(glyph) > 1 and not glyph.chars.any(is_written_with_spaces)
}

fn is_breaking_space(char: Char) -> Bool {
  char.is_space() and char is not '\u{a0}' | '\u{2007}' | '\u{202f}'
}

// This is only for breaking lines, and differs from field.is_wordlike on purpose. That takes a
// whole Thai phrase for one word, as it can't tell where the words end. But a phrase may be most of
// a line or more, so here it's allowed to break.
fn is_written_with_spaces(char: Char) -> Bool {
  match unicode.script(char) {
    :common | :inherited | :unknown => false  // emoji, marks and punctuation
    :han | :hiragana | :katakana | :bopomofo | :yi | :tangut | :nushu | :khitan_small_script =>
      false
    :thai | :lao | :khmer | :myanmar | :tibetan | :javanese | :balinese | :batak | :buginese =>
      false
    :tai_le | :new_tai_lue | :tai_tham | :tai_viet | :ahom => false
    :latin => unicode.char_width(char) < 2  // Chinese and Japanese have full-width forms of A to Z.
    else => true
  }
}

pub fn total_width(glyphs: [Metric]) -> Int { glyphs.sum(glyph => Int(glyph.width)) }

// The glyphs from `start` up to `end`.
pub data Line { start: Size, end: Size }

// There's always a line, even for no text.
pub fn wrap(glyphs: [Metric], limit: Int) -> List<Line> {
  require limit >= widest

  claim terminates

  // No glyph is lost or repeated.
  claim result.size > 0 and result[0].start == 0 and result[result.size - 1].end == glyphs.size
  claim every at in 1..result.size { result[at].start == result[at - 1].end }

  // No line is too wide, though a space may hang into the margin.
  claim every line in result {
    line.start <= line.end <= glyphs.size
      and total_width(glyphs[line.start..line.end]) <= limit + space
  }

  // A word is only split if it has a line to itself, and is still too long.
  claim every line in result {
    line.end == glyphs.size or is_fair_break(glyphs, line, limit)
  }

  var lines = List<Line>(), start = 0
  loop {
    decreases glyphs.size - start

    end = end_of_line(glyphs, start, limit)
    lines.push(Line { start, end })
    if end == glyphs.size { return lines }
    start = end
  }
}

// The line ends where one may, or else it has no such place, and no room for the next glyph.
spec fn is_fair_break(glyphs: [Metric], line: Line, limit: Int) -> Bool {
  line.start < line.end < glyphs.size
    and (glyphs[line.end - 1].may_end_line
      or (total_width(glyphs[line.start..line.end + 1]) > limit
        and every at in line.start..line.end { not glyphs[at].may_end_line }))
}

// Breaks after the last glyph that may end the line if there is one, and otherwise inside the word.
fn end_of_line(glyphs: [Metric], start: Size, limit: Int) -> Size {
  require start <= glyphs.size, limit >= widest
  claim start <= result <= glyphs.size and total_width(glyphs[start..result]) <= limit + space
  claim result > start or start == glyphs.size
  claim result == glyphs.size or is_fair_break(glyphs, Line { start, end: result }, limit)

  var width = 0, last_break = start
  for at in start..glyphs.size {
    invariant width == total_width(glyphs[start..at]) and width <= limit + space
    invariant if last_break > start {
      glyphs[last_break - 1].may_end_line
    } else {
      every earlier in start..at { not glyphs[earlier].may_end_line }
    }

    glyph = glyphs[at]
    width += glyph.width
    margin = if glyph.is_space { space } else { 0 }
    if width > limit + margin {
      return if last_break > start { last_break } else { at }
    }

    if glyph.may_end_line { last_break = at + 1 }
  }

  glyphs.size
}

// A line's text and width, without the spaces at its end.
pub fn ink(glyphs: [Glyph], metrics: [Metric], line: Line) -> (Text, Int) {
  require line.start <= line.end <= metrics.size
  claim 0 <= result.1 <= total_width(metrics[line.start..line.end])

  var end = line.end
  while end > line.start and metrics[end - 1].is_space { end -= 1 }
  (glyphs[line.start..end].join(""), total_width(metrics[line.start..end]))
}
