// Works out what's on the phone's screen in each frame, by replaying the strokes.
import ./field { Action, Field, Glyph }
import ./frames { Rate }
import ./performance { Take }
import ./recording { Stroke }
import ./timeline
import ./typeset { Direction, Line, Metric, total_width }

// The room for text in the field, in typeset's units. With more lines than this, the field scrolls.
const field_width = 16_800
pub const max_rows = 5

// How far from the field's left anything is drawn. A space may hang into the margin.
pub const reach = field_width + typeset.space

const max_suggestion = 15  // glyphs, which is more than the strip above the keys can show

// Something that comes and goes. A `row` of the field is counted from the bottom, so that a line
// moves up as the field grows. `x` is from the left, and it and `width` are in typeset's units.
pub type Sprite =
  // The first so many messages, above a field of so many rows. If the dots are below them, `dots`
  // is the frame on which those appeared.
  | conversation(messages: Size, rows: Int, dots: Int?)
  | input(rows: Int, is_empty: Bool)
  | highlight(row: Int, x: Int, width: Int)  // behind a word that autocorrect has swapped
  | line(row: Int, x: Int, width: Int, text: Text, direction: Direction)
  | caret(row: Int, x: Int)
  | suggestion(word: Text, is_forced: Bool)
  | touch(Touch)

pub type Touch = key(Glyph) | backspace | slide

// The sprite is seen from the frame `from`, and is gone in the frame `until`.
pub data Span { sprite: Sprite, from: Int, until: Int? }

pub data Message { glyphs: List<Glyph>, is_sent: Bool, frame: Int, replaces_dots: Bool = false }

pub data Film { messages: List<Message> = [], spans: List<Span> = [] }

// Where a word is in the field: its glyphs are those from `start` up to `end`.
data Word { start: Size, end: Size }

type Phone {
  film: Film = Film {},
  field: Field = Field {},
  top_line: Int = 0,
  swapped: Word? = none,               // the word that autocorrect has put in
  showing: Map<Sprite, Size> = Map(),  // where each unfinished span is in the film
  last_touch: Size? = none,
  dots: Int? = none,  // the frame on which they appeared, until their message does
}

pub fn film(takes: [Take], rate: Rate) -> Film {
  var phone = Phone {}
  phone.show(0)
  for (frame, event) in timeline.events(takes) {
    match event {
      :dots => phone.dots = frame
      :stroke(stroke) => phone.apply(stroke, frame)
    }

    phone.show(frame)
    if event is :stroke(stroke) { phone.show_touch(stroke.action, frame, rate) }
  }

  phone.film
}

fn Phone.apply(edit self, stroke: Stroke, frame: Int) {
  if stroke.reason is not :autocorrect { @swapped = none }
  match stroke.action {
    :send => @film.messages.push(Message { glyphs: @field.glyphs(), is_sent: true, frame })
    :receive(glyphs) => {
      replaces_dots = @dots is not none
      @film.messages.push(Message { glyphs, is_sent: false, frame, replaces_dots })
      @dots = none
    }
    :autocorrect(replaced, word) => {
      start = @field.before.size - replaced
      @swapped = Word { start, end: start + word.size }
    }
    :key(_) | :backspace | :cursor(_) | :draft | :end | :start => {}
  }

  @field.apply(stroke.action)
}

// A sprite that was already there keeps its span, so the film only grows by what has changed.
fn Phone.show(edit self, frame: Int) {
  var next = Map<Sprite, Size>()
  for sprite in @sprites() {
    if @showing.swap_remove(sprite) is some(at) {
      next[sprite] = at
    } else {
      next[sprite] = @film.spans.size
      @film.spans.push(Span { sprite, from: frame, until: none })
    }
  }

  for _, at in @showing { @film.spans[at].until = frame }
  @showing = next
}

// A key stays down for a moment, or until the next one is touched.
fn Phone.show_touch(edit self, action: Action, frame: Int, rate: Rate) {
  (touch, ms): (Touch, Int) = match action {
    :key(glyph) => (:key(glyph), 100)
    :backspace => (:backspace, 100)
    :cursor(_) => (:slide, 300)
    :autocorrect(_, _) | :draft | :send | :receive(_) | :end | :start => return
  }

  if @last_touch is some(at) and @film.spans[at].until is some(until) and until > frame {
    @film.spans[at].until = frame
  }

  @last_touch = @film.spans.size
  @film.spans.push(Span { sprite: :touch(touch), from: frame, until: frame + rate.frames_in(ms) })
}

// If the sprite belongs in the field, it's on one of so many rows, and within reach.
spec fn is_in_field(sprite: Sprite, rows: Int) -> Bool {
  match sprite {
    :highlight(row, x, width) | :line(row, x, width, _, _) => {
      0 <= row < rows and 0 <= x <= x + width <= reach
    }
    :caret(row, x) => 0 <= row < rows and 0 <= x <= reach
    :conversation(_, height, _) | :input(height, _) => height == rows
    :suggestion(_, _) | :touch(_) => true
  }
}

// Scrolls the field as little as will keep the cursor in view, and lists what can then be seen.
fn Phone.sprites(edit self) -> List<Sprite> {
  claim result.get(1) is some(:input(rows, _))
    and 1 <= rows <= max_rows
    and every sprite in result { is_in_field(sprite, rows) }

  glyphs = @field.glyphs()
  metrics = typeset.measure(glyphs)
  lines = typeset.wrap(metrics, field_width)
  direction = typeset.direction_of(glyphs)
  cursor = @field.before.size
  cursor_line = lines.partition_point(line => line.start <= cursor) - 1
  rows = min(lines.size, max_rows)
  @top_line = @top_line.clamp(max(cursor_line + 1 - rows, 0), min(cursor_line, lines.size - rows))

  var sprites: List<Sprite> = [
    :conversation(@film.messages.size, rows, @dots),
    :input(rows, glyphs.is_empty()),
  ]
  for at in @top_line..@top_line + rows {
    invariant every sprite in sprites { is_in_field(sprite, rows) }

    (line, row) = (lines[at], @top_line + rows - 1 - at)
    if @swapped is some(word)
        and highlight(glyphs, metrics, word, line, row, direction) is some(found) {
      sprites.push(found)
    }

    (text, width) = typeset.ink(glyphs, metrics, line)
    if not text.is_empty() {
      sprites.push(:line(row, direction.left_of(0, width, reach), width, text, direction))
    }

    if at == cursor_line {
      offset = total_width(metrics[line.start..cursor])
      sprites.push(:caret(row, direction.left_of(offset, 0, reach)))
    }
  }

  if @swapped is some(word) {
    sprites.push(:suggestion(glyphs[word.start..word.end].join(""), true))
  } else if not @field.word_so_far().is_empty() {
    sprites.push(:suggestion(@field.word_so_far().first_items(max_suggestion).join(""), false))
  }

  sprites
}

// Covers the part of `word` that's on `line`, unless that runs against the text, when its place
// isn't known.
fn highlight(
  glyphs: [Glyph],
  metrics: [Metric],
  word: Word,
  line: Line,
  row: Int,
  direction: Direction,
) -> Sprite? {
  require line.start <= line.end <= metrics.size

  // It lies within the line's text, which starts at the field's left or at its right.
  spec text_width = total_width(metrics[line.start..line.end])
  claim if result is some(sprite) {
    sprite is :highlight(on, x, width) and on == row and match direction {
      :left_to_right => 0 <= x <= x + width <= text_width
      :right_to_left => reach - text_width <= x <= x + width <= reach
    }
  }

  (start, end) = (max(word.start, line.start), min(word.end, line.end))
  if start >= end { return none }
  if typeset.runs_against(direction, glyphs[line.start..start], glyphs[start..end]) { return none }
  (offset, width) = (total_width(metrics[line.start..start]), total_width(metrics[start..end]))
  :highlight(row, direction.left_of(offset, width, reach), width)
}
