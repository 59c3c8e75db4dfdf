// Works out what's on the phone's screen in each frame, by replaying the strokes.
import ./field { Field, Glyph }
import ./performance { Take }
import ./recording { Stroke }
import ./typeset { Line, Metric, total_width }

// The room for text in the field, in typeset's units. With more lines than this, the field scrolls.
const field_width = 16_800
const max_rows = 5

// Something that comes and goes. A `row` of the field is counted from the bottom, so that a line
// moves up as the field grows. `x` and `width` are in typeset's units.
pub type Sprite =
  | conversation(messages: Size, rows: Int)  // the first so many, above a field of so many rows
  | input(rows: Int, is_empty: Bool)
  | highlight(row: Int, x: Int, width: Int)  // behind a word that autocorrect has swapped
  | line(row: Int, text: Text, width: Int)
  | caret(row: Int, x: Int)

// The sprite is seen from the frame `from`, and is gone in the frame `until`.
pub data Span { sprite: Sprite, from: Int, until: Int? }

pub data Message { glyphs: List<Glyph>, is_sent: Bool, frame: Int }

pub data Film { messages: List<Message> = [], spans: List<Span> = [] }

type Phone {
  film: Film = Film {},
  field: Field = Field {},
  top_line: Int = 0,
  swapped: Line? = none,               // the glyphs that autocorrect has put in
  showing: Map<Sprite, Size> = Map(),  // where each unfinished span is in the film
}

pub fn film(takes: [Take]) -> Film {
  var phone = Phone {}
  phone.show(0)
  for played in takes {
    for at, stroke in played.recording.strokes {
      phone.apply(stroke, played.frames[at])
      phone.show(played.frames[at])
    }
  }

  phone.film
}

fn Phone.apply(edit self, stroke: Stroke, frame: Int) {
  if stroke.reason is not :autocorrect { @swapped = none }
  match stroke.action {
    :send => @film.messages.push(Message { glyphs: @field.glyphs(), is_sent: true, frame })
    :receive(glyphs) => @film.messages.push(Message { glyphs, is_sent: false, frame })
    :autocorrect(replaced, word) => {
      start = @field.before.size - replaced
      @swapped = Line { start, end: start + word.size }
    }
    :key(_) | :backspace | :cursor(_) | :hold | :end => {}
  }

  @field.apply(stroke.action)
}

// A sprite that was already there keeps its span, so the film only grows by what has changed.
fn Phone.show(edit self, frame: Int) {
  var next = Map<Sprite, Size>()
  for sprite in @sprites() {
    if @showing.swap_remove(sprite) is some(at) {
      next[sprite] = at
    } else {
      next[sprite] = @film.spans.size
      @film.spans.push(Span { sprite, from: frame, until: none })
    }
  }

  for _, at in @showing { @film.spans[at].until = frame }
  @showing = next
}

// Scrolls the field as little as will keep the cursor in view, and lists what can then be seen.
fn Phone.sprites(edit self) -> List<Sprite> {
  glyphs = @field.glyphs()
  metrics = typeset.measure(glyphs)
  lines = typeset.wrap(metrics, field_width)
  cursor = @field.before.size
  cursor_line = lines.partition_point(line => line.start <= cursor) - 1
  rows = min(lines.size, max_rows)
  @top_line = @top_line.clamp(max(cursor_line + 1 - rows, 0), min(cursor_line, lines.size - rows))

  var sprites: List<Sprite> = [
    :conversation(@film.messages.size, rows),
    :input(rows, glyphs.is_empty()),
  ]
  for at in @top_line..@top_line + rows {
    (line, row) = (lines[at], @top_line + rows - 1 - at)
    if @swapped is some(word) and highlight(metrics, word, line, row) is some(found) {
      sprites.push(found)
    }

    (text, width) = typeset.ink(glyphs, metrics, line)
    if not text.is_empty() { sprites.push(:line(row, text, width)) }
    if at == cursor_line {
      sprites.push(:caret(row, total_width(metrics[line.start..cursor])))
    }
  }

  sprites
}

// Covers the part of `word` that's on `line`.
fn highlight(metrics: [Metric], word: Line, line: Line, row: Int) -> Sprite? {
  (start, end) = (max(word.start, line.start), min(word.end, line.end))
  if start >= end { return none }
  :highlight(row, total_width(metrics[line.start..start]), total_width(metrics[start..end]))
}
