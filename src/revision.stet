// Decides how to get from one draft to the next: by backspacing, or by moving the cursor.
import diff
import ./field { Field, Glyph, is_wordlike }

// Put the cursor where `spared` glyphs follow it. Then backspace and type until what comes before
// it is the first `finished` glyphs of the new draft.
pub data Edit { spared: Size, finished: Size }

// The old glyphs from `start` to `end` go, and their replacement ends at `new_end` in the new
// draft.
data Change { start: Size, end: Size, new_end: Size }

// The edits that turn the field into `draft`, from left to right. The typist would rather retype
// `patience` good glyphs than move the cursor once.
pub fn plan(field: Field, draft: [Glyph], patience: Int) -> List<Edit> {
  text = field.glyphs()
  changes = find_changes(text, draft, patience)
  if is_worth_backspacing(changes, field.before.size, patience) {
    return [Edit { spared: field.after.size, finished: draft.size - field.after.size }]
  }

  changes.map(change => Edit { spared: text.size - change.end, finished: change.new_end })
}

// Whether to make all the changes by backspacing from where the cursor already is.
fn is_worth_backspacing(changes: [Change], cursor: Size, patience: Int) -> Bool {
  if changes.is_empty() or changes[changes.size - 1].end > cursor { return false }
  retyped = cursor - changes[0].start - changes.sum(change => change.end - change.start)
  retyped <= patience * changes.size
}

// Compares whole words, as a person would. Changes that are `patience` glyphs apart, or closer,
// become one.
fn find_changes(text: [Glyph], draft: [Glyph], patience: Int) -> List<Change> {
  old_words = split_words(text)
  new_words = split_words(draft)
  var changes = List<Change>(), end = 0, new_end = 0
  for item in diff.items(old_words, new_words) {
    start = end
    match item {
      :same(at, _) => {
        end += old_words[at].size
        new_end += old_words[at].size
        continue
      }
      :removed(at) => end += old_words[at].size
      :added(at) => new_end += new_words[at].size
    }

    if edit changes.last() is some(previous) and start - previous.end <= patience {
      previous = Change { start: previous.start, end, new_end }
    } else {
      changes.push(Change { start, end, new_end })
    }
  }

  changes
}

// Each space and each mark between the words is a piece too.
fn split_words(glyphs: [Glyph]) -> List<List<Glyph>> {
  var pieces = List<List<Glyph>>()
  for at, glyph in glyphs {
    is_same_word = at > 0 and is_wordlike(glyphs[at - 1]) and is_wordlike(glyph)
    if is_same_word { pieces[pieces.size - 1].push(glyph) } else { pieces.push([glyph]) }
  }

  pieces
}
