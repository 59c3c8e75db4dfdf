// A pretend autocorrect, which swaps a good word for a close one from the scene's list.
import unicode
import ./field { Glyph, glyphs_of }
import ./keyboard { capital, is_capital }

// Each listed word butts in only once, as if the phone learned from being put right.
pub type Autocorrect { unused: List<List<Glyph>> }

pub fn Autocorrect.new(words: [Text]) -> Autocorrect {
  Autocorrect { unused: Set.of(words).keys().map(word => glyphs_of(word)) }
}

// The closest unused word that differs from `word`, if it's close enough. Ties go to the one that's
// listed first.
pub fn Autocorrect.swap(edit self, word: [Glyph]) -> List<Glyph>? {
  // One letter in three may differ, up to three letters.
  allowed = min(word.size / 3, 3)
  var best: Int? = none, best_distance = allowed + 1
  for at, listed in @unused {
    if (listed.size - word.size).abs() >= best_distance { continue }
    apart = distance(lower(word), lower(listed))
    if 0 < apart < best_distance {
      best = at
      best_distance = apart
    }
  }

  with_case_of(word, @unused.remove(try best))
}

fn lower(word: [Glyph]) -> List<Glyph> { word.map(glyph => unicode.lower_simple(glyph)) }

fn with_case_of(word: [Glyph], listed: [Glyph]) -> List<Glyph> {
  is_shouted =
    word.count(glyph => is_capital(glyph)) > 1 and word.all(glyph => capital(glyph) == glyph)
  List.filled_by(listed.size, at => {
    if is_shouted or (at == 0 and is_capital(word[0])) { capital(listed[at]) } else { listed[at] }
  })
}

// The fewest glyphs to add, remove or replace to turn one word into the other.
fn distance(from: [Glyph], to: [Glyph]) -> Int {
  var row = List.filled_by(to.size + 1, n => n)
  for i, glyph in from {
    var diagonal = replace(edit row[0], i + 1)
    for j, other in to {
      replaced = diagonal + if glyph == other { 0 } else { 1 }
      diagonal = row[j + 1]
      row[j + 1] = min(replaced, min(row[j], diagonal) + 1)
    }
  }

  row[to.size]
}
