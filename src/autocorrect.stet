// A pretend autocorrect, which swaps a good word for a close one from the scene's list.
import unicode
import ./field { Glyph, glyphs_of }
import ./keyboard { capital, is_capital }

// A word from the list. `plain` is how it's compared.
data Listed { glyphs: List<Glyph>, plain: List<Glyph> }

// Each listed word butts in only once, as if the phone learned from being put right.
pub type Autocorrect { unused: List<Listed> }
  claim every j in 0..@unused.size {
    every i in 0..j { @unused[i].plain != @unused[j].plain }
  }

pub fn Autocorrect.new(words: [Text]) -> Autocorrect {
  claim every listed in result.unused {
    any word in words {
      listed.glyphs == glyphs_of(word) and listed.plain == plain_form(listed.glyphs)
    }
  }

  claim every word in words {
    any listed in result.unused { listed.plain == plain_form(glyphs_of(word)) }
  }

  var unused = List<Listed>(), seen = Set<List<Glyph>>()
  for at, word in words {
    invariant every listed in unused { seen.has(listed.plain) }
    invariant every plain in seen {
      any listed in unused { listed.plain == plain }
    }

    invariant every done in words[..at] { seen.has(plain_form(glyphs_of(done))) }

    glyphs = glyphs_of(word)
    plain = plain_form(glyphs)
    if seen.has(plain) { continue }
    seen.add(plain)
    unused.push(Listed { glyphs, plain })
  }

  Autocorrect { unused }
}

// Some letters differ, but no more than one in three, and no more than three.
spec fn is_close(typed: [Glyph], listed: [Glyph]) -> Bool {
  1 <= edits(typed, listed) <= 3 and 3 * edits(typed, listed) <= typed.size
}

// The closest unused word that differs from `word`, if it's close enough. Ties go to the one that's
// listed first.
pub fn Autocorrect.swap(edit self, word: [Glyph]) -> List<Glyph>? {
  spec typed = plain_form(word)
  spec list = old @unused

  // What's swapped in is a close word from the list, which is then crossed off.
  claim if result is some(swapped) {
    plain_form(swapped) != typed and any at in 0..list.size {
      is_close(typed, list[at].plain)
        and swapped == with_case_of(word, list[at].glyphs)
        and @unused == list.without(at)
    }
  }

  // A word is left alone only if no close word would change it.
  claim if result is none {
    @unused == list and every listed in list {
      if is_close(typed, listed.plain) { not would_change(word, listed.glyphs) }
    }
  }

  plain = plain_form(word)
  allowed = min(word.size / 3, 3)
  var best: Int? = none, best_distance = allowed + 1
  for at, listed in @unused {
    invariant best_distance <= allowed + 1
    invariant if best is some(found) {
      0 <= found < at
        and is_close(typed, list[found].plain)
        and would_change(word, list[found].glyphs)
    }

    invariant if best is none {
      best_distance == allowed + 1 and every i in 0..at {
        if is_close(typed, list[i].plain) { not would_change(word, list[i].glyphs) }
      }
    }

    if (listed.plain.size - word.size).abs() >= best_distance { continue }
    apart = distance(plain, listed.plain)
    if 0 < apart < best_distance and would_change(word, listed.glyphs) {
      best = at
      best_distance = apart
    }
  }

  with_case_of(word, @unused.remove(try best).glyphs)
}

// Words are compared without their case, and however their accents and apostrophes are encoded.
fn plain_form(word: [Glyph]) -> List<Glyph> {
  word.map(glyph => if glyph == "’" { "'" } else { unicode.nfc(unicode.lower_simple(glyph)) })
}

// Words that differ may have the same capitals, as οδοσ and οδος do.
fn would_change(word: [Glyph], listed: [Glyph]) -> Bool {
  plain_form(with_case_of(word, listed)) != plain_form(word)
}

fn with_case_of(word: [Glyph], listed: [Glyph]) -> List<Glyph> {
  is_shouted =
    word.count(glyph => is_capital(glyph)) > 1 and word.all(glyph => capital(glyph) == glyph)
  List.filled_by(listed.size, at => {
    if is_shouted or (at == 0 and is_capital(word[0])) { capital(listed[at]) } else { listed[at] }
  })
}

// The fewest glyphs to add, remove or replace to turn one word into the other.
spec fn edits(from: [Glyph], to: [Glyph]) -> Int {
  claim result >= from.size - to.size and result >= to.size - from.size
  decreases from.size + to.size

  if from.size == 0 or to.size == 0 { return from.size + to.size }
  (from_rest, to_rest) = (from[..from.size - 1], to[..to.size - 1])
  replaced = edits(from_rest, to_rest) + if from[from.size - 1] == to[to.size - 1] { 0 } else { 1 }
  min(replaced, min(edits(from_rest, to), edits(from, to_rest)) + 1)
}

fn distance(from: [Glyph], to: [Glyph]) -> Int {
  claim result == edits(from, to)

  var row = List.filled_by(to.size + 1, n => n)
  for i, glyph in from {
    // The row has the distance from the glyphs so far to each beginning of `to`.
    invariant every n in 0..row.size { row[n] == edits(from[..i], to[..n]) }

    var diagonal = replace(edit row[0], i + 1)
    for j, other in to {
      invariant row.size == to.size + 1 and diagonal == edits(from[..i], to[..j])
      invariant every n in 0..j + 1 { row[n] == edits(from[..i + 1], to[..n]) }

      // The rest of the row is still that of the glyph before.
      invariant every n in j + 1..row.size { row[n] == edits(from[..i], to[..n]) }

      replaced = diagonal + if glyph == other { 0 } else { 1 }
      diagonal = row[j + 1]
      row[j + 1] = min(replaced, min(row[j], diagonal) + 1)
    }
  }

  row[to.size]
}
