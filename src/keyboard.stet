// Keyboard layouts, and which keys touch.
import unicode
import ./field { Glyph, glyphs_of }

pub table Named | rows: Str {
  qwerty        | "qwertyuiop asdfghjkl zxcvbnm"
  qwertz        | "qwertzuiop asdfghjkl yxcvbnm"
  azerty        | "azertyuiop qsdfghjklm wxcvbn'"
  dvorak        | "',.pyfgcrl aoeuidhtns qjkxbmwvz"
}

// Rows are centered, as on a phone. `offset` counts half keys from the middle of the keyboard to
// the middle of the key.
pub data Key { glyph: Glyph, row: Int, offset: Int }

pub type Layout { pub readonly keys: List<Key>, pub readonly row_sizes: List<Int> }

pub type LayoutError = unknown | repeated(Glyph)

// Reads a layout's name, or its rows from the top with spaces between them.
pub fn Layout.parse(text: Str) -> Layout {
  lower = unshifted(text)
  rows = unicode.words(Named.from_name(lower)?.rows else lower[..]).map(glyphs_of)
  if rows.size < 2 { fail LayoutError.unknown }

  var keys = List<Key>(), seen = Set<Glyph>()
  for row, glyphs in rows {
    for at, glyph in glyphs {
      if seen.has(glyph) { fail LayoutError.repeated(glyph) }
      seen.add(glyph)
      keys.push(Key { glyph, row, offset: 2 * at + 1 - glyphs.size })
    }
  }

  Layout { keys, row_sizes: rows.map(row => row.size) }
}

// Text as it's printed on the keys: in lower case, and with each accent joined to its letter.
fn unshifted(text: Str) -> Text { unicode.nfc(unicode.lower_simple(text)) }

pub fn is_capital(glyph: Str) -> Bool { unicode.lower_simple(glyph) != glyph }

// Leaves alone a letter such as ß, whose capital is two letters.
pub fn capital(glyph: Str) -> Glyph {
  var text = ""
  for char in glyph.chars { text.push_char(unicode.upper_char(char)) }
  text
}

// The key that types `glyph`, with or without shift.
pub fn Layout.key_for(self, glyph: Str) -> Key? {
  spec plain = unshifted(glyph)
  claim if result is some(key) { @keys.has(key) and key.glyph == plain }
  claim (result is none) == every key in @keys { key.glyph != plain }

  lower = unshifted(glyph)
  @keys.first_where(key => key.glyph == lower)
}

fn Key.touches(self, other: Key) -> Bool {
  claim result == share_an_edge(self, other)

  across = (@offset - other.offset).abs()
  if @row == other.row { across == 2 } else { (@row - other.row).abs() == 1 and across < 2 }
}

// A key is a rectangle, two half keys wide and one row high. Meeting at a corner isn't enough.
spec fn share_an_edge(first: Key, second: Key) -> Bool {
  shared_width = min(first.offset + 1, second.offset + 1) - max(first.offset - 1, second.offset - 1)
  shared_height = min(first.row + 1, second.row + 1) - max(first.row, second.row)
  (shared_width == 0 and shared_height > 0) or (shared_height == 0 and shared_width > 0)
}

// What the key types if shift is as it would be for `meant`.
fn Key.typed_for(self, meant: Str) -> Glyph {
  if is_capital(meant) { capital(@glyph) } else { @glyph }
}

// `hit` is another character than `meant`, from a key that shares an edge with its key.
pub spec fn Layout.is_slip(self, meant: Str, hit: Glyph) -> Bool {
  hit != meant
    and @key_for(meant) is some(aim)
    and any key in @keys { share_an_edge(key, aim) and hit == key.typed_for(meant) }
}

// What a thumb might type when it aims for `glyph`. Two keys can have the same capital, as σ and ς
// do, and hitting one for the other is then no mistake.
pub fn Layout.neighbors(self, glyph: Str) -> List<Glyph> {
  claim every hit: Glyph { result.has(hit) == @is_slip(glyph, hit) }

  aim = @key_for(glyph) else return []
  @keys.filter(key => key.touches(aim)).map(key => key.typed_for(glyph)).filter(hit => hit != glyph)
}
