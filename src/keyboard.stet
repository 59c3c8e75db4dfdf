// Keyboard layouts, and which keys touch.
import unicode
import ./field { Glyph, glyphs_of }

pub table Named | rows: Str {
  qwerty        | "qwertyuiop asdfghjkl zxcvbnm"
  qwertz        | "qwertzuiop asdfghjkl yxcvbnm"
  azerty        | "azertyuiop qsdfghjklm wxcvbn'"
  dvorak        | "',.pyfgcrl aoeuidhtns qjkxbmwvz"
}

// Rows are centered, as on a phone. `offset` counts half keys from the middle of the keyboard to
// the middle of the key.
pub data Key { glyph: Glyph, row: Int, offset: Int }

pub type Layout { pub readonly keys: List<Key>, pub readonly row_sizes: List<Int> }

pub type LayoutError = unknown | repeated(Glyph)

// Reads a layout's name, or its rows from the top with spaces between them.
pub fn Layout.parse(text: Str) -> Layout {
  lower = unicode.lower_simple(text)
  rows = (Named.from_name(lower)?.rows else lower[..]).words().map(glyphs_of)
  if rows.size < 2 { fail LayoutError.unknown }

  var keys = List<Key>(), seen = Set<Glyph>()
  for row, glyphs in rows {
    for at, glyph in glyphs {
      if seen.has(glyph) { fail LayoutError.repeated(glyph) }
      seen.add(glyph)
      keys.push(Key { glyph, row, offset: 2 * at + 1 - glyphs.size })
    }
  }

  Layout { keys, row_sizes: rows.map(row => row.size) }
}

pub fn is_capital(glyph: Str) -> Bool { unicode.lower_simple(glyph) != glyph }

// Leaves alone a letter such as ß, whose capital is two letters.
pub fn capital(glyph: Str) -> Glyph {
  var text = ""
  for char in glyph.chars { text.push_char(unicode.upper_char(char)) }
  text
}

// The key that types `glyph`, with or without shift.
pub fn Layout.key_for(self, glyph: Str) -> Key? {
  lower = unicode.lower_simple(glyph)
  @keys.first_where(key => key.glyph == lower)
}

fn Key.touches(self, other: Key) -> Bool {
  across = (@offset - other.offset).abs()
  if @row == other.row { across == 2 } else { (@row - other.row).abs() == 1 and across < 2 }
}

// What a thumb might type when it aims for `glyph`.
pub fn Layout.neighbors(self, glyph: Str) -> List<Glyph> {
  aim = @key_for(glyph) else return []
  @keys
    .filter(key => key.touches(aim))
    .map(key => if is_capital(glyph) { capital(key.glyph) } else { key.glyph })
}
