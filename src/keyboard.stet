// Keyboard layouts, and which keys touch.
import unicode
import ./field { Glyph, glyphs_of }

pub table Named | rows: Str {
  qwerty        | "qwertyuiop asdfghjkl zxcvbnm"
  qwertz        | "qwertzuiop asdfghjkl yxcvbnm"
  azerty        | "azertyuiop qsdfghjklm wxcvbn'"
  dvorak        | "',.pyfgcrl aoeuidhtns qjkxbmwvz"
}

// Rows are centered, as on a phone. `offset` counts half keys from the middle of the keyboard to
// the middle of the key.
pub data Key { glyph: Glyph, row: Int, offset: Int }

pub type Layout { pub readonly keys: List<Key>, pub readonly row_sizes: List<Int> }

pub type LayoutError = unknown | repeated(Glyph)

// Reads a layout's name, or its rows from the top with spaces between them.
pub fn Layout.parse(text: Str) -> Layout {
  lower = unicode.lower_simple(text)
  rows = unicode.words(Named.from_name(lower)?.rows else lower[..]).map(keys_in)
  if rows.size < 2 { fail LayoutError.unknown }

  var keys = List<Key>(), seen = Set<Glyph>()
  for row, glyphs in rows {
    for at, glyph in glyphs {
      if seen.has(glyph) { fail LayoutError.repeated(glyph) }
      seen.add(glyph)
      keys.push(Key { glyph, row, offset: 2 * at + 1 - glyphs.size })
    }
  }

  Layout { keys, row_sizes: rows.map(row => row.size) }
}

// An accent or the rest of an emoji stays with its key. A script's own sign, such as a Thai vowel,
// is another key, though in text it joins the letter before it.
fn keys_in(row: Str) -> List<Glyph> {
  var keys = List<Glyph>()
  for glyph in glyphs_of(row) {
    for at, char in glyph.char_list() {
      if at == 0 or unicode.script(char) is not :common | :inherited { keys.push("") }
      keys[keys.size - 1].push_char(char)
    }
  }

  keys.map(key => unicode.nfc(key))
}

pub fn is_capital(glyph: Str) -> Bool { unicode.lower_simple(glyph) != glyph }

// Leaves alone a letter such as ß, whose capital is two letters.
pub fn capital(glyph: Str) -> Glyph {
  var text = ""
  for char in glyph.chars { text.push_char(unicode.upper_char(char)) }
  text
}

// In Turkish, I is the capital of ı, and İ is that of i.
fn Layout.is_turkish(self) -> Bool { @keys.any(key => key.glyph == "ı") }

// The glyph as it would be printed on a key.
fn Layout.unshifted(self, glyph: Str) -> Glyph {
  if glyph == "I" and @is_turkish() { return "ı" }
  unicode.nfc(unicode.lower_simple(unicode.nfc(glyph)))
}

// The key that types `glyph`, with or without shift.
pub fn Layout.key_for(self, glyph: Str) -> Key? {
  spec plain = @unshifted(glyph)
  claim if result is some(key) { @keys.has(key) and key.glyph == plain }
  claim (result is none) == every key in @keys { key.glyph != plain }

  lower = @unshifted(glyph)
  @keys.first_where(key => key.glyph == lower)
}

fn Key.touches(self, other: Key) -> Bool {
  claim result == share_an_edge(self, other)

  across = (@offset - other.offset).abs()
  if @row == other.row { across == 2 } else { (@row - other.row).abs() == 1 and across < 2 }
}

// A key is a rectangle, two half keys wide and one row high. Meeting at a corner isn't enough.
spec fn share_an_edge(first: Key, second: Key) -> Bool {
  shared_width = min(first.offset + 1, second.offset + 1) - max(first.offset - 1, second.offset - 1)
  shared_height = min(first.row + 1, second.row + 1) - max(first.row, second.row)
  (shared_width == 0 and shared_height > 0) or (shared_height == 0 and shared_width > 0)
}

// What the key types if shift is as it would be for `meant`.
fn Layout.typed_for(self, key: Key, meant: Str) -> Glyph {
  if not is_capital(meant) { return key.glyph }
  if key.glyph == "i" and @is_turkish() { "İ" } else { capital(key.glyph) }
}

// False for a sign that would join a letter beside it, so that a backspace would remove both.
fn Key.stands_alone(self) -> Bool { unicode.grapheme_count("a{@glyph}{@glyph}a") == 4 }

// `hit` is another character than `meant`, from a key that shares an edge with its key.
pub spec fn Layout.is_slip(self, meant: Str, hit: Glyph) -> Bool {
  hit != meant and @key_for(meant) is some(aim) and any key in @keys {
    share_an_edge(key, aim) and key.stands_alone() and hit == @typed_for(key, meant)
  }
}

// What a thumb might type when it aims for `glyph`. Two keys can have the same capital, as σ and ς
// do, and hitting one for the other is then no mistake.
pub fn Layout.neighbors(self, glyph: Str) -> List<Glyph> {
  claim every hit: Glyph { result.has(hit) == @is_slip(glyph, hit) }

  aim = @key_for(glyph) else return []
  @keys
    .filter(key => key.touches(aim) and key.stands_alone())
    .map(key => @typed_for(key, glyph))
    .filter(hit => hit != glyph)
}
