// Draws the on-screen keyboard, and what a thumb does to it. Lengths are in pixels.
import markup
import unicode
import ./display { font_size, screen_height, screen_middle, screen_width }
import ./field { glyphs_of }
import ./keyboard { Key, Layout, is_capital }
import ./screen { Touch }
import ./typeset

pub const top = 544

// The suggestions come first, which leaves room for a pressed key to pop up without hiding the
// field.
const keys_top = top + 48
const keys_height = 162              // for all of the layout's rows
const keys_width = screen_width - 2  // which leaves a pixel on each side
const letter_size = 22               // the font size of a key's character
const suggestion_baseline = 22       // from the top of its slot
const key_color = "#6b6b6e"
const control_color = "#464649"
const pressed_color = "#a4a4a9"

data Cap { x: Int, y: Int, width: Int, height: Int }

const bottom_row_top = keys_top + keys_height
const symbols_key = Cap { x: 4, y: bottom_row_top, width: 48, height: 43 }
const emoji_key = Cap { x: 58, y: bottom_row_top, width: 40, height: 43 }
const comma_key = Cap { x: 104, y: bottom_row_top, width: 32, height: 43 }
const space_key = Cap { x: 142, y: bottom_row_top, width: 152, height: 43 }
const stop_key = Cap { x: 300, y: bottom_row_top, width: 32, height: 43 }
const return_key = Cap { x: 338, y: bottom_row_top, width: 48, height: 43 }

// The cap from `left` to `right`, which count half keys from the middle of the keyboard.
fn cap_at(layout: Layout, row: Int, left: Int, right: Int) -> Cap {
  (half_keys, rows) = (2 * keys_across(layout), layout.row_sizes.size)
  width = (right - left) * keys_width / half_keys
  gap = min(6, keys_width / half_keys)
  Cap {
    x: screen_middle + left * keys_width / half_keys + gap / 2,
    y: keys_top + row * keys_height / rows,
    width: width - gap,
    height: keys_height * 4 / (5 * rows),
  }
}

// Shift and backspace take a key and a half on each side of the last row.
fn keys_across(layout: Layout) -> Int {
  sizes = layout.row_sizes
  max(sizes.max() else panic("a layout has rows"), sizes[sizes.size - 1] + 3)
}

fn letter_key(layout: Layout, key: Key) -> Cap {
  cap_at(layout, key.row, key.offset - 1, key.offset + 1)
}

fn shift_key(layout: Layout) -> Cap {
  edge = keys_across(layout)
  cap_at(layout, layout.row_sizes.size - 1, -edge, 3 - edge)
}

fn backspace_key(layout: Layout) -> Cap {
  edge = keys_across(layout)
  cap_at(layout, layout.row_sizes.size - 1, edge - 3, edge)
}

fn Cap.blank(self, color: Str) -> Html {
  "<rect x='{@x}' y='{@y}' width='{@width}' height='{@height}' rx='5' fill='{color}'/>"
}

fn Cap.with_label(self, color: Str, label: Str, size: Int) -> Html {
  baseline = @y + @height / 2 + size * 3 / 10
  "{@blank(color)}<text x='{@x + @width / 2}' y='{baseline}' font-size='{size}' text-anchor='middle'>{label}</text>"
}

// Icons are paths, since few fonts have them.
table Icon  | path: Str {
  shift     | "M0-9 10 1H4V8H-4V1H-10Z"
  backspace | "M-4-7H11V7H-4L-11 0ZM0-3 6 3M6-3 0 3"
  emoji     | "M-9 0A9 9 0 0 0 9 0 9 9 0 0 0-9 0M-4 2Q0 7 4 2M-3-3v.5M3-3v.5"
  enter     | "M8-6V3H-8M-3-2-8 3-3 8"
}

fn Cap.with_icon(self, color: Str, icon: Icon) -> Html {
  "{@blank(color)}<path transform='translate({@x + @width / 2} {@y + @height / 2})' d='{icon.path}' fill='none' stroke='#fff' stroke-width='1.6' stroke-linejoin='round' stroke-linecap='round'/>"
}

pub fn draw(layout: Layout) -> Html {
  letters =
    layout.keys.map(key => letter_key(layout, key).with_label(key_color, key.glyph, letter_size))
  controls = [
    shift_key(layout).with_icon(control_color, :shift),
    backspace_key(layout).with_icon(control_color, :backspace),
    symbols_key.with_label(control_color, "123", 16),
    emoji_key.with_icon(control_color, :emoji),
    comma_key.with_label(key_color, ",", letter_size),
    space_key.blank(key_color),
    stop_key.with_label(key_color, ".", letter_size),
    return_key.with_icon(control_color, :enter),
  ]
  """
    <rect y="{top}" width="{screen_width}" height="{screen_height - top}" fill="#2b2b2d"/>
    <path d="M110 {top + 12}v24M280 {top + 12}v24" stroke="{control_color}"/>
    {letters}
    {Html.join(controls)}
    <rect x="128" y="829" width="134" height="5" rx="2.5"/>
    """
}

pub fn touch(layout: Layout, thumb: Touch) -> Html {
  match thumb {
    :key(" ") => space_key.blank(pressed_color)
    :key(glyph) => {
      shift: Html = if is_capital(glyph) {
        shift_key(layout).with_icon(pressed_color, :shift)
      } else {
        ""
      }

      "{shift}{pop_up(home_of(layout, glyph), glyph)}"
    }
    :backspace => backspace_key(layout).with_icon(pressed_color, :backspace)

    // The keys fade while the space bar is used as a trackpad.
    :slide => "<rect y='{keys_top}' width='{screen_width}' height='210' fill='#2b2b2d' opacity='.7'/>{space_key.blank(pressed_color)}"
  }
}

// What has no key of its own comes from a long press: on its plain letter, or on the emoji or 123
// key.
fn home_of(layout: Layout, glyph: Str) -> Cap {
  plain = unicode.nfd(glyph).char_list().first() else panic("a glyph isn't empty")
  if (layout.key_for(glyph) else layout.key_for("{plain}")) is some(key) {
    return letter_key(layout, key)
  }

  match glyph {
    "," => comma_key
    "." => stop_key
    else => if unicode.display_width(glyph) > 1 { emoji_key } else { symbols_key }
  }
}

fn pop_up(key: Cap, glyph: Str) -> Html {
  width = key.width + 16
  balloon = Cap {
    x: (key.x - 8).clamp(1, screen_width - 1 - width),
    y: key.y - 46,
    width,
    height: 52,
  }

  "{key.blank(pressed_color)}{balloon.with_label(pressed_color, glyph, 34)}"
}

// The word that's being typed, or the one that autocorrect has forced on the typist.
pub fn suggestion(word: Str, is_forced: Bool) -> Html {
  slot = Cap { x: 114, y: top + 7, width: 162, height: 34 }
  short = unicode.truncate(word, 14)
  (color, label): (Str, Text) = if is_forced { ("#0a84ff", short) } else { ("none", "“{short}”") }

  // A word of broad letters is squeezed into the slot.
  units = typeset.total_width(typeset.measure(glyphs_of(label)))
  length = F64(min(units * font_size, (slot.width - 12) * 1000)) / 1000.0
  "{slot.blank(color)}<text x='{slot.x + slot.width / 2}' y='{slot.y + suggestion_baseline}' textLength='{length}' lengthAdjust='spacingAndGlyphs' text-anchor='middle'>{label}</text>"
}
