// Draws the film as an SVG, which CSS animates. Lengths are in pixels. test/probe.js finds some
// of the parts by their attributes, such as the caret by its width.
import markup
import unicode
import ./display { font_size, screen_height, screen_middle, screen_width }
import ./field { glyphs_of }
import ./frames { Rate }
import ./keypad
import ./scene { Scene }
import ./screen { Film, Message, Span, Sprite }
import ./typeset { Direction }

const style: Html = embed "style.html"
const pulse_style: Html = embed "pulse.html"

// An animation's clock starts when its rule first applies, which would be as its part of the file
// arrives. So each rule needs `--loaded`, and the phone is hidden, until this ends the file.
// `begin` can't be seen, but Chromium starts a fade only once the picture is drawn, and the others
// wait for it. Without it, a large film would skip its opening.
const play_style: Html = embed "play.html"

// These repeat the animations in style.html and pulse.html, and a test sees that they agree. The
// styles go into the SVG as they're written, so they have no comments of their own.
const blink_micros = 1_000_000
const blink_lit_micros = 550_000  // A blink begins with the caret lit for this long.
const pulse_micros = 1_200_000
const settle_distance = 20  // The conversation slides up from so far below its place.

const pulse_lag_micros = 180_000  // from one dot to the next

const header_bottom = 124
const line_height = 22
const padding = 8  // above and below the text, in the field and in a bubble
const field_text_left = 30
const bubble_width = 14_700  // the room for text, in typeset's units
const margin = 18            // between a bubble and its side of the screen
const gap_above_field = 22   // up to the last bubble
const send_button_radius = 17

const dots_width = 62
const dots_height = line_height + 2 * padding  // that of a message with one line

// The rectangle of a bubble or of the field.
data Outline { left: Int, top: Int, width: Int, height: Int }

// A line of text, whose width is in typeset's units.
data Placed { left: Int, top: Int, text: Text, width: Int, direction: Direction }

// A line that starts at `left` and is `units` wide is inside, and clear of the rounded corners.
spec fn Outline.holds(self, left: Int, top: Int, units: Int) -> Bool {
  @left + 13 <= left
    and 1000 * left + units * font_size <= 1000 * (@left + @width - 13)
    and @top + 8 <= top
    and top + line_height <= @top + @height - 8
}

pub fn draw(scene: Scene, film: Film) -> Text {
  bubbles = stack_bubbles(film.messages)
  sprites = film.spans
    .sorted_by(span => layer(span.sprite))
    .map(span => timed(span, scene.rate, draw_span(span, bubbles, scene)))
  shapes = bubbles.map(bubble => bubble.shape)
  has_dots = film.spans.any(span => span.sprite is :conversation(_, _, some(_)))
  styles: Html = if has_dots { "{style}{pulse_style}" } else { style }
  svg: Html = """
    <svg xmlns="http://www.w3.org/2000/svg" viewBox="0 0 {screen_width} {screen_height}" font-size="{font_size}" fill="#fff" xml:space="preserve">
    <title>{scene.contact}</title>
    {styles}<defs>
    <clipPath id="screen"><rect width="{screen_width}" height="{screen_height}"/></clipPath>
    {shapes}</defs>
    <g class="phone" clip-path="url(#screen)">
    <rect width="{screen_width}" height="{screen_height}" fill="#000"/>
    {keypad.draw(scene.layout)}
    {sprites}{header(scene)}
    </g>
    {play_style}</svg>

    """
  svg.xml()
}

table layer(sprite: Sprite) -> Int {
  :conversation(_, _, _) => 0
  :input(_, _)           => 1
  :highlight(_, _, _)    => 2
  :line(_, _, _, _, _)   => 3
  :caret(_, _)           => 4
  :suggestion(_, _)      => 5
  :touch(_)              => 6
}

fn ms(micros: Int) -> F64 { F64(micros) / 1000.0 }

fn pixels(units: Int) -> F64 { F64(units * font_size) / 1000.0 }

fn whole_pixels(units: Int) -> Int { (units * font_size).ceil_div(1000) }

// What lasts to the end is visible by default, so a viewer that can't animate shows the last frame.
fn timed(span: Span, rate: Rate, shape: Html) -> Html {
  start = rate.change_micros(span.from)
  until = span.until else return "<g class='from' style='--at:{ms(start)}ms'>{shape}</g>\n"
  length = rate.change_micros(until) - start
  "<g class='during' visibility='hidden' style='--at:{ms(start)}ms;--for:{ms(length)}ms'>{shape}</g>\n"
}

fn draw_span(span: Span, bubbles: [Bubble], scene: Scene) -> Html {
  match span.sprite {
    :conversation(count, rows, dots) => conversation(span, bubbles[..count], rows, dots, scene.rate)
    :input(rows, is_empty) => input(rows, is_empty)
    :highlight(row, x, width) => {
      "<rect x='{field_x(x)}' y='{row_top(row)}' width='{pixels(width)}' height='{line_height}' rx='3' fill='#0a84ff' opacity='.55'/>"
    }
    :line(row, x, width, text, direction) =>
      text_line(field_x(x), row_top(row), text, width, direction)
    :caret(row, x) => caret(span, row, x, scene.rate)
    :suggestion(word, is_forced) => keypad.suggestion(word, is_forced)
    :touch(touch) => keypad.touch(scene.layout, touch)
  }
}

fn field_x(units: Int) -> F64 { F64(field_text_left * 1000 + units * font_size) / 1000.0 }

fn row_top(row: Int) -> Int { keypad.top - 2 * padding - (row + 1) * line_height }

// Giving the length keeps the text inside its bubble, whichever font the viewer has.
fn text_line(left: F64, top: Int, text: Str, width: Int, direction: Direction) -> Html {
  "<text x='{left}' y='{top + font_size}' direction='{direction.svg_name}' text-anchor='{direction.left_side}' textLength='{pixels(width)}' lengthAdjust='spacingAndGlyphs'>{text}</text>"
}

// The caret is steady while the typist is busy, and blinks in the pauses. One that moves on before
// it would first go out needs no animation.
fn caret(span: Span, row: Int, x: Int, rate: Rate) -> Html {
  bar: Html = "<rect x='{field_x(x)}' y='{row_top(row)}' width='2' height='{line_height}' rx='1' fill='#0a84ff'/>"
  start = rate.change_micros(span.from)
  until =
    span.until else return "<g class='blink' style='--at:{ms(start)}ms;--times:infinite'>{bar}</g>"
  length = rate.change_micros(until) - start
  if length < blink_lit_micros { return bar }
  "<g class='blink' style='--at:{ms(start)}ms;--times:{length.ceil_div(blink_micros)}'>{bar}</g>"
}

fn field_outline(rows: Int) -> Outline {
  Outline {
    left: 14,
    top: row_top(rows - 1) - padding,
    width: 320,
    height: rows * line_height + 2 * padding,
  }
}

// Whatever `screen` may put in the field is inside it, and the field is clear of the keyboard.
pub proof fn field_holds_its_text(rows: Int, row: Int) {
  require 0 <= row < rows <= screen.max_rows

  spec outline = field_outline(rows)
  claim outline.holds(field_text_left, row_top(row), screen.reach)
  claim 0 <= outline.left and outline.left + outline.width <= screen_width
  claim header_bottom <= outline.top and outline.top + outline.height <= keypad.top
}

fn input(rows: Int, is_empty: Bool) -> Html {
  Outline { left, top, width, height } = field_outline(rows)
  hint: Html = if is_empty {
    "<text x='33' y='{row_top(0) + font_size}' fill='#636366'>Message</text>"
  } else {
    ""
  }

  button = if is_empty { "#3a3a3c" } else { "#0a84ff" }
  """
    <rect x="{left}" y="{top}" width="{width}" height="{height}" rx="19" fill="#101012" stroke="#3a3a3c"/>{hint}<g transform="translate(360 {row_top(0) + line_height / 2})"><circle r="{send_button_radius}" fill="{button}"/><path d="M0 8V-8M-7-1 0-8 7-1" fill="none" stroke="#fff" stroke-width="2.5" stroke-linecap="round" stroke-linejoin="round"/></g>
    """
}

// A bubble is drawn once, at its place in one long column. `bottom` is where it ends there.
// It pushes the column up on the frame `pushes_at`, unless the dots had already made room for it.
data Bubble { shape: Html, bottom: Int, is_sent: Bool, pushes_at: Int? }

// One person's bubbles stand closer together.
fn gap_below(above: read Bubble?, is_sent: Bool) -> Int {
  if above?.is_sent == is_sent { 4 } else { 12 }
}

fn stack_bubbles(messages: [Message]) -> List<Bubble> {
  var bubbles = List<Bubble>(), bottom = 0
  for at, message in messages {
    top = bottom + gap_below(bubbles.last(), message.is_sent)
    (shape, height) = bubble(message)
    bottom = top + height
    bubbles.push(Bubble {
      shape: "<g id='m{at}' transform='translate(0 {top})'>{shape}</g>\n",
      bottom,
      is_sent: message.is_sent,
      pushes_at: if message.replaces_dots and height <= dots_height { none } else { message.frame },
    })
  }

  bubbles
}

// A bubble's outline, whose top is at 0, and its lines from the first.
fn lay_out(message: Message) -> (Outline, List<Placed>) {
  // No text spills out of the bubble, and the bubble is on its sender's side of the screen.
  claim every line in result.1 { result.0.holds(line.left, line.top, line.width) }
  claim if message.is_sent {
    result.0.left > screen_width / 5 and result.0.left + result.0.width == screen_width - margin
  } else {
    result.0.left == margin and result.0.left + result.0.width < screen_width * 4 / 5
  }

  metrics = typeset.measure(message.glyphs)
  lines =
    typeset.wrap(metrics, bubble_width).map(line => typeset.ink(message.glyphs, metrics, line))
  widest = lines.map(((_, width)) => width).max() else panic("there's always a line")
  text_width = whole_pixels(widest)
  (width, height) = (max(text_width + 26, 42), lines.size * line_height + 2 * padding)
  left = if message.is_sent { screen_width - margin - width } else { margin }
  direction = typeset.direction_of(message.glyphs)
  placed = List.filled_by(lines.size, at => Placed {
    left: left
      + (width - text_width) / 2
      + direction.left_of(0, whole_pixels(lines[at].1), text_width),
    top: padding + at * line_height,
    text: lines[at].0,
    width: lines[at].1,
    direction,
  })

  (Outline { left, top: 0, width, height }, placed)
}

// Returns the bubble's height too.
fn bubble(message: Message) -> (Html, Int) {
  (outline, lines) = lay_out(message)
  texts =
    lines.map(line => text_line(F64(line.left), line.top, line.text, line.width, line.direction))
  shape: Html = "{backdrop(outline, message.is_sent)}{texts}"
  (shape, outline.height)
}

// An empty bubble, whose top is at 0. The tail points to the side that it came from.
fn backdrop(outline: Outline, is_sent: Bool) -> Html {
  Outline { left, width, height, .. } = outline
  (color, tail_x, facing) = if is_sent {
    ("#0a84ff", left + width, 1)
  } else {
    ("#2c2c2e", left, -1)
  }

  """
    <g fill="{color}"><rect x="{left}" width="{width}" height="{height}" rx="19"/><path transform="translate({tail_x} {height}) scale({facing} 1)" d="M0-19C0-8 1-4 6 0-2 1-9-2-14-8Z"/></g>
    """
}

// The dots' bubble, for as long as `span` lasts. They pulse in time from the frame `since`, so they
// don't start over when the field grows.
fn dots_bubble(span: Span, top: Int, since: Int, rate: Rate) -> Html {
  start = rate.change_micros(since)
  until = span.until else panic("a message replaces the dots")
  times = (rate.change_micros(until) - start).ceil_div(pulse_micros)
  circles = List.filled_by(3, at => {
    circle: Html = "<circle class='pulse' cx='{margin + dots_width / 2 + 13 * (at - 1)}' cy='{dots_height / 2}' r='4.5' fill='#aeaeb2' opacity='.4' style='--at:{ms(start + at * pulse_lag_micros)}ms;--times:{times}'/>"
    circle
  })

  back = backdrop(Outline { left: margin, top: 0, width: dots_width, height: dots_height }, false)
  "<g class='dots' transform='translate(0 {top})'>{back}{circles}</g>"
}

// Places the column so that its last bubble, or that of the dots, is just above the field.
fn conversation(span: Span, bubbles: [Bubble], rows: Int, dots: Int?, rate: Rate) -> Html {
  floor = field_outline(rows).top - gap_above_field
  room = if dots is none { 0 } else { gap_below(bubbles.last(), false) + dots_height }
  shift = floor - room - (bubbles.last()?.bottom else 0)

  // A bubble that ends just under the header is still seen while the conversation settles.
  var in_view = List<Html>()
  for at in bubbles.partition_point(
    bubble => bubble.bottom + shift <= header_bottom - settle_distance
  )..bubbles.size {
    in_view.push("<use href='#m{at}' y='{shift}'/>")
  }

  if dots is some(since) {
    in_view.push(dots_bubble(span, floor - dots_height, since, rate))
  }

  pushed_at = dots else bubbles.last()?.pushes_at
  if pushed_at != span.from or span.from == 0 { return "{in_view}" }
  "<g class='settle' style='--at:{ms(rate.change_micros(span.from))}ms'>{in_view}</g>"
}

// This is drawn last, so the conversation scrolls under it.
fn header(scene: Scene) -> Html {
  initial = unicode.upper(unicode.first_graphemes(scene.contact, 1))
  direction = typeset.direction_of(glyphs_of(scene.contact))
  """
    <rect width="{screen_width}" height="{header_bottom}" fill="#161618"/>
    <path d="M0 {header_bottom}H{screen_width}" stroke="#2c2c2e"/>
    <text x="34" y="31" font-size="16" font-weight="bold">{unicode.truncate(scene.clock, 12)}</text>
    <path d="M298 31v-4M303 31v-6M308 31v-9M313 31v-12" stroke="#fff" stroke-width="3"/>
    <rect x="331" y="19" width="25" height="12" rx="3.5" fill="none" stroke="#8e8e93"/>
    <rect x="333" y="21" width="13" height="8" rx="2"/>
    <path d="M32 66 21 77 32 88" fill="none" stroke="#0a84ff" stroke-width="3" stroke-linecap="round" stroke-linejoin="round"/>
    <circle cx="{screen_middle}" cy="70" r="24" fill="#7c808c"/>
    <text x="{screen_middle}" y="78" font-size="23" text-anchor="middle">{initial}</text>
    <text x="{screen_middle}" y="113" font-size="13" direction="{direction.svg_name}" text-anchor="middle">{unicode.truncate(scene.contact, 28)}</text>
    """
}
