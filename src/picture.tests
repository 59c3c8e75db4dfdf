import ./pipeline { svg_of }
import ./samples { Piece, phrase }
import ./scene

test "text from the scene can't become markup" {
  svg = svg_of("contact: <b>\nclock: <i>\nreceive 0: <script>&\ndraft: <u>\nsend 99")
  expect not svg.contains(each("<b>", "<i>", "<script", "<u>"))
  expect svg.contains("&lt;script&gt;&amp;")
}

test "a bubble is revealed a quarter of a frame before its cue" {
  svg = svg_of("fps: 25\ndraft: hi\nsend 100")
  expect svg.contains(
    "<g class='from' style='--at:3990ms'><g class='settle' style='--at:3990ms'><use"
  )
}

test "a bubble grows to hold its lines" {
  message = Message { glyphs: glyphs_of("so very ".repeat(12)), is_sent: true, frame: 0 }
  (shape, height) = bubble(message)
  expect shape.text().count("<text") == 3 and height == 3 * 22 + 16
}

test "a bubble has all of its message, but for spaces that end a line" (
  pieces: List<Piece>,
  is_sent: Bool,
) {
  message = phrase(pieces)
  (_, lines) = lay_out(Message { glyphs: glyphs_of(message), is_sent, frame: 0 })
  var rest = message[..]
  for at, line in lines {
    while at > 0 and rest.starts_with(" ") and not rest.starts_with(line.text) { rest = rest[1..] }
    expect rest.starts_with(line.text)
    expect line.width == typeset.total_width(typeset.measure(glyphs_of(line.text)))
    expect at == 0 or line.top == lines[at - 1].top + 22
    rest = rest[line.text.size..]
  }

  expect rest.is_empty()
}

test "a bubble's Hindi and Korean words stay whole" {
  message = each(
    "मुझे बहुत अफ़सोस है कि मैं कल रात तुम्हारे कार्यक्रम में नहीं आ सका",
    "미안해 어제 밤에 못 가서 정말 미안해 다음에는 꼭 갈게 약속할게 정말로",
  )
  (_, lines) = lay_out(Message { glyphs: glyphs_of(message), is_sent: false, frame: 0 })
  expect lines.size > 1 and lines.map(line => line.text).join(" ") == message
}

test "any text that a scene may hold can be typed and drawn" (texts: [Text; 2]) {
  // A line break would end the text, and start another line of the scene.
  (first, second) = (texts[0].replace("\n", " "), texts[1].replace("\n", " "))
  script = "contact: {first}\nwords: {first}\nreceive 0: ?{second}\ndraft: {first}\ndraft: {second}?\nsend 999999"
  svg = svg_of(script) catch scene.ScriptError(_) { return }
  expect svg.contains("#m1")
}

test "only the bubbles in view are placed" {
  script = List.filled_by(100, frame => "receive {frame}: Hello?").join("\n")
  last = svg_of(script).lines().last_where(line => line.contains("<use")) else panic("no bubbles")
  expect last.contains("#m99") and last.count("<use") == 9
}

test "only a scene that shows the dots has their style" {
  expect svg_of("dots for 5\nreceive 9: a").contains("@keyframes pulse")
  expect not svg_of("receive 9: a").contains("pulse")
  expect svg_of("dots for 5\nreceive 0: a") == svg_of("receive 0: a")
}

test "the dots push the conversation up, and their message only does if it needs more room" {
  (message, pushes) = each(("Well?", false), ("so very ".repeat(12), true))
  svg = svg_of("fps: 25\nreceive 0: a\ndots for 50\nreceive 100: {message}")
  expect svg.contains("<g class='settle' style='--at:1990ms'><use")
  expect svg.contains("<g class='settle' style='--at:3990ms'><use") == pushes
}

test "the dots keep pulsing in time while the field grows" {
  svg = svg_of(
    "fps: 25\nreceive 50: a\ndraft: {"so very ".repeat(12)}\ndots for 2950\nreceive 3000: b"
  )
  bubbles = svg.lines().filter(line => line.contains("class='dots'"))
  expect bubbles.size >= 3 and bubbles.all(line => line.contains("--at:1990ms;--times:"))

  // That's enough pulses of 1.2 seconds to last for 118.
  expect bubbles.last()?.count("--times:99'") == 3
}

test "the blinks, pulses and slides are reckoned as the styles animate them" {
  (sheet, pulse) = (style.xml(), pulse_style.xml())
  expect sheet.contains("animation: blink {ms(blink_micros) / 1000.0}s ")
  expect sheet.contains("blink \{ {F64(100 * blink_lit_micros) / F64(blink_micros)}%, to ")
  expect sheet.contains("translateY({settle_distance}px)")
  expect pulse.contains("animation: pulse {ms(pulse_micros)}ms ")
}
