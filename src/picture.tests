import ./performance
import ./scene

fn svg_of(script: Str) -> Text {
  parsed = scene.parse(script)
  draw(parsed, screen.film(performance.perform(parsed, 1), parsed.rate))
}

test "text from the scene can't become markup" {
  svg = svg_of("contact: <b>\nclock: <i>\nreceive 0: <script>&\ndraft: <u>\nsend 99")
  expect not svg.contains(each("<b>", "<i>", "<script", "<u>"))
  expect svg.contains("&lt;script&gt;&amp;")
}

test "a bubble is revealed a quarter of a frame before its cue" {
  svg = svg_of("fps: 25\ndraft: hi\nsend 100")
  expect svg.contains(
    "<g class='from' style='--at:3990ms'><g class='settle' style='--at:3990ms'><use"
  )
}

test "a bubble grows to hold its lines" {
  message = Message { glyphs: glyphs_of("so very ".repeat(12)), is_sent: true, frame: 0 }
  (shape, height) = bubble(message)
  expect shape.text().count("<text") == 3 and height == 3 * 22 + 16
}

test "only the bubbles in view are placed" {
  script = List.filled_by(100, frame => "receive {frame}: Hello?").join("\n")
  last = svg_of(script).lines().last_where(line => line.contains("<use")) else panic("no bubbles")
  expect last.contains("#m99") and last.count("<use") == 9
}
