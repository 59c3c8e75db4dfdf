// The example that README.md runs.
import ./log_reader { replay }
import ./pipeline { log_of }

const example: Str = embed "../examples/apology.scene"

test "every draft in the example stays up long enough to be read" (seed: Int) {
  rows = replay(log_of(example, seed)).filter(row => row.event != "dots")
  for at, row in rows {
    // That's a second, and a frame for each character.
    if row.event == "draft" and not row.field.is_empty() {
      expect rows[at + 1].frame - row.frame >= 24 + row.field.size
    }
  }
}
