// Slips, as the log shows them.
import unicode
import ./log_reader { Row, characters, replay }
import ./pipeline { log_of }
import ./samples { Sample }

// The row of a character's key, and how many keys its middle is from the middle of that row.
fn place_of(rows: Str, character: Str) -> (Int, F64) {
  for row, keys in rows.words().map(characters) {
    if keys.find(unicode.lower_simple(character)) is some(at) {
      return (row, F64(at) + 0.5 - F64(keys.size) / 2.0)
    }
  }

  panic("{character} has no key")
}

// Returns how many slips there are. What was meant is the key that follows a slip's backspaces.
fn check_slips(rows: [Row], keys: Str) -> Int {
  runs = rows.chunks_by(row => row.reason == "slip")
  for at, run in runs {
    if run[0].reason != "slip" { continue }
    mending = runs[at + 1][..run.size + 1]
    expect mending.all(row => row.reason == "repair")
    expect mending[..run.size].all(row => row.event == "backspace")

    (hit, meant) = (run[0].text, mending[run.size].text)
    expect hit != meant
    if unicode.lower(meant) == meant {
      expect unicode.lower(hit) == hit
    } else {
      expect unicode.upper(hit) == hit
    }

    // Σ is the capital of two keys.
    (row, across) = place_of(keys, meant)
    expect (if hit == "Σ" { characters("σς") } else { characters(hit) }).any(key => {
      (hit_row, hit_across) = place_of(keys, key)
      apart = (across - hit_across).abs()
      if hit_row == row { apart == 1.0 } else { (hit_row - row).abs() == 1 and apart < 1.0 }
    })
  }

  runs.count(run => run[0].reason == "slip")
}

test "each slip in the log is on a key that touches the one that was meant" (sample: Sample) {
  set_time_limit(120s)
  staged = sample.stage()

  // This long draft has every key, so that the test can't pass for want of slips.
  every_key = "{sample.layout.rows} {unicode.upper(sample.layout.rows)} ".repeat(3)
  script = "{staged.script}mood: tipsy\ndraft: {every_key}\nsend 999999999"
  expect check_slips(replay(log_of(script, sample.seed)), sample.layout.rows) > 0
}

// A sign can't stand alone, but joins the letter before it.
table Keycap   | plain: Str | shifted: Str | is_sign: Bool {
  dotless      | "ı"        | "I"          | false
  dotted       | "i"        | "İ"          | false
  latin        | "a"        | "A"          | false
  ringed       | "å"        | "Å"          | false
  hindi        | "ब"        | "ब"          | false
  hindi_vowel  | "\u{93e}"  | "\u{93e}"    | true
  hindi_joiner | "\u{94d}"  | "\u{94d}"    | true
  thai         | "ด"        | "ด"          | false
  thai_tone    | "\u{e49}"  | "\u{e49}"    | true
  emoji        | "👍🏽"       | "👍🏽"         | false
}

test "on a layout with signs and unusual capitals, slips touch and can be backspaced" (seed: Int) {
  set_time_limit(120s)
  var caps = Keycap.all.list(), rng = random.new(seed)
  rng.shuffle(edit caps)
  layout = caps.chunks(5).map(row => row.map(cap => "{cap.plain}").join("")).join(" ")
  draft = caps.filter(cap => not cap.is_sign).map(cap => "{cap.plain}{cap.shifted}").join("")
  script = "layout: {layout}\nmood: tipsy\ndraft: {draft.repeat(12)}\nsend 100000"
  rows = replay(log_of(script, seed))
  runs = rows.chunks_by(row => row.reason == "slip")
  expect runs.size > 1
  for at, run in runs {
    if run[0].reason != "slip" { continue }
    expect run.all(row => characters(row.field.join("")) == row.field)

    [hit, meant] = [run[0].text, runs[at + 1][run.size].text].map(text => {
      caps.find_where(cap => text == cap.plain or text == cap.shifted) else panic("not a key")
    }) else panic("expected two")

    expect (hit / 5 - meant / 5).abs() + (hit % 5 - meant % 5).abs() == 1
  }
}
