import random
import unicode
import ./log_reader { Row, characters, replay }
import ./pipeline { log_of }
import ./samples { Sample }

// The drafts and cues that the log amounts to, written as lines of a scene.
fn story_of(rows: [Row]) -> List<Text> {
  var story = List<Text>()
  for row in rows {
    match row.event {
      "draft" => story.push("draft: {row.field.join("")}")
      "send" => story.push("send {row.frame}: {row.removed.join("")}")
      "receive" => story.push("receive {row.frame}: {row.text}")
      "end" => story.push("end {row.frame}")
      else => {}
    }
  }

  story
}

test "the log of a message typed at top speed" {
  expect log_of("draft: a ,\ndraft: a\nsend 22", 1) == """
    frame,seconds,event,text,number,reason
    5,0.208,key,a,,script
    7,0.292,space,,,script
    9,0.375,key,",",,script
    10,0.417,draft,"a ,",,script
    16,0.667,backspace,,,script
    17,0.708,backspace,,,script
    18,0.750,draft,a,,script
    22,0.917,send,a,,script

    """
}

test "replaying the log gives every draft in order, and each message on its frame" (
  sample: Sample,
) {
  staged = sample.stage()
  rows = replay(log_of("{staged.script}draft: Never mind\nend 999999999", sample.seed))
  expect story_of(rows) == staged.story + ["draft: Never mind", "end 999999999"]
  for row in rows {
    ms = F64(row.frame) * 1e6 / F64(sample.fps.thousandths)
    expect row.seconds.to_float() is some(seconds) and (seconds * 1000.0 - ms).abs() < 0.501
  }
}

// The row of a character's key, and how many keys its middle is from the middle of that row.
fn place_of(rows: Str, character: Str) -> (Int, F64) {
  for row, keys in rows.words().map(characters) {
    if keys.find(unicode.lower_simple(character)) is some(at) {
      return (row, F64(at) + 0.5 - F64(keys.size) / 2.0)
    }
  }

  panic("{character} has no key")
}

// Returns how many slips there are. What was meant is the key that follows a slip's backspaces.
fn check_slips(rows: [Row], keys: Str) -> Int {
  runs = rows.chunks_by(row => row.reason == "slip")
  for at, run in runs {
    if run[0].reason != "slip" { continue }
    mending = runs[at + 1][..run.size + 1]
    expect mending.all(row => row.reason == "repair")
    expect mending[..run.size].all(row => row.event == "backspace")

    (hit, meant) = (run[0].text, mending[run.size].text)
    expect hit != meant
    if unicode.lower(meant) == meant {
      expect unicode.lower(hit) == hit
    } else {
      expect unicode.upper(hit) == hit
    }

    // Σ is the capital of two keys.
    (row, across) = place_of(keys, meant)
    expect (if hit == "Σ" { characters("σς") } else { characters(hit) }).any(key => {
      (hit_row, hit_across) = place_of(keys, key)
      apart = (across - hit_across).abs()
      if hit_row == row { apart == 1.0 } else { (hit_row - row).abs() == 1 and apart < 1.0 }
    })
  }

  runs.count(run => run[0].reason == "slip")
}

test "each slip in the log is on a key that touches the one that was meant" (sample: Sample) {
  set_time_limit(120s)
  staged = sample.stage()

  // This long draft has every key, so that the test can't pass for want of slips.
  every_key = "{sample.layout.rows} {unicode.upper(sample.layout.rows)} ".repeat(3)
  script = "{staged.script}mood: tipsy\ndraft: {every_key}\nsend 999999999"
  expect check_slips(replay(log_of(script, sample.seed)), sample.layout.rows) > 0
}

// A sign can't stand alone, but joins the letter before it.
table Keycap   | plain: Str | shifted: Str | is_sign: Bool {
  dotless      | "ı"        | "I"          | false
  dotted       | "i"        | "İ"          | false
  latin        | "a"        | "A"          | false
  ringed       | "å"        | "Å"          | false
  hindi        | "ब"        | "ब"          | false
  hindi_vowel  | "\u{93e}"  | "\u{93e}"    | true
  hindi_joiner | "\u{94d}"  | "\u{94d}"    | true
  thai         | "ด"        | "ด"          | false
  thai_tone    | "\u{e49}"  | "\u{e49}"    | true
  emoji        | "👍🏽"       | "👍🏽"         | false
}

test "on a layout with signs and unusual capitals, slips touch and can be backspaced" (seed: Int) {
  set_time_limit(120s)
  var caps = Keycap.all.list(), rng = random.new(seed)
  rng.shuffle(edit caps)
  layout = caps.chunks(5).map(row => row.map(cap => "{cap.plain}").join("")).join(" ")
  draft = caps.filter(cap => not cap.is_sign).map(cap => "{cap.plain}{cap.shifted}").join("")
  script = "layout: {layout}\nmood: tipsy\ndraft: {draft.repeat(12)}\nsend 100000"
  rows = replay(log_of(script, seed))
  runs = rows.chunks_by(row => row.reason == "slip")
  expect runs.size > 1
  for at, run in runs {
    if run[0].reason != "slip" { continue }
    expect run.all(row => characters(row.field.join("")) == row.field)

    [hit, meant] = [run[0].text, runs[at + 1][run.size].text].map(text => {
      caps.find_where(cap => text == cap.plain or text == cap.shifted) else panic("not a key")
    }) else panic("expected two")

    expect (hit / 5 - meant / 5).abs() + (hit % 5 - meant % 5).abs() == 1
  }
}

// Whether adding, removing or replacing `limit` characters or fewer turns one into the other.
fn is_within(limit: Int, from: [Text], to: [Text]) -> Bool {
  if from.is_empty() or to.is_empty() { return from.size + to.size <= limit }
  if from[0] == to[0] { return is_within(limit, from[1..], to[1..]) }
  limit > 0
    and (is_within(limit - 1, from[1..], to[1..])
      or is_within(limit - 1, from[1..], to)
      or is_within(limit - 1, from, to[1..]))
}

// The rule in NOTES.md.
fn is_close(typed: Str, listed: Str) -> Bool {
  (from, to) = (characters(unicode.lower(typed)), characters(unicode.lower(listed)))
  from != to and is_within(min(from.size / 3, 3), from, to)
}

// Returns each word that was swapped, and what it became.
fn check_swaps(rows: [Row], list: [Text]) -> List<(Text, Text)> {
  var swaps = List<(Text, Text)>()
  for at, row in rows {
    if row.event != "autocorrect" { continue }
    (typed, listed) = (row.removed.join(""), unicode.lower(row.text))
    expect list.any(word => unicode.lower(word) == listed) and is_close(typed, listed)
    expect not swaps.any(((_, earlier)) => unicode.lower(earlier) == listed)

    // It took a whole word. One that's typed in front of another is ended by the next key.
    start = row.cursor - characters(row.text).size
    ended = if rows[at + 1].reason == "autocorrect" { rows[at + 1] } else { row }
    for beside in [row.field.get(start - 1), ended.field.get(row.cursor)] {
      expect not (beside else " ")[0].is_letter()
    }

    swaps.push((typed, row.text))
  }

  swaps
}

test "each autocorrection in the log is a close word from the list, used once" (sample: Sample) {
  rows = replay(log_of(sample.stage().script, sample.seed))
  _ = check_swaps(rows, samples.words)
}

// With so few letters, words are often close, or the same but for their case.
type Letter = a | b | capital_a
type Word = List<Letter> where 1 <= it.size <= 13

fn spelled(word: [Letter]) -> Text {
  word.map(letter => if letter is :capital_a { "A" } else { "{letter.name}" }).join("")
}

test "with time to spare, a word is swapped just when an unused word is close to it" (
  list: List<Word>,
  messages: [List<Word>; 2],
  seed: Int,
) {
  listed = list.first_items(6).map(word => spelled(word))
  var script = "words: {listed.join(" ")}\n", typed = List<Text>()
  for at, message in messages {
    words = message.first_items(6).map(word => spelled(word))
    script += "draft: {words.join(" ")}.\nsend {(at + 1) * 100_000}\n"
    typed.extend(words)
  }

  var swaps = check_swaps(replay(log_of(script, seed)), listed)
  var unused = listed.map(word => unicode.lower(word))
  for word in typed {
    if not unused.any(other => is_close(word, other)) { continue }
    expect swaps.first()?.0 == word
    (_, used) = swaps.remove(0)
    unused.retain(other => other != unicode.lower(used))
  }

  expect swaps.is_empty()
}

// Editors differ in whether an accent is a code point of its own, and in how an apostrophe curls.
data Encoding { splits_accents: Bool, curls_apostrophes: Bool }

fn Encoding.write(self, text: Str) -> Text {
  accented = if @splits_accents { unicode.nfd(text) } else { unicode.nfc(text) }
  if @curls_apostrophes { accented.replace("'", "’") } else { accented.replace("’", "'") }
}

const usual_encoding = Encoding { splits_accents: false, curls_apostrophes: false }

type Phrase = List<Accented> where 1 <= it.size <= 12

table Accented | text: Str {
  cafe         | "café"
  cafes        | "Cafés"
  plain        | "cafe"
  dont         | "don't"
  wont         | "won't"
  year         | "ÅRÅT"
  street       | "οδός"
  shouted      | "ΟΔΌΣ"
}

test "the mistakes are the same however the layout, the list and the draft are encoded" (
  list: Phrase,
  draft: Phrase,
  encodings: [Encoding; 3],
  seed: Int,
) {
  mistakes = [[usual_encoding; 3], encodings].map(encoded => {
    script = """
      mood: tipsy
      layout: {encoded[0].write("éwårtyuiop asdfghjkl zxcvbnm")}
      words: {encoded[1].write(list.map(word => "{word.text}").join(" "))}
      draft: {encoded[2].write(draft.map(word => "{word.text}").join(" "))}
      send 100000
      """
    replay(log_of(script, seed))
      .filter(row => row.reason is "slip" | "autocorrect")
      .map(row => usual_encoding.write("{row.event} {row.text}"))
  })

  expect mistakes[0] == mistakes[1]
}

// Two close words, in a script that puts spaces between its words.
table Pair | typed: Str | listed: Str {
  english  | "sorry"    | "worry"
  short    | "its"      | "it"
  joined   | "can’t"    | "cant"
  french   | "l'été"    | "l'êté"
  russian  | "прости"   | "просто"
  hebrew   | "סליחה"    | "שליחה"
  hindi    | "मतलब"     | "मतलबी"
  korean   | "사과해"   | "사랑해"
}

const marks: List<Text> = characters("'’‘\"“”«»(),.!?-…*😢 ")

test "a word is swapped whole and alone, whatever marks are around it" (
  pair: Pair,
  around: [List<u8>; 2],
  seed: Int,
) {
  [opening, closing] = around.map(
    picks => picks.first_items(2).map(n => marks[n % marks.size]).join("")
  ) else panic("expected two")
  script = "words: {pair.listed}\ndraft: I {opening}{pair.typed}{closing}\nsend 100000"
  swaps = replay(log_of(script, seed)).filter(row => row.event == "autocorrect")
  expect swaps.map(row => (row.removed.join(""), row.text)) == [("{pair.typed}", "{pair.listed}")]
}

const example: Str = embed "../examples/apology.scene"

test "every draft in the example stays up long enough to be read" (seed: Int) {
  rows = replay(log_of(example, seed)).filter(row => row.event != "dots")
  for at, row in rows {
    // That's a second, and a frame for each character.
    if row.event == "draft" and not row.field.is_empty() {
      expect rows[at + 1].frame - row.frame >= 24 + row.field.size
    }
  }
}
