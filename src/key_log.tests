import random
import unicode
import ./log_reader { Row, characters, replay }
import ./mood { Mood }
import ./pipeline { log_of }
import ./samples { Keys, Piece, Sample, phrase, with_dots }

// The drafts and cues that the log amounts to, written as lines of a scene.
fn story_of(rows: [Row]) -> List<Text> {
  var story = List<Text>()
  for row in rows {
    match row.event {
      "draft" => story.push("draft: {row.field.join("")}")
      "send" => story.push("send {row.frame}: {row.removed.join("")}")
      "receive" => story.push("receive {row.frame}: {row.text}")
      "end" => story.push("end {row.frame}")
      else => {}
    }
  }

  story
}

test "the log of a message typed at top speed" {
  expect log_of("draft: a ,\ndraft: a\nsend 22", 1) == """
    frame,seconds,event,text,number,reason
    5,0.208,key,a,,script
    7,0.292,space,,,script
    9,0.375,key,",",,script
    10,0.417,draft,"a ,",,script
    16,0.667,backspace,,,script
    17,0.708,backspace,,,script
    18,0.750,draft,a,,script
    22,0.917,send,a,,script

    """
}

test "the log of a held draft, and of a cued one that ends the scene" (seed: Int) {
  expect log_of("fps: 25\ndraft: Hi\nhold for 50\nsend 58\ndraft 67: Oh\n", seed) == """
    frame,seconds,event,text,number,reason
    5,0.200,key,H,,script
    7,0.280,key,i,,script
    8,0.320,draft,Hi,,script
    58,2.320,send,Hi,,script
    64,2.560,key,O,,script
    66,2.640,key,h,,script
    67,2.680,draft,Oh,,script

    """
}

test "the log of a start, a cued draft and a hold, all at top speed" (seed: Int) {
  expect log_of("fps: 25\nstart 50\ndraft 53: No\nhold for 40\ndraft: Ok\nsend 105\n", seed) == """
    frame,seconds,event,text,number,reason
    50,2.000,key,N,,script
    52,2.080,key,o,,script
    53,2.120,draft,No,,script
    93,3.720,backspace,,,script
    94,3.760,backspace,,,script
    98,3.920,key,O,,script
    100,4.000,key,k,,script
    101,4.040,draft,Ok,,script
    105,4.200,send,Ok,,script

    """
}

test "the log of a draft that waits in the field for a start" (seed: Int) {
  script = "fps: 25\nmood: sad\ndraft 12: Hi\nreceive 30: Well?\nstart 80\ndraft: Hi x\nsend 90\n"
  expect log_of(script, seed) == """
    frame,seconds,event,text,number,reason
    8,0.320,key,H,,script
    11,0.440,key,i,,script
    12,0.480,draft,Hi,,script
    30,1.200,receive,Well?,,script
    80,3.200,space,,,script
    83,3.320,key,x,,script
    84,3.360,draft,Hi x,,script
    90,3.600,send,Hi x,,script

    """
}

test "after a start, the time that's left over passes with the last draft in the field" (
  seed: Int,
) {
  script = """
    start 24
    draft: I'm sorry you feel that I missed your big night
    hold for 72
    draft: I'm sorry that I missed your big night
    {each("send 2000", "receive 2000: ?", "end 2000", "start 2000\ndraft 3000:")}
    """
  rows = replay(log_of(script, seed)).filter(row => row.frame <= 2000)
  held = rows.find_where(row => row.event == "draft") else panic("no draft")
  expect rows[0].frame == 24 and rows[held + 1].frame - rows[held].frame >= 72

  [finished, cue] = rows.last_items(2) else panic("expected two")
  expect finished.event == "draft" and finished.frame < 1200 and cue.frame == 2000
}

test "replaying the log gives every draft in order, and each message on its frame" (
  sample: Sample,
) {
  staged = sample.stage()
  rows = replay(log_of("{staged.script}draft: Never mind\nend 999999999", sample.seed))
  expect story_of(rows) == staged.story + ["draft: Never mind", "end 999999999"]
  for row in rows {
    ms = F64(row.frame) * 1e6 / F64(sample.fps.thousandths)
    expect row.seconds.to_float() is some(seconds) and (seconds * 1000.0 - ms).abs() < 0.501
  }
}

test "each draft in the log is timed as the scene directs" (sample: Sample) {
  staged = sample.stage()
  rows = replay(log_of(staged.script, sample.seed))
  draft_rows = List.filled_by(rows.size, at => at).filter(at => rows[at].event == "draft")
  expect draft_rows.size == staged.timings.size
  var started: Int? = none  // the row of the latest start
  for number, timing in staged.timings {
    at = draft_rows[number]
    expect rows[at + 1].frame - rows[at].frame >= timing.hold
    if timing.start is some(frame) {
      first =
        (rows[..at].find_last_where(row => row.event is "draft" | "send" | "receive") else -1) + 1
      expect rows[first].frame == frame and is_keystroke(rows[first])
      started = first
    }

    if timing.cue is some(frame) {
      expect rows[at].frame == frame

      // Unless the draft is a repeat, its last keystroke is just before.
      may_be_early = started is some(first)
        and not rows[first..at].any(row => row.event is "send" | "receive")
        and not List.filled_by(at - first, n => first + n).any(n => is_pause(rows[n], rows[n + 1]))
      if at > 0 and is_keystroke(rows[at - 1]) and not may_be_early {
        expect rows[at - 1].frame == frame - 1
      }

      started = none
    }
  }
}

fn is_keystroke(row: Row) -> Bool { row.event is "key" | "space" | "backspace" | "cursor" }

// The rule in NOTES.md for a pause between words or between drafts.
fn is_pause(row: Row, next: Row) -> Bool {
  if row.event == "draft" { return true }
  if row.reason is "slip" | "autocorrect" or next.event is not "key" | "space" { return false }
  is_mark = row.event == "key" and ".,?!…".contains(row.text)
  row.event == "space"
    or (is_mark and (next.event == "space" or next.text.chars.any(char => unicode.is_letter(char))))
}

fn gaps_of(rows: [Row]) -> List<Int> {
  List.filled_by(rows.size - 1, at => rows[at + 1].frame - rows[at].frame)
}

// With a message in place of the start, the same strokes are made, and spaced as they always were.
test "after a start, only the gaps that get the leftover are longer than without it" (
  drafts: [List<Piece>; 2],
  suffix: u8,
  mood: Mood,
  layout: Keys,
  hold: u8,
  seed: Int,
) {
  last = "{phrase(drafts[0])}{["?!", ", oops", "…apple pope", "'s 1.5"][suffix % 4]}"
  regretted = if hold % 2 == 0 { "" } else { "draft: {phrase(drafts[1])}!\nhold for {hold}\n" }
  is_cued_draft = each(true, false)
  ending = if is_cued_draft { "draft 900000: {last}" } else { "draft: {last}\nsend 900000" }
  setup = "layout: {layout.setting}\nmood: {mood.name}\nwords: {samples.words.join(" ")}"
  body = "{regretted}{ending}"
  rows = replay(log_of("{setup}\nstart 50\n{body}", seed))
  plain = replay(log_of("{setup}\nreceive 50: ?\n{body}", seed))[1..]
  expect rows.map(row => row.field) == plain.map(row => row.field) and rows[0].frame == 50

  (gaps, usual) = (gaps_of(rows), gaps_of(plain))
  pauses = List.filled_by(gaps.size, at => is_cued_draft and is_pause(rows[at], rows[at + 1]))
  for at, gap in gaps {
    gets_leftover = if pauses.has(true) { pauses[at] } else { at == gaps.size - 1 }
    expect if gets_leftover { gap > usual[at] } else { gap == usual[at] }
  }
}

test "a word is never left half typed to fill the time before a cued draft" (seed: Int) {
  // On this layout, a slip can land on a comma or a full stop.
  script = "layout: dvorak\nmood: tipsy\nstart 50\ndraft 900000: {"people oppose ".repeat(6)}"
  rows = replay(log_of(script, seed))
  for at, gap in gaps_of(rows) {
    if gap > 100 {
      expect rows[at].field.join("").replace("people oppose ", "") is "" | "people "
    }
  }

  expect gaps_of(rows).last() == 1
}

test "a cued draft of one word stands finished early, after a start" (seed: Int) {
  rows = replay(
    log_of("start 50\ndraft 5000: {each("Sorry", "don't", "1,000", "What?!", "Well...")}", seed)
  )
  expect rows[0].frame == 50 and rows[rows.size - 2].frame < 500 and rows.last()?.frame == 5000
}

// Splits a cue, a hold or the dots around its number.
fn split_number(line: Str) -> (Text, Int, Text)? {
  (head, rest) = line.cut(':')
  (name, digits) = head.cut_last(' ')
  ("{name}", try (try digits).to_int(), rest.map(text => ":{text}") else "")
}

fn is_cue(name: Str) -> Bool { name is not "hold for" | "dots for" }

fn log_before(log: Str, frame: Int) -> List<Str> {
  log.lines()[1..].filter(row => (row.cut(',').0.to_int() else panic("no frame")) < frame)
}

// Making each number larger is enough, since making one smaller compares the same two scenes.
test "changing a cue's frame or a hold changes no row before the cue above it" (
  sample: Sample,
  dots: List<u8>,
  more: u8,
) {
  set_time_limit(120s)
  script = with_dots(sample.stage().script, dots)
  (lines, log) = (script.lines(), log_of(script, sample.seed))
  var above = 0
  for at, line in lines {
    (name, number, rest) = split_number(line) else continue

    // The cues below are spread out, so that the change leaves time for them.
    var changed = "{lines[..at].join("\n")}\n{name} {number + 1 + Int(more) * more}{rest}\n"
    for below, later in lines[at + 1..] {
      changed += if split_number(later) is some((cue, frame, text)) and is_cue(cue) {
        "{cue} {frame + (below + 1) * 1_000_000}{text}\n"
      } else {
        "{later}\n"
      }
    }

    expect log_before(log_of(changed, sample.seed), above) == log_before(log, above)
    if is_cue(name) { above = number }
  }
}

test "the log of dots between two messages" {
  script = "fps: 25\nreceive 0: Hello\ndots for 50\n# She thinks better of it.\nmood: sad\nreceive 100: Well?\n"
  expect log_of(script, 1) == """
    frame,seconds,event,text,number,reason
    0,0.000,receive,Hello,,script
    50,2.000,dots,,,script
    100,4.000,receive,Well?,,script

    """
}

test "the log of dots in the middle of a word, between its keys or on one's frame" (seed: Int) {
  (length, middle) = each(
    (3, "6,0.240,dots,,,script\n7,0.280,key,i,,script"),
    (2, "7,0.280,key,i,,script\n7,0.280,dots,,,script"),
  )
  expect log_of("fps: 25\ndraft: Hi\ndots for {length}\nreceive 9: Well?\n", seed) == """
    frame,seconds,event,text,number,reason
    5,0.200,key,H,,script
    {middle}
    8,0.320,draft,Hi,,script
    9,0.360,receive,Well?,,script

    """
}

test "the log of dots while a draft is held, and after it's sent" (seed: Int) {
  script = "fps: 25\ndraft: Hi\nhold for 50\ndots for 20\nreceive 58: Well?\nsend 62\ndots for 40\nreceive 150: Oh\n"
  expect log_of(script, seed) == """
    frame,seconds,event,text,number,reason
    5,0.200,key,H,,script
    7,0.280,key,i,,script
    8,0.320,draft,Hi,,script
    38,1.520,dots,,,script
    58,2.320,receive,Well?,,script
    62,2.480,send,Hi,,script
    110,4.400,dots,,,script
    150,6.000,receive,Oh,,script

    """
}

test "dots begin no earlier than frame 0, and have no row if they get no frame" {
  expect log_of("dots for {each(24, 25, 48, 999_999_999)}\nreceive 24: Hello\n", 1) == """
    frame,seconds,event,text,number,reason
    0,0.000,dots,,,script
    24,1.000,receive,Hello,,script

    """
  expect log_of("dots for 48\nreceive 0: Hello", 1) == log_of("receive 0: Hello", 1)
}

test "dots begin no earlier than the cue above, and come after the row on its frame" {
  (above, event) = each(
    ("receive 100: ?", "receive"),
    ("draft: a\nsend 100", "send"),
    ("draft 100: a\nhold for 5", "draft"),
    ("start 100\ndraft: 1", "key"),
  )
  rows = replay(log_of("{above}\ndots for {each(20, 21, 500)}\nreceive 120: Oh", 1))
  expect rows.filter(row => row.frame == 100).map(row => row.event) == [event, "dots"]
  expect rows.count(row => row.event == "dots") == 1
}

test "adding dots adds a row for each, where README.md says, and changes no other" (
  sample: Sample,
  dots: List<u8>,
) {
  plain = sample.stage().script
  script = with_dots(plain, dots)
  log = log_of(script, sample.seed)
  expect log.lines().filter(row => not row.contains(",dots,")) == log_of(plain, sample.seed).lines()

  var expected = List<Int>(), above = 0, length = 0
  for line in script.lines() {
    (name, number, _) = split_number(line) else continue
    if name == "dots for" { length = number }
    if not is_cue(name) { continue }
    if length > 0 and number > 0 { expected.push(max(number - length, above)) }
    above = number
    length = 0
  }

  expect replay(log).filter(row => row.event == "dots").map(row => row.frame) == expected
}

// The row of a character's key, and how many keys its middle is from the middle of that row.
fn place_of(rows: Str, character: Str) -> (Int, F64) {
  for row, keys in rows.words().map(characters) {
    if keys.find(unicode.lower_simple(character)) is some(at) {
      return (row, F64(at) + 0.5 - F64(keys.size) / 2.0)
    }
  }

  panic("{character} has no key")
}

// Returns how many slips there are. What was meant is the key that follows a slip's backspaces.
fn check_slips(rows: [Row], keys: Str) -> Int {
  runs = rows.chunks_by(row => row.reason == "slip")
  for at, run in runs {
    if run[0].reason != "slip" { continue }
    mending = runs[at + 1][..run.size + 1]
    expect mending.all(row => row.reason == "repair")
    expect mending[..run.size].all(row => row.event == "backspace")

    (hit, meant) = (run[0].text, mending[run.size].text)
    expect hit != meant
    if unicode.lower(meant) == meant {
      expect unicode.lower(hit) == hit
    } else {
      expect unicode.upper(hit) == hit
    }

    // Σ is the capital of two keys.
    (row, across) = place_of(keys, meant)
    expect (if hit == "Σ" { characters("σς") } else { characters(hit) }).any(key => {
      (hit_row, hit_across) = place_of(keys, key)
      apart = (across - hit_across).abs()
      if hit_row == row { apart == 1.0 } else { (hit_row - row).abs() == 1 and apart < 1.0 }
    })
  }

  runs.count(run => run[0].reason == "slip")
}

test "each slip in the log is on a key that touches the one that was meant" (sample: Sample) {
  set_time_limit(120s)
  staged = sample.stage()

  // This long draft has every key, so that the test can't pass for want of slips.
  every_key = "{sample.layout.rows} {unicode.upper(sample.layout.rows)} ".repeat(3)
  script = "{staged.script}mood: tipsy\ndraft: {every_key}\nsend 999999999"
  expect check_slips(replay(log_of(script, sample.seed)), sample.layout.rows) > 0
}

// A sign can't stand alone, but joins the letter before it.
table Keycap   | plain: Str | shifted: Str | is_sign: Bool {
  dotless      | "ı"        | "I"          | false
  dotted       | "i"        | "İ"          | false
  latin        | "a"        | "A"          | false
  ringed       | "å"        | "Å"          | false
  hindi        | "ब"        | "ब"          | false
  hindi_vowel  | "\u{93e}"  | "\u{93e}"    | true
  hindi_joiner | "\u{94d}"  | "\u{94d}"    | true
  thai         | "ด"        | "ด"          | false
  thai_tone    | "\u{e49}"  | "\u{e49}"    | true
  emoji        | "👍🏽"       | "👍🏽"         | false
}

test "on a layout with signs and unusual capitals, slips touch and can be backspaced" (seed: Int) {
  set_time_limit(120s)
  var caps = Keycap.all.list(), rng = random.new(seed)
  rng.shuffle(edit caps)
  layout = caps.chunks(5).map(row => row.map(cap => "{cap.plain}").join("")).join(" ")
  draft = caps.filter(cap => not cap.is_sign).map(cap => "{cap.plain}{cap.shifted}").join("")
  script = "layout: {layout}\nmood: tipsy\ndraft: {draft.repeat(12)}\nsend 100000"
  rows = replay(log_of(script, seed))
  runs = rows.chunks_by(row => row.reason == "slip")
  expect runs.size > 1
  for at, run in runs {
    if run[0].reason != "slip" { continue }
    expect run.all(row => characters(row.field.join("")) == row.field)

    [hit, meant] = [run[0].text, runs[at + 1][run.size].text].map(text => {
      caps.find_where(cap => text == cap.plain or text == cap.shifted) else panic("not a key")
    }) else panic("expected two")

    expect (hit / 5 - meant / 5).abs() + (hit % 5 - meant % 5).abs() == 1
  }
}

// Whether adding, removing or replacing `limit` characters or fewer turns one into the other.
fn is_within(limit: Int, from: [Text], to: [Text]) -> Bool {
  if from.is_empty() or to.is_empty() { return from.size + to.size <= limit }
  if from[0] == to[0] { return is_within(limit, from[1..], to[1..]) }
  limit > 0
    and (is_within(limit - 1, from[1..], to[1..])
      or is_within(limit - 1, from[1..], to)
      or is_within(limit - 1, from, to[1..]))
}

// The rule in NOTES.md.
fn is_close(typed: Str, listed: Str) -> Bool {
  (from, to) = (characters(unicode.lower(typed)), characters(unicode.lower(listed)))
  from != to and is_within(min(from.size / 3, 3), from, to)
}

// Returns each word that was swapped, and what it became.
fn check_swaps(rows: [Row], list: [Text]) -> List<(Text, Text)> {
  var swaps = List<(Text, Text)>()
  for at, row in rows {
    if row.event != "autocorrect" { continue }
    (typed, listed) = (row.removed.join(""), unicode.lower(row.text))
    expect list.any(word => unicode.lower(word) == listed) and is_close(typed, listed)
    expect not swaps.any(((_, earlier)) => unicode.lower(earlier) == listed)

    // It took a whole word. One that's typed in front of another is ended by the next key.
    start = row.cursor - characters(row.text).size
    ended = if rows[at + 1].reason == "autocorrect" { rows[at + 1] } else { row }
    for beside in [row.field.get(start - 1), ended.field.get(row.cursor)] {
      expect not (beside else " ")[0].is_letter()
    }

    swaps.push((typed, row.text))
  }

  swaps
}

test "each autocorrection in the log is a close word from the list, used once" (sample: Sample) {
  rows = replay(log_of(sample.stage().script, sample.seed))
  _ = check_swaps(rows, samples.words)
}

// With so few letters, words are often close, or the same but for their case.
type Letter = a | b | capital_a
type Word = List<Letter> where 1 <= it.size <= 13

fn spelled(word: [Letter]) -> Text {
  word.map(letter => if letter is :capital_a { "A" } else { "{letter.name}" }).join("")
}

test "with time to spare, a word is swapped just when an unused word is close to it" (
  list: List<Word>,
  messages: [List<Word>; 2],
  seed: Int,
) {
  listed = list.first_items(6).map(word => spelled(word))
  var script = "words: {listed.join(" ")}\n", typed = List<Text>()
  for at, message in messages {
    words = message.first_items(6).map(word => spelled(word))
    script += "draft: {words.join(" ")}.\nsend {(at + 1) * 100_000}\n"
    typed.extend(words)
  }

  var swaps = check_swaps(replay(log_of(script, seed)), listed)
  var unused = listed.map(word => unicode.lower(word))
  for word in typed {
    if not unused.any(other => is_close(word, other)) { continue }
    expect swaps.first()?.0 == word
    (_, used) = swaps.remove(0)
    unused.retain(other => other != unicode.lower(used))
  }

  expect swaps.is_empty()
}

// Editors differ in whether an accent is a code point of its own, and in how an apostrophe curls.
data Encoding { splits_accents: Bool, curls_apostrophes: Bool }

fn Encoding.write(self, text: Str) -> Text {
  accented = if @splits_accents { unicode.nfd(text) } else { unicode.nfc(text) }
  if @curls_apostrophes { accented.replace("'", "’") } else { accented.replace("’", "'") }
}

const usual_encoding = Encoding { splits_accents: false, curls_apostrophes: false }

type Phrase = List<Accented> where 1 <= it.size <= 12

table Accented | text: Str {
  cafe         | "café"
  cafes        | "Cafés"
  plain        | "cafe"
  dont         | "don't"
  wont         | "won't"
  year         | "ÅRÅT"
  street       | "οδός"
  shouted      | "ΟΔΌΣ"
}

test "the mistakes are the same however the layout, the list and the draft are encoded" (
  list: Phrase,
  draft: Phrase,
  encodings: [Encoding; 3],
  seed: Int,
) {
  mistakes = [[usual_encoding; 3], encodings].map(encoded => {
    script = """
      mood: tipsy
      layout: {encoded[0].write("éwårtyuiop asdfghjkl zxcvbnm")}
      words: {encoded[1].write(list.map(word => "{word.text}").join(" "))}
      draft: {encoded[2].write(draft.map(word => "{word.text}").join(" "))}
      send 100000
      """
    replay(log_of(script, seed))
      .filter(row => row.reason is "slip" | "autocorrect")
      .map(row => usual_encoding.write("{row.event} {row.text}"))
  })

  expect mistakes[0] == mistakes[1]
}

// Two close words, in a script that puts spaces between its words.
table Pair | typed: Str | listed: Str {
  english  | "sorry"    | "worry"
  short    | "its"      | "it"
  joined   | "can’t"    | "cant"
  french   | "l'été"    | "l'êté"
  russian  | "прости"   | "просто"
  hebrew   | "סליחה"    | "שליחה"
  hindi    | "मतलब"     | "मतलबी"
  korean   | "사과해"   | "사랑해"
}

const marks: List<Text> = characters("'’‘\"“”«»(),.!?-…*😢 ")

test "a word is swapped whole and alone, whatever marks are around it" (
  pair: Pair,
  around: [List<u8>; 2],
  seed: Int,
) {
  [opening, closing] = around.map(
    picks => picks.first_items(2).map(n => marks[n % marks.size]).join("")
  ) else panic("expected two")
  script = "words: {pair.listed}\ndraft: I {opening}{pair.typed}{closing}\nsend 100000"
  swaps = replay(log_of(script, seed)).filter(row => row.event == "autocorrect")
  expect swaps.map(row => (row.removed.join(""), row.text)) == [("{pair.typed}", "{pair.listed}")]
}

const example: Str = embed "../examples/apology.scene"

test "every draft in the example stays up long enough to be read" (seed: Int) {
  rows = replay(log_of(example, seed)).filter(row => row.event != "dots")
  for at, row in rows {
    // That's a second, and a frame for each character.
    if row.event == "draft" and not row.field.is_empty() {
      expect rows[at + 1].frame - row.frame >= 24 + row.field.size
    }
  }
}
