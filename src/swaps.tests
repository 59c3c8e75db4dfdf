// The words that autocorrect swaps, as the log shows them. What counts as close is worked out here
// afresh, with none of autocorrect.stet's code.
import unicode
import ./log_reader { Row, characters, replay }
import ./pipeline { log_of }
import ./samples { Sample }

// Whether adding, removing or replacing `limit` characters or fewer turns one into the other.
fn is_within(limit: Int, from: [Text], to: [Text]) -> Bool {
  if from.is_empty() or to.is_empty() { return from.size + to.size <= limit }
  if from[0] == to[0] { return is_within(limit, from[1..], to[1..]) }
  limit > 0
    and (is_within(limit - 1, from[1..], to[1..])
      or is_within(limit - 1, from[1..], to)
      or is_within(limit - 1, from, to[1..]))
}

// The rule in NOTES.md.
fn is_close(typed: Str, listed: Str) -> Bool {
  (from, to) = (characters(unicode.lower(typed)), characters(unicode.lower(listed)))
  from != to and is_within(min(from.size / 3, 3), from, to)
}

// Returns each word that was swapped, and what it became.
fn check_swaps(rows: [Row], list: [Text]) -> List<(Text, Text)> {
  var swaps = List<(Text, Text)>()
  for at, row in rows {
    if row.event != "autocorrect" { continue }
    (typed, listed) = (row.removed.join(""), unicode.lower(row.text))
    expect list.any(word => unicode.lower(word) == listed) and is_close(typed, listed)
    expect not swaps.any(((_, earlier)) => unicode.lower(earlier) == listed)

    // It took a whole word. One that's typed in front of another is ended by the next key.
    start = row.cursor - characters(row.text).size
    ended = if rows[at + 1].reason == "autocorrect" { rows[at + 1] } else { row }
    for beside in [row.field.get(start - 1), ended.field.get(row.cursor)] {
      expect not (beside else " ")[0].is_letter()
    }

    swaps.push((typed, row.text))
  }

  swaps
}

test "each autocorrection in the log is a close word from the list, used once" (sample: Sample) {
  rows = replay(log_of(sample.stage().script, sample.seed))
  _ = check_swaps(rows, samples.words)
}

// With so few letters, words are often close, or the same but for their case.
type Letter = a | b | capital_a
type Word = List<Letter> where 1 <= it.size <= 13

fn spelled(word: [Letter]) -> Text {
  word.map(letter => if letter is :capital_a { "A" } else { "{letter.name}" }).join("")
}

test "with time to spare, a word is swapped just when an unused word is close to it" (
  list: List<Word>,
  messages: [List<Word>; 2],
  seed: Int,
) {
  listed = list.first_items(6).map(word => spelled(word))
  var script = "words: {listed.join(" ")}\n", typed = List<Text>()
  for at, message in messages {
    words = message.first_items(6).map(word => spelled(word))
    script += "draft: {words.join(" ")}.\nsend {(at + 1) * 100_000}\n"
    typed.extend(words)
  }

  var swaps = check_swaps(replay(log_of(script, seed)), listed)
  var unused = listed.map(word => unicode.lower(word))
  for word in typed {
    if not unused.any(other => is_close(word, other)) { continue }
    expect swaps.first()?.0 == word
    (_, used) = swaps.remove(0)
    unused.retain(other => other != unicode.lower(used))
  }

  expect swaps.is_empty()
}

// Two close words, in a script that puts spaces between its words.
table Pair | typed: Str | listed: Str {
  english  | "sorry"    | "worry"
  short    | "its"      | "it"
  joined   | "can’t"    | "cant"
  french   | "l'été"    | "l'êté"
  russian  | "прости"   | "просто"
  hebrew   | "סליחה"    | "שליחה"
  hindi    | "मतलब"     | "मतलबी"
  korean   | "사과해"   | "사랑해"
}

const marks: List<Text> = characters("'’‘\"“”«»(),.!?-…*😢 ")

test "a word is swapped whole and alone, whatever marks are around it" (
  pair: Pair,
  around: [List<u8>; 2],
  seed: Int,
) {
  [opening, closing] = around.map(
    picks => picks.first_items(2).map(n => marks[n % marks.size]).join("")
  ) else panic("expected two")
  script = "words: {pair.listed}\ndraft: I {opening}{pair.typed}{closing}\nsend 100000"
  swaps = replay(log_of(script, seed)).filter(row => row.event == "autocorrect")
  expect swaps.map(row => (row.removed.join(""), row.text)) == [("{pair.typed}", "{pair.listed}")]
}
