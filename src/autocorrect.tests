// Passes each word of `typed` through one autocorrect.
fn corrected(list: Str, typed: Str) -> Text {
  var phone = Autocorrect(list.words().map(word => "{word}"))
  typed.words().map(word => phone.swap(glyphs_of(word))?.join("") else "{word}").join(" ")
}

test "swaps in the closest other word" {
  expect corrected("worry sorry", "sorry") == "worry"
  expect corrected("resin raisin season", "reason") == "season"
  expect corrected("lake latte", "late") == "lake"
}

test "leaves a word alone if it's short or nothing is close" {
  expect corrected("is a duck sorry", "it I dinner sorry") == "it I dinner sorry"
  expect corrected("stormy", "sorry") == "sorry"
  expect corrected("", "sorry") == "sorry"
}

test "each listed word is used once" {
  expect corrected("worry lorry worry", "sorry sorry sorry") == "worry lorry sorry"
  expect corrected("worry Worry", "Sorry Sorry") == "Worry Sorry"
}

test "a word isn't swapped for itself, and the listed word is then kept for later" {
  expect corrected("οδος", "ΟΔΟΣ οδοί") == "ΟΔΟΣ οδος"
}

test "a word isn't swapped for itself with its accent or apostrophe encoded another way" {
  expect corrected("caf\u{e9}", "cafe\u{301} cafe") == "cafe\u{301} caf\u{e9}"
  expect corrected("don't", "don’t won’t") == "don’t don't"
  expect corrected("οδ\u{3cc}ς", "ΟΔΟ\u{301}Σ") == "ΟΔΟ\u{301}Σ"
}

test "one letter in three may differ, up to three letters" {
  expect corrected("abxx", "abc abcd abcde abxxef") == "abc abcd abcde abxx"
  expect corrected("abcdefghi", "abcdexyz abcdefxyz") == "abcdexyz abcdefghi"
  expect corrected("abcdefghijkl", "abcdefghwxyz") == "abcdefghwxyz"
}

test "capitals carry over" {
  expect corrected("worry lorry Sam", "Sorry SORRY sad") == "Worry LORRY Sam"
  expect corrected("Sorry", "sorry") == "sorry"
}

fn plain_distance(from: [Glyph], to: [Glyph]) -> Int {
  if from.is_empty() or to.is_empty() { return from.size + to.size }
  replaced = plain_distance(from[1..], to[1..]) + if from[0] == to[0] { 0 } else { 1 }
  min(replaced, 1 + min(plain_distance(from[1..], to), plain_distance(from, to[1..])))
}

fn short_word(letters: [u8]) -> List<Glyph> { letters.first_items(6).map(n => "{n % 3}") }

test "the distance matches its definition" (first: List<u8>, second: List<u8>) {
  (from, to) = (short_word(first), short_word(second))
  expect distance(from, to) == plain_distance(from, to)
}
