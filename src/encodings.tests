// How a scene's accents and apostrophes are encoded makes no difference to its mistakes.
import unicode
import ./log_reader { replay }
import ./pipeline { log_of }

// Editors differ in whether an accent is a code point of its own, and in how an apostrophe curls.
data Encoding { splits_accents: Bool, curls_apostrophes: Bool }

fn Encoding.write(self, text: Str) -> Text {
  accented = if @splits_accents { unicode.nfd(text) } else { unicode.nfc(text) }
  if @curls_apostrophes { accented.replace("'", "’") } else { accented.replace("’", "'") }
}

const usual_encoding = Encoding { splits_accents: false, curls_apostrophes: false }

type Phrase = List<Accented> where 1 <= it.size <= 12

table Accented | text: Str {
  cafe         | "café"
  cafes        | "Cafés"
  plain        | "cafe"
  dont         | "don't"
  wont         | "won't"
  year         | "ÅRÅT"
  street       | "οδός"
  shouted      | "ΟΔΌΣ"
}

test "the mistakes are the same however the layout, the list and the draft are encoded" (
  list: Phrase,
  draft: Phrase,
  encodings: [Encoding; 3],
  seed: Int,
) {
  mistakes = [[usual_encoding; 3], encodings].map(encoded => {
    script = """
      mood: tipsy
      layout: {encoded[0].write("éwårtyuiop asdfghjkl zxcvbnm")}
      words: {encoded[1].write(list.map(word => "{word.text}").join(" "))}
      draft: {encoded[2].write(draft.map(word => "{word.text}").join(" "))}
      send 100000
      """
    replay(log_of(script, seed))
      .filter(row => row.reason is "slip" | "autocorrect")
      .map(row => usual_encoding.write("{row.event} {row.text}"))
  })

  expect mistakes[0] == mistakes[1]
}
