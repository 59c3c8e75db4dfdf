# Notes

## Open questions about the spec
- **How fast is the typist allowed to go?** The spec doesn't say. Here each mood has a top speed. To
  make a cue the typist first hurries and then stops making mistakes, and only after that does the
  command say that the cue can't be made.
- **What if there's more time than the drafts need?** The hesitations grow, and past a point the
  typist waits before starting. The typing itself isn't slowed down.
- **Does the sound editor want sound?** The spec asks only for a log, so there's no WAV.
- **Should a hurried typist mend single letters?** Here the cursor only stops at the end of a word, so
  changing `unforgivable` to `Unforgivable` and sending it takes a nervous typist 48 frames at 24 fps.
  Mending just the one letter would take 22, so some cues are refused that a person could make.
- **Should autocorrect work in scripts without spaces?** A listed Chinese or Japanese word is never
  swapped in, and a Thai one only for a whole phrase. Finding their words would take a dictionary.
- **Will the log be opened in a spreadsheet?** Its text is exact, so that it can be replayed, and a
  spreadsheet may take a draft or a key that begins with `=`, `+` or `-` for a formula. Guarding those
  cells would make the log inexact.
- **Should a doubtful setting be refused?** `layout: qwerty UK` is read as two rows of keys, and in
  `words: worry # for later` the remark is read as more words. Both are allowed as they stand.
- **Do other scripts need exact widths?** Arabic, Hebrew, Thai and others have estimates, so their lines
  may look stretched and their caret be out. Exact ones would mean choosing a font and embedding it.

## Rules that must always hold
1. Replaying the keystrokes shows every draft that I wrote, exactly and in order.
2. No slip or autocorrection is ever sent. What goes out is my last draft.
3. Each message goes out on the frame that I cued, or I'm told that the typist can't get there.
4. The picture and the log agree on every frame, and no text spills out of its bubble.
5. Mistakes are believable: a slip lands on a touching key, and autocorrect only swaps in a close
   word from my list.
6. The same scene and seed give the same take, and my scene file is never overwritten.

## Other rules that a user would notice
- Spaces at either end of a draft or a message are dropped. Tabs, line breaks, other control
  characters and marks that change the direction of text are refused.
- Frames count from 0 to 999,999,999, and each cue has to be later than the one before it. The frame
  rate is from 1 to 1000, with up to three decimals.
- There's at most one keystroke in a frame, so a very low frame rate slows the typist down.
- The typist doesn't begin a draft until the cue above it has passed.
- Only the first cue that can't be made is reported.
- An empty field can't be sent. A draft that's written twice in a row makes a longer pause.
- `contact`, `clock`, `fps` and `layout` can each be set once, and hold for the whole scene wherever
  they stand. So does `words`, but its lines add up.
- A word is close to another if one letter in three differs, or fewer, up to three letters, whatever
  their case. So words of one or two letters are never swapped. Being on the list doesn't protect a word.
- A word is a run of letters and digits, with any apostrophes inside it. One at either end is taken for
  a quotation mark.
- Words and keys match however an accent is encoded, and in words ' and ’ are the same letter. The
  drafts themselves are typed exactly as they were written.
- A word that's listed twice counts once, whatever its case, and is spelled as it was first listed.
- A slip or an autocorrection always changes the text, even where two letters share a capital, as σ and ς do.
- Only characters on the layout's own keys slip. Others are typed as one long press, and shift isn't
  a keystroke in the log.
- In a layout, a sign such as a Thai or Hindi vowel is a key of its own, but no slip lands on it. A letter
  and its signs are typed as one keystroke.
- On a layout with ı, I is the capital of that key and İ of i. Autocorrect always pairs I with i.
- The field shows five lines, and then scrolls. A long contact name is cut short, and a long word
  above the keys is cut short or squeezed.
- The picture changes a quarter of a frame before each frame begins, so that seeking to a frame is safe.
- In the log, what a `key` types stays one character, even if for a moment it's beside one that it would
  join, as two Hindi consonants can be in the middle of a revision.
- If there's no room for one of the files, both stay as they were. A kill or a disk fault in the moment
  between replacing the log and the SVG can leave them from different takes.
- On a disk that ignores case, new outputs whose names differ only in case are only noticed after
  saving. The command then exits with 2, and leaves the SVG there.
