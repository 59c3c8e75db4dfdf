# Notes

## Open questions about the spec
None.

## Rules that must always hold
1. Replaying the keystrokes shows every draft that I wrote, exactly and in order.
2. No slip or autocorrection is ever sent. What goes out is my last draft.
3. Every message, cued draft and start falls on the frame that I cued, or I'm told that the typist can't
   get there, and the earliest frame that would do.
4. The picture and the log agree on every frame, whether the SVG simply plays or I seek to a frame.
   Autocorrect's highlight is behind the swapped word, or is left out if that word runs against the text.
5. No text spills out of its bubble, and the highlight lies within its line's text, whichever way that
   runs. Nothing is drawn outside the phone's screen, in a window of any shape.
6. Mistakes are believable: a slip lands on a touching key, and autocorrect only swaps in a close
   word from my list.
7. The same scene and seed give the same take, and my scene file is never overwritten.
8. A held draft stays in the field, exact and untouched, for at least as long as I asked.
9. The sound that's been laid still fits. Changing a cue's frame or a hold changes no row of the log
   before the cue above it, and adding dots changes none of the log's other rows.
10. The dots are on screen from their row's frame until their message arrives, and at no other time.
11. A timecode is never taken for a frame and some text.

## Other rules that a user would notice

### The scene
- Spaces at either end of a draft or a message are dropped. Tabs, line breaks, other control
  characters and marks that change the direction of text are refused.
- Frames count from 0 to 999,999,999. The frame rate is from 1 to 1000, with up to three decimals.
- An empty field can't be sent. A draft that's written twice in a row makes a longer pause.
- Only comments and blank lines may follow `end`. Even a setting is refused there.
- `contact`, `clock`, `fps` and `layout` can each be set once, and hold for the whole scene wherever
  they stand above any `end`. So does `words`, but its lines add up.
- A doubtful setting is taken as it stands. `layout: qwerty UK` is two rows of keys, and in
  `words: worry # for later` the remark is more words.

### Timing
- There's at most one keystroke in a frame, so a very low frame rate slows the typist down.
- The typist doesn't begin a draft until the cue above it has passed.
- Only the first cue that can't be made is reported. Its earliest frame is named even if that's past
  999,999,999, as it can be after a very long hold. Then something above the cue has to be shortened.
- The keystroke on a `start`'s frame may be a key, a slip, a backspace or a move of the cursor.
- Spare time never slows the keys within a word, and only lengthens the pauses up to a point. Where the
  pauses share what's still left over, they do so in proportion to their lengths.
- A pause between words comes between two typed keys, with no mistake in the field. It follows a space,
  or one of `. , ? ! …` if a space or a letter is next. So `1,000`, `What?!` and most Chinese or Japanese
  have none, and nor has a revision that only erases, or types one word.

### Slips and autocorrections
- A word is close to another if one letter in three differs, or fewer, up to three letters, whatever
  their case. So words of one or two letters are never swapped. Being on the list doesn't protect a word.
- A word is a run of letters and digits, with any apostrophes inside it. One at either end is taken for
  a quotation mark.
- Words and keys match however an accent is encoded, and in words ' and ’ are the same letter. The
  drafts themselves are typed exactly as they were written.
- Autocorrect doesn't find words in scripts without spaces. A listed Chinese or Japanese word is never
  swapped in, and a Thai one only for a whole phrase.
- A word that's listed twice counts once, whatever its case, and is spelled as it was first listed.
- A slip or an autocorrection always changes the text, even where two letters share a capital, as σ and ς do.
- Only characters on the layout's own keys slip. Others are typed as one long press, and shift isn't
  a keystroke in the log.
- In a layout, a sign such as a Thai or Hindi vowel is a key of its own, but no slip lands on it. A letter
  and its signs are typed as one keystroke.
- On a layout with ı, I is the capital of that key and İ of i. Autocorrect always pairs I with i.

### The picture
- In a script that's written with spaces, Korean included, a word is split only if it's too long for a line
  of its own. Here a word runs from space to space, with any marks or hyphens, and a no-break space doesn't
  end it. A line may also end after a Chinese or Japanese character, an emoji, or a broad syllable of a
  script without spaces, such as Thai.
- The field shows five lines, and then scrolls. A long contact name is cut short, and a long word
  above the keys is cut short or squeezed.
- No font is embedded, so the picture is drawn in one of the viewer's own.
- The picture changes a quarter of a frame before each frame begins, so that seeking to a frame is safe.

### The files
- There's no sound, only the log.
- The log's text is exact, so that it can be replayed. A spreadsheet may take a draft or a key that begins
  with `=`, `+` or `-` for a formula.
- In the log, what a `key` types stays one character, even if for a moment it's beside one that it would
  join, as two Hindi consonants can be in the middle of a revision.
- If there's no room for one of the files, both stay as they were. A kill or a disk fault in the moment
  between replacing the log and the SVG can leave them from different takes.
- On a disk that ignores case, new outputs whose names differ only in case are only noticed after
  saving. The command then exits with 2, and leaves the SVG there.
