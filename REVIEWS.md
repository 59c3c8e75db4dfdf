# Reviews

## 2027-01-08, after the dots were added

### What I tried
- 2,000 random scenes with every kind of line, at seven frame rates, and many cues on their earliest
  frame. A separate script replayed the logs, and checked drafts, cues, holds, the dots' rows and notes,
  and rules 9 and 11. All held.
- 60 random scenes in Chromium, with test/browser.py's checks. The picture agreed with the log. At 1 fps
  its check of the pulse fails, as it has only two frames to compare. I also looked at frames with a full
  field, long messages, emoji, Russian, Hebrew and Arabic.
- Misplaced and malformed `dots for`, dots on a cue's frame, and drafts that look like a scene's lines.
- Outputs that are pipes, folders, hard links, a loop of links, or the scene by another name. Six runs at
  once. Nothing was lost. I didn't try a full disk, a kill while saving, or a disk that ignores case.
- 50,000 listed words took 4 s, and 2,000 drafts 1 s.

### Bugs
**1. Autocorrect's highlight is on the wrong words, in a line that has both directions.** It's a small
one: the log is right.

    words: worry
    draft: שלום I am sorry
    send 600

The log has `327,13.625,autocorrect,worry,5,autocorrect`, so on frame 327 the highlight should be behind
"worry" (rule 4: the picture and the log agree). It's behind "I am" instead. The same happens the other
way round: with `words: חלום` and `draft: She said תודה רבה שלום`, frame 385 highlights תודה, which wasn't
swapped. README.md only excused the caret in such a line.

### For the owner to decide
I saw each of these. All but the second are already in NOTES.md or README.md.

1. **The typist's own cues cut the dots short** (the open question in NOTES.md). `draft: Sorry`, `send 200`,
   `dots for 48`, `receive 210: ok` gives 10 frames of dots, with a note. A `start` or a cued draft does
   the same: `start 100`, `draft: Hi`, `dots for 96`, `receive 130: ok` gives 30. So messages can't cross,
   and the typist can't begin to type because the dots have appeared.
2. **The top of a long message is never seen,** and nothing says so. A `receive` of 16 lines, about 480
   characters, has its first line partly under the header, and a longer one loses whole lines.
3. **A doubtful setting is taken without a word.** `words: worry # for later` turns "late" into "later",
   and `layout: qwerty UK` draws eight keys. Only `,` and spaces separate words, so with an Arabic comma,
   `words: كتاب، قلم` "corrects" كتاب to itself with the comma attached.
4. **Japanese gets no autocorrection and no pauses.** `words: ごめんね` leaves ごめんな alone. After `start 24`,
   `draft 500: ごめんなさい` is fully typed on frame 42, and nothing says so.
5. **A change of one letter can be refused.** After `draft 100: unforgivable`, the earliest frame for
   `Unforgivable` is 144, as the whole word is retyped.
6. **Arabic is visibly stretched,** as its widths are estimates.
7. **A draft such as `=1+1` goes into the log as it is,** where a spreadsheet may take it for a formula.

### What's called proved
I put six slips into one scratch copy, and `stet prove` still passed. So these aren't proved:

| Slip | What's left to the tests |
|-|-|
| `Opening.hold` halves the hold. | That a cued draft is held as long as was asked. |
| `ink` keeps only three characters of a line. | That a wrapped line has all of its text. |
| `highlight` begins at the start of the line. | That the highlight is on the swapped word. |
| `Layout.typed_for` gives 7 for any key. | That a slip types its key's character. |
| `with_case_of` gives x for each small letter. | That the swapped word is spelled as it's listed. |
| `is_same` gives the opposite answer for files that exist. | That the scene is recognized, even by its own name. |
