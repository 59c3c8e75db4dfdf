# Reviews

## 2027-01-08, after the dots were added

### What I tried
- 2,000 random scenes with every kind of line, at seven frame rates, and many cues on their earliest
  frame. A separate script replayed the logs, and checked drafts, cues, holds, the dots' rows and notes,
  and rules 9 and 11. All held.
- 60 random scenes in Chromium, with test/browser.py's checks. The picture agreed with the log. At 1 fps
  its check of the pulse fails, as it has only two frames to compare. I also looked at frames with a full
  field, long messages, emoji, Russian, Hebrew and Arabic.
- Misplaced and malformed `dots for`, dots on a cue's frame, and drafts that look like a scene's lines.
- Outputs that are pipes, folders, hard links, a loop of links, or the scene by another name. Six runs at
  once. Nothing was lost. I didn't try a full disk, a kill while saving, or a disk that ignores case.
- 50,000 listed words took 4 s, and 2,000 drafts 1 s.

### Bugs
**1. Autocorrect's highlight is on the wrong words, in a line that has both directions.** It's a small
one: the log is right.

    words: worry
    draft: שלום I am sorry
    send 600

The log has `327,13.625,autocorrect,worry,5,autocorrect`, so on frame 327 the highlight should be behind
"worry" (rule 4: the picture and the log agree). It's behind "I am" instead. The same happens the other
way round: with `words: חלום` and `draft: She said תודה רבה שלום`, frame 385 highlights תודה, which wasn't
swapped. README.md only excused the caret in such a line.

### For the owner to decide
I saw each of these. All but the second are already in NOTES.md or README.md.

1. **The typist's own cues cut the dots short** (the open question in NOTES.md). `draft: Sorry`, `send 200`,
   `dots for 48`, `receive 210: ok` gives 10 frames of dots, with a note. A `start` or a cued draft does
   the same: `start 100`, `draft: Hi`, `dots for 96`, `receive 130: ok` gives 30. So messages can't cross,
   and the typist can't begin to type because the dots have appeared.
2. **The top of a long message is never seen,** and nothing says so. A `receive` of 16 lines, about 480
   characters, has its first line partly under the header, and a longer one loses whole lines.
3. **A doubtful setting is taken without a word.** `words: worry # for later` turns "late" into "later",
   and `layout: qwerty UK` draws eight keys. Only `,` and spaces separate words, so with an Arabic comma,
   `words: كتاب، قلم` "corrects" كتاب to itself with the comma attached.
4. **Japanese gets no autocorrection and no pauses.** `words: ごめんね` leaves ごめんな alone. After `start 24`,
   `draft 500: ごめんなさい` is fully typed on frame 42, and nothing says so.
5. **A change of one letter can be refused.** After `draft 100: unforgivable`, the earliest frame for
   `Unforgivable` is 144, as the whole word is retyped.
6. **Arabic is visibly stretched,** as its widths are estimates.
7. **A draft such as `=1+1` goes into the log as it is,** where a spreadsheet may take it for a formula.

### What's called proved
I put six slips into one scratch copy, and `stet prove` still passed. So these aren't proved:

| Slip | What's left to the tests |
|-|-|
| `Opening.hold` halves the hold. | That a cued draft is held as long as was asked. |
| `ink` keeps only three characters of a line. | That a wrapped line has all of its text. |
| `highlight` begins at the start of the line. | That the highlight is on the swapped word. |
| `Layout.typed_for` gives 7 for any key. | That a slip types its key's character. |
| `with_case_of` gives x for each small letter. | That the swapped word is spelled as it's listed. |
| `is_same` gives the opposite answer for files that exist. | That the scene is recognized, even by its own name. |

## 2027-01-08, a second look, where the review above didn't

### What I tried
- Letting the SVG play in Chromium, where the tests and the review above seek to each frame. I opened it
  from a file and from a slow server, and in windows of other shapes than the phone's.
- 3,000 random scenes on six layouts. A separate script checked 7,452 slips for a touching key, 4,677 swaps
  for the closest unused word and its capitals, and each popped-up key against the log. All held.
- 80,000 random revisions against README.md's top speeds. Every earliest frame that was named did work.
- Wrapping in Hindi, Tamil, Bengali, Korean and Japanese, odd contacts, and other encodings and line endings.
- Saving past a limit on a file's size, a kill before either file is replaced, and appending through
  standard output. Nothing was lost, though a kill leaves a hidden `.saving~` file. I didn't try a disk that's
  really full or that ignores case, or another browser.

### Bugs
The log is right in all four.

**1. When the SVG plays, its parts fall out of step if it's large or loads slowly.** Nothing says so.
Make this scene of 50 messages, and open its 5 MB SVG as a file in Chromium:

    awk 'BEGIN { for (n = 1; n <= 50; n++) {
      print "start " (n - 1) * 720 + 10
      print "draft: You were late " n " times, so why should I be the one who is sorry?"
      print "draft: I was late " n " times, so I should be the one who is sorry."
      print "send " n * 720 } }' > long.scene

The pressed key, the caret and the word above the keys should keep time with the text (rule 4). Instead the
keys were up to 2.7 s behind it, by a different amount on each load. Seven seconds in, the field read
"so why sho" while the y of "why" was down. With 20 messages, the keys of the last half minute were 0.6 s
late. Ten were in step.

examples/apology.scene is in step as a file. But served at 2 Mbit/s, its text was up to 5 frames behind the
bubbles, its caret 8 and its keys 19. At 5 Mbit/s the keys were up to 7 behind, and at 20 all was well.
Seeking every animation to one time, as test/probe.js does, hides this.

**2. Hindi, Tamil and Bengali lines break in the middle of words.**

    receive 0: मुझे बहुत अफ़सोस है कि मैं कल रात तुम्हारे कार्यक्रम में नहीं आ सका

These are written with spaces, so the line should break at one, as English and Arabic do. Instead the SVG's
first line ends with तुम्हा and its second begins with रे. In 100 random messages of each, 19 of 106 breaks
were inside a word in Hindi, 50 of 198 in Bengali, and 170 of 321 in Tamil.

**3. An old message sticks out above the phone,** in a window that's taller for its width than 390 by 844.
Write `receive 0:` with "I kept a seat for you." twelve times, and then `receive 10: Well?` and six more
like it, up to frame 70. Nothing should be drawn outside the screen. But on frame 100, in a window of 390 by
1000, the first bubble's top and its first line stand above the clock. A sliver of a six-line message shows
at 360 by 800, which is the shape of many phones.

**4. A cue can be refused though there's time to backspace and retype.** It's rare: 3 of the 80,000, by
five frames at most, and each began with the cursor in the middle of the field.

    mood: calm
    draft: missed not no
    draft: missed a not no
    receive 5000: ?
    draft: missed a no
    draft: missed a so,
    draft: missed a so,.
    send 5043

README.md says that such a cue isn't refused. At its speeds the cursor is at the end on frame 5008, the drafts
are finished on 5016, 5032 and 5039, and the message goes on 5043. The command exits with 1, and names 5048.

### For the owner to decide
I saw each of these.

1. **A slip can spell an obscenity,** and nothing says so. With `mood: angry`, `draft: Not one shot, you sitting
   duck`, `send 900` and `--seed 27`, the d slips to f, and the whole word stands in the field and above the keys.
2. **A timecode is taken for a frame and some text.** `receive 00:00:10:00: Where were you?` succeeds, and
   "00:10:00: Where were you?" arrives on frame 0.
3. **A long scene plays jerkily.** Without a GPU, Chromium drew the example 60 times a second, the 20 messages
   above about 23 times, and the 50 fewer than 6.
4. **Korean is typed from the emoji key,** a syllable at a time and with no slips, even on a layout of its own
   letters. It also breaks inside words, and a line of Japanese can begin with 。
5. **A setting below `end` is refused,** though NOTES.md says that `fps` and the like hold wherever they stand.
6. **A note can name mistakes that there couldn't have been.** `draft: 123`, `send 20` says that slips and
   autocorrections were left out, though digits don't slip and no words are listed.
