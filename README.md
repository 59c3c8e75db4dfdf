# hesitate

hesitate is for a filmmaker who needs a phone screen on which someone types, regrets and rewrites a
message. You write the drafts, and say on which frame each message goes out. The command decides when to
backspace and when to move the cursor, and invents slips and unwanted autocorrections on the way. It
saves an animated SVG of the phone, and a log of every keystroke for the sound editor.

## Make a take

Build the command, write a scene, and run it. These lines work from the project's top folder.

    stet build -o tmp/hesitate
    printf 'mood: tipsy\ndraft: So sorry\nsend 200\n' > tmp/sorry.scene
    tmp/hesitate tmp/sorry.scene --svg tmp/phone.svg --log tmp/keys.csv --seed 2

Open tmp/phone.svg in a browser. It's blank until all of it has loaded, and then plays once, from
frame 0. The log in tmp/keys.csv ends with these rows, in which the typist hits h for y, mends it, and
sends the message on frame 200.

    104,4.333,key,h,,slip
    142,5.917,backspace,,,repair
    170,7.083,key,y,,repair
    171,7.125,draft,So sorry,,script
    200,8.333,send,So sorry,,script

The same scene and seed always give the same take, so change the seed to try another. It's 1 if you
leave it out. To see a whole conversation, run the longer example.

    tmp/hesitate examples/apology.scene --svg tmp/phone.svg --log tmp/keys.csv

When a cue is tight, the typist hurries, and then leaves out mistakes, which the command tells you.
If that isn't enough, it saves nothing, names the earliest frame that would do, and exits with 1.
It exits with 2 for a mistake in the scene or the options, and with 3 if it can't save.

## Write a scene

A scene is a text file, which is played from top to bottom.

    # A line like this one is a comment.
    contact: Robin
    words: worry, latte

    receive 0: Where were you?
    mood: angry
    start 48
    draft: You know how late I work
    hold for 72
    draft:
    mood: nervous
    draft 480: I'm sorry you waited all night
    hold for 72
    draft: I'm sorry I made you wait all night
    hold for 72
    send 840
    dots for 48
    receive 960: Come over.

| Line | Meaning |
|-|-|
| `draft: TEXT` | The typist gets to this text, and stops to look at it. With no text, it's all deleted. |
| `draft FRAME: TEXT` | A cued draft, which is finished on this frame. A scene may finish with one, held or not. |
| `hold for N` | The draft above, cued or not, stays as it is. The log's next row, other than the dots', comes at least N frames after the draft's, where N is from 1 to 999,999,999. |
| `start FRAME` | The next draft's first keystroke is on this frame, so that draft has to change the text. The drafts above are finished before then, and the last stays in the field. |
| `send FRAME` | The last draft goes out on this frame. |
| `receive FRAME: TEXT` | A message arrives. The drafts above it are finished by then, and the last stays in the field. |
| `dots for N` | Three dots show that the other person is typing, from N frames before the `receive` below until its message replaces them. N is from 1 to 999,999,999. |
| `end FRAME` | The scene ends, with the last draft unsent. It's only needed if that draft isn't cued. |
| `mood: NAME` | From here on the typist is `calm`, `nervous` (the default), `sad`, `angry` or `tipsy`. This sets the pace, the slips, and how much they'd backspace before moving the cursor. |
| `words: A, B` | Autocorrect swaps each of these in once, for the first word that's close to it. |
| `layout: NAME` | `qwerty` (the default), `qwertz`, `azerty`, `dvorak`, or your own rows, as in `layout: abcdefghi jklmnopqr stuvwxyz`. |
| `fps: 24` | The frame rate, which may be a decimal such as 23.976. |
| `contact: NAME`, `clock: 23:41` | What's at the top of the screen. |

The lines with a FRAME are the cues, and each has to be later than the one before. The last five rows of
the table are settings. Only comments, blank lines and settings may stand between a `start` or a
`hold for` and its draft, or a `dots for` and its `receive`.

A FRAME is a number, never a timecode. So a `receive` or a cued draft is refused if a digit from 0 to 9
comes directly after the colon that follows its frame. A text that begins with a digit needs a space
before it, as in `receive 100: 10:30 tonight?`.

## Read the log

The log is CSV, with the columns `frame`, `seconds`, `event`, `text`, `number` and `reason`. To replay
it, start with an empty field. Numbers count characters as a person sees them, so an emoji is one.

| Event | What happens |
|-|-|
| `key`, `space` | `text`, or a space, goes in at the cursor. |
| `backspace` | The character before the cursor is removed. |
| `cursor` | The cursor moves to just after the first `number` characters. |
| `autocorrect` | The `number` characters before the cursor become `text`. |
| `draft` | No key is pressed. The field now holds a scripted draft, which `text` repeats. |
| `send` | The field's text, which `text` repeats, goes out. The field is emptied. |
| `dots` | The dots appear. This comes after any other row on its frame. Dots that get no frame have no row. |
| `receive`, `end` | The scene's other cues. A `start` has no row of its own. |

The `reason` is `script`, or `slip` or `autocorrect` from a mistake until it's noticed, or `repair`.

## What's proved, and what's only tested

These things are proved for any scene and seed, in runs that don't crash. The proofs start from the scene
as it was read, and stop before the log and the SVG are written.

- **The drafts are exact.** Replaying the keystrokes shows every draft in order, and no keystroke goes
  past either end of the text. What's sent is the last draft, so no slip goes out, and nothing is sent or
  received that wasn't cued.
- **The cues are kept.** Each falls on its frame, with one keystroke to a frame at most, and none faster
  than the top speed. Nothing is typed, sent or received while a draft is held. A cue is refused just
  when it's before the earliest frame, which the refusal names.
- **The dots begin on time,** or as early as they may, and come in order among the keystrokes.
- **Mistakes are near misses.** A slip begins on a key that touches the one that was meant. Autocorrect
  picks a close word from the list and crosses it off, and only leaves a word alone if no close word is
  left that would change it.
- **The text fits.** By the program's own table of widths, each line is inside its bubble or the field,
  and those fit across the screen. The highlight on a word that autocorrect swaps is inside its line,
  counting any spaces at the end. A line only breaks where it may, unless it's full and has no such place.
- **Nothing is saved too soon.** Every cue has been made by then, and the outputs' names have passed a
  check that they aren't the scene's. The compiler also checks that there's no clock, and no luck but
  the seed's.

Everything else is only tested, mostly by replaying the logs of generated scenes.

- Reading the scene, writing the two files, the wording of messages and that nothing crashes are only
  tested. So is that the check of names recognizes the scene, and that a full disk spoils neither file.
- The figures under "Timing in detail" are only tested, as are where spare time goes, that a cued
  draft's hold is as long as you asked, and that a `start` never falls on an autocorrection.
- It's only tested that changing a cue or a hold leaves the earlier rows alone, and that adding dots
  changes no other row.
- It's only tested that mistakes are made at all, that the right keys and words are found and put in the
  field, and that a word stays crossed off for the whole scene.
- It's only tested that the picture agrees with the log. That includes that every character is drawn,
  where a line may break, when the dots are on screen, and that the highlight is on the swapped word. If
  Chromium is installed, the tests also measure the SVG in it, let it play, and see that nothing is
  drawn off the screen.

To check it all yourself, run `stet prove --thorough`, and then `stet test --thorough --scripts`.

## Limits

- A slip can spell a rude word, so watch the take, and change the seed if need be.
- The top of a message of 16 lines or more is never seen.
- A long scene may play jerkily.
- Korean is typed a syllable at a time, with no slips.
- The note about a tight cue is given even where no mistake could have been made.

A text's first letter sets its direction, so Hebrew and Arabic start at the right. Inside a stretch that
runs the other way, such as an English word in Hebrew, the caret still moves in the text's direction. A
word that autocorrect swaps in there gets no highlight, and is only shown in blue above the keys. That
goes for any word with a digit in a Hebrew or Arabic text, and for a number that follows a Hebrew or
Arabic word in an English one.

The phone has the widths of Helvetica or Arial for Europe's Latin letters, Greek and Russian. Others are
estimates, so such a line may look stretched, and a caret or a highlight in it may be a letter or more
out. So may one in another font.

## Timing in detail

You only need this part to fit a scene closely to a cut. NOTES.md has the program's other small rules.

**Moving a cue.** Changing a cue's frame or a hold changes no row of the log before the cue above it.

**Top speed.** At top speed a key takes 85 ms when `calm`, 80 when `nervous`, 125 when `sad` or `tipsy`,
and 50 when `angry`. Starting on a draft takes three times that, and sending, or switching between
typing, erasing and moving, twice. A held backspace or a sliding cursor takes half. Each is rounded to
whole frames, at least one, and finishing a draft takes one frame. Starting on a draft takes its time
before a `start` too, in that draft's mood. A hold runs alongside the pause after its draft, and the
longer counts. Hurrying never shortens it, so holds count toward the earliest frame.

**The earliest frame** is when the typist would get there from the cue above, at top speed and with no
mistakes, by the quickest of three ways: the mood's own, moving the cursor to each change, or retyping
all that's between the changes. All three revise by whole words, and only stop the cursor at the end of
one, so a person who mends single letters could be quicker.

With the cursor at the end of the field, it's tested that a cue for one revision isn't refused if there's
time to backspace to the first change and retype, or to delete the draft and type the next afresh. With
the cursor in the middle of the field, such a cue can be refused by a few frames.

**Spare time.** With time to spare, the pauses grow, and what's left over passes before the typist
begins. After a `start` it passes just before the next cue, with the last draft in the field. If that
cue is a cued draft, the leftover is instead shared among the pauses between words and between drafts,
so that its last keystroke is on the frame before its row. Only if there are none does it stand finished
early.

**The dots** pulse in a small grey bubble below the last message, and the conversation moves up to make
room. The typist takes no notice, so they may appear in the middle of a word or during a hold, and they
make no cue late. They can't begin before frame 0, or before the cue above their `receive`, where they'd
disturb the sound that's been laid if that `receive` were moved. If that leaves fewer than N frames, a
note says how many they got, and the take is still saved.
