# hesitate

Animates a phone on which someone types, regrets and rewrites messages. You write the drafts and cue
the frames. It decides when to backspace and when to move the cursor, invents slips and unwanted
autocorrections, and saves an animated SVG and a keystroke log.

    stet build -o tmp/hesitate
    tmp/hesitate examples/apology.scene --svg tmp/phone.svg --log tmp/keys.csv

Open the SVG in a browser. It's blank until all of it has loaded, and then plays once, from frame 0.
For another take, add `--seed 2`.

## A scene

    # A line like this one is a comment.
    contact: Robin
    words: worry, latte

    receive 0: Where were you?
    mood: angry
    start 48
    draft: You know how late I work
    hold for 72
    draft:
    mood: nervous
    draft 480: I'm sorry you waited all night
    hold for 72
    draft: I'm sorry I made you wait all night
    hold for 72
    send 840
    dots for 48
    receive 960: Come over.

| Line | Meaning |
|-|-|
| `draft: TEXT` | The typist gets to this text, and stops to look at it. With no text, it's all deleted. |
| `draft FRAME: TEXT` | A cued draft, which is finished on this frame. A scene may finish with one. |
| `hold for N` | The draft above, cued or not, stays as it is. The log's next row, other than the dots', comes at least N frames after the draft's, where N is from 1 to 999,999,999. |
| `start FRAME` | The next draft's first keystroke is on this frame, so that draft has to change the text. The drafts above are finished before then, and the last stays in the field. |
| `send FRAME` | The last draft goes out on this frame. |
| `receive FRAME: TEXT` | A message arrives. The drafts above it are finished by then, and the last stays in the field. |
| `dots for N` | Three dots show that the other person is typing, from N frames before the `receive` below until its message replaces them. N is from 1 to 999,999,999. |
| `end FRAME` | The scene ends, with the last draft unsent. It's only needed if that draft isn't cued. |
| `mood: NAME` | From here on the typist is `calm`, `nervous` (the default), `sad`, `angry` or `tipsy`. This sets the pace, the slips, and how much they'd backspace before moving the cursor. |
| `words: A, B` | Autocorrect swaps each of these in once, for the first word that's close to it. |
| `layout: NAME` | `qwerty` (the default), `qwertz`, `azerty`, `dvorak`, or your own rows, as in `layout: abcdefghi jklmnopqr stuvwxyz`. |
| `fps: 24` | The frame rate, which may be a decimal such as 23.976. |
| `contact: NAME`, `clock: 23:41` | What's at the top of the screen. |

The lines with a FRAME are the cues, and each has to be later than the one before. Only comments and
settings may stand between a `start` or a `hold for` and its draft, or a `dots for` and its `receive`.
Changing a cue's frame or a hold changes no row of the log before the cue above it.

A FRAME is a number, never a timecode. So a `receive` or a cued draft is refused if a digit from 0 to 9
comes directly after the colon that follows its frame. A text that begins with a digit needs a space
before it, as in `receive 100: 10:30 tonight?`.

The dots pulse in a small grey bubble below the last message, and the conversation moves up to make
room. The typist takes no notice, so they may appear in the middle of a word or during a hold, and they
make no cue late. They can't begin before frame 0, or before the cue above their `receive`, where they'd
disturb the sound that's been laid if that `receive` were moved. If that leaves fewer than N frames, a
note says how many they got, and the take is still saved.

When a cue is tight, the typist hurries, and then leaves out mistakes, which the command tells you.
If that isn't enough, it saves nothing, names the earliest frame that would do, and exits with 1.
It exits with 2 for a mistake in the scene or the options, and with 3 if it can't save.

At top speed a key takes 85 ms when `calm`, 80 when `nervous`, 125 when `sad` or `tipsy`, and 50 when
`angry`. Starting on a draft takes three times that, and sending, or switching between typing,
erasing and moving, twice. A held backspace or a sliding cursor takes half. Each is rounded to whole
frames, at least one, and finishing a draft takes one frame. Starting on a draft takes its time before
a `start` too, in that draft's mood. A hold runs alongside the pause after its draft, and the longer
counts. Hurrying never shortens it, so holds count toward the earliest frame.

With time to spare, the pauses grow, and what's left over passes before the typist begins. After a
`start` it passes just before the next cue, with the last draft in the field. If that cue is a cued draft,
the leftover is instead shared among the pauses between words and between drafts, so that its last
keystroke is on the frame before its row. Only if there are none does it stand finished early.

## The log

It's CSV, with the columns `frame`, `seconds`, `event`, `text`, `number` and `reason`. To replay it,
start with an empty field. Numbers count characters as a person sees them, so an emoji is one.

| Event | What happens |
|-|-|
| `key`, `space` | `text`, or a space, goes in at the cursor. |
| `backspace` | The character before the cursor is removed. |
| `cursor` | The cursor moves to just after the first `number` characters. |
| `autocorrect` | The `number` characters before the cursor become `text`. |
| `draft` | No key is pressed. The field now holds a scripted draft, which `text` repeats. |
| `send` | The field's text, which `text` repeats, goes out. The field is emptied. |
| `dots` | The dots appear. This comes after any other row on its frame. Dots that get no frame have no row. |
| `receive`, `end` | The scene's other cues. A `start` has no row of its own. |

The `reason` is `script`, or `slip` or `autocorrect` from a mistake until it's noticed, or `repair`.

## What's proved, and what's tested

The proofs hold for any scene and seed, in runs that don't crash. They start from the scene as it was
read, and stop before the log and the SVG are written. So reading the scene, writing those two files, the
wording of notes and refusals, and that nothing crashes are only tested. For that, generated scenes are
replayed from their logs.

**The keystrokes.** It's proved, with or without dots, that:
- Replaying them shows every draft exactly, and in order. None backspaces past the start of the field,
  puts the cursor past its end, or autocorrects more characters than there are.
- Each message that's sent is exactly the last draft before its cue, so no slip goes out. Nothing is
  sent or received that wasn't cued.
- Each cue falls on its frame, and each keystroke has a frame of its own, at no more than top speed.
  A cued draft is finished by its frame, and the first edit after a `start` is on the start's frame.
- Nothing is typed, sent or received while a draft is held. For a cued draft, it's only tested that the
  hold is as long as you asked.
- A cue is refused just when it's before the earliest frame, which the refusal names. That's when the
  typist would get there from the cue above with no mistakes, by the quickest of three ways: the mood's
  own, moving the cursor to each change, or retyping all that's between the changes. All three revise
  by whole words, so a person who mends single letters could be quicker.

Only tested:
- The top speeds are those given above.
- With the cursor at the end of the field, a cue for one revision isn't refused if there's time to
  backspace to the first change and retype, or to delete the draft and type the next afresh. With the
  cursor in the middle of the field it can be, by a few frames.
- The first edit after a `start` is a keystroke, and never an autocorrection.
- Spare time goes where it's said to above.
- Changing a cue or a hold leaves the log alone before the cue above it.

**The dots.** It's proved that they begin N frames before their message, or if that's too early, on the
frame of the cue above or frame 0. They're only left out before a `receive 0`. They come after every
keystroke up to their frame, and before every later one.

Only tested: that adding them changes no other row, and that they're on screen from their row until their
message and at no other time.

**Mistakes.** It's proved that a slip begins on a key that shares an edge with the one that was meant.
It's also proved that autocorrect picks a close word from the list and crosses it off, and only leaves a
word alone if no close word is left that would change it.

Only tested:
- Mistakes are made at all, and the typist offers the right key for a slip and each whole word to
  autocorrect.
- The key or word that was picked is what appears in the field, with the right capitals.
- A layout's keys are in their places, and keys and words match whatever their case or encoding.
- A word stays crossed off for the whole scene.

**The picture.** It's proved that each line is laid out inside its bubble or the field, and that those fit
across the screen. Autocorrect's highlight is proved to stay within its line, in both directions, counting
any spaces that end the line. That all goes by the program's own table of widths, and the SVG stretches
each line to match.

It's also proved that a line only breaks at a place where it may, unless it's full and has no such place.
Finding those places is only tested: that there's one after each space, and none inside a word of a script
that's written with spaces.

Only tested: that the picture agrees with the log. That includes that every character is drawn, since the
proof of wrapping only covers where the lines break, and that the highlight is on the swapped word.
- For generated scenes, each frame's lines, caret, pressed key, messages and dots are compared with the
  log before they're drawn.
- Chromium, if it's installed, measures the example and the scenes in test/scenes, at every frame or, in
  a long scene, around each keystroke. It reads the field, the caret's place and each bubble's words and
  side. It checks that text runs the right way and doesn't spill out, that the dots are in their place
  and pulse, and that the table of widths matches the font. It measures the highlight against the swapped
  word, there and in generated drafts of both directions.
- Chromium also lets the SVG play, from a large file and from a slow or stalling server. It checks that
  nothing but a blank or frame 0 shows until then, that every part begins at one time, and that playing
  shows what seeking does.
- In tall and wide windows, it checks that nothing is drawn outside the phone's screen.

**Files.** It's proved that nothing is saved until every cue has been made, and the output's name has
passed a check that it isn't the scene's. The compiler checks that the command uses no clock and no luck
but the seed's.

Only tested: that the check recognizes the scene, by its own name or through a link, that a full disk
leaves both files as they were, and that a seed repeats its files.

## Limits

- A slip can spell a rude word, so watch the take, and change the seed if need be.
- The top of a message of 16 lines or more is never seen.
- A long scene may play jerkily.
- Korean is typed a syllable at a time, with no slips.
- The note about a tight cue is given even where no mistake could have been made.

A text's first letter sets its direction, so Hebrew and Arabic start at the right. Inside a stretch that
runs the other way, such as an English word in Hebrew, the caret still moves in the text's direction.
A word that autocorrect swaps in there gets no highlight, and is only shown in blue above the keys. That
goes for any word with a digit in a Hebrew or Arabic text, and for a number that follows a Hebrew or Arabic
word in an English one.

The phone has the widths of Helvetica or Arial for Europe's Latin letters, Greek and Russian. Others are
estimates, so such a line may look stretched, and a caret or a highlight in it may be a letter or more out.
So may one in another font.
