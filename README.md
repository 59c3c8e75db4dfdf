# hesitate

Animates a phone on which someone types, regrets and rewrites messages. You write the drafts and cue
the frames. It decides when to backspace and when to move the cursor, invents slips and unwanted
autocorrections, and saves an animated SVG and a keystroke log.

    stet build -o tmp/hesitate
    tmp/hesitate examples/apology.scene --svg tmp/phone.svg --log tmp/keys.csv

Open the SVG in a browser. It plays once, from frame 0. For another take, add `--seed 2`.

## A scene

    # A line like this one is a comment.
    contact: Robin
    words: worry, latte

    receive 0: Where were you?
    mood: angry
    draft: You know how late I work
    draft:
    mood: nervous
    draft: I'm sorry you waited all night
    draft: I'm sorry I made you wait all night
    send 720

| Line | Meaning |
|-|-|
| `draft: TEXT` | The typist gets to this text, and stops to look at it. With no text, it's all deleted. |
| `send FRAME` | The last draft goes out on this frame. |
| `receive FRAME: TEXT` | A message arrives. The drafts above it are finished by then, and the last stays in the field. |
| `end FRAME` | The scene ends, with the last draft unsent. It's only needed after such a draft. |
| `mood: NAME` | From here on the typist is `calm`, `nervous` (the default), `sad`, `angry` or `tipsy`. This sets the pace, the slips, and how much they'd backspace before moving the cursor. |
| `words: A, B` | Autocorrect swaps each of these in once, for the first word that's close to it. |
| `layout: NAME` | `qwerty` (the default), `qwertz`, `azerty`, `dvorak`, or your own rows, as in `layout: abcdefghi jklmnopqr stuvwxyz`. |
| `fps: 24` | The frame rate, which may be a decimal such as 23.976. |
| `contact: NAME`, `clock: 23:41` | What's at the top of the screen. |

When a cue is tight, the typist hurries, and then leaves out mistakes, which the command tells you.
If that isn't enough, it saves nothing, names the earliest frame that would do, and exits with 1.
It exits with 2 for a mistake in the scene or the options, and with 3 if it can't save.

At top speed a key takes 85 ms when `calm`, 80 when `nervous`, 125 when `sad` or `tipsy`, and 50 when
`angry`. Starting on a draft takes three times that, and sending, or switching between typing,
erasing and moving, twice. A held backspace or a sliding cursor takes half. Each is rounded to whole
frames, at least one, and finishing a draft takes one frame.

## The log

It's CSV, with the columns `frame`, `seconds`, `event`, `text`, `number` and `reason`. To replay it,
start with an empty field. Numbers count characters as a person sees them, so an emoji is one.

| Event | What happens |
|-|-|
| `key`, `space` | `text`, or a space, goes in at the cursor. |
| `backspace` | The character before the cursor is removed. |
| `cursor` | The cursor moves to just after the first `number` characters. |
| `autocorrect` | The `number` characters before the cursor become `text`. |
| `draft` | No key is pressed. The field now holds a scripted draft, which `text` repeats. |
| `send` | The field's text, which `text` repeats, goes out. The field is emptied. |
| `receive`, `end` | The scene's other cues. |

The `reason` is `script`, or `slip` or `autocorrect` from a mistake until it's noticed, or `repair`.

## What's proved, and what's tested

Proved, of the keystrokes for any scene and seed that the command accepts:
- Replaying them shows every draft exactly, and in order.
- Each message that's sent is exactly the last draft before its cue, so no slip goes out.
- Each cue falls on its frame, and each keystroke has a frame of its own between its cues.

It's also proved that wrapping loses no character, and that no line is more than a space wider than
its room, going by the program's own table of widths.

Only tested:
- Reading the scene, and writing the keystrokes as CSV. Generated scenes are replayed from their logs.
- That a cue is refused only when it's before the earliest frame that the command names.
- That slips land on touching keys, and that autocorrect picks close words from the list.
- That the picture agrees with the log. Chromium checks every frame of the example.
- That a seed repeats its take, and that the scene file is never overwritten.

The phone lays text out from left to right, so in Arabic or Hebrew the caret is in the wrong place.
