#!/usr/bin/env python3
"""Seeks scenes' SVGs frame by frame in Chromium, and compares what's drawn with a replay of the log."""
import bisect
import pathlib
import re
import unicodedata

import chromium
from checks import SCREEN, check_bubbles, check_dots, check_field, check_order, check_pulse, is_inside
from log_reader import replay_log
from probe import measure_frames, open_with_probe
from program import EXAMPLE, SCENES, draw

# The letters and marks whose widths README.md says that the phone has.
ALPHABETS = [("!", "¬"), ("®", "ž"), ("Ș", "ț"), ("Ά", "ώ"), ("Ѐ", "џ"), ("Ґ", "ґ")]
MARKS = "–—‘’‚“”„•…‹›€"


def check_widths(tab):
    """Puts each character in a bubble, with its accent joined and apart, and sees that none is stretched."""
    ranges = "".join(chr(code) for first, last in ALPHABETS for code in range(ord(first), ord(last) + 1))
    characters = [each for each in ranges + MARKS if each.isprintable()]
    messages = [unicodedata.normalize(form, each) for form in ("NFC", "NFD") for each in characters]
    scene = pathlib.Path("alphabets.scene")
    scene.write_text("".join(f"receive {at}: {text}\n" for at, text in enumerate(messages)), encoding="utf-8")
    open_with_probe(tab, draw(scene))
    widths = tab.evaluate("measureWidths()")
    assert [text for text, _, _ in widths] == messages
    wrong = [text for text, given, natural in widths if abs(given - natural) > 0.1]
    assert not wrong, f"{len(wrong)} characters have the wrong width: {' '.join(wrong)}"


def check(tab, scene):
    open_with_probe(tab, draw(scene))
    states = replay_log()

    # A long scene is only looked at around each stroke.
    changes = [state.frame for state in states]
    if changes[-1] < 2000:
        frames = list(range(changes[-1] + 25))
    else:
        frames = sorted({max(frame + step, 0) for frame in changes for step in (-1, 0, 1)})

    fps = float(re.search(r"^fps: (.*)", scene.read_text(encoding="utf-8"), re.M)[1])
    drawn = measure_frames(tab, frames, fps)
    for label in tab.evaluate("measureLabels()"):
        assert is_inside(label, SCREEN), f"{scene.name}: {label} is off the screen"
        check_order([label], label["text"])
    for frame, seen in zip(frames, drawn, strict=True):
        state = states[bisect.bisect_right(changes, frame) - 1]
        try:
            check_field(seen, state)
            check_bubbles(seen, state)
            check_dots(seen, state)
            if frame == state.frame and state.event in ("key", "space", "backspace", "cursor"):
                assert seen["carets"][0]["opacity"] == 1, "the caret is blinking while the typist is busy"
            for slot in seen["suggestions"]:
                assert is_inside(slot["word"], slot), f"{slot['word']} spills out of its slot"
        except AssertionError as error:
            raise AssertionError(f"{scene.name}, frame {frame}: {error}") from error
    if len(frames) > changes[-1]:
        check_pulse(drawn, fps)


chromium.skip_if_missing()
with chromium.Tab() as browser:
    check_widths(browser)
    for each in [EXAMPLE, *sorted(SCENES.glob("*.scene"))]:
        check(browser, each)
