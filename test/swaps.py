#!/usr/bin/env python3
"""Measures autocorrect's highlight in Chromium, in generated drafts that run both ways."""
import pathlib
import random

import chromium
from checks import check_highlights, readings, rows_of
from log_reader import replay_log
from probe import measure_frames, open_with_probe
from program import draw


def check_swaps(tab, seed):
    """Has words swapped among others of both directions, numbers and marks, at the end and in the middle."""
    rng = random.Random(seed)
    alphabets = ["abdehilmnorst", "אבדהולמנעקרשת", "ابتحدرسعلمنهي", "0123456789"]

    def word(size):
        parts = rng.choices(alphabets, k=2) if rng.random() < 0.2 else [rng.choice(alphabets)] * 2
        return "".join(rng.choice(parts[2 * at // size]) for at in range(size))

    def phrase():
        gaps = [" "] * 6 + [", ", ": ", "-", ".", "% ", "؟ ", " 😢 "]
        return "".join(word(rng.randint(1, 4)) + rng.choice(gaps) for _ in range(rng.randint(0, 5)))

    scene = pathlib.Path("swaps.scene")
    with scene.open("w", encoding="utf-8") as file:
        for at in range(1, 26):
            before, listed, after = phrase(), word(rng.randint(4, 6)), rng.choice(["", " " + phrase()])
            typed = listed[0] + listed[2:]
            print(f"words: {listed}\ndraft: {before}{after}\ndraft: {before}{typed}{after}\nsend {at}000", file=file)
    open_with_probe(tab, draw(scene))
    states = [state for state in replay_log() if state.swapped]
    assert len(states) >= 25
    for state, seen in zip(states, measure_frames(tab, [state.frame for state in states], 24), strict=True):
        rows = rows_of(seen["fields"][0], seen["lines"])
        text = "".join(state.field)
        check_highlights(seen, state, rows, next(each for each in readings(rows, text, 0) if each[-1] == len(text)))


chromium.skip_if_missing()
with chromium.Tab() as browser:
    for each in range(4):
        check_swaps(browser, each)
