#!/usr/bin/env python3
"""Opens SVGs in windows of other shapes than the phone's, and sees that the room around it stays blank."""
import os
import pathlib
import subprocess

import chromium

TALL_MESSAGE = "receive 0:" + " I kept a seat for you." * 12 + "\n"
TALL_MESSAGE += "".join(f"receive {frame}: Well?\n" for frame in range(10, 80, 10))


def margins(width, height):
    """The whole pixels on each side of the phone, which is in the middle of the window."""
    scale = min(width / 390, height / 844)
    across, down = int((width - 390 * scale) / 2), int((height - 844 * scale) / 2)
    if across:
        return [{"x": x, "y": 0, "width": across, "height": height, "scale": 1} for x in (0, width - across)]
    return [{"x": 0, "y": y, "width": width, "height": down, "scale": 1} for y in (0, height - down)]


def check(tab, script, window, frames):
    pathlib.Path("scene").write_text(script, encoding="utf-8")
    subprocess.run([os.environ["PROGRAM"], "scene", "--svg", "phone.svg", "--log", "keys.csv"], check=True)
    tab.resize(*window)
    tab.open(chromium.BLANK)
    blanks = [(margin, tab.screenshot(clip=margin)) for margin in margins(*window)]
    tab.open_paused("phone.svg")
    for frame in frames:
        tab.seek(frame * 1000 / 24)
        for margin, blank in blanks:
            assert tab.screenshot(clip=margin) == blank, f"frame {frame} draws in {margin}, for {script[:40]!r}"


chromium.skip_if_missing()
with chromium.Tab() as browser:
    check(browser, TALL_MESSAGE, (390, 1000), [100])
