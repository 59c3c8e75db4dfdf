#!/usr/bin/env python3
"""Opens SVGs in windows of other shapes than the phone's, and sees that the room around it stays blank."""
import pathlib

import chromium
from program import draw

TALL_MESSAGE = "receive 0:" + " I kept a seat for you." * 12 + "\n"
TALL_MESSAGE += "".join(f"receive {frame}: Well?\n" for frame in range(10, 80, 10))

# This letter is about three times as wide as its estimate.
BROAD_LABELS = f"contact: {'ᙱ' * 28}\nlayout: ᙱwertyuiopåäö asdfghjkl zxcvbnm\nstart 10\ndraft: ᙱ\nsend 60\n"

# Whatever a group may come to hold, it can't reach outside: this gives each a vast square.
FLOOD = """document.querySelectorAll('g').forEach(group => group.insertAdjacentHTML(
    'beforeend', '<rect x="-5000" y="-5000" width="10000" height="10000" fill="red"/>'))"""


def margins(width, height):
    """The whole pixels on each side of the phone, which is in the middle of the window."""
    scale = min(width / 390, height / 844)
    across, down = int((width - 390 * scale) / 2), int((height - 844 * scale) / 2)
    if across:
        return [{"x": x, "y": 0, "width": across, "height": height, "scale": 1} for x in (0, width - across)]
    return [{"x": 0, "y": y, "width": width, "height": down, "scale": 1} for y in (0, height - down)]


def check(tab, script, window, frames, change=""):
    pathlib.Path("scene").write_text(script, encoding="utf-8")
    tab.resize(*window)
    tab.open(chromium.BLANK)
    blanks = [(margin, tab.screenshot(clip=margin)) for margin in margins(*window)]
    tab.open_paused(draw("scene"))
    tab.evaluate(change)
    for frame in frames:
        tab.seek(frame * 1000 / 24)
        for margin, blank in blanks:
            assert tab.screenshot(clip=margin) == blank, f"frame {frame} draws in {margin}, for {script[:40]!r}"


chromium.skip_if_missing()
with chromium.Tab() as browser:
    # The phone's text is white, and wouldn't show on a white page.
    browser.call("Emulation.setDefaultBackgroundColorOverride", color={"r": 0, "g": 255, "b": 0})
    check(browser, TALL_MESSAGE, (390, 1000), [100])
    for shape in [(390, 2000), (360, 800), (1280, 720)]:
        check(browser, TALL_MESSAGE, shape, [0, 52, 70, 72, 100])
        check(browser, BROAD_LABELS, shape, [0, 10])
        check(browser, BROAD_LABELS, shape, [10], FLOOD)
