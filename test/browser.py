#!/usr/bin/env python3
"""Seeks the example's SVG to every frame in Chromium, and compares it with a replay of the log."""
import csv
import json
import os
import pathlib
import re
import shutil
import subprocess
import sys

# Reports the letters in the field, and the number of bubbles, in each frame.
PROBE = """<script>//<![CDATA[
const animations = document.getAnimations(), frames = [];
const visible = selector => [...document.querySelectorAll(selector)]
  .filter(element => getComputedStyle(element).visibility == 'visible');
const top_of = element => Number(element.getAttribute('y'));
for (const animation of animations) animation.pause();
for (let frame = 0; frame < FRAMES; frame++) {
  for (const animation of animations) animation.currentTime = frame * 1000 / 24;
  const lines = visible(':root > g > text[textLength]').sort((a, b) => top_of(a) - top_of(b));
  frames.push([lines.map(line => line.textContent).join('').replaceAll(' ', ''), visible('use').length]);
}
document.documentElement.textContent = 'BEGIN' + JSON.stringify(frames) + 'END';
//]]></script></svg>"""


def replay(rows):
    """Returns what the probe should report. The example's drafts are ASCII, so a key is one letter."""
    frames, text, cursor, bubbles = [], "", 0, 0
    for row in rows:
        frames += [[text.replace(" ", ""), bubbles]] * (int(row["frame"]) - len(frames))
        event = row["event"]
        if event in ("key", "space", "backspace", "autocorrect"):
            removed = 1 if event == "backspace" else int(row["number"] or 0)
            added = " " if event == "space" else row["text"]
            text = text[: cursor - removed] + added + text[cursor:]
            cursor += len(added) - removed
        elif event == "cursor":
            cursor = int(row["number"])
        elif event == "send":
            text, cursor = "", 0
        bubbles += event in ("send", "receive")
    return frames + [[text.replace(" ", ""), bubbles]] * 24


if not shutil.which("chromium"):
    pathlib.Path(os.environ["SKIP_FILE"]).write_text("chromium isn't installed")
    sys.exit(0)

scene = pathlib.Path(__file__).parent.parent / "examples" / "apology.scene"
subprocess.run([os.environ["PROGRAM"], scene, "--svg", "phone.svg", "--log", "keys.csv"], check=True)
with open("keys.csv", encoding="utf-8", newline="") as log:
    expected = replay(csv.DictReader(log))

probed = pathlib.Path("probed.svg").absolute()
svg = pathlib.Path("phone.svg").read_text(encoding="utf-8")
probed.write_text(svg.replace("</svg>", PROBE.replace("FRAMES", str(len(expected)))), encoding="utf-8")
command = ["chromium", "--headless", "--user-data-dir=profile", "--dump-dom", probed.as_uri()]
if os.geteuid() == 0:
    command.append("--no-sandbox")  # Chromium won't otherwise start as root.
page = subprocess.run(command, check=True, capture_output=True, encoding="utf-8", timeout=300).stdout

seen = json.loads(re.search(r"BEGIN(\[.*\])END", page)[1])
assert len(seen) == len(expected)
for frame, (shown, logged) in enumerate(zip(seen, expected)):
    assert shown == logged, f"frame {frame}: the picture has {shown}, but the log has {logged}"
