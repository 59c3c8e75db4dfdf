#!/usr/bin/env python3
"""Lets SVGs play in Chromium, and compares that with seeking, which browser.py compares with the log."""
import contextlib
import pathlib
import queue
import re
import socket
import threading
import time

import chromium
from program import EXAMPLE, SCENES, draw

# Where each visible group comes among all of the groups.
VISIBLE = """[...document.querySelectorAll('g')]
    .flatMap((group, at) => getComputedStyle(group).visibility == 'visible' ? [at] : [])"""

# The time by the clock of the animation `first`, and what's visible then.
SAMPLE = f"new Promise(requestAnimationFrame).then(() => [document.timeline.currentTime - first.startTime, {VISIBLE}])"

# Holds up the first frame that has animations for a second, as a large picture does. `held` gives
# the time of that frame.
SLOW_TO_DRAW = """window.held = new Promise(function watch(done) {
    requestAnimationFrame(time => {
        if (document.getAnimations().length == 0) return watch(done);
        while (performance.now() < time + 1000);
        done(time);
    });
})"""

START_TIMES = """Promise.all(document.getAnimations().map(each => each.ready))
    .then(all => [...new Set(all.map(each => each.startTime))])"""


def quarrel(messages):
    scene = pathlib.Path(f"{messages}-messages.scene")
    with scene.open("w") as file:
        for n in range(1, messages + 1):
            print(f"start {n * 720 - 710}", file=file)
            print(f"draft: You were late {n} times, so why should I be the one who is sorry?", file=file)
            print(f"draft: I was late {n} times, so I should be the one who is sorry.", file=file)
            print(f"send {n * 720}", file=file)
    return scene


@contextlib.contextmanager
def serving(pieces):
    """Gives an address that answers one request, with each of `pieces` as it's made."""

    def answer():
        with listener.accept()[0] as client:
            client.recv(65536)
            client.sendall(b"HTTP/1.0 200 OK\r\nContent-Type: image/svg+xml\r\n\r\n")
            for piece in pieces:
                client.sendall(piece)

    with socket.create_server(("127.0.0.1", 0)) as listener:
        threading.Thread(target=answer, daemon=True).start()
        yield f"http://127.0.0.1:{listener.getsockname()[1]}/"


def at_two_megabits(svg):
    for at in range(0, len(svg), 5000):
        time.sleep(0.02)
        yield svg[at : at + 5000]


def check_playing(svg, url, skipped_ms):
    with chromium.Tab() as tab:
        tab.open(url)

        # Skipping ahead leaves the animations as far apart as they were.
        tab.evaluate(f"""Promise.all(document.getAnimations().map(each => each.ready)).then(all => {{
            all.forEach(each => each.startTime -= {skipped_ms});
            window.first = all[0];
        }})""")
        samples = []
        for _ in range(10):
            time.sleep(0.3)
            samples.append(tab.evaluate(SAMPLE))
        tab.open_paused(svg)
        for ms, played in samples:
            tab.seek(ms)
            sought = tab.evaluate(VISIBLE)
            assert played == sought, f"{url} is out of step at {ms:.0f} ms, in groups {set(played) ^ set(sought)}"


def check_large_file():
    """Watches the last of 20 messages being typed."""
    svg = draw(quarrel(20))
    check_playing(svg, svg.as_uri(), 570_000)


def check_slow_server():
    svg = draw(EXAMPLE)
    with serving(at_two_megabits(svg.read_bytes())) as url:
        check_playing(svg, url, 3000)


def check_stalls(scene):
    """Stalls the loading all through the file. Only a blank or frame 0 may show, and then all begins at once."""
    path = draw(scene)
    svg = path.read_bytes()
    styles = [at for found in re.finditer(rb"<style>.*?</style>", svg, re.S) for at in (found.end() - 20, found.end())]
    stalls = sorted({*styles, *(len(svg) * part // 8 for part in range(1, 8))})
    with chromium.Tab() as tab:
        tab.open(chromium.BLANK)
        blank = tab.screenshot()
        tab.open_paused(path)
        tab.seek(0)
        first_frame = tab.screenshot()

    pieces = queue.Queue()
    with chromium.Tab() as tab, serving(iter(pieces.get, None)) as url:
        for sent, stall in zip([0] + stalls, stalls):
            pieces.put(svg[sent:stall])
            if sent == 0:
                tab.call("Page.navigate", url=url)
            time.sleep(0.1)
            picture = tab.screenshot()
            has_all = svg[stall:].strip() == b"</svg>"
            assert has_all or picture in (blank, first_frame), f"{scene.name} shows something after {stall} bytes"
        pieces.put(svg[stalls[-1] :])
        pieces.put(None)
        tab.wait_for_load()
        starts = tab.evaluate(START_TIMES)
        assert len(starts) == 1, f"{scene.name} began at several times: {starts}"


def check_opening_is_not_skipped():
    with chromium.Tab() as tab:
        tab.call("Page.addScriptToEvaluateOnNewDocument", source=SLOW_TO_DRAW)
        tab.open(draw(quarrel(1)).as_uri())
        held = tab.evaluate("held")
        assert min(tab.evaluate(START_TIMES)) > held + 500, "the film began before it could be drawn"


chromium.skip_if_missing()
check_large_file()
check_slow_server()
for each in (EXAMPLE, SCENES / "dots.scene", SCENES / "crowded.scene"):
    check_stalls(each)
check_opening_is_not_skipped()
