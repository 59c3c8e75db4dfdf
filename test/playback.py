#!/usr/bin/env python3
"""Lets SVGs play in Chromium, and compares that with seeking, which browser.py compares with the log."""
import contextlib
import os
import pathlib
import socket
import subprocess
import threading
import time

import chromium

HERE = pathlib.Path(__file__).parent
EXAMPLE = HERE.parent / "examples" / "apology.scene"

# Where each visible group comes among all of the groups.
VISIBLE = """[...document.querySelectorAll('g')]
    .flatMap((group, at) => getComputedStyle(group).visibility == 'visible' ? [at] : [])"""

# The time by the clock of the animation `first`, and what's visible then.
SAMPLE = f"new Promise(requestAnimationFrame).then(() => [document.timeline.currentTime - first.startTime, {VISIBLE}])"


def draw(scene):
    subprocess.run([os.environ["PROGRAM"], scene, "--svg", "phone.svg", "--log", "keys.csv"], check=True)
    return pathlib.Path("phone.svg").absolute()


def quarrel(messages):
    scene = pathlib.Path(f"{messages}-messages.scene")
    with scene.open("w") as file:
        for n in range(1, messages + 1):
            print(f"start {n * 720 - 710}", file=file)
            print(f"draft: You were late {n} times, so why should I be the one who is sorry?", file=file)
            print(f"draft: I was late {n} times, so I should be the one who is sorry.", file=file)
            print(f"send {n * 720}", file=file)
    return scene


@contextlib.contextmanager
def serving(pieces):
    """Gives an address that answers one request, with each of `pieces` as it's made."""

    def answer():
        with listener.accept()[0] as client:
            client.recv(65536)
            client.sendall(b"HTTP/1.0 200 OK\r\nContent-Type: image/svg+xml\r\n\r\n")
            for piece in pieces:
                client.sendall(piece)

    with socket.create_server(("127.0.0.1", 0)) as listener:
        threading.Thread(target=answer, daemon=True).start()
        yield f"http://127.0.0.1:{listener.getsockname()[1]}/"


def at_two_megabits(svg):
    for at in range(0, len(svg), 5000):
        time.sleep(0.02)
        yield svg[at : at + 5000]


def check_playing(svg, url, skipped_ms):
    with chromium.Tab() as tab:
        tab.open(url)

        # Skipping ahead leaves the animations as far apart as they were.
        tab.evaluate(f"""Promise.all(document.getAnimations().map(each => each.ready)).then(all => {{
            all.forEach(each => each.startTime -= {skipped_ms});
            window.first = all[0];
        }})""")
        samples = []
        for _ in range(10):
            time.sleep(0.3)
            samples.append(tab.evaluate(SAMPLE))
        tab.open_paused(svg)
        for ms, played in samples:
            tab.seek(ms)
            sought = tab.evaluate(VISIBLE)
            assert played == sought, f"{url} is out of step at {ms:.0f} ms, in groups {set(played) ^ set(sought)}"


def check_large_file():
    """Watches the last of 20 messages being typed."""
    svg = draw(quarrel(20))
    check_playing(svg, svg.as_uri(), 570_000)


def check_slow_server():
    svg = draw(EXAMPLE)
    with serving(at_two_megabits(svg.read_bytes())) as url:
        check_playing(svg, url, 3000)


chromium.skip_if_missing()
check_large_file()
check_slow_server()
