"""Measures an SVG in a Tab, by probe.js."""
import pathlib

SCRIPT = pathlib.Path(__file__).with_suffix(".js").read_text(encoding="utf-8")


def open_with_probe(tab, svg):
    tab.open_paused(svg)
    tab.evaluate(SCRIPT)


def measure_frames(tab, frames, fps):
    return tab.evaluate_at([frame * 1000 / fps for frame in frames], "measureFrame()")
