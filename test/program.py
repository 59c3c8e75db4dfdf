"""Runs the built program, $PROGRAM, which saves phone.svg and keys.csv in the current folder."""
import os
import pathlib
import subprocess

HERE = pathlib.Path(__file__).parent
EXAMPLE = HERE.parent / "examples" / "apology.scene"
SCENES = HERE / "scenes"


def draw(scene):
    subprocess.run([os.environ["PROGRAM"], scene, "--svg", "phone.svg", "--log", "keys.csv"], check=True)
    return pathlib.Path("phone.svg").absolute()
