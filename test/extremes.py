#!/usr/bin/env python3
# Runs the built program, $PROGRAM, at the ends of its ranges, and checks that it writes sound SVG.
import itertools
import os
import pathlib
import re
import subprocess
import tempfile
import xml.etree.ElementTree as xml


def grow(folder, calendar, widening, tightness, frames):
    options = f"--calendar {calendar} --widening {widening} --tightness {tightness} --frames {frames}"
    subprocess.run([os.environ["PROGRAM"], folder, *options.split()], check=True, capture_output=True)
    return sorted(pathlib.Path(folder).glob("frame-*.svg"))


def check(path):
    text = path.read_text()
    assert xml.fromstring(text).tag == "{http://www.w3.org/2000/svg}svg", path
    assert not re.search("NaN|Infinity|inf[^i]", text), path


for shape in itertools.product(["rich:1w", "lean:1w"], [1.2, 10], [0, 50, 100]):
    frames = grow("film", *shape, frames=3)
    assert len(frames) == 3, shape
    for path in [*frames, pathlib.Path("film/timelapse.svg")]:
        check(path)

# The largest film has a frame for the hatching and for each week of the longest life.
with tempfile.TemporaryDirectory(dir=".") as folder:
    frames = grow(folder, "lean:1w", 1.2, 0, frames=2**63 - 1)
    assert len(frames) == 1089
    check(frames[-1])

# The longest lesson is on every chamber of that life but the first, and has four more frames for each.
with tempfile.TemporaryDirectory(dir=".") as folder:
    options = "--calendar lean:1w --widening 1.2 --tightness 0 --chambers 2-61"
    run = subprocess.run([os.environ["PROGRAM"], folder, *options.split()], check=True, capture_output=True)
    frames = sorted(pathlib.Path(folder).glob("frame-*.svg"))
    assert len(frames) == len(run.stdout.splitlines()) - 1 == 1321
    for path in [*frames[-5:], pathlib.Path(folder, "timelapse.svg")]:
        check(path)
