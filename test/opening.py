#!/usr/bin/env python3
# Opens the players of the built program, $PROGRAM, in Chromium, while a frame is slow to load.
import http.server
import itertools
import os
import pathlib
import random
import shutil
import subprocess
import sys
import threading
import time

sys.dont_write_bytecode = True
import chromium

if not shutil.which("chromium"):
    pathlib.Path(os.environ["SKIP_FILE"]).write_text("there's no Chromium")
    sys.exit()

# Each time that the page is drawn, this notes the time and which frame is in the window.
WATCH = """
window.sightings = []
window.loaded = new Promise(done => addEventListener("load", () => done(performance.now())))
requestAnimationFrame(function look(now) {
  const image = document.elementFromPoint(innerWidth / 2, innerHeight / 2)
  sightings.push([now, Number(image?.getAttribute("href")?.match(/\\d+/) ?? 0)])
  requestAnimationFrame(look)
})
"""


# Returns when the last frame had loaded, and what was seen until `seconds` after the film moved on
# from frame 1. Times are in seconds, and frame 0 is a blank.
def watch(options, late_frame, delay, seconds):
    subprocess.run([os.environ["PROGRAM"], "film", *options.split()], check=True, capture_output=True)

    class Files(http.server.SimpleHTTPRequestHandler):
        def do_GET(self):
            if self.path == f"/film/frame-{late_frame:04}.svg":
                time.sleep(delay)
            super().do_GET()

        def log_message(self, *_):
            pass

    with http.server.ThreadingHTTPServer(("127.0.0.1", 0), Files) as server, chromium.new_tab() as tab:
        threading.Thread(target=server.serve_forever, daemon=True).start()
        tab.call("Page.enable")
        tab.call("Page.addScriptToEvaluateOnNewDocument", source=WATCH)
        tab.call("Page.navigate", url=f"http://127.0.0.1:{server.server_port}/film/timelapse.svg")
        loaded = tab.evaluate("loaded")
        give_up = time.monotonic() + 60
        while not tab.evaluate("sightings.at(-1)?.[1] > 1"):
            assert time.monotonic() < give_up, f"{options} never plays"
            time.sleep(0.1)
        time.sleep(seconds)
        sightings = tab.evaluate("sightings")
        server.shutdown()

    return loaded / 1000, [(now / 1000, frame) for now, frame in sightings]


# The film has to fit a showing that starts once it has loaded, and in which each frame in turn has
# its time. Each sighting narrows down when that start was. That holds however slow the machine is.
def check(options, frame_times, late_frame, delay):
    case = f"{options}, with frame {late_frame} late by {delay:.2f} s"
    loaded, sightings = watch(options, late_frame, delay, seconds=2)
    ends = list(itertools.accumulate(frame_times))
    earliest, latest = loaded, float("inf")
    for now, frame in itertools.dropwhile(lambda sighting: sighting[1] == 0, sightings):
        assert frame > 0, f"{case}: there's a blank at {now:.2f} s"
        earliest = max(earliest, now - ends[frame - 1])
        if frame > 1:
            latest = min(latest, now - ends[frame - 2])
        assert earliest < latest + 0.005, (
            f"{case}: it loaded at {loaded:.2f} s, and frame {frame} is out of turn at {now:.2f} s"
        )


def time_lapse(count):
    return f"--frames {count}", [16 / (count - 1)] * (count - 1) + [4]


lesson = "--chambers 2", [4 if frame in (1, 12, 16) else 0.5 for frame in range(1, 17)]

check(*time_lapse(21), late_frame=21, delay=3)
for options, frame_times in [time_lapse(random.randint(5, 40)), lesson]:
    for late_frame in [1, random.randint(2, len(frame_times))]:
        check(options, frame_times, late_frame, delay=random.uniform(0.5, 2))
