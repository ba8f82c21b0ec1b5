#!/usr/bin/env python3
# Opens the players of the built program, $PROGRAM, in Chromium, while a frame is slow to load.
import http.server
import os
import pathlib
import shutil
import subprocess
import sys
import threading
import time

sys.dont_write_bytecode = True
import chromium

if not shutil.which("chromium"):
    pathlib.Path(os.environ["SKIP_FILE"]).write_text("there's no Chromium")
    sys.exit()

# Each time that the page is drawn, this notes the time and which frame is in the window.
WATCH = """
window.sightings = []
window.loaded = new Promise(done => addEventListener("load", () => done(performance.now())))
requestAnimationFrame(function look(now) {
  const image = document.elementFromPoint(innerWidth / 2, innerHeight / 2)
  sightings.push([now, Number(image?.getAttribute("href")?.match(/\\d+/) ?? 0)])
  requestAnimationFrame(look)
})
"""


# Returns when the last frame had loaded, and what was seen until `seconds` after the film moved on
# from frame 1. Times are in seconds, and frame 0 is a blank.
def watch(options, late_frame, delay, seconds):
    subprocess.run([os.environ["PROGRAM"], "film", *options.split()], check=True, capture_output=True)

    class Files(http.server.SimpleHTTPRequestHandler):
        def do_GET(self):
            if self.path == f"/film/frame-{late_frame:04}.svg":
                time.sleep(delay)
            super().do_GET()

        def log_message(self, *_):
            pass

    with http.server.ThreadingHTTPServer(("127.0.0.1", 0), Files) as server, chromium.new_tab() as tab:
        threading.Thread(target=server.serve_forever, daemon=True).start()
        tab.call("Page.enable")
        tab.call("Page.addScriptToEvaluateOnNewDocument", source=WATCH)
        tab.call("Page.navigate", url=f"http://127.0.0.1:{server.server_port}/film/timelapse.svg")
        loaded = tab.evaluate("loaded")
        give_up = time.monotonic() + 60
        while not tab.evaluate("sightings.at(-1)?.[1] > 1"):
            assert time.monotonic() < give_up, f"{options} never plays"
            time.sleep(0.1)
        time.sleep(seconds)
        sightings = tab.evaluate("sightings")
        server.shutdown()

    return loaded / 1000, [(now / 1000, frame) for now, frame in sightings]


loaded, sightings = watch("--frames 21", late_frame=21, delay=3, seconds=0)
early = {frame for now, frame in sightings if now < loaded}
assert early <= {0, 1}, f"frames {early} were shown before the film had loaded"
