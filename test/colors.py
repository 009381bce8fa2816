#!/usr/bin/env python3
# Checks the supports' colors on the built site, in Chromium. It's a script because a page test
# can't read a color.
import colorsys
import functools
import http.server
import json
import os
import re
import shutil
import subprocess
import tempfile
import threading

# A load near A leaves B light. When it pushes up, both pull down, and B is still light.
CASES = {
    "630.0.630x30.21000x": ["green", "amber"],
    "630.0.630x30.-21000x": ["red", "red"],
}

# Each place has A's mark and then B's, whose color is in this property.
PLACES = {
    ".trestle path.body": "stroke",
    ".trestle text": "fill",
    ".reaction polygon": "fill",
    ".reaction text:last-of-type": "fill",
    "#shape .prop": "fill",
    "#reactions dt": "color",
}

# This page holds the site in a frame, and writes out the colors once the beam is drawn.
READER = """<!doctype html>
<iframe width="1366" height="800" src="/?beam=%s"></iframe><pre></pre>
<script>
  const timer = setInterval(() => {
    const page = frames[0].document
    if (!page.querySelector(".trestle")) return
    clearInterval(timer)
    document.querySelector("pre").textContent = JSON.stringify(Object.entries(%s).map(
      ([selector, property]) =>
        [...page.querySelectorAll(selector)].map(mark => getComputedStyle(mark)[property])))
  }, 50)
</script>"""


class Site(http.server.SimpleHTTPRequestHandler):
    def do_GET(self):
        if not self.path.startswith("/reader/"):
            return super().do_GET()
        self.send_response(200)
        self.send_header("Content-Type", "text/html")
        self.end_headers()
        self.wfile.write((READER % (self.path.removeprefix("/reader/"), json.dumps(PLACES))).encode())

    def log_message(self, *_):
        pass


def colors_at(address):
    chromium = os.environ.get("CHROME_PATH") or os.environ.get("CHROME") or shutil.which("chromium")
    assert chromium, "This needs chromium on the PATH, or CHROME_PATH."
    with tempfile.TemporaryDirectory(ignore_cleanup_errors=True) as profile:
        options = ["--headless", "--no-sandbox", "--virtual-time-budget=10000", "--dump-dom"]
        command = [chromium, *options, f"--user-data-dir={profile}", address]
        page = subprocess.run(command, capture_output=True, text=True, check=True, timeout=120)
    return json.loads(re.search("<pre>(.*)</pre>", page.stdout)[1])


def name_of(color):
    hue, saturation, _ = colorsys.rgb_to_hsv(*map(int, re.findall(r"\d+", color)[:3]))
    for name, degrees in [("red", 0), ("amber", 40), ("green", 140), ("red", 360)]:
        if saturation > 0.5 and abs(hue * 360 - degrees) < 18:
            return name
    return color


site = functools.partial(Site, directory=os.environ["SITE"])
server = http.server.ThreadingHTTPServer(("127.0.0.1", 0), site)
threading.Thread(target=server.serve_forever, daemon=True).start()

for beam, expected in CASES.items():
    found = colors_at(f"http://127.0.0.1:{server.server_port}/reader/{beam}")
    for place, colors in zip(PLACES, found, strict=True):
        names = [name_of(color) for color in colors]
        assert names == expected, f"On {beam}, {place} is {names}, and not {expected}."
