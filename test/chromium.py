#!/usr/bin/env python3
"""Checks in the built site what a page test can't: painted colors, and other keyboard layouts."""
import colorsys
import functools
import http.server
import json
import os
import re
import shutil
import signal
import subprocess
import sys
import tempfile
import threading
import time


class Tab:
    """A tab of a headless Chromium, which takes DevTools commands through a pipe."""

    def __init__(self, chromium, profile, address):
        flags = ["--headless", "--no-sandbox", "--mute-audio", "--remote-debugging-pipe"]
        self.process = subprocess.Popen(
            ["sh", "-c", 'exec "$@" 3<&0 4>&1 >/dev/null 2>&1', "sh", chromium, *flags,
             f"--user-data-dir={profile}"],
            stdin=subprocess.PIPE, stdout=subprocess.PIPE)
        self.address, self.unread, self.count, self.session = address, b"", 0, {}
        target = self.call("Target.createTarget", url="about:blank")
        self.session = self.call("Target.attachToTarget", flatten=True, **target)

    def call(self, method, **params):
        self.count += 1
        message = {"id": self.count, "method": method, "params": params, **self.session}
        self.process.stdin.write(json.dumps(message).encode() + b"\0")
        self.process.stdin.flush()
        while True:
            while b"\0" not in self.unread:
                self.unread += self.process.stdout.read1() or sys.exit("Chromium has stopped")
            line, self.unread = self.unread.split(b"\0", 1)
            reply = json.loads(line)
            if reply.get("id") == self.count:
                return reply["result"]

    def evaluate(self, code):
        return self.call("Runtime.evaluate", expression=code, returnByValue=True)["result"].get("value")

    def wait_for(self, selector):
        deadline = time.monotonic() + 60
        while not self.evaluate(f"document.querySelector({json.dumps(selector)}) != null"):
            assert time.monotonic() < deadline, f"{selector} never appeared"
            time.sleep(0.05)

    def start_run(self):
        self.call("Page.navigate", url=self.address)
        self.wait_for(".welcome button")
        self.evaluate("document.querySelector('.welcome button').click()")
        self.wait_for(".phase-playing")

    def key_down(self, key, code):
        self.call("Input.dispatchKeyEvent", type="keyDown", key=key, code=code)

    def colors(self, selector, part="fill"):
        """The colors of these shapes, once the light has finished traveling."""
        self.wait_for(selector)
        return set(self.evaluate(f"""
            for (const each of document.getAnimations()) {{
              if (each.effect.getTiming().iterations != Infinity) each.finish()
            }}
            [...document.querySelectorAll({json.dumps(selector)})].map(e => getComputedStyle(e).{part})
        """))

    def close(self):
        self.session = {}
        self.call("Browser.close")
        self.process.wait()


def name_of(color):
    hue, saturation, _ = colorsys.rgb_to_hsv(*(float(n) for n in re.findall(r"[\d.]+", color)[:3]))
    degrees = hue * 360
    if degrees > 340 and saturation > 0.1:
        return "red"
    if saturation < 0.3:
        return "gray"
    return "tan" if 20 < degrees < 50 else "green" if 100 < degrees < 175 else color


def expect_light(tab, light, box, arrow=None):
    for selector, part, expected in [(f".box.{light} .lid", "fill", box),
                                     (f".arrow.{light} .shaft", "stroke", arrow)]:
        if expected:
            found = {name_of(color) for color in tab.colors(selector, part)}
            assert found == {expected}, f"{selector} should be {expected}, but is {found}"


def check_colors(tab):
    tab.start_run()

    # Once the opening mark has faded, live boxes and garbage look the same.
    expect_light(tab, "unlit", "tan")
    assert len(tab.colors(".box .lid")) == 1
    assert len(tab.colors(".arrow:not(.from-root) .shaft", "stroke")) == 1

    # A crash lights the whole floor, and leaves it lit.
    tab.start_run()
    tab.key_down("ArrowUp", "ArrowUp")
    expect_light(tab, "struck", "red")
    expect_light(tab, "live", "green", "green")
    expect_light(tab, "garbage", "gray", "gray")

    # That chain is one arrow long, so another box stands in for one in its middle.
    tab.evaluate("document.querySelector('.box.live').classList.replace('live', 'needed')")
    expect_light(tab, "needed", "red", "red")


# What the keys that are labeled P and M send in each layout, and where they are.
LAYOUTS = {
    "Russian": (("з", "KeyP"), ("ь", "KeyM")),
    "Greek": (("π", "KeyP"), ("μ", "KeyM")),
    "Hebrew": (("פ", "KeyP"), ("צ", "KeyM")),
    "French": (("p", "KeyP"), ("m", "Semicolon")),
    "Dvorak with Caps Lock": (("P", "KeyR"), ("M", "KeyM")),
}


def check_layout(tab, pause, mark):
    tab.start_run()
    tab.key_down(*pause)
    tab.wait_for(".phase-paused")
    tab.key_down(*pause)
    tab.wait_for(".toolbar [aria-label^=Mark]:enabled")
    tab.key_down(*mark)
    tab.wait_for("[aria-label='Mark, 1 left']")


class Files(http.server.SimpleHTTPRequestHandler):
    def log_message(self, *_):
        pass


def main():
    chromium = os.environ.get("CHROME_PATH") or shutil.which("chromium")
    if not chromium:
        with open(os.environ["SKIP_FILE"], "w") as reason:
            return reason.write("there's no Chromium")

    signal.signal(signal.SIGALRM, lambda *_: sys.exit("timed out"))
    signal.alarm(240)
    files = functools.partial(Files, directory=os.environ["SITE"])
    server = http.server.ThreadingHTTPServer(("127.0.0.1", 0), files)
    threading.Thread(target=server.serve_forever, daemon=True).start()
    with tempfile.TemporaryDirectory(ignore_cleanup_errors=True) as profile:
        tab = Tab(chromium, profile, f"http://127.0.0.1:{server.server_port}/")
        try:
            check_colors(tab)
            for name, keys in LAYOUTS.items():
                print(name)
                check_layout(tab, *keys)
        finally:
            tab.close()


main()
