"""Opens the built site in Chromium, for the scripts beside this file."""
import functools
import http.server
import json
import os
import shutil
import signal
import subprocess
import sys
import tempfile
import threading
import time

SOUND = "[aria-label=Sound]"


class Tab:
    """A tab of a headless Chromium, which takes DevTools commands through a pipe."""

    def __init__(self, chromium, profile, address):
        flags = ["--headless", "--no-sandbox", "--mute-audio", "--remote-debugging-pipe"]
        self.process = subprocess.Popen(
            ["sh", "-c", 'exec "$@" 3<&0 4>&1 >/dev/null 2>&1', "sh", chromium, *flags,
             f"--user-data-dir={profile}"],
            stdin=subprocess.PIPE, stdout=subprocess.PIPE)
        self.address, self.unread, self.count, self.session = address, b"", 0, {}
        target = self.call("Target.createTarget", url="about:blank")
        self.session = self.call("Target.attachToTarget", flatten=True, **target)
        self.resize(1280, 800)

    def resize(self, width, height):
        self.call("Emulation.setDeviceMetricsOverride", width=width, height=height, deviceScaleFactor=1, mobile=False)

    def call(self, method, **params):
        self.count += 1
        message = {"id": self.count, "method": method, "params": params, **self.session}
        self.process.stdin.write(json.dumps(message).encode() + b"\0")
        self.process.stdin.flush()
        while True:
            while b"\0" not in self.unread:
                self.unread += self.process.stdout.read1() or sys.exit("Chromium has stopped")
            line, self.unread = self.unread.split(b"\0", 1)
            reply = json.loads(line)
            if reply.get("id") == self.count:
                return reply["result"]

    def evaluate(self, code):
        reply = self.call("Runtime.evaluate", expression=code, returnByValue=True, awaitPromise=True)
        assert "exceptionDetails" not in reply, reply["result"].get("description")
        return reply["result"].get("value")

    def wait_until(self, condition, failure):
        deadline = time.monotonic() + 60
        while not self.evaluate(condition):
            assert time.monotonic() < deadline, failure
            time.sleep(0.05)

    def wait_for(self, selector):
        self.wait_until(f"document.querySelector({json.dumps(selector)}) != null", f"{selector} never appeared")

    def visit(self):
        self.call("Page.navigate", url=self.address)
        self.wait_for(".welcome button")

    def start_run(self):
        self.visit()
        self.evaluate("document.querySelector('.welcome button').click()")
        self.wait_for(".phase-playing")

    def stop_clock(self):
        """Gives the page no more frames."""
        self.evaluate("requestAnimationFrame = () => 0; null")

    def hurry_clock(self, until=":not(*)"):
        """Runs the frames' clock three times as fast, and stops it at the first frame that has `until`."""
        self.evaluate(f"""{{
            const ask = requestAnimationFrame
            requestAnimationFrame = f => ask(time => document.querySelector({json.dumps(until)}) || f(time * 3))
            null
        }}""")

    def key_down(self, key, code):
        self.call("Input.dispatchKeyEvent", type="keyDown", key=key, code=code)

    def middle_of(self, selector):
        box = self.evaluate(f"document.querySelector({json.dumps(selector)}).getBoundingClientRect().toJSON()")
        return {"x": box["x"] + box["width"] / 2, "y": box["y"] + box["height"] / 2}

    def mouse(self, action, selector, button="left"):
        self.call("Input.dispatchMouseEvent", type=action, button=button, clickCount=1, **self.middle_of(selector))

    def click(self, selector):
        self.wait_for(selector)
        self.mouse("mousePressed", selector)
        self.mouse("mouseReleased", selector)

    def finish_animations(self):
        self.evaluate("""
            for (const each of document.getAnimations()) {
              if (each.effect.getTiming().iterations != Infinity) each.finish()
            }
        """)

    def colors(self, selector, part="fill"):
        """The colors of these shapes, once the light has finished traveling."""
        self.wait_for(selector)
        self.finish_animations()
        return set(self.evaluate(
            f"[...document.querySelectorAll({json.dumps(selector)})].map(e => getComputedStyle(e).{part})"))

    def show_only(self, shapes):
        self.evaluate(f"""{{
            const sheet = new CSSStyleSheet()
            sheet.replaceSync({json.dumps("body * { visibility: hidden } " + shapes + " { visibility: visible }")})
            document.adoptedStyleSheets = [sheet]
        }}""")
        self.finish_animations()

    def read_picture(self, area, code):
        """Runs this code on a picture of this area, whose levels it finds in `paint`."""
        picture = self.call("Page.captureScreenshot", clip={**area, "scale": 1}, optimizeForSpeed=True)["data"]
        return self.evaluate(f"""(async () => {{
            const bytes = Uint8Array.from(atob("{picture}"), letter => letter.charCodeAt())
            const image = await createImageBitmap(new Blob([bytes]))
            const pen = new OffscreenCanvas(image.width, image.height).getContext("2d")
            pen.drawImage(image, 0, 0)
            const paint = pen.getImageData(0, 0, image.width, image.height).data
            {code}
        }})()""")

    def pixels_of(self, area, colors, within=0):
        """For each of these colors, the pixels of this area that are painted in it."""
        found = self.read_picture(area, f"""
            return {json.dumps(colors)}.map(color => {{
              const levels = color.match(/\\d+/g).map(Number), found = []
              for (let at = 0; at < paint.length; at += 4) {{
                if (levels.every((level, i) => Math.abs(paint[at + i] - level) <= {within})) found.push(at / 4)
              }}
              return found
            }})
        """)
        return {color: set(pixels) for color, pixels in zip(colors, found)}

    def close(self):
        self.session = {}
        self.call("Browser.close")
        self.process.wait()


class Files(http.server.SimpleHTTPRequestHandler):
    def log_message(self, *_):
        pass


def run(*checks):
    """Gives each of these checks the same tab, in turn."""
    chromium = os.environ.get("CHROME_PATH") or shutil.which("chromium")
    if not chromium:
        with open(os.environ["SKIP_FILE"], "w") as reason:
            return reason.write("there's no Chromium")

    signal.signal(signal.SIGALRM, lambda *_: sys.exit("timed out"))
    signal.alarm(480)
    files = functools.partial(Files, directory=os.environ["SITE"])
    server = http.server.ThreadingHTTPServer(("127.0.0.1", 0), files)
    threading.Thread(target=server.serve_forever, daemon=True).start()
    with tempfile.TemporaryDirectory(ignore_cleanup_errors=True) as profile:
        tab = Tab(chromium, profile, f"http://127.0.0.1:{server.server_port}/")
        try:
            for check in checks:
                check(tab)
        finally:
            tab.close()
