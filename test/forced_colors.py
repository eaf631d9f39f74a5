#!/usr/bin/env python3
"""With forced colors, light or dark, what's drawn keeps its white ink on blue paper.

A page test can't force the colors or see what's behind a canvas, so this drives Chromium itself,
and looks at pictures of the built site.
"""
import functools
import http.server
import json
import os
import shutil
import signal
import subprocess
import sys
import tempfile
import threading
import time

# The page gets a frame only when it's played, so every picture is of the same moment.
FRAMES = """{
  const waiting = [];
  let now = 0;
  window.requestAnimationFrame = callback => waiting.push(callback);
  window.play = async ms => {
    for (const end = now + ms; now <= end; now += 100) {
      for (const callback of waiting.splice(0)) callback(now);
      await new Promise(resolve => setTimeout(resolve));
    }
    now -= 100;
  };
}"""

# A button's icon follows the theme, as its words would.
DRAWN = ":is(canvas, svg, progress):not(button *)"

BOXES = """selector => [...document.querySelectorAll(selector)].map(element => {
  const box = element.getBoundingClientRect();
  const [x, y] = [Math.ceil(box.left), Math.ceil(box.top)];
  return { x, y, width: Math.floor(box.right) - x, height: Math.floor(box.bottom) - y };
}).filter(box => box.width > 0)"""

# The shares of each box that are blue paper and white ink.
SHARES = """async (png, boxes) => {
  const bytes = Uint8Array.from(atob(png), letter => letter.charCodeAt(0));
  const picture = await createImageBitmap(new Blob([bytes]));
  const context = new OffscreenCanvas(picture.width, picture.height).getContext("2d");
  context.drawImage(picture, 0, 0);
  return boxes.map(({ x, y, width, height }) => {
    const pixels = context.getImageData(x, y, width, height).data;
    let paper = 0, ink = 0;
    for (let i = 0; i < pixels.length; i += 4) {
      const [red, green, blue] = pixels.subarray(i, i + 3);
      if (Math.min(red, green, blue) > 150) ink++;
      else if (blue > 100 && blue > red + 50 && green > red) paper++;
    }
    return [paper / (width * height), ink / (width * height)];
  });
}"""


class Site(http.server.SimpleHTTPRequestHandler):
    def log_message(self, *_):
        pass


class Browser:
    def __init__(self, profile):
        program = os.environ.get("CHROME_PATH") or shutil.which("chromium")

        # Chromium takes commands on descriptor 3, and answers on 4.
        self.process = subprocess.Popen(
            ["sh", "-c", 'exec "$@" 3<&0 4>&1 </dev/null >/dev/null 2>&1', "sh", program]
            + ["--headless", "--no-sandbox", "--remote-debugging-pipe", "--window-size=1280,900"]
            + [f"--user-data-dir={profile}"],
            stdin=subprocess.PIPE,
            stdout=subprocess.PIPE,
        )
        self.unread, self.session = b"", {}

    def send(self, method, **params):
        command = {"id": 1, "method": method, "params": params, **self.session}
        self.process.stdin.write(json.dumps(command).encode() + b"\0")
        self.process.stdin.flush()
        while True:
            while b"\0" not in self.unread:
                self.unread += self.process.stdout.read1() or sys.exit("Chromium has gone")
            line, self.unread = self.unread.split(b"\0", 1)
            reply = json.loads(line)
            if "id" in reply:
                return reply["result"] if "result" in reply else sys.exit(reply["error"])

    def call(self, function, *arguments):
        expression = f"({function})(...{json.dumps(arguments)})"
        reply = self.send(
            "Runtime.evaluate", expression=expression, awaitPromise=True, returnByValue=True
        )
        if "exceptionDetails" in reply:
            sys.exit(reply["exceptionDetails"])
        return reply["result"].get("value")

    def new_game(self, address):
        self.session = {}
        context = self.send("Target.createBrowserContext")
        target = self.send("Target.createTarget", url="about:blank", **context)
        self.session = self.send("Target.attachToTarget", flatten=True, **target)
        self.send("Page.enable")
        self.send("Page.addScriptToEvaluateOnNewDocument", source=FRAMES)
        self.send("Page.navigate", url=address)
        while not self.call(BOXES, "#field"):
            time.sleep(0.1)

    def play(self, ms):
        self.call("play", ms)

    def click(self, selector):
        self.call("selector => document.querySelector(selector).click()", selector)
        self.play(100)

    def shares(self, selector, forced, scheme):
        features = {"forced-colors": forced, "prefers-color-scheme": scheme}
        self.send(
            "Emulation.setEmulatedMedia",
            features=[{"name": name, "value": value} for name, value in features.items()],
        )
        self.play(0)

        # A dialog fades in, and so do some colors.
        self.call("() => document.getAnimations().forEach(animation => animation.finish())")
        picture = self.send("Page.captureScreenshot")["data"]
        return self.call(SHARES, picture, self.call(BOXES, selector))


def faults(browser, screen, selector, count):
    usual = browser.shares(selector, "none", "light")
    if len(usual) != count or not all(paper > 0.1 and ink > 0 for paper, ink in usual):
        yield f"{screen} should have {count} drawings in white on blue, and has {usual}"

    for scheme in ["light", "dark"]:
        forced = browser.shares(selector, "active", scheme)
        for number, (before, after) in enumerate(zip(usual, forced, strict=True), 1):
            if any(abs(was - now) > was / 5 for was, now in zip(before, after)):
                yield (
                    f"{screen}, {scheme}: drawing {number} is {after[0]:.0%} blue and"
                    f" {after[1]:.0%} white, and not {before[0]:.0%} and {before[1]:.0%}"
                )


def tour(browser, address):
    browser.new_game(address)
    browser.play(6400)
    yield from faults(browser, "a new game", DRAWN, 7)

    browser.click("#bleat")
    browser.play(7000)
    yield from faults(browser, "a mandate", DRAWN, 7)

    browser.click("[aria-label='The record']")
    yield from faults(browser, "the record", f"dialog {DRAWN}", 1)

    browser.click("dialog button")
    yield from faults(browser, "starting over", f"dialog {DRAWN}", 0)

    browser.new_game(address)
    browser.play(1000)
    browser.click("#bleat")
    browser.play(5000)
    browser.click(".demand")
    yield from faults(browser, "the recount", f"dialog {DRAWN}", 7)

    browser.click("dialog .primary")
    browser.click("[aria-label='How to play']")
    yield from faults(browser, "the notes", f"dialog {DRAWN}", 0)


def main():
    signal.signal(signal.SIGALRM, lambda *_: sys.exit("out of time"))
    signal.alarm(240)
    files = functools.partial(Site, directory=os.environ["SITE"])
    server = http.server.ThreadingHTTPServer(("127.0.0.1", 0), files)
    threading.Thread(target=server.serve_forever, daemon=True).start()
    with tempfile.TemporaryDirectory(ignore_cleanup_errors=True) as profile:
        browser = Browser(profile)
        try:
            found = list(tour(browser, f"http://127.0.0.1:{server.server_port}/"))
        finally:
            browser.process.terminate()
            browser.process.wait()

    sys.exit("\n".join(found) or 0)


main()
