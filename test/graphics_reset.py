#!/usr/bin/env python3
"""Crashes Chromium's GPU process under the built site, and sees that every picture comes back.

A page test can't wipe a canvas, so this drives the browser by its DevTools protocol.
"""
import contextlib
import fcntl
import functools
import http.server
import json
import os
import shutil
import subprocess
import sys
import tempfile
import threading
import time

FLAGS = """
  --headless --no-sandbox --remote-debugging-pipe --no-first-run --disable-background-networking
  --use-gl=angle --use-angle=swiftshader --enable-unsafe-swiftshader --ignore-gpu-blocklist
  --enable-gpu-rasterization --disable-gpu-process-crash-limit
""".split()

HELPERS = """
  const frame = () => new Promise(requestAnimationFrame);
  const sleep = ms => new Promise(wake => setTimeout(wake, ms));
  const text = selector => document.querySelector(selector).textContent;
  const button = label => [...document.querySelectorAll("button")].find(it => it.textContent == label);

  // Each canvas is read through a copy, since reading it directly would move it off the GPU.
  const pictures = () => [...document.querySelectorAll("canvas")].map(canvas => {
    const pen = new OffscreenCanvas(canvas.width, canvas.height).getContext("2d", { willReadFrequently: true });
    pen.drawImage(canvas, 0, 0);
    const name = canvas.id || canvas.ariaLabel || canvas.className;
    return { name, bytes: pen.getImageData(0, 0, canvas.width, canvas.height).data };
  });

  // The pictures that aren't as they were, give or take the edges of their lines.
  const changed = before => pictures().filter(({ bytes }, at) => {
    const wrong = bytes.filter((byte, i) => Math.abs(byte - before[at].bytes[i]) > 64);
    return wrong.length > bytes.length / 2000;
  }).map(picture => picture.name);

  let restores = 0;
  addEventListener("contextrestored", () => restores++, true);

  // A crash spares any canvas that's off the GPU, but the standard lets a browser wipe them all.
  const pens = new Set(), getContext = HTMLCanvasElement.prototype.getContext;
  HTMLCanvasElement.prototype.getContext = function (...options) {
    const pen = getContext.apply(this, options);
    pens.add(pen);
    return pen;
  };
  const wipeAll = () => [...pens].forEach(pen => {
    pen.reset();
    pen.canvas.dispatchEvent(new Event("contextrestored"));
  });
"""


class Page:
    def __init__(self, chromium, profile):
        (theirs_in, self.commands), (replies, theirs_out) = os.pipe(), os.pipe()

        def give_pipes():
            for number, pipe in enumerate([fcntl.fcntl(it, fcntl.F_DUPFD, 10) for it in (theirs_in, theirs_out)], 3):
                os.dup2(pipe, number)

        self.process = subprocess.Popen(
            [chromium, *FLAGS, f"--user-data-dir={profile}"],
            preexec_fn=give_pipes, close_fds=False, stdout=subprocess.DEVNULL, stderr=subprocess.DEVNULL,
        )
        os.close(theirs_in)
        os.close(theirs_out)
        self.replies, self.unread, self.last_id, self.session = replies, b"", 0, {}
        target = self.call("Target.createTarget", url="about:blank")
        self.session = self.call("Target.attachToTarget", **target, flatten=True)
        self.call("Page.enable")
        self.call("Page.addScriptToEvaluateOnNewDocument", source=HELPERS)

    def call(self, method, **params):
        self.last_id += 1
        session = {} if method.startswith("Browser.") else self.session
        os.write(self.commands, json.dumps({"id": self.last_id, "method": method, "params": params, **session}).encode() + b"\0")
        while True:
            while b"\0" not in self.unread:
                self.unread += os.read(self.replies, 1 << 16) or sys.exit("Chromium has gone")
            message, self.unread = self.unread.split(b"\0", 1)
            reply = json.loads(message)
            if reply.get("id") == self.last_id:
                assert "error" not in reply, reply
                return reply["result"]

    def run(self, script):
        reply = self.call("Runtime.evaluate", expression=script, awaitPromise=True, returnByValue=True)
        assert "exceptionDetails" not in reply, reply
        return reply["result"].get("value")

    def wait_for(self, condition):
        deadline = time.monotonic() + 60
        while not self.run(f"Boolean({condition})"):
            assert time.monotonic() < deadline, f"this never came true: {condition}"
            time.sleep(0.05)

    def settle(self):
        self.run("sleep(1500).then(frame).then(frame).then(frame)")

    def press(self, label):
        self.wait_for(f"button({label!r})")
        self.run(f"button({label!r}).click()")

    def resize(self, width, height):
        self.call("Emulation.setDeviceMetricsOverride", width=width, height=height, deviceScaleFactor=1, mobile=False)

    def close(self):
        self.call("Browser.close")
        self.process.wait()


def town_of_six():
    happenings = [
        {
            "plot": plot,
            "is_pinned": plot == 2,
            "story": {"tellings": 40 * [{"teller": "pring", "said": {"who": "bear", "deed": "bought", "what": what}}]},
        }
        for plot, what in enumerate(["coat", "goat", "boat", "hat", "kite", "whale"])
    ]
    return json.dumps({"happenings": happenings})


def expect_unchanged(page, when):
    changed = page.run("changed(before)")
    assert changed == [], f"{when}, these pictures aren't as they were: {changed}"


def reset_graphics(page, when):
    page.settle()
    page.run("window.before = pictures(); restores = 0")
    words = page.run("text('main')")
    page.call("Browser.crashGpuProcess")
    page.wait_for("restores > 0")
    page.run("sleep(2000).then(frame)")
    expect_unchanged(page, f"After a reset {when}")
    page.run("wipeAll(); frame().then(frame)")
    expect_unchanged(page, f"After every canvas was wiped {when}")
    assert page.run("text('main')") == words, f"A reset {when} changed the programme"


def check(page, address):
    page.resize(1200, 750)
    page.call("Page.addScriptToEvaluateOnNewDocument", source=f"localStorage.town = {town_of_six()!r}")
    page.call("Page.navigate", url=address)
    page.wait_for("document.querySelector('#salon')")
    page.press("Pause")
    chair = page.run("text('#progress')")
    page.press("Town")
    page.wait_for("document.querySelectorAll('.happenings canvas').length == 7")
    reset_graphics(page, "in a pause")
    page.press("Gossip")
    page.wait_for(f"button('Play') && text('#progress') == {chair!r}")

    # A new size has everything drawn afresh, which shows what a frame with no trail looks like.
    page.press("Play")
    page.wait_for("parseInt(text('#progress').slice(6)) > 4")
    page.press("Pause")
    page.settle()
    page.run("void (window.before = pictures())")
    for width in [1100, 1200]:
        page.resize(width, 750)
        page.settle()
    expect_unchanged(page, "After playing on")

    page.press("Town")
    page.press("The bear has bought a goat.")
    reset_graphics(page, "in a trace")

    # Every canvas is compared, so this covers whatever a leaf or a wish may come to show.
    page.press("Wishes")
    page.press("Try Vera’s wish")
    page.press("Pause")
    for leaf in page.run("[...document.querySelectorAll('[role=tab]')].map(tab => tab.textContent)"):
        page.press(leaf)
        reset_graphics(page, f"in a wish, on the {leaf} leaf")


class Files(http.server.SimpleHTTPRequestHandler):
    def log_message(self, *_):
        pass


def main():
    chromium = os.environ.get("CHROME") or os.environ.get("CHROME_PATH") or shutil.which("chromium")
    assert chromium, "this needs Chromium"
    with tempfile.TemporaryDirectory(ignore_cleanup_errors=True) as profile:
        with contextlib.closing(Page(chromium, profile)) as page:
            files = functools.partial(Files, directory=os.environ["SITE"])
            server = http.server.ThreadingHTTPServer(("127.0.0.1", 0), files)
            threading.Thread(target=server.serve_forever, daemon=True).start()
            check(page, f"http://127.0.0.1:{server.server_port}/")


if __name__ == "__main__":
    main()
