#!/usr/bin/env python3
"""Whatever was done two seconds before the browser is killed is there when the page is reopened.

A page test can't kill its browser, so this drives Chromium itself, by the DevTools protocol.
"""
import functools
import http.server
import json
import os
import shutil
import signal
import subprocess
import tempfile
import threading
import time

CHROMIUM = (
    os.environ.get("CHROME_PATH")
    or shutil.which("chromium")
    or shutil.which("chrome-headless-shell")
    or "google-chrome"
)


class Site(http.server.SimpleHTTPRequestHandler):
    def log_message(self, *_):
        pass


class Browser:
    """A browser with nothing saved, which has the page open."""

    def __enter__(self):
        self.profile = tempfile.mkdtemp()
        self.start()
        return self

    def __exit__(self, *_):
        self.kill()
        shutil.rmtree(self.profile, ignore_errors=True)

    def start(self):
        # Chromium reads its commands from file 3, and answers on file 4.
        self.process = subprocess.Popen(
            ["sh", "-c", 'exec "$@" 3<&0 4>&1 </dev/null >/dev/null 2>&1', "sh", CHROMIUM]
            + ["--headless", "--no-sandbox", "--remote-debugging-pipe"]
            + [f"--user-data-dir={self.profile}"],
            stdin=subprocess.PIPE,
            stdout=subprocess.PIPE,
            start_new_session=True,
        )
        self.session = {}
        target = self.call("Target.createTarget", url="about:blank")
        self.session = self.call("Target.attachToTarget", flatten=True, **target)
        self.call("Page.navigate", url=f"http://127.0.0.1:{server.server_port}/")

    def kill(self):
        os.killpg(self.process.pid, signal.SIGKILL)
        self.process.wait()

    def crash(self):
        time.sleep(2)
        self.kill()
        self.start()

    def call(self, method, **params):
        command = {"id": 1, "method": method, "params": params, **self.session}
        self.process.stdin.write(json.dumps(command).encode() + b"\0")
        self.process.stdin.flush()
        while True:
            reply = json.loads(b"".join(iter(self.read_byte, b"\0")))
            if "id" in reply:
                return reply["result"]

    def read_byte(self):
        byte = self.process.stdout.read(1)
        assert byte, "Chromium has stopped"
        return byte

    def evaluate(self, code):
        reply = self.call("Runtime.evaluate", expression=code, returnByValue=True)
        return reply["result"].get("value")

    def press(self, *labels):
        """Presses each button, by the start of its label, once it's there."""
        for label in labels:
            code = """(label => {
              const front = [...document.querySelectorAll("body, :modal")].at(-1)
              const button = [...front.querySelectorAll("button:enabled")].find(
                it => (it.ariaLabel ?? it.textContent.trim()).startsWith(label))
              button?.click()
              return button !== undefined
            })(%s)""" % json.dumps(label)
            assert soon(lambda: self.evaluate(code)), f"there's no {label!r} to press"
            time.sleep(0.1)

    def shown(self):
        """The album's and the shelf's counts, and the open book's page, meanings and pins."""
        return self.evaluate("""[...document.querySelectorAll(
          `.toolbar > button:is(:nth-of-type(2), :nth-of-type(3)), #book-number, article h2,
           .meaning, .member:has(.pin[aria-pressed=true]) b`
        )].map(it => it.textContent.trim())""")

    def expect(self, *wanted):
        """The page comes to show these first."""
        is_shown = soon(lambda: tuple(self.shown()[: len(wanted)]) == wanted)
        assert is_shown, f"the page shows {self.shown()}, and not {list(wanted)}"


def soon(condition):
    deadline = time.monotonic() + 15
    while not condition():
        if time.monotonic() > deadline:
            return False
        time.sleep(0.05)
    return True


def a_crash_keeps_the_newest_book_and_ending():
    with Browser() as browser:
        browser.press(*["Next page"] * 7, "Try another ending", "Tell it again", "Next page")
        browser.expect("Endings 2/5", "Shelf 1/12", "Book 2", "The Bun in the Sky")
        browser.crash()
        browser.expect("Endings 2/5", "Shelf 1/12", "Book 2", "The Bun in the Sky")
        browser.press("Shelf", "Take down Book 1")
        browser.expect("Endings 2/5", "Shelf 1/12", "Book 1", "Cocoa by Moonlight")


def a_crash_keeps_every_kind_of_move():
    moves = [
        ["Make the bat a wooden bat"],
        ["Pin the trunk"],
        ["Pin the bat", "Pin the pitcher", "Undo"],
        ["Next page", "Next page"],
        ["Previous page"],
        ["Tell it again from here", "Tell it again"],
        ["New book", "Start again"],
        ["Shelf", "Take down Book 1"],
        ["Shelf", "Give away Book 2", "Give it away"],
    ]
    with Browser() as browser:
        browser.expect("Endings 0/5")
        for labels in moves:
            before = browser.shown()
            browser.press(*labels)
            assert soon(lambda: browser.shown() != before), f"{labels} did nothing"
            after = browser.shown()
            browser.crash()
            is_kept = soon(lambda: browser.shown() == after)
            assert is_kept, f"after {labels}, the page shows {browser.shown()}, and not {after}"


site = functools.partial(Site, directory=os.environ["SITE"])
server = http.server.ThreadingHTTPServer(("127.0.0.1", 0), site)
threading.Thread(target=server.serve_forever, daemon=True).start()
a_crash_keeps_every_kind_of_move()
a_crash_keeps_the_newest_book_and_ending()
