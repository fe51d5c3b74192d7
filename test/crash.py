#!/usr/bin/env python3
"""Plays the built site in Chromium, kills the browser, and looks at what comes back.

A page test can't kill its browser, so this drives one of its own over the DevTools pipe.
"""
import functools
import http.server
import json
import os
import select
import shutil
import signal
import subprocess
import sys
import tempfile
import threading
import time

CHROMIUM = os.environ.get("CHROME_PATH") or os.environ.get("CHROME") or shutil.which("chromium")
PATIENCE = 30


class Browser:
    def __init__(self, origin, profile):
        self.origin, self.profile = origin, profile
        self.start()

    def start(self):
        # Chromium reads its commands from descriptor 3, and answers on 4.
        self.process = subprocess.Popen(
            ["sh", "-c", 'exec "$@" 3<&0 4>&1 </dev/null >/dev/null 2>&1', "sh", CHROMIUM,
             "--headless", "--no-sandbox", "--remote-debugging-pipe",
             f"--user-data-dir={self.profile}", "about:blank"],
            stdin=subprocess.PIPE, stdout=subprocess.PIPE, bufsize=0, start_new_session=True)
        self.unread, self.calls, self.session = b"", 0, {}
        tab = self.call("Target.createTarget", url="about:blank")
        self.session = self.call("Target.attachToTarget", flatten=True, **tab)

    def kill(self):
        os.killpg(self.process.pid, signal.SIGKILL)
        self.process.wait()

    def call(self, method, **params):
        self.calls += 1
        command = {"id": self.calls, "method": method, "params": params, **self.session}
        self.process.stdin.write(json.dumps(command).encode() + b"\0")
        while True:
            while b"\0" not in self.unread:
                is_ready = select.select([self.process.stdout], [], [], PATIENCE)[0]
                more = is_ready and self.process.stdout.read(65536)
                assert more, f"Chromium didn't answer {method}"
                self.unread += more
            message, self.unread = self.unread.split(b"\0", 1)
            reply = json.loads(message)
            if reply.get("id") == self.calls:
                return reply.get("result", {})

    def evaluate(self, code):
        reply = self.call("Runtime.evaluate", expression=code, returnByValue=True)
        return reply.get("result", {}).get("value")

    def wait_for(self, code, seconds=PATIENCE):
        deadline = time.monotonic() + seconds
        while not (value := self.evaluate(code)):
            if time.monotonic() > deadline:
                sys.exit(f"never true: {code}\nThe page shows: {self.texts('main, dialog')}")
            time.sleep(0.02)
        return value

    def visit(self, address):
        self.call("Page.navigate", url=self.origin + address)
        self.wait_for("document.querySelector('.plate') != null")

    def press(self, *labels):
        """Presses the first of these buttons that can be pressed, and gives its label."""
        return self.wait_for(f"""(() => {{
            for (const button of document.querySelectorAll('button:not([aria-disabled=true])')) {{
                const label = button.ariaLabel ?? button.innerText.trim();
                if ({json.dumps(labels)}.includes(label)) {{ button.click(); return label }}
            }}
        }})()""")

    def texts(self, selector):
        return self.evaluate(
            f"[...document.querySelectorAll('{selector}')].map(it => it.innerText.split(/\\s+/).join(' '))")

    def expect(self, text, seconds=PATIENCE):
        self.wait_for(f"document.body.innerText.includes({json.dumps(text)})", seconds)

    def crash(self, then_visit="/"):
        time.sleep(5)
        self.kill()
        self.start()
        self.visit(then_visit)


def swap_with_mei(browser, times):
    for _ in range(times):
        browser.press("Swap with Auntie Mei")
        browser.press("Skip")


def start_day_23(browser):
    browser.visit("/?day=23")
    browser.wait_for("location.search == ''")

    # Chromium writes a page's first saves out after five seconds, and later ones far less often.
    time.sleep(6)


def moves_survive(browser):
    start_day_23(browser)
    swap_with_mei(browser, 5)
    browser.crash()
    browser.expect("You swapped with Auntie Mei, and got the leeks ($1).", seconds=2)
    browser.expect("Last stop next")
    swap_with_mei(browser, 1)
    browser.expect("You got off with the durian!")
    hauls = browser.texts(".ranking :is(.who, b)")
    assert hauls == ["You", "$19", "Siti", "$9", "Mr Tan", "$7", "Uncle Raj", "$6", "Auntie Mei", "$5"], hauls


def a_best_day_survives(browser):
    start_day_23(browser)
    while browser.press("Open window", "Skip", "Next ride", "Final results") != "Final results":
        pass
    [best] = browser.texts("dialog .mine b")
    browser.crash()
    browser.press("Final results")
    browser.expect(f"Your best day so far is {best}.")


def a_link_asks_before_giving_up_the_moves_that_came_back(browser):
    start_day_23(browser)
    swap_with_mei(browser, 5)
    browser.crash(then_visit="/?day=10")
    browser.expect("Start the day in this link?")
    browser.expect("Last stop next")
    browser.press("New day")
    browser.expect("Just boarded")
    browser.press("Stay put")
    browser.crash()
    browser.expect("You held off Mr Tan and Auntie Mei, and still have the durian ($15).")


class Quiet(http.server.SimpleHTTPRequestHandler):
    def log_message(self, *_):
        pass


def main():
    if not CHROMIUM:
        with open(os.environ["SKIP_FILE"], "w") as reason:
            reason.write("there's no Chromium to kill")
        return

    site = functools.partial(Quiet, directory=os.environ["SITE"])
    server = http.server.ThreadingHTTPServer(("127.0.0.1", 0), site)
    threading.Thread(target=server.serve_forever, daemon=True).start()
    for test in [moves_survive, a_best_day_survives, a_link_asks_before_giving_up_the_moves_that_came_back]:
        with tempfile.TemporaryDirectory(ignore_cleanup_errors=True) as profile:
            browser = Browser(f"http://127.0.0.1:{server.server_port}", profile)
            try:
                test(browser)
            finally:
                browser.kill()


main()
