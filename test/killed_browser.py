#!/usr/bin/env python3
"""Makes some choices in a real Chromium, kills it, and expects to find them all on coming back.

A page test can't do this, since its browser always has time to write to the disk.
"""
import contextlib
import functools
import http.server
import json
import os
import select
import shutil
import signal
import subprocess
import sys
import tempfile
import threading
import time

PATIENCE_SECONDS = 60
TURNS = 3
KEPT = "[...document.querySelectorAll('.hoard span')].map(name => name.textContent).join()"
READY_BUTTON = "document.querySelector('.onward button:not([aria-disabled=true])')"


class Tab:
    """The one tab of a Chromium, driven by the DevTools protocol."""

    def __init__(self, browser, address):
        self.browser, self.count, self.session = browser, 0, {}
        target = self.call("Target.createTarget", url=address)["targetId"]
        self.session = self.call("Target.attachToTarget", targetId=target, flatten=True)

    def call(self, method, **params):
        self.count += 1
        message = {"id": self.count, "method": method, "params": params, **self.session}
        self.browser.stdin.write(json.dumps(message).encode() + b"\0")
        while True:
            reply = json.loads(b"".join(iter(self.read_byte, b"\0")))
            if reply.get("id") == self.count:
                return reply.get("result", {})

    def read_byte(self):
        is_ready, _, _ = select.select([self.browser.stdout], [], [], PATIENCE_SECONDS)
        return (is_ready and self.browser.stdout.read(1)) or sys.exit("Chromium doesn't answer.")

    def run(self, code):
        reply = self.call("Runtime.evaluate", expression=code, returnByValue=True)
        return reply.get("result", {}).get("value")

    def repeat_until_true(self, code):
        deadline = time.monotonic() + PATIENCE_SECONDS
        while not self.run(f"Boolean(({code}))"):
            if time.monotonic() > deadline:
                sys.exit(f"This never came true: {code}\nThe page has kept: {self.run(KEPT)}")
            time.sleep(0.1)


@contextlib.contextmanager
def tab_that_gets_killed(chromium, profile, address):
    # Chromium reads its commands from descriptor 3, and answers on 4.
    command = ["sh", "-c", 'exec "$@" 3<&0 4>&1 >/dev/null 2>&1', "sh", chromium, "--headless"]
    command += ["--no-sandbox", "--disable-background-networking", "--remote-debugging-pipe"]
    browser = subprocess.Popen(
        [*command, f"--user-data-dir={profile}"],
        stdin=subprocess.PIPE,
        stdout=subprocess.PIPE,
        bufsize=0,
        start_new_session=True,
    )
    try:
        yield Tab(browser, address)
    finally:
        os.killpg(browser.pid, signal.SIGKILL)
        browser.wait()


def serve_site():
    class QuietHandler(http.server.SimpleHTTPRequestHandler):
        def log_message(self, *_):
            pass

    handler = functools.partial(QuietHandler, directory=os.environ["SITE"])
    server = http.server.ThreadingHTTPServer(("127.0.0.1", 0), handler)
    threading.Thread(target=server.serve_forever, daemon=True).start()
    return f"http://127.0.0.1:{server.server_port}/"


def main():
    chromium = os.environ.get("CHROME_PATH") or shutil.which("chromium")
    if not chromium:
        with open(os.environ["SKIP_FILE"], "w") as reason:
            reason.write("Chromium isn't installed.")
        return

    address = serve_site()
    with tempfile.TemporaryDirectory(ignore_cleanup_errors=True) as profile:
        with tab_that_gets_killed(chromium, profile, address) as tab:
            tab.repeat_until_true(READY_BUTTON)
            for turn in range(1, TURNS + 1):
                tab.run(f"{READY_BUTTON}.click()")
                tab.repeat_until_true(
                    "document.querySelector('.offer')?.click(),"
                    f" document.querySelectorAll('.hoard span').length == {turn}"
                )
                tab.repeat_until_true(READY_BUTTON)
            kept = tab.run(KEPT)

        with tab_that_gets_killed(chromium, profile, address) as tab:
            tab.repeat_until_true(f"{KEPT} == {json.dumps(kept)}")


main()
