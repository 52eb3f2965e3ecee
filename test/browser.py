"""Serves the built site, and drives Chromium, for the scripts beside this file."""
import contextlib
import functools
import http.server
import json
import os
import pathlib
import shutil
import signal
import subprocess
import sys
import threading
import time

chromium = os.environ.get("CHROME_PATH") or shutil.which("chromium") or shutil.which("google-chrome")
if not chromium:
    pathlib.Path(os.environ["SKIP_FILE"]).write_text("there's no Chromium to drive")
    sys.exit(0)


class Tab:
    """A tab that's driven through Chromium's debugging pipe."""

    def __init__(self, browser, address):
        self.browser, self.count, self.session = browser, 0, {}
        target = self.call("Target.createTarget", url=address)["result"]
        self.session = self.call("Target.attachToTarget", flatten=True, **target)["result"]

    def call(self, method, **params):
        self.count += 1
        message = {"id": self.count, "method": method, "params": params, **self.session}
        self.browser.stdin.write(json.dumps(message).encode() + b"\0")
        self.browser.stdin.flush()
        while True:
            letters = iter(lambda: self.browser.stdout.read(1) or sys.exit("Chromium has gone"), b"\0")
            reply = json.loads(b"".join(letters))
            if reply.get("id") == self.count:
                return reply

    def evaluate(self, script):
        reply = self.call("Runtime.evaluate", expression=script, awaitPromise=True)
        return reply.get("result", {}).get("result", {}).get("value")

    def wait_for(self, selector, click=False):
        script = f"(it => (it && {json.dumps(click)} && it.click(), !!it))(document.querySelector('{selector}'))"
        for _ in range(150):
            if self.evaluate(script):
                return
            time.sleep(0.2)
        sys.exit(f"the page has no {selector}")


@contextlib.contextmanager
def tab_until_killed(profile, address):
    # Chromium is started as it is for the page tests. It takes its pipe as files 3 and 4.
    sandbox = ["--no-sandbox"] if os.environ.get("STET_NO_BROWSER_SANDBOX") else []
    command = [chromium, "--headless", *sandbox, "--remote-debugging-pipe", f"--user-data-dir={profile}"]
    browser = subprocess.Popen(
        ["sh", "-c", 'exec "$@" 3<&0 4>&1 </dev/null >/dev/null 2>&1', "sh", *command],
        stdin=subprocess.PIPE,
        stdout=subprocess.PIPE,
        start_new_session=True,
    )
    try:
        yield Tab(browser, address)
    finally:
        os.killpg(browser.pid, signal.SIGKILL)
        browser.wait()


handler = functools.partial(http.server.SimpleHTTPRequestHandler, directory=os.environ["SITE"])
server = http.server.ThreadingHTTPServer(("127.0.0.1", 0), handler)
threading.Thread(target=server.serve_forever, daemon=True).start()
address = f"http://127.0.0.1:{server.server_port}/"
