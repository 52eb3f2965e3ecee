"""Serves the built site, and drives Chromium, for the scripts beside this file."""
import base64
import contextlib
import functools
import http.server
import json
import os
import pathlib
import shutil
import signal
import subprocess
import sys
import tempfile
import threading
import time

import pdf

chromium = os.environ.get("CHROME_PATH") or shutil.which("chromium") or shutil.which("google-chrome")
if not chromium:
    pathlib.Path(os.environ["SKIP_FILE"]).write_text("there's no Chromium to drive")
    sys.exit(0)

# A step that's still not done after 30 s is given that as its time.
TIME_CLICK = """async (button, outcome) => {
  const start = performance.now();
  document.querySelector(button).click();
  while (!document.querySelector(outcome)?.offsetHeight && performance.now() - start < 30000) {
    await new Promise(resolve => setTimeout(resolve));
  }
  return (performance.now() - start) / 1000;
}"""

CHOOSE_FILE = """text => {
  const field = document.querySelector("input[type=file]"), chosen = new DataTransfer();
  chosen.items.add(new File([text], "backup.json", { type: "application/json" }));
  field.files = chosen.files;
  field.dispatchEvent(new Event("change", { bubbles: true }));
}"""


class Tab:
    """A tab that's driven through Chromium's debugging pipe."""

    def __init__(self, browser, address):
        self.browser, self.count, self.session = browser, 0, {}
        target = self.call("Target.createTarget", url=address)["result"]
        self.session = self.call("Target.attachToTarget", flatten=True, **target)["result"]

    def call(self, method, **params):
        self.count += 1
        message = {"id": self.count, "method": method, "params": params, **self.session}
        self.browser.stdin.write(json.dumps(message).encode() + b"\0")
        self.browser.stdin.flush()
        while True:
            letters = iter(lambda: self.browser.stdout.read(1) or sys.exit("Chromium has gone"), b"\0")
            reply = json.loads(b"".join(letters))
            if reply.get("id") == self.count:
                return reply

    def evaluate(self, script):
        reply = self.call("Runtime.evaluate", expression=script, awaitPromise=True)
        return reply.get("result", {}).get("result", {}).get("value")

    def run(self, function, *arguments):
        return self.evaluate(f"({function})(...{json.dumps(arguments)})")

    def wait_for(self, selector, click=False):
        script = f"(it => (it && {json.dumps(click)} && it.click(), !!it))(document.querySelector('{selector}'))"
        for _ in range(150):
            if self.evaluate(script):
                return
            time.sleep(0.2)
        sys.exit(f"the page has no {selector}")

    def notice(self):
        return self.evaluate("document.querySelector('.toast')?.textContent") or ""

    def time_click(self, step, button, outcome, limit_seconds):
        """Clicks the button, and fails unless the outcome shows within the limit."""
        seconds = self.run(TIME_CLICK, button, outcome)
        print(f"{step}: {seconds:.2f} s")
        if seconds > limit_seconds:
            sys.exit(f"that should take under {limit_seconds} s")

    def printed_sheets(self, width=8.5, height=11):
        """Prints the page on paper of this size in inches, and reads it as `pdf.sheets` does."""
        reply = self.call("Page.printToPDF", paperWidth=width, paperHeight=height)
        return pdf.sheets(base64.b64decode(reply["result"]["data"]))


@contextlib.contextmanager
def served(folder=""):
    """Serves the built site, at the host's top or in a folder such as "a/", and gives its address."""
    with tempfile.TemporaryDirectory() as top:
        shutil.copytree(os.environ["SITE"], f"{top}/{folder}", dirs_exist_ok=True)
        handler = functools.partial(http.server.SimpleHTTPRequestHandler, directory=top)
        with http.server.ThreadingHTTPServer(("127.0.0.1", 0), handler) as server:
            threading.Thread(target=server.serve_forever, daemon=True).start()
            try:
                yield f"http://127.0.0.1:{server.server_port}/{folder}"
            finally:
                server.shutdown()


def new_profile():
    return tempfile.TemporaryDirectory(ignore_cleanup_errors=True)


@contextlib.contextmanager
def tab_until_killed(profile, address):
    # Chromium is started as it is for the page tests. It takes its pipe as files 3 and 4.
    sandbox = ["--no-sandbox"] if os.environ.get("STET_NO_BROWSER_SANDBOX") else []
    command = [chromium, "--headless", *sandbox, "--remote-debugging-pipe", f"--user-data-dir={profile}"]
    browser = subprocess.Popen(
        ["sh", "-c", 'exec "$@" 3<&0 4>&1 </dev/null >/dev/null 2>&1', "sh", *command],
        stdin=subprocess.PIPE,
        stdout=subprocess.PIPE,
        start_new_session=True,
    )
    try:
        yield Tab(browser, address)
    finally:
        os.killpg(browser.pid, signal.SIGKILL)
        browser.wait()


@contextlib.contextmanager
def tab_with_day(day, screen="board"):
    """Opens a day as a backup in a new browser, and then loads the page afresh on this screen."""
    with served() as address, new_profile() as profile:
        with tab_until_killed(profile, f"{address}?screen=setup") as tab:
            tab.wait_for(".keeping")
            tab.run(CHOOSE_FILE, json.dumps(day))
            tab.wait_for("main:not(:has(.sample-notice))")
            # With that gone, the next `main` can only be the new page's.
            tab.evaluate("document.querySelector('main').remove()")
            tab.call("Page.navigate", url=f"{address}?screen={screen}")
            tab.wait_for("main:not(:has(.sample-notice))")
            yield tab
