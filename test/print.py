#!/usr/bin/env python3
"""Prints the sample's cards from the built site, and counts the sheets.

A page test has the print styles, but isn't split into sheets. The site is served from a folder of
its own, since it has to work in any.
"""
import functools
import http.server
import os
import pathlib
import re
import shutil
import subprocess
import sys
import tempfile
import threading

SAMPLE_SCOUTS = 6

chromium = os.environ.get("CHROME_PATH") or shutil.which("chromium") or shutil.which("google-chrome")
if not chromium:
    pathlib.Path(os.environ["SKIP_FILE"]).write_text("there's no Chromium to print with")
    sys.exit(0)

with tempfile.TemporaryDirectory(ignore_cleanup_errors=True) as folder:
    shutil.copytree(os.environ["SITE"], f"{folder}/scouting")
    handler = functools.partial(http.server.SimpleHTTPRequestHandler, directory=folder)
    server = http.server.ThreadingHTTPServer(("127.0.0.1", 0), handler)
    threading.Thread(target=server.serve_forever, daemon=True).start()

    # Chromium is started as it is for the page tests.
    sandbox = ["--no-sandbox"] if os.environ.get("STET_NO_BROWSER_SANDBOX") else []
    subprocess.run(
        [
            chromium,
            "--headless",
            *sandbox,
            f"--user-data-dir={folder}/profile",
            "--virtual-time-budget=10000",
            f"--print-to-pdf={folder}/cards.pdf",
            f"http://127.0.0.1:{server.server_port}/scouting/?screen=cards",
        ],
        check=True,
        timeout=120,
    )
    sheets = len(re.findall(rb"/Type /Page\b", pathlib.Path(f"{folder}/cards.pdf").read_bytes()))
    server.shutdown()

if sheets != SAMPLE_SCOUTS:
    sys.exit(f"the sample's {SAMPLE_SCOUTS} cards took {sheets} sheets, and should have one each")
