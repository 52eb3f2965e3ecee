#!/usr/bin/env python3
"""Prints cards that take several sheets each from the built site, and reads every sheet back."""
import base64
import json
import sys
import tempfile

sys.dont_write_bytecode = True
import pdf
from browser import address, server, tab_until_killed

NAMES = ["Ana", "Ben", "Cal"]


def plan(tab, match_count):
    matches = []
    for number in range(1, match_count + 1):
        robots = [str(100 + (number * 6 + at) % 40) for at in range(6)]
        matches.append({"number": number, "red": robots[:3], "blue": robots[3:]})

    crew = {"scouts": [{"name": name} for name in NAMES]}
    day = {"roster": {"schedule": {"matches": matches}, "crew": crew}, "targets": {"usual": 4}}
    tab.evaluate(f"localStorage.setItem('tournament', {json.dumps(json.dumps(day))})")
    tab.call("Page.reload")
    tab.wait_for(f"#match-{match_count}")
    tab.wait_for(".plan-buttons .primary", click=True)
    tab.wait_for("a[href$=cards]", click=True)
    tab.wait_for(".scout-card .watch")


def printed(tab):
    return pdf.sheets(base64.b64decode(tab.call("Page.printToPDF")["result"]["data"]))


with tempfile.TemporaryDirectory(ignore_cleanup_errors=True) as profile:
    with tab_until_killed(profile, address) as tab:
        tab.wait_for(".sample-notice")
        plan(tab, 80)
        named = [[text for text, _ in sheet if text in NAMES] for sheet in printed(tab)]

server.shutdown()
if len(named) <= len(NAMES) or any(len(names) != 1 for names in named):
    sys.exit(f"each card should take several sheets with a name on each, and they had {named}")
