#!/usr/bin/env python3
"""Marks a miss in the built site, kills the browser, and looks for the miss when it's reopened.

A page test can close a tab, but it can't kill its browser.
"""
import sys
import time

sys.dont_write_bytecode = True
from browser import new_profile, served, tab_until_killed

# Chromium writes a site's first save to disk after five seconds, and holds later ones for longer.
PAUSE_SECONDS = 8

missed = ".field .miss[aria-pressed=true]"

with served() as address, new_profile() as profile:
    with tab_until_killed(profile, address) as tab:
        tab.wait_for(".field .primary", click=True)
        time.sleep(PAUSE_SECONDS)
        tab.wait_for(".field .miss", click=True)
        tab.wait_for(missed)
        time.sleep(PAUSE_SECONDS)

    with tab_until_killed(profile, address) as tab:
        tab.wait_for(missed)
