#!/usr/bin/env python3
"""Prints the sample's cards from the built site, and counts the sheets.

A page test has the print styles, but isn't split into sheets. The site is served from a subfolder,
since it has to work there as well as at the top of a host.
"""
import sys

sys.dont_write_bytecode = True
from browser import new_profile, served, tab_until_killed

SAMPLE_SCOUTS = 6

with served("scouting/") as address, new_profile() as profile:
    with tab_until_killed(profile, f"{address}?screen=cards") as tab:
        tab.wait_for(".scout-card")
        sheets = len(tab.printed_sheets())

if sheets != SAMPLE_SCOUTS:
    sys.exit(f"the sample's {SAMPLE_SCOUTS} cards took {sheets} sheets, and should have one each")
