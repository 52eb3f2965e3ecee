#!/usr/bin/env python3
"""Prints cards that take several sheets each from the built site, and reads every sheet back."""
import itertools
import re
import sys

sys.dont_write_bytecode = True
from browser import tab_with_day
from long_days import day, rotating_lineups

NAMES = ["Ana", "Ben", "Cal"]

# In inches: Letter, A4, and A5 on its side.
PAPERS = [(8.5, 11), (8.27, 11.69), (8.27, 5.83)]

# Text is 12 points high, so two lines that are nearer than this overlap.
LINE_POINTS = 14


def check(sheets, names, match_count, watch_count, case):
    """Checks what should be true however the cards fall on the sheets."""

    def expect(is_right, what):
        if not is_right:
            sys.exit(f"{case}: {what}")

    lines = []
    for at, sheet in enumerate(sheets, 1):
        named = [run for run in sheet if run[0] in NAMES]
        numbered = [run for run in sheet if re.fullmatch(r"Q\d+", run[0])]
        expect(len(named) == 1, f"sheet {at} of {len(sheets)} has {len(named)} names")
        expect(numbered, f"sheet {at} has no matches")
        heights = [height for _, height in named + numbered] + [0]
        is_clear = all(upper - lower > LINE_POINTS for upper, lower in itertools.pairwise(heights))
        expect(is_clear, f"a line of sheet {at} is covered, or is off the sheet")
        lines += [(named[0][0], text) for text, _ in numbered]

    wanted = [(name, f"Q{number}") for name in names for number in range(1, match_count + 1)]
    expect(lines == wanted, "a line is lost, doubled or under another scout's name")
    ratings = [text for sheet in sheets for text, _ in sheet if re.fullmatch("[1-5]", text)]
    expect(ratings == list("12345") * watch_count, "each robot should have 1 to 5 to circle")


for match_count in [80, 5, 130]:
    with tab_with_day(day(rotating_lineups(40, match_count), [{"name": name} for name in NAMES])) as tab:
        tab.wait_for(".plan-buttons .primary", click=True)
        tab.wait_for("a[href$=cards]", click=True)
        tab.wait_for(".scout-card .watch")
        for names, choice in [(NAMES, 1), (["Ben"], 3)]:
            tab.wait_for(f"[role=tab]:nth-of-type({choice})", click=True)
            tab.wait_for(f".scout-card:nth-child({len(names)}):last-child")
            watch_count = tab.evaluate("document.querySelectorAll('.watch').length")
            for paper in PAPERS:
                sheets, case = tab.printed_sheets(*paper), f"{names}, {match_count} matches, {paper}"
                check(sheets, names, match_count, watch_count, case)
                if match_count >= 80 and len(sheets) <= len(names):
                    sys.exit(f"{case}: each card should take several sheets")
