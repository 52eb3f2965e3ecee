#!/usr/bin/env python3
"""Times a hand-over of a whole day of 130 matches in the built site, with every robot booked."""
import sys

sys.dont_write_bytecode = True
from browser import tab_with_day
from long_days import MATCHES, day, numbered_scouts, rotating_lineups, watches_in

SCOUTS = 12

# It takes under 0.1 s. This leaves room for a slow machine, with other scripts running.
LIMIT_SECONDS = 5


def booked_day():
    lineups, watches = rotating_lineups(66), []
    for number, lineup in enumerate(lineups, 1):
        # Scout 1, whom the form offers first, is free all day.
        watches += watches_in(number, lineup, [0, 2, 3, 4, 5, 6])

    return day(lineups, numbered_scouts(SCOUTS), watches=watches)


with tab_with_day(booked_day(), "scouts") as tab:
    tab.wait_for(f"#scout-{SCOUTS - 1}")
    tab.wait_for("#scout-0 button[aria-label^=Hand]", click=True)
    tab.wait_for("form.stack")
    tab.time_click("hand over", "form.stack button", ".toast", LIMIT_SECONDS)
    if f"{MATCHES} bookings went from Scout 0 to Scout 1." not in tab.notice():
        sys.exit(f"every booking should have moved, but the page says: {tab.notice()}")
