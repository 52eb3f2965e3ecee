#!/usr/bin/env python3
"""Times rating and picking in the built site, on played days of 130 matches.

Every robot has been watched in every match, and each observation has the longest note.
"""
import random
import sys

sys.dont_write_bytecode = True
from browser import tab_with_day
from long_days import MATCHES, day, numbered_scouts, robot, watches_in

SCOUTS = 12

# The slowest step takes about 0.4 s. This leaves room for a slow machine, with other scripts running.
LIMIT_SECONDS = 5

# Each step's button, and what the page has once it's done.
STEPS = [
    ("open the ratings", ".unrated button", ".rating-sheet li"),
    ("rate", ".rating button", ".rating [aria-pressed=true]"),
    ("close them", ".rating-sheet header button", "body:not(:has(.rating-sheet))"),
    ("open the picks", "nav a[href*=picks]", ".pick"),
    ("shortlist", ".pick-buttons button", "[data-group=shortlisted] .pick"),
    ("mark as taken", ".pick-buttons button:last-child", ".pick s"),
]


def reported_day(robot_count):
    rng, lineups, watches = random.Random(1), [], []
    for number in range(1, MATCHES + 1):
        lineups.append(rng.sample(range(robot_count), 6))
        for watch in watches_in(number, lineups[-1], rng.sample(range(SCOUTS), 6)):
            report = {"rating": rng.choice([None, 1, 2, 3, 4, 5]), "note": "Fast. " * 33 + "Ok"}
            watches.append({**watch, "report": report})

    return day(lineups, numbered_scouts(SCOUTS), ours=robot(0), watches=watches, played_through=MATCHES)


for robot_count in [6, 40, 390]:
    with tab_with_day(reported_day(robot_count)) as tab:
        tab.wait_for(f"#match-{MATCHES}")
        for name, button, outcome in STEPS:
            tab.time_click(f"{robot_count} robots, {name}", button, outcome, LIMIT_SECONDS)
