#!/usr/bin/env python3
"""Times "Fill the gaps" in the built site, on days of 130 matches.

A page test's clock stands still while the planner works.
"""
import random
import sys

sys.dont_write_bytecode = True
from browser import tab_with_day
from long_days import MATCHES, day, numbered_scouts, robot

# The slowest day takes about 0.2 s. This leaves room for a slow machine, with other scripts running.
LIMIT_SECONDS = 3

# Robots, scouts and the target. Few scouts leave the most single opinions to search through, and
# many make the most bookings.
DAYS = [(78, 2, 4), (130, 2, 2), (195, 3, 2), (390, 5, 2), (66, 12, 99)]


def unbooked_day(robot_count, scout_count, target):
    """Each robot plays once in each round, and the first scout drives."""
    rng, robots, lineups = random.Random(1), list(range(robot_count)), []
    while len(lineups) < MATCHES:
        rng.shuffle(robots)
        lineups += [robots[at : at + 6] for at in range(0, robot_count - 5, 6)]

    scouts = numbered_scouts(scout_count)
    scouts[0]["drives"] = True
    return day(lineups[:MATCHES], scouts, ours=robot(0), target=target)


for robot_count, scout_count, target in DAYS:
    with tab_with_day(unbooked_day(robot_count, scout_count, target)) as tab:
        tab.wait_for(f"#match-{MATCHES}")
        step = f"{robot_count} robots, {scout_count} scouts and a target of {target}"
        tab.time_click(step, ".plan-buttons .primary", ".toast", LIMIT_SECONDS)
        if "Booked" not in tab.notice():
            sys.exit("the plan should have booked something")
