#!/usr/bin/env python3
"""Times rating and picking in the built site, on played days of 130 matches.

Every robot has been watched in every match, and each observation has the longest note.
"""
import json
import random
import sys
import tempfile

sys.dont_write_bytecode = True
from browser import address, server, tab_until_killed

MATCHES = 130
SCOUTS = 12

# The slowest step takes about 0.4 s. This leaves room for a slow machine, with other scripts running.
LIMIT_SECONDS = 5

# Each step's button, and what the page has once it's done.
STEPS = [
    ("open the ratings", ".unrated button", ".rating-sheet li"),
    ("rate", ".rating button", ".rating [aria-pressed=true]"),
    ("close them", ".rating-sheet header button", "body:not(:has(.rating-sheet))"),
    ("open the picks", "nav a[href*=picks]", ".pick"),
    ("shortlist", ".pick-buttons button", "[data-group=shortlisted] .pick"),
    ("mark as taken", ".pick-buttons button:last-child", ".pick s"),
]

TIME = """(async (button, outcome) => {
  const start = performance.now();
  document.querySelector(button).click();
  while (!document.querySelector(outcome)?.offsetHeight && performance.now() - start < 30000) {
    await new Promise(resolve => setTimeout(resolve));
  }
  return (performance.now() - start) / 1000;
})"""


def tournament(robot_count):
    rng, matches, watches = random.Random(1), [], []
    for number in range(1, MATCHES + 1):
        robots = [str(100 + at) for at in rng.sample(range(robot_count), 6)]
        matches.append({"number": number, "red": robots[:3], "blue": robots[3:]})
        for robot, scout in zip(robots, rng.sample(range(SCOUTS), 6)):
            report = {"rating": rng.choice([None, 1, 2, 3, 4, 5]), "note": "Fast. " * 33 + "Ok"}
            watches.append({"number": number, "robot": robot, "scout": scout, "report": report})

    crew = {"robot": "100", "scouts": [{"name": f"Scout {at}"} for at in range(SCOUTS)]}
    roster = {"schedule": {"matches": matches}, "crew": crew, "played_through": MATCHES, "watches": watches}
    return json.dumps({"roster": roster})


for robot_count in [6, 40, 390]:
    with tempfile.TemporaryDirectory(ignore_cleanup_errors=True) as profile:
        with tab_until_killed(profile, address) as tab:
            tab.wait_for(".sample-notice")
            tab.evaluate(f"localStorage.setItem('tournament', {json.dumps(tournament(robot_count))})")
            tab.call("Page.reload")
            tab.wait_for(f"#match-{MATCHES}")
            for name, button, outcome in STEPS:
                seconds = tab.evaluate(f"{TIME}({json.dumps(button)}, {json.dumps(outcome)})")
                print(f"{robot_count} robots, {name}: {seconds:.2f} s")
                if seconds > LIMIT_SECONDS:
                    sys.exit(f"that should take under {LIMIT_SECONDS} s")

server.shutdown()
