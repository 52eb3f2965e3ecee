#!/usr/bin/env python3
"""Times "Fill the gaps" in the built site, on days of 130 matches.

A page test's clock stands still while the planner works.
"""
import json
import random
import sys
import tempfile

sys.dont_write_bytecode = True
from browser import address, server, tab_until_killed

MATCHES = 130

# The slowest day takes about 0.2 s. This leaves room for a slow machine, with other scripts running.
LIMIT_SECONDS = 3

# Robots, scouts and the target. Few scouts leave the most single opinions to search through, and
# many make the most bookings.
DAYS = [(78, 2, 4), (130, 2, 2), (195, 3, 2), (390, 5, 2), (66, 12, 99)]


def tournament(robot_count, scout_count, target):
    rng, robots, matches = random.Random(1), [str(100 + at) for at in range(robot_count)], []
    while len(matches) < MATCHES:
        rng.shuffle(robots)
        for at in range(0, robot_count - 5, 6):
            matches.append({"number": len(matches) + 1, "red": robots[at : at + 3], "blue": robots[at + 3 : at + 6]})

    scouts = [{"name": f"Scout {at}", "drives": at == 0} for at in range(scout_count)]
    roster = {"schedule": {"matches": matches[:MATCHES]}, "crew": {"robot": "100", "scouts": scouts}}
    return json.dumps({"roster": roster, "targets": {"usual": target}})


FILL = """(async () => {
  const start = performance.now();
  document.querySelector(".plan-buttons .primary").click();
  while (!document.querySelector(".toast")?.textContent.includes("Booked")) {
    if (performance.now() - start > 30000) break;
    await new Promise(resolve => setTimeout(resolve));
  }
  return (performance.now() - start) / 1000;
})()"""

for day in DAYS:
    with tempfile.TemporaryDirectory(ignore_cleanup_errors=True) as profile:
        with tab_until_killed(profile, address) as tab:
            tab.wait_for(".sample-notice")
            tab.evaluate(f"localStorage.setItem('tournament', {json.dumps(tournament(*day))})")
            tab.call("Page.reload")
            tab.wait_for(f"#match-{MATCHES}")
            seconds = tab.evaluate(FILL)

    print(f"{day[0]} robots, {day[1]} scouts and a target of {day[2]}: {seconds:.2f} s")
    if seconds > LIMIT_SECONDS:
        sys.exit(f"planning should take under {LIMIT_SECONDS} s")

server.shutdown()
