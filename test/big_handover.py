#!/usr/bin/env python3
"""Times a hand-over of a whole day of 130 matches in the built site, with every robot booked."""
import json
import sys
import tempfile

sys.dont_write_bytecode = True
from browser import address, server, tab_until_killed

MATCHES = 130
SCOUTS = 12

# It takes under 0.1 s. This leaves room for a slow machine, with other scripts running.
LIMIT_SECONDS = 5


def tournament():
    matches, watches = [], []
    for number in range(1, MATCHES + 1):
        robots = [str(100 + (number * 6 + at) % 66) for at in range(6)]
        matches.append({"number": number, "red": robots[:3], "blue": robots[3:]})
        # Scout 1, whom the form offers first, is free all day.
        for robot, scout in zip(robots, [0, 2, 3, 4, 5, 6]):
            watches.append({"number": number, "robot": robot, "scout": scout})

    crew = {"scouts": [{"name": f"Scout {at}"} for at in range(SCOUTS)]}
    return json.dumps({"roster": {"schedule": {"matches": matches}, "crew": crew, "watches": watches}})


CONFIRM = """(async () => {
  const start = performance.now();
  document.querySelector("form.stack button").click();
  while (!document.querySelector(".toast")?.offsetHeight && performance.now() - start < 30000) {
    await new Promise(resolve => setTimeout(resolve));
  }
  return (performance.now() - start) / 1000;
})()"""

with tempfile.TemporaryDirectory(ignore_cleanup_errors=True) as profile:
    with tab_until_killed(profile, address + "?screen=scouts") as tab:
        tab.wait_for(".sample-notice")
        tab.evaluate(f"localStorage.setItem('tournament', {json.dumps(tournament())})")
        tab.call("Page.reload")
        tab.wait_for(f"#scout-{SCOUTS - 1}")
        tab.wait_for("#scout-0 button[aria-label^=Hand]", click=True)
        tab.wait_for("form.stack")
        seconds = tab.evaluate(CONFIRM)
        notice = tab.evaluate("document.querySelector('.toast')?.textContent")

server.shutdown()
print(f"{seconds:.2f} s: {notice}")
if f"{MATCHES} bookings went from Scout 0 to Scout 1." not in (notice or ""):
    sys.exit("every booking should have moved")
if seconds > LIMIT_SECONDS:
    sys.exit(f"that should take under {LIMIT_SECONDS} s")
