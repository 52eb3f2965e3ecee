"""Builds long days, in the form that a backup has, for the scripts beside this file."""

MATCHES = 130


def rotating_lineups(robot_count, match_count=MATCHES):
    """Returns each match's six robots, which take their turns in order."""
    return [[(number * 6 + at) % robot_count for at in range(6)] for number in range(1, match_count + 1)]


def numbered_scouts(count):
    return [{"name": f"Scout {at}"} for at in range(count)]


def robot(position):
    return str(100 + position)


def watches_in(number, lineup, scouts):
    """Gives each robot of a match the scout who has its place in `scouts`."""
    return [{"number": number, "robot": robot(at), "scout": scout} for at, scout in zip(lineup, scouts)]


def day(lineups, scouts, ours="", target=4, watches=(), played_through=0):
    """A lineup has a match's robots by their positions, red first."""
    matches = []
    for number, lineup in enumerate(lineups, 1):
        robots = [robot(at) for at in lineup]
        matches.append({"number": number, "red": robots[:3], "blue": robots[3:]})

    roster = {
        "schedule": {"matches": matches},
        "crew": {"robot": ours, "scouts": scouts},
        "played_through": played_through,
        "watches": watches,
    }
    return {"roster": roster, "targets": {"usual": target}}
