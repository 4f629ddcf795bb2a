#!/usr/bin/env python3
"""Checks that a replay's time doesn't grow with the rows that its answers have no use for."""
import datetime
import os
import resource
import subprocess

HOURS = 30_000
FIRST = datetime.datetime(2017, 1, 1)
TIMES = [(FIRST + datetime.timedelta(hours=n)).isoformat() + "Z" for n in range(HOURS + 1)]


def replay(queries):
    """Returns the answers to queries that are asked at the last hour, and the CPU seconds taken."""
    with open("queries.csv", "w") as out:
        out.write("place,quantity,valid,as_of\n")
        out.writelines(f"Oslo,rain,{TIMES[a]}/{TIMES[b]},{TIMES[HOURS]}\n" for a, b in queries)

    command = [os.environ["PROGRAM"], "replay", "queries.csv", "forecasts.csv"]
    before = resource.getrusage(resource.RUSAGE_CHILDREN).ru_utime
    output = subprocess.run(command, check=True, capture_output=True, text=True).stdout
    seconds = resource.getrusage(resource.RUSAGE_CHILDREN).ru_utime - before
    return [line.split(",")[4:6] for line in output.splitlines()[1:]], seconds


def check(name, rows, queries):
    """Each row is (issued, start, end) in hours. It rains 1 mm an hour."""
    with open("forecasts.csv", "w") as out:
        out.write("place,quantity,issued,valid,value\n")
        out.writelines(f"Oslo,rain,{TIMES[i]},{TIMES[a]}/{TIMES[b]},{b - a}\n" for i, a, b in rows)

    _, loading = replay([])
    answers, seconds = replay(queries)
    assert answers == [["found", str(b - a)] for a, b in queries], f"{name}: wrong answers"

    # A query costs about as much as a row or two, and there are about as many of each.
    assert seconds < 1 + 20 * loading, f"{name}: {seconds:.2f} s, but {loading:.2f} s to load"


# The ways in which totals are published. Each gives the intervals that make up one hour.
LAYOUTS = {
    "back to back": lambda hour: [(hour, hour + 1)],
    "since the first hour": lambda hour: [(0, hour), (0, hour + 1)],
    "since midnight": lambda hour: [(hour - hour % 24, hour), (hour - hour % 24, hour + 1)],
    "until the last hour": lambda hour: [(hour, HOURS), (hour + 1, HOURS)],
}
ISSUES = {"in one issue": lambda hour: 0, "in an issue for each hour": lambda hour: hour}

for layout, intervals_for in LAYOUTS.items():
    for issues, issued_for in ISSUES.items():
        rows = [(issued_for(h), a, b) for h in range(HOURS) for a, b in intervals_for(h) if a < b]
        hours = [(hour, hour + 1) for hour in range(HOURS)]
        published = sorted({(a, b) for _, a, b in rows})
        check(f"{layout}, {issues}", rows, hours + published)
