#!/usr/bin/env python3
"""Checks that a replay's time doesn't grow with the rows that its answers have no use for."""
import datetime
import os
import resource
import subprocess

HOURS = 30_000
FIRST = datetime.datetime(2017, 1, 1)
TIMES = [(FIRST + datetime.timedelta(hours=n)).isoformat() + "Z" for n in range(HOURS + 1)]


def replay(queries):
    """Returns the answers to queries that are asked at the last hour, and the CPU seconds taken."""
    with open("queries.csv", "w") as out:
        out.write("place,quantity,valid,as_of\n")
        out.writelines(f"Oslo,rain,{TIMES[a]}/{TIMES[b]},{TIMES[HOURS]}\n" for a, b in queries)

    command = [os.environ["PROGRAM"], "replay", "queries.csv", "forecasts.csv"]
    before = resource.getrusage(resource.RUSAGE_CHILDREN).ru_utime
    output = subprocess.run(command, check=True, capture_output=True, text=True).stdout
    seconds = resource.getrusage(resource.RUSAGE_CHILDREN).ru_utime - before
    return [line.split(",")[4:6] for line in output.splitlines()[1:]], seconds


def check(name, rows, queries):
    """Each row is (issued, start, end) in hours. It rains 1 mm an hour."""
    with open("forecasts.csv", "w") as out:
        out.write("place,quantity,issued,valid,value\n")
        out.writelines(f"Oslo,rain,{TIMES[i]},{TIMES[a]}/{TIMES[b]},{b - a}\n" for i, a, b in rows)

    _, loading = replay([])
    answers, seconds = replay(queries)
    assert answers == [["found", str(b - a)] for a, b in queries], f"{name}: wrong answers"

    # A query costs about as much as a row or two, and there are no more queries than rows.
    assert seconds < 1 + 20 * loading, f"{name}: {seconds:.2f} s, but {loading:.2f} s to load"


EACH_HOUR = [(hour, hour + 1) for hour in range(HOURS)]
SINCE_FIRST = [(0, hour + 1) for hour in range(HOURS)]

check("running totals", [(0, a, b) for a, b in SINCE_FIRST], EACH_HOUR)
check("totals to date", [(b - 1, a, b) for a, b in SINCE_FIRST], SINCE_FIRST)
