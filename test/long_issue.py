#!/usr/bin/env python3
"""Checks that an outlook over one issue with 100,000 intervals takes seconds, and is right."""
import datetime
import os
import resource
import subprocess

HOURS = 100_000
FIRST = datetime.datetime(2017, 1, 1)
TIMES = [(FIRST + datetime.timedelta(hours=n)).isoformat() + "Z" for n in range(HOURS + 1)]


def check(name, options, rows, decimals=""):
    """Each row is (start, end, is_found) in hours. It rains 1 mm an hour, and `decimals` more in
    the first."""
    command = [os.environ["PROGRAM"], "outlook", "forecasts.csv", "--place", "Oslo", "--quantity"]
    command += ["rain", "--window", f"{TIMES[0]}/{TIMES[HOURS]}", "--as-of", TIMES[0]]
    command += ["--kind", "totals", *options.split()]
    before = resource.getrusage(resource.RUSAGE_CHILDREN).ru_utime
    output = subprocess.run(command, check=True, capture_output=True, text=True).stdout
    seconds = resource.getrusage(resource.RUSAGE_CHILDREN).ru_utime - before

    expected = [
        f"Oslo,rain,{TIMES[a]}/{TIMES[b]},{TIMES[0]},"
        + (f"found,{b - a}{decimals if a == 0 else ''},{TIMES[0]}" if is_found else "not_covered,,")
        for a, b, is_found in rows
    ]
    assert output.splitlines()[1:] == expected, f"{name} {options}: wrong rows"
    assert seconds < 10, f"{name} {options}: {seconds:.2f} s"


def publish(intervals, decimals=""):
    with open("forecasts.csv", "w") as out:
        out.write("place,quantity,issued,valid,value\n")
        for a, b in intervals:
            out.write(f"Oslo,rain,{TIMES[0]},{TIMES[a]}/{TIMES[b]},{b - a}{decimals if a == 0 else ''}\n")


# The ways in which totals are published. Each gives the interval that brings in one more hour.
LAYOUTS = {
    "end to end": lambda hour: (hour, hour + 1),
    "since the first hour": lambda hour: (0, hour + 1),
    "since midnight": lambda hour: (hour - hour % 24, hour + 1),
    "until the last hour": lambda hour: (hour, HOURS),
}

# The closing line of --sum. It isn't one of the 100,000 rows that a step may give.
SUM = (0, HOURS, True)
HOURLY = [(h, h + 1, True) for h in range(HOURS)]

for layout, interval_for in LAYOUTS.items():
    publish(map(interval_for, reversed(range(HOURS))))
    check(layout, "", HOURLY)
    check(layout, "--sum", HOURLY + [SUM])
    check(layout, "--every 1h --sum", HOURLY + [SUM])
    for step in [1, 25, HOURS]:
        check(layout, f"--every {step}h", [(h, h + step, True) for h in range(0, HOURS, step)])

publish((h, h + 1) for h in range(HOURS) if h % 3 != 1)
with_holes = [(h, h + 1, h % 3 != 1) for h in range(HOURS)]
check("with holes", "", with_holes)
check("with holes", "--sum", with_holes + [(0, HOURS, False)])

# A running sum would carry these digits through every addition.
DECIMALS = "." + "3" * 200_000
publish(((h, h + 1) for h in range(HOURS)), DECIMALS)
check("with one long number", "--sum", HOURLY + [SUM], DECIMALS)
