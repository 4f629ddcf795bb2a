#!/usr/bin/env python3
"""Checks that totals which need few terms, or are unavailable, are quick in one long issue."""
import datetime
import itertools
import os
import random
import resource
import subprocess

FIRST = datetime.datetime(2017, 1, 1)
YEAR = 365 * 24
DECADE = 10 * YEAR
TIMES = [(FIRST + datetime.timedelta(hours=n)).isoformat() + "Z" for n in range(12 * YEAR + 1)]


def publish(intervals):
    """Each interval is (start, end) in hours. It rains 1 mm an hour."""
    with open("forecasts.csv", "w") as out:
        out.write("place,quantity,issued,valid,value\n")
        out.writelines(f"Oslo,rain,{TIMES[0]},{TIMES[a]}/{TIMES[b]},{b - a}\n" for a, b in intervals)


def run(name, arguments, periods, is_found):
    """Checks the answers, and returns the CPU seconds that they took, with loading."""
    command = [os.environ["PROGRAM"], *arguments, "forecasts.csv"]
    before = resource.getrusage(resource.RUSAGE_CHILDREN).ru_utime
    output = subprocess.run(command, check=True, capture_output=True, text=True, timeout=60).stdout
    seconds = resource.getrusage(resource.RUSAGE_CHILDREN).ru_utime - before
    expected = [
        f"Oslo,rain,{TIMES[a]}/{TIMES[b]},{TIMES[0]},"
        + (f"found,{b - a},{TIMES[0]}" if is_found else "not_covered,,")
        for a, b in periods
    ]
    assert output.splitlines()[1:] == expected, f"{name}: wrong answers"
    assert seconds < 5, f"{name}: {seconds:.2f} s"
    return seconds


def replay(name, periods, is_found=True):
    with open("queries.csv", "w") as out:
        out.write("place,quantity,valid,as_of\n")
        out.writelines(f"Oslo,rain,{TIMES[a]}/{TIMES[b]},{TIMES[0]}\n" for a, b in periods)

    return run(name, ["replay", "queries.csv"], periods, is_found)


def outlook(name, step, is_found=True):
    arguments = ["outlook", "--place", "Oslo", "--quantity", "rain", "--as-of", TIMES[0]]
    arguments += ["--kind", "totals", "--window", f"{TIMES[0]}/{TIMES[DECADE]}", f"--every={step}h"]
    run(name, arguments, [(hour, hour + step) for hour in range(0, DECADE, step)], is_found)


def in_each_order(intervals):
    for rows in [intervals, intervals[::-1], random.Random(1).sample(intervals, len(intervals))]:
        publish(rows)
        yield


def rolling(length, hours):
    return [(hour, hour + length) for hour in range(hours - length + 1)]


def to_date(hours, every=1, restart=None):
    """A total since the start, or since it last started again."""
    return [((h - 1) - (h - 1) % (restart or hours), h) for h in range(every, hours + 1, every)]


for every, step in [(24, 12), (6, 3)]:
    for _ in in_each_order(rolling(1, DECADE) + to_date(DECADE, every)):
        outlook(f"hourly amounts, and a total to date every {every} hours", step)

# Six years have as many hours as one has steps of ten minutes.
for _ in in_each_order(to_date(12 * YEAR, restart=6 * YEAR)):
    replay("a running total that starts again", rolling(6 * YEAR, 12 * YEAR)[1:])

for _ in in_each_order(rolling(3, DECADE)):
    outlook("a step that doesn't fit rolling totals", 1, is_found=False)

HOLE = DECADE // 2
for _ in in_each_order([(a, b) for a, b in rolling(1, DECADE) if a != HOLE]):
    across = [(HOLE - n, HOLE - n + YEAR) for n in range(YEAR)]
    replay("year-long totals across a hole", across, is_found=False)

# The rest tries running totals of every shape, alone and among amounts. A total that needs few
# terms should cost about as much as loading a few rows, however long the issue is.
HOURS = 48_000
for every, runs, is_backward, has_amounts in itertools.product([1, 6], [1, 2, 8], *[[0, 1]] * 2):
    totals = to_date(HOURS, every, restart=HOURS // runs)
    if is_backward:
        totals = [(HOURS - b, HOURS - a) for a, b in totals]

    intervals = totals + (rolling(1, HOURS) if has_amounts else [])
    publish(random.Random(1).sample(intervals, len(intervals)))
    name = f"every {every} h, in {runs} runs, backward {is_backward}, amounts {has_amounts}"
    loading = replay(name, [])

    # Among amounts, a period that takes in a whole run still costs as much as that run has totals.
    for length in [1, 3, 12, HOURS // runs // 2] + ([] if has_amounts else [HOURS // 2]):
        grid = 1 if has_amounts else every
        periods = [(a, b) for a, b in rolling(length, HOURS) if a % grid == b % grid == 0]
        seconds = replay(f"{name}, {length} h long", periods[:: 5 if has_amounts else 1])
        assert seconds < 1 + 20 * loading, f"{name}, {length} h long: {seconds:.2f} s"
