#!/usr/bin/env python3
"""Checks that totals which need few terms, or are unavailable, are quick in one long issue."""
import datetime
import itertools
import os
import random
import resource
import subprocess

FIRST = datetime.datetime(2017, 1, 1)
YEAR = 365 * 24
DECADE = 10 * YEAR
TIMES = [(FIRST + datetime.timedelta(hours=n)).isoformat() + "Z" for n in range(12 * YEAR + 1)]


def publish(intervals):
    """Each interval is (start, end) in hours. It rains 1 mm an hour."""
    with open("forecasts.csv", "w") as out:
        out.write("place,quantity,issued,valid,value\n")
        out.writelines(f"Oslo,rain,{TIMES[0]},{TIMES[a]}/{TIMES[b]},{b - a}\n" for a, b in intervals)


def run(name, arguments, periods, is_found):
    """Checks the answers, and returns the CPU seconds that they took, with loading."""
    command = [os.environ["PROGRAM"], *arguments, "forecasts.csv"]
    before = resource.getrusage(resource.RUSAGE_CHILDREN).ru_utime
    output = subprocess.run(command, check=True, capture_output=True, text=True, timeout=60).stdout
    seconds = resource.getrusage(resource.RUSAGE_CHILDREN).ru_utime - before
    expected = [
        f"Oslo,rain,{TIMES[a]}/{TIMES[b]},{TIMES[0]},"
        + (f"found,{b - a},{TIMES[0]}" if is_found else "not_covered,,")
        for a, b in periods
    ]
    assert output.splitlines()[1:] == expected, f"{name}: wrong answers"
    assert seconds < 5, f"{name}: {seconds:.2f} s"
    return seconds


def replay(name, periods, is_found=True):
    with open("queries.csv", "w") as out:
        out.write("place,quantity,valid,as_of\n")
        out.writelines(f"Oslo,rain,{TIMES[a]}/{TIMES[b]},{TIMES[0]}\n" for a, b in periods)

    return run(name, ["replay", "queries.csv"], periods, is_found)


def outlook(name, step, is_found=True):
    arguments = ["outlook", "--place", "Oslo", "--quantity", "rain", "--as-of", TIMES[0]]
    arguments += ["--kind", "totals", "--window", f"{TIMES[0]}/{TIMES[DECADE]}", f"--every={step}h"]
    run(name, arguments, [(hour, hour + step) for hour in range(0, DECADE, step)], is_found)


def in_each_order(intervals):
    for rows in [intervals, intervals[::-1], random.Random(1).sample(intervals, len(intervals))]:
        publish(rows)
        yield


def rolling(length, hours):
    return [(hour, hour + length) for hour in range(hours - length + 1)]


def to_date(hours, every=1, restart=None):
    """A total since the start, or since it last started again."""
    return [((h - 1) - (h - 1) % (restart or hours), h) for h in range(every, hours + 1, every)]


for every, step in [(24, 12), (6, 3)]:
    for _ in in_each_order(rolling(1, DECADE) + to_date(DECADE, every)):
        outlook(f"hourly amounts, and a total to date every {every} hours", step)

# Six years have as many hours as one has steps of ten minutes.
for _ in in_each_order(to_date(12 * YEAR, restart=6 * YEAR)):
    replay("a running total that starts again", rolling(6 * YEAR, 12 * YEAR)[1:])

for _ in in_each_order(rolling(3, DECADE)):
    outlook("a step that doesn't fit rolling totals", 1, is_found=False)

HOLE = DECADE // 2
for _ in in_each_order([(a, b) for a, b in rolling(1, DECADE) if a != HOLE]):
    across = [(HOLE - n, HOLE - n + YEAR) for n in range(YEAR)]
    replay("year-long totals across a hole", across, is_found=False)

# The rest tries issues of many shapes. A total that's unavailable, or that needs few terms, should
# cost about as much as loading a few rows, however long the issue is.
HOURS = 48_000


def check_pace(name, intervals, queries, is_found=True):
    """`queries` has several lists of periods, which are timed apart."""
    publish(random.Random(1).sample(intervals, len(intervals)))
    loading = replay(name, [])
    for periods in queries:
        seconds = replay(f"{name}, {periods[0]}", periods, is_found)
        assert seconds < 1 + 20 * loading, f"{name}, {periods[0]}: {seconds:.2f} s"


# Two sets of intervals that share no moment, either taking turns or one after the other.
HALF = HOURS // 2
SHAPES = {
    "end to end": rolling(1, HALF - 1),
    "rolling": rolling(2, HALF - 1) + rolling(3, HALF - 1),
    "to date": to_date(HALF - 1),
    "since midnight": to_date(HALF - 1, restart=24),
    "mixed": rolling(1, HALF - 1) + to_date(HALF - 1, every=6),
}
PLACINGS = {
    "taking turns": lambda hour, side: 2 * hour + side,
    "apart": lambda hour, side: hour + side * HALF,
}
for (shape, intervals), (placing, place) in itertools.product(SHAPES.items(), PLACINGS.items()):
    both = [(place(a, side), place(b, side)) for a, b in intervals for side in [0, 1]]
    between = [(place(hour, 0), place(hour, 1)) for hour in range(HALF)]
    check_pace(f"{shape}, {placing}", both, [between], is_found=False)

# Running totals, alone and among amounts.
for every, runs, is_backward, has_amounts in itertools.product([1, 6], [1, 2, 8], *[[0, 1]] * 2):
    totals = to_date(HOURS, every, restart=HOURS // runs)
    if is_backward:
        totals = [(HOURS - b, HOURS - a) for a, b in totals]

    # Among amounts, a period that takes in a whole run still costs as much as that run has totals.
    lengths = ([1, 3] if has_amounts else [every, 3 * every, HALF]) + [12, HOURS // runs // 2]
    check_pace(
        f"every {every} h, in {runs} runs, backward {is_backward}, amounts {has_amounts}",
        totals + (rolling(1, HOURS) if has_amounts else []),
        [rolling(length, HOURS)[:: 5 if has_amounts else every] for length in lengths],
    )
