#!/usr/bin/env python3
"""Checks that an outlook over one issue of some 100,000 intervals takes seconds, and is right."""
from speed import (
    DECADE, SIMPLE_LAYOUTS, check_outlook, each_order, found, over, publish, publish_rain, query,
    rain_rows, rolling, to_date,
)

HOURS = 100_000


def check_long(name, options, rows):
    check_outlook(name, "rain", HOURS, 0, f"--kind totals {options}", rows, limit=10)


def check_decade(name, step, is_found=True):
    rows = rain_rows(steps(step, DECADE), is_found)
    check_outlook(name, "rain", DECADE, 0, f"--kind totals --every {step}h", rows)


def steps(step, hours):
    return [(hour, hour + step) for hour in range(0, hours, step)]


HOURLY = rain_rows(steps(1, HOURS))

# The closing line of --sum. It isn't one of the 100,000 rows that a step may give.
SUM = rain_rows([(0, HOURS)])

for layout, intervals_for in SIMPLE_LAYOUTS.items():
    publish_rain(reversed(intervals_for(HOURS)))
    check_long(layout, "", HOURLY)
    check_long(layout, "--sum", HOURLY + SUM)
    check_long(layout, "--every 1h --sum", HOURLY + SUM)
    for step in [1, 25, HOURS]:
        check_long(layout, f"--every {step}h", rain_rows(steps(step, HOURS)))

publish_rain((a, b) for a, b in steps(1, HOURS) if a % 3 != 1)
with_holes = [row for a, b in steps(1, HOURS) for row in rain_rows([(a, b)], is_found=a % 3 != 1)]
check_long("with holes", "", with_holes)
check_long("with holes", "--sum", with_holes + rain_rows([(0, HOURS)], is_found=False))

# The first hour has these digits, which a running sum would carry through every addition.
DECIMALS = "." + "3" * 200_000
publish(("rain", 0, over(a, b), f"1{DECIMALS}" if a == 0 else 1) for a, b in steps(1, HOURS))
first, whole = [(query("rain", over(0, n), 0), found(f"{n}{DECIMALS}", 0)) for n in [1, HOURS]]
check_long("with one long number", "--sum", [first, *HOURLY[1:], whole])

for every, step in [(24, 12), (6, 3)]:
    for intervals in each_order(rolling(1, DECADE) + to_date(DECADE, every)):
        publish_rain(intervals)
        check_decade(f"hourly amounts, and a total to date every {every} hours", step)

for intervals in each_order(rolling(3, DECADE)):
    publish_rain(intervals)
    check_decade("a step that doesn't fit rolling totals", 1, is_found=False)
