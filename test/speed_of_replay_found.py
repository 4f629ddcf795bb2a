#!/usr/bin/env python3
"""Checks that a total which needs few terms isn't slowed by the rows that it has no use for."""
import itertools

from speed import (
    SIMPLE_LAYOUTS, YEAR, check_pace, check_replay, each_order, found, over, publish, publish_rain,
    query, rain_rows, rolling, shuffled, to_date,
)

ISSUES = {"in one issue": lambda hour: 0, "in an issue for each hour": lambda hour: hour}


def check_layout(name, intervals, issued_for):
    """Publishes each hour with the intervals that it's worked out from. Then asks, at the last
    hour, for each hour and each of those intervals."""
    hours = len(intervals)
    values, newest = [], {}
    for hour, (start, end) in enumerate(intervals):
        needed = [(a, b) for a, b in [(start, hour), (start, end), (hour + 1, end)] if a < b]
        values += [(issued_for(hour), a, b) for a, b in needed]
        newest.update((period, issued_for(hour)) for period in needed + [(hour, hour + 1)])

    publish(("rain", issued, over(a, b), b - a) for issued, a, b in values)
    periods = rolling(1, hours) + sorted({(a, b) for _, a, b in values})
    rows = [(query("rain", over(a, b), hours), found(b - a, newest[a, b])) for a, b in periods]
    check_pace(name, rows)


for layout, intervals_for in SIMPLE_LAYOUTS.items():
    for issues, issued_for in ISSUES.items():
        check_layout(f"{layout}, {issues}", intervals_for(30_000), issued_for)

# Six years have as many hours as one has steps of ten minutes.
for intervals in each_order(to_date(12 * YEAR, restart=6 * YEAR)):
    publish_rain(intervals)
    check_replay("a running total that starts again", rain_rows(rolling(6 * YEAR, 12 * YEAR)[1:]))

# Running totals, alone and among amounts.
HOURS = 48_000
for every, runs, is_backward, has_amounts in itertools.product([1, 6], [1, 2, 8], *[[0, 1]] * 2):
    totals = to_date(HOURS, every, restart=HOURS // runs)
    if is_backward:
        totals = [(HOURS - b, HOURS - a) for a, b in totals]

    publish_rain(shuffled(totals + (rolling(1, HOURS) if has_amounts else [])))

    # Among amounts, a period that takes in a whole run still costs as much as that run has totals.
    lengths = ([1, 3] if has_amounts else [every, 3 * every, HOURS // 2]) + [12, HOURS // runs // 2]
    check_pace(
        f"every {every} h, in {runs} runs, backward {is_backward}, amounts {has_amounts}",
        *[rain_rows(rolling(length, HOURS)[:: 5 if has_amounts else every]) for length in lengths],
    )
