#!/usr/bin/env python3
"""Checks that a total is quickly found to be unavailable, however long the issue is."""
from speed import (
    DECADE, LAYOUTS, YEAR, check_pace, check_replay, each_order, publish_rain, rain_rows, rolling,
    shuffled,
)

HOLE = DECADE // 2
for intervals in each_order([(a, b) for a, b in rolling(1, DECADE) if a != HOLE]):
    publish_rain(intervals)
    across = [(HOLE - n, HOLE - n + YEAR) for n in range(YEAR)]
    check_replay("year-long totals across a hole", rain_rows(across, is_found=False))

# Two sets of intervals that share no moment, either taking turns or one after the other.
HOURS = 24_000
PLACINGS = {
    "taking turns": lambda hour, side: 2 * hour + side,
    "apart": lambda hour, side: hour + side * HOURS,
}
for layout, intervals_for in LAYOUTS.items():
    for placing, place in PLACINGS.items():
        intervals = intervals_for(HOURS - 1)
        both = [(place(a, side), place(b, side)) for a, b in intervals for side in [0, 1]]
        publish_rain(shuffled(both))
        between = [(place(hour, 0), place(hour, 1)) for hour in range(HOURS)]
        check_pace(f"{layout}, {placing}", rain_rows(between, is_found=False))
