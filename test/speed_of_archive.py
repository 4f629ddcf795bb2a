#!/usr/bin/env python3
"""Runs 40,000 queries and whole outlooks on ten years of six-hourly issues, 1.2 million values."""
import random

from speed import (
    DECADE, NOT_COVERED, TIMES, check_outlook, check_replay, found, over, publish, query,
)

LEADS = range(6, 241, 6)
LAST_ISSUE = DECADE - 6
LAST_HOUR = LAST_ISSUE + LEADS[-1]
END = DECADE + LEADS[-1]
LIMIT = 60


def values():
    """Each issue predicts rain at a steady rate, which is its own hour, and gives it as running
    totals. The newest comes first, which is the worst order for a sorted index."""
    for issued in reversed(range(0, DECADE, 6)):
        for lead in LEADS:
            yield "temperature", issued, TIMES[issued + lead], f"{lead}.5"
            yield "rain", issued, over(issued, issued + lead), issued * lead


publish(values())

rng = random.Random(1)
rows = []
for _ in range(10_000):
    hour = rng.randrange(240, DECADE - 240, 6)
    day = over(hour, hour + 24)
    rows += [
        (query("rain", day, hour - 70), found((hour - 72) * 24, hour - 72)),
        (query("rain", day, DECADE), found(hour * 24, hour)),
        (query("rain", over(hour, hour + 25), DECADE), NOT_COVERED),
        (query("temperature", TIMES[hour], DECADE), found("6.5", hour - 6)),
    ]

check_replay("the archive", rows, LIMIT)


def check_whole(quantity, options, rows):
    check_outlook("the archive", quantity, END, DECADE, options, rows, LIMIT)


def reading(hour):
    issued = min(hour - 6, LAST_ISSUE)
    is_found = hour % 6 == 0 and 0 < hour <= LAST_HOUR
    answer = found(f"{hour - issued}.5", issued) if is_found else NOT_COVERED
    return query("temperature", TIMES[hour], DECADE), answer


def total(start, end):
    issued = min(start, LAST_ISSUE)
    answer = found(issued * (end - start), issued) if end <= LAST_HOUR else NOT_COVERED
    return query("rain", over(start, end), DECADE), answer


def totals(step):
    return [total(hour, hour + step) for hour in range(0, END, step)]


check_whole("temperature", "--kind readings", [reading(hour) for hour in range(6, END, 6)])
check_whole("temperature", "--kind readings --every 1h", [reading(hour) for hour in range(END)])
check_whole("rain", "--kind totals", totals(6))
check_whole("rain", "--kind totals --every 24h", totals(24))

# Each row is from another issue, and none of them covers the ten years.
no_sum = (query("rain", over(0, END), DECADE), NOT_COVERED)
check_whole("rain", "--kind totals --sum", totals(6) + [no_sum])
