#!/usr/bin/env python3
"""Runs 40,000 queries and whole outlooks on ten years of six-hourly issues, 1.2 million values."""
import datetime
import os
import random
import subprocess

HOURS = 10 * 365 * 24
LEADS = range(6, 241, 6)
FIRST = datetime.datetime(2017, 1, 1)
TIMES = [(FIRST + datetime.timedelta(hours=n)).isoformat() + "Z" for n in range(HOURS + 241)]

# Each issue predicts rain at a steady rate, which is its own hour, and gives it as running totals.
# The newest comes first, which is the worst order for a sorted index.
with open("forecasts.csv", "w") as out:
    out.write("place,quantity,issued,valid,value\n")
    for issued in reversed(range(0, HOURS, 6)):
        start = TIMES[issued]
        for lead in LEADS:
            end = TIMES[issued + lead]
            out.write(f"Oslo,temperature,{start},{end},{lead}.5\n")
            out.write(f"Oslo,rain,{start},{start}/{end},{issued * lead}\n")

rng = random.Random(1)
rows = []
for _ in range(10_000):
    hour = rng.randrange(240, HOURS - 240, 6)
    day = f"{TIMES[hour]}/{TIMES[hour + 24]}"
    odd_day = f"{TIMES[hour]}/{TIMES[hour + 25]}"
    before, years_later = TIMES[hour - 70], TIMES[HOURS]
    rows += [
        (f"Oslo,rain,{day},{before}", f"found,{(hour - 72) * 24},{TIMES[hour - 72]}"),
        (f"Oslo,rain,{day},{years_later}", f"found,{hour * 24},{TIMES[hour]}"),
        (f"Oslo,rain,{odd_day},{years_later}", "not_covered,,"),
        (f"Oslo,temperature,{TIMES[hour]},{years_later}", f"found,6.5,{TIMES[hour - 6]}"),
    ]

with open("queries.csv", "w") as out:
    out.write("place,quantity,valid,as_of\n")
    out.writelines(f"{query}\n" for query, _ in rows)

command = [os.environ["PROGRAM"], "replay", "queries.csv", "forecasts.csv"]
lines = subprocess.run(command, check=True, capture_output=True, text=True).stdout.splitlines()
assert len(lines) == len(rows) + 1, f"{len(lines)} lines for {len(rows)} queries"
for line, (query, answer) in zip(lines[1:], rows):
    assert line == f"{query},{answer}", f"expected {answer} in {line}"


def check_outlook(quantity, options, rows):
    """Each row is a valid time and its answer. The window is the whole archive."""
    series, as_of = f"Oslo,{quantity}", TIMES[HOURS]
    command = [os.environ["PROGRAM"], "outlook", "forecasts.csv", "--place", "Oslo"]
    command += ["--quantity", quantity, "--window", f"{TIMES[0]}/{TIMES[-1]}", "--as-of", as_of]
    done = subprocess.run(command + options.split(), check=True, capture_output=True, timeout=60)
    expected = [f"{series},{valid},{as_of},{answer}" for valid, answer in rows]
    assert done.stdout.decode().splitlines()[1:] == expected, f"{options}: wrong rows"


LAST_ISSUE = HOURS - 6
LAST_HOUR = LAST_ISSUE + LEADS[-1]


def reading(hour):
    issued = min(hour - 6, LAST_ISSUE)
    is_found = hour % 6 == 0 and 0 < hour <= LAST_HOUR
    return TIMES[hour], f"found,{hour - issued}.5,{TIMES[issued]}" if is_found else "not_covered,,"


def total(start, end):
    issued = min(start, LAST_ISSUE)
    found = f"found,{issued * (end - start)},{TIMES[issued]}"
    return f"{TIMES[start]}/{TIMES[end]}", found if end <= LAST_HOUR else "not_covered,,"


END = len(TIMES) - 1
check_outlook("temperature", "--kind readings", map(reading, range(6, END, 6)))
check_outlook("temperature", "--kind readings --every 1h", map(reading, range(END)))
check_outlook("rain", "--kind totals", [total(h, h + 6) for h in range(0, END, 6)])
check_outlook("rain", "--kind totals --every 24h", [total(h, h + 24) for h in range(0, END, 24)])

# Each row is from another issue, and none of them covers the ten years.
no_sum = (f"{TIMES[0]}/{TIMES[END]}", "not_covered,,")
check_outlook("rain", "--kind totals --sum", [total(h, h + 6) for h in range(0, END, 6)] + [no_sum])
