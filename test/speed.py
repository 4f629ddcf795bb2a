"""What the speed scripts share. This isn't a script itself.

A new check belongs in one of these:
  speed_of_archive.py             any command, on ten years of issues
  speed_of_outlook.py             `outlook`, on one long issue
  speed_of_replay_found.py        `replay` of totals that are found
  speed_of_replay_unavailable.py  `replay` of totals that are unavailable

Times are counted in hours, and an interval is (start, end). A row of output is (query, answer),
each of which is the text of its cells.
"""
import datetime
import os
import random
import resource
import subprocess

YEAR = 365 * 24
DECADE = 10 * YEAR
FIRST = datetime.datetime(2017, 1, 1)
TIMES = [(FIRST + datetime.timedelta(hours=n)).isoformat() + "Z" for n in range(12 * YEAR + 1)]
NOT_COVERED = "not_covered,,"


def rolling(length, hours):
    """A total of this length from each hour."""
    return [(hour, hour + length) for hour in range(hours - length + 1)]


def to_date(hours, every=1, restart=None):
    """A total since the start, or since it last started again."""
    return [((h - 1) - (h - 1) % (restart or hours), h) for h in range(every, hours + 1, every)]


# The ways in which totals are published. Each gives the intervals for a count of hours. In the
# simple ones, interval n brings in hour n.
SIMPLE_LAYOUTS = {
    "end to end": lambda hours: rolling(1, hours),
    "since the first hour": to_date,
    "since midnight": lambda hours: to_date(hours, restart=24),
    "until the last hour": lambda hours: [(hour, hours) for hour in range(hours)],
}
LAYOUTS = SIMPLE_LAYOUTS | {
    "rolling": lambda hours: rolling(2, hours) + rolling(3, hours),
    "amounts with a total to date": lambda hours: rolling(1, hours) + to_date(hours, every=6),
}


def shuffled(intervals):
    return random.Random(1).sample(intervals, len(intervals))


def each_order(intervals):
    return [intervals, intervals[::-1], shuffled(intervals)]


def over(start, end):
    return f"{TIMES[start]}/{TIMES[end]}"


def query(quantity, valid, as_of):
    return f"Oslo,{quantity},{valid},{TIMES[as_of]}"


def found(value, issued):
    return f"found,{value},{TIMES[issued]}"


def publish(values):
    """Writes the forecast file. Each value is (quantity, issued, valid, number)."""
    with open("forecasts.csv", "w") as out:
        out.write("place,quantity,issued,valid,value\n")
        for quantity, issued, valid, number in values:
            out.write(f"Oslo,{quantity},{TIMES[issued]},{valid},{number}\n")


def publish_rain(intervals):
    """Writes one issue, from hour 0, in which it rains 1 mm an hour."""
    publish(("rain", 0, over(a, b), b - a) for a, b in intervals)


def rain_rows(periods, is_found=True):
    """Returns the rows that `publish_rain`'s issue should give."""
    return [
        (query("rain", over(a, b), 0), found(b - a, 0) if is_found else NOT_COVERED)
        for a, b in periods
    ]


def check(name, arguments, rows, limit):
    """Checks that the command prints these rows, in fewer CPU seconds than the limit, with loading.
    Returns how many it took."""
    command = [os.environ["PROGRAM"], *arguments, "forecasts.csv"]
    before = resource.getrusage(resource.RUSAGE_CHILDREN).ru_utime
    output = subprocess.run(command, check=True, capture_output=True, text=True, timeout=60).stdout
    seconds = resource.getrusage(resource.RUSAGE_CHILDREN).ru_utime - before

    lines = output.splitlines()[1:]
    assert len(lines) == len(rows), f"{name}: {len(lines)} rows in place of {len(rows)}"
    for line, (asked, answer) in zip(lines, rows):
        assert line == f"{asked},{answer}", f"{name}: expected {asked},{answer}, but got {line}"

    assert seconds < limit, f"{name}: {seconds:.2f} s"
    return seconds


def check_outlook(name, quantity, hours, as_of, options, rows, limit=5):
    """The window is from hour 0, for this many hours."""
    arguments = ["outlook", "--place", "Oslo", "--quantity", quantity, "--window", over(0, hours)]
    arguments += ["--as-of", TIMES[as_of], *options.split()]
    check(f"{name}, {options}", arguments, rows, limit)


def check_replay(name, rows, limit=5):
    with open("queries.csv", "w") as out:
        out.write("place,quantity,valid,as_of\n")
        out.writelines(f"{asked}\n" for asked, _ in rows)

    return check(name, ["replay", "queries.csv"], rows, limit)


def check_pace(name, *replays):
    """Checks that a query costs about as much as loading a few rows, however long the file is. Each
    replay is a list of rows, and is timed on its own."""
    loading = check_replay(name, [])
    for rows in replays:
        which = f"{name}, from {rows[0][0]}"
        seconds = check_replay(which, rows)
        assert seconds < 1 + 20 * loading, f"{which}: {seconds:.2f} s, but {loading:.2f} s to load"
