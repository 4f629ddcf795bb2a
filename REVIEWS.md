# Reviews

## 2027-01-06, at 91d5753

One bug, which is of speed. I found no panic, and no answer that breaks the rules in NOTES.md.

### Bug: hourly amounts with a daily total to date take a minute, though the step fits

One issue has ten years of hourly rain, and at each midnight the total since its start. That's
91,250 intervals, whose numbers all agree. This script prints the file, rain.csv:

```python
from datetime import datetime, timedelta
t = [(datetime(2017, 1, 1) + timedelta(hours=h)).isoformat() + "Z" for h in range(87_601)]
print("place,quantity,issued,valid,value")
for h in range(1, 87_601):
    print(f"Oslo,rain,{t[0]},{t[h - 1]}/{t[h]},1")
    if h % 24 == 0: print(f"Oslo,rain,{t[0]},{t[0]}/{t[h]},{h}")
```

    tmp/main outlook rain.csv --place Oslo --quantity rain --kind totals --every 12h \
        --window 2017-01-01T00:00:00Z/2026-12-30T00:00:00Z --as-of 2027-01-01T00:00:00Z

**Right:** 7,300 rows of 12, in a second or two. Without the 3,650 totals to date, the same text is
printed in 0.1 s. The outlook's ticket asks for seconds on one issue of 100,000 intervals, end to end
or running totals, and this is a mix of the two. It's neither of the slow cases in README.md: the
step fits, every row is `found`, and none needs more than 12 terms.

**What it did:** it printed the right rows after 47 s on an idle machine, and 75 s on a busy one.
On the busy one:
- `replay` of those rows took 60 s, and so did `--every 24h` for days that start at 09:00.
- With a total to date every six hours and `--every 3h`, twice the data took four times as long:
  3 s for two and a half years, 12 s for five and 50 s for ten.

### For the owner to decide

README.md or NOTES.md names each of these, so they aren't bugs. I tried each, and each could hurt.

1. **`--sum` can be `found` and far from what the rows add up to, with no warning.** Monday's issue
   gives 1 and 2 for Thursday's halves, and Tuesday's corrects the second half to 40. The rows are 1
   and 40, and the sum is 3. Only its `issued` hints at why. If Monday gave just the first half, both
   rows are `found` and the sum is `not_covered`. The ticket asks for 41 in both cases, and rule 4
   forbids that. This is the open question in NOTES.md. Should the first case be unavailable too?
2. **An outlook can leave out a newer forecast altogether.** Monday gives 0 for all of Thursday, and
   Tuesday gives 40 for 06:00 to 24:00. Thursday's outlook is one row, Monday's 0, and so is its sum.
3. **A file that's cut short can give a wrong answer.** A last value of 12.5 was read as 1. If
   `issued` is the last column, a cut can also let in a later issue: `06:00:00-03:30`, cut to
   `06:00:00-03`, answered a query at 09:10Z, 20 minutes before it was out. README.md doesn't warn of
   that one.
4. **Bad numbers go into totals.** Rows of 1 and -9999 sum to -9998. Running totals of 5 and then 4.9
   give -0.1 of rain.
5. **A step that doesn't fit rolling totals is slow.** `--every 1h` on 87,600 rolling three-hour
   totals took over four minutes.

### Also noticed
- NOTES.md's last line says too much: "Under both a gap and a conflict, the sum is `not_covered`".
  If Monday gives 5 for the day, and Tuesday gives both 1 and 2 for its first six hours, the rows
  are a conflict and a gap, and the sum is Monday's 5. That's right by rule 10, so the line is at fault.
- In the library, a one-day outlook without a step takes over a millisecond on the ten-year archive.
  One for each of its 14,600 issues took 17 s, against 0.8 s with a step.

### What else I tried
- 3,000 drawn pairs of files against a model of my own, with holes, repeats, mixed zones, both kinds,
  steps and `--sum`. All agreed, and each outlook, piped into `replay`, gave the same text back.
- Odd numbers, times, steps and options, and names with quotes, line breaks or a byte-order mark.
- A header twice, a table inside a cell, stray quotes, other line endings, UTF-16, an empty file, a
  link, a pipe, a closed output and a full disk.
- Other mixes of hourly, rolling and running totals, at about 100,000 intervals, and `to_float` at a
  float's limits.
