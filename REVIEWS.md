# Reviews

## 2027-01-06, at 91d5753

One bug, which is of speed. I found no panic, and no answer that breaks the rules in NOTES.md.

### Bug: hourly amounts with a daily total to date take a minute, though the step fits

One issue has ten years of hourly rain, and at each midnight the total since its start. That's
91,250 intervals, whose numbers all agree. This script prints the file, rain.csv:

```python
from datetime import datetime, timedelta
t = [(datetime(2017, 1, 1) + timedelta(hours=h)).isoformat() + "Z" for h in range(87_601)]
print("place,quantity,issued,valid,value")
for h in range(1, 87_601):
    print(f"Oslo,rain,{t[0]},{t[h - 1]}/{t[h]},1")
    if h % 24 == 0: print(f"Oslo,rain,{t[0]},{t[0]}/{t[h]},{h}")
```

    tmp/main outlook rain.csv --place Oslo --quantity rain --kind totals --every 12h \
        --window 2017-01-01T00:00:00Z/2026-12-30T00:00:00Z --as-of 2027-01-01T00:00:00Z

**Right:** 7,300 rows of 12, in a second or two. Without the 3,650 totals to date, the same text is
printed in 0.1 s. The outlook's ticket asks for seconds on one issue of 100,000 intervals, end to end
or running totals, and this is a mix of the two. It's neither of the slow cases in README.md: the
step fits, every row is `found`, and none needs more than 12 terms.

**What it did:** it printed the right rows after 47 s on an idle machine, and 75 s on a busy one.
On the busy one:
- `replay` of those rows took 60 s, and so did `--every 24h` for days that start at 09:00.
- With a total to date every six hours and `--every 3h`, twice the data took four times as long:
  3 s for two and a half years, 12 s for five and 50 s for ten.

### For the owner to decide

README.md or NOTES.md names each of these, so they aren't bugs. I tried each, and each could hurt.

1. **`--sum` can be `found` and far from what the rows add up to, with no warning.** Monday's issue
   gives 1 and 2 for Thursday's halves, and Tuesday's corrects the second half to 40. The rows are 1
   and 40, and the sum is 3. Only its `issued` hints at why. If Monday gave just the first half, both
   rows are `found` and the sum is `not_covered`. The ticket asks for 41 in both cases, and rule 4
   forbids that. This is the open question in NOTES.md. Should the first case be unavailable too?
2. **An outlook can leave out a newer forecast altogether.** Monday gives 0 for all of Thursday, and
   Tuesday gives 40 for 06:00 to 24:00. Thursday's outlook is one row, Monday's 0, and so is its sum.
3. **A file that's cut short can give a wrong answer.** A last value of 12.5 was read as 1. If
   `issued` is the last column, a cut can also let in a later issue: `06:00:00-03:30`, cut to
   `06:00:00-03`, answered a query at 09:10Z, 20 minutes before it was out. README.md doesn't warn of
   that one.
4. **Bad numbers go into totals.** Rows of 1 and -9999 sum to -9998. Running totals of 5 and then 4.9
   give -0.1 of rain.
5. **A step that doesn't fit rolling totals is slow.** `--every 1h` on 87,600 rolling three-hour
   totals took over four minutes.

### Also noticed
- NOTES.md's last line says too much: "Under both a gap and a conflict, the sum is `not_covered`".
  If Monday gives 5 for the day, and Tuesday gives both 1 and 2 for its first six hours, the rows
  are a conflict and a gap, and the sum is Monday's 5. That's right by rule 10, so the line is at fault.
- In the library, a one-day outlook without a step takes over a millisecond on the ten-year archive.
  One for each of its 14,600 issues took 17 s, against 0.8 s with a step.

### What else I tried
- 3,000 drawn pairs of files against a model of my own, with holes, repeats, mixed zones, both kinds,
  steps and `--sum`. All agreed, and each outlook, piped into `replay`, gave the same text back.
- Odd numbers, times, steps and options, and names with quotes, line breaks or a byte-order mark.
- A header twice, a table inside a cell, stray quotes, other line endings, UTF-16, an empty file, a
  link, a pipe, a closed output and a full disk.
- Other mixes of hourly, rolling and running totals, at about 100,000 intervals, and `to_float` at a
  float's limits.

## 2027-01-06, second review, at 5247952

One more bug, also of speed. I found no panic, and no answer that breaks the numbered rules. The
code hasn't changed since the first review, so its findings still stand.

### Bug: a replay across the reset of a running total takes a minute

One issue has two years of rain as the total for the year to date, every ten minutes. That's 105,120
running totals, which start again once, at New Year. The queries ask for the last twelve months, at
each step of the second year. This script writes both files:

```python
from datetime import datetime, timedelta
Y = 52_560
t = [(datetime(2025, 1, 1) + timedelta(minutes=10 * n)).isoformat() + "Z" for n in range(2 * Y + 1)]
with open("rain.csv", "w") as rain, open("queries.csv", "w") as queries:
    print("place,quantity,issued,valid,value", file=rain)
    print("place,quantity,valid,as_of", file=queries)
    for n in range(1, 2 * Y + 1):
        start = 0 if n <= Y else Y
        print(f"Oslo,rain,{t[0]},{t[start]}/{t[n]},{n - start}", file=rain)
        if n > Y: print(f"Oslo,rain,{t[n - Y]}/{t[n]},{t[-1]}", file=queries)
```

    tmp/main replay queries.csv rain.csv

**Right:** 52,560 rows of 52560, in a second or two. With no reset (`start = 0`), a file of as many
rows gives the same text in 0.2 s. It's none of README.md's slow cases: there's no gap, every answer
is `found`, and none needs more than three terms. Unlike in the first review's bug, the issue
publishes its totals in just one way, for which README.md says that time keeps in step with size.

**What it did:** it printed the right rows after 62 s, with nothing else running.
- Half the data took 12 s. With the file's rows shuffled, all of it took 76 s.
- Ten years of hourly totals that reset every 365 days, asked for the last 365 at each hour, took
  12 s. The last 30 days took 1.3 s, and outlooks of that file took 0.2 s at most.

### For the owner to decide

Each of these follows from README.md or NOTES.md, so they aren't bugs. I tried each.

1. **Columns that are ignored can mix two forecasts in one total.** In a file with a `member` column,
   member a gives 1 for 00:00 to 06:00 and NaN for 00:00 to 12:00, and member b gives NaN and 30.
   The total for 06:00 to 12:00 is `found`, 29, which neither forecast.
2. **Saved answers load as forecasts,** if their rows are all `found`, as they might by `*.csv`. I
   saved an outlook of 1 and 2 with its sum, and then mended the 2 to 20 in the forecast file. With
   both files, the total is the saved 3, and not 21 or a conflict.
3. **A correction that keeps its issue's date can change the past without a conflict.** Monday gives
   a period in two parts. A later file gives 99 for the whole, still dated Monday. A query as of
   Monday morning gets 99. README.md does say how to date a correction.
4. **A value can't be withdrawn.** If Tuesday's issue blanks Monday's reading, Monday's is still given.
5. **An outlook without a step can be slow, and can show negative rain, on rolling totals** whose
   first few are cut short at the issue's start. Each hourly row is then worked out from that start.
   On ten years of 24-hour totals, the last year took 78 s, and I stopped all ten at two minutes. On
   ten days of three-hour totals, rounded to 0.1, the rounding built up: 82 of 240 rows were below 0.
6. **Many long totals take minutes.** The last 365 days at each hour, on ten years of hourly amounts
   in one issue, took 169 s.

### Also noticed
- Two ditto marks (`"`) in an ignored last column make one quoted cell, as CSV has it. So the second
  row is lost without a sign, and an older issue answered in its place.
- If `tables.for_each_value` fails, the rows above the bad one are already in the caller's index.

### What else I tried
- 20,000 sums and differences against exact fractions, with thousands of digits, at word boundaries
  and with exponents of ±999, at times in the years 1 to 9999. All were exact, and printed rightly.
- `ask` on 1,500 drawn issues that were built from a known answer. Its value, its terms' sum and
  their count were right, and its text was the same with the file shuffled and given twice.
- 6,000 files with damaged bytes. Each was answered, or refused in one line with no output.
- A 4.5 GB file, 14,600 files with 64 descriptors, 16,000 columns, two million queries, a slow named
  pipe, and 1.2 million places, which took about the 1.1 GB that README.md says.
- Outlooks over archives of over a million values, with 215-day forecasts, six-hour buckets or
  rolling totals. Each took about a second, except for 10 s with a step that didn't fit the last.
- The library, added to a new project as README.md says: its example, the first and last `Moment`,
  the limit on rows, a copied index, and 300,000 issues added between queries, in three orders.
- `--sum=false`, `--no-sum`, each command's help, and places such as `-33.87,151.21`, `-h` and `NA`.
