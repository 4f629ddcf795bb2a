# Forecast validity time index

What did the forecast for Thursday say on Monday morning? This library, and its small command, look
up weather forecasts as they were known at a past moment. An answer comes from the newest issue
that was out by then and can answer, and names that issue. A total is built from one issue's
intervals, added or subtracted to cover the period exactly, or else it's unavailable.

## The command

Build it with `stet build`, which writes tmp/main.

    $ tmp/main ask examples/forecasts.csv --place Oslo --quantity temperature_c \
        --valid 2027-01-07T12:00:00Z --as-of 2027-01-04T09:00:00Z
    -3.5 (issued 2027-01-04T06:00:00Z)

    $ tmp/main ask examples/forecasts.csv --place Oslo --quantity rain_mm \
        --valid 2027-01-07T00:00:00Z/2027-01-08T00:00:00Z --as-of 2027-01-04T09:00:00Z
    3.2 (issued 2027-01-04T06:00:00Z)
      - 2.1 over 2027-01-04T06:00:00Z/2027-01-07T00:00:00Z
      + 5.3 over 2027-01-04T06:00:00Z/2027-01-08T00:00:00Z

    $ tmp/main replay examples/queries.csv examples/forecasts.csv
    place,quantity,valid,as_of,status,value,issued
    Oslo,rain_mm,2027-01-07T00:00:00Z/2027-01-08T00:00:00Z,2027-01-04T09:00:00Z,found,3.2,2027-01-04T06:00:00Z
    Oslo,rain_mm,2027-01-07T00:00:00Z/2027-01-08T00:00:00Z,2027-01-05T09:00:00Z,found,0.3,2027-01-05T06:00:00Z
    Oslo,rain_mm,2027-01-07T12:00:00Z,2027-01-05T09:00:00Z,not_covered,,
    Oslo,temperature_c,2027-01-07T12:00:00Z,2027-01-03T09:00:00Z,nothing_issued,,

    $ tmp/main outlook examples/forecasts.csv --place Oslo --quantity rain_mm --kind totals \
        --window 2027-01-07T00:00:00Z/2027-01-09T00:00:00Z --as-of 2027-01-05T09:00:00Z
    place,quantity,valid,as_of,status,value,issued
    Oslo,rain_mm,2027-01-07T00:00:00Z/2027-01-07T12:00:00Z,2027-01-05T09:00:00Z,found,0.1,2027-01-05T06:00:00Z
    Oslo,rain_mm,2027-01-07T12:00:00Z/2027-01-08T00:00:00Z,2027-01-05T09:00:00Z,found,0.2,2027-01-05T06:00:00Z
    Oslo,rain_mm,2027-01-08T00:00:00Z/2027-01-09T00:00:00Z,2027-01-05T09:00:00Z,not_covered,,

Each takes any number of forecast files. An issue counts from the very moment that it's issued. The
exit code is 1 if `ask`'s answer is unavailable, 2 for a bad option or file, and 3 if the output
can't be written. If its reader has gone, as after `| head`, the command ends quietly by SIGPIPE.
An unavailable answer in `replay` or `outlook` is just a row, with one of these statuses:

| Status | By the query's moment |
|-|-|
| `nothing_issued` | there was no issue for that place and quantity |
| `not_covered` | no issue had a reading at that instant, or intervals that make up that period |
| `conflict` | the newest issue that did gave two different numbers where one is needed |

### An outlook's rows

`outlook` chooses valid times in a window, earliest first, and prints what `replay` would for them.
So its rows may name different issues. Only issues that were out by `--as-of` have a say.

- **`--kind readings`** has a row for each instant at which some issue has a reading, from START up
  to but not including END. If there's none, it has one unavailable row, for START.
- **`--kind totals`** has rows that follow one another from START to END. The newest issue that can
  total from a row's start to a later moment, no later than END, ends the row at the earliest such
  moment. So running totals come out as the amount in each step. If no issue can, the row is an
  unavailable gap, up to the next moment from which one can, or to END.
- **`--every STEP`,** such as `30m` or `24h`, lets the step alone choose the rows, from START. The
  last total is cut short at END. `24h` is always 24 hours, whatever local clocks do. A step that
  would give more than 100,000 rows is refused.

### An outlook's sum

With `--kind totals`, `--sum` adds one closing line, with the total for the whole window. It doesn't
count toward the 100,000 rows. It's refused with `--kind readings`.

    $ tmp/main outlook examples/forecasts.csv --place Oslo --quantity rain_mm --kind totals --sum \
        --window 2027-01-07T00:00:00Z/2027-01-08T00:00:00Z --as-of 2027-01-05T09:00:00Z
    place,quantity,valid,as_of,status,value,issued
    Oslo,rain_mm,2027-01-07T00:00:00Z/2027-01-07T12:00:00Z,2027-01-05T09:00:00Z,found,0.1,2027-01-05T06:00:00Z
    Oslo,rain_mm,2027-01-07T12:00:00Z/2027-01-08T00:00:00Z,2027-01-05T09:00:00Z,found,0.2,2027-01-05T06:00:00Z
    Oslo,rain_mm,2027-01-07T00:00:00Z/2027-01-08T00:00:00Z,2027-01-05T09:00:00Z,found,0.3,2027-01-05T06:00:00Z

The line is what `replay` prints for the window, so like any total it comes from a single issue.
It's what the rows add up to when they're all found in that issue, and its numbers agree with one
another. **Otherwise it may not be what a spreadsheet would make of the `value` column:**

- Rows from different issues are never added together. The line comes whole from the newest issue
  that covers the window, and is `not_covered` if none does, even if every row is `found`.
- With `--every`, that issue may be newer than the rows', if it can't total their steps.
- A total that the issue published for the window beats the sum of its parts, if they disagree.
- The line is only a `conflict` if its own intervals are disputed, and it may be `found` under a
  step that doesn't fit the data.

`ask`, with the window as `--valid`, shows the intervals that the line was built from.

## Files

Files are UTF-8 CSV with a header. Columns may be in any order, and others are ignored. A forecast
file has the five below, and a query file has `place`, `quantity`, `valid` and `as_of`.

| Column | What it holds |
|-|-|
| `place`, `quantity` | Names, compared exactly. Units aren't converted, so put them in the name |
| `issued` | When the value was published. **Date a correction by when the correction came out** |
| `valid` | An instant for a reading, or `START/END` for an accumulation |
| `value` | A decimal number, such as `-3.5` or `1.2e-05`, unless it's missing. Sums are exact |

**An accumulation has to be written as `START/END`.** Kinds of quantity aren't declared, so one
that's dated only by its end is a reading, and never goes into a total.

**Saved answers are refused as a forecast file,** since no issue need have published their totals.
They're known by a header that has both `as_of` and `status`, spelled just so, and they still serve
as `replay`'s queries. **With either column removed, answers can't be told from forecasts.**

Times are RFC 3339, with `Z` or an offset, and are printed in UTC. An offset may also be written as
`+0100` or `+01`, and the `T` as a space. Rows may come in any order.

A value is missing if it's empty, or is `NaN` or `NA` in any mix of capitals. The row's other cells
are still checked, and then it's left out with no message. So it's never zero and never a conflict.
Its issue may make up a total from other intervals, or else the newest older issue that can gives
the whole answer. Anything else that isn't a number, such as `inf`, `N/A` or a space, is refused.
**A marker such as `-9999` is a number like any other,** and goes into answers and totals. If your
files use one, replace it with an empty value first.

A file needn't end with a line break, so **one that was cut off can't always be told from a whole
one.** Rows may be lost without a sign, and a last value of 12.5 may be read as 1, or as missing.

Everything is held in memory: ten years of six-hourly issues, with 1.2 million values, take about
400 MB and 1.5 seconds to load, and a day's total then takes microseconds. The same count of values
takes up to 1.1 GB if each is for a different place. An issue can tell at once that it doesn't cover
a period, however long it is. Terms are added in halves, so one very long number among them doesn't
slow the rest.

An outlook over all of that archive takes a second or two with loading. So does an outlook or a
replay on one issue with 100,000 intervals, whether they're end to end, rolling totals, running
totals that may start again, or amounts with a total to date. Each row costs what its query would,
and `--sum` is one more query. **Two kinds of total are still slow, if you ask for thousands:**

- One that needs thousands of terms.
- One that has to be searched for among several long runs of running totals, in an issue that also
  gives the amounts in between. That's when the period takes in a whole run, or when two runs with
  different starts go on side by side. Each such total takes a millisecond or a few, and more in a
  longer run.

## The library

It's the folder src/forecast, and reaches no files or clock. Add it to a project with
`stet add PATH/src/forecast weather/forecast`. examples/monday.stet is a whole program.

```stet
import weather/forecast { Index, Query, Series, Value }
import weather/forecast/amount { Amount }
import weather/forecast/times { parse_moment, parse_valid_time }

fn main() {
  series = Series { place: "Oslo", quantity: "temperature_c" }
  valid = parse_valid_time("2027-01-07T12:00:00Z")
  issued = parse_moment("2027-01-04T06:00:00Z")

  var index = Index.new()
  index.add(Value { series, issued, valid, amount: Amount.from_int(-3) })

  match index.answer(Query { series, valid, as_of: issued + 3h }) {
    :found(found) => Console.print("{found.amount}, issued {found.issued}")
    :unavailable(reason) => Console.print("unavailable: {reason}")
  }
}
```

`index.outlook(OutlookQuery(series, window, as_of, :totals, step: 24h))` returns an outlook's rows,
each with its `query` and `answer`. The step may be left out, and making the `OutlookQuery` fails
with `TooManyRows` if it's too short. `index.outlook_queries` returns just the queries.
`index.outlook_sum(outlook)` returns the closing line as one more row, and `outlook.sum_query()`
just its query. Both fail with `NoSumOfReadings` unless the outlook is of totals.

The module `tables` reads and writes the CSV files, and `Amount.to_float` gives a float.

## What's proved, and what's tested

The proofs rely on the claims of Stet's own libraries, and on memory not running out.

**Proved of the index,** for any values and any query:
- Values issued after a query's moment never change its answer, or the reason that it's unavailable.
- The order of loading, and loading a value twice, never change an answer or its terms.
- An answer uses only values that were loaded for the place and quantity asked, in the issue that it
  names. No newer issue that was out could have answered the whole query. A newer one that covers
  only part of a period, such as a correction to one interval, doesn't change that period's total.
- An instant's value is a reading that the issue gave for that very instant, never an accumulation.
- A total's terms are accumulations from that one issue. Together they count each moment of the
  period once, and no other moment, and no fewer of its intervals could. The total is their exact
  sum. If several ways tie, their times alone decide.
- An answer is a conflict just when that issue gave two different numbers for the reading, or for
  one of the intervals chosen for the total. Equal numbers, such as 1.5 and 1.50, never conflict.
- Otherwise an answer is only unavailable if no issue that was out has the reading, or any way to
  add and subtract intervals to get the period.
- Adding a value and answering a query always end, though the proof doesn't say how soon.
- Answering can't panic, unless the arithmetic overflows an exponent or runs out of stack. That
  adding a value can't panic is only partly proved, and otherwise tested.

**Proved of an outlook** that the index returns:
- Its totals, with their gaps, count every moment of the window exactly once, and no other.
- It has just the rows that "An outlook's rows" describes, in order, with a fixed step or without.
- Each row holds the index's answer to that valid time, place and quantity, at the outlook's moment.
- Its sum is the index's answer for the whole window. So a sum that's found counts each moment of
  the window once, from one issue that was out.
- Values issued after its moment never change its rows or its sum.
- A step is refused just when it would give more than 100,000 rows, and a sum just when the outlook
  is of readings.

**The sum isn't always what the rows add up to:** see "An outlook's sum". Where they should match,
that's only tested. It's also only tested that choosing the rows ends, and doesn't panic.

**Proved of times:** a time that's spelled as above, in the years 0 to 9999 in UTC, is read as
exactly the moment that it means, unless it's a leap second or finer than a microsecond. Those, and
any other text, are refused without a panic. A period is accepted if both of its ends are and it
ends after it starts. It's never read as an instant, and both of its ends are exact.

**Only tested** is all that lies between a file and the index, and between an answer and the output:
reading and writing CSV, which cell goes in which field, refusing saved answers, leaving out missing
values, reading and printing numbers, `to_float`, printing times, reading a step, and the command.
So it's proved of the index that later issues and the order of loading change no answer, but only
tested of the command. There, a row that can't be read stops every answer, even if it was issued
later. It's also only tested that `replay` gives an outlook's text back, and that `--sum` adds just
one line to it.

The tests run the commands on drawn files, whose issues have holes, are microseconds apart and are
spelled in any time zone. They check that adding missing values or later issues changes nothing
that's printed, that an outlook replays to the same text, and that no printed answers load as
forecasts. They compare the index and its outlooks with a brute-force model, the way that wins a tie
with a plain search, and times with their own calendar.

Speed is only tested. Scripts run the built command on the ten-year archive, an issue with 100,000
intervals, a full disk and a closed pipe. They check that its time keeps in step with the file's
size for each usual way of publishing totals, for running totals among amounts, and for totals that
are unavailable. They don't time the two slow kinds.

NOTES.md has the rules that must always hold, and the smaller ones.
