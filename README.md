# Forecast validity time index

What did the forecast for Thursday say on Monday morning? This library, and its small command, look
up weather forecasts as they were known at a past moment. They're for analysts who replay past
decisions, and who mustn't see anything that was published later.

## A forecast file

You keep forecasts in CSV files like this one, which has a row for each published number.

    $ cat examples/forecasts.csv
    place,quantity,issued,valid,value
    Oslo,temperature_c,2027-01-04T06:00:00Z,2027-01-07T12:00:00Z,-3.5
    Oslo,rain_mm,2027-01-04T06:00:00Z,2027-01-04T06:00:00Z/2027-01-07T00:00:00Z,2.1
    Oslo,rain_mm,2027-01-04T06:00:00Z,2027-01-04T06:00:00Z/2027-01-08T00:00:00Z,5.3
    Oslo,temperature_c,2027-01-05T06:00:00Z,2027-01-07T12:00:00Z,-15
    Oslo,rain_mm,2027-01-05T06:00:00Z,2027-01-07T00:00:00Z/2027-01-07T12:00:00Z,0.1
    Oslo,rain_mm,2027-01-05T06:00:00Z,2027-01-07T12:00:00Z/2027-01-08T00:00:00Z,0.2
    Oslo,temperature_c,2027-01-05T08:30:00Z,2027-01-07T12:00:00Z,-1.5

- An **issue** is all that was published at one moment for one place and quantity. The column
  `issued` has that moment. A correction, like the last row, is an issue of its own.
- A value's **valid time** is the time that it describes, and is in the column `valid`.
- A **reading** is a value for an instant, such as the temperature at noon.
- An **accumulation** is a value for an interval, such as the rain between two times. Its valid time
  is written as `START/END`. Accumulations that share a start are called running totals.
- A **total** is the answer for a period that you ask about. It's made of one issue's accumulations,
  which are called its terms.

## Asking a question

Build the command with `stet build`, which writes tmp/main. Then give `ask` any number of forecast
files, a valid time, and the past moment as `--as-of`. This is Thursday noon's temperature, as it
was forecast at 09:00 on Monday.

    $ tmp/main ask examples/forecasts.csv --place Oslo --quantity temperature_c \
        --valid 2027-01-07T12:00:00Z --as-of 2027-01-04T09:00:00Z
    -3.5 (issued 2027-01-04T06:00:00Z)

To get a total, ask about a period. Monday's issue gave running totals, so Thursday's rain is one of
them less another.

    $ tmp/main ask examples/forecasts.csv --place Oslo --quantity rain_mm \
        --valid 2027-01-07T00:00:00Z/2027-01-08T00:00:00Z --as-of 2027-01-04T09:00:00Z
    3.2 (issued 2027-01-04T06:00:00Z)
      - 2.1 over 2027-01-04T06:00:00Z/2027-01-07T00:00:00Z
      + 5.3 over 2027-01-04T06:00:00Z/2027-01-08T00:00:00Z

An answer comes from the newest issue that was out by then and can answer, and names that issue. An
issue is out from the very moment that it's issued. A total's terms are added or subtracted to cover
the period exactly, and as few are used as can be. So a published total beats a sum of its parts.

An answer may instead be unavailable, for one of these reasons:

| Status | What was so at the moment that you asked about |
|-|-|
| `nothing_issued` | There was no issue for that place and quantity. |
| `not_covered` | No issue had a reading at that instant, or intervals that make up that period. |
| `conflict` | The newest issue that did gave two different numbers where one is needed. |

A conflict is never settled by an older issue, or by a longer way around the disputed interval.

The exit code is 1 if `ask`'s answer is unavailable. For any command, it's 2 for a bad option or
file, and 3 if the output can't be written. If its reader has gone, as after `| head`, the command
ends quietly by SIGPIPE.

## Replaying many questions

`replay` answers a file of queries from any number of forecast files, and prints CSV. An unavailable
answer is just a row, with its status.

    $ cat examples/queries.csv
    place,quantity,valid,as_of
    Oslo,rain_mm,2027-01-07T00:00:00Z/2027-01-08T00:00:00Z,2027-01-04T09:00:00Z
    Oslo,rain_mm,2027-01-07T00:00:00Z/2027-01-08T00:00:00Z,2027-01-05T09:00:00Z
    Oslo,rain_mm,2027-01-07T12:00:00Z,2027-01-05T09:00:00Z
    Oslo,temperature_c,2027-01-07T12:00:00Z,2027-01-03T09:00:00Z

    $ tmp/main replay examples/queries.csv examples/forecasts.csv
    place,quantity,valid,as_of,status,value,issued
    Oslo,rain_mm,2027-01-07T00:00:00Z/2027-01-08T00:00:00Z,2027-01-04T09:00:00Z,found,3.2,2027-01-04T06:00:00Z
    Oslo,rain_mm,2027-01-07T00:00:00Z/2027-01-08T00:00:00Z,2027-01-05T09:00:00Z,found,0.3,2027-01-05T06:00:00Z
    Oslo,rain_mm,2027-01-07T12:00:00Z,2027-01-05T09:00:00Z,not_covered,,
    Oslo,temperature_c,2027-01-07T12:00:00Z,2027-01-03T09:00:00Z,nothing_issued,,

## Listing a window of time

An **outlook** is all that was forecast for a window of time. `outlook` chooses valid times in the
window, earliest first, and prints what `replay` would for them. So its rows may name different
issues. Only issues that were out by `--as-of` have a say.

    $ tmp/main outlook examples/forecasts.csv --place Oslo --quantity rain_mm --kind totals \
        --window 2027-01-07T00:00:00Z/2027-01-09T00:00:00Z --as-of 2027-01-05T09:00:00Z
    place,quantity,valid,as_of,status,value,issued
    Oslo,rain_mm,2027-01-07T00:00:00Z/2027-01-07T12:00:00Z,2027-01-05T09:00:00Z,found,0.1,2027-01-05T06:00:00Z
    Oslo,rain_mm,2027-01-07T12:00:00Z/2027-01-08T00:00:00Z,2027-01-05T09:00:00Z,found,0.2,2027-01-05T06:00:00Z
    Oslo,rain_mm,2027-01-08T00:00:00Z/2027-01-09T00:00:00Z,2027-01-05T09:00:00Z,not_covered,,

- **`--kind readings`** has a row for each instant at which some issue has a reading, from START up
  to but not including END. If there's none, it has one unavailable row, for START.
- **`--kind totals`** has rows that follow one another from START to END. The newest issue that can
  total from a row's start to a later moment, no later than END, ends the row at the earliest such
  moment. So running totals come out as the amount in each step. If no issue can, the row is an
  unavailable gap, up to the next moment from which one can, or to END.
- **`--every STEP`,** such as `30m` or `24h`, lets the step alone choose the rows, from START. The
  last total is cut short at END. `24h` is always 24 hours, whatever local clocks do. A step that
  would give more than 100,000 rows is refused. Without a step, there's no limit.

With `--kind totals`, `--sum` adds one closing line, with the total for the whole window. It doesn't
count toward the 100,000 rows. It's refused with `--kind readings`.

    $ tmp/main outlook examples/forecasts.csv --place Oslo --quantity rain_mm --kind totals --sum \
        --window 2027-01-07T00:00:00Z/2027-01-08T00:00:00Z --as-of 2027-01-05T09:00:00Z
    place,quantity,valid,as_of,status,value,issued
    Oslo,rain_mm,2027-01-07T00:00:00Z/2027-01-07T12:00:00Z,2027-01-05T09:00:00Z,found,0.1,2027-01-05T06:00:00Z
    Oslo,rain_mm,2027-01-07T12:00:00Z/2027-01-08T00:00:00Z,2027-01-05T09:00:00Z,found,0.2,2027-01-05T06:00:00Z
    Oslo,rain_mm,2027-01-07T00:00:00Z/2027-01-08T00:00:00Z,2027-01-05T09:00:00Z,found,0.3,2027-01-05T06:00:00Z

The line is what `replay` prints for the window, so like any total it comes from a single issue.
It's what the rows add up to when they're all found in that issue, and its numbers agree with one
another. "Limits and warnings" says when it isn't. `ask`, with the window as `--valid`, shows the
intervals that the line was built from.

## Files

Files are UTF-8 CSV with a header. Rows and columns may be in any order, and other columns are
ignored. A forecast file has the five below, and a query file has `place`, `quantity`, `valid` and
`as_of`. A file needn't end with a line break.

| Column | What it holds |
|-|-|
| `place`, `quantity` | These are names, which are compared exactly. |
| `issued` | This is when the value was published. |
| `valid` | This is an instant for a reading, or `START/END` for an accumulation. |
| `value` | This is a decimal number, such as `-3.5` or `1.2e-05`. Sums of them are exact. |

Times are RFC 3339, with `Z` or an offset, and are printed in UTC. An offset may also be written as
`+0100` or `+01`, and the `T` as a space. A time that's finer than a microsecond, or is a leap
second, is refused, since rounding it could move an issue across a query's moment.

A value is missing if it's empty, or is `NaN` or `NA` in any mix of capitals. The row's other cells
are still checked, and then it's left out with no message. So it's never zero and never a conflict.
Its issue may make up a total from other intervals, or else the newest older issue that can gives
the whole answer. Anything else that isn't a number, such as `inf`, `N/A` or a space, is refused.

Saved answers are refused as a forecast file, since no issue need have published their totals.
They're known by a header that has both `as_of` and `status`, spelled just so, and they still serve
as `replay`'s queries.

## The library

The library is the folder src/forecast, and reaches no files or clock. Its `Index` holds values and
answers queries. Add it to a project with `stet add PATH/src/forecast weather/forecast`, and use it
as below. examples/monday.stet is another whole program.

```stet
import weather/forecast { Index, Query, Series, Value }
import weather/forecast/amount { Amount }
import weather/forecast/times { parse_moment, parse_valid_time }

fn main() {
  series = Series { place: "Oslo", quantity: "temperature_c" }
  valid = parse_valid_time("2027-01-07T12:00:00Z")
  issued = parse_moment("2027-01-04T06:00:00Z")

  var index = Index.new()
  index.add(Value { series, issued, valid, amount: Amount.from_int(-3) })

  match index.answer(Query { series, valid, as_of: issued + 3h }) {
    :found(found) => Console.print("{found.amount}, issued {found.issued}")
    :unavailable(reason) => Console.print("unavailable: {reason}")
  }
}
```

`index.outlook(OutlookQuery(series, window, as_of, :totals, step: 24h))` returns an outlook's rows,
each with its `query` and `answer`. The step may be left out, and making the `OutlookQuery` fails
with `TooManyRows` if it's too short. `index.outlook_queries` returns just the queries.
`index.outlook_sum(outlook)` returns the closing line as one more row, and `outlook.sum_query()`
just its query. Both fail with `NoSumOfReadings` unless the outlook is of totals.

The module `tables` reads and writes the CSV files. Its `for_each_value` hands you each value of a
forecast file. `Amount.to_float` gives a float.

## Limits and warnings

Each of these can give you an answer that you didn't expect.

### Writing a file

- **Date a correction by when the correction came out.** If it keeps its issue's date, it changes
  what was known before then.
- **A correction to one interval doesn't change a longer total,** which still comes whole from the
  older issue. To correct a day, publish all of its intervals again.
- **A value can't be withdrawn.** If a later issue leaves it empty, the older one still answers.
- **An accumulation has to be written as `START/END`.** Kinds of quantity aren't declared, so one
  quantity can have both kinds. A value that's dated only by its end is a reading, and never goes
  into a total.
- **Units aren't converted,** so put them in the quantity's name.
- **A marker such as `-9999` is a number like any other,** and goes into answers and totals. If your
  files use one, replace it with an empty value first.
- **A column such as `member` is ignored,** so one total can mix two forecasts that have holes. Give
  each member a quantity of its own.
- **Rounding in a file builds up** in steps that are worked out from rolling totals, such as the
  last three hours' rain at each hour. That can give rain below zero.

### Reading a file

- **A file that was cut off can't always be told from a whole one.** Rows may be lost, and a last
  value of 12.5 may be read as 1, or as missing.
- **A cut can let in a later issue, if `issued` is the last column.** A time whose offset is cut
  from `-03:30` to `-03` is read as half an hour earlier.
- **Two ditto marks (`"`) in an ignored column make one quoted cell,** which runs from one to the
  other. So the second one's row is lost, along with any between them.
- **Saved answers can't be told from forecasts** once their `as_of` or `status` column is removed.
- **When `for_each_value` fails, the rows above the bad one have already been handed over.** So
  throw away an index that it was filling. The command does, and prints no answer.

### Reading an outlook

- **A row from an older issue hides a newer issue that covers only a later part of that row.** If
  Monday gives 0 for all of Thursday, and Tuesday gives 40 from 06:00 on, the one row is Monday's 0.
- **The line of `--sum` may not be what a spreadsheet would make of the `value` column:**
  - Rows from different issues are never added together. The line comes whole from the newest issue
    that covers the window, even one that's older than the rows'. It's `not_covered` if none does,
    even if every row is `found`.
  - With `--every`, that issue may be newer than the rows', if it can't total their steps.
  - A total that the issue published for the window beats the sum of its parts, if they disagree.
  - A gap or a conflict among the rows doesn't decide it. It's only a `conflict` if its own
    intervals are disputed, and it may be `found` under a step that doesn't fit the data.

## Speed and memory

Everything is held in memory. Ten years of six-hourly issues, with 1.2 million values, take about
400 MB and 1.5 seconds to load, and a day's total then takes microseconds. The same count of values
takes up to 1.2 GB if each is for a different place. An issue can tell at once that it doesn't cover
a period, however long it is. Terms are added in halves, so one very long number among them doesn't
slow the rest.

An outlook over all of that archive takes a second or two with loading. So does an outlook or a
replay on one issue with 100,000 intervals, whether they're end to end, rolling totals, running
totals that may start again, or amounts with a total to date. Each row costs what its query would,
and `--sum` is one more query. Two kinds of total are slow, if you ask for thousands:

- A total is slow if it needs thousands of terms.
- A total is slow if it has to be searched for among several long runs of running totals, in an
  issue that also gives the amounts in between. That's when the period takes in a whole run, or when
  two runs with different starts go on side by side. Each such total takes a millisecond or a few,
  and more in a longer run.

## What's proved, and what's tested

What's proved holds for every input, while what's tested has only been tried on some. The proofs
rely on the claims of Stet's own libraries, and on memory not running out.

**These are proved of the index,** for any values and any query:
- Values issued after a query's moment never change its answer, or the reason that it's unavailable.
- The order of loading, and loading a value twice, never change an answer or its terms.
- An answer uses only values that were loaded for the place and quantity asked, in the issue that it
  names. No newer issue that was out could have answered the whole query. A newer one that covers
  only part of a period, such as a correction to one interval, doesn't change that period's total.
- An instant's value is a reading that the issue gave for that very instant, never an accumulation.
- A total's terms are accumulations from that one issue. Together they count each moment of the
  period once, and no other moment, and no fewer of its intervals could. The total is their exact
  sum. If several ways tie, their times alone decide.
- An answer is a conflict just when that issue gave two different numbers for the reading, or for
  one of the intervals chosen for the total. Equal numbers, such as 1.5 and 1.50, never conflict.
- Otherwise an answer is only unavailable if no issue that was out has the reading, or any way to
  add and subtract intervals to get the period.
- Adding a value and answering a query always end, though the proof doesn't say how soon.
- Answering can't panic, unless the arithmetic overflows an exponent or runs out of stack. That
  adding a value can't panic is only partly proved, and otherwise tested.

**These are proved of an outlook** that the index returns:
- Its totals, with their gaps, count every moment of the window exactly once, and no other.
- It has just the rows that "Listing a window of time" describes, in order, with a step or without.
- Each row holds the index's answer to that valid time, place and quantity, at the outlook's moment.
- Its sum is the index's answer for the whole window. So a sum that's found counts each moment of
  the window once, from one issue that was out.
- Values issued after its moment never change its rows or its sum.
- A step is refused just when it would give more than 100,000 rows, and a sum just when the outlook
  is of readings.

Where the sum should match what the rows add up to, that's only tested. It's also only tested that
choosing the rows ends, and doesn't panic.

**Reading a time is proved.** One that's spelled as "Files" says, in the years 0 to 9999 in UTC, is
read as exactly the moment that it means, unless it's a leap second or finer than a microsecond.
Those, and any other text, are refused without a panic. A period is accepted if both of its ends are
and it ends after it starts. It's never read as an instant, and both of its ends are exact.

**The rest is only tested.** That's all that lies between a file and the index, and between an
answer and the output: reading and writing CSV, which cell goes in which field, refusing saved
answers, leaving out missing values, reading and printing numbers, `to_float`, printing times,
reading a step, and the command.

So it's proved of the index that later issues and the order of loading change no answer, but only
tested of the command. There, a row that can't be read stops every answer, even if it was issued
later. It's also only tested that `replay` gives an outlook's text back, and that `--sum` adds just
one line to it.

The tests run the commands on drawn files, whose issues have holes, are microseconds apart and are
spelled in any time zone. They check that adding missing values or later issues changes nothing
that's printed, that an outlook replays to the same text, and that no printed answers load as
forecasts. They compare the index and its outlooks with a brute-force model, the way that wins a tie
with a plain search, and times with their own calendar.

Speed is only tested. Scripts run the built command on the ten-year archive, an issue with 100,000
intervals, a full disk and a closed pipe. They check that its time keeps in step with the file's
size for each usual way of publishing totals, for running totals among amounts, and for totals that
are unavailable. They don't time the two slow kinds.

To run the proofs, use `stet prove --thorough`, and for the tests, `stet test --thorough --scripts`.
NOTES.md has the rules that must always hold, and the smaller ones. AGENTS.md says where things are.
