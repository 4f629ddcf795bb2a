# Notes

## Open questions about the spec
None.

## Rules that must always hold
1. Nothing issued after the moment that I ask about changes my answer, not even a correction.
2. I get the newest issue that can answer my question, and I'm told which one it was.
3. An accumulation is never given as an instant's value, and readings never go into a total.
4. A total never mixes issues, places or quantities.
5. A total counts every moment of my period exactly once, and no moment outside it. If no issue's
   intervals can do that, it's unavailable. Nothing is prorated, interpolated or rounded.
6. The order in which values are loaded, or loading one twice, never changes an answer.
7. Adding or removing a good row with a missing value never changes any answer.
8. Adding good rows that were issued after the moment I ask about, with values or without, never
   changes what any command prints or its exit code.
9. An outlook's totals, with their gaps, count every moment of my window exactly once, and no other.
   The closing line of `--sum` isn't one of them.
10. If I give an outlook to `replay` as its queries, with the same files, I get the same text back.
11. Nothing issued after the moment that I ask about changes an outlook, not even which rows it has.
12. Asking for an outlook's sum adds just one line, at the end, and changes nothing above it.
13. Nothing issued after the moment that I ask about changes the sum.
14. What `replay` or `outlook` printed is never loaded as forecasts.

## Other rules
- A correction is an issue of its own. So correcting one six-hour total doesn't change that day's
  total, which still comes whole from the older issue. To correct the day, publish all of its
  intervals again.
- Two different numbers for one valid time in one issue are a conflict. A query that needs the
  number is unavailable, and doesn't fall back to an older issue. Other queries are unaffected.
- Kinds of quantity aren't declared. A value's own valid time decides whether it's a reading or an
  accumulation, so one quantity can have both.
- A difference below zero is reported as it is. Some quantities, such as net radiation, can be
  negative, and the index doesn't know which.
- Where an issue covers a period in several ways, the fewest intervals win, so a published total
  beats a sum of its parts. If two ways have equally few, their times alone decide between them.
- Intervals are chosen by their times alone, so a total is a conflict if one of those chosen is
  disputed, even when a longer way around it exists.
- The reason for an unavailable answer follows rule 1 too. A place that only appears in later issues
  looks the same as a misspelled one.
- A row that can't be read stops the command before any answer, whenever it claims to be issued.
  That's the refusal of a damaged file, and not an answer: the row's date can't be trusted. The
  refusal names the row's line, so that number moves if rows are put in above it.
- A time that's finer than a microsecond, or is a leap second, is refused. Rounding it could move
  an issue across a query's moment.
- A number's digits aren't capped, but its exponent is from -999 to 999.
- A file needn't end with a line break.
- Blank lines, and rows whose cells are all empty, are skipped. Spaces in a cell aren't trimmed.
- An option that's given twice is refused, even with the same value. So is a blank name in `ask`
  or `outlook`.
- Files and options hold times in the years 0 to 9999. A library caller's moment outside those is
  printed with a signed year, as in +014645-06-30T15:06:40Z, and can't be read back.
- An outlook's rows are chosen by times alone. A disputed reading or interval still makes a row, and
  that row is a conflict.
- An outlook's step may have any count of digits, and zeros in front. It has no sign, fraction or
  space, and its unit is in lower case.
- The limit of 100,000 rows is only for a fixed step. Without one, an outlook has as many rows as
  the issues give it.
- An outlook's options are checked before any file is read, and that includes the limit on rows.
- A gap or a conflict among an outlook's rows doesn't decide its sum. Any issue that covers the
  whole window may give it, even one that's older than the rows'.
