# Notes

## Open questions about the spec
None.

## Rules that must always hold
1. Nothing issued after the moment that I ask about changes what I'm told, not even a correction.
   That goes for an answer, the reason that one is unavailable, an outlook, which rows it has, and
   its sum. So adding good rows that were issued later, with values or without, never changes what
   any command prints or its exit code. A place that only appears in later issues looks the same as
   a misspelled one.
2. I get the newest issue that can answer my question, and I'm told which one it was.
3. An accumulation is never given as an instant's value, and readings never go into a total.
4. A total never mixes issues, places or quantities, and counts every moment of my period exactly
   once, and no moment outside it. If no issue's intervals can do that, it's unavailable. Nothing is
   prorated, interpolated or rounded.
5. The order in which values are loaded, loading one twice, and adding or removing a good row with a
   missing value never change any answer.
6. An outlook's totals, with their gaps, count every moment of my window exactly once, and no other.
   Asking for its sum adds just one line, at the end, which isn't one of those totals and changes
   nothing above it.
7. If I give an outlook to `replay` as its queries, with the same files, I get the same text back.
8. What `replay` or `outlook` printed is never loaded as forecasts.

## Other rules
- A difference below zero is reported as it is. Some quantities, such as net radiation, can be
  negative, and the index doesn't know which.
- The refusal of a row that can't be read isn't an answer under rule 1, since the row's date can't
  be trusted. It names the row's line, so that number moves if rows are put in above it.
- A number's digits aren't capped, but its exponent is from -999 to 999.
- Blank lines, and rows whose cells are all empty, are skipped. Spaces in a cell aren't trimmed.
- An option that's given twice is refused, even with the same value. So is a blank name in `ask`
  or `outlook`.
- A library caller's moment outside the years 0 to 9999 is printed with a signed year, as in
  +014645-06-30T15:06:40Z, and can't be read back from a file or an option.
- An outlook's rows are chosen by times alone. A disputed reading or interval still makes a row, and
  that row is a conflict.
- An outlook's step may have any count of digits, and zeros in front. It has no sign, fraction or
  space, and its unit is in lower case.
- An outlook's options are checked before any file is read, and that includes the limit on rows.
