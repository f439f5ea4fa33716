# Notes

## Rules that must always hold
1. On any day, each live ticket is counted in exactly one band: the stage where the log last put it.
   A canceled ticket is in none.
2. Without `--stages`, a ticket that's given no stage is counted in Backlog.
3. No row is lost. A log that contradicts itself, or hides a row inside a cell, is refused with the line
   at fault. With tabs, every line below the header is one row, unless its cells are all blank.
4. My log is never overwritten, however it was given. Nor is any file whose header has each of the four
   columns once, even if its other cells would have it refused, as for not being UTF-8. An `--out` that
   can't be read may be a log, so it's refused too, with 2.
5. An open stage is marked as piling up exactly if there are at least 29 days of history, and either:
   - it grew in at least three of the last four weeks, gained at least three tickets in all, and holds
     more than it did two weeks ago; or
   - it gained at least three tickets in the last two weeks, and at least three in the two before.
6. If work has arrived at least as fast as it was finished, over the weeks that are resampled, no date
   is promised. Canceling never counts as finishing.
7. A date given with 85% confidence is one that at least 85% of the simulated futures met.
8. A more confident finish date is never earlier than a less confident one.
9. The same log, options and seed always give the same chart. A seed draws the same weeks whatever
   `--cut`, `--deadline` and `--count-canceled` say.
10. Whenever a chance is given, it's at least a level exactly when that level's date is on or before
    the deadline.
11. An advised cut is enough, and no more than is needed: added to `--cut`, it puts that level's date
    on or before the deadline, and one ticket fewer doesn't.
12. With `--count-canceled`, each resampled week stands for exactly the change that the chart's open
    work had in that week.
13. Adding `--count-canceled` never makes a date later, and never takes one away.

## Other rules

### The log
- The whole log is checked, even the rows after `--as-of`.
- Columns, events and stages are matched whatever their case, and "cancelled" is accepted. Tickets
  have to match exactly.
- The header alone decides the separator, and blank rows above it are skipped. Columns that are ignored
  may share a name, but the four that are read can't be repeated.
- With tabs, a CR that has no LF after it is refused, even between quotes, since it could hide a row.
  A cell with a space outside its quotes keeps them.
- When a cell is searched for a row, only the log's own separator splits it, and a CR alone counts as
  a line break.
- Times are compared to the microsecond. A log whose rows all have the same time is read from the top.
- A finished ticket can be canceled, which takes it off the chart. A canceled row's stage is ignored.
- Without `--stages`, a stage is spelled as the log first writes it. But Backlog is spelled that way
  if a ticket is given no stage before any stage but Done has been named.
- When a move from Done is judged, a ticket with no stage has entered Backlog, and a canceled row has
  entered no stage.

### The forecast
- Work arrives when a ticket is created, is reopened, or moves back out of the last stage, even if it's
  canceled later. It's finished when a ticket reaches the last stage, so one that's created there does
  both. So does a canceled one that's reopened there, but a finished one that's reopened there does
  neither.
- Weeks are seven days each, counted back from the last day, and a forecast needs eight days of history.
- With `--count-canceled`, the line on the pace has its third figure even if there's no forecast.
- `--cut` and `--deadline` are checked against the last day of history even if there's no forecast,
  and even for the CSV. So with nothing open, only `--cut 0` is allowed.
- The started tickets in a row of advice are only those among the further ones that it advises.

### The chart
- Open stages have seven colors, which then repeat.
- The legend cuts a name that's longer than 18 letters, and the page widens to fit what's left.
- The forecast takes between 20% and 65% of the chart's width. If that gives it a different time
  scale from the history, the caption says so. With `--count-canceled`, that takes a line of its own.
- The fan's width, which decides between a deadline's line and its arrow, runs to the 95% date, or to
  that of a higher level that's asked for. At exactly half of the forecast's width, it's a line.
