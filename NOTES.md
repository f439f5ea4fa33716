# Notes

## Rules that must always hold
1. On any day, each live ticket is counted in exactly one band: the stage where the log last put it.
   A canceled ticket is in none.
2. A more confident finish date is never earlier than a less confident one.
3. If work has arrived at least as fast as it was finished, over the weeks that are resampled, no
   date is promised. That holds with `--count-canceled` too, since canceling isn't finishing.
4. A date given with 85% confidence is one that at least 85% of the simulated futures met.
5. The same log, options and seed always give the same chart.
6. A log that contradicts itself is refused, with the line at fault. No row is silently dropped.
7. My log is never overwritten. Nor is any file that has a log's header, however the log was given.
8. In a log that's accepted, no row is hidden inside a cell. With tabs, every line below the header is
   read as one row, unless its cells are all blank.
9. Without `--stages`, a ticket that's given no stage is counted in Backlog.
10. An advised cut is enough, and no more than is needed: added to `--cut`, it puts that level's date
    on or before the deadline, and one ticket fewer doesn't.
11. Whenever a chance is given, it's at least a level exactly when that level's date is on or before
    the deadline.
12. None of `--cut`, `--deadline` and `--count-canceled` changes which weeks a seed draws, and
    `--cut 0` changes nothing.
13. With `--count-canceled`, each resampled week stands for exactly the change that the chart's open
    work had in that week.
14. Adding `--count-canceled` never makes a date later, and never takes one away.
15. An open stage that grew in three of the last four weeks, gained three tickets in all and holds more
    than it did two weeks ago is marked as piling up. Other rules may only mark more.

## Other rules
- Work arrives when a ticket is created, is reopened, or moves back out of the last stage. It's
  finished when a ticket reaches the last stage, so one that's created there does both. So does a
  canceled one that's reopened there, but a finished one that's reopened there does neither.
- A canceled ticket leaves the chart, but it still arrived. Cancellations only speed up the forecast
  with `--count-canceled`.
- With `--count-canceled`, the line on the pace has its third figure even if there's no forecast.
- Weeks are seven days each, counted back from the last day. The log's first day is the opening
  backlog and is never resampled, so a forecast needs eight days of history.
- Dates from fewer than five weeks come with a caution.
- The forecast looks 520 weeks ahead, and not past the year 9999. A level that isn't reached by then
  says "no date in sight".
- If nothing is open, there's no forecast.
- A time with an offset counts on its day in UTC. One without is taken as written, and a date alone
  is the start of that day.
- Rows are sorted by time, to the microsecond, and ties keep the log's order. A log that runs wholly
  from newest to oldest is read from the bottom, unless all its rows have the same time.
- The whole log is checked, even the rows after `--as-of`.
- Columns, events and stages are matched whatever their case, and "cancelled" is accepted. Tickets
  have to match exactly. Cells may be separated by commas, semicolons, tabs or bars, and
  the header decides which.
- Blank rows are skipped, even above the header. Any other row needs as many cells as the header.
  Columns that are ignored may share a name, but the four that are read can't be repeated.
- For `--out`, a header counts if it has each of the four columns once, even if its other cells would
  have the log refused, as for not being UTF-8. A file that can't be read is refused too, with 2, since
  it may be a log.
- With tabs, a CR that has no LF after it is refused, even between quotes, since it could hide a row.
  A cell with a space outside its quotes keeps them.
- When a cell is searched for a row, only the log's own separator splits it, and a CR alone counts as
  a line break.
- A finished ticket can be canceled, which takes it off the chart. A canceled row's stage is ignored.
- Without `--stages`, a stage is spelled as the log first writes it. But Backlog is spelled that way
  if a ticket is given no stage before any stage but Done has been named.
- When a move from Done is judged, a ticket with no stage has entered Backlog, and a canceled row has
  entered no stage.
- Open stages have seven colors, which then repeat. The finished band's color is its own.
- The legend cuts a name that's longer than 18 letters, and the page widens to fit what's left.
- The forecast takes between 20% and 65% of the chart's width. If that gives it a different time
  scale from the history, the caption says so. With `--count-canceled`, that takes a line of its own.
- `--cut` and `--deadline` are checked against the last day of history even if there's no forecast,
  and even for the CSV. So with nothing open, only `--cut 0` is allowed.
- The started tickets in a row of advice are only those among the further ones that it advises.
- The fan's width, which decides between a deadline's line and its arrow, runs to the 95% date, or to
  that of a higher level that's asked for. At exactly half of the forecast's width, it's a line.
