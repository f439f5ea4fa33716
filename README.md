# Work flow and finish dates

`flowcast` is a command for a team lead who wants to know where work is stuck, and when it will be
finished. It reads an exported log of the team's tickets, and draws a cumulative flow chart, which shows
how many tickets were in each stage on each day. It marks the stages where work keeps piling up, and adds
a fan of likely finish dates, drawn from the team's own past weeks.

![The chart for the example log](example/chart.svg)

## Running it

Build the program, and then save the chart above, which is that of the example log:

    stet build -o flowcast
    ./flowcast example/tickets.csv --out chart.svg

To get the same findings in words, ask for the summary:

    ./flowcast example/tickets.csv --format text

It prints this:

    40 tickets open on 2026-12-18.

    Backlog   0
    Doing     4
    Review   31  piling up: +26 in 4 weeks
    Testing   5
    Done     96

    In the last 12 weeks, 32 arrived and 70 were finished.

    50%  by 2027-03-19  in 13 weeks
    70%  by 2027-04-02  in 15 weeks
    85%  by 2027-04-30  in 19 weeks
    95%  by 2027-05-28  in 23 weeks

The program plays out 10,000 futures, each made of the team's recent weeks, drawn at random. Here, at
least 85% of them had no work left by 30 April 2027. Before you promise such a date, read
[what the forecast can't know](#what-the-forecast-cant-know).

## The log

The log is a CSV file with a row for each time that a ticket was created, moved, reopened or canceled.
It needs these four columns, in any order, and other columns are ignored.

    date,ticket,event,stage
    2026-03-02,SHOP-1,created,Backlog
    2026-03-02,SHOP-2,created,Backlog
    2026-03-03 14:30,SHOP-1,moved,Doing
    2026-03-05,SHOP-1,moved,Done
    2026-03-06,SHOP-1,reopened,Doing
    2026-03-09,SHOP-2,canceled,

A ticket's first event has to be `created`. Only a finished or canceled ticket can be `reopened`. If
either of those names no stage, the ticket goes in the first one.

A date may have a time after it, which is taken as written unless it has an offset. **A time with an
offset counts on its day in UTC,** so `2026-03-02 16:30-08:00` counts on 3 March.

Cells may be separated by commas, semicolons, tabs or bars. [More about logs](#more-about-logs) has the
rules on stages, the order of rows, stray dates and quotes.

## Options

| Option | What it does |
|-|-|
| `-o`, `--out PATH` | Saves the output, instead of printing it. It won't replace a ticket log (see below). |
| `-f`, `--format NAME` | Chooses `svg` for the chart (the default), `text` for a summary, or `csv` for each day's bands. |
| `--stages NAMES` | Lists the stages in order, such as `Backlog,Doing,Live`. The last one means finished. By default they're in the order that the log first uses them, with `Done` last (see [Stages](#stages)). |
| `--as-of DATE` | Sets the last day of history. By default it's the day of the log's latest row. |
| `--weeks N` | Says how many recent weeks to resample, which means to draw from. The default is 12. |
| `--seed N` | Decides which weeks are drawn. The default is 1. |
| `-c`, `--confidence PERCENT` | Names a level to give a date for, from 1 to 99, and can be repeated. The default levels are 50, 70, 85 and 95. |
| `--cut N` | Leaves N of the open tickets out of the forecast. The default is 0, and at least one has to be left. |
| `--deadline DATE` | Gives the chance of finishing by this day, and what to cut. It can be up to 520 whole weeks away. |
| `--count-canceled` | Has the forecast also take away the open tickets that were canceled (see [Counting canceled tickets](#counting-canceled-tickets)). |

Options can be combined. This gives two dates as they looked on 20 November, from the eight weeks before:

    ./flowcast example/tickets.csv --format text --as-of 2026-11-20 --weeks 8 --seed 7 -c 60 -c 90

The program exits with 1 for a bad log, 2 for a bad option or a file that can't be read, and 3 if the
output can't be written. A forecast with no date isn't an error.

`--out` is refused, with 2, if it's an existing file that has [a log's header](#the-log), whatever follows
that header. **A log in another form, such as a compressed one, isn't recognized,** so
`zcat log.csv.gz | flowcast /dev/stdin --out log.csv.gz` does replace it.

## Reading the chart

- **Bands** count the tickets in each stage at the end of each day. Canceled tickets are left out.
- **Red hatching** marks an open stage that grew in at least three of the last four weeks, gained at
  least three tickets in all, and holds more than it did two weeks ago. It also marks one that gained
  at least three in the last two weeks, and at least three in the two before. Either needs 29 days of
  history. **A pile that grows in cycles of more than two weeks can be missed.**
- **The fan** comes from 10,000 futures. Each starts with the open tickets, less any cut, and replays
  past weeks drawn at random, adding that week's new work and taking away its completions, until none
  is open. With `--count-canceled`, it takes away the week's cancellations too. With `--cut`, the
  dashed finish line is that much below today's total.
- **A flag** such as "85% by 30 Apr" is the end of the first week by which 85% of them had finished.
  If work arrived at least as fast as it was finished in the resampled weeks, there are no flags.
- **A purple line** marks a deadline that has a chance, and the flags below its label are on time. If
  reaching it would leave the fan under half of the forecast's width, an arrow points to it instead.

## What the forecast can't know

- **Every figure takes the resampled weeks as the whole truth, so high levels are met less often than
  they say.** No future has a week worse than the worst of those, and their average pace may itself have
  been luck. That goes for the dates, and for a deadline's chance and cuts alike. Dates from fewer than
  five weeks come with a caution.
- **Quiet weeks after the log's last row are left out, so give today as `--as-of`.** Otherwise a team
  that has stalled keeps the forecast that it had on its last busy day.
- **Only the log's first day is the opening backlog,** which is never resampled. So an import that takes
  two days counts partly as new work, which can delay the dates or leave you with none.
- **Weeks are drawn one by one, so a release cycle is ignored.** A team that finishes its work every
  fourth week can be given a date that's before its next release.

## Planning for a deadline

Say that the example's team is handed 1 March 2027.

    ./flowcast example/tickets.csv --format text --deadline 2027-03-01

The summary then ends with the chance of making it, and the fewest tickets to drop today for each level:

    Deadline 2027-03-01: 29% chance in 10 whole weeks.

    50%  cut 8 (8 started)
    70%  cut 15 (15 started)
    85%  cut 21 (21 started)
    95%  cut 28 (28 started)

    Started means any open stage but Backlog.

Cuts use up the first stage first, and any that must come from later stages count as started. This
team's Backlog is empty, so they all do. To try the plan for 85%, add `--cut 21`. The dates move, 85%
becomes "by 2027-02-26", and the advice counts further tickets:

    50%  on time
    70%  on time
    85%  on time
    95%  cut 7 more (7 started)

    Started means any open stage but Backlog.

- The last line names the first stage whenever some advice counts started tickets. **If that isn't
  where your new work waits, give `--stages`.**
- Only whole weeks from the last day of history count. The chance is the share of the futures that
  finish within them, rounded down, and never above 99%.
- A level is "out of reach" if leaving just one ticket open isn't enough.
- In place of a chance, a deadline is "already past" if it's before the last day, or else has "no
  forecast" if there's none, or else is "too near to judge" if it's under a week away.
- A cut changes the fan and the dates, but not the counts, the bands or the weeks that are drawn. It
  never brings back a forecast for a team that isn't gaining. Neither option changes the CSV.

## Counting canceled tickets

By default, only finishing brings a future nearer its end, so a team that weeds its backlog every week
gets dates that are too late. With `--count-canceled`, a future that replays a week also takes away the
open tickets that were canceled in it.

    ./flowcast example/tickets.csv --format text --count-canceled

The example's 85% date moves from 2027-04-30 to 2027-04-16, and the pace has a third figure:

    In the last 12 weeks, 32 arrived, 70 were finished and 3 were canceled.

- A cancellation counts in the week that it happens, if the ticket was then in an open stage. One that's
  reopened and canceled again counts each time. Canceling a finished ticket doesn't count.
- The fan, the dates, and a deadline's chance and advice all follow. The other counts, the bands, the
  pile-ups, the CSV and the weeks that are drawn stay the same.
- Canceling still isn't finishing. If work arrived at least as fast as it was finished, no date is
  promised, even if cancellations made the open work fall.

**A one-time purge in the resampled weeks is replayed again and again, which makes the dates too
early.** Canceling an advised cut is such a purge. Leave the switch off after one, or choose `--weeks` so
that the purge is left out. If one resampled week has at least five of the counted cancellations, and
more than half of them, the summary and the chart say so:

    100 were canceled in one week, so these dates may be too early.

Dates from fewer than five weeks get the caution on little history instead. A purge that's spread over
several weeks may get no caution.

## More about logs

### Stages

Without `--stages`, only Done means finished. **Any other name is an open stage,** even a misspelling
or Won't Do, so dropped work must be logged as `canceled`. If the first ticket to enter a stage is
`moved` there from Done, as to Released, the log is refused until you give `--stages`. A ticket may
still be `reopened` into a new stage.

Without `--stages`, if any ticket is created or reopened with no stage, the first stage is Backlog.
It's moved to the front if the log names it, and added if not, even beside a To Do.

### The order of rows

Export the log oldest first. Rows are sorted by time, and those with the same time keep their order.
So a log is refused if one ticket has both two rows with the same time and a row above an older one
of its own. A log that runs wholly from newest to oldest is exempt, and is read from the bottom.

**Sorting a log of dates in a spreadsheet can swap a day's moves,** and that can't always be detected.
Also, **a date alone is the start of its day, and comes before that day's times,** wherever its row is.

### Stray dates

Stray dates are believed, and one can cost you the forecast. A late one, such as 2062 for 2026, becomes
the chart's last day, but `--as-of` leaves it out. An early one makes a bulk import after it count as
new work, but `--weeks` can leave that import out of the weeks that are resampled.

### Stray quotes

With commas, semicolons or bars, one title such as `"Big screen` and a later one such as `monitor 27"`
would make one cell of all the rows between them. So a log is refused if any cell, even in the header,
holds a line break and a row. It holds a row if, split at each separator and line break, it has one
piece that's a date and another that's an event. Other cells of several lines are accepted.

**A description that really quotes a row is refused too,** if it has several lines. Reword it, or leave
that column out of the export.

### Logs with tabs

With tabs, each line is one row and each tab ends a cell, so **a cell can't hold a tab or a line
break.** Quotes are plain text, except that a cell that begins with one quote and ends with another
loses those two, and each doubled quote inside it becomes one. Other separators follow CSV's rules.

## What's proved, and what's tested

The proofs hold for every run that ends without crashing. They cover working out the figures. Much of
reading the input, and nearly all of the printing, is only tested, as listed at the end.

These rules about the log are proved:
- **No row is dropped.** Every row that isn't blank is read, put in order of time, and moves its own
  ticket to its own stage on its own day. With tabs, each line is a row, and is split as
  [Logs with tabs](#logs-with-tabs) says. With other separators, all the lines between a pair of quotes
  count as one cell, and [refusing a cell that hides a row](#stray-quotes) is only tested.
- **A row is only read if it has as many cells as the header.**
- **A log that contradicts itself is refused,** and the earliest row at fault is blamed. That's a row
  that can't follow its ticket's previous one, or that has no usable stage.
- **On every day, each live ticket is in exactly one band,** that of its latest row. A canceled one is
  in none.
- **Without `--stages`, a ticket that's given no stage is counted in Backlog.**
- **A stage counts as piling up exactly when [the rule for red hatching](#reading-the-chart) says so,**
  and no open stage is given the finished band's color.

These rules about the forecast are proved:
- **There's a fan exactly when work is open, and more was finished than arrived in the resampled
  weeks.** The open work has then really fallen over those weeks. Without a fan there are no dates.
- **Each future starts from the open work, less any cut, and replays weeks of the log.** No cut,
  deadline or `--count-canceled` changes which weeks a seed draws. The fan's figures are those futures'
  percentiles.
- **A date at 85% is the end of the first week by which at least 85% of the futures had finished,**
  and likewise at every level that's asked for. "No date in sight" means that there's no such week in
  the next 520, up to the year 9999. The summary's table has these same levels and dates.
- **A more confident date is never earlier** than a less confident one, and is never given without it.
- **With `--count-canceled`, a resampled week changes a future by exactly what it changed the chart's
  open work,** until that future has finished. Only cancellations of open tickets count.
- **Adding `--count-canceled` never makes a date later, and never takes one away,** if the log and the
  other options stay the same.
- **The same log, options and seed give the same output.** The code that makes it can't reach the
  clock, the environment or any file.

These rules about deadlines and cuts are proved:
- **A deadline is judged as [Planning for a deadline](#planning-for-a-deadline) says,** by the same
  futures as the dates. Its chance is at least a level exactly when that level's date is on or before
  the deadline.
- **An advised cut is enough, and no more than is needed.** Add it to `--cut` and change nothing else,
  and that level's date is on or before the deadline. With one ticket fewer it isn't, and "out of reach"
  means that no cut would do. Whenever there's a chance, every level gets advice.
- **A cut's tickets count as started once the first stage is used up.** Without `--stages`, that may not
  be the stage where your new work waits (see [Stages](#stages)).
- **A cut that leaves nothing open, or a deadline over 520 whole weeks away, is refused.**

Every run checks that `--out` isn't the log, by any name or link, and doesn't have a log's header.
It's proved that no file is written without both checks, but recognizing a header is only tested.
Another program could still swap the files between the checks and the save.

The rest is only tested:
- **Reading the input is only tested.** That covers passing on the options, choosing the separator,
  reading each row's date, ticket, event and stage, ordering rows with the same time, and working out the
  list of stages.
- **So are the other refusals,** which are those of a row that can't be read, a cell that hides a row, a
  ticket whose order is in doubt, and a stage after Done.
- **Only tests show that a good log is accepted at all,** and that each error has the right message, line
  number and exit code.
- **Only tests show that the draws are fair,** by comparing them with exact probabilities.
- **Printing is only tested,** apart from the levels and dates in the summary's table. That covers the
  CSV, all of the chart, including the dates on its flags, and the summary's counts, pace, cautions,
  chance and advice.

On made-up teams with up to twelve stages, the CSV and the summary are compared with a separate count,
and the bands, hatching, legend, fan, flags, deadline and axes are read back from the SVG and compared
with the numbers. Labels are checked for overlaps by Helvetica's rough widths. The built program is also
tried on half a million events, on 9,990 years, on 200,000 cancellations, and on the furthest deadline
for 300,000 tickets.
