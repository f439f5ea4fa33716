# Work flow and finish dates

`flowcast` rebuilds a team's cumulative flow chart from its ticket log, marks the stages where work
keeps piling up, and adds a fan of likely finish dates, drawn from the team's own past weeks.

![The chart for the example log](example/chart.svg)

## Running it

    stet build -o flowcast
    ./flowcast example/tickets.csv --out chart.svg
    ./flowcast example/tickets.csv --format text
    ./flowcast example/tickets.csv --format text --as-of 2026-11-20 --weeks 8 --seed 7 -c 60 -c 90

| Option | What it does |
|-|-|
| `-o`, `--out PATH` | Saves the output, instead of printing it. |
| `-f`, `--format NAME` | `svg` for the chart (the default), `text` for a summary, or `csv` for each day's bands. |
| `--stages NAMES` | The stages in order, such as `Backlog,Doing,Live`. The last one means finished. By default they're in the order that the log first uses them, with `Done` last. |
| `--as-of DATE` | The last day of history. By default it's the day of the log's latest row. |
| `--weeks N` | How many recent weeks to resample (12). |
| `--seed N` | Decides which weeks are drawn (1). |
| `-c`, `--confidence PERCENT` | A level to give a date for, from 1 to 99. It can be repeated (50, 70, 85 and 95). |

It exits with 1 for a bad log, 2 for a bad option or a file that can't be read, and 3 if the output
can't be written. A forecast with no date isn't an error.

## The log

It's a CSV file with these four columns, in any order. Other columns are ignored.

    date,ticket,event,stage
    2026-03-02,SHOP-1,created,Backlog
    2026-03-02,SHOP-2,created,Backlog
    2026-03-03 14:30,SHOP-1,moved,Doing
    2026-03-05,SHOP-1,moved,Done
    2026-03-06,SHOP-1,reopened,Doing
    2026-03-09,SHOP-2,canceled,

A ticket's first event has to be `created`. Only a finished or canceled ticket can be `reopened`. If
either of those names no stage, the ticket goes in the first one.

## Reading the chart

- **Bands** count the tickets in each stage at the end of each day. Canceled tickets are left out.
- **Red hatching** marks a stage that grew in at least three of the last four weeks, gained at least
  three tickets in all, and holds more than it did two weeks ago.
- **The fan** comes from 10,000 futures. Each starts with the open tickets, and replays past weeks
  drawn at random, adding that week's new work and taking away its completions, until none is open.
- **A flag** such as "85% by 30 Apr" is the end of the first week by which 85% of them had finished.
  If work arrived at least as fast as it was finished in the resampled weeks, there are no flags.

## What's proved, and what's tested

Proved, for every input:
- On every day, each live ticket is counted in exactly one band, that of its latest move, and a
  canceled one is in none. Turning the log's rows into moves is only tested, and that the moves are
  in order of date is checked on every run.
- A more confident date is never earlier than a less confident one, and is never given without it.
- There's a fan exactly when some work is open and the resampled weeks finished more than arrived.
  If they didn't, there are no dates. Counting the open work and each week's flow is only tested.
- Each week's figure for a level of confidence is that percentile of the futures, and the level's
  finish week is the first in which its figure is zero. Playing out the futures, and turning that
  week into a date, are only tested.

Only tested: that the dates are met as often as they say (against exact probabilities), that a seed
repeats its chart, refusing a bad log, marking pile-ups, never overwriting the log, and all that's
drawn or printed. The built program is also tried on half a million events, and on 9,990 years.
