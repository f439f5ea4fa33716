# Reviews

## 2027-01-07, at 98c3b6d: no bug found

### What I tried
- **600 made-up teams,** against a separate replay and exact probabilities, with every option, each
  separator, offsets, and reversed and shuffled rows. The bands, pace, dates and chances all agreed. In
  65 of them I took the advised cut, which was enough, and one ticket fewer, which wasn't.
- **Their charts,** measured in Chromium in Liberation Sans and DejaVu Sans. No text overlapped other
  text or left the page.
- **Odd input:** each option's limits, the years 0 and 9999, bare CRs, control characters and markup in
  names, titles that look like rows, a log given twice or cut short, and the CSV piped back in. `--out`
  was refused as the log by another path, and through `/dev/stdin`, `/dev/stdout` and `/dev/fd/3`.
- **Size:** 2 million rows took 3 s and 518 MB. Forty stages over 2,000 years took 6 s.

### For the owner to decide
README.md or NOTES.md allows each of these, and some are settled already, so none counts as a bug. But
each can hurt a user, and each exits with 0. The worst come first.

1. **Stray quotes still swallow rows, unless the separator is a tab.** This log gives "0 tickets open"
   and "Nothing is open", though b and c are. It does the same with bars. That's CSV's rule, but should
   a cell that holds what looks like a whole row get a warning?

       date,ticket,event,stage,title
       2026-01-01,a,created,Backlog,"Big screen
       2026-01-01,b,created,Backlog,Cable
       2026-01-02,c,created,Backlog,monitor 27"
       2026-01-03,a,moved,Done,

2. **The advice can call untouched tickets "started".** Without `--stages`, a team with 40 tickets in
   Backlog is told `cut 21 (20 started)` if the log's first row creates one more in Review. A team with
   40 in To Do goes from `cut 20` to `cut 20 (20 started)` once one ticket is created with no stage, even
   after `--as-of`. Should the advice name the stage that it takes as not started?
3. **A purge makes the dates far too early with `--count-canceled`.** A team with 100 open, that adds 4
   a week and finishes 5, needs 100 weeks. If it once canceled 100 in the last 12 weeks, it's told 85% in
   22 weeks. README.md warns of this, but the chart and the summary don't.
4. **A team that gains only by canceling gets no date** (NOTES.md's open question). With 28 open, and 4
   added, 3 finished and 2 canceled a week, it ends in 28 weeks. The switch promises nothing.
5. **A finished ticket can be left open by the order of one day's rows.** `2026-01-02 09:00,a,moved,Doing`
   above `2026-01-02,a,moved,Done` leaves a in Doing. So does a log of dates that's sorted newest first
   with that day's two moves still oldest first. Both are accepted if another ticket was in Doing before.
6. **Finished work can be counted as open under another name.** If the first ticket in Released came
   from Backlog, later moves from Done to Released are accepted and reopen their tickets. A file cut short
   at `a,moved,Don` gains an open stage, and so does `Done` with a zero-width space after it.
7. **One stray date changes the forecast.** A team that would finish in 20 weeks gets "50% by 2071-10-09"
   from one move to Done dated 2062. With eight weeks of history, one row a year early costs it all dates.

### Too small to count
- With 11 or more stages, a date at the axis's right end can touch a swatch in the legend, by 2 to 5 px.
- In DejaVu Sans, which the chart doesn't ask for, the axis's "1,000,000" starts 5 px off the page.
- Turkish `Yapılıyor` and `YAPILIYOR` are two stages, though case is otherwise ignored.
