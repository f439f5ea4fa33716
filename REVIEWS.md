# Reviews

## 2027-01-07, at 98c3b6d: no bug found

### What I tried
- **600 made-up teams,** against a separate replay and exact probabilities, with every option, each
  separator, offsets, and reversed and shuffled rows. The bands, pace, dates and chances all agreed. In
  65 of them I took the advised cut, which was enough, and one ticket fewer, which wasn't.
- **Their charts,** measured in Chromium in Liberation Sans and DejaVu Sans. No text overlapped other
  text or left the page.
- **Odd input:** each option's limits, the years 0 and 9999, bare CRs, control characters and markup in
  names, titles that look like rows, a log given twice or cut short, and the CSV piped back in. `--out`
  was refused as the log by another path, and through `/dev/stdin`, `/dev/stdout` and `/dev/fd/3`.
- **Size:** 2 million rows took 3 s and 518 MB. Forty stages over 2,000 years took 6 s.

### For the owner to decide
README.md or NOTES.md allows each of these, and some are settled already, so none counts as a bug. But
each can hurt a user, and each exits with 0. The worst come first.

1. **Stray quotes still swallow rows, unless the separator is a tab.** This log gives "0 tickets open"
   and "Nothing is open", though b and c are. It does the same with bars. That's CSV's rule, but should
   a cell that holds what looks like a whole row get a warning?

       date,ticket,event,stage,title
       2026-01-01,a,created,Backlog,"Big screen
       2026-01-01,b,created,Backlog,Cable
       2026-01-02,c,created,Backlog,monitor 27"
       2026-01-03,a,moved,Done,

2. **The advice can call untouched tickets "started".** Without `--stages`, a team with 40 tickets in
   Backlog is told `cut 21 (20 started)` if the log's first row creates one more in Review. A team with
   40 in To Do goes from `cut 20` to `cut 20 (20 started)` once one ticket is created with no stage, even
   after `--as-of`. Should the advice name the stage that it takes as not started?
3. **A purge makes the dates far too early with `--count-canceled`.** A team with 100 open, that adds 4
   a week and finishes 5, needs 100 weeks. If it once canceled 100 in the last 12 weeks, it's told 85% in
   22 weeks. README.md warns of this, but the chart and the summary don't.
4. **A team that gains only by canceling gets no date** (NOTES.md's open question). With 28 open, and 4
   added, 3 finished and 2 canceled a week, it ends in 28 weeks. The switch promises nothing.
5. **A finished ticket can be left open by the order of one day's rows.** `2026-01-02 09:00,a,moved,Doing`
   above `2026-01-02,a,moved,Done` leaves a in Doing. So does a log of dates that's sorted newest first
   with that day's two moves still oldest first. Both are accepted if another ticket was in Doing before.
6. **Finished work can be counted as open under another name.** If the first ticket in Released came
   from Backlog, later moves from Done to Released are accepted and reopen their tickets. A file cut short
   at `a,moved,Don` gains an open stage, and so does `Done` with a zero-width space after it.
7. **One stray date changes the forecast.** A team that would finish in 20 weeks gets "50% by 2071-10-09"
   from one move to Done dated 2062. With eight weeks of history, one row a year early costs it all dates.

### Too small to count
- With 11 or more stages, a date at the axis's right end can touch a swatch in the legend, by 2 to 5 px.
- In DejaVu Sans, which the chart doesn't ask for, the axis's "1,000,000" starts 5 px off the page.
- Turkish `Yapılıyor` and `YAPILIYOR` are two stages, though case is otherwise ignored.

## 2027-01-07, at 8c1bf2d: no bug found
This second review looked where the first didn't: at refusals, saving, and teams that don't work evenly.

### What I tried
- **40,000 small, hostile logs,** against a separate reading of README.md and NOTES.md. They mixed ties,
  rows out of order, contradictions, missing stages, cells of several lines, blank rows and byte-order
  marks. All 22,293 that were accepted had the right bands. The other 17,707 were rightly refused, and
  wherever a line was at fault, it was the one blamed.
- **Other programs' exports:** 27 ways to write a time, quoted and padded headers with each separator,
  UTF-16, and junk after the last row. Also repeated, abbreviated and malformed options.
- **Saving:** a write that fails partway, 30 saves at once, full and closed output, `--out` by way of `..`
  and dangling links, and a log that's replaced while it's read. No output was left half written.
- **Odd shapes:** 500,000 moves of one ticket, 900,000 rows grouped by ticket, 5,000 columns, a 60 MB cell
  and all 99 levels each took under a second. 3,000 stages over five years took 8 s.
- **Teams** that work in sprints, release monthly, stall, or take the advised cut, and six charts by eye.

### For the owner to decide
The documents allow each of these, or the program can't tell, so none counts as a bug. But each can hurt
a user, and each exits with 0. The worst come first, and they're numbered on from the first review's.

8. **A pile that grows every second week is never marked.** A team moves 12 tickets to Review every other
   Friday, and 2 of them on to Done. Review goes from 0 to 120 in 24 weeks, and isn't marked on any of
   those days. That follows README.md's "three of the last four weeks", but SPEC.md asks for stages where
   work keeps piling up, and two-week sprints are common. This is the nearest to a bug.
9. **A team that has stalled keeps its good forecast.** It finished 5 a week until 2026-03-27, has 20 open,
   and then logs nothing for four weeks. A fresh export still gives `--deadline 2026-05-01` a 99% chance.
   With `--as-of 2026-04-24` it's 0%. The output does name the log's last day, but README.md doesn't say
   to give today as `--as-of`, and nothing warns that the quiet weeks are left out.
10. **Taking the advice is itself a purge.** With `--deadline 2027-03-01 --count-canceled`, the example is
    told to cut 13 for 70%, and `--cut 13` gives 72%. Cancel 13 on the last day and run it again without
    `--cut`, and it says 90%, with the 85% level "on time". This is gap 3, reached by doing as it says.
11. **A log that comes through a pipe can be overwritten.** `cat log.csv | flowcast /dev/stdin --out log.csv`
    replaces the log with the chart, and so does `flowcast <(grep -v X log.csv) --out log.csv`. The program
    can't see what fed the pipe, but rule 7 says "never". Should `--out` refuse a file with a log's header?
12. **A release cycle is ignored, since weeks are drawn one by one.** A team that finishes 20 every fourth
    week has just released, and has 20 left. It's given 56% for three weeks from now, before its next
    release. Its 95% date is in 11 weeks, though it needs four.
13. **A ticket that's finished and then canceled still counts as pace.** A team with 76 open adds 4 a week
    and moves 6 to Done, of which it then cancels 3 as duplicates. It's told that 72 were finished in 12
    weeks, beside a Done band of 36, and gets dates without `--count-canceled`. Its open work does fall.
14. **An opening import that takes two days can cost the dates.** A team creates 50 tickets on each of its
    first two days, and then finishes 5 a week. Eight weeks in, it's told that no date is promised, though
    it has dates on the day before and the day after.

README.md already warns that high levels are met less often than they say, so I measured it. Of 2,000
teams that add 4 a week and finish 6, at random, those that got a date met the 85% one 76% of the time,
and the 95% one 86%.

### Too small to count
- `--as-of 2026-01-02` leaves out a row at `2026-01-02 16:30-08:00`. Only NOTES.md says that days are UTC.
- `--stages` can't name a stage that has a comma, so a log with one and no Done can't be charted.
- `2026-01-02 23:30:00 -0500` is refused for the space before its offset, and `2026-01-02 9:30` for its hour.
- "Waiting for review (backend)" and "Waiting for review (frontend)" get the same name in the legend.
- After five years and 5,500 finished tickets, 32 open ones and their whole fan are under 3 px tall.
