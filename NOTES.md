# Notes

## Open questions
- **Should cancellations speed up the forecast?** The spec resamples "completions and new work", so
  they don't: a canceled ticket leaves the chart, but still arrived, and was never finished. That
  promises less. A team that cancels much of its work gets late dates, or none.
- **Over which weeks is "arrived at least as fast as it was finished" judged?** Over the weeks that
  are resampled. Over a whole log, no team could ever have finished more than arrived.

## Rules that must always hold
1. On any day, each live ticket is counted in exactly one band: the stage where the log last put it.
   A canceled ticket is in none.
2. A more confident finish date is never earlier than a less confident one.
3. If work has arrived at least as fast as it was finished, no date is promised.
4. A date given with 85% confidence is one that at least 85% of the simulated futures met.
5. The same log, options and seed always give the same chart.
6. A log that contradicts itself is refused, with the line at fault. No row is silently dropped.
7. My log is never overwritten.
