// The terms that the claims about a report are written in.
part of report

// Whether a report's days, bands and weeks are those of these moves, and it has a forecast exactly
// when work is open and the moves finished it faster than it arrived.
spec fn Report.is_about(self, checked: [Move], choices: Choices) -> Bool {
  if checked.is_empty() { return false }
  done = @stages.size - 1
  today = choices.as_of?.day_number() else checked[checked.size - 1].day
  @history.first_day == checked[0].day
    and @history.last_day() == today
    and @history.days.size == today - checked[0].day + 1
    and @history.counts_tickets_of(checked, @stages.size)
    and @futures.sample.size == min(choices.weeks, (today - checked[0].day) / 7)
    and (@forecast is :fan(_))
      == (@history.open() > 0 and is_gaining(checked, done, today, @futures.sample.size))
    and every ago, week in @futures.sample {
      is_flow(
        week,
        totals_on(checked, done, today - 7 * ago - 7),
        totals_on(checked, done, today - 7 * ago),
      )
    }
}

// Whether more was finished than arrived in the weeks that end today.
spec fn is_gaining(checked: [Move], done: Int, today: Int, weeks: Int) -> Bool {
  start = totals_on(checked, done, today - 7 * weeks)
  end = totals_on(checked, done, today)
  end.finished - start.finished > end.arrived - start.arrived
}

spec fn Report.follows(self, choices: Choices) -> Bool {
  @futures.seed == choices.seed
    and @cut == choices.cut
    and @deadline?.day == choices.deadline?.day_number()
    and @futures.count_canceled == choices.count_canceled
}

// Any cut leaves a ticket open, and any deadline is under 521 whole weeks away.
spec fn Choices.suit(self, past: History) -> Bool {
  (@cut == 0 or past.open() - @cut >= 1)
    and if @deadline is some(date) { date.day_number() < past.last_day() + 7 * 521 } else { true }
}

// The forecast looks 520 weeks ahead, and not past the year 9999.
spec fn weeks_in_sight(today: Int) -> Int { min(520, (2_932_896 - today) / 7) }

spec fn is_first_met(given: Milestone, futures: Futures, today: Int) -> Bool {
  day = given.day
    else return every week in 0..=weeks_in_sight(today) { not futures.meet(given.confidence, week) }
  weeks = (day - today) / 7
  day == today + 7 * weeks
    and 0 <= weeks <= weeks_in_sight(today)
    and futures.meet(given.confidence, weeks)
    and every earlier in 0..weeks { not futures.meet(given.confidence, earlier) }
}

// Whether a forecast has one milestone for each level that was asked for, least confident first.
spec fn Report.answers(self, choices: Choices) -> Bool {
  if @forecast is not :fan(_) { return @milestones.is_empty() }
  are_sorted_from(@milestones.map(given => given.confidence), choices.levels)
}

spec fn are_sorted_from(levels: [Confidence], chosen: [Confidence]) -> Bool {
  (every level in chosen { levels.has(level) })
    and (every level in levels { chosen.has(level) })
    and every i in 1..levels.size { levels[i - 1] < levels[i] }
}

spec fn has_fallen(past: History, weeks: Int) -> Bool {
  last = past.days.size - 1
  0 <= 7 * weeks <= last
    and open_in(past.days[last].bands) < open_in(past.days[last - 7 * weeks].bands)
}

spec fn are_in_order(less: Milestone, more: Milestone) -> Bool {
  if less.confidence <= more.confidence and more.day is some(later) {
    less.day is some(earlier) and earlier <= later
  } else {
    true
  }
}
