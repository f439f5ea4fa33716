// The terms that the claims about a report are written in.
part of report

// Whether a report's days, bands and weeks are those of these moves, and it has a forecast exactly
// when work is open and the moves finished it faster than it arrived.
spec fn Report.is_about(self, checked: [Move], choices: Choices) -> Bool {
  if checked.is_empty() { return false }
  done = @stages.size - 1
  today = choices.as_of?.day_number() else checked[checked.size - 1].day
  @history.first_day == checked[0].day
    and @history.last_day() == today
    and @history.days.size == today - checked[0].day + 1
    and @history.counts_tickets_of(checked, @stages.size)
    and @futures.sample.size == min(choices.weeks, (today - checked[0].day) / 7)
    and (@forecast is :fan(_))
      == (@history.open() > 0 and is_gaining(checked, done, today, @futures.sample.size))
    and every ago, week in @futures.sample {
      is_flow(
        week,
        totals_on(checked, done, today - 7 * ago - 7),
        totals_on(checked, done, today - 7 * ago),
      )
    }
}

// Whether more was finished than arrived in the weeks that end today.
spec fn is_gaining(checked: [Move], done: Int, today: Int, weeks: Int) -> Bool {
  start = totals_on(checked, done, today - 7 * weeks)
  end = totals_on(checked, done, today)
  end.finished - start.finished > end.arrived - start.arrived
}

spec fn Report.follows(self, choices: Choices) -> Bool {
  @futures.seed == choices.seed
    and @cut == choices.cut
    and @deadline?.day == choices.deadline?.day_number()
    and @futures.count_canceled == choices.count_canceled
}

// Any cut leaves a ticket open, and any deadline is under 521 whole weeks away.
spec fn Choices.suit(self, past: History) -> Bool {
  (@cut == 0 or past.open() - @cut >= 1)
    and if @deadline is some(date) { date.day_number() < past.last_day() + 7 * 521 } else { true }
}

// The forecast looks 520 weeks ahead, and not past the year 9999.
spec fn weeks_in_sight(today: Int) -> Int { min(520, (2_932_896 - today) / 7) }

spec fn is_first_met(given: Milestone, futures: Futures, today: Int) -> Bool {
  day = given.day
    else return every week in 0..=weeks_in_sight(today) { not futures.meet(given.confidence, week) }
  weeks = (day - today) / 7
  day == today + 7 * weeks
    and 0 <= weeks <= weeks_in_sight(today)
    and futures.meet(given.confidence, weeks)
    and every earlier in 0..weeks { not futures.meet(given.confidence, earlier) }
}

// Whether this is the first verdict that applies to a deadline.
spec fn is_judged(
  verdict: Verdict,
  day: Int,
  past: History,
  futures: Futures,
  has_forecast: Bool,
) -> Bool {
  days = day - past.last_day()
  match verdict {
    :already_past => days < 0
    :no_forecast => days >= 0 and not has_forecast
    :too_near => 0 <= days < 7 and has_forecast
    :chance(chance) => has_forecast
      and 1 <= chance.weeks <= 520
      and 7 * chance.weeks <= days < 7 * chance.weeks + 7
      and chance.percent == min(futures.percent_finished(chance.weeks), 99)
      and every plan in chance.plans {
        is_least_advice(plan, futures, chance.weeks)
          and counts_started(plan, past, past.open() - futures.open)
      }
  }
}

// Whether the further cuts that would do, of those that leave a ticket open, are the advised one
// and all that are larger.
spec fn is_least_advice(plan: Plan, futures: Futures, weeks: Int) -> Bool {
  if plan.advice is :cut(cut) and not (0 < cut.tickets < futures.open) { return false }
  every more in 0..futures.open {
    futures.less(more).meet(plan.confidence, weeks) == is_enough(more, plan.advice)
  }
}

// Whether the advice says that this many further tickets are enough to cut.
spec fn is_enough(more: Int, advice: Advice) -> Bool {
  match advice {
    :on_time => true
    :cut(cut) => more >= cut.tickets
    :out_of_reach => false
  }
}

// Cuts use up the first stage's tickets first, beginning with those that are already left out.
spec fn counts_started(plan: Plan, past: History, left_out: Int) -> Bool {
  :cut(cut) = plan.advice else return true
  waiting = past.days[past.days.size - 1].bands.first() else return false
  cut.started == max(left_out + cut.tickets - waiting, 0) - max(left_out - waiting, 0)
}

// Whether a forecast has one milestone for each level that was asked for, least confident first.
spec fn Report.answers(self, choices: Choices) -> Bool {
  if @forecast is not :fan(_) { return @milestones.is_empty() }
  are_sorted_from(@milestones.map(given => given.confidence), choices.levels)
}

spec fn are_sorted_from(levels: [Confidence], chosen: [Confidence]) -> Bool {
  (every level in chosen { levels.has(level) })
    and (every level in levels { chosen.has(level) })
    and every i in 1..levels.size { levels[i - 1] < levels[i] }
}

spec fn has_fallen(past: History, weeks: Int) -> Bool {
  last = past.days.size - 1
  0 <= 7 * weeks <= last
    and open_in(past.days[last].bands) < open_in(past.days[last - 7 * weeks].bands)
}

spec fn are_in_order(less: Milestone, more: Milestone) -> Bool {
  if less.confidence <= more.confidence and more.day is some(later) {
    less.day is some(earlier) and earlier <= later
  } else {
    true
  }
}
