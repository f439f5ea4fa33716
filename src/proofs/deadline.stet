// The two rules that tie a deadline's chance and advice to the dates that are given.
part of report

spec fn is_in_time(given: Milestone, deadline: Int) -> Bool {
  given.day is some(day) and day <= deadline
}

// A chance is at least a level exactly when that level's date is on or before the deadline.
pub proof fn chance_agrees_with_dates(report: Report, given: Milestone) {
  require report.milestones.has(given)
  claim if report.deadline is some(deadline) and deadline.verdict is :chance(chance) {
    (chance.percent >= given.confidence) == is_in_time(given, deadline.day)
  }

  if report.deadline is some(deadline) and deadline.verdict is :chance(chance) {
    in_time_means_met(report, given, deadline.day, chance.weeks)
  }
}

// An advised cut is enough, and no more than is needed. In another report on the same weeks and
// seed that treats cancellations alike, that level's date is on or before the deadline exactly when
// at least that many more are cut. If it's out of reach, no cut puts it there.
pub proof fn advice_is_enough_and_no_more(
  report: Report,
  plan: Plan,
  rerun: Report,
  given: Milestone,
) {
  require report.plans().has(plan) and rerun.milestones.has(given)
  require given.confidence == plan.confidence and rerun.cut >= report.cut
  require rerun.history == report.history
    and rerun.futures.count_canceled == report.futures.count_canceled
  require identical(rerun.futures.sample, report.futures.sample)
    and rerun.futures.seed == report.futures.seed
  claim if report.deadline is some(deadline) {
    is_in_time(given, deadline.day) == is_enough(rerun.cut - report.cut, plan.advice)
  }

  if report.deadline is some(deadline) and deadline.verdict is :chance(chance) {
    in_time_means_met(rerun, given, deadline.day, chance.weeks)

    // The rerun's futures are the ones that the advice was about.
    prove identical(rerun.futures, report.futures.less(rerun.cut - report.cut))
  }
}

proof fn in_time_means_met(report: Report, given: Milestone, deadline: DayNumber, weeks: Int) {
  require report.milestones.has(given) and 0 <= weeks <= 520
  require 7 * weeks <= deadline - report.history.last_day() < 7 * weeks + 7
  claim is_in_time(given, deadline) == report.futures.meet(given.confidence, weeks)

  if given.day is some(day) and day <= deadline {
    forecast.met_stays_met(
      report.futures,
      given.confidence,
      (day - report.history.last_day()) / 7,
      weeks,
    )
  }
}
