// The rule that ties the dates with --count-canceled to those without it.
part of report

// Adding the switch never makes a date later, and never takes one away.
pub proof fn counting_canceled_is_never_later(
  plain: Report,
  counted: Report,
  choices: Choices,
  given: Milestone,
) {
  require not plain.futures.count_canceled and counted.futures.count_canceled
  require plain.answers(choices) and counted.answers(choices) and plain.milestones.has(given)
  require counted.history == plain.history
    and identical(counted.futures.sample, plain.futures.sample)
  require counted.futures.seed == plain.futures.seed and counted.cut == plain.cut
  claim if given.day is some(day) {
    any other in counted.milestones {
      other.confidence == given.confidence and is_in_time(other, day)
    }
  }

  if given.day is some(day) {
    spec weeks = (day - plain.history.last_day()) / 7
    forecast.canceling_keeps_met(plain.futures, given.confidence, weeks)

    // The other report has a fan too, and so it has a milestone for this level.
    prove counted.forecast is :fan(_)
    prove counted.milestones.map(dated => dated.confidence).has(given.confidence)
    prove every other in counted.milestones {
      if other.confidence == given.confidence { is_in_time(other, day) }
    } by {
      in_time_means_met(counted, other, day, weeks)
    }
  }
}
