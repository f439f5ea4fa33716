// Finds the stages where work keeps piling up.
import ./history { History }

pub const weeks_watched = 4

// Smaller rises than this happen by chance on any board.
const least_gain = 3

// A stage's size some weeks before the last day.
spec fn held(history: History, stage: Int, weeks_ago: Int) -> Int {
  day = history.days.get(history.days.size - 1 - 7 * weeks_ago) else return 0
  day.bands.get(stage) else 0
}

spec fn is_piling_up(history: History, stage: Int) -> Bool {
  history.days.size > 28
    and stage != history.days[history.days.size - 1].bands.size - 1
    and (grew_most_weeks(history, stage) or grew_both_fortnights(history, stage))
}

// The stage grew in at least three of the last four weeks, gained at least three tickets in all,
// and holds more than it did two weeks ago.
spec fn grew_most_weeks(history: History, stage: Int) -> Bool {
  now = held(history, stage, 0)
  [0, 1, 2, 3].count(ago => held(history, stage, ago) > held(history, stage, ago + 1)) >= 3
    and now >= held(history, stage, 4) + 3
    and now > held(history, stage, 2)
}

// It gained at least three tickets in the last two weeks, and at least three in the two before.
spec fn grew_both_fortnights(history: History, stage: Int) -> Bool {
  every ago in [0, 2] {
    held(history, stage, ago) >= held(history, stage, ago + 2) + 3
  }
}

// Returns how many tickets a stage has gained in the weeks watched, or none if it isn't piling up.
pub fn gain(history: History, stage: Size) -> Int? {
  claim (result is not none) == is_piling_up(history, stage)
  claim if result is some(tickets) { tickets == held(history, stage, 0) - held(history, stage, 4) }

  // Nobody is sent to clear a stage that's empty, and a pile that grows by a ticket a week is seen.
  claim if result is not none and held(history, stage, 4) >= 0 { held(history, stage, 0) > 0 }
  claim if history.days.size > 28
      and stage < history.latest().size - 1
      and every ago in 0..4 { held(history, stage, ago) > held(history, stage, ago + 1) } {
    result is not none
  }

  // So is one that grows by three tickets a sprint, whatever it does within each sprint.
  claim if history.days.size > 28
      and stage < history.latest().size - 1
      and grew_both_fortnights(history, stage) {
    result is not none
  }

  start = history.days.size - 1 - 7 * weeks_watched
  is_done = stage == history.latest().size - 1
  if start < 0 or is_done { return none }

  sizes = List.filled_by(weeks_watched + 1, week => history.days[start + 7 * week].bands[stage])
  if grows_weekly(sizes) or grows_by_sprint(sizes) { sizes[weeks_watched] - sizes[0] } else { none }
}

// Takes a stage's size at the start, and after each week. One week without growth is allowed, but
// not if the pile is now back to where it was two weeks ago.
fn grows_weekly(sizes: [Int]) -> Bool {
  var rises = 0
  for week in 1..sizes.size {
    if sizes[week] > sizes[week - 1] { rises += 1 }
  }

  now = sizes[weeks_watched]
  rises >= weeks_watched - 1 and now - sizes[0] >= least_gain and now > sizes[weeks_watched - 2]
}

// A team with two-week sprints may only move its tickets in every other week.
fn grows_by_sprint(sizes: [Int]) -> Bool {
  sizes[2] - sizes[0] >= least_gain and sizes[4] - sizes[2] >= least_gain
}
