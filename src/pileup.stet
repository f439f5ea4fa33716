// Finds the stages where work keeps piling up. There are two rules, and each is written twice: as
// code, and as a spec function with the same name after `spec_`. The specs have their own figures,
// so that a slip in a constant can't change both.
import ./history { History }

// Both rules look at the last two fortnights, so these aren't free to change.
const weeks_per_fortnight = 2
pub const weeks_watched = 2 * weeks_per_fortnight

// Smaller rises than this happen by chance on any board.
const least_gain = 3

// A stage's size some weeks before the last day.
spec fn held(history: History, stage: Int, weeks_ago: Int) -> Int {
  day = history.days.get(history.days.size - 1 - 7 * weeks_ago) else return 0
  day.bands.get(stage) else 0
}

spec fn is_piling_up(history: History, stage: Int) -> Bool {
  history.days.size > 28
    and stage != history.days[history.days.size - 1].bands.size - 1
    and (spec_grows_weekly(history, stage) or spec_grows_by_sprint(history, stage))
}

// The stage grew in at least three of the last four weeks, gained at least three tickets in all,
// and holds more than it did two weeks ago.
spec fn spec_grows_weekly(history: History, stage: Int) -> Bool {
  now = held(history, stage, 0)
  [0, 1, 2, 3].count(ago => held(history, stage, ago) > held(history, stage, ago + 1)) >= 3
    and now >= held(history, stage, 4) + 3
    and now > held(history, stage, 2)
}

// It gained at least three tickets in the last two weeks, and at least three in the two before.
spec fn spec_grows_by_sprint(history: History, stage: Int) -> Bool {
  every ago in [0, 2] {
    held(history, stage, ago) >= held(history, stage, ago + 2) + 3
  }
}

// Returns how many tickets a stage has gained in the weeks watched, or none if it isn't piling up.
pub fn gain(history: History, stage: Size) -> Int? {
  claim (result is not none) == is_piling_up(history, stage)
  claim if result is some(tickets) { tickets == held(history, stage, 0) - held(history, stage, 4) }

  // Nobody is sent to clear a stage that's empty, and a pile that grows by a ticket a week is seen.
  claim if result is not none and held(history, stage, 4) >= 0 { held(history, stage, 0) > 0 }
  claim if history.days.size > 28
      and stage < history.latest().size - 1
      and every ago in 0..4 { held(history, stage, ago) > held(history, stage, ago + 1) } {
    result is not none
  }

  is_done = stage == history.latest().size - 1
  if history.days.size <= 7 * weeks_watched or is_done { return none }
  if not grows_weekly(history, stage) and not grows_by_sprint(history, stage) { return none }
  growth(history, stage, weeks_watched)
}

// One week without growth is allowed, but not if the pile is now back to where it was a fortnight
// ago.
fn grows_weekly(history: History, stage: Size) -> Bool {
  claim result == spec_grows_weekly(history, stage)

  var rises = 0
  for ago in 0..weeks_watched {
    if growth(history, stage, 1, ago) > 0 { rises += 1 }
  }

  rises >= weeks_watched - 1
    and growth(history, stage, weeks_watched) >= least_gain
    and growth(history, stage, weeks_per_fortnight) > 0
}

// A team with two-week sprints may only move its tickets in every other week.
fn grows_by_sprint(history: History, stage: Size) -> Bool {
  claim result == spec_grows_by_sprint(history, stage)

  growth(history, stage, weeks_per_fortnight) >= least_gain
    and growth(history, stage, weeks_per_fortnight, ago: weeks_per_fortnight) >= least_gain
}

// How many tickets a stage gained over some weeks, which ended `ago` weeks before the last day.
fn growth(history: History, stage: Size, weeks: Int, ago: Int = 0) -> Int {
  end = history.days.size - 1 - 7 * ago
  history.days[end].bands[stage] - history.days[end - 7 * weeks].bands[stage]
}
