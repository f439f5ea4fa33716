// Finds the stages where work keeps piling up.
import ./history { History }

pub const weeks_watched = 4

// Smaller rises than this happen by chance on any board.
const least_gain = 3

// Returns how many tickets a stage has gained in the weeks watched, or none if it isn't piling up.
pub fn gain(history: History, stage: Size) -> Int? {
  start = history.days.size - 1 - 7 * weeks_watched
  is_done = stage == history.latest().size - 1
  if start < 0 or is_done { return none }

  sizes = List.filled_by(weeks_watched + 1, week => history.days[start + 7 * week].bands[stage])
  if keeps_growing(sizes) { sizes[weeks_watched] - sizes[0] } else { none }
}

// Takes a stage's size at the start, and after each week. One week without growth is allowed, but
// not if the pile is now back to where it was two weeks ago.
fn keeps_growing(sizes: [Int]) -> Bool {
  var rises = 0
  for week in 1..sizes.size {
    if sizes[week] > sizes[week - 1] { rises += 1 }
  }

  now = sizes[weeks_watched]
  rises >= weeks_watched - 1 and now - sizes[0] >= least_gain and now > sizes[weeks_watched - 2]
}
