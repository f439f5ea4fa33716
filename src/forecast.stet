// Projects the open work forward, by playing out many futures made of past weeks drawn at random.
import random
import ./history { Flow }

pub const future_count = 10_000
const per_percent = future_count / 100

pub type Confidence = Int where 1 <= it <= 99

// The open work at the end of one future week. Item `c - 1` is the least amount that c% of the
// futures got down to.
pub type Spread { pub readonly percentiles: List<Int> }
  claim @percentiles.size == 99
  claim every i, low in @percentiles {
    every j, high in @percentiles { 0 <= low and (i > j or low <= high) }
  }

pub fn Spread.at(self, confidence: Confidence) -> Int { @percentiles[confidence - 1] }

// Starts with today, and has a spread for each week after that.
pub data Fan { weeks: List<Spread> }

pub type Forecast = nothing_open | too_little_history | not_gaining | fan(Fan)

pub data Settings { seed: Int, max_weeks: Size }

pub fn project(open: Size, past: [Flow], settings: Settings) -> Forecast {
  // There's a forecast exactly when some work is open, and it's been finished faster than it came.
  claim (result is :fan(_))
    == (open > 0 and past.sum(week => week.arrived) < past.sum(week => week.finished))

  if open == 0 { return :nothing_open }
  if past.is_empty() { return :too_little_history }
  if past.sum(week => week.arrived) >= past.sum(week => week.finished) { return :not_gaining }
  :fan(simulate_futures(open, past, settings))
}

// Moves all the futures on a week at a time, until 99% of them have finished.
fn simulate_futures(open: Size, past: [Flow], settings: Settings) -> Fan {
  require past.size > 0

  var rng = random.new(settings.seed)
  var futures = List.filled(future_count, open)
  var weeks: List<Spread> = [spread_of(futures)]
  while weeks.size <= settings.max_weeks and weeks[weeks.size - 1].at(99) > 0 {
    for edit left in futures { left = after_week(left, past[rng.below(past.size)]) }
    weeks.push(spread_of(futures))
  }

  Fan { weeks }
}

// A week's arrivals and completions are drawn together, since a busy week tends to have more of
// both. A future ends the first time that nothing is open.
fn after_week(open: Size, week: Flow) -> Size {
  if open == 0 { 0 } else { max(open + week.arrived - week.finished, 0) }
}

fn spread_of(futures: [Size]) -> Spread {
  require futures.size == future_count

  // At least c% of the futures are at or below the figure for c, and fewer than c% are below it.
  claim every c in 1..100 { is_ranked(futures, result.at(c), c * per_percent) }

  ranked = futures.sorted()
  prove every c in 1..100 {
    is_ranked(futures, ranked[c * per_percent - 1], c * per_percent)
  } by {
    sorting_finds_rank(futures, ranked, c * per_percent)
  }

  Spread { percentiles: List.filled_by(99, i => Int(ranked[(i + 1) * per_percent - 1])) }
}

spec fn is_ranked(futures: [Size], figure: Int, rank: Int) -> Bool {
  futures.count(left => left < figure) < rank <= futures.count(left => left <= figure)
}

proof fn sorting_finds_rank(futures: [Size], ranked: [Size], rank: Int) {
  require is_permutation(futures, ranked) and 1 <= rank <= ranked.size
  require every i, low in ranked {
    every j, high in ranked { i > j or low <= high }
  }

  claim is_ranked(futures, ranked[rank - 1], rank)

  spec figure = ranked[rank - 1]
  prove ranked[..rank].count(left => left <= figure) == rank
  prove ranked[rank - 1..].count(left => left < figure) == 0
}

// Returns the first week by whose end this share of the futures had finished, or none if they
// hadn't when the forecast stopped.
pub fn Fan.finish_week(self, confidence: Confidence) -> Size? {
  claim (result is none) == @weeks.all(week => week.at(confidence) > 0)
  claim if result is some(finish) {
    @weeks[finish].at(confidence) == 0 and @weeks[..finish].all(week => week.at(confidence) > 0)
  }

  @weeks.find_where(week => week.at(confidence) == 0)
}

pub proof fn more_confident_is_never_earlier(fan: Fan, less: Confidence, more: Confidence) {
  require less <= more
  claim if fan.finish_week(more) is some(later) {
    fan.finish_week(less) is some(earlier) and earlier <= later
  }
}
