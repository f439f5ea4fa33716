// Projects the open work forward, by playing out many futures made of past weeks drawn at random.
part proofs/forecast

import random
import ./history { Flow }

pub const future_count = 10_000
const per_percent = future_count / 100

pub type Confidence = Int where 1 <= it <= 99

// The futures' open work, at the end of one week or at its lowest. Item `c - 1` is the least amount
// that c% of them got down to.
pub type Spread { pub readonly percentiles: List<Int> }
  claim @percentiles.size == 99
  claim every i, low in @percentiles {
    every j, high in @percentiles { 0 <= low and (i > j or low <= high) }
  }

pub fn Spread.at(self, confidence: Confidence) -> Int { @percentiles[confidence - 1] }

// The percentage of the futures that got down to nothing, rounded down, and never above 99.
pub fn Spread.percent_finished(self) -> Int {
  claim 0 <= result <= 99 and every c in 1..100 { (result >= c) == (@at(c) == 0) }

  @percentiles.find_where(left => left > 0) else 99
}

// Starts with today, and has a spread for each week after that.
pub data Fan { weeks: List<Spread> }

pub type Forecast = nothing_open | too_little_history | not_gaining | fan(Fan)

// All that the futures depend on. The spec functions below say what each future is, and the code
// that plays them out calls none of those.
pub data Futures {
  open: Size,          // The work that each future starts with.
  sample: List<Flow>,  // The past weeks that they draw from.
  seed: Int,
  count_canceled: Bool,  // Whether they take away canceled tickets too.
}

// The same futures, started with fewer tickets.
pub spec fn Futures.less(self, cut: Int) -> Futures {
  Futures { ..self, open: if 0 <= cut <= @open { @open - cut } else { 0 } }
}

// The same futures, with their weeks' cancellations taken away too.
pub spec fn Futures.counting_canceled(self) -> Futures { Futures { ..self, count_canceled: true } }

// The seed's generator after this many draws.
spec fn Futures.generator(self, draws: Int) -> random.Rng {
  if draws <= 0 or @sample.is_empty() { return random.new(@seed) }
  var rng = @generator(draws - 1)
  _ = rng.below(@sample.size)
  rng
}

// The past week that a future replays as its next one. Every future draws once a week, in turn.
spec fn Futures.drawn(self, future: Int, weeks: Int) -> Flow {
  if @sample.is_empty() { return Flow {} }
  var rng = @generator(weeks * future_count + future)
  choice = rng.below(@sample.size)
  @sample[choice]
}

// How much a future's open work changes when it replays this week.
pub spec fn Futures.change(self, week: Flow) -> Int {
  week.arrived - week.finished - if @count_canceled { week.canceled } else { 0 }
}

// The work that's open in one future after some weeks.
spec fn Futures.left(self, future: Int, weeks: Int) -> Int {
  claim result >= 0

  if weeks <= 0 { return @open }
  before = @left(future, weeks - 1)
  week = @drawn(future, weeks - 1)
  if before == 0 { 0 } else { max(before + @change(week), 0) }
}

spec fn Futures.all_left(self, weeks: Int) -> [Int] {
  range_list(0, future_count).map(future => @left(future, weeks))
}

// Whether at least this percentage of the futures have finished within some weeks.
pub spec fn Futures.meet(self, confidence: Int, weeks: Int) -> Bool {
  100 * @all_left(weeks).count(left => left == 0) >= confidence * future_count
}

// The percentage of the futures that have finished within some weeks, rounded down.
pub spec fn Futures.percent_finished(self, weeks: Int) -> Int {
  100 * @all_left(weeks).count(left => left == 0) / future_count
}

// Whether each of a spread's figures is that percentile of the work that's left.
spec fn Spread.is_of(self, futures: [Int]) -> Bool {
  every c in 1..100 { is_ranked(futures, @at(c), c * per_percent) }
}

// Whether each figure is the least cut with which that share of the futures finish within some
// weeks. If no cut that leaves a ticket open would do, it's larger than any of those.
pub spec fn Spread.is_least_cut(self, futures: Futures, weeks: Int) -> Bool {
  every c in 1..100 {
    every cut in 0..futures.open { (@at(c) <= cut) == futures.less(cut).meet(c, weeks) }
  }
}

// Whether a fan shows these futures, until 99% of them have finished or it reaches the horizon.
pub spec fn Fan.shows(self, futures: Futures, max_weeks: Int) -> Bool {
  1 <= @weeks.size <= max_weeks + 1
    and (@weeks.size == max_weeks + 1 or @weeks[@weeks.size - 1].at(99) == 0)
    and every week, spread in @weeks { spread.is_of(futures.all_left(week)) }
}

pub fn project(futures: Futures, max_weeks: Size) -> Forecast {
  // There's a forecast exactly when some work is open, and it's been finished faster than it came.
  claim (result is :fan(_))
    == (futures.open > 0
      and futures.sample.sum(week => week.arrived) < futures.sample.sum(week => week.finished))
  claim if result is :fan(fan) { fan.shows(futures, max_weeks) }

  sample = futures.sample
  if futures.open == 0 { return :nothing_open }
  if sample.is_empty() { return :too_little_history }

  // Canceling isn't finishing, so it never earns a date, even if it's counted in the futures.
  if sample.sum(week => week.arrived) >= sample.sum(week => week.finished) { return :not_gaining }
  :fan(simulate_futures(futures, max_weeks))
}

// Moves all the futures on a week at a time, until 99% of them have finished.
fn simulate_futures(futures: Futures, max_weeks: Size) -> Fan {
  require futures.sample.size > 0
  claim result.shows(futures, max_weeks)

  changes = weekly_changes(futures)
  var rng = random.new(futures.seed)
  var open = List.filled(future_count, futures.open)
  prove open == futures.all_left(0)
  var weeks: List<Spread> = [spread_of(open)]
  while weeks.size <= max_weeks and weeks[weeks.size - 1].at(99) > 0 {
    invariant identical(rng, futures.generator((weeks.size - 1) * future_count))

    // Each week so far shows these futures, which is what the claim says of the whole fan.
    invariant every week, spread in weeks { spread.is_of(futures.all_left(week)) }

    for future in 0..future_count {
      invariant identical(rng, futures.generator((weeks.size - 1) * future_count + future))
      invariant every other, left in open {
        left == futures.left(other, if other < future { weeks.size } else { weeks.size - 1 })
      }

      open[future] = after_week(open[future], changes[rng.below(changes.size)])
    }

    prove open == futures.all_left(weeks.size)
    weeks.push(spread_of(open))
  }

  Fan { weeks }
}

// Replays the fan's futures for some weeks, and returns how near they came to finishing. That's how
// many fewer tickets each would have had to start with. It's their lowest point that counts and not
// their last, since a future that had reached nothing would have ended there.
pub fn shortfall(futures: Futures, weeks: Size) -> Spread {
  require futures.sample.size > 0
  claim result.is_least_cut(futures, weeks)

  changes = weekly_changes(futures)
  var rng = random.new(futures.seed)
  var open = List.filled(future_count, futures.open)
  var lowest = List.filled(future_count, futures.open)
  for week in 0..weeks {
    invariant identical(rng, futures.generator(week * future_count))

    for future in 0..future_count {
      invariant identical(rng, futures.generator(week * future_count + future))
      invariant every other, left in open {
        left == futures.left(other, if other < future { week + 1 } else { week })
      }

      invariant every other, low in lowest {
        low == futures.lowest(other, if other < future { week + 1 } else { week })
      }

      open[future] = after_week(open[future], changes[rng.below(changes.size)])
      lowest[future] = min(lowest[future], open[future])
    }
  }

  spread = spread_of(lowest)
  prove every c in 1..100 {
    every cut in 0..futures.open { (spread.at(c) <= cut) == futures.less(cut).meet(c, weeks) }
  } by {
    lowest_is_least_cut(futures, weeks, spread, c, cut)
  }

  spread
}

// A week's arrivals, completions and cancellations are drawn together, since a busy week tends to
// have more of each.
fn weekly_changes(futures: Futures) -> List<Int> {
  futures.sample.map(
    week => week.arrived - week.finished - if futures.count_canceled { week.canceled } else { 0 }
  )
}

// A future ends the first time that nothing is open.
fn after_week(open: Size, change: Int) -> Size {
  if open == 0 { 0 } else { max(open + change, 0) }
}

fn spread_of(futures: [Size]) -> Spread {
  require futures.size == future_count

  // At least c% of the futures are at or below the figure for c, and fewer than c% are below it.
  claim result.is_of(futures)

  ranked = futures.sorted()
  prove every c in 1..100 {
    is_ranked(futures, ranked[c * per_percent - 1], c * per_percent)
  } by {
    sorting_finds_rank(futures, ranked, c * per_percent)
  }

  Spread { percentiles: List.filled_by(99, i => Int(ranked[(i + 1) * per_percent - 1])) }
}

spec fn is_ranked(futures: [Int], figure: Int, rank: Int) -> Bool {
  futures.count(left => left < figure) < rank <= futures.count(left => left <= figure)
}

proof fn sorting_finds_rank(futures: [Size], ranked: [Size], rank: Int) {
  require is_permutation(futures, ranked) and 1 <= rank <= ranked.size
  require every i, low in ranked {
    every j, high in ranked { i > j or low <= high }
  }

  claim is_ranked(futures, ranked[rank - 1], rank)

  spec figure = ranked[rank - 1]
  prove ranked[..rank].count(left => left <= figure) == rank
  prove ranked[rank - 1..].count(left => left < figure) == 0
}

// Returns the first week by whose end this share of the futures had finished, or none if they
// hadn't when the forecast stopped.
pub fn Fan.finish_week(self, confidence: Confidence) -> Size? {
  claim (result is none) == @weeks.all(week => week.at(confidence) > 0)
  claim if result is some(finish) {
    @weeks[finish].at(confidence) == 0 and @weeks[..finish].all(week => week.at(confidence) > 0)
  }

  @weeks.find_where(week => week.at(confidence) == 0)
}

pub proof fn more_confident_is_never_earlier(fan: Fan, less: Confidence, more: Confidence) {
  require less <= more
  claim if fan.finish_week(more) is some(later) {
    fan.finish_week(less) is some(earlier) and earlier <= later
  }
}

pub proof fn zero_means_met(fan: Fan, futures: Futures, max_weeks: Int, confidence: Confidence) {
  require fan.shows(futures, max_weeks)
  claim every week, spread in fan.weeks {
    (spread.at(confidence) == 0) == futures.meet(confidence, week)
  }
}
