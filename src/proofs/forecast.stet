// Why a future's lowest point is the least cut that would have finished it, and why counting
// cancellations never delays one.
part of forecast

// The least work that one future has had open within some weeks.
spec fn Futures.lowest(self, future: Int, weeks: Int) -> Int {
  claim 0 <= result <= @left(future, weeks)

  if weeks <= 0 { return @left(future, 0) }
  min(@lowest(future, weeks - 1), @left(future, weeks))
}

spec fn Futures.all_lowest(self, weeks: Int) -> [Int] {
  range_list(0, future_count).map(future => @lowest(future, weeks))
}

// With a cut, a future runs that much lower, until that brings it to nothing.
proof fn cut_lowers_future(futures: Futures, cut: Int, future: Int, weeks: Int) {
  require 0 <= cut < futures.open
  claim futures.less(cut).left(future, weeks)
    == if futures.lowest(future, weeks) <= cut { 0 } else { futures.left(future, weeks) - cut }

  if weeks > 0 { cut_lowers_future(futures, cut, future, weeks - 1) }
}

proof fn lowest_is_least_cut(
  futures: Futures,
  weeks: Int,
  spread: Spread,
  level: Confidence,
  cut: Int,
) {
  require spread.is_of(futures.all_lowest(weeks)) and 0 <= cut < futures.open
  claim (spread.at(level) <= cut) == futures.less(cut).meet(level, weeks)

  spec lows = futures.all_lowest(weeks)
  spec lefts = futures.less(cut).all_left(weeks)
  prove every future in 0..future_count { (lefts[future] == 0) == (lows[future] <= cut) } by {
    cut_lowers_future(futures, cut, future, weeks)
  }
}

proof fn finished_stays_finished(futures: Futures, future: Int, weeks: Int, later: Int) {
  require 0 <= weeks <= later and futures.left(future, weeks) == 0
  claim futures.left(future, later) == 0

  if later > weeks { finished_stays_finished(futures, future, weeks, later - 1) }
}

pub proof fn met_stays_met(futures: Futures, level: Int, weeks: Int, later: Int) {
  require 0 <= weeks <= later and futures.meet(level, weeks)
  claim futures.meet(level, later)

  prove every future in 0..future_count {
    if futures.left(future, weeks) == 0 { futures.left(future, later) == 0 }
  } by {
    if futures.left(future, weeks) == 0 { finished_stays_finished(futures, future, weeks, later) }
  }
}

// A future draws the same weeks either way, and each of them leaves it no higher.
proof fn canceling_lowers_future(futures: Futures, future: Int, weeks: Int) {
  claim futures.counting_canceled().left(future, weeks) <= futures.left(future, weeks)

  if weeks > 0 { canceling_lowers_future(futures, future, weeks - 1) }
}

pub proof fn canceling_keeps_met(futures: Futures, level: Int, weeks: Int) {
  require futures.meet(level, weeks)
  claim futures.counting_canceled().meet(level, weeks)

  prove every future in 0..future_count {
    if futures.left(future, weeks) == 0 { futures.counting_canceled().left(future, weeks) == 0 }
  } by {
    canceling_lowers_future(futures, future, weeks)
  }
}
