fn weeks_of(pairs: [(Int, Int)]) -> List<Flow> {
  pairs.map(((arrived, finished)) => Flow { arrived, finished })
}

fn futures_of(open: Size, sample: List<Flow>, seed: Int = 1) -> Futures {
  Futures { open, sample, seed, count_canceled: false }
}

fn fan_of(open: Size, past: List<Flow>, seed: Int = 1, max_weeks: Size = 100) -> Fan {
  :fan(fan) = project(futures_of(open, past, seed), max_weeks) else panic("the team is gaining")
  fan
}

test "a steady team finishes when arithmetic says, at any confidence" {
  confidence = each(1, 50, 99)
  expect fan_of(9, weeks_of([(2, 5)])).finish_week(confidence) == 3
  expect fan_of(10, weeks_of([(2, 5)])).finish_week(confidence) == 4
}

test "there's no forecast unless work is open, and is finished faster than it arrives" {
  expect project(futures_of(0, weeks_of([(2, 5)])), 100) == :nothing_open
  expect project(futures_of(1, []), 100) == :too_little_history
  expect project(futures_of(1, weeks_of([(0, 0)])), 100) == :not_gaining

  // Half of these futures would finish in their first week, but that's luck and not progress.
  expect project(futures_of(1, weeks_of([(0, 9), (each(9, 10), 0)])), 100) == :not_gaining
}

test "a finish beyond the last week of the forecast has no date" {
  expect fan_of(10, weeks_of([(0, 1)]), max_weeks: 10).finish_week(50) == 10
  expect fan_of(11, weeks_of([(0, 1)]), max_weeks: 10).finish_week(50) is none
}

test "the seed decides the futures" {
  past = weeks_of([(1, 9), (4, 2), (0, 3), (7, 8)])
  expect fan_of(20, past, seed: 7) == fan_of(20, past, seed: 7)
  expect fan_of(20, past, seed: 7) != fan_of(20, past, seed: 8)
}

// Works out the exact chance of having finished by the end of each week, without sampling.
fn exact_chances(open: Int, past: [Flow], week_count: Int) -> List<F64> {
  var chances = Map.of_pairs([(open, 1.0)]), finished: List<F64> = [0.0]
  for _ in 0..week_count {
    var next = Map<Int, F64>(), done = finished[finished.size - 1]
    for left, chance in chances {
      for week in past {
        after = left + week.arrived - week.finished
        share = chance / F64(past.size)
        if after <= 0 { done += share } else { next.get_or_insert(after, 0.0) += share }
      }
    }

    chances = next
    finished.push(done)
  }

  finished
}

test "each date is met about as often as its confidence says" {
  past = weeks_of(
    each(
      copy [(0, 0), (0, 4)],
      copy [(1, 9), (4, 2), (0, 3), (7, 8)],
      copy [(9, 0), (0, 8), (3, 9)],
    )
  )
  open = each(1, 12)
  fan = fan_of(open, past)
  chances = exact_chances(open, past, 100)
  for confidence in 1..=95 {
    week = fan.finish_week(confidence) else panic("this team finishes within 100 weeks")

    // Two points is at least four standard errors, for 10,000 futures.
    expect 100.0 * chances[week] >= F64(confidence) - 2.0
    expect 100.0 * chances[week - 1] <= F64(confidence) + 2.0
  }
}

test "a steady team falls short by what arithmetic says" {
  confidence = each(1, 50, 99)
  expect shortfall(futures_of(10, weeks_of([(2, 5)])), weeks: 2).at(confidence) == 4
  expect shortfall(futures_of(10, weeks_of([(2, 5)])), weeks: 3).percent_finished() == 0
  expect shortfall(futures_of(10, weeks_of([(2, 5)])), weeks: 4).percent_finished() == 99
}

test "a future's shortfall is its lowest point, even if more work arrives after that" {
  // In two weeks, a quarter each of the futures go 10-6-2, 10-6-9, 10-13-9 and 10-13-16.
  spread = shortfall(futures_of(10, weeks_of([(0, 4), (3, 0)])), weeks: 2)
  expect [20, 30, 45, 55, 70, 80, 99].map(level => spread.at(level)) == [2, 6, 6, 9, 9, 10, 10]
}

test "a shortfall is the least cut with which the fan finishes in time" {
  past = weeks_of([(1, 9), (9, 2), (0, 3), (7, 8)])
  weeks = each(1, 4, 9)
  spread = shortfall(futures_of(12, past, seed: 7), weeks)
  for cut in 0..12 {
    fan = fan_of(12 - cut, past, seed: 7, max_weeks: weeks)
    for level in 1..=99 {
      expect (fan.finish_week(level) is not none) == (cut >= spread.at(level))
    }
  }
}

test "the share that finishes in time is close to the exact chance" {
  past = weeks_of([(9, 0), (0, 8), (3, 9)])
  for weeks, chance in exact_chances(12, past, 12) {
    // It's rounded down, and two points is at least four standard errors.
    percent = F64(shortfall(futures_of(12, past), weeks).percent_finished())
    expect 100.0 * chance - 3.0 <= percent <= 100.0 * chance + 2.0
  }
}
