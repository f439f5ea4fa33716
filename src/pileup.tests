import ./history { Day, Flow }

// Makes a history whose two stages both have these sizes, a week apart.
fn history_of(sizes: [Int]) -> History {
  days = List.filled_by(7 * sizes.size - 6, day => {
    Day { bands: List.filled(2, sizes[day / 7]), flow: Flow {} }
  })

  History { first_day: 0, days }
}

fn gain_of(sizes: [Int]) -> Int? { gain(history_of(sizes), 0) }

test "a stage that grows in most weeks is piling up" {
  expect gain_of([2, 4, 6, 8, 10]) == 8
  expect gain_of([2, 3, 3, 4, 5]) == 3
  expect gain_of([10, 14, 18, 22, 21]) == 11
  expect gain_of([50, 2, 4, 6, 8, 10]) == 8
}

test "one batch, a wobble, a large steady queue or a pile that was cleared isn't" {
  expect gain_of([2, 2, 2, 20, 40]) is none
  expect gain_of([3, 4, 3, 4, 5]) is none
  expect gain_of([40, 40, 40, 40, 40]) is none
  expect gain_of([0, 20, 21, 22, 3]) is none
}

test "a stage that grows in every other week has to gain three tickets both times" {
  expect gain_of([0, 0, 3, 3, 6]) == 6
  expect gain_of([0, 12, 10, 22, 20]) == 20
  expect gain_of([0, 0, 2, 2, 20]) is none
  expect gain_of([0, 0, 18, 18, 20]) is none
}

// Every so many days, a batch of tickets arrives, and some of them leave on a later day.
data Cycle { days: CycleDays, kept: Kept, passing: u8, stay: u8 }
type CycleDays = Int where 1 <= it <= 14
type Kept = Int where 3 <= it <= 50

fn Cycle.size_on(self, day: Int) -> Int {
  @kept * (day / @days) + if day % @days < Int(@stay) % @days { Int(@passing) } else { 0 }
}

test "a pile that gains three tickets a cycle, of up to two weeks, is marked on every day" (
  drawn: Cycle,
) {
  // Tickets that only pass through cancel out if the cycle divides two weeks.
  cycle = each(Cycle { ..drawn, passing: 0 }, Cycle { ..drawn, days: each(7, 14) })
  days = List.filled_by(60, day => Day { bands: [cycle.size_on(day), 0], flow: Flow {} })
  for today in 28..days.size {
    expect gain(History { first_day: 0, days: days[..today + 1] }, 0)
      == cycle.size_on(today) - cycle.size_on(today - 28)
  }
}

test "it takes four weeks to tell, and finished work never piles up" {
  expect gain_of([2, 4, 6, 8]) is none
  expect gain(history_of([2, 4, 6, 8, 10]), 1) is none
}

test "a pile is found in whichever open stage it's in, and in no other" {
  stage_count = each(2..10)
  piled = each(0..stage_count)
  days = List.filled_by(29, day => {
    Day {
      bands: List.filled_by(stage_count, stage => if stage == piled { day } else { 5 }),
      flow: Flow {},
    }
  })

  for stage in 0..stage_count {
    expected: Int? = if stage == piled and stage < stage_count - 1 { 28 } else { none }
    expect gain(History { first_day: 0, days }, stage) == expected
  }
}
