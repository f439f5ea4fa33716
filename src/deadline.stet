// Judges a deadline by the forecast's futures.
import time { DayNumber }
import ./forecast { Spread }

pub data Deadline { day: DayNumber, verdict: Verdict }

pub type Verdict = already_past | no_forecast | too_near | chance(Chance)

pub data Chance {
  percent: Int,
  weeks: Size,  // The whole weeks until the deadline.
}

pub fn chance(shortfall: Spread, weeks: Size) -> Chance {
  Chance { percent: shortfall.percent_finished(), weeks }
}
