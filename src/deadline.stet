// Judges a deadline by the forecast's futures, and advises what to cut to meet it.
import time { DayNumber }
import ./forecast { Confidence, Spread }

pub data Deadline { day: DayNumber, verdict: Verdict }

pub type Verdict = already_past | no_forecast | too_near | chance(Chance)

pub data Chance {
  percent: Int,
  weeks: Size,  // The whole weeks until the deadline.
  plans: List<Plan>,
}

// What it would take to meet the deadline with this much confidence.
pub data Plan { confidence: Confidence, advice: Advice }

pub type Advice = on_time | cut(Cut) | out_of_reach

// How many more tickets to drop, and how many of those have to come from later stages.
pub data Cut { tickets: Int, started: Int }

// The tickets that are left after --cut, and how many of them are in the first stage.
pub data Work { open: Size, unstarted: Size }

pub fn chance(shortfall: Spread, weeks: Size, work: Work, levels: [Confidence]) -> Chance {
  plans =
    levels.map(confidence => Plan { confidence, advice: advise(shortfall.at(confidence), work) })
  Chance { percent: shortfall.percent_finished(), weeks, plans }
}

fn advise(tickets: Int, work: Work) -> Advice {
  if tickets == 0 { return :on_time }
  if tickets >= work.open { return :out_of_reach }
  :cut(Cut { tickets, started: max(tickets - work.unstarted, 0) })
}
