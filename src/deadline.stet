// Judges a deadline by the forecast's futures, and advises what to cut to meet it.
part deadline_terms

import time { DayNumber }
import ./forecast { Confidence, Futures }
import ./history { History }

pub data Deadline { day: DayNumber, verdict: Verdict }

pub type Verdict = already_past | no_forecast | too_near | chance(Chance)

pub data Chance {
  percent: Int,
  weeks: Size,  // The whole weeks until the deadline.
  plans: List<Plan>,
}

// What it would take to meet the deadline with this much confidence.
pub data Plan { confidence: Confidence, advice: Advice }

pub type Advice = on_time | cut(Cut) | out_of_reach

// How many more tickets to drop, and how many of those have to come from later stages.
pub data Cut { tickets: Int, started: Int }

// The futures start with the history's open work, less any that's already cut.
pub fn judge(
  day: DayNumber,
  past: History,
  futures: Futures,
  has_forecast: Bool,
  levels: [Confidence],
) -> Verdict {
  proved require day < past.last_day() + 7 * 521
  proved require futures.open <= past.open() and (not has_forecast or futures.open > 0)
  claim is_judged(result, day, past, futures, has_forecast)
  claim if result is :chance(chance) { chance.plans.map(plan => plan.confidence) == levels }

  if day < past.last_day() { return :already_past }
  if not has_forecast { return :no_forecast }
  weeks = (day - past.last_day()) / 7
  if weeks == 0 { return :too_near }

  // Cuts use up the first stage first, so the tickets in later stages are the last to go.
  started = past.open() - past.latest()[0]
  work = Work { open: futures.open, unstarted: max(futures.open - started, 0) }
  shortfall = forecast.shortfall(futures, weeks)
  plans =
    levels.map(confidence => Plan { confidence, advice: advise(shortfall.at(confidence), work) })
  :chance(Chance { percent: shortfall.percent_finished(), weeks, plans })
}

// The tickets that are left after --cut, and how many of them are in the first stage.
data Work { open: Size, unstarted: Size }

fn advise(tickets: Int, work: Work) -> Advice {
  if tickets == 0 { return :on_time }
  if tickets >= work.open { return :out_of_reach }
  :cut(Cut { tickets, started: max(tickets - work.unstarted, 0) })
}
