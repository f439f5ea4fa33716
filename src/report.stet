// Works out all that the outputs show, from a log and the user's choices.
import time { Date, DayNumber }
import ./forecast { Confidence, Forecast }
import ./history { Flow, History }
import ./log
import ./moves
import ./workflow { Workflow }

// A team that's barely gaining could take centuries, so the forecast has to stop somewhere.
const horizon_weeks = 520
const last_calendar_day = 2_932_896  // 9999-12-31

pub type WeekCount = Int where it >= 1

pub data Choices {
  stages: Workflow? = none,
  as_of: Date? = none,
  weeks: WeekCount = 12,
  seed: Int = 1,
  levels: List<Confidence> = [50, 70, 85, 95],
}

// Its day is none if the forecast stopped before this share of the futures had finished.
pub data Milestone { confidence: Confidence, day: DayNumber? }

pub type Report {
  pub readonly stages: List<Text>,
  pub readonly history: History,
  pub readonly sample: List<Flow>,  // The weeks that were resampled.
  pub readonly seed: Int,
  pub readonly forecast: Forecast,
  pub readonly milestones: List<Milestone>,
}
  // A more confident finish date is never earlier than a less confident one.
  claim every less in @milestones {
    every more in @milestones { are_in_order(less, more) }
  }

  // If work has arrived at least as fast as it was finished, no date is promised.
  claim if @sample.sum(week => week.arrived) >= @sample.sum(week => week.finished) {
    @milestones.is_empty() and @forecast is not :fan(_)
  }

spec fn are_in_order(less: Milestone, more: Milestone) -> Bool {
  if less.confidence <= more.confidence and more.day is some(later) {
    less.day is some(earlier) and earlier <= later
  } else {
    true
  }
}

// The log has no rows, or none up to the day that was asked for.
pub data NoHistory {}

pub fn build(text: Str, choices: Choices) -> Report {
  entries = log.read(text)
  if entries.is_empty() { fail NoHistory {} }
  stages = choices.stages else workflow.infer(entries)
  checked = moves.from_entries(entries, stages)

  first_day = checked[0].day
  last_day = choices.as_of?.day_number() else checked[checked.size - 1].day
  if last_day < first_day { fail NoHistory {} }
  analyze(stages.names, history.replay(checked, stages.names.size, first_day, last_day), choices)
}

fn analyze(take stages: List<Text>, take past: History, choices: Choices) -> Report {
  today = past.last_day()
  sample = past.recent_weeks(choices.weeks)
  max_weeks = min(horizon_weeks, (last_calendar_day - today) / 7)
  outlook =
    forecast.project(past.open(), sample, forecast.Settings { seed: choices.seed, max_weeks })

  var milestones = List<Milestone>()
  if outlook is :fan(fan) {
    levels = Set.of(choices.levels).keys().sorted()
    milestones = levels.map(level => milestone(fan, today, level))
  }

  Report { stages, history: past, sample, seed: choices.seed, forecast: outlook, milestones }
}

fn milestone(fan: forecast.Fan, today: DayNumber, confidence: Confidence) -> Milestone {
  week = fan.finish_week(confidence) else return Milestone { confidence, day: none }
  Milestone { confidence, day: today + 7 * week }
}
