// Works out all that the outputs show, from a log and the user's choices.
part report_terms, proofs/canceled, proofs/deadline

import time { Date, DayNumber }
import ./deadline { Chance, Deadline, Plan, is_enough, is_judged }
import ./forecast { Confidence, Forecast, Futures }
import ./history { History, is_flow, open_in, totals_on }
import ./log
import ./moves { Move }
import ./workflow { Workflow }

// A team that's barely gaining could take centuries, so the forecast has to stop somewhere.
pub const horizon_weeks = 520
const last_calendar_day = 2_932_896  // 9999-12-31

pub type WeekCount = Int where it >= 1
pub type TicketCount = Int where it >= 0

pub data Choices {
  stages: Workflow? = none,
  as_of: Date? = none,
  weeks: WeekCount = 12,
  seed: Int = 1,
  levels: List<Confidence> = [50, 70, 85, 95],
  cut: TicketCount = 0,
  deadline: Date? = none,
  count_canceled: Bool = false,
}

// Its day is none if the forecast stopped before this share of the futures had finished.
pub data Milestone { confidence: Confidence, day: DayNumber? }

pub type Report {
  pub readonly stages: List<Text>,
  pub readonly history: History,
  pub readonly cut: TicketCount,  // How many of the open tickets the forecast leaves out.
  pub readonly futures: Futures,
  pub readonly forecast: Forecast,
  pub readonly milestones: List<Milestone>,
  pub readonly deadline: Deadline?,
}
  // A more confident finish date is never earlier than a less confident one.
  claim every less in @milestones {
    every more in @milestones { are_in_order(less, more) }
  }

  // If work has arrived at least as fast as it was finished, no date is promised.
  claim if @futures.sample.sum(week => week.arrived) >= @futures.sample.sum(week => week.finished) {
    @milestones.is_empty() and @forecast is not :fan(_)
  }

  // Otherwise there's a fan, so long as some work is open.
  claim if @futures.sample.sum(week => week.arrived) < @futures.sample.sum(week => week.finished) {
    @history.open() == 0 or @forecast is :fan(_)
  }

  // Any cut leaves a ticket open, and a fan starts with at least one.
  claim if @cut > 0 or @forecast is :fan(_) { @history.open() - @cut >= 1 }

  // The fan and the dates come from futures that start with today's open work, less the cut.
  claim @futures.open == @history.open() - @cut
  claim if @forecast is :fan(fan) { fan.shows(@futures, weeks_in_sight(@history.last_day())) }

  // A date given with 85% confidence is the first that at least 85% of those futures met.
  claim every given in @milestones { is_first_met(given, @futures, @history.last_day()) }

  // A deadline is judged by those same futures, with advice for each level that has a date.
  claim if @deadline is some(given) {
    is_judged(given.verdict, given.day, @history, @futures, @forecast is :fan(_))
      and if given.verdict is :chance(chance) {
        chance.plans.map(plan => plan.confidence) == @milestones.map(dated => dated.confidence)
      } else {
        true
      }
  }

  // The weeks that are resampled are the chart's own last weeks.
  claim @history.ends_with_weeks(@futures.sample)

  // With --count-canceled, each one changes a future by just what it changed the chart's open work.
  claim if @futures.count_canceled {
    every ago, week in @futures.sample { @history.changed_by(@futures.change(week), ago) }
  }

  // However the flow is counted, there's no fan unless the chart's open work fell in those weeks.
  claim if @forecast is :fan(_) { has_fallen(@history, @futures.sample.size) }

// Returns none if there's no deadline, or it couldn't be given a chance.
pub fn Report.chance(self) -> read Chance? {
  if @deadline is some(given) and given.verdict is :chance(chance) { chance } else { none }
}

// There's a plan for each level if a deadline was given a chance, and otherwise there are none.
pub fn Report.plans(self) -> [Plan] {
  if @chance() is some(chance) { chance.plans } else { [] }
}

// The log has no rows, or none up to the day that was asked for.
pub data NoHistory {}

// The cut would leave none of these tickets open.
pub data CutTooLarge { open: Size }

// The deadline is beyond the forecast's horizon.
pub data DeadlineTooFar {}

pub fn build(text: Str, choices: Choices) -> Report {
  // The report is about every row of the log.
  claim if succeeds {
    entries = log.read(text)
    stages = choices.stages else workflow.infer(entries)
    result.stages == stages.names and result.is_about(moves.from_entries(entries, stages), choices)
  }

  // Without --stages, a ticket that's given no stage is counted in Backlog.
  claim if succeeds and choices.stages is none {
    entries = log.read(text)
    stages = workflow.infer(entries)
    checked = moves.from_entries(entries, stages)
    every i, entry in entries {
      if entry.kind is :created | :reopened and entry.stage.is_empty() {
        checked[i].to is :in_stage(stage) and stages.is_called(stage, "Backlog")
      }
    }
  }

  // No level that was asked for is left out, and the forecast's options are the user's.
  claim if succeeds { result.answers(choices) and result.follows(choices) }

  entries = log.read(text)
  if entries.is_empty() { fail NoHistory {} }
  stages = choices.stages else workflow.infer(entries)
  from_moves(moves.from_entries(entries, stages), stages, choices)
}

fn from_moves(checked: [Move], stages: Workflow, choices: Choices) -> Report {
  require not checked.is_empty()
  proved require every i in 1..checked.size { checked[i - 1].day <= checked[i].day }
  claim (fails NoHistory) == ((choices.as_of?.day_number() else checked[0].day) < checked[0].day)
  claim if fails CutTooLarge(_) { choices.cut > 0 }
  claim if fails DeadlineTooFar(_) { choices.deadline is not none }
  claim if succeeds {
    result.stages == stages.names and result.is_about(checked, choices)
  }

  claim if succeeds { result.answers(choices) and result.follows(choices) }

  first_day = checked[0].day
  last_day = choices.as_of?.day_number() else checked[checked.size - 1].day
  if last_day < first_day { fail NoHistory {} }
  past = history.replay(checked, stages.names.size, first_day, last_day)
  check_choices(past, choices)
  report = analyze(stages.names, past, choices)
  proof history.weeks_match_moves(
    report.history,
    report.futures.sample,
    checked,
    stages.names.size - 1,
  )
  report
}

fn check_choices(past: History, choices: Choices) {
  claim succeeds == choices.suit(past)

  if choices.cut > 0 and choices.cut >= past.open() { fail CutTooLarge { open: past.open() } }
  if choices.deadline is some(date) and (date.day_number() - past.last_day()) / 7 > horizon_weeks {
    fail DeadlineTooFar {}
  }
}

fn analyze(take stages: List<Text>, take past: History, choices: Choices) -> Report {
  proved require past.is_balanced() and choices.suit(past)
  claim result.stages == stages and result.history == past
  claim result.answers(choices) and result.follows(choices)
  claim result.futures.sample.size == min(choices.weeks, (past.days.size - 1) / 7)
  claim (result.forecast is :fan(_))
    == (past.open() > 0
      and result.futures.sample.sum(week => week.arrived)
        < result.futures.sample.sum(week => week.finished))

  today = past.last_day()
  sample = past.recent_weeks(choices.weeks)
  proof history.weeks_are_no_rosier(past, sample)
  proof history.weeks_match_bands(past, sample)
  futures = Futures {
    open: past.open() - choices.cut,
    sample,
    seed: choices.seed,
    count_canceled: choices.count_canceled,
  }

  max_weeks = min(horizon_weeks, (last_calendar_day - today) / 7)
  outlook = forecast.project(futures, max_weeks)
  levels = in_order(choices.levels)
  var milestones = List<Milestone>()
  if outlook is :fan(fan) {
    milestones = levels.map(level => milestone(fan, today, level))
    prove milestones.map(given => given.confidence) == levels
    prove every given in milestones { is_first_met(given, futures, today) } by {
      forecast.zero_means_met(fan, futures, max_weeks, given.confidence)
    }
  }

  judged = choices.deadline.map(date => {
    day = date.day_number()
    Deadline { day, verdict: deadline.judge(day, past, futures, outlook is :fan(_), levels) }
  })

  Report {
    stages,
    history: past,
    cut: choices.cut,
    futures,
    forecast: outlook,
    milestones,
    deadline: judged,
  }
}

fn in_order(levels: [Confidence]) -> List<Confidence> {
  claim are_sorted_from(result, levels)

  Set.of(levels).keys().sorted()
}

fn milestone(fan: forecast.Fan, today: DayNumber, confidence: Confidence) -> Milestone {
  week = fan.finish_week(confidence) else return Milestone { confidence, day: none }
  Milestone { confidence, day: today + 7 * week }
}
