// Puts a report into words.
import time { Date }
import unicode
import ./deadline { Advice, Verdict }
import ./history
import ./pileup
import ./report { Milestone, Report }

// With fewer weeks than this, the futures vary much less than a real team does.
const enough_weeks = 5

// Fewer cancellations than this in one week are just weeding.
const least_purge = 5

pub fn render(report: Report) -> Text {
  // The summary ends with the table of dates, and then what it says of any deadline.
  claim report.milestones.is_empty()
    or result.ends_with(unicode.format_table(date_rows(report), [:right]) + deadline_part(report))

  stage_rows = List.filled_by(report.stages.size, stage => stage_row(report, stage))
  var text = "{open_work(report)}.\n\n{unicode.format_table(stage_rows, [:left, :right])}\n"
  for sentence in [pace(report), left_out(report), caveat(report)] {
    if sentence is some(line) { text.add("{line}\n") }
  }

  if not report.milestones.is_empty() {
    text.add("\n{unicode.format_table(date_rows(report), [:right])}")
  }

  text + deadline_part(report)
}

fn deadline_part(report: Report) -> Text {
  deadline = report.deadline else return ""
  sentence = "\n{judgment(deadline.verdict, "{Date.from_day_number(deadline.day)}")}\n"
  rows: List<List<Text>> =
    report.plans().map(plan => ["{plan.confidence}%", advice(report, plan.advice)])
  if rows.is_empty() { return sentence }
  text = "{sentence}\n{unicode.format_table(rows, [:right])}"
  meaning = started_meaning(report, report.stages[0]) else return text

  // A table of one cell treats a name's control characters as the table of stages does.
  "{text}\n{unicode.format_table([[meaning]], [:left])}"
}

// Says which tickets are started, if any advice counts some. The chart cuts a long name.
pub fn started_meaning(report: Report, first_stage: Str) -> Text? {
  if not report.plans().any(plan => plan.advice is :cut(cut) and cut.started > 0) { return none }
  "Started means any open stage but {first_stage}."
}

pub fn advice(report: Report, given: Advice) -> Text {
  match given {
    :on_time => "on time"
    :out_of_reach => "out of reach"
    :cut(cut) => {
      more = if report.cut > 0 { " more" } else { "" }
      started = if cut.started > 0 { " ({cut.started.with_commas()} started)" } else { "" }
      "cut {cut.tickets.with_commas()}{more}{started}"
    }
  }
}

// The chart and the summary each write the date in their own way.
pub fn judgment(verdict: Verdict, date: Str) -> Text {
  words: Text = match verdict {
    :already_past => "already past"
    :no_forecast => "no forecast"
    :too_near => "too near to judge"
    :chance(chance) => "{chance.percent}% chance in {chance.weeks.with_noun("whole week")}"
  }

  "Deadline {date}: {words}."
}

fn date_rows(report: Report) -> List<List<Text>> {
  claim result.size == report.milestones.size
  claim every i, given in report.milestones { result[i] == milestone_row(report, given) }

  report.milestones.map(milestone => milestone_row(report, milestone))
}

fn open_work(report: Report) -> Text {
  today = Date.from_day_number(report.history.last_day())
  "{report.history.open().with_noun("ticket", "tickets")} open on {today}"
}

// Says what the forecast rests on, or returns none if there isn't a whole week.
pub fn pace(report: Report) -> Text? {
  if report.futures.sample.is_empty() { return none }
  flow = history.total(report.futures.sample)
  period = if report.futures.sample.size == 1 {
    "week"
  } else {
    "{report.futures.sample.size} weeks"
  }

  opening = "In the last {period}, {flow.arrived.with_commas()} arrived"
  finished = "{with_verb(flow.finished)} finished"
  if not report.futures.count_canceled { return "{opening} and {finished}." }
  "{opening}, {finished} and {with_verb(flow.canceled)} canceled."
}

fn with_verb(count: Int) -> Text { count.with_noun("was", "were") }

// Says how many tickets were cut, if any were and there's a forecast.
pub fn left_out(report: Report) -> Text? {
  if report.cut == 0 or report.forecast is not :fan(_) { return none }
  "This forecast leaves out {report.cut.with_commas()} of the open tickets."
}

// Says why there are no dates, or why they're doubtful.
pub fn caveat(report: Report) -> Text? {
  match report.forecast {
    :nothing_open => "Nothing is open, so there's nothing to forecast."
    :too_little_history => "No date is promised: there isn't a whole week of history yet."
    :not_gaining => "No date is promised: work has arrived at least as fast as it was finished."
    :fan(_) if report.futures.sample.size < enough_weeks =>
      "That's little history, so treat these dates with caution."
    :fan(_) if purge(report) is some(tickets) =>
      "{tickets.with_commas()} were canceled in one week, so these dates may be too early."
    :fan(_) => none
  }
}

// Returns one week's cancellations, if they're most of those that the futures replay.
fn purge(report: Report) -> Size? {
  if not report.futures.count_canceled { return none }
  total = history.total(report.futures.sample).canceled
  most = try report.futures.sample.map(week => week.canceled).max()
  if most >= least_purge and 2 * most > total { most } else { none }
}

fn stage_row(report: Report, stage: Size) -> List<Text> {
  var row: List<Text> = [report.stages[stage], report.history.latest()[stage].with_commas()]
  if pileup_warning(report, stage) is some(warning) { row.push(warning) }
  row
}

pub fn pileup_warning(report: Report, stage: Size) -> Text? {
  gain = try pileup.gain(report.history, stage)
  "piling up: +{gain.with_commas()} in {pileup.weeks_watched} weeks"
}

fn milestone_row(report: Report, milestone: Milestone) -> List<Text> {
  // The level and the date that are printed are the milestone's own.
  claim result.size >= 2 and result[0] == "{milestone.confidence}%"
  claim if milestone.day is some(day) {
    result[1] == "by " + time.date_text(time.date_of_epoch_day(day))
  } else {
    result[1..] == ["no date in sight"]
  }

  level = "{milestone.confidence}%"
  day = milestone.day else return [level, "no date in sight"]
  [level, "by {Date.from_day_number(day)}", wait(report, day)]
}

pub fn wait(report: Report, day: Int) -> Text {
  "in {((day - report.history.last_day()) / 7).with_noun("week", "weeks")}"
}
