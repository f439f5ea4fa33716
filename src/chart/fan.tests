// These tests read the fan, the flags, the date axis and the text around them back from finished
// charts.
import time { Date }
import /src/testing/made_up { Story, Team }
import /src/report { Choices }
import /src/summary
import /src/testing/logs { header, rows_of, weekly_log }
import /src/workflow
import ./reading {
  Axes, Label, Point, attribute, between, elements, is_near, labels_of, number, of_class, point,
  points, sides, words_of,
}
import ./svg

fn spelled(day: Int) -> Text {
  date = Date.from_day_number(day)
  months = "Jan Feb Mar Apr May Jun Jul Aug Sep Oct Nov Dec".words().list()
  "{date.day} {months[date.month - 1]} {date.year}"
}

// A chart, with the report that it should show.
data Reading { report: Report, chart: Text, axes: Axes, weeks: Int }

fn Reading.new(take report: Report) -> Reading {
  chart = svg.render(report)
  days = report.history.days
  axes = Axes(chart, days.size, days.map(day => day.bands.sum()).max() else panic("there's a day"))

  // The fan is as long as the longest curve.
  curves = of_class(chart, "shade").map(shade => points(shade).size / 2)
    + of_class(chart, "level").map(line => points(line).size)
  Reading { report, chart, axes, weeks: (curves.max() else 1) - 1 }
}

fn Reading.today(self) -> Int { @report.history.last_day() }

// Returns the deadline's day, if it was given a chance.
fn Reading.deadline(self) -> Int? {
  given = try @report.deadline
  if given.verdict is :chance(_) { given.day } else { none }
}

// The axis reaches the end of the fan, and a later deadline if the fan keeps half of the width.
fn Reading.future_days(self) -> Int {
  reach = max(7 * @weeks, (@deadline() else @today()) - @today())
  if F64(7 * @weeks) < 0.5 * F64(reach) { 7 * @weeks } else { reach }
}

fn Reading.x(self, day: Int) -> F64 {
  if day <= @today() { return @axes.x(day - @report.history.first_day) }
  @axes.today_x + (@axes.right - @axes.today_x) * F64(day - @today()) / F64(@future_days())
}

// Returns the height at which this much work is still open, not counting what was cut.
fn Reading.y(self, open: Int) -> F64 {
  @axes.y(@report.history.latest().sum() - @report.cut - open)
}

// Whether a curve has one level's figure for every week, until another level finishes or the
// forecast stops.
fn Reading.follows(self, curve: [Point], level: Confidence, until: Confidence) -> Bool {
  :fan(fan) = @report.forecast else return false
  if curve.size != 1 + (fan.finish_week(until) else (fan.weeks.size - 1)) { return false }
  for week, corner in curve {
    if not is_near(corner.x, @x(@today() + 7 * week)) { return false }
    if not is_near(corner.y, @y(fan.weeks[week].at(level))) { return false }
  }

  true
}

fn Reading.check_fan(self) {
  shades = of_class(@chart, "shade")
  lines = of_class(@chart, "level")
  expect lines.size == @report.milestones.size
  expect shades.size == if @report.forecast is :fan(_) { 3 } else { 0 }
  for i, shade in shades {
    // The caption calls these the middle 90%, 70% and 40%.
    (low, high) = [(5, 95), (15, 85), (30, 70)][i]
    (lucky, unlucky) = sides(points(shade))
    expect @follows(lucky, low, until: high) and @follows(unlucky, high, until: high)
  }

  done = @report.history.latest()[@report.stages.size - 1]
  for i, given in @report.milestones {
    expect @follows(points(lines[i]), given.confidence, until: given.confidence)
    expect is_near(points(lines[i])[0].y, @axes.y(done))
  }

  if @chart.lines().first_where(line => line.contains("stroke-dasharray")) is some(goal) {
    expect is_near(number(between(goal, " V", " ")), @y(0))
  }
}

fn Reading.flag_labels(self) -> List<Str> {
  @chart.split_text("<text")
    .filter(text => text.contains("%</tspan>") and not text.contains("class=\"advice\""))
}

fn Reading.check_flags(self) {
  labels = @flag_labels()
  circles = of_class(@chart, "finish")
  expect labels.size == @report.milestones.size
  expect circles.size == @report.milestones.count(given => given.day is not none)
  for i, given in @report.milestones {
    words = given.day.map(day => "by {spelled(day)}") else "no date in sight"
    expect labels[i].contains(">{given.confidence}%</tspan> {words}</text>")
    if i > 0 {
      expect number(attribute(labels[i], "y")) < number(attribute(labels[i - 1], "y"))
    }

    day = given.day else continue

    // The flag stands on its date, at the very end of its level's curve.
    flag = Point { x: number(attribute(circles[i], "cx")), y: number(attribute(circles[i], "cy")) }
    expect is_near(flag.x, @x(day)) and is_near(flag.y, @y(0))
    expect points(of_class(@chart, "level")[i]).last() == flag
    expect is_near(number(attribute(labels[i], "x")) + 6.0, flag.x)
    expect @chart.contains(
      "<path d=\"M{attribute(circles[i], "cx")},{attribute(circles[i], "cy")} V"
    )
    expect circles[i].contains(">in {(day - @today()) / 7} week")
  }
}

fn Reading.check_deadline(self) {
  lines = of_class(@chart, "deadline-line")
  arrows = of_class(@chart, "deadline-arrow")
  labels = of_class(@chart, "deadline-label")
  day = @deadline() else {
    expect lines.size + arrows.size + labels.size == 0
    return
  }

  is_on_axis = day <= @today() + @future_days()
  expect lines.size == Int(is_on_axis) and arrows.size == Int(not is_on_axis)
  expect labels.map(label => words_of(label)) == ["Deadline {spelled(day)}"]
  path = attribute((lines + arrows)[0], "d")
  start = point(between(path, "M", " "))
  label = Point { x: number(attribute(labels[0], "x")), y: number(attribute(labels[0], "y")) }
  expect is_near(label.x + 6.0, start.x)
  if is_on_axis {
    expect is_near(start.x, @x(day)) and is_near(start.y, @axes.y(0))
    expect number(between(path, " V", " ")) < label.y
  } else {
    expect is_near(start.x + number(between(path, " h", " ")), @axes.right)
  }

  // Just the flags that are on time fly below the deadline's label.
  for i, flag in @flag_labels() {
    expect (number(attribute(flag, "y")) > label.y) == (@report.plans()[i].advice == :on_time)
  }
}

// A tick's label is a whole date, or the first day of a month or a year, with the rest left out.
fn names(label: Str, day: Int) -> Bool {
  date = spelled(day)
  date.starts_with("{label} ") or date == "1 {label}" or date == "1 Jan {label}"
}

fn Reading.check_dates(self) {
  first = @report.history.first_day
  days = List.filled_by(@today() + @future_days() - first + 1, at => first + at)
  ticks = @chart.lines().filter(line => line.contains("text-anchor=\"middle\""))
  expect not ticks.is_empty()
  for tick in ticks {
    x = number(attribute(tick, "x"))
    expect days.any(day => is_near(@x(day), x) and names(between(tick, ">", "<"), day))
  }

  share = (@axes.right - @axes.today_x) / (@axes.right - @axes.left)
  expect if @weeks == 0 { share == 0.0 } else { 0.1999 <= share <= 0.6501 }

  // Unless the caption says otherwise, a day is as wide in the forecast as in the history.
  if @weeks > 0 and not @chart.contains("its own time scale") {
    expect (@axes.x(days.size - 1) - @axes.right).abs() < 0.5
  }
}

// Returns the heading's bold sentences.
fn Reading.notes(self) -> List<Text> {
  lines = elements(@chart.replace("&#39;", "'"), "<text x=\"64.0\"")
  lines
    .filter(line => line.contains("font-weight=\"600\""))
    .map(line => between(line, ">", "<"))
    .filter(note => not note.is_empty())
}

// No label overlaps another or leaves the page, and the deadline's line strikes through none.
fn Reading.check_labels(self) {
  found = labels_of(@chart)
  expect found.size >= 6
  width = number(attribute(@chart, "width"))
  height = number(attribute(@chart, "height"))
  for i, label in found {
    expect 0.0 <= label.left
      and label.right <= width
      and 0.0 <= label.top
      and label.bottom <= height
    expect found[..i].filter(other => other.overlaps(label)) == []
  }

  for line in of_class(@chart, "deadline-line") {
    foot = point(between(line, "d=\"M", " "))
    top = number(between(line, " V", "\""))
    stroke = Label { words: "", left: foot.x - 1.0, right: foot.x + 1.0, top, bottom: foot.y }
    expect found.filter(label => label.overlaps(stroke)) == []
  }
}

// If any advice counts started tickets, a line below it all names the legend's first stage.
fn Reading.check_started(self) {
  found = labels_of(@chart)
  advice = of_class(@chart, "advice").map(label => words_of(label))
  notes = found.filter(label => label.words.starts_with("Started means"))
  if not advice.any(words => words.ends_with(" started)")) {
    expect notes == []
    return
  }

  name = words_of(elements(between(@chart, "<g transform=", "</g>"), "<text x=\"24\" y=\"13\"")[0])
  expect notes.map(note => note.words) == ["Started means any open stage but {name}."]
  expect found.all(label => not advice.has(label.words) or label.bottom <= notes[0].top)
}

fn check(report: Report) {
  reading = Reading(report)
  reading.check_fan()
  reading.check_flags()
  reading.check_deadline()
  reading.check_started()
  reading.check_labels()
  reading.check_dates()
  open = report.history.open().with_noun("ticket", "tickets")

  // The heading says what the summary does, whose words have their own test.
  pace = summary.pace(report) else ""
  expect reading.chart.contains("\">{open} open on {spelled(reading.today())}. {pace}</text>")
  judgment = report.deadline.map(given => summary.judgment(given.verdict, spelled(given.day)))
  sentences: List<Text?> = [summary.left_out(report), summary.caveat(report), judgment]
  expect reading.notes() == sentences.filter_map(sentence => sentence)
  expect of_class(reading.chart, "advice").map(label => words_of(label))
    == report.plans().map(plan => "{plan.confidence}% {summary.advice(report, plan.advice)}")

  // The caption only calls the dashed line today's total if it is.
  has_fan = report.forecast is :fan(_)
  cut = report.cut.with_noun("ticket", "tickets")
  expect reading.chart.contains("which is today") == (has_fan and report.cut == 0)
  expect reading.chart.contains(">The dashed line is {cut} below") == (has_fan and report.cut > 0)

  // It says what the fan shows, in either case.
  progress = if report.futures.count_canceled { "finished or canceled" } else { "finished" }
  expect reading.chart.contains(">The fan shows work {progress}, less new work. It meets")
    == has_fan
}

type Levels = List<Confidence> where 1 <= it.size <= 5
type DaysAhead = Int where -7 <= it <= 200

test "the fan and the flags show the forecast, for any team" (
  team: Team,
  levels: Levels,
  seed: u32,
  wanted_cut: u8,
  days_ahead: DaysAhead?,
) {
  set_time_limit(120s)
  story = Story(team)
  stages = workflow.parse(story.stages.join(","))
  check(report.build(story.log, Choices {
    stages,
    as_of: made_up.date(story.today()),
    levels,
    seed,
    deadline: days_ahead.map(days => made_up.date(story.today() + days)),
    cut: each(0, story.allowed_cut(wanted_cut)),
    count_canceled: each(false, true),
  }))
}

// This team finishes four tickets in one week and takes on two in the next, so it gains one a week.
fn slow_log(open: Int, stage: Str = "") -> Text {
  weekly_log(open + 2, [(0, 4), (2, 0)], "{made_up.date(0)}", stage)
}

test "a short fan after a long history still gets its share of the chart" {
  text = slow_log(3).replace("{made_up.date(0)}", "{made_up.date(-3000)}")
  findings = report.build(text, Choices { weeks: 2 })
  expect findings.forecast is :fan(_)
  check(findings)
}

test "a long fan rises all the way to its flags, or to the horizon" {
  set_time_limit(120s)
  (open, dated) = each((3, 4), (60, 4), (500, 2))
  findings = report.build(slow_log(open), Choices { levels: [10, 50, 85, 99] })
  expect findings.milestones.count(given => given.day is not none) == dated
  check(findings)
}

test "a deadline is marked wherever it falls: among the flags, on one, or after them all" {
  set_time_limit(120s)
  days = each(7, 10, 14, 40, 200, 400, 3646)
  check(report.build(slow_log(8), Choices { cut: each(0, 3), deadline: made_up.date(14 + days) }))
}

test "a deadline is marked on a fan that reaches the horizon, even in the days after it" {
  set_time_limit(120s)
  deadline = made_up.date(14 + each(7, 3646))
  check(report.build(slow_log(500), Choices { levels: [10, 85, 99], deadline }))
}

test "long advice for every level fits on the page, beside a long legend" {
  set_time_limit(120s)
  text = slow_log(3000, stage: "S1")
  stages = workflow.parse(List.filled_by(14, stage => "S{stage},").join("") + "Done")
  levels: List<Confidence> = List.filled_by(99, i => i + 1)
  findings =
    report.build(text, Choices { stages, levels, cut: 1000, deadline: made_up.date(14 + 70) })
  expect svg.render(findings).contains(" more (1,9")
  check(findings)
}

test "the first stage is named below the advice, however long its name is" {
  set_time_limit(120s)
  name = each("To do", "W".repeat(18), "W".repeat(200))
  text = slow_log(8, stage: "Doing")
  findings = report.build(text, Choices {
    stages: workflow.parse("{name},Doing,Done"),
    levels: List.filled_by(each(1, 4, 12), i => 50 + i),
    deadline: made_up.date(14 + 21),
  })

  expect svg.render(findings).contains(" started)</text>")
  check(findings)
}

test "the caption for --count-canceled keeps clear of the warnings in a long legend" {
  stages = List.filled_by(14, stage => "S{stage}")
  var text = "{header}{made_up.date(-3000)},first,created,\n"
  text.add(rows_of("{made_up.date(0)}", 0, 79, "created,"))
  for ticket in 0..80 {
    // Each week, every open stage but the first gains a ticket, and seven are finished.
    stage = stages.get(1 + ticket % 20) else "Done"
    text.add("{made_up.date(7 + 7 * (ticket / 20))},T{ticket},moved,{stage}\n")
  }

  findings = report.build(text, Choices {
    stages: workflow.parse("{stages.join(",")},Done"),
    weeks: 4,
    cut: each(0, 1),
    count_canceled: true,
  })

  chart = svg.render(findings)
  expect chart.count(">piling up") == 13 and chart.contains("The forecast has its own time scale.<")
  check(findings)
}
