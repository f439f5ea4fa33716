// These tests read the bands back from the charts of made-up teams.
import /src/testing/made_up { Story, Team }
import /src/report { Choices }
import /src/testing/logs { header, rows_of }
import /src/workflow
import ./reading {
  Axes, attribute, between, elements, height_at, is_near, number, of_class, point, points, sides,
}
import ./svg

fn chart_of(story: Story) -> Text {
  stages = workflow.parse(story.stages.join(","))
  svg.render(report.build(story.log, Choices { stages, as_of: made_up.date(story.today()) }))
}

fn axes_of(chart: Str, story: Story) -> Axes {
  Axes(
    chart,
    story.days.size,
    story.days.map(day => day.bands.sum()).max() else panic("there's a day"),
  )
}

// Whether a shape covers just this stage's tickets, from the end of one day until today.
fn covers(shape: Str, story: Story, axes: Axes, stage: Size, from: Int) -> Bool {
  (top, bottom) = sides(points(shape))
  for (side, first_stage) in [(top, stage), (bottom, stage + 1)] {
    if not is_near(side[0].x, axes.x(from)) or side[side.size - 1].x != axes.today_x {
      return false
    }

    for day in from..=story.today() {
      tickets = story.days[max(day, 0)].bands[first_stage..].sum()
      if not is_near(height_at(side, axes.x(day)), axes.y(tickets)) { return false }
    }
  }

  true
}

test "on every day, each band is as tall as its count, and the axis says so" (team: Team) {
  set_time_limit(120s)
  story = Story(team)
  chart = chart_of(story)
  axes = axes_of(chart, story)
  shapes = of_class(chart, "band")
  expect shapes.map(shape => between(shape, "<title>", "<")) == story.stages
  for stage, shape in shapes { expect covers(shape, story, axes, stage, from: -1) }

  lines = chart.lines()
  expect chart.count("stroke=\"#e3e7ec\"") >= 2
  for i, line in lines {
    if not line.contains("stroke=\"#e3e7ec\"") { continue }
    tickets = between(lines[i + 1], ">", "<").to_int() else panic("a grid line has a count")
    expect is_near(point(between(line, "d=\"M", " ")).y, axes.y(tickets))
  }
}

test "the legend and the hatching match the bands, and finished work has its own color" (
  team: Team,
) {
  set_time_limit(120s)
  story = Story(team)
  chart = chart_of(story)
  colors = of_class(chart, "band").map(shape => attribute(shape, "fill"))
  rows = chart.split_text("<g transform=").list()
  expect rows.size == 1 + story.stages.size
  for stage, row in rows[1..] {
    expect number(between(row, " ", ")")) + 30.0 < number(attribute(chart, "height"))
    expect attribute(row, "fill") == colors[stage]
    expect row.contains(">{story.stages[stage]}</text>")
    expect row.contains(">{story.latest()[stage]}</text>")
    expect row.contains("url(#hatch)") == (story.warning(stage) is not none)
    if story.warning(stage) is some(warning) { expect row.contains(">{warning}</text>") }
    expect colors[max(stage - 6, 0)..stage].count(other => other == colors[stage]) == 0
  }

  expect colors.count(other => other == colors[colors.size - 1]) == 1

  piles = List
    .filled_by(story.stages.size, stage => stage)
    .filter(stage => story.warning(stage) is not none)
  hatches = of_class(chart, "pileup")
  expect hatches.size == piles.size
  for i, stage in piles {
    expect covers(hatches[i], story, axes_of(chart, story), stage, from: story.today() - 28)
  }
}

test "if every open stage of a wide board piles up, each is hatched where it is" {
  var text = copy header
  stages = List.filled_by(12, stage => "S{stage}")
  for day in 0..29 {
    for stage in 0..11 {
      text.add("{made_up.date(day)},{stage}-{day},created,{stages[stage]}\n")
    }
  }

  chart = svg.render(report.build(text, Choices { stages: workflow.parse(stages.join(",")) }))
  axes = Axes(chart, 29, 11 * 29)
  hatches = of_class(chart, "pileup")
  expect hatches.size == 11 and chart.count(">piling up: +28 in 4 weeks<") == 11
  for stage, hatch in hatches {
    (top, bottom) = sides(points(hatch))
    for day in 0..29 {
      expect is_near(height_at(top, axes.x(day)), axes.y((11 - stage) * (day + 1)))
      expect is_near(height_at(bottom, axes.x(day)), axes.y((10 - stage) * (day + 1)))
    }
  }
}

test "the page grows to hold a long legend" {
  stages = workflow.parse(List.filled_by(30, stage => "S{stage}").join(","))
  chart = svg.render(report.build("{header}2026-01-01,a,created,", Choices { stages }))
  rows = elements(chart, "translate(")
  expect rows.size == 30
  expect number(between(rows[29], " ", ")")) + 30.0 < number(attribute(chart, "height"))
}

// How wide some letters are in Helvetica, in thousandths of the font's size. Digits are 556.
table Letter | text: Str | width: Int {
  i          | "i"       | 222
  e          | "e"       | 556
  r          | "R"       | 722
  m          | "m"       | 833
  w          | "W"       | 944
  zhe        | "Ж"       | 923
  han        | "漢"      | 1000
  dots       | "…"       | 1000
}

fn width_of(text: Str) -> F64 {
  14.0 / 1000.0 * F64(Letter.all.sum(letter => text.count(letter.text) * letter.width))
}

// Returns a chart whose first stage has this name, and this many tickets.
fn chart_with(name: Str, tickets: Size) -> Text {
  rows = rows_of("2026-01-01", 1, tickets, "created,")
  stages = workflow.parse("{name},Done")
  svg.render(report.build(header + rows, Choices { stages }))
}

// Returns the name and the count in the legend's first row.
fn legend_texts(chart: Str) -> List<Text> {
  elements(between(chart, "<g transform=", "</g>"), "<text")
}

fn x_of(element: Str) -> F64 { number(attribute(element, "x")) }

test "a name in capitals doesn't run into its count" {
  texts = legend_texts(chart_with("READY FOR REVIEW", 31))

  // In 14-pixel Helvetica, this name is 140 pixels wide, and the count is 16.
  expect x_of(texts[1]) - x_of(texts[0]) > 140.0 + 16.0
}

type Repeats = Int where 1 <= it <= 24

test "any name ends before its count begins, and the count is on the page" (
  start: List<Letter>,
  last: Letter,
  repeats: Repeats,
) {
  name = start.map(letter => letter.text).join("") + last.text.repeat(repeats)
  chart = chart_with(name, each(1, 31, 1000))
  [label, count] = legend_texts(chart)[..] else panic("a row has a name and a count")
  name_end = x_of(label) + width_of(between(label, ">", "<"))
  count_start = x_of(count) - 14.0 * 0.556 * F64(between(count, ">", "<").size)
  expect name_end < count_start
  expect number(between(chart, "translate(", " ")) + x_of(count) < number(attribute(chart, "width"))
}
