import time
import /src/report { Choices }
import /src/testing/logs { header, weekly_log }
import /src/workflow
import ./reading { outlines, point }

fn chart_of(text: Str, choices: Choices = Choices {}) -> Text {
  render(report.build(text, choices))
}

test "the bands are stacked without gaps, with finished work at the bottom" {
  chart = chart_of(header + "2026-01-01,a,created,\n2026-01-01,b,created,\n2026-01-02,a,moved,Done")
  expect outlines(chart, "band") == [
    "64.0,130.0 980.0,130.0 980.0,340.0 522.0,550.0 64.0,550.0",
    "64.0,550.0 522.0,550.0 980.0,340.0 980.0,550.0 64.0,550.0",
  ]
  expect outlines(chart, "pileup").is_empty()
}

test "a stage that's piling up is hatched, and named in the legend" {
  chart = chart_of(
    header + """
      2026-01-01,a,created,Done
      2026-01-08,b,created,Review
      2026-01-15,c,created,Review
      2026-01-29,d,created,Review
      """
  )
  expect outlines(chart, "pileup").size == 1
  expect chart.contains(">piling up: +3 in 4 weeks</text>")
}

test "a stage's name can't add markup, and a long one is cut short" {
  chart =
    chart_of(header + "2026-01-01,a,created,<script>&\u{1} and much more\n2026-01-01,a,moved,Done")
  expect not chart.contains("<script") and not chart.contains("\u{1}")
  expect chart.contains("…</text>")
}

test "a single day with no live tickets can be drawn" {
  chart =
    chart_of(header + "2026-01-01,a,created,\n2026-01-01,a,moved,Done\n2026-01-01,a,canceled,")
  expect outlines(chart, "band")[0] == "64.0,550.0 980.0,550.0 980.0,550.0 64.0,550.0"
}

// This team finishes one of its tickets in its first week.
fn steady_log(tickets: Int, start: Str = "2026-01-01") -> Text {
  weekly_log(tickets, [(0, 1)], start, stage: "")
}

test "a level's line runs from the finished band to its date, on today's total" {
  chart = chart_of(steady_log(2), Choices { levels: [85] })
  expect outlines(chart, "level") == ["552.5,340.0 980.0,130.0"]
  expect chart.contains("<circle class=\"finish\" cx=\"980.0\" cy=\"130.0\"")
  expect chart.contains(">85%</tspan> by 15 Jan 2026</text>")
  expect not chart.contains("its own time scale")
}

test "with a cut, the line still starts from the finished band, and ends that much lower" {
  chart = chart_of(steady_log(4), Choices { levels: [85], cut: 2 })
  expect outlines(chart, "level") == ["552.5,467.0 980.0,362.0"]
  expect chart.contains("<path d=\"M552.5,572.0 V362.0 H980.0\"")
  expect chart.contains(">This forecast leaves out 2 of the open tickets.</text>")
  expect chart.contains(">The dashed line is 2 tickets below today")
}

test "the axis extends to a deadline until the fan has half of the width, and then there's an arrow" {
  // The fan is a week long, and ends on the 15th.
  extended = chart_of(steady_log(2), Choices { levels: [85], deadline: time.Date.of(2026, 1, 22) })
  expect outlines(extended, "level") == ["397.1,404.0 688.5,194.0"]
  expect extended.contains("class=\"deadline-line\" d=\"M980.0,614.0 V")

  kept = chart_of(steady_log(2), Choices { levels: [85], deadline: time.Date.of(2026, 1, 23) })
  expect outlines(kept, "level") == ["552.5,404.0 980.0,194.0"]
  expect kept.contains("deadline-arrow") and not kept.contains("deadline-line")
  expect kept.contains(">Deadline 23 Jan 2026</text>")
}

test "a team that isn't gaining gets the reason, and no fan or dates" {
  chart = chart_of(steady_log(2) + "2026-01-08,new,created,")
  expect chart.contains(">No date is promised: work has arrived at least as fast")
  expect outlines(chart, "shade").is_empty() and not chart.contains("%</tspan>")
}

test "a fan that doesn't finish is shaded to the edge of the plot, on both of its sides" {
  chart = chart_of(steady_log(300), Choices { as_of: time.Date.of(2026, 1, 15) })
  expect chart.contains(">95%</tspan> no date in sight</text>")
  expect chart.contains("its own time scale")
  expect outlines(chart, "shade").map(points => points.count(" 980.0,")) == [2, 2, 2]
}

test "a log that ends with the calendar can be drawn" {
  chart = chart_of(steady_log(2, "9999-12-24"))
  expect chart.count("</tspan> no date in sight") == 4
}

// A stage that's none cancels the ticket, and reopens it.
data Row { day: u8, ticket: Ticket, stage: Stage? }
type Ticket = a | b | c | d
type Stage = backlog | doing | done

test "whatever the log, the bands stay inside the plot" (rows: List<Row>) {
  var text = header + Ticket.all.map(ticket => "1970-01-01,{ticket.name},created,\n").join("")
  for row in rows.sorted_by(row => row.day) {
    start = "{time.Date.from_day_number(row.day)},{row.ticket.name}"
    if row.stage is some(stage) {
      text.add("{start},moved,{stage.name}\n")
    } else {
      text.add("{start},canceled,\n{start},reopened,\n")
    }
  }

  chart = chart_of(text, Choices { stages: workflow.parse("backlog,doing,done") })
  for corner in outlines(chart, "band")
      .flat_map(outline => outline.words().map(word => point(word))) {
    expect 64.0 <= corner.x <= 980.0 and 130.0 <= corner.y <= 610.0
  }

  expect not chart.contains("NaN") and not chart.contains("inf")
}
