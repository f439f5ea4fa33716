import /src/report { Choices }

fn chart_of(rows: Str, choices: Choices = Choices {}) -> Text {
  render(report.build("date,ticket,event,stage\n" + rows, choices))
}

// Returns the points of each shape that has this class.
fn shapes(chart: Str, class: Str) -> List<Text> {
  pieces = chart.split_text("class=\"{class}\" points=\"").list()
  pieces[1..].map(piece => copy piece.cut('"').0)
}

test "the bands are stacked without gaps, with finished work at the bottom" {
  chart = chart_of("2026-01-01,a,created,\n2026-01-01,b,created,\n2026-01-02,a,moved,Done")
  expect shapes(chart, "band") == [
    "64.0,130.0 980.0,130.0 980.0,340.0 522.0,550.0 64.0,550.0",
    "64.0,550.0 522.0,550.0 980.0,340.0 980.0,550.0 64.0,550.0",
  ]
  expect shapes(chart, "pileup").is_empty()
}

test "a stage that's piling up is hatched, and named in the legend" {
  chart = chart_of("""
    2026-01-01,a,created,Done
    2026-01-08,b,created,Review
    2026-01-15,c,created,Review
    2026-01-29,d,created,Review
    """)
  expect shapes(chart, "pileup").size == 1
  expect chart.contains(">piling up: +3 in 4 weeks</text>")
}

test "a stage's name can't add markup, and a long one is cut short" {
  chart = chart_of("2026-01-01,a,created,<script>&\u{1} and much more\n2026-01-01,a,moved,Done")
  expect not chart.contains("<script") and not chart.contains("\u{1}")
  expect chart.contains("…</text>")
}

test "a single day with no live tickets can be drawn" {
  chart = chart_of("2026-01-01,a,created,\n2026-01-01,a,moved,Done\n2026-01-01,a,canceled,")
  expect shapes(chart, "band")[0] == "64.0,550.0 980.0,550.0 980.0,550.0 64.0,550.0"
}
