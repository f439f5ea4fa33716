// Writes the chart's bands as CSV, with a row for each day.
import csv
import ./report { Report }

pub fn render(report: Report) -> Text {
  var writer = csv.Writer.for_people(',', line_ending: :lf)
  writer.write_cell("date")
  for name in report.stages { writer.write_cell(name) }
  writer.end_row()

  for at, day in report.history.days {
    writer.write_cell("{report.history.date(at)}")
    for band in day.bands { writer.write_cell("{band}") }
    writer.end_row()
  }

  writer.take_text()
}
