// Explains the fan, below the plot.
import markup
import /src/forecast { future_count }
import /src/report { Report }
import /src/summary
import ./frame { Frame }
import ./page { left, px }

pub fn draw(report: Report, frame: Frame) -> Html {
  var texts = List<Html>()
  for row, line in lines(report, frame) {
    texts.push("""
      <text x="{px(left)}" y="{px(baseline(frame, row))}">{line}</text>

      """)
  }

  """
    <g font-size="12" fill="#566170">
    {texts}</g>
    """
}

// The baseline of the caption's last line. Its room is kept even if there's no fan.
pub fn bottom(report: Report, frame: Frame) -> F64 {
  baseline(frame, lines(report, frame).size - 1)
}

fn baseline(frame: Frame, row: Int) -> F64 { frame.bottom() + 54.0 + 18.0 * F64(row) }

fn lines(report: Report, frame: Frame) -> List<Html> {
  about_fan(report, frame) + [about_shades(report)] + about_cut(report)
}

fn about_fan(report: Report, frame: Frame) -> List<Html> {
  progress = if report.futures.count_canceled { "finished or canceled" } else { "finished" }
  goal: Html = if report.cut == 0 { ", which is today's total," } else { "" }
  shows: Html = "The fan shows work {progress}, less new work. It meets the dashed line{goal} when nothing is left open."
  if frame.is_to_scale { return [shows] }

  // After the words on cancellations, this would run into a long legend, so it gets its own line.
  scale: Html = "The forecast has its own time scale."
  if report.futures.count_canceled { [shows, scale] } else { ["{shows} {scale}"] }
}

fn about_shades(report: Report) -> Html {
  "Its shades hold the middle 40%, 70% and 90% of {future_count.with_commas()} futures, each made of past weeks drawn at random (seed {report.futures.seed})."
}

fn about_cut(report: Report) -> List<Html> {
  if summary.left_out(report) is none { return [] }
  cut = report.cut.with_noun("ticket", "tickets")
  ["The dashed line is {cut} below today's total, because the forecast leaves out that much work."]
}
