// Puts the chart's parts together as an SVG file.
import markup
import /src/report { Report }
import /src/summary
import ./bands
import ./caption
import ./fan
import ./flags
import ./frame { Frame }
import ./heading
import ./page { px }

pub fn render(report: Report) -> Text {
  plot = Frame(report, heading.bottom(report))
  legend_bottom = plot.top + F64(report.stages.size) * bands.legend_row_height
  width = bands.legend_left + bands.legend_width(report) + 20.0
  height = px(max(caption.bottom(report, plot) + 24.0, legend_bottom + 96.0))
  image: Html = """
    <svg xmlns="http://www.w3.org/2000/svg" width="{width}" height="{height}" viewBox="0 0 {width} {height}"
      role="img" font-family="Helvetica, Arial, sans-serif" font-size="14" fill="#1d2733">
    <title>Work flow and finish dates</title>
    <desc>{summary.render(report)}</desc>
    <rect width="100%" height="100%" fill="#ffffff"/>
    {heading.draw(report)}
    {plot.axes()}
    {bands.draw(report, plot)}
    {draw_forecast(report, plot)}
    {bands.legend(report, plot.top)}
    </svg>

    """

  image.xml()
}

fn draw_forecast(report: Report, plot: Frame) -> Html {
  :fan(spreads) = report.forecast else return ""
  """
    {fan.draw(report, spreads, plot)}
    {flags.draw(report, plot)}
    {caption.draw(report, plot)}
    """
}
