// Puts the chart's parts together as an SVG file.
import markup
import /src/report { Report }
import /src/summary
import ./axis
import ./bands
import ./fan
import ./frame { Frame, px }

pub fn render(report: Report) -> Text {
  plot = Frame(report)
  legend_bottom = plot.top + F64(report.stages.size) * bands.legend_row_height
  width = bands.legend_left + bands.legend_width(report) + 20.0
  height = px(max(plot.bottom(), legend_bottom) + 96.0)
  page: Html = """
    <svg xmlns="http://www.w3.org/2000/svg" width="{width}" height="{height}" viewBox="0 0 {width} {height}"
      role="img" font-family="Helvetica, Arial, sans-serif" font-size="14" fill="#1d2733">
    <title>Work flow and finish dates</title>
    <desc>{summary.render(report)}</desc>
    <rect width="100%" height="100%" fill="#ffffff"/>
    {heading(report)}
    {plot.axes()}
    {bands.draw(report, plot)}
    {fan.draw(report, plot)}
    {bands.legend(report, plot.top)}
    </svg>

    """

  page.xml()
}

fn heading(report: Report) -> Html {
  open = report.history.open().with_noun("ticket", "tickets")
  today = axis.spell_out(report.history.last_day())
  x = px(frame.left)
  """
    <text x="{x}" y="44" font-size="24" font-weight="700">Work flow and finish dates</text>
    <text x="{x}" y="70" fill="#566170">{open} open on {today}. {summary.pace(report) else ""}</text>
    <text x="{x}" y="92" font-weight="600">{summary.caveat(report) else ""}</text>
    """
}
