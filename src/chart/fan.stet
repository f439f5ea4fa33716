// Draws the forecast. It shows progress less new work, so each future starts from the top of the
// finished band, and reaches the level of today's total, less any cut, on the day that nothing is
// left open.
import markup
import /src/forecast { Confidence, Fan }
import /src/report { Report }
import ./frame { Frame, fan_edge }
import ./page { px, right }

// Each shade runs from one of these levels to its opposite, such as from 85% to 15%.
const shades: [Confidence; 3] = [fan_edge, 85, 70]

pub fn draw(report: Report, fan: Fan, frame: Frame) -> Html {
  var parts = List<Html>()
  for level in shades {
    end = last_week(fan, frame, level)
    lucky = curve(fan, frame, 100 - level, end)
    points = lucky + curve(fan, frame, level, end).reversed()
    parts.push("""
      <polygon class="shade" points="{points.join(" ")}" fill="#2e8b6b" opacity="0.18"/>

      """)
  }

  for milestone in report.milestones {
    end = last_week(fan, frame, milestone.confidence)
    points = curve(fan, frame, milestone.confidence, end)
    parts.push("""
      <polyline class="level" points="{points.join(" ")}" fill="none" stroke="#1f6b52" stroke-linejoin="round"/>

      """)
  }

  x = px(frame.today_x)

  // An unlucky future can fall below the axis, so the fan is clipped there.
  """
    <clipPath id="plot"><rect width="{px(right + 2.0)}" height="{px(frame.bottom())}"/></clipPath>
    <g clip-path="url(#plot)">{parts}</g>
    <path d="M{x},{px(frame.bottom())} V{px(frame.y(frame.goal))} H{px(right)}" fill="none" stroke="#566170" stroke-dasharray="4 3"/>
    <text x="{px(forecast_label_x(frame))}" y="{px(frame.bottom() - 8.0)}" font-size="12" fill="#566170">Forecast</text>
    """
}

// The word "Forecast" steps past a deadline's line that would strike through it.
fn forecast_label_x(frame: Frame) -> F64 {
  line_x = frame.x(frame.deadline else frame.today)
  8.0 + if line_x < frame.today_x + 72.0 { line_x } else { frame.today_x }
}

fn last_week(fan: Fan, frame: Frame, confidence: Confidence) -> Int {
  fan.finish_week(confidence) else frame.fan_weeks
}

// Follows the progress that this share of the futures had made, from today to the week `end`.
fn curve(fan: Fan, frame: Frame, confidence: Confidence, end: Int) -> List<Text> {
  List.filled_by(end + 1, week => {
    frame.point(frame.today + 7 * week, frame.goal - fan.weeks[week].at(confidence))
  })
}
