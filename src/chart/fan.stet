// Draws the forecast. It shows progress less new work, so each future starts from the top of the
// finished band, and reaches the level of today's total, less any cut, on the day that nothing is
// left open.
import markup
import /src/forecast { Confidence, Fan }
import /src/report { Milestone, Report }
import /src/summary
import ./axis
import ./frame { Frame, fan_edge, flag_height }
import ./page { deadline_color, left, px, right }

// Each shade runs from one of these levels to its opposite, such as from 85% to 15%.
const shades: [Confidence; 3] = [fan_edge, 85, 70]

pub fn draw(report: Report, frame: Frame) -> Html {
  :fan(fan) = report.forecast else return ""
  goal = report.history.latest().sum() - report.cut

  var parts = List<Html>()
  for level in shades {
    end = last_week(fan, frame, level)
    lucky = curve(fan, frame, goal, 100 - level, end)
    points = lucky + curve(fan, frame, goal, level, end).reversed()
    parts.push("""
      <polygon class="shade" points="{points.join(" ")}" fill="#2e8b6b" opacity="0.18"/>

      """)
  }

  for milestone in report.milestones {
    end = last_week(fan, frame, milestone.confidence)
    points = curve(fan, frame, goal, milestone.confidence, end)
    parts.push("""
      <polyline class="level" points="{points.join(" ")}" fill="none" stroke="#1f6b52" stroke-linejoin="round"/>

      """)
  }

  flags = flags_of(report, frame, goal)
  x = px(frame.today_x)

  // An unlucky future can fall below the axis, so the fan is clipped there.
  """
    <clipPath id="plot"><rect width="{px(right + 2.0)}" height="{px(frame.bottom())}"/></clipPath>
    <g clip-path="url(#plot)">{parts}</g>
    <path d="M{x},{px(frame.bottom())} V{px(frame.y(goal))} H{px(right)}" fill="none" stroke="#566170" stroke-dasharray="4 3"/>
    <text x="{px(forecast_label_x(frame))}" y="{px(frame.bottom() - 8.0)}" font-size="12" fill="#566170">Forecast</text>
    {flags}
    {caption(report, frame)}
    """
}

// The word "Forecast" steps past a deadline's line that would strike through it.
fn forecast_label_x(frame: Frame) -> F64 {
  line_x = frame.x(frame.deadline else frame.today)
  8.0 + if line_x < frame.today_x + 72.0 { line_x } else { frame.today_x }
}

fn last_week(fan: Fan, frame: Frame, confidence: Confidence) -> Int {
  fan.finish_week(confidence) else frame.fan_weeks
}

// Follows the progress that this share of the futures had made, from today to the week `end`.
fn curve(fan: Fan, frame: Frame, goal: Int, confidence: Confidence, end: Int) -> List<Text> {
  List.filled_by(end + 1, week => {
    frame.point(frame.today + 7 * week, goal - fan.weeks[week].at(confidence))
  })
}

// Later dates fly higher, and every label points left, so that no pole crosses a label. That goes
// for the deadline too, whose line is drawn first so that it hides no finish.
fn flags_of(report: Report, frame: Frame, goal: Int) -> List<Html> {
  var flags = List<Html>(), deadline_row = report.milestones.size
  if frame.deadline is some(deadline) {
    deadline_row = report.milestones.count(given => given.day is some(day) and day <= deadline)
    flags.push(deadline_flag(frame, deadline, flag_baseline(frame, deadline_row)))
  }

  for at, milestone in report.milestones {
    row = if at < deadline_row { at } else { at + 1 }
    flags.push(flag(report, frame, goal, milestone, flag_baseline(frame, row)))
  }

  flags
}

fn flag_baseline(frame: Frame, row: Int) -> F64 { frame.top - 12.0 - flag_height * F64(row) }

// A deadline that's beyond the axis gets an arrow at the right edge, in place of a line.
fn deadline_flag(frame: Frame, day: Int, baseline: F64) -> Html {
  is_beyond = day > frame.last_day()
  x = if is_beyond { right - 24.0 } else { frame.x(day) }
  (class, path) = if is_beyond {
    ("deadline-arrow", "M{px(x)},{px(baseline - 4.0)} h24 m-6,-5 l6,5 l-6,5")
  } else {
    ("deadline-line", "M{px(x)},{px(frame.bottom())} V{px(baseline - 12.0)}")
  }

  """
    <path class="{class}" d="{path}" fill="none" stroke="{deadline_color}" stroke-width="2"/>
    <text class="deadline-label" x="{px(x - 6.0)}" y="{px(baseline)}" text-anchor="end" font-size="13" font-weight="700" fill="{deadline_color}">Deadline {axis.spell_out(day)}</text>

    """
}

fn flag(report: Report, frame: Frame, goal: Int, milestone: Milestone, baseline: F64) -> Html {
  day = milestone.day else return label(milestone, "no date in sight", right, baseline)

  x = frame.x(day)
  y = px(frame.y(goal))
  """
    <path d="M{px(x)},{y} V{px(baseline - 12.0)}" stroke="#1f6b52"/>
    <circle class="finish" cx="{px(x)}" cy="{y}" r="4" fill="#1f6b52" stroke="#ffffff"><title>{summary.wait(report, day)}</title></circle>
    {label(milestone, "by {axis.spell_out(day)}", x, baseline)}

    """
}

fn label(milestone: Milestone, words: Str, x: F64, baseline: F64) -> Html {
  """
    <text x="{px(x - 6.0)}" y="{px(baseline)}" text-anchor="end" font-size="13"><tspan font-weight="700" fill="#1f6b52">{milestone.confidence}%</tspan> {words}</text>
    """
}

fn caption(report: Report, frame: Frame) -> Html {
  var lines = List<Html>()
  for row, line in caption_lines(report, frame) {
    lines.push("""
      <text x="{px(left)}" y="{px(caption_y(frame, row))}">{line}</text>

      """)
  }

  """
    <g font-size="12" fill="#566170">
    {lines}</g>
    """
}

fn caption_lines(report: Report, frame: Frame) -> List<Html> {
  progress = if report.futures.count_canceled { "finished or canceled" } else { "finished" }
  goal: Html = if report.cut == 0 { ", which is today's total," } else { "" }
  var lines: List<Html> = [
    "The fan shows work {progress}, less new work. It meets the dashed line{goal} when nothing is left open.",
    "Its shades hold the middle 40%, 70% and 90% of {forecast.future_count.with_commas()} futures, each made of past weeks drawn at random (seed {report.futures.seed}).",
  ]
  if not frame.is_to_scale {
    // After the words on cancellations, this would run into a long legend, so it gets its own line.
    scale: Html = "The forecast has its own time scale."
    if report.futures.count_canceled {
      lines.insert(1, scale)
    } else {
      lines[0] = "{lines[0]} {scale}"
    }
  }

  if summary.left_out(report) is not none {
    cut = report.cut.with_noun("ticket", "tickets")
    lines.push(
      "The dashed line is {cut} below today's total, because the forecast leaves out that much work."
    )
  }

  lines
}

fn caption_y(frame: Frame, row: Int) -> F64 { frame.bottom() + 54.0 + 18.0 * F64(row) }

// The baseline of the caption's last line. Its room is kept even if there's no fan.
pub fn caption_bottom(report: Report, frame: Frame) -> F64 {
  caption_y(frame, caption_lines(report, frame).size - 1)
}
