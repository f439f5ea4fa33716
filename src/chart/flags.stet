// Draws a flag for each date and for the deadline, each in a row of its own above the plot.
import markup
import /src/report { Milestone, Report }
import /src/summary
import ./axis
import ./frame { Frame, flag_height }
import ./page { deadline_color, px, right }

// Later dates fly higher, and every label points left, so that no pole crosses a label. That goes
// for the deadline too, whose line is drawn first so that it hides no finish.
pub fn draw(report: Report, frame: Frame) -> Html {
  var flags = List<Html>(), deadline_row = report.milestones.size
  if frame.deadline is some(deadline) {
    deadline_row = report.milestones.count(given => given.day is some(day) and day <= deadline)
    flags.push(deadline_flag(frame, deadline, flag_baseline(frame, deadline_row)))
  }

  for at, milestone in report.milestones {
    row = if at < deadline_row { at } else { at + 1 }
    flags.push(flag(report, frame, milestone, flag_baseline(frame, row)))
  }

  Html.join(flags)
}

fn flag_baseline(frame: Frame, row: Int) -> F64 { frame.top - 12.0 - flag_height * F64(row) }

// A deadline that's beyond the axis gets an arrow at the right edge, in place of a line.
fn deadline_flag(frame: Frame, day: Int, baseline: F64) -> Html {
  is_beyond = day > frame.last_day()
  x = if is_beyond { right - 24.0 } else { frame.x(day) }
  (class, path) = if is_beyond {
    ("deadline-arrow", "M{px(x)},{px(baseline - 4.0)} h24 m-6,-5 l6,5 l-6,5")
  } else {
    ("deadline-line", "M{px(x)},{px(frame.bottom())} V{px(baseline - 12.0)}")
  }

  """
    <path class="{class}" d="{path}" fill="none" stroke="{deadline_color}" stroke-width="2"/>
    <text class="deadline-label" x="{px(x - 6.0)}" y="{px(baseline)}" text-anchor="end" font-size="13" font-weight="700" fill="{deadline_color}">Deadline {axis.spell_out(day)}</text>

    """
}

fn flag(report: Report, frame: Frame, milestone: Milestone, baseline: F64) -> Html {
  day = milestone.day else return label(milestone, "no date in sight", right, baseline)

  x = frame.x(day)
  y = px(frame.y(frame.goal))
  """
    <path d="M{px(x)},{y} V{px(baseline - 12.0)}" stroke="#1f6b52"/>
    <circle class="finish" cx="{px(x)}" cy="{y}" r="4" fill="#1f6b52" stroke="#ffffff"><title>{summary.wait(report, day)}</title></circle>
    {label(milestone, "by {axis.spell_out(day)}", x, baseline)}

    """
}

fn label(milestone: Milestone, words: Str, x: F64, baseline: F64) -> Html {
  """
    <text x="{px(x - 6.0)}" y="{px(baseline)}" text-anchor="end" font-size="13"><tspan font-weight="700" fill="#1f6b52">{milestone.confidence}%</tspan> {words}</text>
    """
}
