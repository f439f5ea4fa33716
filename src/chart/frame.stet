// Where the plot is on the page, and where a day or a number of tickets falls on it.
import markup
import /src/forecast { Confidence }
import /src/report { Report }
import ./axis
import ./page { left, px, right }

const plot_height = 420.0

// The fan's outermost shade ends at this level of confidence.
pub const fan_edge: Confidence = 95

// Each date that's marked has a row of its own above the plot, so that close dates can't overlap.
pub const flag_height = 20.0

pub data Frame {
  top: F64,
  first_day: Int,
  today: Int,
  fan_weeks: Int,    // This is 0 if there's no forecast.
  future_days: Int,  // How far the axis goes past today.
  deadline: Int?,    // A deadline is only marked if it was given a chance.
  today_x: F64,
  is_to_scale: Bool,  // Whether a day is as wide in the forecast as in the history.
  most_tickets: Int,
  goal: Int,  // Today's total, less any cut, which a future reaches when nothing is left open.
}

// The flags start below the heading, and the plot starts below them.
pub fn Frame.new(report: Report, heading_bottom: F64) -> Frame {
  peak = report.history.days.map(day => day.bands.sum()).max() else panic("a history has a day")
  today = report.history.last_day()
  fan_weeks = weeks_to_draw(report)
  deadline: Int? = if report.chance() is none { none } else { report.deadline?.day }
  future_days = days_to_draw(7 * fan_weeks, deadline.map(day => day - today))
  flag_rows = report.milestones.size + Int(deadline is not none)

  // Neither a long history nor a distant finish may squeeze the other out of sight.
  true_share = F64(future_days) / F64(future_days + report.history.days.size)
  future_share = if future_days == 0 { 0.0 } else { true_share.clamp(0.2, 0.65) }
  Frame {
    top: heading_bottom + 38.0 + flag_height * F64(max(flag_rows - 1, 0)),
    first_day: report.history.first_day,
    today,
    fan_weeks,
    future_days,
    deadline,
    today_x: right - future_share * (right - left),
    is_to_scale: future_share == true_share,
    most_tickets: max(peak, 1),
    goal: report.history.latest().sum() - report.cut,
  }
}

// Reaches to the fan's far edge, or to the most confident date if that's later.
fn weeks_to_draw(report: Report) -> Int {
  :fan(fan) = report.forecast else return 0
  highest = report.milestones.map(milestone => milestone.confidence).max() else fan_edge
  fan.finish_week(max(highest, fan_edge)) else (fan.weeks.size - 1)
}

// Goes on to a later deadline, unless that would leave the fan under half of the forecast's width.
fn days_to_draw(fan_days: Int, deadline_days: Int?) -> Int {
  if deadline_days is some(days) and fan_days < days <= 2 * fan_days { days } else { fan_days }
}

pub fn Frame.last_day(self) -> Int { @today + @future_days }

pub fn Frame.bottom(self) -> F64 { @top + plot_height }

fn Frame.past_day_width(self) -> F64 { (@today_x - left) / F64(@today - @first_day + 1) }

fn Frame.future_day_width(self) -> F64 { (right - @today_x) / F64(@future_days) }

// A day is placed at its end, which is when its bands are counted.
pub fn Frame.x(self, day: Int) -> F64 {
  @today_x + F64(day - @today) * if day <= @today { @past_day_width() } else { @future_day_width() }
}

pub fn Frame.y(self, tickets: Int) -> F64 {
  @bottom() - plot_height * F64(tickets) / F64(@most_tickets)
}

pub fn Frame.point(self, day: Int, tickets: Int) -> Text { "{px(@x(day))},{px(@y(tickets))}" }

fn Frame.date_ticks(self) -> List<axis.Tick> {
  end = @last_day()
  if @is_to_scale { return axis.date_ticks(@first_day, end, @past_day_width()) }

  // The two parts have their own ticks, which mustn't collide where they meet.
  past = axis.date_ticks(@first_day, @today, @past_day_width())
  future = axis.date_ticks(@today + 1, end, @future_day_width())
  last = past.last() else return future
  past + future.filter(tick => @x(tick.day) - @x(last.day) >= axis.label_width)
}

// Draws the grid, and labels both axes.
pub fn Frame.axes(self) -> Html {
  var parts = List<Html>()
  for tickets in 0..=@most_tickets by axis.count_step(@most_tickets) {
    y = @y(tickets)
    parts.push("""
      <path d="M{px(left)},{px(y)} H{px(right)}" stroke="#e3e7ec"/>
      <text x="{px(left - 8.0)}" y="{px(y + 4.0)}" text-anchor="end">{tickets.with_commas()}</text>

      """)
  }

  for tick in @date_ticks() {
    x = @x(tick.day)
    parts.push("""
      <path d="M{px(x)},{px(@bottom())} v6" stroke="#8792a1"/>
      <text x="{px(x)}" y="{px(@bottom() + 22.0)}" text-anchor="middle">{tick.label}</text>

      """)
  }

  """
    <g font-size="12" fill="#566170">{parts}</g>
    <path d="M{px(left)},{px(@bottom())} H{px(right)}" stroke="#8792a1"/>
    """
}
