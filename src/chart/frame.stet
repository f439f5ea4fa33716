// Where the plot is on the page, and where a day or a number of tickets falls on it.
import markup
import /src/report { Report }
import ./axis

pub const page_width = 1200
pub const left = 64.0
pub const right = 980.0
const plot_height = 420.0

pub data Frame { top: F64, first_day: Int, today: Int, most_tickets: Int }

pub fn Frame.new(report: Report) -> Frame {
  peak = report.history.days.map(day => day.bands.sum()).max() else panic("a history has a day")
  Frame {
    top: 130.0,
    first_day: report.history.first_day,
    today: report.history.last_day(),
    most_tickets: max(peak, 1),
  }
}

pub fn Frame.bottom(self) -> F64 { @top + plot_height }

fn Frame.past_day_width(self) -> F64 { (right - left) / F64(@today - @first_day + 1) }

// A day is placed at its end, which is when its bands are counted.
pub fn Frame.x(self, day: Int) -> F64 { left + F64(day - @first_day + 1) * @past_day_width() }

pub fn Frame.y(self, tickets: Int) -> F64 {
  @bottom() - plot_height * F64(tickets) / F64(@most_tickets)
}

pub fn Frame.point(self, day: Int, tickets: Int) -> Text { "{px(@x(day))},{px(@y(tickets))}" }

pub fn px(length: F64) -> Text { length.to_fixed(1) }

// Draws the grid, and labels both axes.
pub fn Frame.axes(self) -> Html {
  var parts = List<Html>()
  for tickets in 0..=@most_tickets by axis.count_step(@most_tickets) {
    y = @y(tickets)
    parts.push("""
      <path d="M{px(left)},{px(y)} H{px(right)}" stroke="#e3e7ec"/>
      <text x="{px(left - 8.0)}" y="{px(y + 4.0)}" text-anchor="end">{tickets.with_commas()}</text>

      """)
  }

  for tick in axis.date_ticks(@first_day, @today, @past_day_width()) {
    x = @x(tick.day)
    parts.push("""
      <path d="M{px(x)},{px(@bottom())} v6" stroke="#8792a1"/>
      <text x="{px(x)}" y="{px(@bottom() + 22.0)}" text-anchor="middle">{tick.label}</text>

      """)
  }

  """
    <g font-size="12" fill="#566170">{parts}</g>
    <path d="M{px(left)},{px(@bottom())} H{px(right)}" stroke="#8792a1"/>
    """
}
