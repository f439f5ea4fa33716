// Chooses round numbers and dates to label the chart's axes.
import time { Date, DayNumber }

// Returns the least of 1, 2, 5, 10, 20 and so on that reaches `highest` within eight steps.
pub fn count_step(highest: Int) -> Int {
  var power = 1
  loop {
    for factor in [1, 2, 5] {
      if 8 * factor * power >= highest { return factor * power }
    }

    power *= 10
  }
}

table Interval | days: F64 {
  day          | 1.0
  week         | 7.0
  month        | 30.0
  quarter      | 91.0
  year         | 365.0
  two_years    | 730.0
  five_years   | 1_826.0
  fifty_years  | 18_262.0
  millennium   | 365_242.0
}

fn Interval.starts_on(self, date: Date) -> Bool {
  is_new_year = date.month == 1 and date.day == 1
  match self {
    :day => true
    :week => date.weekday() == 1
    :month => date.day == 1
    :quarter => date.day == 1 and date.month % 3 == 1
    :year => is_new_year
    :two_years => is_new_year and date.year % 2 == 0
    :five_years => is_new_year and date.year % 5 == 0
    :fifty_years => is_new_year and date.year % 50 == 0
    :millennium => is_new_year and date.year % 1000 == 0
  }
}

fn Interval.label(self, date: Date) -> Text {
  match self {
    :day | :week => "{date.day} {month_name(date)}"
    :month | :quarter => "{month_name(date)} {date.year}"
    :year | :two_years | :five_years | :fifty_years | :millennium => "{date.year}"
  }
}

fn month_name(date: Date) -> Str { time.month_names[date.month - 1].first_bytes(3) }

pub fn spell_out(day: DayNumber) -> Text {
  date = Date.from_day_number(day)
  "{date.day} {month_name(date)} {date.year}"
}

pub data Tick { day: Int, label: Text }

// The room that a date's label needs, in pixels.
pub const label_width = 64.0

// Labels the days from first to last, as finely as there's room for.
pub fn date_ticks(first: Int, last: Int, pixels_per_day: F64) -> List<Tick> {
  interval = Interval.all.first_where(each => each.days * pixels_per_day >= label_width)
    else Interval.millennium

  var ticks = List<Tick>()
  for day in first..=last {
    date = Date.from_day_number(day)
    if interval.starts_on(date) { ticks.push(Tick { day, label: interval.label(date) }) }
  }

  ticks
}

expect [0, 8, 9, 40, 41, 136].map(highest => count_step(highest)) == [1, 1, 2, 5, 10, 20]

test "ticks get coarser as the days get narrower" {
  expect date_ticks(0, 1, 100.0).map(tick => tick.label).join(", ") == "1 Jan, 2 Jan"
  expect date_ticks(0, 14, 10.0).map(tick => tick.label).join(", ") == "5 Jan, 12 Jan"
  expect date_ticks(1, 200, 1.0).map(tick => tick.label).join(", ") == "Apr 1970, Jul 1970"
  expect date_ticks(0, 400, 0.2).map(tick => tick.label).join(", ") == "1970, 1971"
}

// Labels the years up to 9999, with a year as wide as this many pixels.
fn year_labels(first_year: Int, pixels_per_year: F64) -> Text {
  first = Date.of(first_year, 1, 1) else panic("that's a date")
  date_ticks(first.day_number(), 2_932_896, pixels_per_year / 365.0)
    .map(tick => tick.label)
    .join(" ")
}

test "a history of many years has one tick for each round year" {
  expect year_labels(9993, 40.0) == "9994 9996 9998"
  expect year_labels(9984, 20.0) == "9985 9990 9995"
  expect year_labels(9840, 2.0) == "9850 9900 9950"
  expect year_labels(7999, each(0.1, 0.01)) == "8000 9000"
}
