// Writes the logs that tests spell out. For a log that's drawn at random, see made_up.tests.
import time { Date }

pub const header = "date,ticket,event,stage\n"

// Writes the rows in which this happens to each ticket from `first` to `last`.
pub fn rows_of(date: Str, first: Int, last: Int, event: Str) -> Text {
  List.filled_by(last - first + 1, at => "{date},T{first + at},{event}\n").join("")
}

// Writes a log that opens with a backlog, and then has these arrivals and completions each week.
// Tickets are created in `stage`, which may be blank, and the oldest are finished first.
pub fn weekly_log(
  backlog: Int,
  weeks: [(Int, Int)],
  start: Str = "2026-01-04",
  stage: Str = "Backlog",
) -> Text {
  var date = Date.parse(start) else panic("that's a date")
  var text = header + rows_of(start, 1, backlog, "created,{stage}"), created = backlog, done = 0
  for (arrived, finished) in weeks {
    date = date.plus_days(7) else panic("that's in the calendar")
    text.add(rows_of("{date}", created + 1, created + arrived, "created,{stage}"))
    text.add(rows_of("{date}", done + 1, done + finished, "moved,Done"))
    created += arrived
    done += finished
  }

  text
}
