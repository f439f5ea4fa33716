// Lemmas about replaying moves, and about adding days up into weeks.
part of history

proof fn later_moves_are_ignored(moves: [Move], known: Int, done: Int, day: Int) {
  require 0 <= known <= moves.size
  require every i in known..moves.size { moves[i].day > day }
  claim identical(places_on(moves, day), places_on(moves[..known], day))
  claim totals_on(moves, done, day) == totals_on(moves[..known], done, day)

  if known < moves.size {
    later_moves_are_ignored(moves[..moves.size - 1], known, done, day)
  }
}

proof fn quiet_day_changes_nothing(moves: [Move], done: Int, day: Int) {
  require every move in moves { move.day <= day }
  claim identical(places_on(moves, day + 1), places_on(moves, day))
  claim totals_on(moves, done, day + 1) == totals_on(moves, done, day)

  if moves.size > 0 {
    quiet_day_changes_nothing(moves[..moves.size - 1], done, day)
  }
}

proof fn days_add_up(history: History, moves: [Move], done: Int, from: Int, to: Int) {
  require history.has_flow_of(moves, done) and 1 <= from <= to <= history.days.size
  decreases to - from

  spec start = totals_on(moves, done, history.first_day + from - 1)
  spec end = totals_on(moves, done, history.first_day + to - 1)
  claim history.days[from..to].sum(day => day.flow.arrived) == end.arrived - start.arrived
  claim history.days[from..to].sum(day => day.flow.finished) == end.finished - start.finished
  claim history.days[from..to].sum(day => day.flow.canceled) == end.canceled - start.canceled

  if from < to { days_add_up(history, moves, done, from, to - 1) }
}

proof fn gains_add_up(history: History, from: Int, to: Int) {
  require history.is_balanced() and 1 <= from <= to <= history.days.size
  decreases to - from

  spec days = history.days[from..to]
  claim days.sum(day => day.flow.finished)
      + days.sum(day => day.flow.canceled)
      - days.sum(day => day.flow.arrived)
    == open_in(history.days[from - 1].bands) - open_in(history.days[to - 1].bands)

  if from < to { gains_add_up(history, from, to - 1) }
}

proof fn weeks_add_up(history: History, weeks: [Flow]) {
  require history.ends_with_weeks(weeks)

  spec days = history.days[history.days.size - 7 * weeks.size..]
  claim weeks.sum(week => week.arrived) == days.sum(day => day.flow.arrived)
  claim weeks.sum(week => week.finished) == days.sum(day => day.flow.finished)

  if weeks.size > 0 { weeks_add_up(history, weeks[..weeks.size - 1]) }
}

pub proof fn weeks_match_moves(history: History, weeks: [Flow], moves: [Move], done: Int) {
  require history.ends_with_weeks(weeks) and history.has_flow_of(moves, done)

  spec today = history.first_day + history.days.size - 1
  spec start = totals_on(moves, done, today - 7 * weeks.size)
  spec end = totals_on(moves, done, today)
  claim weeks.sum(week => week.arrived) == end.arrived - start.arrived
  claim weeks.sum(week => week.finished) == end.finished - start.finished
  claim every ago, week in weeks {
    is_flow(
      week,
      totals_on(moves, done, today - 7 * ago - 7),
      totals_on(moves, done, today - 7 * ago),
    )
  } by {
    days_add_up(history, moves, done, history.days.size - 7 * ago - 7, history.days.size - 7 * ago)
  }

  weeks_add_up(history, weeks)
  days_add_up(history, moves, done, history.days.size - 7 * weeks.size, history.days.size)
}

pub proof fn weeks_are_no_rosier(history: History, weeks: [Flow]) {
  require history.ends_with_weeks(weeks) and history.is_balanced()

  spec last = history.days.size - 1
  claim weeks.sum(week => week.finished) - weeks.sum(week => week.arrived)
    <= open_in(history.days[last - 7 * weeks.size].bands) - open_in(history.days[last].bands)

  weeks_add_up(history, weeks)
  gains_add_up(history, history.days.size - 7 * weeks.size, history.days.size)
}

pub proof fn weeks_match_bands(history: History, weeks: [Flow]) {
  require history.ends_with_weeks(weeks) and history.is_balanced()
  claim every ago, week in weeks {
    history.changed_by(week.arrived - week.finished - week.canceled, ago)
  } by {
    gains_add_up(history, history.days.size - 7 * ago - 7, history.days.size - 7 * ago)
  }
}
