// A step of a made-up log, with few enough tickets that they often move more than once.
data Step { days_later: Gap, ticket: Ticket, stage: Stage? }
type Gap = Int where 0 <= it <= 3
type Ticket = a | b | c
type Stage = Int where 0 <= it <= 2

fn moves_of(steps: [Step]) -> List<Move> {
  var day = 0, moves = List<Move>()
  for step in steps {
    day += step.days_later
    to: Place = if step.stage is some(stage) { :in_stage(stage) } else { :canceled }
    moves.push(Move { day, ticket: step.ticket.name, to })
  }

  moves
}

// Moves one ticket to each place in turn, a day apart, and returns the last day's flow.
fn flow_of(places: [Place]) -> Flow {
  moves = List.filled_by(places.size, day => Move { day, ticket: "a", to: places[day] })
  replay(moves, 3, 0, places.size - 1).days[places.size - 1].flow
}

test "each day's bands match a search of the log for each ticket" (
  steps: List<Step>,
  last_day: u8,
) {
  moves = moves_of(steps)
  history = replay(moves, 3, 0, last_day)
  expect history.days.size == Int(last_day) + 1
  for today, day in history.days {
    for stage in 0..3 {
      expect day.bands[stage] == Ticket.all.count(ticket => {
        latest = moves.last_where(move => move.ticket == ticket.name and move.day <= today)
        latest?.to == Place.in_stage(stage)
      })
    }
  }
}

test "open work changes by what arrived, less what was finished or canceled" (steps: List<Step>) {
  moves = moves_of(steps)
  var open = 0
  for today, day in replay(moves, 3, 0, 60).days {
    var canceled = 0
    for i, move in moves {
      if move.day != today or move.to != :canceled { continue }
      previous = moves[..i].last_where(earlier => earlier.ticket == move.ticket)
      if previous?.to is some(:in_stage(0 | 1)) { canceled += 1 }
    }

    expect day.flow.canceled == canceled
    open += day.flow.arrived - day.flow.finished - canceled
    expect day.bands[0] + day.bands[1] == open
  }
}

test "what counts as arriving and as finishing" {
  open = Place.in_stage(0)
  done = Place.in_stage(2)
  expect flow_of([open]) == Flow { arrived: 1 }
  expect flow_of([done]) == Flow { arrived: 1, finished: 1 }
  expect flow_of([open, :in_stage(1)]) == Flow {}
  expect flow_of([open, done]) == Flow { finished: 1 }
  expect flow_of([done, done]) == Flow {}
  expect flow_of([done, open]) == Flow { arrived: 1 }
  expect flow_of([open, :canceled, open]) == Flow { arrived: 1 }
  expect flow_of([each(open, done), :canceled, done]) == Flow { arrived: 1, finished: 1 }
}

test "canceling counts each time that the ticket was open, and never if it was finished" {
  open = Place.in_stage(each(0, 1))
  done = Place.in_stage(2)
  expect flow_of([open, :canceled]) == Flow { canceled: 1 }
  expect flow_of([done, :canceled]) == Flow {}
  expect flow_of([done, open, :canceled]) == Flow { canceled: 1 }
  expect flow_of([open, :canceled, open, :canceled]) == Flow { canceled: 1 }
  expect flow_of([open, :canceled, done, :canceled]) == Flow {}
}

fn weekly_arrivals(last_day: DayNumber, limit: Size) -> List<Int> {
  days = [0, 1, 7, 8, 9, 13, 14]
  moves = days.map(day => Move { day, ticket: "{day}", to: :in_stage(0) })
  replay(moves, 2, 0, last_day).recent_weeks(limit).map(week => week.arrived)
}

test "weeks count back from the last day, and leave out the first day" {
  expect weekly_arrivals(last_day: 6, limit: 9) == []
  expect weekly_arrivals(last_day: 13, limit: 9) == [4]
  expect weekly_arrivals(last_day: 14, limit: 9) == [4, 2]
  expect weekly_arrivals(last_day: 14, limit: 1) == [4]
}

test "a cancellation counts in the week that it happens, unless that's on the first day" {
  days = [0, 1, 7, 8, 9, 14]
  moves = days.map(day => Move { day: 0, ticket: "{day}", to: :in_stage(0) })
    + days.map(day => Move { day, ticket: "{day}", to: :canceled })
  expect replay(moves, 2, 0, 14).recent_weeks(9) == [Flow { canceled: 3 }, Flow { canceled: 2 }]
}
