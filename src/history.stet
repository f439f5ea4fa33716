// Replays tickets' moves into a band for each stage on each day.
part proofs/history

import time { Date, DayNumber }
import ./board { Board, is_tally }
import ./moves { Move, Place }

// The work that arrived, was finished, and was canceled while it was open, in some period.
pub data Flow { arrived: Int = 0, finished: Int = 0, canceled: Size = 0 }

// The bands at the end of a day, and the flow during it.
pub data Day { bands: List<Int>, flow: Flow }

pub data History { first_day: DayNumber, days: List<Day> } where days.size >= 1

// Returns the date that's this many days after the first.
pub fn History.date(self, at: Int) -> Date { Date.from_day_number(@first_day + at) }

pub fn History.last_day(self) -> DayNumber { @first_day + @days.size - 1 }

pub fn History.latest(self) -> [Int] { @days[@days.size - 1].bands }

pub spec fn open_in(bands: [Int]) -> Int { bands.sum() - (bands.last() else 0) }

// The tickets in every stage but the last, at the end of the last day.
pub fn History.open(self) -> Size {
  claim result == open_in(@days[@days.size - 1].bands)

  bands = @latest()
  bands[..bands.size - 1].sum()
}

// Whether these are the history's last weeks, latest first.
pub spec fn History.ends_with_weeks(self, weeks: [Flow]) -> Bool {
  7 * weeks.size < @days.size and every ago, week in weeks {
    days = @days[@days.size - 7 * ago - 7..@days.size - 7 * ago]
    week.arrived == days.sum(day => day.flow.arrived)
      and week.finished == days.sum(day => day.flow.finished)
      and week.canceled == days.sum(day => day.flow.canceled)
  }
}

// Whether the open bands changed by this much, in the week that ended some weeks ago.
pub spec fn History.changed_by(self, change: Int, ago: Int) -> Bool {
  end = @days.size - 1 - 7 * ago
  7 <= end < @days.size and change == open_in(@days[end].bands) - open_in(@days[end - 7].bands)
}

// Returns the flow in up to this many whole weeks, counting back from the last day. The first day
// is never in one, since a log opens with the backlog that the team already had.
pub fn History.recent_weeks(self, limit: Int) -> List<Flow> {
  require limit >= 0
  claim result.size == min(limit, (@days.size - 1) / 7) and @ends_with_weeks(result)

  List.filled_by(min(limit, (@days.size - 1) / 7), weeks_ago => {
    end = @days.size - 7 * weeks_ago
    total(@days[end - 7..end].map(day => day.flow))
  })
}

pub fn total(flows: [Flow]) -> Flow {
  Flow {
    arrived: flows.sum(flow => flow.arrived),
    finished: flows.sum(flow => flow.finished),
    canceled: flows.sum(flow => flow.canceled),
  }
}

// Where each ticket is at the end of a day: wherever its last move up to that day put it.
pub spec fn places_on(moves: [Move], day: Int) -> SpecMap<Text, Place> {
  last = moves.last() else return SpecMap<Text, Place>()
  before = places_on(moves[..moves.size - 1], day)
  if last.day <= day { before.with_entry(last.ticket, last.to) } else { before }
}

spec fn is_in(place: Place?, stage: Int) -> Bool { place is some(:in_stage(at)) and at == stage }

spec fn is_live(place: Place?) -> Bool { place is some(:in_stage(_)) }

// Work arrives when a ticket comes onto the board, or moves back out of the last stage.
spec fn arrives(from: Place?, to: Place, done: Int) -> Bool {
  is_live(to) and (not is_live(from) or (is_in(from, done) and not is_in(to, done)))
}

spec fn finishes(from: Place?, to: Place, done: Int) -> Bool {
  is_in(to, done) and not is_in(from, done)
}

spec fn cancels_open(from: Place?, to: Place, done: Int) -> Bool {
  not is_live(to) and is_live(from) and not is_in(from, done)
}

pub spec data Totals { arrived: Int, finished: Int, canceled: Int }

// All the work that had arrived, been finished and been canceled by the end of a day.
pub spec fn totals_on(moves: [Move], done: Int, day: Int) -> Totals {
  last = moves.last() else return Totals { arrived: 0, finished: 0, canceled: 0 }
  earlier = moves[..moves.size - 1]
  before = totals_on(earlier, done, day)
  if last.day > day { return before }
  from = places_on(earlier, day).get(last.ticket)
  Totals {
    arrived: before.arrived + Int(arrives(from, last.to, done)),
    finished: before.finished + Int(finishes(from, last.to, done)),
    canceled: before.canceled + Int(cancels_open(from, last.to, done)),
  }
}

// Whether this is the flow after one day ended, and until another did.
pub spec fn is_flow(flow: Flow, start: Totals, end: Totals) -> Bool {
  flow.arrived == end.arrived - start.arrived
    and flow.finished == end.finished - start.finished
    and flow.canceled == end.canceled - start.canceled
}

// On any day, each live ticket is counted in exactly one band, the one that it was last moved to.
pub spec fn History.counts_tickets_of(self, moves: [Move], stage_count: Int) -> Bool {
  every at, day in @days {
    day.bands.size == stage_count and is_tally(day.bands, places_on(moves, @first_day + at))
  }
}

// Each day's flow is that of its own moves. The first day's is never used.
pub spec fn History.has_flow_of(self, moves: [Move], done: Int) -> Bool {
  every at in 1..@days.size {
    is_flow(
      @days[at].flow,
      totals_on(moves, done, @first_day + at - 1),
      totals_on(moves, done, @first_day + at),
    )
  }
}

// Each day's flow accounts for exactly the change in the open bands.
pub spec fn History.is_balanced(self) -> Bool {
  every at in 1..@days.size {
    accounts_for(@days[at].flow, @days[at - 1].bands, @days[at].bands)
  }
}

spec fn accounts_for(flow: Flow, before: [Int], after: [Int]) -> Bool {
  flow.arrived - flow.finished - flow.canceled == open_in(after) - open_in(before)
}

// Moves after the last day are left out.
pub fn replay(
  moves: [Move],
  stage_count: Size,
  first_day: DayNumber,
  last_day: DayNumber,
) -> History {
  require first_day <= last_day
  require every i in 1..moves.size { moves[i - 1].day <= moves[i].day }
  claim result.first_day == first_day and result.days.size == last_day - first_day + 1
  claim result.counts_tickets_of(moves, stage_count)
  claim result.has_flow_of(moves, stage_count - 1)
  claim result.is_balanced()

  spec done = stage_count - 1
  var board = Board(stage_count), days = List<Day>(), next = 0
  for today in Int(first_day)..last_day + 1 {
    invariant identical(SpecMap.of(board.places), places_on(moves[..next], today))
    invariant days.size == 0 or days[days.size - 1].bands == board.bands
    invariant days.size == 0
      or totals_on(moves[..next], done, today) == totals_on(moves, done, today - 1)

    spec start = totals_on(moves[..next], done, today)
    spec opening = board.bands
    var flow = Flow {}
    while next < moves.size and moves[next].day <= today {
      invariant identical(SpecMap.of(board.places), places_on(moves[..next], today))
      invariant is_flow(flow, start, totals_on(moves[..next], done, today))
      invariant accounts_for(flow, opening, board.bands)

      move = moves[next]
      previous = board.put(move.ticket, move.to)
      flow.record(previous, move.to, stage_count - 1)
      next += 1
    }

    proof later_moves_are_ignored(moves, next, done, today)
    proof quiet_day_changes_nothing(moves[..next], done, today)
    days.push(Day { bands: board.bands, flow })
  }

  History { first_day, days }
}

// Work arrives when a ticket is created or comes back, and is finished when it reaches the last
// stage. A ticket that's created there does both. Canceling only counts if the ticket was open.
fn Flow.record(edit self, from: Place?, to: Place, done: Int) {
  claim @arrived == old @arrived + Int(arrives(from, to, done))
  claim @finished == old @finished + Int(finishes(from, to, done))
  claim @canceled == old @canceled + Int(cancels_open(from, to, done))

  :in_stage(stage) = to else {
    if from is some(:in_stage(previous)) and previous != done { @canceled += 1 }
    return
  }

  match from {
    some(:in_stage(previous)) if previous == done => if stage != done { @arrived += 1 }
    some(:in_stage(_)) => if stage == done { @finished += 1 }
    some(:canceled) | none => {
      @arrived += 1
      if stage == done { @finished += 1 }
    }
  }
}
