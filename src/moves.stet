// Checks that a log's rows make sense together, and works out where each one puts its ticket.
import time
import ./log/entry { BadLine, Entry, Kind }
import ./workflow { Workflow }

pub type Place = in_stage(Size) | canceled

pub data Move { day: time.DayNumber, ticket: Text, to: Place }

type Status = unknown | open | finished | canceled

// Says why this kind of event can't happen to a ticket, or returns none if it can.
table objection(kind: Kind, status: Status) -> Str? {
  :created            | :unknown  => none
  :created            | _         => "was already created"
  _                   | :unknown  => "hasn't been created yet"
  :moved or :canceled | :canceled => "is canceled, and hasn't been reopened"
  :reopened           | :open     => "can't be reopened, since it's still open"
  _                   | _         => none
}

// Whether a row puts its ticket in this place. One that names no stage means the first.
pub spec fn leads_to(entry: Entry, place: Place, workflow: Workflow) -> Bool {
  :in_stage(stage) = place else return entry.kind == :canceled
  entry.kind != :canceled
    and if entry.stage.is_empty() { stage == 0 } else { workflow.is_called(stage, entry.stage) }
}

// Whether each row has a move of its own, with its day, its ticket and its place.
pub spec fn are_moves_of(moves: [Move], entries: [Entry], workflow: Workflow) -> Bool {
  moves.size == entries.size and every i, entry in entries {
    moves[i].day == entry.day()
      and moves[i].ticket == entry.ticket
      and leads_to(entry, moves[i].to, workflow)
  }
}

spec fn latest_row(entries: [Entry], ticket: Str) -> Entry? {
  last = try entries.last()
  if last.ticket == ticket { last } else { latest_row(entries[..entries.size - 1], ticket) }
}

// Whether a row can come after its ticket's previous one.
spec fn can_follow(entry: Entry, previous: Entry?, workflow: Workflow) -> Bool {
  before = previous else return entry.kind == :created
  match entry.kind {
    :created => false
    :moved | :canceled => before.kind != :canceled
    :reopened => before.kind == :canceled
      or (not before.stage.is_empty() and workflow.is_called(workflow.names.size - 1, before.stage))
  }
}

spec fn has_usable_stage(entry: Entry, workflow: Workflow) -> Bool {
  if entry.kind == :canceled { return true }
  if entry.stage.is_empty() { return entry.kind != :moved }
  any stage in 0..workflow.names.size { workflow.is_called(stage, entry.stage) }
}

// Whether the row at this position makes sense after those before it.
pub spec fn makes_sense(entries: [Entry], at: Int, workflow: Workflow) -> Bool {
  0 <= at < entries.size
    and has_usable_stage(entries[at], workflow)
    and can_follow(entries[at], latest_row(entries[..at], entries[at].ticket), workflow)
}

pub fn from_entries(entries: [Entry], workflow: Workflow) -> List<Move> {
  // No row is dropped or changed.
  claim if succeeds { are_moves_of(result, entries, workflow) }

  // A log is refused exactly when a row makes no sense, and the first such row gets the blame.
  claim succeeds == every at in 0..entries.size { makes_sense(entries, at, workflow) }
  claim if fails BadLine(bad) {
    any at, entry in entries {
      bad.line == entry.line
        and not makes_sense(entries, at, workflow)
        and every earlier in 0..at { makes_sense(entries, earlier, workflow) }
    }
  }

  var places = Map<Text, Place>(), moves = List<Move>()
  for at, entry in entries {
    invariant are_moves_of(moves, entries[..at], workflow)
    invariant every earlier in 0..at { makes_sense(entries, earlier, workflow) }
    invariant every ticket: Text {
      if latest_row(entries[..at], ticket) is some(row) {
        places.get(ticket) is some(place) and leads_to(row, place, workflow)
      } else {
        not places.has(ticket)
      }
    }

    if objection(entry.kind, status(places.get(entry.ticket), workflow)) is some(reason) {
      fail BadLine { line: entry.line, reason: "ticket {entry.ticket} {reason}" }
    }

    to = destination(entry, workflow)
    places[entry.ticket] = to
    moves.push(Move { day: entry.day(), ticket: entry.ticket, to })
  }

  moves
}

fn status(place: Place?, workflow: Workflow) -> Status {
  match place else return :unknown {
    :in_stage(stage) => if stage == workflow.done() { :finished } else { :open }
    :canceled => :canceled
  }
}

fn destination(entry: Entry, workflow: Workflow) -> Place {
  claim succeeds == has_usable_stage(entry, workflow)
  claim if succeeds { leads_to(entry, result, workflow) }
  claim if fails BadLine(bad) { bad.line == entry.line }

  if entry.kind == :canceled { return :canceled }
  if entry.stage.is_empty() {
    if entry.kind == :moved {
      fail BadLine { line: entry.line, reason: "a move needs a stage" }
    }

    return :in_stage(0)
  }

  stage = workflow.find(entry.stage) else fail BadLine {
    line: entry.line,
    reason: "\"{entry.stage}\" isn't one of the stages ({workflow.names.join(", ")})",
  }

  :in_stage(stage)
}
