// Checks that a log's rows make sense together, and works out where each one puts its ticket.
import time
import ./log { BadLine, Entry, Kind }
import ./workflow { Workflow }

pub type Place = in_stage(Size) | canceled

pub data Move { day: time.DayNumber, ticket: Text, to: Place }

type Status = unknown | open | finished | canceled

// Says why this kind of event can't happen to a ticket, or returns none if it can.
table objection(kind: Kind, status: Status) -> Str? {
  :created            | :unknown  => none
  :created            | _         => "was already created"
  _                   | :unknown  => "hasn't been created yet"
  :moved or :canceled | :canceled => "is canceled, and hasn't been reopened"
  :reopened           | :open     => "can't be reopened, since it's still open"
  _                   | _         => none
}

pub fn from_entries(entries: [Entry], workflow: Workflow) -> List<Move> {
  var places = Map<Text, Place>(), moves = List<Move>()
  for entry in entries {
    if objection(entry.kind, status(places.get(entry.ticket), workflow)) is some(reason) {
      fail BadLine { line: entry.line, reason: "ticket {entry.ticket} {reason}" }
    }

    to = destination(entry, workflow)
    places[entry.ticket] = to
    moves.push(Move { day: entry.day(), ticket: entry.ticket, to })
  }

  moves
}

fn status(place: Place?, workflow: Workflow) -> Status {
  match place else return :unknown {
    :in_stage(stage) => if stage == workflow.done() { :finished } else { :open }
    :canceled => :canceled
  }
}

fn destination(entry: Entry, workflow: Workflow) -> Place {
  if entry.kind == :canceled { return :canceled }
  if entry.stage.is_empty() {
    if entry.kind == :moved {
      fail BadLine { line: entry.line, reason: "a move needs a stage" }
    }

    return :in_stage(0)
  }

  stage = workflow.find(entry.stage) else fail BadLine {
    line: entry.line,
    reason: "\"{entry.stage}\" isn't one of the stages ({workflow.names.join(", ")})",
  }

  :in_stage(stage)
}
