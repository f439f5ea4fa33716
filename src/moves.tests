import ./log
import ./testing/logs { header }

// Takes the event and stage of each of one ticket's rows, such as "moved,Doing".
fn places(events: [Str]) -> List<Place> {
  rows = events.map(event => "2026-01-01,a,{event}\n").join("")
  entries = log.read(header + rows)
  from_entries(entries, workflow.parse("Backlog,Doing,Done")).map(move => move.to)
}

fn refusal(events: [Str]) -> Text {
  _ = places(events) catch BadLine(e) { return "{e.line}: {e.reason}" }
  "accepted"
}

test "each event puts the ticket in its stage, or else in the first one" {
  expect places(["created,", "moved,Done", "reopened,Doing", "canceled,Doing", "reopened,"])
    == [:in_stage(0), :in_stage(2), :in_stage(1), :canceled, :in_stage(0)]
}

test "a finished ticket can be moved back or canceled" {
  expect places(["created,Done", "moved,Doing"]) == [:in_stage(2), :in_stage(1)]
  expect places(["created,Done", "canceled,"]) == [:in_stage(2), :canceled]
}

test "a finished or canceled ticket can be reopened straight into the last stage" {
  expect places(["created,Done", "reopened,Done"]) == [:in_stage(2), :in_stage(2)]
  expect places(["created,", "canceled,", "reopened,Done"])
    == [:in_stage(0), :canceled, :in_stage(2)]
}

test "a log that contradicts itself is refused at the row that does" {
  expect refusal([each("moved,Doing", "reopened,", "canceled,")])
    == "2: ticket a hasn't been created yet"
  expect refusal(["created,", each("moved,Doing", "moved,Done", "canceled,"), "created,"])
    == "4: ticket a was already created"
  expect refusal(["created,", "canceled,", each("moved,Doing", "canceled,")])
    == "4: ticket a is canceled, and hasn't been reopened"
  expect refusal(["created,", "reopened,"])
    == "3: ticket a can't be reopened, since it's still open"
}

test "a stage has to be one of the workflow's" {
  expect refusal(["created,", "moved,"]) == "3: a move needs a stage"
  expect refusal(["created,QA"]) == "2: \"QA\" isn't one of the stages (Backlog, Doing, Done)"
}
