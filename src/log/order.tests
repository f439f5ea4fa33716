import /src/log { read, tickets_in_order }
import /src/testing/logs { header }
import ./entry { Kind }

test "rows within a millisecond of each other are sorted by their times" {
  expect tickets_in_order("""
    2026-01-01,a,created,
    2026-01-02 10:00:00.000900,c,created,
    2026-01-02 10:00:00.000100,b,created,
    """)
    == "a b c"
}

test "rows are sorted by time, and ties keep their order" {
  expect tickets_in_order("""
    2026-01-02,c,created,
    2026-01-01 09:00,b,created,
    2026-01-02,d,created,
    2026-01-01,a,created,
    """)
    == "a b c d"
  expect tickets_in_order("2026-01-01,a,created,\n2026-01-01,b,created,") == "a b"
}

test "a log that runs from newest to oldest is read from the bottom" {
  expect tickets_in_order("2026-01-02,c,created,\n2026-01-01,b,created,\n2026-01-01,a,created,")
    == "a b c"
}

// There are few enough times that rows often tie.
data Row { hour: Hour, kind: Kind, stage: Stage? }
type Hour = Int where 0 <= it <= 3
type Stage = doing | done

test "every row is read as it was written, and goes where its time puts it" (drawn: List<Row>) {
  rows = each(copy drawn, drawn.sorted_by(row => -row.hour))
  var text = copy header, written = List<Entry>()
  for i, row in rows {
    stage = row.stage?.name else ""
    text.add("1970-01-01 0{row.hour}:00,T{i},{row.kind.name},{stage}\n")
    at = Moment.epoch() + 1h * row.hour
    written.push(Entry { line: i + 2, at, ticket: "T{i}", kind: row.kind, stage })
  }

  steps = List.filled_by(max(rows.size - 1, 0), i => rows[i + 1].hour - rows[i].hour)
  if steps.all(step => step <= 0) and steps.any(step => step < 0) { written.reverse() }
  expect read(text) == [0, 1, 2, 3].flat_map(
    hour => written.filter(entry => entry.at == Moment.epoch() + 1h * hour)
  )
}

data Event { ticket: Ticket, hour: Hour }
type Ticket = a | b

// Each row's stage is its number, so that a test can see where it ends up.
fn log_of(numbered: [(Int, Event)]) -> Text {
  lines = numbered.map(((n, event)) => "1970-01-01 0{event.hour}:00,{event.ticket.name},moved,{n}")
  header + lines.join("\n")
}

fn with_numbers(events: [Event]) -> List<(Int, Event)> {
  List.filled_by(events.size, i => (Int(i), events[i]))
}

test "an export that's grouped by ticket is refused, or read as it happened" (later: List<Event>) {
  // Both tickets start before their other events.
  starts = Ticket.all.map(ticket => Event { ticket, hour: 0 })
  past = with_numbers(starts + later.filter(event => event.hour > 0).sorted_by(event => event.hour))
  backward = past.filter(((_, event)) => event.ticket == :a).reversed()
  other = past.filter(((_, event)) => event.ticket == :b)
  entries = read(log_of(backward + each(copy other, other.reversed()))) catch BadLine(_) { return }
  for ticket in Ticket.all {
    expect entries.filter(entry => entry.ticket == ticket.name).map(entry => entry.stage)
      == past.filter(((_, event)) => event.ticket == ticket).map(((n, _)) => "{n}")
  }
}

test "a log is refused at the first repeated time of a ticket that's out of order" (
  drawn: List<Event>,
) {
  events = each(copy drawn, drawn.sorted_by(event => -event.hour))
  var faults = List<(Int, Ticket)>()
  for i, event in events {
    hours = events.filter(other => other.ticket == event.ticket).map(other => other.hour)
    if events[..i].has(event) and not hours.is_sorted() { faults.push((i + 2, event.ticket)) }
  }

  if events.map(event => -event.hour).is_sorted() { faults.clear() }
  _ = read(log_of(with_numbers(events))) catch BadLine(bad) {
    expect faults.first() is some((line, ticket))
      and bad.line == line
      and bad.reason.starts_with("ticket {ticket.name} ")
    return
  }

  expect faults == []
}
