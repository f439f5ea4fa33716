import tasks
import ./testing/logs { header }

fn tickets_in_order(rows: Str) -> Text { read(header + rows).map(entry => entry.ticket).join(" ") }

fn time_of(text: Str) -> Text {
  parse_time(text).map(at => "{time.Timestamp.of(at)}") else "refused"
}

test "columns are found by name, whatever their order, case, spacing or separator" {
  separator = each(",", ";", "\t", "|")
  text = "\u{feff}Stage,Title, Ticket ,EVENT,Date\r\nIn review,Fix it, A-1 ,Moved,1970-01-01\r\n"
  expect read(text.replace(",", separator))
    == [Entry { line: 2, at: Moment.epoch(), ticket: "A-1", kind: :moved, stage: "In review" }]
}

const one_entry = Entry { line: 2, at: Moment.epoch(), ticket: "a", kind: :created, stage: "Doing" }

test "other columns may share a name" {
  expect read("date,ticket,event,stage,Labels,Labels\n1970-01-01,a,created,Doing,bug,urgent")
    == [one_entry]
}

test "a description of several lines doesn't decide the separator" {
  crash = "Crash\n\tat a\n\tat b\n\tat c"
  expect read("date,ticket,event,stage,description\n1970-01-01,a,created,Doing,\"{crash}\"")
    == [one_entry]
}

test "tabs that separate the header's names aren't taken for padding" {
  expect read("date\t,\tticket\t,\tevent\t,\tstage\n1970-01-01\t\ta\t\tcreated\t\tDoing")
    == [one_entry]
}

test "a quoted header with the wrong names is refused for its names, and not its quotes" {
  expect read("\"when\"{each(",", ";", "\t", "|")}\"key\"\n") fails BadLine {
    line: 1,
    reason: "the header has no \"date\" column",
  }
}

table Piece  | text: Str {
  word       | "Labels"
  lower_case | "labels"
  similar    | "Due date"
  space      | " "
  comma      | ","
  semicolon  | ";"
  tab        | "\t"
  bar        | "|"
  quote      | "\""
  line_break | "\n"
}

// With tabs, a cell can't hold a tab or a line break.
fn text_of(pieces: [Piece], separator: u8) -> Text {
  usable = pieces.filter(piece => separator != '\t' or piece is not :tab | :line_break)
  usable.map(piece => piece.text).join("")
}

data OtherColumn { position: u8, heading: List<Piece>, value: List<Piece> }

test "other columns make no difference to what's read" (others: List<OtherColumn>) {
  separator: csv.Separator = each(',', ';', '\t', '|')
  var names = copy columns, cells: List<Text> = ["1970-01-01", "a", "created", "Doing"]
  for other in others {
    at = Int(other.position) % (names.size + 1)
    names.insert(at, text_of(other.heading, separator))
    cells.insert(at, text_of(other.value, separator))
  }

  var writer = csv.Writer.for_programs(separator)
  writer.write_row(names)
  writer.write_row(cells)
  line = 2 + names.sum(name => name.count("\n"))
  expect read(writer.take_text()) == [Entry { ..one_entry, line }]
}

data TabbedCell { pieces: List<Piece>, is_quoted: Bool }

fn TabbedCell.value(self) -> Text { text_of(@pieces, '\t') }

// A value only needs quotes if it has a pair of its own around it.
fn TabbedCell.written(self) -> Text {
  value = @value()
  needs_quotes = value.size >= 2 and value[0] == '"' and value[value.size - 1] == '"'
  if @is_quoted or needs_quotes { "\"{value.replace(`"`, `""`)}\"" } else { value }
}

data TabbedRow { title: TabbedCell, ticket: TabbedCell, note: TabbedCell }

test "with tabs, each line is one row, whatever quotes it has" (
  heading: TabbedCell,
  rows: List<TabbedRow>,
) {
  var lines: List<Text> = ["{heading.written()}\tdate\t\"ticket\"\tevent\tstage\tnote"]
  var written = List<Entry>()
  for TabbedRow { title, ticket, note } in rows.filter(row => not row.ticket.value().is_blank()) {
    lines.push(
      "{title.written()}\t1970-01-01\t{ticket.written()}\tcreated\tDoing\t{note.written()}"
    )
    written.push(Entry { ..one_entry, line: lines.size, ticket: ticket.value().trim() })
  }

  expect read(lines.join(each("\n", "\r\n"))) == written
}

// Titles as a careless export writes them, with nothing escaped.
const titles: List<Text> = ["Cable", `"Big screen`, `monitor 27"`, `"Plug"`]

test "a log is refused or has every line read, whatever quotes its titles have" {
  var rows: List<List<Text>> = [[each(titles), "date", "ticket", "event", "stage"]]
  for ticket in ["a", "b", "c"] {
    rows.push([each(titles), "1970-01-01 09:30", ticket, " Created", ""])
  }

  for separator in [",", ";", "\t", "|"] {
    for first in 0..5 {
      lines = rows.map(cells => (cells[first..] + cells[..first]).join(separator))
      for line_end in ["\n", "\r\n", "\r"] {
        entries = read(lines.join(line_end)) catch BadLine(_) { continue }
        expect entries.map(entry => entry.ticket) == ["a", "b", "c"]
      }
    }
  }
}

table Phrase | text: Str                       | reads_as: Meaning {
  day        | "2026-03-09"                    | :date
  moment     | "\u{a0}2026-03-09T14:30+01:00 " | :date
  event      | "reopened"                      | :event
  british    | " CANCELLED"                    | :event
  no_day     | "2026-02-30"                    | :prose
  due        | "due 2026-03-09"                | :prose
  sentence   | "it was moved"                  | :prose
  tabbed     | "2026-03-09\tmoved"             | :prose
  nothing    | ""                              | :prose
}

type Meaning = date | event | prose

table Gap   | text: Str {
  separator | ","
  lf        | "\n"
  cr_lf     | "\r\n"
  cr        | "\r"
}

test "a cell is refused exactly if it has a line break, a date and an event" (
  first: Phrase,
  rest: List<(Gap, Phrase)>,
) {
  cell = first.text + rest.map(((gap, phrase)) => gap.text + phrase.text).join("")
  meanings = rest.map(((_, phrase)) => phrase.reads_as) + [first.reads_as]
  holds_row =
    rest.any(((gap, _)) => gap != :separator) and meanings.has(:date) and meanings.has(:event)

  // The cell is in the header, or starts on the second line of its row.
  (text, line) = each(
    ("\ndate,ticket,event,stage,\"{cell}\"\n1970-01-01,a,created,Doing,", 2),
    ("date,ticket,event,stage,,\n\n1970-01-01,a,created,Doing,\"Big\nscreen\",\"{cell}\"", 3),
  )

  entries = read(text.replace(",", each(",", ";", "|"))) catch BadLine(bad) {
    expect holds_row and bad.line == line and bad.reason.contains("a quote may be stray")
    return
  }

  expect not holds_row and entries.size == 1
}

test "only the log's own separator splits a cell into pieces" {
  expect tickets_in_order("2026-01-01,a,created,\"2026-01-01;moved\n2026-01-02|moved\"") == "a"
}

const tabbed_start = "date\tticket\tevent\tstage\ttitle\n1970-01-01\ta\tcreated\tDoing\t"

test "with tabs, quotes don't let a cell hold a tab or a line break" {
  expect read("{tabbed_start}\"Big{each("\t", "\r")}screen\"") fails BadLine { line: 2, .. }
  expect read("{tabbed_start}\"Big\nscreen\"") fails BadLine { line: 3, .. }
}

test "with tabs, a row of quoted blanks is skipped, but a lone quote isn't blank" {
  expect read("{tabbed_start}\n\"\"\t\" \"") == [one_entry]
  expect read("{tabbed_start}\n\"\t") fails BadLine { line: 3, .. }
}

test "without tabs, a bad quote in the header is refused as that" {
  expect read(`date,ticket,event,stage,"title`) fails BadLine {
    line: 1,
    reason: "a quote isn't closed",
  }

  stray = `date,ticket,event,stage,27" title`.replace(",", each(",", ";", "|"))
  expect read(stray) fails BadLine { line: 1, reason: "an unquoted cell contains a quote" }
}

test "a log with one of its own columns twice is refused, since either could be meant" {
  name = each(columns)
  expect read(
    "date,ticket,event,stage,{name.upper_ascii()}\n1970-01-01,a,created,,"
  ) fails BadLine { line: 1, .. }
}

test "tickets are kept exactly as they're written, so that two never become one" {
  tickets: List<Text> = [
    "a-1",
    "A-1",
    "A-01",
    "A 1",
    "é",
    "e",
    "X".repeat(300) + "1",
    "X".repeat(300) + "2",
  ]
  rows = tickets.map(ticket => "2026-01-01,{ticket},created,\n").join("")
  expect read(header + rows).map(entry => entry.ticket) == tickets
}

expect parse_kind("Cancelled") == :canceled

test "a time may be left out, or have an offset" {
  expect time_of("2026-03-09") == "2026-03-09T00:00:00Z"
  expect time_of("2026-03-09 14:30") == "2026-03-09T14:30:00Z"
  expect time_of("2026-03-09T14:30:05") == "2026-03-09T14:30:05Z"
  expect time_of("2026-03-09 22:30:00-08:00") == "2026-03-10T06:30:00Z"
  expect time_of(each("", "2026-02-30", "09/03/2026", "2026-03-09 25:00", "2026-03-09T"))
    == "refused"
  expect time_of("9999-12-31T23:00:00-08:00") == "refused"
}

test "rows within a millisecond of each other are sorted by their times" {
  expect tickets_in_order("""
    2026-01-01,a,created,
    2026-01-02 10:00:00.000900,c,created,
    2026-01-02 10:00:00.000100,b,created,
    """)
    == "a b c"
}

test "a time with an offset needs no seconds" {
  expect time_of("2026-03-09 14:30+01:00") == "2026-03-09T13:30:00Z"
}

type MicrosecondOfDay = Int where 0 <= it < 86_400_000_000
type OffsetHours = Int where -12 <= it <= 14

test "a time is the moment that it names, however it's written" (
  micros: MicrosecondOfDay,
  hours_ahead: OffsetHours,
) {
  seconds = micros / 1_000_000
  minute = "{(seconds / 3600).zero_pad(2)}:{(seconds / 60 % 60).zero_pad(2)}"
  second = "{minute}:{(seconds % 60).zero_pad(2)}"
  (clock, since_midnight) = each(
    (copy minute, 1m * (seconds / 60)),
    (copy second, 1s * seconds),
    ("{second}.{(micros % 1_000_000).zero_pad(6)}", 1us * micros),
  )

  hours = "{if hours_ahead < 0 { "-" } else { "+" }}{hours_ahead.abs().zero_pad(2)}"
  (offset, ahead) =
    each((copy "", 0h), (copy "Z", 0h), ("{hours}{each(":00", "00", "")}", 1h * hours_ahead))

  expect parse_time("1970-01-01{each(" ", "T")}{clock}{offset}")
    == Moment.epoch() + since_midnight - ahead
}

test "rows are sorted by time, and ties keep their order" {
  expect tickets_in_order("""
    2026-01-02,c,created,
    2026-01-01 09:00,b,created,
    2026-01-02,d,created,
    2026-01-01,a,created,
    """)
    == "a b c d"
  expect tickets_in_order("2026-01-01,a,created,\n2026-01-01,b,created,") == "a b"
}

test "a log that runs from newest to oldest is read from the bottom" {
  expect tickets_in_order("2026-01-02,c,created,\n2026-01-01,b,created,\n2026-01-01,a,created,")
    == "a b c"
}

// There are few enough times that rows often tie.
data Row { hour: Hour, kind: Kind, stage: Stage? }
type Hour = Int where 0 <= it <= 3
type Stage = doing | done

test "every row is read as it was written, and goes where its time puts it" (drawn: List<Row>) {
  rows = each(copy drawn, drawn.sorted_by(row => -row.hour))
  var text = copy header, written = List<Entry>()
  for i, row in rows {
    stage = row.stage?.name else ""
    text.add("1970-01-01 0{row.hour}:00,T{i},{row.kind.name},{stage}\n")
    at = Moment.epoch() + 1h * row.hour
    written.push(Entry { line: i + 2, at, ticket: "T{i}", kind: row.kind, stage })
  }

  steps = List.filled_by(max(rows.size - 1, 0), i => rows[i + 1].hour - rows[i].hour)
  if steps.all(step => step <= 0) and steps.any(step => step < 0) { written.reverse() }
  expect read(text) == [0, 1, 2, 3].flat_map(
    hour => written.filter(entry => entry.at == Moment.epoch() + 1h * hour)
  )
}

data Event { ticket: Ticket, hour: Hour }
type Ticket = a | b

// Each row's stage is its number, so that a test can see where it ends up.
fn log_of(numbered: [(Int, Event)]) -> Text {
  lines = numbered.map(((n, event)) => "1970-01-01 0{event.hour}:00,{event.ticket.name},moved,{n}")
  header + lines.join("\n")
}

fn with_numbers(events: [Event]) -> List<(Int, Event)> {
  List.filled_by(events.size, i => (Int(i), events[i]))
}

test "an export that's grouped by ticket is refused, or read as it happened" (later: List<Event>) {
  // Both tickets start before their other events.
  starts = Ticket.all.map(ticket => Event { ticket, hour: 0 })
  past = with_numbers(starts + later.filter(event => event.hour > 0).sorted_by(event => event.hour))
  backward = past.filter(((_, event)) => event.ticket == :a).reversed()
  other = past.filter(((_, event)) => event.ticket == :b)
  entries = read(log_of(backward + each(copy other, other.reversed()))) catch BadLine(_) { return }
  for ticket in Ticket.all {
    expect entries.filter(entry => entry.ticket == ticket.name).map(entry => entry.stage)
      == past.filter(((_, event)) => event.ticket == ticket).map(((n, _)) => "{n}")
  }
}

test "a log is refused at the first repeated time of a ticket that's out of order" (
  drawn: List<Event>,
) {
  events = each(copy drawn, drawn.sorted_by(event => -event.hour))
  var faults = List<(Int, Ticket)>()
  for i, event in events {
    hours = events.filter(other => other.ticket == event.ticket).map(other => other.hour)
    if events[..i].has(event) and not hours.is_sorted() { faults.push((i + 2, event.ticket)) }
  }

  if events.map(event => -event.hour).is_sorted() { faults.clear() }
  _ = read(log_of(with_numbers(events))) catch BadLine(bad) {
    expect faults.first() is some((line, ticket))
      and bad.line == line
      and bad.reason.starts_with("ticket {ticket.name} ")
    return
  }

  expect faults == []
}

expect tickets_in_order("\n2026-01-01,a,created,\n,,,\n") == "a"

test "a line with only a space in it is blank" {
  expect tickets_in_order("2026-01-01,a,created,\n \n") == "a"
}

test "a bad header is blamed on its own line" {
  expect read("\n\ndate,ticket,stage\n") fails BadLine { line: 3, .. }
}

// Each of a blank row's cells is either empty or padded.
data BlankRow { position: u8, is_padded: List<Bool> }

fn line_of(lines: [Text], wanted: Str) -> Int { 1 + (lines.find(wanted) else panic("it's there")) }

test "blank rows change nothing but the line numbers" (blanks: List<BlankRow>) {
  separator = each(",", ";", "\t", "|")
  (heading, row) = ("date,ticket,event,stage", "1970-01-01,a,created,Doing")
  var lines: List<Text> = [heading, row]
  for blank in blanks {
    cells = blank.is_padded.map(is_padded => if is_padded { " " } else { "" })
    lines.insert(Int(blank.position) % (lines.size + 1), cells.join(","))
  }

  text = lines.join("\n").replace(",", separator)
  expect read(text) == [Entry { ..one_entry, line: line_of(lines, row) }]
  expect read(text.replace("event", "action")) fails BadLine {
    line: line_of(lines, heading),
    reason: "the header has no \"event\" column",
  }
}

test "a bad row is refused with its line" {
  expect read("date,ticket,stage\n") fails BadLine {
    line: 1,
    reason: "the header has no \"event\" column",
  }

  expect read("") fails BadLine { line: 1, .. }
  bad_row = each(
    "soon,a,created,",
    "2026-01-01,a,deleted,",
    "2026-01-01, ,created,",
    "2026-01-01,a",
    "2026-01-01,\"a,created,",
  )
  expect read("{header}2026-01-01,a,created,\n\n{bad_row}") fails BadLine { line: 4, .. }
}

test "a row is only read if it has as many cells as the header" {
  (others, value) = (each(0..4), each(",", ",x"))
  text = "date,ticket,event,stage,title\n1970-01-01,a,created,Doing{value.repeat(others)}".replace(
    ",",
    each(",", ";", "\t", "|"),
  )
  if others == 1 {
    expect read(text) == [one_entry]
  } else {
    expect read(text) fails BadLine { line: 2, .. }
  }
}

test "a damaged log is read or refused, and never hangs" (position: u16, new_byte: u8?) {
  var input =
    concat([header, "2026-01-01T09:00:00+01:00,\"a\",created,\r\n2026-01-02,a,moved,Done"])
  index = Int(position) % input.size
  if new_byte is some(byte) { input[index] = byte } else { input.truncate(index) }
  _ = tasks.isolated(
    limits: tasks.Limits { cpu: :total(1s), memory: 1 << 28 },
    () => read(input.utf8_lossy()).size catch BadLine(_) { 0 },
  )
}

test "once a file's first row has ended, nothing after it changes whether it has a header" (
  before: List<Piece>,
  after: List<Piece>,
) {
  names = columns.join(each(",", ";", "\t", "|"))
  text = "{text_of(before, ',')}{names}{text_of(after, ',')}\n{names}\n"
  for end in 0..text.size {
    if has_first_row(text[..end]) { expect has_header(text[..end]) == has_header(text) }
  }
}
