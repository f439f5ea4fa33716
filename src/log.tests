import tasks
import ./testing/logs { header }

pub fn tickets_in_order(rows: Str) -> Text {
  read(header + rows).map(entry => entry.ticket).join(" ")
}

test "columns are found by name, whatever their order, case, spacing or separator" {
  separator = each(",", ";", "\t", "|")
  text = "\u{feff}Stage,Title, Ticket ,EVENT,Date\r\nIn review,Fix it, A-1 ,Moved,1970-01-01\r\n"
  expect read(text.replace(",", separator))
    == [Entry { line: 2, at: Moment.epoch(), ticket: "A-1", kind: :moved, stage: "In review" }]
}

const one_entry = Entry { line: 2, at: Moment.epoch(), ticket: "a", kind: :created, stage: "Doing" }

test "other columns may share a name" {
  expect read("date,ticket,event,stage,Labels,Labels\n1970-01-01,a,created,Doing,bug,urgent")
    == [one_entry]
}

test "a description of several lines doesn't decide the separator" {
  crash = "Crash\n\tat a\n\tat b\n\tat c"
  expect read("date,ticket,event,stage,description\n1970-01-01,a,created,Doing,\"{crash}\"")
    == [one_entry]
}

test "tabs that separate the header's names aren't taken for padding" {
  expect read("date\t,\tticket\t,\tevent\t,\tstage\n1970-01-01\t\ta\t\tcreated\t\tDoing")
    == [one_entry]
}

test "a quoted header with the wrong names is refused for its names, and not its quotes" {
  expect read("\"when\"{each(",", ";", "\t", "|")}\"key\"\n") fails BadLine {
    line: 1,
    reason: "the header has no \"date\" column",
  }
}

table Piece  | text: Str {
  word       | "Labels"
  lower_case | "labels"
  similar    | "Due date"
  space      | " "
  comma      | ","
  semicolon  | ";"
  tab        | "\t"
  bar        | "|"
  quote      | "\""
  line_break | "\n"
}

// With tabs, a cell can't hold a tab or a line break.
fn text_of(pieces: [Piece], separator: u8) -> Text {
  usable = pieces.filter(piece => separator != '\t' or piece is not :tab | :line_break)
  usable.map(piece => piece.text).join("")
}

data OtherColumn { position: u8, heading: List<Piece>, value: List<Piece> }

test "other columns make no difference to what's read" (others: List<OtherColumn>) {
  separator: csv.Separator = each(',', ';', '\t', '|')
  var names = copy columns, cells: List<Text> = ["1970-01-01", "a", "created", "Doing"]
  for other in others {
    at = Int(other.position) % (names.size + 1)
    names.insert(at, text_of(other.heading, separator))
    cells.insert(at, text_of(other.value, separator))
  }

  var writer = csv.Writer.for_programs(separator)
  writer.write_row(names)
  writer.write_row(cells)
  line = 2 + names.sum(name => name.count("\n"))
  expect read(writer.take_text()) == [Entry { ..one_entry, line }]
}

data TabbedCell { pieces: List<Piece>, is_quoted: Bool }

fn TabbedCell.value(self) -> Text { text_of(@pieces, '\t') }

// A value only needs quotes if it has a pair of its own around it.
fn TabbedCell.written(self) -> Text {
  value = @value()
  needs_quotes = value.size >= 2 and value[0] == '"' and value[value.size - 1] == '"'
  if @is_quoted or needs_quotes { "\"{value.replace(`"`, `""`)}\"" } else { value }
}

data TabbedRow { title: TabbedCell, ticket: TabbedCell, note: TabbedCell }

test "with tabs, each line is one row, whatever quotes it has" (
  heading: TabbedCell,
  rows: List<TabbedRow>,
) {
  var lines: List<Text> = ["{heading.written()}\tdate\t\"ticket\"\tevent\tstage\tnote"]
  var written = List<Entry>()
  for TabbedRow { title, ticket, note } in rows.filter(row => not row.ticket.value().is_blank()) {
    lines.push(
      "{title.written()}\t1970-01-01\t{ticket.written()}\tcreated\tDoing\t{note.written()}"
    )
    written.push(Entry { ..one_entry, line: lines.size, ticket: ticket.value().trim() })
  }

  expect read(lines.join(each("\n", "\r\n"))) == written
}

// Titles as a careless export writes them, with nothing escaped.
const titles: List<Text> = ["Cable", `"Big screen`, `monitor 27"`, `"Plug"`]

test "a log is refused or has every line read, whatever quotes its titles have" {
  var rows: List<List<Text>> = [[each(titles), "date", "ticket", "event", "stage"]]
  for ticket in ["a", "b", "c"] {
    rows.push([each(titles), "1970-01-01 09:30", ticket, " Created", ""])
  }

  for separator in [",", ";", "\t", "|"] {
    for first in 0..5 {
      lines = rows.map(cells => (cells[first..] + cells[..first]).join(separator))
      for line_end in ["\n", "\r\n", "\r"] {
        entries = read(lines.join(line_end)) catch BadLine(_) { continue }
        expect entries.map(entry => entry.ticket) == ["a", "b", "c"]
      }
    }
  }
}

table Phrase | text: Str                       | reads_as: Meaning {
  day        | "2026-03-09"                    | :date
  moment     | "\u{a0}2026-03-09T14:30+01:00 " | :date
  event      | "reopened"                      | :event
  british    | " CANCELLED"                    | :event
  no_day     | "2026-02-30"                    | :prose
  due        | "due 2026-03-09"                | :prose
  sentence   | "it was moved"                  | :prose
  tabbed     | "2026-03-09\tmoved"             | :prose
  nothing    | ""                              | :prose
}

type Meaning = date | event | prose

table Gap   | text: Str {
  separator | ","
  lf        | "\n"
  cr_lf     | "\r\n"
  cr        | "\r"
}

test "a cell is refused exactly if it has a line break, a date and an event" (
  first: Phrase,
  rest: List<(Gap, Phrase)>,
) {
  cell = first.text + rest.map(((gap, phrase)) => gap.text + phrase.text).join("")
  meanings = rest.map(((_, phrase)) => phrase.reads_as) + [first.reads_as]
  holds_row =
    rest.any(((gap, _)) => gap != :separator) and meanings.has(:date) and meanings.has(:event)

  // The cell is in the header, or starts on the second line of its row.
  (text, line) = each(
    ("\ndate,ticket,event,stage,\"{cell}\"\n1970-01-01,a,created,Doing,", 2),
    ("date,ticket,event,stage,,\n\n1970-01-01,a,created,Doing,\"Big\nscreen\",\"{cell}\"", 3),
  )

  entries = read(text.replace(",", each(",", ";", "|"))) catch BadLine(bad) {
    expect holds_row and bad.line == line and bad.reason.contains("a quote may be stray")
    return
  }

  expect not holds_row and entries.size == 1
}

test "only the log's own separator splits a cell into pieces" {
  expect tickets_in_order("2026-01-01,a,created,\"2026-01-01;moved\n2026-01-02|moved\"") == "a"
}

const tabbed_start = "date\tticket\tevent\tstage\ttitle\n1970-01-01\ta\tcreated\tDoing\t"

test "with tabs, quotes don't let a cell hold a tab or a line break" {
  expect read("{tabbed_start}\"Big{each("\t", "\r")}screen\"") fails BadLine { line: 2, .. }
  expect read("{tabbed_start}\"Big\nscreen\"") fails BadLine { line: 3, .. }
}

test "with tabs, a row of quoted blanks is skipped, but a lone quote isn't blank" {
  expect read("{tabbed_start}\n\"\"\t\" \"") == [one_entry]
  expect read("{tabbed_start}\n\"\t") fails BadLine { line: 3, .. }
}

test "without tabs, a bad quote in the header is refused as that" {
  expect read(`date,ticket,event,stage,"title`) fails BadLine {
    line: 1,
    reason: "a quote isn't closed",
  }

  stray = `date,ticket,event,stage,27" title`.replace(",", each(",", ";", "|"))
  expect read(stray) fails BadLine { line: 1, reason: "an unquoted cell contains a quote" }
}

test "a log with one of its own columns twice is refused, since either could be meant" {
  name = each(columns)
  expect read(
    "date,ticket,event,stage,{name.upper_ascii()}\n1970-01-01,a,created,,"
  ) fails BadLine { line: 1, .. }
}

test "tickets are kept exactly as they're written, so that two never become one" {
  tickets: List<Text> = [
    "a-1",
    "A-1",
    "A-01",
    "A 1",
    "é",
    "e",
    "X".repeat(300) + "1",
    "X".repeat(300) + "2",
  ]
  rows = tickets.map(ticket => "2026-01-01,{ticket},created,\n").join("")
  expect read(header + rows).map(entry => entry.ticket) == tickets
}

expect tickets_in_order("\n2026-01-01,a,created,\n,,,\n") == "a"

test "a line with only a space in it is blank" {
  expect tickets_in_order("2026-01-01,a,created,\n \n") == "a"
}

test "a bad header is blamed on its own line" {
  expect read("\n\ndate,ticket,stage\n") fails BadLine { line: 3, .. }
}

// Each of a blank row's cells is either empty or padded.
data BlankRow { position: u8, is_padded: List<Bool> }

fn line_of(lines: [Text], wanted: Str) -> Int { 1 + (lines.find(wanted) else panic("it's there")) }

test "blank rows change nothing but the line numbers" (blanks: List<BlankRow>) {
  separator = each(",", ";", "\t", "|")
  (heading, row) = ("date,ticket,event,stage", "1970-01-01,a,created,Doing")
  var lines: List<Text> = [heading, row]
  for blank in blanks {
    cells = blank.is_padded.map(is_padded => if is_padded { " " } else { "" })
    lines.insert(Int(blank.position) % (lines.size + 1), cells.join(","))
  }

  text = lines.join("\n").replace(",", separator)
  expect read(text) == [Entry { ..one_entry, line: line_of(lines, row) }]
  expect read(text.replace("event", "action")) fails BadLine {
    line: line_of(lines, heading),
    reason: "the header has no \"event\" column",
  }
}

test "a bad row is refused with its line" {
  expect read("date,ticket,stage\n") fails BadLine {
    line: 1,
    reason: "the header has no \"event\" column",
  }

  expect read("") fails BadLine { line: 1, .. }
  bad_row = each(
    "soon,a,created,",
    "2026-01-01,a,deleted,",
    "2026-01-01, ,created,",
    "2026-01-01,a",
    "2026-01-01,\"a,created,",
  )
  expect read("{header}2026-01-01,a,created,\n\n{bad_row}") fails BadLine { line: 4, .. }
}

test "a row is only read if it has as many cells as the header" {
  (others, value) = (each(0..4), each(",", ",x"))
  text = "date,ticket,event,stage,title\n1970-01-01,a,created,Doing{value.repeat(others)}".replace(
    ",",
    each(",", ";", "\t", "|"),
  )
  if others == 1 {
    expect read(text) == [one_entry]
  } else {
    expect read(text) fails BadLine { line: 2, .. }
  }
}

test "a damaged log is read or refused, and never hangs" (position: u16, new_byte: u8?) {
  var input =
    concat([header, "2026-01-01T09:00:00+01:00,\"a\",created,\r\n2026-01-02,a,moved,Done"])
  index = Int(position) % input.size
  if new_byte is some(byte) { input[index] = byte } else { input.truncate(index) }
  _ = tasks.isolated(
    limits: tasks.Limits { cpu: :total(1s), memory: 1 << 28 },
    () => read(input.utf8_lossy()).size catch BadLine(_) { 0 },
  )
}

test "once a file's first row has ended, nothing after it changes whether it has a header" (
  before: List<Piece>,
  after: List<Piece>,
) {
  names = columns.join(each(",", ";", "\t", "|"))
  text = "{text_of(before, ',')}{names}{text_of(after, ',')}\n{names}\n"
  for end in 0..text.size {
    if has_first_row(text[..end]) { expect has_header(text[..end]) == has_header(text) }
  }
}
