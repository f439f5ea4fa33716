import tasks
import ./testing/logs { header }

pub fn tickets_in_order(rows: Str) -> Text {
  read(header + rows).map(entry => entry.ticket).join(" ")
}

pub const columns: List<Text> = ["date", "ticket", "event", "stage"]

pub const one_entry = Entry {
  line: 2,
  at: Moment.epoch(),
  ticket: "a",
  kind: :created,
  stage: "Doing",
}

pub table Piece | text: Str {
  word          | "Labels"
  lower_case    | "labels"
  similar       | "Due date"
  space         | " "
  comma         | ","
  semicolon     | ";"
  tab           | "\t"
  bar           | "|"
  quote         | "\""
  line_break    | "\n"
}

// With tabs, a cell can't hold a tab or a line break.
pub fn text_of(pieces: [Piece], separator: u8) -> Text {
  usable = pieces.filter(piece => separator != '\t' or piece is not :tab | :line_break)
  usable.map(piece => piece.text).join("")
}

data OtherColumn { position: u8, heading: List<Piece>, value: List<Piece> }

test "other columns make no difference to what's read" (others: List<OtherColumn>) {
  separator: csv.Separator = each(',', ';', '\t', '|')
  var names = copy columns, cells: List<Text> = ["1970-01-01", "a", "created", "Doing"]
  for other in others {
    at = Int(other.position) % (names.size + 1)
    names.insert(at, text_of(other.heading, separator))
    cells.insert(at, text_of(other.value, separator))
  }

  var writer = csv.Writer.for_programs(separator)
  writer.write_row(names)
  writer.write_row(cells)
  line = 2 + names.sum(name => name.count("\n"))
  expect read(writer.take_text()) == [Entry { ..one_entry, line }]
}

data TabbedCell { pieces: List<Piece>, is_quoted: Bool }

fn TabbedCell.value(self) -> Text { text_of(@pieces, '\t') }

// A value only needs quotes if it has a pair of its own around it.
fn TabbedCell.written(self) -> Text {
  value = @value()
  needs_quotes = value.size >= 2 and value[0] == '"' and value[value.size - 1] == '"'
  if @is_quoted or needs_quotes { "\"{value.replace(`"`, `""`)}\"" } else { value }
}

data TabbedRow { title: TabbedCell, ticket: TabbedCell, note: TabbedCell }

test "with tabs, each line is one row, whatever quotes it has" (
  heading: TabbedCell,
  rows: List<TabbedRow>,
) {
  var lines: List<Text> = ["{heading.written()}\tdate\t\"ticket\"\tevent\tstage\tnote"]
  var written = List<Entry>()
  for TabbedRow { title, ticket, note } in rows.filter(row => not row.ticket.value().is_blank()) {
    lines.push(
      "{title.written()}\t1970-01-01\t{ticket.written()}\tcreated\tDoing\t{note.written()}"
    )
    written.push(Entry { ..one_entry, line: lines.size, ticket: ticket.value().trim() })
  }

  expect read(lines.join(each("\n", "\r\n"))) == written
}

const tabbed_start = "date\tticket\tevent\tstage\ttitle\n1970-01-01\ta\tcreated\tDoing\t"

test "with tabs, quotes don't let a cell hold a tab or a line break" {
  expect read("{tabbed_start}\"Big{each("\t", "\r")}screen\"") fails BadLine { line: 2, .. }
  expect read("{tabbed_start}\"Big\nscreen\"") fails BadLine { line: 3, .. }
}

test "with tabs, a row of quoted blanks is skipped, but a lone quote isn't blank" {
  expect read("{tabbed_start}\n\"\"\t\" \"") == [one_entry]
  expect read("{tabbed_start}\n\"\t") fails BadLine { line: 3, .. }
}

test "tickets are kept exactly as they're written, so that two never become one" {
  tickets: List<Text> = [
    "a-1",
    "A-1",
    "A-01",
    "A 1",
    "é",
    "e",
    "X".repeat(300) + "1",
    "X".repeat(300) + "2",
  ]
  rows = tickets.map(ticket => "2026-01-01,{ticket},created,\n").join("")
  expect read(header + rows).map(entry => entry.ticket) == tickets
}

expect tickets_in_order("\n2026-01-01,a,created,\n,,,\n") == "a"

test "a line with only a space in it is blank" {
  expect tickets_in_order("2026-01-01,a,created,\n \n") == "a"
}

// Each of a blank row's cells is either empty or padded.
data BlankRow { position: u8, is_padded: List<Bool> }

fn line_of(lines: [Text], wanted: Str) -> Int { 1 + (lines.find(wanted) else panic("it's there")) }

test "blank rows change nothing but the line numbers" (blanks: List<BlankRow>) {
  separator = each(",", ";", "\t", "|")
  (heading, row) = ("date,ticket,event,stage", "1970-01-01,a,created,Doing")
  var lines: List<Text> = [heading, row]
  for blank in blanks {
    cells = blank.is_padded.map(is_padded => if is_padded { " " } else { "" })
    lines.insert(Int(blank.position) % (lines.size + 1), cells.join(","))
  }

  text = lines.join("\n").replace(",", separator)
  expect read(text) == [Entry { ..one_entry, line: line_of(lines, row) }]
  expect read(text.replace("event", "action")) fails BadLine {
    line: line_of(lines, heading),
    reason: "the header has no \"event\" column",
  }
}

test "a bad row is refused with its line" {
  expect read("date,ticket,stage\n") fails BadLine {
    line: 1,
    reason: "the header has no \"event\" column",
  }

  expect read("") fails BadLine { line: 1, .. }
  bad_row = each(
    "soon,a,created,",
    "2026-01-01,a,deleted,",
    "2026-01-01, ,created,",
    "2026-01-01,a",
    "2026-01-01,\"a,created,",
  )
  expect read("{header}2026-01-01,a,created,\n\n{bad_row}") fails BadLine { line: 4, .. }
}

test "a row is only read if it has as many cells as the header" {
  (others, value) = (each(0..4), each(",", ",x"))
  text = "date,ticket,event,stage,title\n1970-01-01,a,created,Doing{value.repeat(others)}".replace(
    ",",
    each(",", ";", "\t", "|"),
  )
  if others == 1 {
    expect read(text) == [one_entry]
  } else {
    expect read(text) fails BadLine { line: 2, .. }
  }
}

test "a damaged log is read or refused, and never hangs" (position: u16, new_byte: u8?) {
  var input =
    concat([header, "2026-01-01T09:00:00+01:00,\"a\",created,\r\n2026-01-02,a,moved,Done"])
  index = Int(position) % input.size
  if new_byte is some(byte) { input[index] = byte } else { input.truncate(index) }
  _ = tasks.isolated(
    limits: tasks.Limits { cpu: :total(1s), memory: 1 << 28 },
    () => read(input.utf8_lossy()).size catch BadLine(_) { 0 },
  )
}
