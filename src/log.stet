// Reads an exported ticket log, and puts its rows in the order that they happened.
import csv
import unicode
import ./log/cells { parse_kind, parse_time }
import ./log/entry { BadLine, Entry }
import ./log/header
import ./log/hidden_rows
import ./log/order
import ./log/rows { Reader, count_filled }

// The first row with anything in it is the header.
pub spec fn rows_below_header(text: Str) -> Int {
  count_filled(text, header.separator_of(text)) - 1
}

// Returns the rows from oldest to newest. Rows with the same time keep the log's own order.
pub fn read(text: Str) -> List<Entry> {
  // No row is dropped, either as it's read or as it's sorted.
  claim if succeeds {
    result.size == rows_below_header(text) and is_permutation(result, read_rows(text))
  }

  claim if succeeds {
    every i in 1..result.size { result[i - 1].at <= result[i].at }
  }

  var entries = read_rows(text) catch csv.ParseError(e) {
    fail BadLine { line: e.line, reason: "{e.kind.message()}" }
  }

  order.sort(edit entries)
  entries
}

fn read_rows(text: Str) -> List<Entry> {
  claim if succeeds { result.size == rows_below_header(text) }

  separator = header.separator_of(text)
  var reader = Reader(text, separator)
  names = header.read_names(edit reader)
  hidden_rows.check(reader, separator)
  header.check_columns(names, reader.line())
  var entries = List<Entry>()
  while reader.next_filled() {
    invariant entries.size + reader.rows_left() == rows_below_header(text)

    hidden_rows.check(reader, separator)
    entries.push(read_entry(reader, names))
  }

  entries
}

fn read_entry(reader: Reader, names: [Text]) -> Entry {
  // An extra cell may be the rest of one that was cut short, as in `Done, pending review`.
  claim if succeeds { reader.row().size == names.size }

  line = reader.line()
  if reader.row().size != names.size {
    fail BadLine { line, reason: "{csv.ErrorKind.wrong_cell_count.message()}" }
  }

  date = cell(reader, names, "date")
  at = parse_time(date) else fail BadLine {
    line,
    reason: "\"{date}\" isn't a date like 2026-03-09 or 2026-03-09 14:30",
  }

  event = cell(reader, names, "event")
  kind = parse_kind(event)
    else fail BadLine { line, reason: "\"{event}\" isn't created, moved, reopened or canceled" }

  ticket = cell(reader, names, "ticket")
  if ticket.is_empty() { fail BadLine { line, reason: "the ticket is blank" } }
  Entry { line, at, ticket, kind, stage: cell(reader, names, "stage") }
}

fn cell(reader: Reader, names: [Text], column: Str) -> Text {
  unicode.trim(reader.row()[names.find(column) else panic("the header has every column")])
}
