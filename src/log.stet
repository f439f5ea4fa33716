// Reads an exported ticket log, and puts its rows in the order that they happened.
import csv
import unicode
import ./log/cells { parse_kind, parse_time }
import ./log/entry { BadLine, Entry }
import ./log/order
import ./log/rows { Reader, count_filled }

const columns: List<Text> = ["date", "ticket", "event", "stage"]

// A tab wins a tie, since another separator finds the same names only by trimming the tabs off.
const separators: [csv.Separator; 4] = ['\t', ',', ';', '|']

// The first row with anything in it is the header.
pub spec fn rows_below_header(text: Str) -> Int { count_filled(text, separator_of(text)) - 1 }

// Returns the rows from oldest to newest. Rows with the same time keep the log's own order.
pub fn read(text: Str) -> List<Entry> {
  // No row is dropped, either as it's read or as it's sorted.
  claim if succeeds {
    result.size == rows_below_header(text) and is_permutation(result, read_rows(text))
  }

  claim if succeeds {
    every i in 1..result.size { result[i - 1].at <= result[i].at }
  }

  var entries = read_rows(text) catch csv.ParseError(e) {
    fail BadLine { line: e.line, reason: "{e.kind.message()}" }
  }

  order.sort(edit entries)
  entries
}

fn read_rows(text: Str) -> List<Entry> {
  claim if succeeds { result.size == rows_below_header(text) }

  separator = separator_of(text)
  var reader = Reader(text, separator)
  names = read_header(edit reader)
  check_no_hidden_row(reader, separator)
  check_columns(names, reader.line())
  var entries = List<Entry>()
  while reader.next_filled() {
    invariant entries.size + reader.rows_left() == rows_below_header(text)

    check_no_hidden_row(reader, separator)
    entries.push(read_entry(reader, names))
  }

  entries
}

// Two stray quotes make one cell of all the rows between them.
fn check_no_hidden_row(reader: Reader, separator: csv.Separator) {
  if reader.row().any(value => hides_row(value, separator)) {
    reason = "a cell of several lines holds a row, so a quote may be stray"
    fail BadLine { line: reader.line(), reason }
  }
}

const line_breaks = ascii_set("\r\n")

// The date and the event may be on different lines, since a quote can be in any column.
fn hides_row(value: Str, separator: csv.Separator) -> Bool {
  if value.find_in(line_breaks) is none { return false }
  pieces = value.split_in(ascii_set(['\r', '\n', separator])).map(piece => unicode.trim(piece))
  pieces.any(piece => parse_kind(piece) is not none)
    and pieces.any(piece => parse_time(piece) is not none)
}

fn check_columns(names: [Text], line: Int) {
  for column in columns {
    count = names.count(name => name == column)
    if count == 1 { continue }
    fault = if count == 0 { "no \"{column}\" column" } else { "two \"{column}\" columns" }
    fail BadLine { line, reason: "the header has {fault}" }
  }
}

// Whether a file that starts like this has a log's header. What follows needn't even be text.
pub fn has_header(start: [u8]) -> Bool {
  text = start.utf8_lossy()
  var reader = Reader(text, separator_of(text))
  check_columns(read_header(edit reader), reader.line()) catch _ { return false }
  true
}

// Whether this is enough of a file for `has_header`: with every separator, its first row has ended.
pub fn has_first_row(start: [u8]) -> Bool {
  last_break = start.find_last('\n') else return false
  whole_lines = start[..last_break + 1].utf8_lossy()
  separators.all(separator => {
    var reader = Reader(whole_lines, separator)
    reader.next_filled() catch csv.ParseError(e) { e.kind != :unclosed_quote }
  })
}

// Returns the separator that finds the most of our columns in the header. The rows below have no
// say, since their cells may hold anything.
fn separator_of(text: Str) -> csv.Separator {
  separators.max_by(separator => {
    var reader = Reader(text, separator)
    names = read_header(edit reader) catch csv.ParseError(_) { return -1 }

    // Tabs put up with any quotes, and mustn't hide a bad one in a header that has no tabs.
    if separator == '\t' and names.size < 2 { return -2 }
    columns.count(column => names.has(column))
  }) else panic("there are four separators")
}

// Returns the columns' names, in the form that they're matched in. Those that we ignore may repeat.
fn read_header(edit reader: Reader) -> List<Text> {
  claim if succeeds and not result.is_empty() { reader.rows_left() == (old reader).rows_left() - 1 }

  if reader.next_filled() { reader.row().map(name => unicode.name_key(name)) } else { [] }
}

fn read_entry(reader: Reader, names: [Text]) -> Entry {
  // An extra cell may be the rest of one that was cut short, as in `Done, pending review`.
  claim if succeeds { reader.row().size == names.size }

  line = reader.line()
  if reader.row().size != names.size {
    fail BadLine { line, reason: "{csv.ErrorKind.wrong_cell_count.message()}" }
  }

  date = cell(reader, names, "date")
  at = parse_time(date) else fail BadLine {
    line,
    reason: "\"{date}\" isn't a date like 2026-03-09 or 2026-03-09 14:30",
  }

  event = cell(reader, names, "event")
  kind = parse_kind(event)
    else fail BadLine { line, reason: "\"{event}\" isn't created, moved, reopened or canceled" }

  ticket = cell(reader, names, "ticket")
  if ticket.is_empty() { fail BadLine { line, reason: "the ticket is blank" } }
  Entry { line, at, ticket, kind, stage: cell(reader, names, "stage") }
}

fn cell(reader: Reader, names: [Text], column: Str) -> Text {
  unicode.trim(reader.row()[names.find(column) else panic("the header has every column")])
}
