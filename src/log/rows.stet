// Splits a log into rows of cells, by its separator's rules, and skips those that are blank.
import csv
import ./tabs

pub type Reader { source: Source }
  claim if @source is :csv(reader) { not reader.is_exact() }

type Source = csv(csv.Reader) | tabs(tabs.Reader)

// How many rows of this text have anything in them.
pub spec fn count_filled(text: Str, separator: u8) -> Int {
  if separator == '\t' { return filled_lines(text.lines()) }
  filled_csv_rows(csv.without_bom(text, true), separator)
}

spec fn is_filled(row: [List<u8>]) -> Bool {
  any value in row {
    any letter in utf8_chars(value) { not is_blank_char(letter) }
  }
}

spec fn filled_lines(lines: [Str]) -> Int { lines.count(line => is_filled(tabs.cells_of(line))) }

spec fn filled_csv_rows(text: [u8], separator: u8) -> Int {
  csv.table_of(text, separator).count(row => is_filled(row))
}

pub spec fn Reader.rows_left(self) -> Int {
  match @source {
    :csv(reader) => filled_csv_rows(reader.remaining(), reader.separator_byte())
    :tabs(reader) => filled_lines(reader.remaining())
  }
}

pub fn Reader.new(text: Str, separator: csv.Separator) -> Reader {
  claim result.rows_left() == count_filled(text, separator)

  if separator == '\t' { return Reader { source: :tabs(tabs.reader(text)) } }
  Reader { source: :csv(csv.reader(text, separator)) }
}

// Spreadsheets often pad an export with rows of empty cells.
pub fn Reader.next_filled(edit self) -> Bool {
  claim if succeeds {
    (old self).rows_left() == if result { 1 + @rows_left() } else { 0 }
  }

  while @next() {
    if not @is_blank() { return true }
  }

  false
}

fn Reader.next(edit self) -> Bool {
  claim if succeeds {
    (old self).rows_left() == if result { Int(not @is_blank()) + @rows_left() } else { 0 }
  }

  match edit @source {
    :csv(reader) => reader.next()
    :tabs(reader) => reader.next()
  }
}

fn Reader.is_blank(self) -> Bool { @row().all(value => value.is_blank()) }

pub fn Reader.row(self) -> [Text] {
  match @source {
    :csv(reader) => reader.row
    :tabs(reader) => reader.row
  }
}

// The line that the current row starts on.
pub fn Reader.line(self) -> Size {
  match @source {
    :csv(reader) => reader.line
    :tabs(reader) => reader.line
  }
}
