// Refuses a row that hides others, since two stray quotes make one cell of all the rows between
// them.
import csv
import unicode
import ./cells { parse_kind, parse_time }
import ./entry { BadLine }
import ./rows { Reader }

pub fn check(reader: Reader, separator: csv.Separator) {
  if reader.row().any(value => hides_row(value, separator)) {
    reason = "a cell of several lines holds a row, so a quote may be stray"
    fail BadLine { line: reader.line(), reason }
  }
}

const line_breaks = ascii_set("\r\n")

// The date and the event may be on different lines, since a quote can be in any column.
fn hides_row(value: Str, separator: csv.Separator) -> Bool {
  if value.find_in(line_breaks) is none { return false }
  pieces = value.split_in(ascii_set(['\r', '\n', separator])).map(piece => unicode.trim(piece))
  pieces.any(piece => parse_kind(piece) is not none)
    and pieces.any(piece => parse_time(piece) is not none)
}
