// Reads and checks a log's header, which also decides the separator.
import csv
import unicode
import ./entry { BadLine }
import ./rows { Reader }

const columns: List<Text> = ["date", "ticket", "event", "stage"]

// A tab wins a tie, since another separator finds the same names only by trimming the tabs off.
pub const separators: [csv.Separator; 4] = ['\t', ',', ';', '|']

// A separator scores a point for each of our columns that it finds. If it can't even split the
// header, it loses to any that can.
const unreadable_score = -1

// Tabs put up with any quotes, so they'd win whenever the others stop at a bad one, and the log
// would be refused for the wrong reason. So they come last if the header has no tabs.
const no_tabs_score = unreadable_score - 1

// Returns the separator that finds the most of our columns in the header. The rows below have no
// say, since their cells may hold anything.
pub fn separator_of(text: Str) -> csv.Separator {
  separators.max_by(separator => score(text, separator)) else panic("there are four separators")
}

fn score(text: Str, separator: csv.Separator) -> Int {
  var reader = Reader(text, separator)
  names = read_names(edit reader) catch csv.ParseError(_) { return unreadable_score }
  if separator == '\t' and names.size < 2 { return no_tabs_score }
  columns.count(column => names.has(column))
}

// Returns the columns' names, in the form that they're matched in. Those that we ignore may repeat.
pub fn read_names(edit reader: Reader) -> List<Text> {
  claim if succeeds and not result.is_empty() { reader.rows_left() == (old reader).rows_left() - 1 }

  if reader.next_filled() { reader.row().map(name => unicode.name_key(name)) } else { [] }
}

pub fn check_columns(names: [Text], line: Int) {
  for column in columns {
    count = names.count(name => name == column)
    if count == 1 { continue }
    fault = if count == 0 { "no \"{column}\" column" } else { "two \"{column}\" columns" }
    fail BadLine { line, reason: "the header has {fault}" }
  }
}
