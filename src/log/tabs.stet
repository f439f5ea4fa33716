// Splits text with tabs, in which each line is one row and each tab ends a cell.
import csv

// `row` holds the cells of the line that was last read, and `line` is its number.
pub type Reader { lines: List<Str>, pub readonly line: Size = 0, pub readonly row: List<Text> = [] }
  claim @line <= @lines.size

pub fn reader(text: Str) -> Reader {
  claim result.remaining() == text.lines()

  Reader { lines: text.lines() }
}

pub spec fn Reader.remaining(self) -> [Str] { @lines[@line..] }

// Reads the next line, or returns false if there's none.
pub fn Reader.next(edit self) -> Bool {
  claim if succeeds {
    lines = (old self).remaining()
    if result {
      lines.size > 0 and is_row_of(@row, lines[0]) and @remaining() == lines[1..]
    } else {
      lines.is_empty()
    }
  }

  text = @lines.get(@line) else return false
  @line += 1

  // Some programs end a line with a CR alone, so one could hide a row.
  if text.has('\r') { fail csv.ParseError { line: @line, kind: :bare_cr } }
  split_into(edit @row, text)
  true
}

pub spec fn cells_of(line: [u8]) -> List<List<u8>> { line.parts('\t').map(cell => value_of(cell)) }

// Quotes are plain text, unless a pair of them is around the whole cell.
spec fn value_of(cell: [u8]) -> List<u8> {
  last = cell.size - 1
  if last > 0 and cell[0] == '"' and cell[last] == '"' {
    cell[1..last].replace(`""`, `"`)
  } else {
    cell
  }
}

spec fn is_row_of(row: [Text], line: [u8]) -> Bool {
  row.size == cells_of(line).size and every i, value in row { value.bytes == cells_of(line)[i] }
}

// Filling the same list each time keeps a long log quick to read.
fn split_into(edit row: List<Text>, line: Str) {
  claim is_row_of(row, line)

  row.clear()
  for cell in line.split('\t') { row.push(unquote(cell)) }
}

fn unquote(cell: Str) -> Text {
  claim result.bytes == value_of(cell)

  inside = cell.strip_prefix(`"`)?.strip_suffix(`"`) else return cell
  inside.replace(`""`, `"`)
}

test unquote {
  `"`           => `"`
  `""`          => ""
  `"""`         => `"`
  `"27"""`      => `27"`
  `a""b`        => `a""b`
  `"a" and "b"` => `a" and "b`
  ` "a"`        => ` "a"`
}
