import /src/log { read, tickets_in_order }

// Titles as a careless export writes them, with nothing escaped.
const titles: List<Text> = ["Cable", `"Big screen`, `monitor 27"`, `"Plug"`]

test "a log is refused or has every line read, whatever quotes its titles have" {
  var rows: List<List<Text>> = [[each(titles), "date", "ticket", "event", "stage"]]
  for ticket in ["a", "b", "c"] {
    rows.push([each(titles), "1970-01-01 09:30", ticket, " Created", ""])
  }

  for separator in [",", ";", "\t", "|"] {
    for first in 0..5 {
      lines = rows.map(cells => (cells[first..] + cells[..first]).join(separator))
      for line_end in ["\n", "\r\n", "\r"] {
        entries = read(lines.join(line_end)) catch BadLine(_) { continue }
        expect entries.map(entry => entry.ticket) == ["a", "b", "c"]
      }
    }
  }
}

table Phrase | text: Str                       | reads_as: Meaning {
  day        | "2026-03-09"                    | :date
  moment     | "\u{a0}2026-03-09T14:30+01:00 " | :date
  event      | "reopened"                      | :event
  british    | " CANCELLED"                    | :event
  no_day     | "2026-02-30"                    | :prose
  due        | "due 2026-03-09"                | :prose
  sentence   | "it was moved"                  | :prose
  tabbed     | "2026-03-09\tmoved"             | :prose
  nothing    | ""                              | :prose
}

type Meaning = date | event | prose

table Gap   | text: Str {
  separator | ","
  lf        | "\n"
  cr_lf     | "\r\n"
  cr        | "\r"
}

test "a cell is refused exactly if it has a line break, a date and an event" (
  first: Phrase,
  rest: List<(Gap, Phrase)>,
) {
  cell = first.text + rest.map(((gap, phrase)) => gap.text + phrase.text).join("")
  meanings = rest.map(((_, phrase)) => phrase.reads_as) + [first.reads_as]
  holds_row =
    rest.any(((gap, _)) => gap != :separator) and meanings.has(:date) and meanings.has(:event)

  // The cell is in the header, or starts on the second line of its row.
  (text, line) = each(
    ("\ndate,ticket,event,stage,\"{cell}\"\n1970-01-01,a,created,Doing,", 2),
    ("date,ticket,event,stage,,\n\n1970-01-01,a,created,Doing,\"Big\nscreen\",\"{cell}\"", 3),
  )

  entries = read(text.replace(",", each(",", ";", "|"))) catch BadLine(bad) {
    expect holds_row and bad.line == line and bad.reason.contains("a quote may be stray")
    return
  }

  expect not holds_row and entries.size == 1
}

test "only the log's own separator splits a cell into pieces" {
  expect tickets_in_order("2026-01-01,a,created,\"2026-01-01;moved\n2026-01-02|moved\"") == "a"
}
