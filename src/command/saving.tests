// What --out saves, and which files it never replaces.
import server/scenarios {
  CommandResult, check_all_or_nothing, read_file, read_file_bytes, run_command, write_file,
}
import /src/main { refused, with_log }
import /src/testing/samples { small_log, small_table }

test "the bands are printed or saved" with scenarios {
  with_log(small_log, () => {
    expect run_command("log.csv -f csv") == CommandResult { stdout: small_table }
    expect run_command("log.csv -f csv -o bands.csv") == CommandResult {}
    expect read_file("bands.csv") == small_table
  })
}

test "the log is never overwritten" with scenarios {
  with_log(small_log, () => {
    expect run_command("log.csv {each("-o", "--out")} ./log.csv")
      == refused(2, "--out is the log itself")
    expect read_file("log.csv") == small_log
  })
}

// This machine has no /dev/stdin, so test/run.sh tries a real pipe.
test "a log isn't overwritten when a copy of it is read" with scenarios {
  text = """

    Ticket;Date;Event;Stage;Title
    a;2026-03-02;created;Backlog;Cable
    b;2026-03-02;created;Backlog;Plug
    a;2026-03-03;moved;Done;Cable

    """
  with_log(text, () => {
    write_file("copy.csv", text)
    expect run_command("copy.csv --out log.csv") == refused(2, "--out is a ticket log")
    expect read_file("log.csv") == text
    expect run_command("log.csv --format csv")
      == CommandResult { stdout: "date,Backlog,Done\n2026-03-02,2,0\n2026-03-03,1,1\n" }
  })
}

table Column | heading: Str {
  date       | "date"
  ticket     | " Ticket "
  event      | "EVENT"
  stage      | "\"stage\""
  title      | "Title"
  similar    | "Due date"
}

// The start of a file, as a spreadsheet might write it.
data FileStart { has_mark: Bool, blank_rows: List<Bool>, columns: List<Column>, turn: u8 }

fn FileStart.text(self, columns: [Column], separator: Str, line_end: Str) -> Text {
  at = Int(@turn) % max(columns.size, 1)
  names = (columns[at..] + columns[..at]).map(column => column.heading)
  blanks = @blank_rows.map(has_cells => "{if has_cells { separator } else { "" }}{line_end}")
  "{if @has_mark { "\u{feff}" } else { "" }}{blanks.join("")}{names.join(separator)}{line_end}"
}

const needed_columns: List<Column> = [:date, :ticket, :event, :stage]

test "a file is kept exactly if it has a log's header, whatever follows that" (
  start: FileStart,
  rest: List<u8>,
) with scenarios {
  set_time_limit(120s)
  others = start.columns.filter(column => not needed_columns.has(column))
  columns = each(copy start.columns, needed_columns + others)
  first_rows = start.text(columns, each(",", ";", "\t", "|"), each("\n", "\r\n"))
  is_log = needed_columns.all(needed => columns.count(column => column == needed) == 1)

  // Without any columns, the header would be whatever came next.
  contents = concat([first_rows, if columns.is_empty() { [] } else { rest }])
  with_log(small_log, () => {
    write_file("out", contents)
    ended = run_command("log.csv -f csv -o out")
    expect ended == if is_log { refused(2, "--out is a ticket log") } else { CommandResult {} }
    expect read_file_bytes("out") == if is_log { copy contents } else { copy small_table.bytes }
  })
}

test "a header is judged whole, however far into the file it ends" with scenarios {
  with_log(small_log, () => {
    for start in ["\n".repeat(200_000), "title,".repeat(40_000), "\"{"é\n".repeat(70_000)}\","] {
      write_file("out", "{start}date,ticket,event,stage")
      expect run_command("log.csv -o out") == refused(2, "--out is a ticket log")
      write_file("out", "date,ticket,event,stage,{start.trim_chars("\n")}date\n")
      expect run_command("log.csv -o out") == CommandResult {}
    }
  })
}

test "a log is kept even if it's damaged, or is in Latin-1" with scenarios {
  with_log(small_log, () => {
    for rest in [concat(["\n\"unclosed"]), concat([",priorit", [u8(0xe9)], "\n"])] {
      write_file("out", concat(["date,ticket,event,stage", rest]))
      expect run_command("log.csv -o out") == refused(2, "--out is a ticket log")
    }
  })
}

test "the program's own outputs can be saved over" with scenarios {
  with_log(small_log, () => {
    for format in ["svg", "text", "csv", "svg"] {
      expect run_command("log.csv -f {format} -o out") == CommandResult {}
      expect read_file("out") == run_command("log.csv -f {format}").stdout
    }
  })
}

test "whatever fails, the saved output is the old one or the new one" with scenarios {
  with_log(small_log, () => {
    write_file("out", "last week's")
    check_all_or_nothing("log.csv -o out")
  })
}
