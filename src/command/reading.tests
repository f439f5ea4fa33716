// Which logs are read, and which are refused.
import server/scenarios { CommandResult, read_file, run_command, write_file }
import /src/main { refused, with_log }
import /src/testing/logs { header }
import /src/testing/samples { small_log }

test "a bad log exits with 1" with scenarios {
  with_log(small_log, () => {
    expect run_command("log.csv --stages Backlog,Done")
      == refused(1, "line 4: \"Doing\" isn't one of the stages (Backlog, Done)")
    expect run_command("log.csv --as-of 2026-03-01") == refused(1, "the log has no events to chart")
    write_file("empty.csv", header)
    expect run_command("empty.csv") == refused(1, "the log has no events to chart")
    write_file("latin1.csv", [u8(0xe9)])
    expect run_command("latin1.csv") == refused(1, "the log isn't UTF-8 text")
  })
}

test "a contradiction is refused even after --as-of, and nothing is saved" with scenarios {
  with_log(small_log + "\n2026-03-09,B,moved,Doing", () => {
    expect run_command("log.csv --as-of 2026-03-05 -o out")
      == refused(1, "line 8: ticket B is canceled, and hasn't been reopened")
    expect read_file("out") is none
  })
}

test "a ticket that's finished and then canceled can't be moved" with scenarios {
  text = """
    date,ticket,event,stage
    2026-03-02,a,created,Backlog
    2026-03-03,a,moved,Done
    2026-03-04,a,canceled,
    2026-03-05,a,moved,Backlog
    """
  with_log(text, () => {
    expect run_command("log.csv --format text --as-of 2026-03-03")
      == refused(1, "line 5: ticket a is canceled, and hasn't been reopened")
  })
}

test "quotes in a log with tabs swallow no rows" with scenarios {
  text = """
    date\tticket\tevent\tstage\ttitle
    2026-01-01\ta\tcreated\tBacklog\t"Big screen
    2026-01-01\tb\tcreated\tBacklog\tCable
    2026-01-02\tc\tcreated\tBacklog\tmonitor 27"
    2026-01-03\ta\tmoved\tDone\t
    """
  with_log(text, () => {
    expect run_command("log.csv --format csv") == CommandResult {
      stdout: "date,Backlog,Done\n2026-01-01,2,0\n2026-01-02,3,0\n2026-01-03,2,1\n",
    }
  })
}

test "stray quotes that would swallow a row are refused, even after --as-of" with scenarios {
  text = """
    date,title,ticket,event,stage
    2026-03-02,Plug,a,created,Backlog
    2026-03-02,"Big screen,b,created,Backlog
    2026-03-03,monitor 27",c,created,Backlog
    2026-03-04,Plug,a,moved,Done
    """
  with_log(text, () => {
    for options in ["--format text", "--as-of 2026-03-02 -o out"] {
      expect run_command("log.csv {options}")
        == refused(1, "line 3: a cell of several lines holds a row, so a quote may be stray")
    }

    expect read_file("out") is none
  })
}

test "a cell may have several lines or hold a row, if it doesn't do both" with scenarios {
  text = """
    date,ticket,event,stage,notes
    2026-03-02,a,created,Backlog,"Fails once an order is
    created, moved, or
    canceled"
    2026-03-02,b,created,Backlog,"Due:
    2026-04-01
    It was moved twice"
    2026-03-03,a,moved,Done,"2026-03-03,a,moved,Done"
    """
  with_log(text, () => {
    expect run_command("log.csv --format csv")
      == CommandResult { stdout: "date,Backlog,Done\n2026-03-02,2,0\n2026-03-03,1,1\n" }
  })
}

test "a log with tabs may still have quotes around whole cells" with scenarios {
  text = """
    "date"\t"ticket"\t"event"\t"stage"\t"title"
    "2026-01-01"\t"a""1"\t"created"\t""\t"
    2026-01-02\ta"1\tmoved\t"Done"\tMend the "Save" button
    """
  with_log(text, () => {
    expect run_command("log.csv --format csv")
      == CommandResult { stdout: "date,Backlog,Done\n2026-01-01,1,0\n2026-01-02,0,1\n" }
  })
}

test "a log that may have a day's moves backward is refused, even after --as-of" with scenarios {
  text = """
    date,ticket,event,stage
    2026-01-03,SHOP-1,moved,Done
    2026-01-03,SHOP-1,moved,Doing
    2026-01-01,SHOP-1,created,Backlog
    2026-01-04,SHOP-2,moved,Done
    2026-01-02,SHOP-2,moved,Doing
    2026-01-01,SHOP-2,created,Backlog
    """
  with_log(text, () => {
    fault = "ticket SHOP-1 has rows out of order and two with the same time"
    for options in ["--format csv", "--as-of 2026-01-02 --stages Backlog,Doing,Done -o out"] {
      expect run_command("log.csv {options}")
        == refused(1, "line 3: {fault}, so make a fresh export, oldest first")
    }

    expect read_file("out") is none
  })
}

test "one ticket may have rows out of order, and another two with the same time" with scenarios {
  text = """
    date,ticket,event,stage
    2026-01-03 16:00,SHOP-1,moved,Done
    2026-01-03 09:00,SHOP-1,moved,Doing
    2026-01-01,SHOP-1,created,Backlog
    2026-01-02,SHOP-2,created,Backlog
    2026-01-02,SHOP-2,moved,Doing
    """
  with_log(text, () => {
    expect run_command("log.csv --format csv") == CommandResult {
      stdout: "date,Backlog,Doing,Done\n2026-01-01,1,0,0\n2026-01-02,1,1,0\n2026-01-03,0,1,1\n",
    }
  })
}

test "a stray comma doesn't finish a ticket" with scenarios {
  text = """
    date,ticket,event,stage
    2026-01-01,a,created,Backlog
    2026-01-02,a,moved,Done, pending review
    """
  with_log(text, () => {
    expect run_command("log.csv --format csv")
      == refused(1, "line 3: a row has a different number of cells than the header")
  })
}

test "a time with an offset counts on its day in UTC" with scenarios {
  text = """
    date,ticket,event,stage
    2026-03-02 00:30+01:00,a,created,
    2026-03-02,b,created,done
    2026-03-02 16:30-08:00,a,moved,DONE
    2026-03-04,b,moved,live
    """
  with_log(text, () => {
    expect run_command(`log.csv --format csv --stages "Ideas, Ready,Done,Live"`) == CommandResult {
      stdout: """
        date,Ideas,Ready,Done,Live
        2026-03-01,1,0,0,0
        2026-03-02,1,0,1,0
        2026-03-03,0,0,2,0
        2026-03-04,0,0,1,1

        """,
    }
  })
}

test "a spreadsheet's export is read, with its mark, bars, blank row and newest row first"
    with scenarios {
  text = """
    \u{feff}Stage|Event|Ticket|Date
    Done|moved|a|2026-03-04
    Doing|moved|a|2026-03-04
    |Cancelled|b|2026-03-03
    |||
    Backlog|created|b|2026-03-02
    Backlog|created|a|2026-03-02

    """
  with_log(text.replace("\n", "\r\n"), () => {
    expect run_command("log.csv --format csv") == CommandResult {
      stdout: "date,Backlog,Doing,Done\n2026-03-02,2,0,0\n2026-03-03,1,0,0\n2026-03-04,0,0,1\n",
    }
  })
}
