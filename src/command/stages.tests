// How the stages are worked out from a log, if --stages isn't given.
import server/scenarios { CommandResult, read_file, run_command }
import /src/main { refused, with_log }
import /src/testing/samples { small_log }

test "a log whose stages can't be told is refused" with scenarios {
  with_log(small_log.replace("Done", "Live"), () => {
    expect run_command("log.csv")
      == refused(1, "the log needs a stage called Done and one before it, or else give --stages")
  })
}

test "new tickets wait in Backlog, even if the log opens with a finished one" with scenarios {
  text = """
    date,ticket,event,stage
    2026-03-02,OLD,created,Done
    2026-03-02,A,created,
    2026-03-02,B,created,
    2026-03-03,A,moved,Doing
    """
  with_log(text, () => {
    expect run_command("log.csv -f csv").stdout
      == "date,Backlog,Doing,Done\n2026-03-02,2,0,1\n2026-03-03,1,1,1\n"
  })
}

test "new tickets wait in Backlog, even if the log opens with one in Review" with scenarios {
  text = """
    date,ticket,event,stage
    2026-01-01,a,created,Review
    2026-01-01,b,created,
    2026-01-02,a,moved,Done
    2026-01-03,a,reopened,
    """
  with_log(text, () => {
    expect run_command("log.csv --format csv") == CommandResult {
      stdout: "date,Backlog,Review,Done\n2026-01-01,1,1,0\n2026-01-02,1,0,1\n2026-01-03,2,0,0\n",
    }

    expect run_command("log.csv --format csv --stages Review,Backlog,Done").stdout
      == "date,Review,Backlog,Done\n2026-01-01,2,0,0\n2026-01-02,1,0,1\n2026-01-03,2,0,0\n"
  })
}

test "Backlog goes before a To Do, and keeps the log's spelling" with scenarios {
  text = """
    date,ticket,event,stage
    2026-03-02,a,created,To Do
    2026-03-02,b,created,
    2026-03-03,a,moved,BACKLOG
    2026-03-04,b,moved,Done
    """
  with_log(text, () => {
    expect run_command("log.csv --format csv") == CommandResult {
      stdout: "date,BACKLOG,To Do,Done\n2026-03-02,1,1,0\n2026-03-03,2,0,0\n2026-03-04,1,0,1\n",
    }
  })
}

const released_log = """
  date,ticket,event,stage
  2026-01-01,a,created,Backlog
  2026-01-01,b,created,Backlog
  2026-01-02,a,moved,Done
  2026-01-08,a,moved,Released
  """

test "a stage that comes after Done needs --stages, even after --as-of" with scenarios {
  with_log(released_log, () => {
    reason = "the first ticket in \"Released\" was moved there from Done, so give --stages"
    for options in ["--format text", "--as-of 2026-01-02 -o out"] {
      expect run_command("log.csv {options}")
        == refused(1, "line 5: {reason} to say which stage means finished")
    }

    expect read_file("out") is none
    expect run_command("log.csv -f csv --stages Backlog,Done,Released").stdout
      .ends_with("2026-01-08,1,0,1\n")
  })
}

test "a finished ticket may move back, or be reopened into a new stage" with scenarios {
  text = """
    date,ticket,event,stage
    2026-01-01,a,created,
    2026-01-01,b,created,
    2026-01-02,a,moved,Done
    2026-01-02,b,moved,Done
    2026-01-03,a,moved,Backlog
    2026-01-03,b,reopened,Rework
    """
  with_log(text, () => {
    expect run_command("log.csv --format csv") == CommandResult {
      stdout: "date,Backlog,Rework,Done\n2026-01-01,2,0,0\n2026-01-02,0,0,2\n2026-01-03,1,1,0\n",
    }
  })
}
