// What --cut changes, and which cuts are refused.
import server/scenarios { CommandResult, read_file, run_command, write_file }
import /src/main { refused, with_log }
import /src/testing/samples { small_log, stalled_log, steady_log }

test "a cut brings the dates forward, and leaves the counts alone" with scenarios {
  with_log(steady_log(), () => {
    expect run_command("log.csv -f text --cut 3 -c 85") == CommandResult {
      stdout: """
        7 tickets open on 2026-03-16.

        Backlog  5
        Doing    2
        Done     6

        In the last 2 weeks, 2 arrived and 6 were finished.
        This forecast leaves out 3 of the open tickets.
        That's little history, so treat these dates with caution.

        85%  by 2026-03-30  in 2 weeks

        """,
    }

    expect run_command("log.csv -f csv --cut 6") == run_command("log.csv -f csv")
  })
}

test "a cut has to leave a ticket open, in every format" with scenarios {
  format = each("svg", "text", "csv")
  with_log(steady_log(), () => {
    for cut in [7, 8, Int.max_value()] {
      expect run_command("log.csv --format {format} --cut {cut}")
        == refused(2, "--cut has to leave a ticket open, out of 7")
    }

    for cut in ["7", "-1", "1.5", "some", "99999999999999999999"] {
      ended = run_command("log.csv --format {format} --cut {cut} -o out")
      expect ended.exit_code == 2 and ended.stdout == "" and ended.stderr.contains("--cut")
    }

    expect read_file("out") is none
  })
}

test "--cut 0 changes nothing, even if nothing is open" with scenarios {
  format = each("svg", "text", "csv")
  with_log(small_log, () => {
    write_file("steady.csv", steady_log())
    for log in ["steady.csv", "log.csv --as-of 2026-03-05"] {
      expect run_command("{log} -f {format} --cut 0") == run_command("{log} -f {format}")
    }

    expect run_command("log.csv --as-of 2026-03-05 -f {format} --cut 1")
      == refused(2, "--cut has to leave a ticket open, out of 0")
  })
}

test "no cut brings a forecast back" with scenarios {
  format = each("svg", "text")
  with_log(stalled_log(), () => {
    expect run_command("log.csv -f {format} --cut 3") == run_command("log.csv -f {format}")
  })
}
