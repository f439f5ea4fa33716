// How a deadline is judged, and which deadlines are refused.
import server/scenarios { CommandResult, read_file, run_command, write_file }
import /src/main { added_by, refused, with_log }
import /src/testing/logs { header, rows_of }
import /src/testing/samples { small_log, stalled_log, steady_log }

test "a deadline counts whole weeks, and is never certain" with scenarios {
  (date, verdict) = each(
    ("0000-01-01", "already past"),
    ("2026-03-15", "already past"),
    ("2026-03-16", "too near to judge"),
    ("2026-03-22", "too near to judge"),
    ("2026-03-23", "0% chance in 1 whole week"),
    ("2026-04-12", "0% chance in 3 whole weeks"),
    ("2026-04-13", "99% chance in 4 whole weeks"),
    ("2036-03-09", "99% chance in 520 whole weeks"),
  )
  with_log(steady_log(), () => {
    expect added_by(date).starts_with("\nDeadline {date}: {verdict}.\n")
    expect run_command("log.csv -f csv --deadline {date}") == run_command("log.csv -f csv")
  })
}

test "without a forecast, a deadline that isn't past can't be judged" with scenarios {
  with_log(small_log, () => {
    // This log has no whole week, and on the 5th it has nothing open.
    expect added_by("2026-03-06") == "\nDeadline 2026-03-06: no forecast.\n"
    expect added_by("2026-03-05") == "\nDeadline 2026-03-05: already past.\n"
    expect added_by("2026-12-01", "--as-of 2026-03-05") == "\nDeadline 2026-12-01: no forecast.\n"
  })
}

test "nor can a stalled team's deadline, whatever it cuts" with scenarios {
  with_log(stalled_log(), () => {
    expect run_command("log.csv --format text --deadline 2026-12-01 --cut 3") == CommandResult {
      stdout: """
        4 tickets open on 2026-03-16.

        Backlog  3
        Doing    1
        Done     2

        In the last 2 weeks, 2 arrived and 2 were finished.
        No date is promised: work has arrived at least as fast as it was finished.

        Deadline 2026-12-01: no forecast.

        """,
    }
  })
}

test "a deadline can be past for a team whose last weeks were quiet" with scenarios {
  text = header
    + rows_of("2026-03-02", 1, 10, "created,Backlog")
    + rows_of("2026-03-09", 1, 2, "moved,Done")
    + rows_of("2026-03-16", 3, 4, "moved,Done")
  with_log(text, () => {
    options = "--as-of 2026-03-30 --weeks 2 --deadline 2026-03-29"
    expect run_command("log.csv --format text {options}") == CommandResult {
      stdout: """
        6 tickets open on 2026-03-30.

        Backlog  6
        Done     4

        In the last 2 weeks, 0 arrived and 0 were finished.
        No date is promised: work has arrived at least as fast as it was finished.

        Deadline 2026-03-29: already past.

        """,
    }
  })
}

test "a deadline is counted from --as-of, and the cut from that day's tickets" with scenarios {
  with_log(steady_log(), () => {
    options = "--as-of 2026-03-09 --deadline 2026-03-15 --cut 8 -c 85"
    expect run_command("log.csv --format text {options}") == CommandResult {
      stdout: """
        9 tickets open on 2026-03-09.

        Backlog  9
        Doing    0
        Done     3

        In the last week, 1 arrived and 3 were finished.
        This forecast leaves out 8 of the open tickets.
        That's little history, so treat these dates with caution.

        85%  by 2026-03-16  in 1 week

        Deadline 2026-03-15: too near to judge.

        """,
    }
  })
}

test "a bad or distant deadline exits with 2, in every format" with scenarios {
  format = each("svg", "text", "csv")
  with_log(stalled_log(), () => {
    write_file("steady.csv", steady_log())
    for log in ["steady.csv", "log.csv"] {
      expect run_command("{log} --format {format} --deadline 2036-03-10")
        == refused(2, "--deadline is over 520 whole weeks away")
    }

    for date in ["9999-12-31", "2026-02-30", "1/3/27", "soon"] {
      ended = run_command("log.csv --format {format} --deadline {date} -o out")
      expect ended.exit_code == 2 and ended.stdout == "" and ended.stderr.contains("--deadline")
    }

    expect read_file("out") is none
  })
}

test "a deadline on the day that the work ends is met" with scenarios {
  with_log(steady_log(), () => {
    expect run_command("log.csv --format text --deadline 2026-04-13") == CommandResult {
      stdout: """
        7 tickets open on 2026-03-16.

        Backlog  5
        Doing    2
        Done     6

        In the last 2 weeks, 2 arrived and 6 were finished.
        That's little history, so treat these dates with caution.

        50%  by 2026-04-13  in 4 weeks
        70%  by 2026-04-13  in 4 weeks
        85%  by 2026-04-13  in 4 weeks
        95%  by 2026-04-13  in 4 weeks

        Deadline 2026-04-13: 99% chance in 4 whole weeks.

        50%  on time
        70%  on time
        85%  on time
        95%  on time

        """,
    }
  })
}

test "a deadline on the calendar's last day can be judged" with scenarios {
  text = header + rows_of("9999-12-17", 1, 3, "created,") + "9999-12-24,T1,moved,Done"
  with_log(text, () => {
    expect added_by("9999-12-31", "-c 85")
      == "\nDeadline 9999-12-31: 0% chance in 1 whole week.\n\n85%  cut 1\n"
  })
}
