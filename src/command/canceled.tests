// Which cancellations --count-canceled counts, and what they change.
import server/scenarios { CommandResult, run_command }
import /src/main { added_by, with_log }
import /src/testing/logs { header, rows_of }
import /src/testing/samples { small_log, small_table }

// This team gains two tickets every week and cancels one, and has twelve open on 2026-03-16.
fn weeded_log() -> Text {
  header
    + rows_of("2026-03-02", 1, 18, "created,Backlog")
    + "2026-03-04,T19,created,Backlog\n2026-03-05,T18,canceled,\n"
    + rows_of("2026-03-09", 1, 3, "moved,Done")
    + "2026-03-11,T20,created,Backlog\n2026-03-11,T17,moved,Doing\n2026-03-12,T17,canceled,\n"
    + rows_of("2026-03-16", 4, 6, "moved,Done")
    + rows_of("2026-03-16", 7, 8, "moved,Doing")
}

test "cancellations bring the dates forward, but only with --count-canceled" with scenarios {
  (option, pace, finish) = each(
    ("", "2 arrived and 6 were finished", "2026-04-27  in 6 weeks"),
    (
      "--count-canceled",
      "2 arrived, 6 were finished and 2 were canceled",
      "2026-04-13  in 4 weeks",
    ),
  )
  with_log(weeded_log(), () => {
    expect run_command("log.csv --format text {option}") == CommandResult {
      stdout: """
        12 tickets open on 2026-03-16.

        Backlog  10
        Doing     2
        Done      6

        In the last 2 weeks, {pace}.
        That's little history, so treat these dates with caution.

        50%  by {finish}
        70%  by {finish}
        85%  by {finish}
        95%  by {finish}

        """,
    }
  })
}

test "a deadline's chance and advice count the cancellations too" with scenarios {
  with_log(weeded_log(), () => {
    expect run_command("log.csv --format text --count-canceled --deadline 2026-03-23 --cut 1")
      == CommandResult {
        stdout: """
          12 tickets open on 2026-03-16.

          Backlog  10
          Doing     2
          Done      6

          In the last 2 weeks, 2 arrived, 6 were finished and 2 were canceled.
          This forecast leaves out 1 of the open tickets.
          That's little history, so treat these dates with caution.

          50%  by 2026-04-13  in 4 weeks
          70%  by 2026-04-13  in 4 weeks
          85%  by 2026-04-13  in 4 weeks
          95%  by 2026-04-13  in 4 weeks

          Deadline 2026-03-23: 0% chance in 1 whole week.

          50%  cut 8 more
          70%  cut 8 more
          85%  cut 8 more
          95%  cut 8 more

          """,
      }

    expect added_by("2026-04-13", "--count-canceled").contains(": 99% chance")
    expect added_by("2026-04-13").contains(": 0% chance")
  })
}

test "a cancellation doesn't count on the first day, after --as-of, or for a finished ticket"
    with scenarios {
  text = header
    + rows_of("2026-03-02", 1, 13, "created,Backlog")
    + "2026-03-02,T13,canceled,\n"
    + rows_of("2026-03-04", 1, 2, "moved,Done")
    + "2026-03-05,T1,canceled,\n2026-03-09,T12,canceled,\n"
    + "2026-03-10,T11,canceled,\n2026-03-10,T10,canceled,\n"
  with_log(text, () => {
    expect run_command("log.csv --format text --count-canceled --as-of 2026-03-09")
      == CommandResult {
        stdout: """
          9 tickets open on 2026-03-09.

          Backlog  9
          Done     1

          In the last week, 0 arrived, 2 were finished and 1 was canceled.
          That's little history, so treat these dates with caution.

          50%  by 2026-03-30  in 3 weeks
          70%  by 2026-03-30  in 3 weeks
          85%  by 2026-03-30  in 3 weeks
          95%  by 2026-03-30  in 3 weeks

          """,
      }
  })
}

test "a ticket that's reopened and canceled counts each time, and the CSV stays" with scenarios {
  text = header
    + rows_of("2026-03-02", 1, 16, "created,Backlog")
    + "2026-03-03,T17,created,Backlog\n2026-03-03,T17,canceled,\n"
    + "2026-03-04,T16,canceled,\n2026-03-05,T16,reopened,Backlog\n2026-03-06,T16,canceled,\n"
    + rows_of("2026-03-06", 1, 5, "moved,Done")
    + "2026-03-07,T1,reopened,Backlog\n2026-03-09,T1,canceled,\n"
  with_log(text, () => {
    expect run_command("log.csv --format text --count-canceled") == CommandResult {
      stdout: """
        10 tickets open on 2026-03-09.

        Backlog  10
        Done      4

        In the last week, 3 arrived, 5 were finished and 4 were canceled.
        That's little history, so treat these dates with caution.

        50%  by 2026-03-23  in 2 weeks
        70%  by 2026-03-23  in 2 weeks
        85%  by 2026-03-23  in 2 weeks
        95%  by 2026-03-23  in 2 weeks

        """,
    }

    expect run_command("log.csv --format csv --count-canceled") == CommandResult {
      stdout: """
        date,Backlog,Done
        2026-03-02,16,0
        2026-03-03,16,0
        2026-03-04,15,0
        2026-03-05,16,0
        2026-03-06,10,5
        2026-03-07,11,4
        2026-03-08,11,4
        2026-03-09,10,4

        """,
    }
  })
}

test "a team that only gains by canceling gets no date, even with --count-canceled" with scenarios {
  (last_new, arrived) = each((2001, "1"), (3500, "1,500"))
  text = header
    + rows_of("2026-03-02", 1, 2000, "created,Backlog")
    + rows_of("2026-03-03", 2001, last_new, "created,Backlog")
    + rows_of("2026-03-04", 1, 1800, "canceled,")
    + "2026-03-09,T2000,moved,Done\n"
  with_log(text, () => {
    expect run_command("log.csv -f text --count-canceled --deadline 2026-12-01").stdout
      .ends_with("""
        In the last week, {arrived} arrived, 1 was finished and 1,800 were canceled.
        No date is promised: work has arrived at least as fast as it was finished.

        Deadline 2026-12-01: no forecast.

        """)
  })
}

test "--count-canceled takes no value" with scenarios {
  with_log(small_log, () => {
    expect run_command("--count-canceled log.csv -f csv") == CommandResult { stdout: small_table }
    for option in ["--count-canceled=yes", "--count-canceled 1"] {
      ended = run_command("log.csv {option}")
      expect ended.exit_code == 2 and ended.stdout == ""
    }
  })
}

test "the chart gives the third figure and the earlier dates, and says what its fan shows"
    with scenarios {
  with_log(weeded_log(), () => {
    chart = run_command("log.csv --count-canceled").stdout
    for words in [
      "16 Mar 2026. In the last 2 weeks, 2 arrived, 6 were finished and 2 were canceled.</text>",
      ">85%</tspan> by 13 Apr 2026</text>",
      ">The fan shows work finished or canceled, less new work. It meets the dashed line, which",
    ] {
      expect chart.contains(words)
    }

    // Both fans take their widest share of the chart, so the bands are even drawn alike.
    plain = run_command("log.csv").stdout
    expect chart.lines().filter(line => line.contains("class=\"band\""))
      == plain.lines().filter(line => line.contains("class=\"band\""))
  })
}
