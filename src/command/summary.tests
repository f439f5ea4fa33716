// The summary's dates and pile-ups.
import server/scenarios { CommandResult, run_command }
import /src/main { with_log }
import /src/testing/logs { header, rows_of }

// Of four tickets, two are finished in the first week, and none in the second.
const uneven_log = """
  date,ticket,event,stage
  2026-03-01,A,created,
  2026-03-01,B,created,
  2026-03-01,C,created,
  2026-03-01,D,created,
  2026-03-04,A,moved,Done
  2026-03-08,B,moved,Done
  """

test "the summary gives a date for each level of confidence" with scenarios {
  with_log(uneven_log, () => {
    // The chance of being finished is 50% after one week, 75% after two, and so on.
    expect run_command("log.csv -f text --as-of 2026-03-15 -c 95 -c 40 -c 70 -c 40").stdout == """
      2 tickets open on 2026-03-15.

      Backlog  2
      Done     2

      In the last 2 weeks, 0 arrived and 2 were finished.
      That's little history, so treat these dates with caution.

      40%  by 2026-03-22  in 1 week
      70%  by 2026-03-29  in 2 weeks
      95%  by 2026-04-19  in 5 weeks

      """
    expect run_command("log.csv -f text --as-of 2026-03-15 --weeks 1").stdout.ends_with("""
      In the last week, 0 arrived and 0 were finished.
      No date is promised: work has arrived at least as fast as it was finished.

      """)
  })
}

test "every level that's asked for is printed, with dates that never go back" with scenarios {
  with_log(uneven_log, () => {
    options = List.filled_by(99, i => "-c {99 - i}").join(" ")
    printed = run_command("log.csv -f text --as-of 2026-03-15 {options}").stdout
    rows = printed.lines().filter(line => line.contains("%  by "))
    expect rows.map(row => copy row.trim().cut('%').0) == List.filled_by(99, i => "{i + 1}")
    expect rows.map(row => copy row.words().get(2) else "").is_sorted()
  })
}

test "a stage that gains three tickets every other week is piling up" with scenarios {
  text = header
    + rows_of("2026-03-02", 1, 18, "created,Backlog")
    + "2026-03-09,T13,moved,Done\n"
    + rows_of("2026-03-16", 1, 4, "moved,Doing")
    + rows_of("2026-03-16", 5, 7, "moved,Review")
    + "2026-03-16,T14,moved,Done\n2026-03-23,T15,moved,Done\n"
    + rows_of("2026-03-30", 8, 9, "moved,Doing")
    + rows_of("2026-03-30", 10, 12, "moved,Review")
    + "2026-03-30,T16,moved,Done\n"
  with_log(text, () => {
    expect run_command("log.csv --format text -c 85") == CommandResult {
      stdout: """
        14 tickets open on 2026-03-30.

        Backlog  2
        Doing    6
        Review   6  piling up: +6 in 4 weeks
        Done     4

        In the last 4 weeks, 0 arrived and 4 were finished.
        That's little history, so treat these dates with caution.

        85%  by 2026-07-06  in 14 weeks

        """,
    }

    chart = run_command("log.csv").stdout
    expect chart.count("class=\"pileup\"") == 1 and chart.contains(">piling up: +6 in 4 weeks<")
  })
}

test "a pile may pause for a week, but not fall back to its size of two weeks ago" with scenarios {
  text = header + rows_of("2026-03-02", 1, 20, "created,Backlog") + """
    2026-03-09,T1,moved,Done
    2026-03-16,T6,moved,Doing
    2026-03-16,T11,moved,Review
    2026-03-16,T2,moved,Done
    2026-03-23,T7,moved,Doing
    2026-03-23,T8,moved,Doing
    2026-03-23,T9,moved,Doing
    2026-03-23,T12,moved,Review
    2026-03-23,T3,moved,Done
    2026-03-30,T10,moved,Doing
    2026-03-30,T4,moved,Done
    2026-04-06,T6,moved,Review
    2026-04-06,T5,moved,Done
    """
  with_log(text, () => {
    expect run_command("log.csv --format text --seed 7 -c 85") == CommandResult {
      stdout: """
        15 tickets open on 2026-04-06.

        Backlog  8
        Doing    4
        Review   3  piling up: +3 in 4 weeks
        Done     5

        In the last 5 weeks, 0 arrived and 5 were finished.

        85%  by 2026-07-20  in 15 weeks

        """,
    }
  })
}
