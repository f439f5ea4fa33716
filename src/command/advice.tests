// What to cut to meet a deadline, and how much of that is started.
import server/scenarios { CommandResult, run_command }
import /src/main { added_by, with_log }
import /src/testing/logs { header, rows_of }
import /src/testing/samples { bumpy_log, steady_log }

test "a deadline a day sooner needs a cut" with scenarios {
  with_log(steady_log(), () => {
    expect run_command("log.csv --format text --deadline 2026-04-12") == CommandResult {
      stdout: """
        7 tickets open on 2026-03-16.

        Backlog  5
        Doing    2
        Done     6

        In the last 2 weeks, 2 arrived and 6 were finished.
        That's little history, so treat these dates with caution.

        50%  by 2026-04-13  in 4 weeks
        70%  by 2026-04-13  in 4 weeks
        85%  by 2026-04-13  in 4 weeks
        95%  by 2026-04-13  in 4 weeks

        Deadline 2026-04-12: 0% chance in 3 whole weeks.

        50%  cut 1
        70%  cut 1
        85%  cut 1
        95%  cut 1

        """,
    }
  })
}

test "more confidence takes a deeper cut, then started work, and then is out of reach"
    with scenarios {
  with_log(bumpy_log(), () => {
    expect run_command("log.csv --format text --deadline 2026-04-01 -c 5 -c 40 -c 70 -c 90")
      == CommandResult {
        stdout: """
          10 tickets open on 2026-03-16.

          Backlog  6
          Doing    4
          Done     5

          In the last 2 weeks, 3 arrived and 5 were finished.
          That's little history, so treat these dates with caution.

           5%  by 2026-04-06  in 3 weeks
          40%  by 2026-04-27  in 6 weeks
          70%  by 2026-06-08  in 12 weeks
          90%  by 2026-08-17  in 22 weeks

          Deadline 2026-04-01: 0% chance in 2 whole weeks.

           5%  cut 2
          40%  cut 6
          70%  cut 8 (2 started)
          90%  out of reach

          Started means any open stage but Backlog.

          """,
      }
  })
}

test "after --cut, the advice counts further tickets" with scenarios {
  with_log(bumpy_log(), () => {
    expect run_command(
      "log.csv --format text --deadline 2026-04-06 --cut 5 -c 20 -c 55 -c 70 -c 90"
    )
      == CommandResult {
        stdout: """
          10 tickets open on 2026-03-16.

          Backlog  6
          Doing    4
          Done     5

          In the last 2 weeks, 3 arrived and 5 were finished.
          This forecast leaves out 5 of the open tickets.
          That's little history, so treat these dates with caution.

          20%  by 2026-03-30  in 2 weeks
          55%  by 2026-04-20  in 5 weeks
          70%  by 2026-05-11  in 8 weeks
          90%  by 2026-06-29  in 15 weeks

          Deadline 2026-04-06: 49% chance in 3 whole weeks.

          20%  on time
          55%  cut 1 more
          70%  cut 3 more (2 started)
          90%  out of reach

          Started means any open stage but Backlog.

          """,
      }
  })
}

test "advice that counts started tickets names the stage that isn't started" with scenarios {
  text = header
    + "2026-03-02,T1,created,Review\n"
    + rows_of("2026-03-02", 2, 11, "created,Backlog")
    + rows_of("2026-03-09", 2, 3, "moved,Done")
  with_log(text, () => {
    expect run_command("log.csv --format text --deadline 2026-03-23 -c 85") == CommandResult {
      stdout: """
        9 tickets open on 2026-03-09.

        Review   1
        Backlog  8
        Done     2

        In the last week, 0 arrived and 2 were finished.
        That's little history, so treat these dates with caution.

        85%  by 2026-04-13  in 5 weeks

        Deadline 2026-03-23: 0% chance in 2 whole weeks.

        85%  cut 5 (4 started)

        Started means any open stage but Review.

        """,
    }

    expect run_command("log.csv --deadline 2026-03-23").stdout
      .contains(">Started means any open stage but Review.</text>")
    expect added_by("2026-03-23", "-c 85 --stages Backlog,Review,Done").ends_with("85%  cut 5\n")
  })
}

test "the summary names the first stage in full and on one line, and the chart cuts the name"
    with scenarios {
  text = bumpy_log().replace("Backlog", "\"R&D <ideas> that are\nwaiting\"")
  with_log(text, () => {
    expect added_by("2026-04-01", "-c 70")
      .ends_with("\n\nStarted means any open stage but R&D <ideas> that are\u{fffd}waiting.\n")
    expect run_command("log.csv --deadline 2026-04-01 -c 70").stdout
      .contains(">Started means any open stage but R&amp;D &lt;ideas&gt; that….</text>")
  })
}

// Few made-up teams need a deep cut, so this splits one team's tickets between two stages.
test "the first stage is named exactly if any level's advice counts started tickets"
    with scenarios {
  set_time_limit(120s)
  in_review = each(0..=10)
  (first, second) = each(("Review", "Backlog"), ("Backlog", "Review"))
  options = "--stages {first},{second},Done --cut {each(0, 3)}"
  unstarted = bumpy_log().replace("moved,Doing", "moved,Backlog")
  text = unstarted + rows_of("2026-03-16", 6, 5 + in_review, "moved,Review")
  with_log(text, () => {
    added = added_by("2026-04-01", "{options} -c 5 -c 40 -c 90")
    expect added.ends_with("\n\nStarted means any open stage but {first}.\n")
      == added.contains(" started)")
    expect added.count("Started") == Int(added.contains(" started)"))
  })
}

test "a level with no date in sight still gets advice, with commas in its thousands"
    with scenarios {
  text = header
    + rows_of("2026-03-02", 1, 1500, "created,Backlog")
    + rows_of("2026-03-02", 1501, 4001, "created,Doing")
    + rows_of("2026-03-09", 4001, 4001, "moved,Done")
  with_log(text, () => {
    for (cut, advice) in [
      (0, "cut 3,999 (2,499 started)"),
      (1000, "cut 2,999 more (2,499 started)"),
      (2000, "cut 1,999 more (1,999 started)"),
    ] {
      expect added_by("2026-03-16", "-c 85 --cut {cut}")
        .ends_with("week.\n\n85%  {advice}\n\nStarted means any open stage but Backlog.\n")
    }

    printed = run_command("log.csv -f text -c 85 --cut 2000").stdout
    expect printed.contains("leaves out 2,000 of") and printed.ends_with("85%  no date in sight\n")
  })
}

test "the chart gives the same sentences and advice, with its own dates" with scenarios {
  with_log(bumpy_log(), () => {
    chart = run_command("log.csv --deadline 2026-04-06 --cut 5 -c 20 -c 70 -c 90").stdout
    for words in [
      ">This forecast leaves out 5 of the open tickets.",
      ">Deadline 6 Apr 2026: 49% chance in 3 whole weeks.",
      ">20%</tspan> on time",
      ">70%</tspan> cut 3 more (2 started)",
      ">90%</tspan> out of reach",
    ] {
      expect chart.contains("{words}</text>")
    }

    expect run_command("log.csv --deadline 2026-03-15").stdout
      .contains(">Deadline 15 Mar 2026: already past.</text>")
  })
}
