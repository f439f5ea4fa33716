// Runs the real main on a simulated machine. The tests of each topic are in command/.
import system { FakeDisk }
import server/scenarios { CommandResult, read_file, run_command, write_file }
import ./testing/logs { header, rows_of }
import ./testing/made_up { FewWeeks }
import ./testing/samples { bumpy_log, small_log, small_table, stalled_log, steady_log, weeded_log }

// Runs a scene on a machine whose only file is this log, as log.csv.
pub fn with_log(text: [u8], scene: fn()) {
  scenarios.run(main, autostart: false, files: [("log.csv", text)], scene)
}

pub fn refused(exit_code: u8, message: Str) -> CommandResult {
  CommandResult { exit_code, stderr: "flowcast: {message}\n" }
}

test "--as-of and --stages choose the days and the bands" with scenarios {
  with_log(small_log, () => {
    expect run_command("log.csv -f csv --as-of 2026-03-02 --stages Backlog,Ready,Doing,Done").stdout
      == "date,Backlog,Ready,Doing,Done\n2026-03-02,2,0,0,0\n"
    expect run_command("log.csv -f csv --as-of 2026-03-07").stdout
      == small_table + "2026-03-07,0,1,0\n"
  })
}

test "a bad command exits with 2, and a failed save with 3" with scenarios {
  with_log(small_log, () => {
    expect run_command("x") == refused(2, "\"x\": no such file or folder")
    expect run_command("log.csv --stages Done")
      == refused(2, "--stages needs at least two names, such as Backlog,Done")
    for option in ["-c 0", "-c 100", "--weeks 0", "--as-of soon", "-f png"] {
      expect run_command("log.csv {option}").exit_code == 2
    }

    expect run_command("log.csv -o nowhere/out").exit_code == 3
  })
}

test "an --out that can't be read is refused, since it may be a log"
    with Fs, Disk, FileInfo, FileControl = FakeDisk.new() {
  Fs.files["out"] = copy small_log.bytes
  Fs.denied = ["out"]
  expect check_out("out") fails :cannot_start(
    "can't tell whether --out is a log: \"out\": access is denied"
  )
}

// Returns the option that gives this setting.
pub fn switch(count_canceled: Bool) -> Str {
  if count_canceled { "--count-canceled" } else { "" }
}

test "a cut brings the dates forward, and leaves the counts alone" with scenarios {
  with_log(steady_log(), () => {
    expect run_command("log.csv -f text --cut 3 -c 85") == CommandResult {
      stdout: """
        7 tickets open on 2026-03-16.

        Backlog  5
        Doing    2
        Done     6

        In the last 2 weeks, 2 arrived and 6 were finished.
        This forecast leaves out 3 of the open tickets.
        That's little history, so treat these dates with caution.

        85%  by 2026-03-30  in 2 weeks

        """,
    }

    expect run_command("log.csv -f csv --cut 6") == run_command("log.csv -f csv")
  })
}

test "a cut has to leave a ticket open, in every format" with scenarios {
  format = each("svg", "text", "csv")
  with_log(steady_log(), () => {
    for cut in [7, 8, Int.max_value()] {
      expect run_command("log.csv --format {format} --cut {cut}")
        == refused(2, "--cut has to leave a ticket open, out of 7")
    }

    for cut in ["7", "-1", "1.5", "some", "99999999999999999999"] {
      ended = run_command("log.csv --format {format} --cut {cut} -o out")
      expect ended.exit_code == 2 and ended.stdout == "" and ended.stderr.contains("--cut")
    }

    expect read_file("out") is none
  })
}

test "--cut 0 changes nothing, even if nothing is open" with scenarios {
  format = each("svg", "text", "csv")
  with_log(small_log, () => {
    write_file("steady.csv", steady_log())
    for log in ["steady.csv", "log.csv --as-of 2026-03-05"] {
      expect run_command("{log} -f {format} --cut 0") == run_command("{log} -f {format}")
    }

    expect run_command("log.csv --as-of 2026-03-05 -f {format} --cut 1")
      == refused(2, "--cut has to leave a ticket open, out of 0")
  })
}

test "no cut brings a forecast back" with scenarios {
  format = each("svg", "text")
  with_log(stalled_log(), () => {
    expect run_command("log.csv -f {format} --cut 3") == run_command("log.csv -f {format}")
  })
}

// Returns what a deadline adds to the summary that these options give.
fn added_by(deadline: Str, options: Str = "") -> Text {
  plain = run_command("log.csv -f text {options}").stdout
  ended = run_command("log.csv -f text {options} --deadline {deadline}")
  expect ended.exit_code == 0 and ended.stdout.starts_with(plain)
  ended.stdout[plain.size..]
}

test "a deadline counts whole weeks, and is never certain" with scenarios {
  (date, verdict) = each(
    ("0000-01-01", "already past"),
    ("2026-03-15", "already past"),
    ("2026-03-16", "too near to judge"),
    ("2026-03-22", "too near to judge"),
    ("2026-03-23", "0% chance in 1 whole week"),
    ("2026-04-12", "0% chance in 3 whole weeks"),
    ("2026-04-13", "99% chance in 4 whole weeks"),
    ("2036-03-09", "99% chance in 520 whole weeks"),
  )
  with_log(steady_log(), () => {
    expect added_by(date).starts_with("\nDeadline {date}: {verdict}.\n")
    expect run_command("log.csv -f csv --deadline {date}") == run_command("log.csv -f csv")
  })
}

test "without a forecast, a deadline that isn't past can't be judged" with scenarios {
  with_log(small_log, () => {
    // This log has no whole week, and on the 5th it has nothing open.
    expect added_by("2026-03-06") == "\nDeadline 2026-03-06: no forecast.\n"
    expect added_by("2026-03-05") == "\nDeadline 2026-03-05: already past.\n"
    expect added_by("2026-12-01", "--as-of 2026-03-05") == "\nDeadline 2026-12-01: no forecast.\n"
  })
}

test "nor can a stalled team's deadline, whatever it cuts" with scenarios {
  with_log(stalled_log(), () => {
    expect run_command("log.csv --format text --deadline 2026-12-01 --cut 3") == CommandResult {
      stdout: """
        4 tickets open on 2026-03-16.

        Backlog  3
        Doing    1
        Done     2

        In the last 2 weeks, 2 arrived and 2 were finished.
        No date is promised: work has arrived at least as fast as it was finished.

        Deadline 2026-12-01: no forecast.

        """,
    }
  })
}

test "a deadline is counted from --as-of, and the cut from that day's tickets" with scenarios {
  with_log(steady_log(), () => {
    options = "--as-of 2026-03-09 --deadline 2026-03-15 --cut 8 -c 85"
    expect run_command("log.csv --format text {options}") == CommandResult {
      stdout: """
        9 tickets open on 2026-03-09.

        Backlog  9
        Doing    0
        Done     3

        In the last week, 1 arrived and 3 were finished.
        This forecast leaves out 8 of the open tickets.
        That's little history, so treat these dates with caution.

        85%  by 2026-03-16  in 1 week

        Deadline 2026-03-15: too near to judge.

        """,
    }
  })
}

test "a bad or distant deadline exits with 2, in every format" with scenarios {
  format = each("svg", "text", "csv")
  with_log(stalled_log(), () => {
    write_file("steady.csv", steady_log())
    for log in ["steady.csv", "log.csv"] {
      expect run_command("{log} --format {format} --deadline 2036-03-10")
        == refused(2, "--deadline is over 520 whole weeks away")
    }

    for date in ["9999-12-31", "2026-02-30", "1/3/27", "soon"] {
      ended = run_command("log.csv --format {format} --deadline {date} -o out")
      expect ended.exit_code == 2 and ended.stdout == "" and ended.stderr.contains("--deadline")
    }

    expect read_file("out") is none
  })
}

test "a deadline on the day that the work ends is met" with scenarios {
  with_log(steady_log(), () => {
    expect run_command("log.csv --format text --deadline 2026-04-13") == CommandResult {
      stdout: """
        7 tickets open on 2026-03-16.

        Backlog  5
        Doing    2
        Done     6

        In the last 2 weeks, 2 arrived and 6 were finished.
        That's little history, so treat these dates with caution.

        50%  by 2026-04-13  in 4 weeks
        70%  by 2026-04-13  in 4 weeks
        85%  by 2026-04-13  in 4 weeks
        95%  by 2026-04-13  in 4 weeks

        Deadline 2026-04-13: 99% chance in 4 whole weeks.

        50%  on time
        70%  on time
        85%  on time
        95%  on time

        """,
    }
  })
}

test "a deadline a day sooner needs a cut" with scenarios {
  with_log(steady_log(), () => {
    expect run_command("log.csv --format text --deadline 2026-04-12") == CommandResult {
      stdout: """
        7 tickets open on 2026-03-16.

        Backlog  5
        Doing    2
        Done     6

        In the last 2 weeks, 2 arrived and 6 were finished.
        That's little history, so treat these dates with caution.

        50%  by 2026-04-13  in 4 weeks
        70%  by 2026-04-13  in 4 weeks
        85%  by 2026-04-13  in 4 weeks
        95%  by 2026-04-13  in 4 weeks

        Deadline 2026-04-12: 0% chance in 3 whole weeks.

        50%  cut 1
        70%  cut 1
        85%  cut 1
        95%  cut 1

        """,
    }
  })
}

test "more confidence takes a deeper cut, then started work, and then is out of reach"
    with scenarios {
  with_log(bumpy_log(), () => {
    expect run_command("log.csv --format text --deadline 2026-04-01 -c 5 -c 40 -c 70 -c 90")
      == CommandResult {
        stdout: """
          10 tickets open on 2026-03-16.

          Backlog  6
          Doing    4
          Done     5

          In the last 2 weeks, 3 arrived and 5 were finished.
          That's little history, so treat these dates with caution.

           5%  by 2026-04-06  in 3 weeks
          40%  by 2026-04-27  in 6 weeks
          70%  by 2026-06-08  in 12 weeks
          90%  by 2026-08-17  in 22 weeks

          Deadline 2026-04-01: 0% chance in 2 whole weeks.

           5%  cut 2
          40%  cut 6
          70%  cut 8 (2 started)
          90%  out of reach

          Started means any open stage but Backlog.

          """,
      }
  })
}

test "after --cut, the advice counts further tickets" with scenarios {
  with_log(bumpy_log(), () => {
    expect run_command(
      "log.csv --format text --deadline 2026-04-06 --cut 5 -c 20 -c 55 -c 70 -c 90"
    )
      == CommandResult {
        stdout: """
          10 tickets open on 2026-03-16.

          Backlog  6
          Doing    4
          Done     5

          In the last 2 weeks, 3 arrived and 5 were finished.
          This forecast leaves out 5 of the open tickets.
          That's little history, so treat these dates with caution.

          20%  by 2026-03-30  in 2 weeks
          55%  by 2026-04-20  in 5 weeks
          70%  by 2026-05-11  in 8 weeks
          90%  by 2026-06-29  in 15 weeks

          Deadline 2026-04-06: 49% chance in 3 whole weeks.

          20%  on time
          55%  cut 1 more
          70%  cut 3 more (2 started)
          90%  out of reach

          Started means any open stage but Backlog.

          """,
      }
  })
}

test "advice that counts started tickets names the stage that isn't started" with scenarios {
  text = header
    + "2026-03-02,T1,created,Review\n"
    + rows_of("2026-03-02", 2, 11, "created,Backlog")
    + rows_of("2026-03-09", 2, 3, "moved,Done")
  with_log(text, () => {
    expect run_command("log.csv --format text --deadline 2026-03-23 -c 85") == CommandResult {
      stdout: """
        9 tickets open on 2026-03-09.

        Review   1
        Backlog  8
        Done     2

        In the last week, 0 arrived and 2 were finished.
        That's little history, so treat these dates with caution.

        85%  by 2026-04-13  in 5 weeks

        Deadline 2026-03-23: 0% chance in 2 whole weeks.

        85%  cut 5 (4 started)

        Started means any open stage but Review.

        """,
    }

    expect run_command("log.csv --deadline 2026-03-23").stdout
      .contains(">Started means any open stage but Review.</text>")
    expect added_by("2026-03-23", "-c 85 --stages Backlog,Review,Done").ends_with("85%  cut 5\n")
  })
}

test "the summary names the first stage in full and on one line, and the chart cuts the name"
    with scenarios {
  text = bumpy_log().replace("Backlog", "\"R&D <ideas> that are\nwaiting\"")
  with_log(text, () => {
    expect added_by("2026-04-01", "-c 70")
      .ends_with("\n\nStarted means any open stage but R&D <ideas> that are\u{fffd}waiting.\n")
    expect run_command("log.csv --deadline 2026-04-01 -c 70").stdout
      .contains(">Started means any open stage but R&amp;D &lt;ideas&gt; that….</text>")
  })
}

// Few made-up teams need a deep cut, so this splits one team's tickets between two stages.
test "the first stage is named exactly if any level's advice counts started tickets"
    with scenarios {
  set_time_limit(120s)
  in_review = each(0..=10)
  (first, second) = each(("Review", "Backlog"), ("Backlog", "Review"))
  options = "--stages {first},{second},Done --cut {each(0, 3)}"
  unstarted = bumpy_log().replace("moved,Doing", "moved,Backlog")
  text = unstarted + rows_of("2026-03-16", 6, 5 + in_review, "moved,Review")
  with_log(text, () => {
    added = added_by("2026-04-01", "{options} -c 5 -c 40 -c 90")
    expect added.ends_with("\n\nStarted means any open stage but {first}.\n")
      == added.contains(" started)")
    expect added.count("Started") == Int(added.contains(" started)"))
  })
}

test "a level with no date in sight still gets advice, with commas in its thousands"
    with scenarios {
  text = header
    + rows_of("2026-03-02", 1, 1500, "created,Backlog")
    + rows_of("2026-03-02", 1501, 4001, "created,Doing")
    + rows_of("2026-03-09", 4001, 4001, "moved,Done")
  with_log(text, () => {
    for (cut, advice) in [
      (0, "cut 3,999 (2,499 started)"),
      (1000, "cut 2,999 more (2,499 started)"),
      (2000, "cut 1,999 more (1,999 started)"),
    ] {
      expect added_by("2026-03-16", "-c 85 --cut {cut}")
        .ends_with("week.\n\n85%  {advice}\n\nStarted means any open stage but Backlog.\n")
    }

    printed = run_command("log.csv -f text -c 85 --cut 2000").stdout
    expect printed.contains("leaves out 2,000 of") and printed.ends_with("85%  no date in sight\n")
  })
}

test "a deadline on the calendar's last day can be judged" with scenarios {
  text = header + rows_of("9999-12-17", 1, 3, "created,") + "9999-12-24,T1,moved,Done"
  with_log(text, () => {
    expect added_by("9999-12-31", "-c 85")
      == "\nDeadline 9999-12-31: 0% chance in 1 whole week.\n\n85%  cut 1\n"
  })
}

test "the chart gives the same sentences and advice, with its own dates" with scenarios {
  with_log(bumpy_log(), () => {
    chart = run_command("log.csv --deadline 2026-04-06 --cut 5 -c 20 -c 70 -c 90").stdout
    for words in [
      ">This forecast leaves out 5 of the open tickets.",
      ">Deadline 6 Apr 2026: 49% chance in 3 whole weeks.",
      ">20%</tspan> on time",
      ">70%</tspan> cut 3 more (2 started)",
      ">90%</tspan> out of reach",
    ] {
      expect chart.contains("{words}</text>")
    }

    expect run_command("log.csv --deadline 2026-03-15").stdout
      .contains(">Deadline 15 Mar 2026: already past.</text>")
  })
}

test "cancellations bring the dates forward, but only with --count-canceled" with scenarios {
  (option, pace, finish) = each(
    ("", "2 arrived and 6 were finished", "2026-04-27  in 6 weeks"),
    (
      "--count-canceled",
      "2 arrived, 6 were finished and 2 were canceled",
      "2026-04-13  in 4 weeks",
    ),
  )
  with_log(weeded_log(), () => {
    expect run_command("log.csv --format text {option}") == CommandResult {
      stdout: """
        12 tickets open on 2026-03-16.

        Backlog  10
        Doing     2
        Done      6

        In the last 2 weeks, {pace}.
        That's little history, so treat these dates with caution.

        50%  by {finish}
        70%  by {finish}
        85%  by {finish}
        95%  by {finish}

        """,
    }
  })
}

test "a deadline's chance and advice count the cancellations too" with scenarios {
  with_log(weeded_log(), () => {
    expect run_command("log.csv --format text --count-canceled --deadline 2026-03-23 --cut 1")
      == CommandResult {
        stdout: """
          12 tickets open on 2026-03-16.

          Backlog  10
          Doing     2
          Done      6

          In the last 2 weeks, 2 arrived, 6 were finished and 2 were canceled.
          This forecast leaves out 1 of the open tickets.
          That's little history, so treat these dates with caution.

          50%  by 2026-04-13  in 4 weeks
          70%  by 2026-04-13  in 4 weeks
          85%  by 2026-04-13  in 4 weeks
          95%  by 2026-04-13  in 4 weeks

          Deadline 2026-03-23: 0% chance in 1 whole week.

          50%  cut 8 more
          70%  cut 8 more
          85%  cut 8 more
          95%  cut 8 more

          """,
      }

    expect added_by("2026-04-13", "--count-canceled").contains(": 99% chance")
    expect added_by("2026-04-13").contains(": 0% chance")
  })
}

test "a cancellation doesn't count on the first day, after --as-of, or for a finished ticket"
    with scenarios {
  text = header
    + rows_of("2026-03-02", 1, 13, "created,Backlog")
    + "2026-03-02,T13,canceled,\n"
    + rows_of("2026-03-04", 1, 2, "moved,Done")
    + "2026-03-05,T1,canceled,\n2026-03-09,T12,canceled,\n"
    + "2026-03-10,T11,canceled,\n2026-03-10,T10,canceled,\n"
  with_log(text, () => {
    expect run_command("log.csv --format text --count-canceled --as-of 2026-03-09")
      == CommandResult {
        stdout: """
          9 tickets open on 2026-03-09.

          Backlog  9
          Done     1

          In the last week, 0 arrived, 2 were finished and 1 was canceled.
          That's little history, so treat these dates with caution.

          50%  by 2026-03-30  in 3 weeks
          70%  by 2026-03-30  in 3 weeks
          85%  by 2026-03-30  in 3 weeks
          95%  by 2026-03-30  in 3 weeks

          """,
      }
  })
}

test "a ticket that's reopened and canceled counts each time, and the CSV stays" with scenarios {
  text = header
    + rows_of("2026-03-02", 1, 16, "created,Backlog")
    + "2026-03-03,T17,created,Backlog\n2026-03-03,T17,canceled,\n"
    + "2026-03-04,T16,canceled,\n2026-03-05,T16,reopened,Backlog\n2026-03-06,T16,canceled,\n"
    + rows_of("2026-03-06", 1, 5, "moved,Done")
    + "2026-03-07,T1,reopened,Backlog\n2026-03-09,T1,canceled,\n"
  with_log(text, () => {
    expect run_command("log.csv --format text --count-canceled") == CommandResult {
      stdout: """
        10 tickets open on 2026-03-09.

        Backlog  10
        Done      4

        In the last week, 3 arrived, 5 were finished and 4 were canceled.
        That's little history, so treat these dates with caution.

        50%  by 2026-03-23  in 2 weeks
        70%  by 2026-03-23  in 2 weeks
        85%  by 2026-03-23  in 2 weeks
        95%  by 2026-03-23  in 2 weeks

        """,
    }

    expect run_command("log.csv --format csv --count-canceled") == CommandResult {
      stdout: """
        date,Backlog,Done
        2026-03-02,16,0
        2026-03-03,16,0
        2026-03-04,15,0
        2026-03-05,16,0
        2026-03-06,10,5
        2026-03-07,11,4
        2026-03-08,11,4
        2026-03-09,10,4

        """,
    }
  })
}

// This team cancels six tickets in its first week, and none in its second.
fn purged_log() -> Text {
  header
    + rows_of("2026-03-02", 1, 20, "created,Backlog")
    + rows_of("2026-03-04", 15, 20, "canceled,")
    + "2026-03-09,T1,moved,Done\n"
    + rows_of("2026-03-16", 2, 3, "moved,Done")
}

test "a purge is replayed whenever its week is drawn" with scenarios {
  with_log(purged_log(), () => {
    expect run_command("log.csv --format text --count-canceled -c 20 -c 40 -c 60 -c 90")
      == CommandResult {
        stdout: """
          11 tickets open on 2026-03-16.

          Backlog  11
          Done      3

          In the last 2 weeks, 0 arrived, 3 were finished and 6 were canceled.
          That's little history, so treat these dates with caution.

          20%  by 2026-03-30  in 2 weeks
          40%  by 2026-04-06  in 3 weeks
          60%  by 2026-04-06  in 3 weeks
          90%  by 2026-04-13  in 4 weeks

          """,
      }
  })
}

test "--weeks can leave a purge out, and the pace still has its third figure" with scenarios {
  with_log(purged_log(), () => {
    expect run_command("log.csv --format text --count-canceled --weeks 1") == CommandResult {
      stdout: """
        11 tickets open on 2026-03-16.

        Backlog  11
        Done      3

        In the last week, 0 arrived, 2 were finished and 0 were canceled.
        That's little history, so treat these dates with caution.

        50%  by 2026-04-27  in 6 weeks
        70%  by 2026-04-27  in 6 weeks
        85%  by 2026-04-27  in 6 weeks
        95%  by 2026-04-27  in 6 weeks

        """,
    }
  })
}

// This team cancels five tickets in one of its five weeks, and four in another.
fn lopsided_log(last_event: Str) -> Text {
  header
    + rows_of("2026-03-02", 1, 40, "created,Backlog")
    + rows_of("2026-03-09", 1, 5, "moved,Done")
    + rows_of("2026-03-16", 6, 10, "canceled,")
    + rows_of("2026-03-23", 11, 15, "moved,Done")
    + rows_of("2026-03-30", 16, 19, "canceled,")
    + "2026-03-30,T20,moved,Done\n2026-04-06,T21,{last_event}\n"
    + rows_of("2026-04-06", 22, 25, "moved,Done")
}

test "a week with most of the cancellations gets a caution" with scenarios {
  with_log(lopsided_log("moved,Done"), () => {
    expect run_command("log.csv --format text --count-canceled --cut 5 -c 85") == CommandResult {
      stdout: """
        15 tickets open on 2026-04-06.

        Backlog  15
        Done     16

        In the last 5 weeks, 0 arrived, 16 were finished and 9 were canceled.
        This forecast leaves out 5 of the open tickets.
        5 were canceled in one week, so these dates may be too early.

        85%  by 2026-04-20  in 2 weeks

        """,
    }

    expect run_command("log.csv --count-canceled").stdout
      .contains(">5 were canceled in one week, so these dates may be too early.</text>")
  })
}

test "a week with just half of the cancellations doesn't" with scenarios {
  with_log(lopsided_log("canceled,"), () => {
    expect run_command("log.csv --format text --count-canceled --cut 5 -c 85") == CommandResult {
      stdout: """
        15 tickets open on 2026-04-06.

        Backlog  15
        Done     15

        In the last 5 weeks, 0 arrived, 15 were finished and 10 were canceled.
        This forecast leaves out 5 of the open tickets.

        85%  by 2026-04-20  in 2 weeks

        """,
    }
  })
}

test "a purge's caution has commas, and needs a fan" with scenarios {
  text = header
    + rows_of("2026-03-02", 1, 2000, "created,Backlog")
    + rows_of("2026-03-04", 1, 1800, "canceled,")
    + "2026-04-06,T2000,moved,Done\n"
  with_log(text, () => {
    expect run_command("log.csv -f text --count-canceled").stdout
      .contains("\n1,800 were canceled in one week, so these dates may be too early.\n")

    write_file("stalled.csv", text + "2026-04-06,T2001,created,Backlog\n")
    expect run_command("stalled.csv -f text --count-canceled").stdout.ends_with("""
      In the last 5 weeks, 1 arrived, 1 was finished and 1,800 were canceled.
      No date is promised: work has arrived at least as fast as it was finished.

      """)
  })
}

type Canceled = Int where 0 <= it <= 3
type Purge = Int where 0 <= it <= 15

test "dates come with a caution exactly if they rest on few weeks, or on one week's cancellations" (
  usual: [Canceled; 8],
  purge: Purge,
  purge_week: u8,
  weeks: FewWeeks,
) with scenarios {
  set_time_limit(120s)
  var counts: List<Int> = usual.map(count => Int(count))
  counts[Int(purge_week) % 8] += purge

  // One ticket is finished each week, and a week's cancellations are spread over its days.
  var text = header + rows_of("{made_up.date(0)}", 1, 50, "created,"), used = 8
  for week, count in counts {
    for i in 0..count {
      used += 1
      text.add("{made_up.date(7 * week + 1 + i % 7)},T{used},canceled,\n")
    }

    text.add("{made_up.date(7 * week + 7)},T{week + 1},moved,Done\n")
  }

  count_canceled = each(false, true)
  resampled = counts.last_items(weeks).sorted().reversed()
  expected: List<Text> = if weeks < 5 {
    ["That's little history, so treat these dates with caution."]
  } else if count_canceled and resampled[0] >= 5 and resampled[0] > resampled[1..].sum() {
    ["{resampled[0]} were canceled in one week, so these dates may be too early."]
  } else {
    []
  }

  with_log(text, () => {
    ended = run_command("log.csv -f text --weeks {weeks} {switch(count_canceled)}")
    expect ended.exit_code == 0
    expect ended.stdout.lines().filter(line => line.contains("these dates")).map(line => copy line)
      == expected
  })
}

test "a team that only gains by canceling gets no date, even with --count-canceled" with scenarios {
  (last_new, arrived) = each((2001, "1"), (3500, "1,500"))
  text = header
    + rows_of("2026-03-02", 1, 2000, "created,Backlog")
    + rows_of("2026-03-03", 2001, last_new, "created,Backlog")
    + rows_of("2026-03-04", 1, 1800, "canceled,")
    + "2026-03-09,T2000,moved,Done\n"
  with_log(text, () => {
    expect run_command("log.csv -f text --count-canceled --deadline 2026-12-01").stdout
      .ends_with("""
        In the last week, {arrived} arrived, 1 was finished and 1,800 were canceled.
        No date is promised: work has arrived at least as fast as it was finished.

        Deadline 2026-12-01: no forecast.

        """)
  })
}

test "--count-canceled takes no value" with scenarios {
  with_log(small_log, () => {
    expect run_command("--count-canceled log.csv -f csv") == CommandResult { stdout: small_table }
    for option in ["--count-canceled=yes", "--count-canceled 1"] {
      ended = run_command("log.csv {option}")
      expect ended.exit_code == 2 and ended.stdout == ""
    }
  })
}

test "the chart gives the third figure and the earlier dates, and says what its fan shows"
    with scenarios {
  with_log(weeded_log(), () => {
    chart = run_command("log.csv --count-canceled").stdout
    for words in [
      "16 Mar 2026. In the last 2 weeks, 2 arrived, 6 were finished and 2 were canceled.</text>",
      ">85%</tspan> by 13 Apr 2026</text>",
      ">The fan shows work finished or canceled, less new work. It meets the dashed line, which",
    ] {
      expect chart.contains(words)
    }

    // Both fans take their widest share of the chart, so the bands are even drawn alike.
    plain = run_command("log.csv").stdout
    expect chart.lines().filter(line => line.contains("class=\"band\""))
      == plain.lines().filter(line => line.contains("class=\"band\""))
  })
}
