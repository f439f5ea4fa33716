// Runs the real main on a simulated machine. The tests of each topic are in command/.
import system { FakeDisk }
import server/scenarios { CommandResult, run_command, write_file }
import ./testing/logs { header, rows_of }
import ./testing/made_up { FewWeeks }
import ./testing/samples { small_log, small_table, weeded_log }

// Runs a scene on a machine whose only file is this log, as log.csv.
pub fn with_log(text: [u8], scene: fn()) {
  scenarios.run(main, autostart: false, files: [("log.csv", text)], scene)
}

pub fn refused(exit_code: u8, message: Str) -> CommandResult {
  CommandResult { exit_code, stderr: "flowcast: {message}\n" }
}

test "--as-of and --stages choose the days and the bands" with scenarios {
  with_log(small_log, () => {
    expect run_command("log.csv -f csv --as-of 2026-03-02 --stages Backlog,Ready,Doing,Done").stdout
      == "date,Backlog,Ready,Doing,Done\n2026-03-02,2,0,0,0\n"
    expect run_command("log.csv -f csv --as-of 2026-03-07").stdout
      == small_table + "2026-03-07,0,1,0\n"
  })
}

test "a bad command exits with 2, and a failed save with 3" with scenarios {
  with_log(small_log, () => {
    expect run_command("x") == refused(2, "\"x\": no such file or folder")
    expect run_command("log.csv --stages Done")
      == refused(2, "--stages needs at least two names, such as Backlog,Done")
    for option in ["-c 0", "-c 100", "--weeks 0", "--as-of soon", "-f png"] {
      expect run_command("log.csv {option}").exit_code == 2
    }

    expect run_command("log.csv -o nowhere/out").exit_code == 3
  })
}

test "an --out that can't be read is refused, since it may be a log"
    with Fs, Disk, FileInfo, FileControl = FakeDisk.new() {
  Fs.files["out"] = copy small_log.bytes
  Fs.denied = ["out"]
  expect check_out("out") fails :cannot_start(
    "can't tell whether --out is a log: \"out\": access is denied"
  )
}

// Returns the option that gives this setting.
pub fn switch(count_canceled: Bool) -> Str {
  if count_canceled { "--count-canceled" } else { "" }
}

// Returns what a deadline adds to the summary that these options give.
pub fn added_by(deadline: Str, options: Str = "") -> Text {
  plain = run_command("log.csv -f text {options}").stdout
  ended = run_command("log.csv -f text {options} --deadline {deadline}")
  expect ended.exit_code == 0 and ended.stdout.starts_with(plain)
  ended.stdout[plain.size..]
}

test "cancellations bring the dates forward, but only with --count-canceled" with scenarios {
  (option, pace, finish) = each(
    ("", "2 arrived and 6 were finished", "2026-04-27  in 6 weeks"),
    (
      "--count-canceled",
      "2 arrived, 6 were finished and 2 were canceled",
      "2026-04-13  in 4 weeks",
    ),
  )
  with_log(weeded_log(), () => {
    expect run_command("log.csv --format text {option}") == CommandResult {
      stdout: """
        12 tickets open on 2026-03-16.

        Backlog  10
        Doing     2
        Done      6

        In the last 2 weeks, {pace}.
        That's little history, so treat these dates with caution.

        50%  by {finish}
        70%  by {finish}
        85%  by {finish}
        95%  by {finish}

        """,
    }
  })
}

test "a deadline's chance and advice count the cancellations too" with scenarios {
  with_log(weeded_log(), () => {
    expect run_command("log.csv --format text --count-canceled --deadline 2026-03-23 --cut 1")
      == CommandResult {
        stdout: """
          12 tickets open on 2026-03-16.

          Backlog  10
          Doing     2
          Done      6

          In the last 2 weeks, 2 arrived, 6 were finished and 2 were canceled.
          This forecast leaves out 1 of the open tickets.
          That's little history, so treat these dates with caution.

          50%  by 2026-04-13  in 4 weeks
          70%  by 2026-04-13  in 4 weeks
          85%  by 2026-04-13  in 4 weeks
          95%  by 2026-04-13  in 4 weeks

          Deadline 2026-03-23: 0% chance in 1 whole week.

          50%  cut 8 more
          70%  cut 8 more
          85%  cut 8 more
          95%  cut 8 more

          """,
      }

    expect added_by("2026-04-13", "--count-canceled").contains(": 99% chance")
    expect added_by("2026-04-13").contains(": 0% chance")
  })
}

test "a cancellation doesn't count on the first day, after --as-of, or for a finished ticket"
    with scenarios {
  text = header
    + rows_of("2026-03-02", 1, 13, "created,Backlog")
    + "2026-03-02,T13,canceled,\n"
    + rows_of("2026-03-04", 1, 2, "moved,Done")
    + "2026-03-05,T1,canceled,\n2026-03-09,T12,canceled,\n"
    + "2026-03-10,T11,canceled,\n2026-03-10,T10,canceled,\n"
  with_log(text, () => {
    expect run_command("log.csv --format text --count-canceled --as-of 2026-03-09")
      == CommandResult {
        stdout: """
          9 tickets open on 2026-03-09.

          Backlog  9
          Done     1

          In the last week, 0 arrived, 2 were finished and 1 was canceled.
          That's little history, so treat these dates with caution.

          50%  by 2026-03-30  in 3 weeks
          70%  by 2026-03-30  in 3 weeks
          85%  by 2026-03-30  in 3 weeks
          95%  by 2026-03-30  in 3 weeks

          """,
      }
  })
}

test "a ticket that's reopened and canceled counts each time, and the CSV stays" with scenarios {
  text = header
    + rows_of("2026-03-02", 1, 16, "created,Backlog")
    + "2026-03-03,T17,created,Backlog\n2026-03-03,T17,canceled,\n"
    + "2026-03-04,T16,canceled,\n2026-03-05,T16,reopened,Backlog\n2026-03-06,T16,canceled,\n"
    + rows_of("2026-03-06", 1, 5, "moved,Done")
    + "2026-03-07,T1,reopened,Backlog\n2026-03-09,T1,canceled,\n"
  with_log(text, () => {
    expect run_command("log.csv --format text --count-canceled") == CommandResult {
      stdout: """
        10 tickets open on 2026-03-09.

        Backlog  10
        Done      4

        In the last week, 3 arrived, 5 were finished and 4 were canceled.
        That's little history, so treat these dates with caution.

        50%  by 2026-03-23  in 2 weeks
        70%  by 2026-03-23  in 2 weeks
        85%  by 2026-03-23  in 2 weeks
        95%  by 2026-03-23  in 2 weeks

        """,
    }

    expect run_command("log.csv --format csv --count-canceled") == CommandResult {
      stdout: """
        date,Backlog,Done
        2026-03-02,16,0
        2026-03-03,16,0
        2026-03-04,15,0
        2026-03-05,16,0
        2026-03-06,10,5
        2026-03-07,11,4
        2026-03-08,11,4
        2026-03-09,10,4

        """,
    }
  })
}

// This team cancels six tickets in its first week, and none in its second.
fn purged_log() -> Text {
  header
    + rows_of("2026-03-02", 1, 20, "created,Backlog")
    + rows_of("2026-03-04", 15, 20, "canceled,")
    + "2026-03-09,T1,moved,Done\n"
    + rows_of("2026-03-16", 2, 3, "moved,Done")
}

test "a purge is replayed whenever its week is drawn" with scenarios {
  with_log(purged_log(), () => {
    expect run_command("log.csv --format text --count-canceled -c 20 -c 40 -c 60 -c 90")
      == CommandResult {
        stdout: """
          11 tickets open on 2026-03-16.

          Backlog  11
          Done      3

          In the last 2 weeks, 0 arrived, 3 were finished and 6 were canceled.
          That's little history, so treat these dates with caution.

          20%  by 2026-03-30  in 2 weeks
          40%  by 2026-04-06  in 3 weeks
          60%  by 2026-04-06  in 3 weeks
          90%  by 2026-04-13  in 4 weeks

          """,
      }
  })
}

test "--weeks can leave a purge out, and the pace still has its third figure" with scenarios {
  with_log(purged_log(), () => {
    expect run_command("log.csv --format text --count-canceled --weeks 1") == CommandResult {
      stdout: """
        11 tickets open on 2026-03-16.

        Backlog  11
        Done      3

        In the last week, 0 arrived, 2 were finished and 0 were canceled.
        That's little history, so treat these dates with caution.

        50%  by 2026-04-27  in 6 weeks
        70%  by 2026-04-27  in 6 weeks
        85%  by 2026-04-27  in 6 weeks
        95%  by 2026-04-27  in 6 weeks

        """,
    }
  })
}

// This team cancels five tickets in one of its five weeks, and four in another.
fn lopsided_log(last_event: Str) -> Text {
  header
    + rows_of("2026-03-02", 1, 40, "created,Backlog")
    + rows_of("2026-03-09", 1, 5, "moved,Done")
    + rows_of("2026-03-16", 6, 10, "canceled,")
    + rows_of("2026-03-23", 11, 15, "moved,Done")
    + rows_of("2026-03-30", 16, 19, "canceled,")
    + "2026-03-30,T20,moved,Done\n2026-04-06,T21,{last_event}\n"
    + rows_of("2026-04-06", 22, 25, "moved,Done")
}

test "a week with most of the cancellations gets a caution" with scenarios {
  with_log(lopsided_log("moved,Done"), () => {
    expect run_command("log.csv --format text --count-canceled --cut 5 -c 85") == CommandResult {
      stdout: """
        15 tickets open on 2026-04-06.

        Backlog  15
        Done     16

        In the last 5 weeks, 0 arrived, 16 were finished and 9 were canceled.
        This forecast leaves out 5 of the open tickets.
        5 were canceled in one week, so these dates may be too early.

        85%  by 2026-04-20  in 2 weeks

        """,
    }

    expect run_command("log.csv --count-canceled").stdout
      .contains(">5 were canceled in one week, so these dates may be too early.</text>")
  })
}

test "a week with just half of the cancellations doesn't" with scenarios {
  with_log(lopsided_log("canceled,"), () => {
    expect run_command("log.csv --format text --count-canceled --cut 5 -c 85") == CommandResult {
      stdout: """
        15 tickets open on 2026-04-06.

        Backlog  15
        Done     15

        In the last 5 weeks, 0 arrived, 15 were finished and 10 were canceled.
        This forecast leaves out 5 of the open tickets.

        85%  by 2026-04-20  in 2 weeks

        """,
    }
  })
}

test "a purge's caution has commas, and needs a fan" with scenarios {
  text = header
    + rows_of("2026-03-02", 1, 2000, "created,Backlog")
    + rows_of("2026-03-04", 1, 1800, "canceled,")
    + "2026-04-06,T2000,moved,Done\n"
  with_log(text, () => {
    expect run_command("log.csv -f text --count-canceled").stdout
      .contains("\n1,800 were canceled in one week, so these dates may be too early.\n")

    write_file("stalled.csv", text + "2026-04-06,T2001,created,Backlog\n")
    expect run_command("stalled.csv -f text --count-canceled").stdout.ends_with("""
      In the last 5 weeks, 1 arrived, 1 was finished and 1,800 were canceled.
      No date is promised: work has arrived at least as fast as it was finished.

      """)
  })
}

type Canceled = Int where 0 <= it <= 3
type Purge = Int where 0 <= it <= 15

test "dates come with a caution exactly if they rest on few weeks, or on one week's cancellations" (
  usual: [Canceled; 8],
  purge: Purge,
  purge_week: u8,
  weeks: FewWeeks,
) with scenarios {
  set_time_limit(120s)
  var counts: List<Int> = usual.map(count => Int(count))
  counts[Int(purge_week) % 8] += purge

  // One ticket is finished each week, and a week's cancellations are spread over its days.
  var text = header + rows_of("{made_up.date(0)}", 1, 50, "created,"), used = 8
  for week, count in counts {
    for i in 0..count {
      used += 1
      text.add("{made_up.date(7 * week + 1 + i % 7)},T{used},canceled,\n")
    }

    text.add("{made_up.date(7 * week + 7)},T{week + 1},moved,Done\n")
  }

  count_canceled = each(false, true)
  resampled = counts.last_items(weeks).sorted().reversed()
  expected: List<Text> = if weeks < 5 {
    ["That's little history, so treat these dates with caution."]
  } else if count_canceled and resampled[0] >= 5 and resampled[0] > resampled[1..].sum() {
    ["{resampled[0]} were canceled in one week, so these dates may be too early."]
  } else {
    []
  }

  with_log(text, () => {
    ended = run_command("log.csv -f text --weeks {weeks} {switch(count_canceled)}")
    expect ended.exit_code == 0
    expect ended.stdout.lines().filter(line => line.contains("these dates")).map(line => copy line)
      == expected
  })
}

test "a team that only gains by canceling gets no date, even with --count-canceled" with scenarios {
  (last_new, arrived) = each((2001, "1"), (3500, "1,500"))
  text = header
    + rows_of("2026-03-02", 1, 2000, "created,Backlog")
    + rows_of("2026-03-03", 2001, last_new, "created,Backlog")
    + rows_of("2026-03-04", 1, 1800, "canceled,")
    + "2026-03-09,T2000,moved,Done\n"
  with_log(text, () => {
    expect run_command("log.csv -f text --count-canceled --deadline 2026-12-01").stdout
      .ends_with("""
        In the last week, {arrived} arrived, 1 was finished and 1,800 were canceled.
        No date is promised: work has arrived at least as fast as it was finished.

        Deadline 2026-12-01: no forecast.

        """)
  })
}

test "--count-canceled takes no value" with scenarios {
  with_log(small_log, () => {
    expect run_command("--count-canceled log.csv -f csv") == CommandResult { stdout: small_table }
    for option in ["--count-canceled=yes", "--count-canceled 1"] {
      ended = run_command("log.csv {option}")
      expect ended.exit_code == 2 and ended.stdout == ""
    }
  })
}

test "the chart gives the third figure and the earlier dates, and says what its fan shows"
    with scenarios {
  with_log(weeded_log(), () => {
    chart = run_command("log.csv --count-canceled").stdout
    for words in [
      "16 Mar 2026. In the last 2 weeks, 2 arrived, 6 were finished and 2 were canceled.</text>",
      ">85%</tspan> by 13 Apr 2026</text>",
      ">The fan shows work finished or canceled, less new work. It meets the dashed line, which",
    ] {
      expect chart.contains(words)
    }

    // Both fans take their widest share of the chart, so the bands are even drawn alike.
    plain = run_command("log.csv").stdout
    expect chart.lines().filter(line => line.contains("class=\"band\""))
      == plain.lines().filter(line => line.contains("class=\"band\""))
  })
}
