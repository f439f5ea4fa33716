// With --count-canceled, a week of many cancellations, and the caution about it.
import server/scenarios { CommandResult, run_command, write_file }
import /src/main { switch, with_log }
import /src/testing/logs { header, rows_of }
import /src/testing/made_up { FewWeeks }

// This team cancels six tickets in its first week, and none in its second.
fn purged_log() -> Text {
  header
    + rows_of("2026-03-02", 1, 20, "created,Backlog")
    + rows_of("2026-03-04", 15, 20, "canceled,")
    + "2026-03-09,T1,moved,Done\n"
    + rows_of("2026-03-16", 2, 3, "moved,Done")
}

test "a purge is replayed whenever its week is drawn" with scenarios {
  with_log(purged_log(), () => {
    expect run_command("log.csv --format text --count-canceled -c 20 -c 40 -c 60 -c 90")
      == CommandResult {
        stdout: """
          11 tickets open on 2026-03-16.

          Backlog  11
          Done      3

          In the last 2 weeks, 0 arrived, 3 were finished and 6 were canceled.
          That's little history, so treat these dates with caution.

          20%  by 2026-03-30  in 2 weeks
          40%  by 2026-04-06  in 3 weeks
          60%  by 2026-04-06  in 3 weeks
          90%  by 2026-04-13  in 4 weeks

          """,
      }
  })
}

test "--weeks can leave a purge out, and the pace still has its third figure" with scenarios {
  with_log(purged_log(), () => {
    expect run_command("log.csv --format text --count-canceled --weeks 1") == CommandResult {
      stdout: """
        11 tickets open on 2026-03-16.

        Backlog  11
        Done      3

        In the last week, 0 arrived, 2 were finished and 0 were canceled.
        That's little history, so treat these dates with caution.

        50%  by 2026-04-27  in 6 weeks
        70%  by 2026-04-27  in 6 weeks
        85%  by 2026-04-27  in 6 weeks
        95%  by 2026-04-27  in 6 weeks

        """,
    }
  })
}

// This team cancels five tickets in one of its five weeks, and four in another.
fn lopsided_log(last_event: Str) -> Text {
  header
    + rows_of("2026-03-02", 1, 40, "created,Backlog")
    + rows_of("2026-03-09", 1, 5, "moved,Done")
    + rows_of("2026-03-16", 6, 10, "canceled,")
    + rows_of("2026-03-23", 11, 15, "moved,Done")
    + rows_of("2026-03-30", 16, 19, "canceled,")
    + "2026-03-30,T20,moved,Done\n2026-04-06,T21,{last_event}\n"
    + rows_of("2026-04-06", 22, 25, "moved,Done")
}

test "a week with most of the cancellations gets a caution" with scenarios {
  with_log(lopsided_log("moved,Done"), () => {
    expect run_command("log.csv --format text --count-canceled --cut 5 -c 85") == CommandResult {
      stdout: """
        15 tickets open on 2026-04-06.

        Backlog  15
        Done     16

        In the last 5 weeks, 0 arrived, 16 were finished and 9 were canceled.
        This forecast leaves out 5 of the open tickets.
        5 were canceled in one week, so these dates may be too early.

        85%  by 2026-04-20  in 2 weeks

        """,
    }

    expect run_command("log.csv --count-canceled").stdout
      .contains(">5 were canceled in one week, so these dates may be too early.</text>")
  })
}

test "a week with just half of the cancellations doesn't" with scenarios {
  with_log(lopsided_log("canceled,"), () => {
    expect run_command("log.csv --format text --count-canceled --cut 5 -c 85") == CommandResult {
      stdout: """
        15 tickets open on 2026-04-06.

        Backlog  15
        Done     15

        In the last 5 weeks, 0 arrived, 15 were finished and 10 were canceled.
        This forecast leaves out 5 of the open tickets.

        85%  by 2026-04-20  in 2 weeks

        """,
    }
  })
}

test "a purge's caution has commas, and needs a fan" with scenarios {
  text = header
    + rows_of("2026-03-02", 1, 2000, "created,Backlog")
    + rows_of("2026-03-04", 1, 1800, "canceled,")
    + "2026-04-06,T2000,moved,Done\n"
  with_log(text, () => {
    expect run_command("log.csv -f text --count-canceled").stdout
      .contains("\n1,800 were canceled in one week, so these dates may be too early.\n")

    write_file("stalled.csv", text + "2026-04-06,T2001,created,Backlog\n")
    expect run_command("stalled.csv -f text --count-canceled").stdout.ends_with("""
      In the last 5 weeks, 1 arrived, 1 was finished and 1,800 were canceled.
      No date is promised: work has arrived at least as fast as it was finished.

      """)
  })
}

type Canceled = Int where 0 <= it <= 3
type Purge = Int where 0 <= it <= 15

test "dates come with a caution exactly if they rest on few weeks, or on one week's cancellations" (
  usual: [Canceled; 8],
  purge: Purge,
  purge_week: u8,
  weeks: FewWeeks,
) with scenarios {
  set_time_limit(120s)
  var counts: List<Int> = usual.map(count => Int(count))
  counts[Int(purge_week) % 8] += purge

  // One ticket is finished each week, and a week's cancellations are spread over its days.
  var text = header + rows_of("{made_up.date(0)}", 1, 50, "created,"), used = 8
  for week, count in counts {
    for i in 0..count {
      used += 1
      text.add("{made_up.date(7 * week + 1 + i % 7)},T{used},canceled,\n")
    }

    text.add("{made_up.date(7 * week + 7)},T{week + 1},moved,Done\n")
  }

  count_canceled = each(false, true)
  resampled = counts.last_items(weeks).sorted().reversed()
  expected: List<Text> = if weeks < 5 {
    ["That's little history, so treat these dates with caution."]
  } else if count_canceled and resampled[0] >= 5 and resampled[0] > resampled[1..].sum() {
    ["{resampled[0]} were canceled in one week, so these dates may be too early."]
  } else {
    []
  }

  with_log(text, () => {
    ended = run_command("log.csv -f text --weeks {weeks} {switch(count_canceled)}")
    expect ended.exit_code == 0
    expect ended.stdout.lines().filter(line => line.contains("these dates")).map(line => copy line)
      == expected
  })
}
