// What README.md shows for the example log.
import server/scenarios { run_command }
import /src/main { with_log }

const example_log: [u8] = embed "../../example/tickets.csv"
const example_chart: [u8] = embed "../../example/chart.svg"

test "the example's summary marks Review, and no other stage" with scenarios {
  with_log(example_log, () => {
    expect run_command("log.csv -f text").stdout == """
      40 tickets open on 2026-12-18.

      Backlog   0
      Doing     4
      Review   31  piling up: +26 in 4 weeks
      Testing   5
      Done     96

      In the last 12 weeks, 32 arrived and 70 were finished.

      50%  by 2027-03-19  in 13 weeks
      70%  by 2027-04-02  in 15 weeks
      85%  by 2027-04-30  in 19 weeks
      95%  by 2027-05-28  in 23 weeks

      """
  })
}

test "the README's plan for a deadline is what the example gives" with scenarios {
  with_log(example_log, () => {
    command = "log.csv --format text --deadline 2027-03-01"
    expect run_command(command).stdout.ends_with("""
      Deadline 2027-03-01: 29% chance in 10 whole weeks.

      50%  cut 8 (8 started)
      70%  cut 15 (15 started)
      85%  cut 21 (21 started)
      95%  cut 28 (28 started)

      Started means any open stage but Backlog.

      """)

    planned = run_command("{command} --cut 21").stdout
    expect planned.contains("85%  by 2027-02-26")
    expect planned.ends_with("""
      50%  on time
      70%  on time
      85%  on time
      95%  cut 7 more (7 started)

      Started means any open stage but Backlog.

      """)

    // This is the cut that the average pace suggests.
    expect run_command("{command} --cut 9").stdout.contains(": 55% chance")
  })
}

test "the README's count of canceled tickets is what the example gives" with scenarios {
  with_log(example_log, () => {
    printed = run_command("log.csv --format text --count-canceled").stdout
    expect printed.contains(
      "In the last 12 weeks, 32 arrived, 70 were finished and 3 were canceled."
    )
    expect printed.contains("85%  by 2027-04-16")
  })
}

test "the chart is the default, and only another seed changes it" with scenarios {
  with_log(example_log, () => {
    chart = run_command("log.csv").stdout
    expect chart.starts_with("<svg ") and chart.contains(">95%</tspan> by 28 May 2027</text>")
    expect run_command("log.csv --seed 1").stdout == chart
    expect run_command("log.csv --seed 2").stdout.replace("seed 2", "seed 1") != chart
  })
}

test "the README's picture is the example's chart" with scenarios {
  with_log(example_log, () => { expect run_command("log.csv").stdout.bytes == example_chart })
}
