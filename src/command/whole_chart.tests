// One chart with a cut, a deadline, advice and cancellations, compared byte for byte.
import server/scenarios { CommandResult, run_command }
import /src/main { with_log }
import /src/testing/logs { header, rows_of }

const whole_chart: [u8] = embed "whole_chart.svg"

test "a chart with every line of its heading and caption is drawn as expected" with scenarios {
  text = header
    + rows_of("2026-03-02", 1, 18, "created,Backlog")
    + "2026-03-04,T19,created,Backlog\n2026-03-05,T18,canceled,\n"
    + rows_of("2026-03-09", 1, 3, "moved,Done")
    + "2026-03-11,T20,created,Backlog\n2026-03-12,T17,canceled,\n"
    + rows_of("2026-03-16", 7, 12, "moved,Doing")
    + rows_of("2026-03-16", 4, 6, "moved,Done")
  with_log(text, () => {
    expect run_command("log.csv --count-canceled --cut 1 --deadline 2026-03-24 -c 85")
      == CommandResult { stdout: whole_chart.utf8_lossy() }
  })
}
