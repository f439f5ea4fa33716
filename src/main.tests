// Runs the real main on a simulated machine. The tests of each topic are in command/.
import server/scenarios { CommandResult, run_command }
import ./testing/samples { small_log, small_table }

// Runs a scene on a machine whose only file is this log, as log.csv.
pub fn with_log(text: [u8], scene: fn()) {
  scenarios.run(main, autostart: false, files: [("log.csv", text)], scene)
}

pub fn refused(exit_code: u8, message: Str) -> CommandResult {
  CommandResult { exit_code, stderr: "flowcast: {message}\n" }
}

// Returns the option that gives this setting.
pub fn switch(count_canceled: Bool) -> Str {
  if count_canceled { "--count-canceled" } else { "" }
}

// Returns what a deadline adds to the summary that these options give.
pub fn added_by(deadline: Str, options: Str = "") -> Text {
  plain = run_command("log.csv -f text {options}").stdout
  ended = run_command("log.csv -f text {options} --deadline {deadline}")
  expect ended.exit_code == 0 and ended.stdout.starts_with(plain)
  ended.stdout[plain.size..]
}

test "--as-of and --stages choose the days and the bands" with scenarios {
  with_log(small_log, () => {
    expect run_command("log.csv -f csv --as-of 2026-03-02 --stages Backlog,Ready,Doing,Done").stdout
      == "date,Backlog,Ready,Doing,Done\n2026-03-02,2,0,0,0\n"
    expect run_command("log.csv -f csv --as-of 2026-03-07").stdout
      == small_table + "2026-03-07,0,1,0\n"
  })
}

test "a bad command exits with 2, and a failed save with 3" with scenarios {
  with_log(small_log, () => {
    expect run_command("x") == refused(2, "\"x\": no such file or folder")
    expect run_command("log.csv --stages Done")
      == refused(2, "--stages needs at least two names, such as Backlog,Done")
    for option in ["-c 0", "-c 100", "--weeks 0", "--as-of soon", "-f png"] {
      expect run_command("log.csv {option}").exit_code == 2
    }

    expect run_command("log.csv -o nowhere/out").exit_code == 3
  })
}
