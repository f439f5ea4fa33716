// The flowcast command: reads the options and the log, and prints or saves the output.
part out_guard

import cli
import csv
import io
import system
import time
import ./chart/svg
import ./daily_table
import ./forecast { Confidence }
import ./log/entry { BadLine }
import ./log/header
import ./log/rows { Reader }
import ./report
import ./summary
import ./workflow

// Charts a team's cumulative flow from its ticket log, and forecasts when the open work will end.
data Options {
  log: cli.File,  // a CSV with the columns date, ticket, event and stage
  out: cli.File?,  // save the output here, instead of printing it
  format: Format = :svg,  // the chart, a summary, or each day's bands
  stages: Text?,  // the stages in order, such as Backlog,Doing,Done; the last means finished
  as_of: time.Date?,  // the last day of history; by default, that of the log's latest row
  weeks: report.WeekCount = 12,  // how many recent weeks to resample
  seed: Int = 1,  // decides which weeks are drawn
  confidence: List<Confidence>,  // a level to give a date for; by default 50, 70, 85 and 95
  cut: report.TicketCount = 0,  // leave this many of the open tickets out of the forecast
  deadline: time.Date?,  // give the chance of finishing by this day, and what to cut to meet it
  count_canceled: Bool,  // have the forecast also take away the open tickets canceled in each week
}

type Format = svg | text | csv

Options is cli.Cli {
  log as "LOG",
  out as "-o --out",
  format as "-f --format",
  stages as "--stages NAMES",
  as_of as "--as-of DATE",
  confidence as "-c --confidence PERCENT",
  deadline as "--deadline DATE"
}

// The ways that a run can fail. Each one holds the message for the user.
type Failure = bad_log(Text) | cannot_start(Text) | cannot_write(Text)

// The only way that a file is written is the save in `run`.
claim never uses files except [
  io.is_same_file,
  io.read,
  io.stat,
  io.reader,
  io.Reader.fill,
  io.save_or_print,
]

claim never uses io.save_or_print except [run]

fn read_choices(options: Options) -> report.Choices {
  var choices = report.Choices {
    as_of: options.as_of,
    weeks: options.weeks,
    seed: options.seed,
    cut: options.cut,
    deadline: options.deadline,
    count_canceled: options.count_canceled,
  }

  if not options.confidence.is_empty() { choices.levels = options.confidence }
  if options.stages is some(list) {
    choices.stages = workflow.parse(list) catch problem {
      fail Failure.cannot_start(problem.message)
    }
  }

  choices
}

// This can't reach the clock, the environment or anything else that could differ between two runs.
fn make_output(bytes: [u8], choices: report.Choices, format: Format) -> Text uses nothing {
  text = bytes.utf8() else fail Failure.bad_log("the log isn't UTF-8 text")
  findings = report.build(text, choices) catch e {
    fail match e {
      BadLine(bad) => Failure.bad_log("line {bad.line}: {bad.reason}")
      workflow.Problem(problem) => Failure.bad_log("{problem.message}")
      report.NoHistory(_) => Failure.bad_log("the log has no events to chart")
      report.CutTooLarge(cut) =>
        Failure.cannot_start("--cut has to leave a ticket open, out of {cut.open.with_commas()}")
      report.DeadlineTooFar(_) =>
        Failure.cannot_start("--deadline is over {report.horizon_weeks} whole weeks away")
    }
  }

  match format {
    :svg => svg.render(findings)
    :text => summary.render(findings)
    :csv => daily_table.render(findings)
  }
}

fn run(options: Options) {
  // The output is only saved to a file that was found not to be the log, or any other log.
  claim before io.save_or_print(target, _) {
    if target is some(out) {
      io.is_same_file(options.log.path(), out) returned false and is_ticket_log(out) returned false
    }
  }

  choices = read_choices(options)
  if options.out is some(out) { check_out_is_not_input(options.log.path(), out.path()) }
  bytes = io.read(options.log.path()) catch e { fail Failure.cannot_start("{e}") }
  output = make_output(bytes, choices, options.format)

  // This comes last, since whatever fed the pipe may have been writing that file too.
  if options.out is some(out) { check_out_is_not_a_log(out.path()) }
  io.save_or_print(options.out?.path(), add => add(output)) catch e {
    fail Failure.cannot_write("{e}")
  }
}

// Prints the message on standard error, with any control characters escaped, and returns the code.
fn report_error(exit_code: u8, message: Str) -> u8 {
  io.report(exit_code, "flowcast: {system.unquoted_line(message)}")
}

fn main() -> u8 {
  options = cli.read<Options>("flowcast") catch e { return cli.report(e) }
  run(options) catch failure {
    return match failure {
      :bad_log(message) => report_error(1, message)
      :cannot_start(message) => report_error(2, message)
      :cannot_write(message) => report_error(3, message)
    }
  }

  0
}
