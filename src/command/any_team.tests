// Compares the command's answers with a made-up team's own counts, and with each other.
import time { Date }
import server/scenarios { run_command }
import /src/forecast { Confidence }
import /src/main { switch, with_log }
import /src/testing/made_up { FewWeeks, Story, Team }
import /src/testing/summary_model { expected_summary }

// Runs the tool on log.csv, which holds this story's log, up to the story's last day.
fn output_for(story: Story, options: Str) -> Text {
  board = "--stages {story.stages.join(",")} --as-of {made_up.date(story.today())}"
  run_command("log.csv {board} {options}").stdout
}

test "the table has each day's bands, for any team" (team: Team) with scenarios {
  story = Story(team)
  var expected = "date,{story.stages.join(",")}\n"
  for day, tally in story.days {
    expected.add("{made_up.date(day)},{tally.bands.map(band => "{band}").join(",")}\n")
  }

  with_log(story.log, () => { expect output_for(story, "-f csv") == expected })
}

test "the summary has the counts, piles, pace and date, for any team" (
  team: Team,
  weeks: FewWeeks,
  seed: u32,
  level: Confidence,
  wanted_cut: u8,
) with scenarios {
  set_time_limit(120s)
  story = Story(team)
  cut = each(0, story.allowed_cut(wanted_cut))
  count_canceled = each(false, true)
  options = "--weeks {weeks} --seed {seed} -c {level} --cut {cut} {switch(count_canceled)}"
  with_log(story.log, () => {
    printed = output_for(story, "-f text {options}")
    lines =
      printed.lines().filter(line => not line.is_empty()).map(line => line.words().list().join(" "))
    expect lines == expected_summary(story, weeks, seed, level, cut, count_canceled)
  })
}

type DaysAhead = Int where 7 <= it <= 150

// This only uses the dates that are printed, as a user who doubted the advice would.
test "the chance and the advice agree with the dates, for any team" (
  team: Team,
  seed: u32,
  level: Confidence,
  wanted_cut: u8,
  days: DaysAhead,
) with scenarios {
  set_time_limit(120s)
  story = Story(team)
  cut = story.allowed_cut(wanted_cut)
  deadline = made_up.date(story.today() + days)
  options = "-f text --seed {seed} -c {level} --deadline {deadline} {switch(each(false, true))}"
  with_log(story.log, () => {
    printed = output_for(story, "{options} --cut {cut}")
    explanation = "\nStarted means any open stage but {story.stages[0]}.\n"
    expect printed.ends_with(explanation) == printed.contains(" started)")
    lines = printed.trim_suffix(explanation).lines().map(line => copy line)
    if lines.last() == "Deadline {deadline}: no forecast." { return }
    [sentence, _, row] = lines.last_items(3) else panic("there's a chance and its advice")
    percent = sentence.words().get(2)?.trim_suffix("%").to_int() else panic("there's a chance")
    expect sentence.contains(" chance in {days / 7} whole week")
    expect (percent >= level) == is_dated_in_time(story, options, cut, deadline)
    expect (percent >= level) == (row == "{level}%  on time")
    if percent >= level { return }
    if row == "{level}%  out of reach" {
      expect not is_dated_in_time(story, options, story.open() - 1, deadline)
      return
    }

    advised = row.words().get(2)?.to_int() else panic("there's a cut")
    expect is_dated_in_time(story, options, cut + advised, deadline)
    expect not is_dated_in_time(story, options, cut + advised - 1, deadline)

    // With the tickets in a line, first stage first, the advised ones come after those of --cut.
    started = List.filled_by(advised, at => cut + at).count(place => place >= story.latest()[0])
    more = if cut > 0 { " more" } else { "" }
    expect row
      == "{level}%  cut {advised}{more}{if started > 0 { " ({started} started)" } else { "" }}"
  })
}

// Whether the one level in these options gets a date that's on or before the deadline.
fn is_dated_in_time(story: Story, options: Str, cut: Int, deadline: Date) -> Bool {
  printed = output_for(story, "{options} --cut {cut}")
  if printed.contains("no date in sight") { return false }
  rest = printed.cut_text("%  by ").1 else panic("there's a date")
  Date.parse(rest.first_bytes(10)) is some(date) and date <= deadline
}

// Returns the dates that a summary gives, least confident first.
fn printed_dates(summary: Str) -> List<Text> {
  summary.lines()
    .filter_map(line => line.cut_text("%  by ").1.map(rest => copy rest.first_bytes(10)))
}

test "--count-canceled makes no date later and takes none away, for any team" (
  team: Team,
  weeks: FewWeeks,
  seed: u32,
  wanted_cut: u8,
) with scenarios {
  set_time_limit(120s)
  story = Story(team)
  levels = "-c 1 -c 30 -c 50 -c 85 -c 99"
  options = "-f text --weeks {weeks} --seed {seed} --cut {story.allowed_cut(wanted_cut)} {levels}"
  with_log(story.log, () => {
    plain = printed_dates(output_for(story, options))
    counted = printed_dates(output_for(story, "{options} --count-canceled"))
    expect counted.size >= plain.size
    for i, date in plain { expect counted[i] <= date }

    // With nothing to count, the same draws give the same dates.
    if story.weeks(weeks).all(week => week.canceled == 0) { expect counted == plain }
  })
}
