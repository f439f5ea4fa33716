// A slow, plain model of the summary, which works from a made-up team's own counts. It only calls
// the program to play out the futures.
import /src/forecast { Confidence, Futures }
import /src/history { Flow }
import ./made_up { Story }

// Returns the summary's lines, with one space between words.
pub fn expected_summary(
  story: Story,
  week_count: Size,
  seed: Int,
  level: Confidence,
  cut: Size,
  count_canceled: Bool,
) -> List<Text> {
  var lines: List<Text> = [
    "{story.open().with_noun("ticket", "tickets")} open on {made_up.date(story.today())}.",
  ]
  for stage, name in story.stages {
    lines.push("{name} {story.latest()[stage]} {story.warning(stage) else ""}".trim())
  }

  weeks = story.weeks(week_count)
  arrived = weeks.sum(week => week.arrived)
  finished = weeks.sum(week => week.finished)
  canceled = weeks.sum(week => week.canceled)
  if not weeks.is_empty() {
    period = if weeks.size == 1 { "week" } else { "{weeks.size} weeks" }
    verb = if finished == 1 { "was" } else { "were" }
    third = if canceled == 1 { "1 was" } else { "{canceled} were" }
    lines.push(
      if count_canceled {
        "In the last {period}, {arrived} arrived, {finished} {verb} finished and {third} canceled."
      } else {
        "In the last {period}, {arrived} arrived and {finished} {verb} finished."
      }
    )
  }

  if story.open() == 0 {
    return lines + ["Nothing is open, so there's nothing to forecast."]
  }

  if weeks.is_empty() {
    return lines + ["No date is promised: there isn't a whole week of history yet."]
  }

  if arrived >= finished {
    return lines + ["No date is promised: work has arrived at least as fast as it was finished."]
  }

  if cut > 0 {
    lines.push("This forecast leaves out {cut} of the open tickets.")
  }

  if weeks.size < 5 {
    lines.push("That's little history, so treat these dates with caution.")
  } else if count_canceled {
    for count in weeks.map(week => week.canceled) {
      if count >= 5 and count > canceled - count {
        lines.push("{count} were canceled in one week, so these dates may be too early.")
      }
    }
  }

  // With the switch, a week stands for the change in the open bands, whatever caused it.
  sample = List.filled_by(weeks.size, ago => {
    end = story.today() - 7 * ago
    if count_canceled {
      Flow { arrived: story.open_on(end), finished: story.open_on(end - 7) }
    } else {
      Flow { arrived: weeks[ago].arrived, finished: weeks[ago].finished }
    }
  })

  // What a fan holds is proved, so this only checks what goes into it and what's printed from it.
  futures = Futures { open: story.open() - cut, sample, seed, count_canceled: false }
  :fan(fan) = forecast.project(futures, 520) else panic("the team is gaining")

  wait = fan.finish_week(level) else return lines + ["{level}% no date in sight"]
  lines
    + ["{level}% by {made_up.date(story.today() + 7 * wait)} in {wait.with_noun("week", "weeks")}"]
}
