import ./log/entry { BadLine }
import ./testing/logs { header, rows_of, weekly_log }

fn dates(report: Report) -> List<Text> {
  report.milestones.map(
    milestone => milestone.day.map(day => "{Date.from_day_number(day)}") else "none"
  )
}

test "the opening backlog isn't mistaken for new work" {
  report = build(weekly_log(10, [(1, 3), (1, 3)]), Choices { levels: [50] })
  expect report.history.open() == 6
  expect dates(report) == ["2026-02-08"]
}

test "only the chosen weeks decide whether the team is gaining" {
  text = weekly_log(10, [(0, 5), (2, 2)])
  expect build(text, Choices { weeks: 2 }).milestones.size == 4
  expect build(text, Choices { weeks: 1 }).forecast == :not_gaining
}

test "canceling work doesn't earn a date" {
  text = weekly_log(10, [(2, 2)]) + rows_of("2026-01-11", 6, 7, "canceled,")
  expect build(text, Choices {}).history.open() == 8
  expect build(text, Choices {}).forecast == :not_gaining
}

test "a date past ten years, or past the calendar's end, isn't given" {
  choices = Choices { levels: [50] }
  expect dates(build(weekly_log(521, [(0, 1)]), choices)) == ["2035-12-30"]
  expect dates(build(weekly_log(522, [(0, 1)]), choices)) == ["none"]
  expect dates(build(weekly_log(2, [(0, 1)], "9999-12-17"), choices)) == ["9999-12-31"]
  expect dates(build(weekly_log(2, [(0, 1)], "9999-12-18"), choices)) == ["none"]
}

test "a date doesn't depend on which other levels are asked for" {
  text = weekly_log(30, [(1, 6), (3, 1), (0, 4)])
  expect dates(build(text, Choices { levels: [85] }))[0] == dates(build(text, Choices {}))[2]
}

// Sends a ticket to a stage or cancels it, by whichever event makes sense.
data Step { ticket: Ticket, to: Stage, way: Way, is_in_capitals: Bool }
type Ticket = a | b
type Stage = done | backlog | doing | released
type Way = plainly | by_reopening | with_no_stage | by_canceling

test "finished work is only moved to a stage that a ticket has been in" (steps: List<Step>) {
  var text = copy header
  for row in ["a,created,Done", "b,created,Doing"] { text.add("2026-01-01,{row}\n") }
  var places: List<Stage?> = [:done, :doing], entered: List<Stage> = [:done, :doing]
  var faults = List<(Int, Text)>()
  for i, step in steps {
    from = places[Int(step.ticket)]
    event = if from is none or (from == :done and step.way is :by_reopening | :with_no_stage) {
      "reopened"
    } else if step.way == :by_canceling {
      "canceled"
    } else {
      "moved"
    }

    var name = if step.is_in_capitals { step.to.name.upper_ascii() } else { copy step.to.name }
    if event == "reopened" and step.way == :with_no_stage and step.to == :backlog { name = "" }
    text.add("2026-01-02,{step.ticket.name},{event},{name}\n")
    if event == "moved" and from == :done and not entered.has(step.to) {
      faults.push((i + 4, name))
    }

    places[Int(step.ticket)] = if event == "canceled" { none } else { step.to }
    if event != "canceled" { entered.push(step.to) }
  }

  _ = build(text, Choices {}) catch BadLine(bad) {
    expect faults.first() is some((line, name))
      and bad.line == line
      and bad.reason.contains("\"{name}\"")
    return
  }

  expect faults == []
}
