import ./log
import ./testing/logs { header }

test "stages are found whatever their case" {
  workflow = parse("Backlog, In Review ,Done")
  expect workflow.names == ["Backlog", "In Review", "Done"]
  expect workflow.find("in review") == 1
  expect workflow.find("Review") is none
}

expect parse("Done") fails :too_few
expect parse("Doing,,Done") fails :blank_name
expect parse("Doing,doing,Done") fails :repeated_name

fn stages_in(rows: Str) -> List<Text> { infer(log.read(header + rows)).names }

test "inferred stages come in order of first use, with Done last" {
  expect stages_in("""
    2026-01-01,a,created,Backlog
    2026-01-02,a,moved,DONE
    2026-01-03,a,reopened,Doing
    2026-01-04,a,moved,backlog
    2026-01-05,a,canceled,Rejected
    """)
    == ["Backlog", "Doing", "DONE"]
  expect stages_in("2026-01-01,a,created,Backlog\n2026-01-02,a,moved,Live") fails _
  expect stages_in("2026-01-01,a,created,\n2026-01-02,a,moved,Done") == ["Backlog", "Done"]
  expect stages_in("2026-01-01,a,created,Done") fails _
}

type StageNumber = Int where 0 <= it <= 11

test "any number of stages are inferred in order of first use" (used: List<StageNumber>) {
  names = ([11] + used + [0]).map(stage => if stage == 0 { copy "Done" } else { "S{stage}" })
  var expected = List<Text>()
  for name in names {
    if name != "Done" { expected.push_unique(name) }
  }

  // A stage may not be used until far down the log.
  rows = names.map(name => "2026-01-01,a,created,{name}\n".repeat(100)).join("")
  expect stages_in(rows) == expected + ["Done"]
}

type UsedStage = doing | review | done

test "later rows never change the band that a ticket with no stage waits in" (
  earlier: List<UsedStage>,
  later: List<UsedStage?>,
) {
  var rows = earlier.map(stage => "2026-01-01,a,created,{stage.name}\n").join("")
  rows.add("2026-01-01,b,created,\n2026-01-01,c,created,done\n")
  band = stages_in(rows)[0]
  for stage in later { rows.add("2026-01-02,c,reopened,{stage?.name else ""}\n") }
  expect stages_in(rows)[0] == band
}

test "a Backlog that's moved to the front keeps the log's spelling" {
  rows = ["To Do", "", "BACKLOG", "Done"].map(stage => "2026-01-01,a,created,{stage}\n")
  expect stages_in(rows.join("")) == ["BACKLOG", "To Do", "Done"]
  expect stages_in(rows[1..].join("")) == ["Backlog", "Done"]
}

type OpenStage = to_do | backlog | review

test "Backlog comes first if a ticket has no stage, and the rest keep their order" (
  drawn: List<OpenStage?>,
) {
  var rows = "2026-01-01,a,created,review\n", expected: List<Text> = ["review"]
  event = each("created", "reopened")
  for stage in drawn {
    rows.add("2026-01-01,a,{event},{stage?.name else ""}\n")
    if stage is some(named) { expected.push_unique(named.name) }
  }

  rows.add("2026-01-01,a,moved,done\n2026-01-01,a,canceled,\n")
  if drawn.has(none) {
    expected = ["backlog"] + expected.filter(name => name != "backlog")
  }

  expect stages_in(rows).map(name => name.lower_ascii()) == expected + ["done"]
}

test "a move from Done that names no stage isn't taken for a stage after Done" {
  expect stages_in("2026-01-01,a,created,Done\n2026-01-02,a,moved,") == ["Backlog", "Done"]
}
