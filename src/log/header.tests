import /src/log { one_entry, read }
import ./entry { Entry }

test "columns are found by name, whatever their order, case, spacing or separator" {
  separator = each(",", ";", "\t", "|")
  text = "\u{feff}Stage,Title, Ticket ,EVENT,Date\r\nIn review,Fix it, A-1 ,Moved,1970-01-01\r\n"
  expect read(text.replace(",", separator))
    == [Entry { line: 2, at: Moment.epoch(), ticket: "A-1", kind: :moved, stage: "In review" }]
}

test "other columns may share a name" {
  expect read("date,ticket,event,stage,Labels,Labels\n1970-01-01,a,created,Doing,bug,urgent")
    == [one_entry]
}

test "a description of several lines doesn't decide the separator" {
  crash = "Crash\n\tat a\n\tat b\n\tat c"
  expect read("date,ticket,event,stage,description\n1970-01-01,a,created,Doing,\"{crash}\"")
    == [one_entry]
}

test "tabs that separate the header's names aren't taken for padding" {
  expect read("date\t,\tticket\t,\tevent\t,\tstage\n1970-01-01\t\ta\t\tcreated\t\tDoing")
    == [one_entry]
}

test "a quoted header with the wrong names is refused for its names, and not its quotes" {
  expect read("\"when\"{each(",", ";", "\t", "|")}\"key\"\n") fails BadLine {
    line: 1,
    reason: "the header has no \"date\" column",
  }
}

test "without tabs, a bad quote in the header is refused as that" {
  expect read(`date,ticket,event,stage,"title`) fails BadLine {
    line: 1,
    reason: "a quote isn't closed",
  }

  stray = `date,ticket,event,stage,27" title`.replace(",", each(",", ";", "|"))
  expect read(stray) fails BadLine { line: 1, reason: "an unquoted cell contains a quote" }
}

test "a log with one of its own columns twice is refused, since either could be meant" {
  name = each(columns)
  expect read(
    "date,ticket,event,stage,{name.upper_ascii()}\n1970-01-01,a,created,,"
  ) fails BadLine { line: 1, .. }
}

test "a bad header is blamed on its own line" {
  expect read("\n\ndate,ticket,stage\n") fails BadLine { line: 3, .. }
}
