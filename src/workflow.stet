// The stages that a team's tickets go through. Elsewhere, a stage is its position in this list.
import unicode
import ./log

// The last stage is the one that finished tickets are in.
pub type Workflow { pub readonly names: List<Text>, positions: Map<Text, Size> }
  where names.size >= 2
  // Every name can be looked up by its key, and nothing else can.
  claim every stage, name in @names { @positions.get(unicode.name_key(name)) == stage }
  claim every key, stage in @positions {
    stage < @names.size and unicode.name_key(@names[stage]) == key
  }

pub table Problem | message: Str {
  too_few         | "--stages needs at least two names, such as Backlog,Done"
  blank_name      | "--stages has a blank name"
  repeated_name   | "--stages has the same name twice"
  cannot_tell     | "the log needs a stage called Done and one before it, or else give --stages"
}

// Reads a list such as "Backlog, Doing, Done".
pub fn parse(list: Str) -> Workflow { from_names(list.split(',').map(name => unicode.trim(name))) }

// Takes the stages in the order that the log first uses them, but with Done last, and with Backlog
// first if any ticket is given no stage.
pub fn infer(entries: [log.Entry]) -> Workflow {
  claim if succeeds and any entry in entries {
    entry.kind is :created | :reopened and entry.stage.is_empty()
  } {
    result.is_called(0, "Backlog")
  }

  var names = Map<Text, Text>(), spellings = Set<Text>(), settled_at = 0
  for at, entry in entries {
    if entry.kind == :canceled or not spellings.add(entry.stage) { continue }
    settled_at = at + 1
    if not entry.stage.is_empty() {
      _ = names.get_or_insert(unicode.name_key(entry.stage), entry.stage)
    } else if names.all((key, _) => key == "done") {
      names["backlog"] = "Backlog"  // It keeps this spelling, however a later row writes it.
    }
  }

  check_done_is_last(entries[..settled_at])  // No later row is the first in its stage.
  done = names.get("done") else fail Problem.cannot_tell
  var ordered = names.filter((key, _) => key != "done").values()
  if entries.any(entry => entry.kind != :canceled and entry.stage.is_empty()) {
    ordered = with_backlog_first(ordered)
  }

  if ordered.is_empty() { fail Problem.cannot_tell }
  ordered.push(done)
  from_names(ordered.map(name => name[..]))
}

fn with_backlog_first(take names: List<Text>) -> List<Text> {
  named_at = names.find_where(name => unicode.name_key(name) == unicode.name_key("Backlog"))
  backlog: Text = if named_at is some(at) { names.remove(at) } else { "Backlog" }
  names.insert(0, backlog)
  names
}

// A stage that's first reached by a move from Done, such as Released, would count as open work.
fn check_done_is_last(entries: [log.Entry]) {
  var entered = Set<Text>(), finished = Set<Text>()
  for entry in entries {
    was_done = finished.swap_remove(entry.ticket)
    if entry.kind == :canceled { continue }
    if entry.stage.is_empty() {
      entered.add("backlog")
      continue
    }

    key = unicode.name_key(entry.stage)
    is_first = entered.add(key)
    if is_first and was_done and entry.kind == :moved {
      fault = "the first ticket in \"{entry.stage}\" was moved there from Done"
      fail log.BadLine {
        line: entry.line,
        reason: "{fault}, so give --stages to say which stage means finished",
      }
    }

    if key == "done" { finished.add(entry.ticket) }
  }
}

fn from_names(names: [Str]) -> Workflow {
  claim if succeeds {
    result.names.size == names.size and every stage, name in names { result.names[stage] == name }
  }

  if names.size < 2 { fail Problem.too_few }
  var positions = Map<Text, Size>()
  for position, name in names {
    invariant every stage in 0..position { positions.get(unicode.name_key(names[stage])) == stage }
    invariant every key, stage in positions {
      stage < position and unicode.name_key(names[stage]) == key
    }

    if name.is_empty() { fail Problem.blank_name }
    if positions.put(unicode.name_key(name), position) is not none { fail Problem.repeated_name }
  }

  Workflow { names: names.map(name => copy name), positions }
}

// Whether this stage has this name, whatever its case.
pub spec fn Workflow.is_called(self, stage: Int, name: Str) -> Bool {
  0 <= stage < @names.size and unicode.name_key(@names[stage]) == unicode.name_key(name)
}

pub fn Workflow.find(self, name: Str) -> Size? {
  claim if result is some(stage) { @is_called(stage, name) }
  claim every stage in 0..@names.size {
    if @is_called(stage, name) { result == stage }
  }

  @positions.get(unicode.name_key(name))
}

pub fn Workflow.done(self) -> Size { @names.size - 1 }
