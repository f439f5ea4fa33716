// The stages that a team's tickets go through. Elsewhere, a stage is its position in this list.
import unicode
import ./log/entry { BadLine, Entry }

// Without --stages, these two stages have a meaning.
const backlog = "Backlog"
const backlog_key = unicode.name_key(backlog)
const done_key = unicode.name_key("Done")

// The last stage is the one that finished tickets are in.
pub type Workflow { pub readonly names: List<Text>, positions: Map<Text, Size> }
  where names.size >= 2
  // Every name can be looked up by its key, and nothing else can.
  claim every stage, name in @names { @positions.get(unicode.name_key(name)) == stage }
  claim every key, stage in @positions {
    stage < @names.size and unicode.name_key(@names[stage]) == key
  }

pub table Problem | message: Str {
  too_few         | "--stages needs at least two names, such as Backlog,Done"
  blank_name      | "--stages has a blank name"
  repeated_name   | "--stages has the same name twice"
  cannot_tell     | "the log needs a stage called Done and one before it, or else give --stages"
}

// Reads a list such as "Backlog, Doing, Done".
pub fn parse(list: Str) -> Workflow { from_names(list.split(',').map(name => unicode.trim(name))) }

// Takes the stages in the order that the log first uses them, but with Done last, and with Backlog
// first if any ticket is given no stage.
pub fn infer(entries: [Entry]) -> Workflow {
  claim if succeeds and any entry in entries {
    entry.kind is :created | :reopened and entry.stage.is_empty()
  } {
    result.is_called(0, "Backlog")
  }

  uses = first_uses(entries)

  // Only a row with a new spelling can be the first in its stage, so later ones needn't be checked.
  if uses.values().last() is some(last_new) { check_done_is_last(entries[..last_new + 1]) }
  spellings = uses.keys()
  done =
    spellings.first_where(spelling => key_of(spelling) == done_key) else fail Problem.cannot_tell
  open = open_stages(spellings.filter(spelling => key_of(spelling) != done_key))
  if open.is_empty() { fail Problem.cannot_tell }
  from_names((open + [done]).map(name => name[..]))
}

// Returns each way that the log writes a stage, even as a blank, and the first row that does. A
// long log has few of these, so working from them saves making a key for every row.
fn first_uses(entries: [Entry]) -> Map<Text, Size> {
  claim every entry in entries { entry.kind == :canceled or result.has(entry.stage) }

  var uses = Map<Text, Size>()
  for at, entry in entries {
    if entry.kind != :canceled { _ = uses.get_or_insert(entry.stage, at) }
  }

  uses
}

// Spellings with the same key are the same stage, and a blank one is Backlog.
fn key_of(spelling: Str) -> Text {
  if spelling.is_empty() { backlog_key } else { unicode.name_key(spelling) }
}

// Names each stage once, as it's first spelled. If any spelling is blank, Backlog comes first.
fn open_stages(spellings: [Text]) -> List<Text> {
  claim if spellings.has("") {
    result.size > 0 and unicode.name_key(result[0]) == unicode.name_key("Backlog")
  }

  var names = Map<Text, Text>()
  for spelling in spellings { _ = names.get_or_insert(key_of(spelling), spelling) }
  if not spellings.has("") { return names.values() }
  [backlog_name(spellings)] + names.filter((key, _) => key != backlog_key).values()
}

// Backlog takes the log's own spelling if there is one, unless the first open stage is a blank.
fn backlog_name(spellings: [Text]) -> Text {
  if spellings[0].is_empty() { return backlog }

  // The prover can't tell that backlog_key is this key, and the claim on `infer` needs to know.
  key = unicode.name_key(backlog)
  spellings.first_where(spelling => unicode.name_key(spelling) == key) else backlog
}

// A stage that's first reached by a move from Done, such as Released, would count as open work.
fn check_done_is_last(entries: [Entry]) {
  var entered = Set<Text>(), finished = Set<Text>()
  for entry in entries {
    was_done = finished.swap_remove(entry.ticket)
    if entry.kind == :canceled { continue }
    key = key_of(entry.stage)
    is_first = entered.add(key)
    if is_first and was_done and is_move_to_named_stage(entry) {
      fault = "the first ticket in \"{entry.stage}\" was moved there from Done"
      fail BadLine {
        line: entry.line,
        reason: "{fault}, so give --stages to say which stage means finished",
      }
    }

    if key == done_key { finished.add(entry.ticket) }
  }
}

// A move that names no stage is refused later, with a reason of its own.
fn is_move_to_named_stage(entry: Entry) -> Bool {
  entry.kind == :moved and not entry.stage.is_empty()
}

fn from_names(names: [Str]) -> Workflow {
  claim if succeeds {
    result.names.size == names.size and every stage, name in names { result.names[stage] == name }
  }

  if names.size < 2 { fail Problem.too_few }
  var positions = Map<Text, Size>()
  for position, name in names {
    invariant every stage in 0..position { positions.get(unicode.name_key(names[stage])) == stage }
    invariant every key, stage in positions {
      stage < position and unicode.name_key(names[stage]) == key
    }

    if name.is_empty() { fail Problem.blank_name }
    if positions.put(unicode.name_key(name), position) is not none { fail Problem.repeated_name }
  }

  Workflow { names: names.map(name => copy name), positions }
}

// Whether this stage has this name, whatever its case.
pub spec fn Workflow.is_called(self, stage: Int, name: Str) -> Bool {
  0 <= stage < @names.size and unicode.name_key(@names[stage]) == unicode.name_key(name)
}

pub fn Workflow.find(self, name: Str) -> Size? {
  claim if result is some(stage) { @is_called(stage, name) }
  claim every stage in 0..@names.size {
    if @is_called(stage, name) { result == stage }
  }

  @positions.get(unicode.name_key(name))
}

pub fn Workflow.done(self) -> Size { @names.size - 1 }
