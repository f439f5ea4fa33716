// Works out all that the outputs show, from a log and the user's choices.
import time { Date }
import ./history { History }
import ./log
import ./moves
import ./workflow { Workflow }

pub data Choices { stages: Workflow? = none, as_of: Date? = none }

pub data Report { stages: List<Text>, history: History }

// The log has no rows, or none up to the day that was asked for.
pub data NoHistory {}

pub fn build(text: Str, choices: Choices) -> Report {
  entries = log.read(text)
  if entries.is_empty() { fail NoHistory {} }
  stages = choices.stages else workflow.infer(entries)
  checked = moves.from_entries(entries, stages)

  first_day = checked[0].day
  last_day = choices.as_of?.day_number() else checked[checked.size - 1].day
  if last_day < first_day { fail NoHistory {} }
  past = history.replay(checked, stages.names.size, first_day, last_day)
  Report { stages: stages.names, history: past }
}
