// A row of the log once it's read, and the failure for a row that's refused.
import time

pub type Kind = created | moved | reopened | canceled

// One row of the log. Its stage is blank if the row names none.
pub data Entry { line: Int, at: Moment, ticket: Text, kind: Kind, stage: Text }

pub fn Entry.day(self) -> time.DayNumber {
  // A row counts on its day in UTC.
  claim result == time.epoch_ms(@at).floor_div(86_400_000)

  time.date(@at).day_number()
}

// Why a log is refused, and the line at fault.
pub data BadLine { line: Int, reason: Text }
