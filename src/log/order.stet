// Puts a log's rows in the order that they happened.
import ./entry { BadLine, Entry }

// Sorts from oldest to newest. Rows with the same time keep the log's own order.
pub fn sort(edit entries: List<Entry>) {
  if is_newest_first(entries) { entries.reverse() } else { check_ties(entries) }
  entries.sort_by(entry => entry.at)
}

// Sorting alone would leave each day of such a log backward, if it has dates without times.
fn is_newest_first(entries: [Entry]) -> Bool {
  times = entries.map(entry => entry.at)
  times.reversed().is_sorted() and not times.is_sorted()
}

// Ties keep the log's order, which can't be trusted for a ticket that has a row above an older one.
fn check_ties(entries: [Entry]) {
  if entries.map(entry => entry.at).is_sorted() { return }  // This only saves time.
  doubtful = tickets_out_of_order(entries)
  var seen = Set<(Text, Moment)>()
  for entry in entries {
    if doubtful.has(entry.ticket) and not seen.add((entry.ticket, entry.at)) {
      fault = "ticket {entry.ticket} has rows out of order and two with the same time"
      fail BadLine { line: entry.line, reason: "{fault}, so make a fresh export, oldest first" }
    }
  }
}

fn tickets_out_of_order(entries: [Entry]) -> Set<Text> {
  var previous_times = Map<Text, Moment>(), tickets = Set<Text>()
  for entry in entries {
    edit previous = previous_times.get_or_insert(entry.ticket, entry.at)
    if entry.at < previous { tickets.add(entry.ticket) }
    previous = entry.at
  }

  tickets
}
