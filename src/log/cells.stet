// Reads an event or a time from the text of one cell.
import time
import ./entry { Kind }

pub fn parse_kind(word: Str) -> Kind? {
  name = word.lower_ascii()
  if name == "cancelled" { :canceled } else { Kind.from_name(name) }
}

const offset_start = ascii_set("Zz+-")

// Reads a date, with or without a time. One that has no offset is taken to be in UTC.
pub fn parse_time(text: Str) -> Moment? {
  (date, after_date) = text.cut(if text.has('T') { 'T' } else { ' ' })
  rest = after_date else "00:00"
  split = rest.find_in(offset_start) else rest.size
  (clock, offset) = (rest[..split], rest[split..])

  // The parser needs both the seconds and an offset.
  seconds = if clock.count(":") == 1 { ":00" } else { "" }
  time.parse("{date}T{clock}{seconds}{if offset.is_empty() { "Z" } else { offset }}")
}
