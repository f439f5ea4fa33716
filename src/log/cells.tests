expect parse_kind("Cancelled") == :canceled

fn time_of(text: Str) -> Text {
  parse_time(text).map(at => "{time.Timestamp.of(at)}") else "refused"
}

test "a time may be left out, or have an offset" {
  expect time_of("2026-03-09") == "2026-03-09T00:00:00Z"
  expect time_of("2026-03-09 14:30") == "2026-03-09T14:30:00Z"
  expect time_of("2026-03-09T14:30:05") == "2026-03-09T14:30:05Z"
  expect time_of("2026-03-09 22:30:00-08:00") == "2026-03-10T06:30:00Z"
  expect time_of(each("", "2026-02-30", "09/03/2026", "2026-03-09 25:00", "2026-03-09T"))
    == "refused"
  expect time_of("9999-12-31T23:00:00-08:00") == "refused"
}

test "a time with an offset needs no seconds" {
  expect time_of("2026-03-09 14:30+01:00") == "2026-03-09T13:30:00Z"
}

type MicrosecondOfDay = Int where 0 <= it < 86_400_000_000
type OffsetHours = Int where -12 <= it <= 14

test "a time is the moment that it names, however it's written" (
  micros: MicrosecondOfDay,
  hours_ahead: OffsetHours,
) {
  seconds = micros / 1_000_000
  minute = "{(seconds / 3600).zero_pad(2)}:{(seconds / 60 % 60).zero_pad(2)}"
  second = "{minute}:{(seconds % 60).zero_pad(2)}"
  (clock, since_midnight) = each(
    (copy minute, 1m * (seconds / 60)),
    (copy second, 1s * seconds),
    ("{second}.{(micros % 1_000_000).zero_pad(6)}", 1us * micros),
  )

  hours = "{if hours_ahead < 0 { "-" } else { "+" }}{hours_ahead.abs().zero_pad(2)}"
  (offset, ahead) =
    each((copy "", 0h), (copy "Z", 0h), ("{hours}{each(":00", "00", "")}", 1h * hours_ahead))

  expect parse_time("1970-01-01{each(" ", "T")}{clock}{offset}")
    == Moment.epoch() + since_midnight - ahead
}
