test "a time may have any offset, and is written in UTC" {
  expect parse("reading 2027-01-07T10:00:20+07:00 612.5").line()
    == "reading 2027-01-07T03:00:20.000Z 612.5\n"
  expect parse(" promise\t2027-01-07T03:01:00.25Z\r\n").line()
    == "promise 2027-01-07T03:01:00.250Z\n"
}

test "only a recorder may say now" {
  expect parse("reading now -3", Moment.epoch()).line() == "reading 1970-01-01T00:00:00.000Z -3.0\n"
  expect parse("reading now -3") fails Problem.bad_time
}

test "a level is never guessed" {
  level = each("NaN", "-", ".", "12,5", "1.25", "1000000.1", "99999999999999999999")
  expect parse("reading 2027-01-07T03:00:00Z {level}") fails Problem.bad_level
}

test "a line with too few words or too many is refused" {
  line = each("", "reading 2027-01-07T03:00:00Z", "promise 2027-01-07T03:00:00Z 5", "level 5")
  expect parse(line) fails Problem.unknown_form
}

test "a reading reads back" (seconds: u32, micros: u16, level: Level) {
  record = Record.reading(Reading { at: Moment.from_seconds(seconds) + 1us * Int(micros), level })
  expect parse(record.line()) == record
}

test "a reading may be five minutes ahead of the clock, and a promise any distance" {
  now = Moment.epoch()
  expect parse("reading 1970-01-01T00:05:00Z 5").checked_at(now) succeeds
  expect parse("reading 1970-01-01T00:05:00.000001Z 5").checked_at(now) fails Problem.too_far_ahead
  expect parse("promise 9999-01-01T00:00:00Z").checked_at(now) succeeds
}

test "only a file may have a restart" {
  line = Record.restart(Moment.epoch()).line()
  expect line == "restart 1970-01-01T00:00:00.000Z\n" and parse(line) == :restart(Moment.epoch())
  expect parse(line, Moment.epoch()) fails Problem.unknown_form
}

test "only a file may have a retirement" {
  line = Record.retired(Moment.epoch()).line()
  expect line == "retired 1970-01-01T00:00:00.000Z\n" and parse(line) == :retired(Moment.epoch())
  expect parse(line, Moment.epoch()) fails Problem.unknown_form
}
