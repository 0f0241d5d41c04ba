// The lines of a gauge's file:
//
//     reading 2027-01-07T10:00:20+07:00 612.5
//     promise 2027-01-07T10:01:00+07:00
//     restart 2027-01-07T10:08:30+07:00
//     retired 2027-01-07T10:09:00+07:00
//     refused reading now 612.55
import time

// A water level in centimeters. Ten kilometers either way covers any datum, and keeps the
// arithmetic of rates from overflowing.
pub type Centimeters = Decimal(1)
pub type Level = Centimeters where -1_000_000 <= it <= 1_000_000

pub data Reading { at: Moment, level: Level }

// A promise says that no reading from before its time is still to come. A restart says that a new
// writer began at its time. A retirement lasts until the next line, and its time is only for
// people.
pub type Record = reading(Reading) | promise(Moment) | restart(Moment) | retired(Moment)

const max_lead = 5m

pub table Problem | message: LogLine {
  unknown_form    | "expected `reading TIME LEVEL` or `promise TIME`"
  bad_time        | "expected a time such as 2027-01-07T10:00:00+07:00"
  bad_level       | "expected centimeters with at most one decimal place, within 10 km of zero"
  too_far_ahead   | "the reading is dated more than five minutes ahead of the clock"
  unfinished      | "the line has no end, so it may have been cut short"
}

// The word `now` stands for the time `now`. It's refused if that's none, as it is in a file.
// Only a file can have a restart or a retirement, since neither is a sensor's to announce.
pub fn parse(line: [u8], now: Moment? = none) -> Record {
  text = line.utf8() else fail Problem.unknown_form
  match text.words().list() {
    ["reading", at, level] =>
      :reading(Reading { at: parse_time(at, now), level: parse_level(level) })
    ["promise", at] => :promise(parse_time(at, now))
    ["restart", at] if now is none => :restart(parse_time(at, now))
    ["retired", at] if now is none => :retired(parse_time(at, now))
    else => fail Problem.unknown_form
  }
}

fn parse_time(word: Str, now: Moment?) -> Moment {
  moment = if word == "now" { now } else { time.parse(word) }
  moment else fail Problem.bad_time
}

pub fn parse_level(word: Str) -> Level {
  centimeters = Centimeters.read(word) else fail Problem.bad_level
  Level.of(centimeters) else fail Problem.bad_level
}

// Refuses a reading whose gauge's clock must be wrong. A promise may reach any distance ahead.
pub fn Record.checked_at(self, now: Moment) -> Record {
  if self is :reading(reading) and reading.at - now > max_lead { fail Problem.too_far_ahead }
  self
}

pub fn Record.line(self) -> Text {
  match self {
    :reading(reading) => "reading {time.format(reading.at)} {reading.level}\n"
    :promise(at) => "promise {time.format(at)}\n"
    :restart(at) => "restart {time.format(at)}\n"
    :retired(at) => "retired {time.format(at)}\n"
  }
}

// How a recorder keeps a line that it refused. No record begins like this, so neither the line nor
// a torn part of it can count as one.
pub fn refused_line(line: [u8]) -> List<u8> { concat(["refused ", line, "\n"]) }
