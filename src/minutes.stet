// A minute is known by its number, counted from the start of 1970.

// These are the minutes that a Moment can fall in.
pub type Minute = Int where -9_607_679_206 <= it <= 9_607_679_205

pub fn minute_of(moment: Moment) -> Minute {
  claim result * 60_000_000 <= moment.micros() < (result + 1) * 60_000_000

  moment.micros().floor_div(60_000_000)
}

pub fn start_of(minute: Minute) -> Moment {
  claim minute_of(result) == minute

  Moment.epoch() + 1m * minute
}

// In microseconds since 1970.
pub spec fn end_of(minute: Int) -> Int { (minute + 1) * 60_000_000 }

expect minute_of(Moment.from_seconds(119)) == 1 and minute_of(Moment.from_seconds(-1)) == -1
expect start_of(2) == Moment.from_seconds(120)
