// What the order of a gauge's lines says about its silences: whether it was fine at the time.
import bytes { Bytes }
import ./minutes { Minute, end_of, minute_of }
import ./records { Record }

// What a merger comes across as it reads a gauge's file.
pub type Sign = record(Record) | damaged_line | new_file

pub type Health {
  // The time of the last good reading in the file, which needn't be the newest.
  pub readonly last_reading: Moment? = none,
  // Whether the file has a damaged line after that.
  pub readonly is_damaged: Bool = false,
}

pub Health is Bytes

spec fn is_after_last_reading(health: Health, minute: Int) -> Bool {
  not (health.last_reading is some(at) and at.micros() >= end_of(minute - 1))
}

pub spec fn was_faulty(health: Health, minute: Int) -> Bool {
  health.is_damaged and is_after_last_reading(health, minute)
}

// Whether `health` is what `earlier` becomes with one more sign.
pub spec fn follows_from(health: Health, earlier: Health, sign: Sign) -> Bool {
  match sign {
    :record(:reading(reading)) => health.last_reading == reading.at and not health.is_damaged
    :record(_) =>
      health.last_reading == earlier.last_reading and health.is_damaged == earlier.is_damaged
    :damaged_line => health.last_reading == earlier.last_reading and health.is_damaged
    :new_file => health.last_reading is none and not health.is_damaged
  }
}

pub fn Health.new() -> Health { Health {} }

pub fn Health.note(edit self, sign: Sign) {
  claim follows_from(self, old self, sign)

  match sign {
    :record(:reading(reading)) => (@last_reading, @is_damaged) = (reading.at, false)
    :record(:promise(_)) => {}
    :damaged_line => @is_damaged = true
    :new_file => (@last_reading, @is_damaged) = (none, false)
  }
}

pub fn Health.is_faulty(self, minute: Minute) -> Bool {
  @is_damaged and not (@last_reading is some(at) and minute_of(at) >= minute)
}
