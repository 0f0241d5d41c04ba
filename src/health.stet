// What the order of a gauge's lines says about its silences: whether it was fine at the time.
import bytes { Bytes }
import ./minutes { Minute, end_of, minute_of }
import ./records { Record }
import ./timeline { Status }

// A reading that's dated further than this before the promise above it is backdated.
const max_lag = 1h

// What a merger comes across as it reads a gauge's file.
pub type Sign = record(Record) | damaged_line | new_file

pub type Health {
  // The time of the last good reading in the file, which needn't be the newest.
  pub readonly last_reading: Moment? = none,
  // Whether the file has a damaged line or a backdated reading after that.
  pub readonly has_fault: Bool = false,
  // The last promise in the file, even if it has been broken.
  pub readonly last_promise: Moment? = none,
  // The last minute of each outage, by its first minute that's still open. They may overlap.
  pub readonly outages: Map<Minute, Minute> = Map(),
}
  claim every first, last in @outages { first <= last }

// Saved positions have the field's earlier name.
pub Health is Bytes { has_fault as "is_damaged" }

spec fn is_after_last_reading(health: Health, minute: Int) -> Bool {
  not (health.last_reading is some(at) and at.micros() >= end_of(minute - 1))
}

pub spec fn was_faulty(health: Health, minute: Int) -> Bool {
  health.has_fault and is_after_last_reading(health, minute)
}

pub spec fn was_out(health: Health, minute: Int) -> Bool {
  any first, last in health.outages { first <= minute <= last }
}

spec fn is_backdated(health: Health, sign: Sign) -> Bool {
  sign is :record(:reading(reading))
    and health.last_promise is some(promised)
    and reading.at.micros() + 3_600_000_000 < promised.micros()
}

// Whether `health` is what `earlier` becomes with one more sign. A restart adds the minutes that
// are after the last reading's and had ended by then, and nothing takes an open minute out of an
// outage.
pub spec fn follows_from(health: Health, earlier: Health, sign: Sign, first_open: Minute) -> Bool {
  has_right_outages = every minute: Minute {
    is_added = sign is :record(:restart(at))
      and is_after_last_reading(earlier, minute)
      and end_of(minute) <= at.micros()
    minute < first_open or was_out(health, minute) == (was_out(earlier, minute) or is_added)
  }

  has_right_promise = health.last_promise == match sign {
    :record(:promise(at)) => some(at)
    :new_file => none
    else => earlier.last_promise
  }

  counts_as = if is_backdated(earlier, sign) { Sign.damaged_line } else { sign }
  has_right_outages and has_right_promise and match counts_as {
    :record(:reading(reading)) => health.last_reading == reading.at and not health.has_fault
    :record(_) =>
      health.last_reading == earlier.last_reading and health.has_fault == earlier.has_fault
    :damaged_line => health.last_reading == earlier.last_reading and health.has_fault
    :new_file => health.last_reading is none and not health.has_fault
  }
}

// Whether `health` says the same as `earlier` of every minute after `closed`.
pub spec fn is_same_after(health: Health, earlier: Health, closed: Minute) -> Bool {
  health.last_reading == earlier.last_reading
    and health.has_fault == earlier.has_fault
    and health.last_promise == earlier.last_promise
    and every minute: Minute {
      minute <= closed or was_out(health, minute) == was_out(earlier, minute)
    }
}

pub fn Health.new() -> Health {
  claim result.last_reading is none and not result.has_fault and result.outages.is_empty()
  claim result.last_promise is none

  Health {}
}

pub fn Health.note(edit self, sign: Sign, first_open: Minute) {
  claim follows_from(self, old self, sign, first_open)

  match sign {
    :record(:reading(reading)) => @note_reading(reading.at)
    :record(:promise(at)) => @last_promise = at
    :record(:retired(_)) => {}
    :record(:restart(at)) => @restart(at, first_open)
    :damaged_line => @has_fault = true
    :new_file => (@last_reading, @has_fault, @last_promise) = (none, false, none)
  }
}

fn Health.note_reading(edit self, at: Moment) {
  @has_fault = @last_promise is some(promised) and promised - at > max_lag
  if not @has_fault { @last_reading = at }
}

fn Health.restart(edit self, at: Moment, first_open: Minute) {
  first = match @last_reading {
    some(reading) => max(minute_of(reading) + 1, first_open)
    none => first_open
  }

  if first < minute_of(at) { @add_outage(first, minute_of(at) - 1) }
}

fn Health.add_outage(edit self, first: Minute, last: Minute) {
  proved require first <= last

  @outages[first] = max(last, @outages.get(first) else last)
}

// Moves on from the first open minute. An outage that goes on is handed to the next one, so that a
// long backlog of them never has to be searched.
pub fn Health.close(edit self, minute: Minute) {
  claim is_same_after(self, old self, minute)

  if @outages.swap_remove(minute) is some(last) and last > minute { @add_outage(minute + 1, last) }
}

// What to call the first open minute, if the gauge has promised that it has no reading.
pub fn Health.judge_silence(self, minute: Minute) -> Status {
  if @outages.has(minute) { return :dead }
  has_read_since = @last_reading is some(at) and minute_of(at) >= minute
  if @has_fault and not has_read_since { :faulty } else { :quiet }
}
