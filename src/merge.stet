// Decides when a minute closes, and where each reading goes. It knows nothing of files or clocks.
import bytes { Bytes }
import ./gauge { Gauge, Presence }
import ./minutes { Minute, minute_of, start_of }
import ./records { Record }
import ./timeline { ClosedMinute, Correction, Report }

pub type Lateness = Duration where it >= 0s, "can't be negative"

// `next` is the first minute that's still open. The gauges are in order of name.
pub type Merge { pub readonly next: Minute, pub readonly gauges: List<Gauge> = [] }
  // No reading is stranded in a minute that has closed.
  claim every gauge in @gauges {
    every minute, _ in gauge.open { minute >= @next }
  }

pub Merge is Bytes

pub fn Merge.new(first: Minute) -> Merge { Merge { next: first } }

// Adds a gauge, unless it's known already. That can change the other gauges' indexes.
pub fn Merge.enroll(edit self, name: Str) {
  if @gauges.any(gauge => gauge.name == name) { return }
  @gauges.insert(@gauges.count(gauge => gauge.name < name), Gauge.new(name))
}

pub fn Merge.observe(edit self, index: Size, presence: Presence) {
  @gauges[index].presence = presence
}

// Takes in one line of a gauge's file. Returns a correction if it's a reading that came too late.
pub fn Merge.accept(edit self, index: Size, record: Record) -> Correction? {
  edit gauge = @gauges[index]
  match record {
    :promise(at) => gauge.promise(at)
    :reading(reading) => {
      gauge.hear(reading.at)
      minute = minute_of(reading.at)
      if minute < @next {
        measurement = gauge.measure(reading)
        return Correction { minute: start_of(minute), gauge: gauge.name, reading: measurement }
      }

      gauge.hold(reading)
    }
  }

  none
}

// A minute has to be over by the clock too, or it would close early whenever no gauge is alive.
fn Merge.can_close(self, now: Moment, lateness: Lateness) -> Bool {
  if minute_of(now) <= @next { return false }
  minute_of(now - lateness) > @next or not @gauges.any(gauge => gauge.holds_up(@next))
}

// Closes the next minute, or returns none if it has to stay open. `now` has to be from before the
// files were read, or a reading that beat the limit could be missed.
pub fn Merge.close_next(edit self, now: Moment, lateness: Lateness) -> ClosedMinute? {
  if not @can_close(now, lateness) { return none }

  minute = @next
  var reports = List<Report>()
  for edit gauge in @gauges { reports.push(gauge.close(minute, now)) }
  @next += 1
  ClosedMinute { minute: start_of(minute), gauges: reports }
}
