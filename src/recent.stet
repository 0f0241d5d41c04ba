// The published readings of a gauge that its trend may yet be measured from.
import bytes { Bytes }
import ./records { Reading }

// Over less than this, ripple would swamp the trend.
const min_span = 15m
const max_span = 1h

pub type Recent { readings: List<Reading> = [] }
  claim every index in 1..@readings.size { @readings[index - 1].at < @readings[index].at }

pub Recent is Bytes

pub fn Recent.new() -> Recent { Recent {} }

// It takes the place of any reading that has the same time.
pub fn Recent.add(edit self, reading: Reading) {
  @insert(reading)
  @prune(@readings[@readings.size - 1].at)
}

fn Recent.insert(edit self, reading: Reading) {
  place = @readings.partition_point(kept => kept.at < reading.at)
  if @readings.get(place)?.at == reading.at {
    @readings[place] = reading
  } else {
    @readings.insert(place, reading)
  }
}

// Of those that are old enough, only the last can be used. The others go once they're half of the
// list, or a flood of corrections would move it all for each one.
fn Recent.prune(edit self, newest: Moment) {
  unusable = @count_old_enough(newest) - 1
  if 2 * unusable >= @readings.size { @readings.remove_range(0, unusable) }
}

fn Recent.count_old_enough(self, newest: Moment) -> Int {
  @readings.partition_point(kept => newest - kept.at >= min_span)
}

spec fn is_in_span(reading: Reading, newest: Moment) -> Bool {
  900_000_000 <= newest.micros() - reading.at.micros() <= 3_600_000_000
}

// The reading that the trend is measured from, given the time of the gauge's newest.
pub fn Recent.trend_start(self, newest: Moment) -> Reading? {
  claim if result is some(start) { @readings.has(start) and is_in_span(start, newest) }
  claim every kept in @readings {
    if is_in_span(kept, newest) { result is some(start) and kept.at <= start.at }
  }

  found = try @readings.get(@count_old_enough(newest) - 1)
  if newest - found.at <= max_span { found } else { none }
}
