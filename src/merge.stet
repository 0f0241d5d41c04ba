// Decides when a minute closes, and where each reading goes. It knows nothing of files or clocks.
part merge_rules

import bytes { Bytes }
import ./gauge {
  Gauge, Presence, alert_for, baseline_after, count_in, has_promised_past, has_rate_from, if_judged,
  is_faithful, is_left_out, is_waited_for, peak_after, peak_in, was_judged,
}
import ./health { Sign, follows_from, is_same_after, was_out }
import ./minutes { Minute, end_of, minute_of, start_of }
import ./records { Reading, Record }
import ./stages { Stage, Thresholds, stage_reached }
import ./timeline { Alert, ClosedMinute, Correction, Report, Retirement }

pub type Lateness = Duration where it >= 0s, "can't be negative"

// `unknown` is for a position that an older merger saved, until another minute closes.
pub type LastMinute = none_yet | closed(ClosedMinute) | unknown

// What has to be published about a record right away.
pub type News = nothing | correction(Correction, Alert?) | retired(Retirement)

// `next` is the first minute that's still open.
pub type Merge {
  pub readonly next: Minute,
  pub readonly gauges: List<Gauge> = [],
  pub readonly last_minute: LastMinute = :unknown,
}
  // No reading is stranded in a minute that has closed.
  claim every gauge in @gauges {
    every minute, _ in gauge.open { minute >= @next }
  }
  // Nor is an outage.
  claim every gauge in @gauges {
    every first, _ in gauge.health.outages { first >= @next }
  }
  // The gauges are in order of name, so none is there twice.
  // allow(slow-guard): it's tested once for each takeover, and a room has tens of gauges.
  claim every later in 0..@gauges.size {
    every earlier in 0..later { @gauges[earlier].name < @gauges[later].name }
  }

pub Merge is Bytes

pub fn Merge.new(first: Minute) -> Merge { Merge { next: first, last_minute: :none_yet } }

// Adds a gauge, unless it's known already. That can change the other gauges' indexes.
pub fn Merge.enroll(edit self, name: Str) {
  claim @next == old @next
  claim every known in old @gauges { @gauges.any(gauge => identical(gauge, known)) }
  claim @gauges.count(gauge => gauge.name == name) == 1

  // No other gauge is added, and this one starts with no promise and no readings.
  claim every gauge in @gauges {
    identical(gauge, Gauge.new(name)) or (old @gauges).any(known => identical(gauge, known))
  }

  if @gauges.any(gauge => gauge.name == name) { return }

  // Since the gauges are in order, the ones with earlier names all come first.
  spec place = @gauges.find_where(gauge => gauge.name > name) else @gauges.size
  prove @gauges.count(gauge => gauge.name < name) == place
  @gauges.insert(@gauges.count(gauge => gauge.name < name), Gauge.new(name))
}

pub fn Merge.observe(edit self, index: Size, presence: Presence) {
  claim changes_only(self, old self, index, (old @gauges)[index].with_presence(presence))

  @gauges[index].presence = presence
}

pub fn Merge.set_thresholds(edit self, index: Size, thresholds: Thresholds?) {
  // Not even the stage changes.
  claim changes_only(self, old self, index, (old @gauges)[index].with_thresholds(thresholds))

  @gauges[index].thresholds = thresholds
}

// Ends any retirement, for a line that isn't a record. `accept` does that for the others.
pub fn Merge.bring_back(edit self, index: Size) {
  // A gauge that comes back has its thresholds, stage and readings.
  claim changes_only(self, old self, index, (old @gauges)[index].with_retired(false))

  @gauges[index].is_retired = false
}

// Takes in something that bears only on a gauge's health.
pub fn Merge.note(edit self, index: Size, sign: Sign) {
  spec earlier = (old @gauges)[index]
  claim follows_from(@gauges[index].health, earlier.health, sign, @next)

  // It gives no level, and doesn't change when a minute closes.
  claim changes_only(self, old self, index, earlier.with_health(@gauges[index].health))

  @gauges[index].health.note(sign, @next)
}

// Takes in one record of a gauge's file, which was last changed at the time `written`.
pub fn Merge.accept(edit self, index: Size, record: Record, written: Moment) -> News {
  spec earlier = (old @gauges)[index]
  spec late = late_reading(record, old @next)
  spec judged = if late is some(reading) { if_judged(reading, earlier, old @next) } else { none }

  // A reading becomes a correction or counts in its own minute, and never both.
  claim (result is :correction(_, _)) == (late is not none)
  claim has_gained_only(@gauges[index], earlier, timely_reading(record, @next))

  // A correction has that reading and its rate, and an alert exactly if it changes the stage.
  claim if result is :correction(correction, alert) {
    is_correction_for(correction, late, earlier)
      and alert == alert_for(earlier, @gauges[index].stage, judged)
  }

  // Only a correction is judged here. It never lowers a stage, or leaves one too low for its level.
  claim was_judged(@gauges[index], earlier, judged, false)
  claim not has_fallen(@gauges[index], earlier) and is_covered(judged, @gauges[index])

  // A rate is measured from what's published, and never from a level that a correction replaced.
  claim if result is :correction(correction, _) {
    @gauges[index].baseline == baseline_after(earlier.baseline, correction.reading)
      and is_baseline_current(@gauges[index], correction)
  } else {
    @gauges[index].baseline == earlier.baseline
  }

  // The promise that's in force is the gauge's latest, until a reading breaks it.
  claim @gauges[index].promised == promise_after(earlier, record)

  // Whatever it had promised, a gauge that's still reporting on a minute hasn't passed it.
  claim if record is :reading(reading) {
    not has_promised_past(@gauges[index], minute_of(reading.at))
  }

  // Only a reading is a sign of life, and not if it was written before its minute began.
  claim @gauges[index].last_heard == last_heard_after(earlier, record, written)

  // Every record counts for `faulty` and outages.
  claim follows_from(@gauges[index].health, earlier.health, :record(record), @next)

  // A gauge is retired until its next record, and that's news unless it was retired already.
  claim @gauges[index].is_retired == (record is :retired(_))
  claim (result is :retired(_)) == (record is :retired(_) and not earlier.is_retired)
  claim if result is :retired(retirement) { retirement.gauge == earlier.name }

  // Nothing else changes.
  claim changes_only(self, old self, index, earlier.with_records_of(@gauges[index]))

  edit gauge = @gauges[index]
  gauge.health.note(:record(record), @next)
  was_retired = replace(edit gauge.is_retired, record is :retired(_))
  match record {
    :promise(at) => gauge.promise(at)
    :restart(_) => {}  // It bears only on the gauge's health.
    :retired(_) => if not was_retired { return :retired(Retirement { gauge: gauge.name }) }
    :reading(reading) => {
      gauge.hear(reading.at, written)
      if minute_of(reading.at) < @next {
        (correction, alert) = gauge.correct(reading, @next)
        return :correction(correction, alert)
      }

      gauge.hold(reading)
    }
  }

  :nothing
}

// A minute has to be over by the clock too, or it would close early whenever no gauge is alive.
fn Merge.can_close(self, round_began: Moment, lateness: Lateness) -> Bool {
  if minute_of(round_began) <= @next { return false }
  minute_of(round_began - lateness) > @next or not @gauges.any(gauge => gauge.holds_up(@next))
}

// Closes the next minute, or returns none if it has to stay open. `round_began` has to be from
// before the files were read, or a reading that beat the limit could be missed. `read_by` has to be
// from after, or a reading that came meanwhile would seem to be dated in the future.
pub fn Merge.close_next(
  edit self,
  round_began: Moment,
  lateness: Lateness,
  read_by: Moment,
) -> (ClosedMinute, List<Alert>)? {
  spec earlier = old self
  spec is_over = round_began.micros() >= end_of(earlier.next)
  spec is_past_limit = round_began.micros() >= end_of(earlier.next) + lateness.micros()
  spec all_have_passed = every gauge in earlier.gauges { not is_waited_for(gauge, earlier.next) }

  // A minute closes once it's over and no gauge is waited for, or else at the limit.
  claim (result is not none) == (is_past_limit or (is_over and all_have_passed))
  claim if result is none { identical(self, earlier) }

  // Minutes come in order, with no gap and no repeat. Each reports every gauge that isn't left out.
  claim if result is some((closed, _)) {
    minute_of(closed.minute) == earlier.next
      and @next == earlier.next + 1
      and reports_each_gauge_truly(closed, earlier, read_by)
  }

  // No gauge vanishes unless it's retired, or delays a minute and its alerts unseen. None is called
  // quiet or faulty while it was out, or overdue while it still has time.
  claim if result is some((closed, _)) {
    loses_no_gauge_or_reading(closed, earlier)
      and marks_whoever_held_it_up(closed, earlier)
      and hides_no_outage(closed, earlier)
      and (is_past_limit or not closed.gauges.any(report => report.status is :overdue))
  }

  // Each gauge is judged by its peak. Each change of stage has one alert, in the gauges' order.
  claim if result is some((closed, alerts)) {
    judges_each_peak(self, closed, earlier)
      and alerts == alerts_for(earlier.gauges, @gauges.map(gauge => gauge.stage), earlier.next)
  }

  // Nobody is told that a river has fallen unless its gauge reported, and finished the minute.
  claim every index, gauge in earlier.gauges {
    if has_fallen(@gauges[index], gauge) {
      count_in(gauge, earlier.next) > 0 and has_promised_past(gauge, earlier.next)
    }
  }

  // The board and the next rates go by what was published, and nothing else changes.
  claim if result is some((closed, _)) {
    @last_minute == :closed(closed) and keeps_the_rest(self, closed, earlier)
  }

  if not @can_close(round_began, lateness) { return none }

  minute = @next
  var reports = List<Report>(), alerts = List<Alert>()
  spec var new_stages = List<Stage?>()
  for index, edit gauge in @gauges {
    invariant alerts == alerts_for(old @gauges, new_stages, minute)
    invariant new_stages == @gauges[..index].map(each => each.stage)

    is_listed = gauge.is_listed(minute)
    (report, change) = gauge.close(minute, read_by)
    spec new_stages = new_stages + [gauge.stage]
    if is_listed { reports.push(report) }
    if change is some(alert) { alerts.push(alert) }
  }

  @next += 1
  closed = ClosedMinute { minute: start_of(minute), gauges: reports }
  @last_minute = :closed(closed)
  (closed, alerts)
}
