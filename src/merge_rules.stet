// The terms that merge.stet's claims are written in. Nothing here is run. In each, `earlier` is
// from before the call.
part of merge

// Whether `merge` is `earlier` with `gauge` in the place of the one at `index`.
spec fn changes_only(merge: Merge, earlier: Merge, index: Size, gauge: Gauge) -> Bool {
  merge.next == earlier.next
    and merge.gauges.size == earlier.gauges.size
    and every each, other in earlier.gauges {
      identical(merge.gauges[each], if each == index { gauge } else { other })
    }
}

// Whether the gauge's stage is at least as bad as any that the reading reaches.
spec fn is_covered(judged: Reading?, gauge: Gauge) -> Bool {
  (some(reading), some(thresholds)) = (judged, gauge.thresholds) else return true
  gauge.stage is some(stage) and stage <= stage_reached(thresholds, reading.level.units)
}

// A stage that's lost counts as fallen.
spec fn has_fallen(gauge: Gauge, earlier: Gauge) -> Bool {
  from = earlier.stage else return false
  to = gauge.stage else return true
  to > from
}

// Accepting a record

spec fn late_reading(record: Record, first_open: Minute) -> Reading? {
  if record is :reading(reading) and minute_of(reading.at) < first_open { reading } else { none }
}

spec fn timely_reading(record: Record, first_open: Minute) -> Reading? {
  if record is :reading(reading) and minute_of(reading.at) >= first_open { reading } else { none }
}

// Whether the open minutes have gained this reading, if there is one, and nothing else. It's the
// one that its minute will show, unless that already has a newer one.
spec fn has_gained_only(gauge: Gauge, earlier: Gauge, timely: Reading?) -> Bool {
  others_are_same = every minute: Minute {
    (timely is some(added) and minute_of(added.at) == minute)
      or gauge.open.get(minute) == earlier.open.get(minute)
  }

  reading = timely else return others_are_same
  own = minute_of(reading.at)
  latest = match earlier.open.get(own) {
    some(held) if held.latest.at > reading.at => held.latest
    else => reading
  }

  others_are_same
    and count_in(gauge, own) == count_in(earlier, own) + 1
    and gauge.open.get(own)?.latest == latest
    and peak_in(gauge, own) == peak_after(peak_in(earlier, own), reading)
}

spec fn is_correction_for(correction: Correction, late: Reading?, earlier: Gauge) -> Bool {
  late is some(reading)
    and correction.gauge == earlier.name
    and minute_of(correction.minute) == minute_of(reading.at)
    and correction.reading.at == reading.at
    and correction.reading.level_cm == reading.level
    and has_rate_from(correction.reading, earlier.baseline)
}

spec fn is_baseline_current(gauge: Gauge, correction: Correction) -> Bool {
  gauge.baseline is some(baseline)
    and (baseline.at > correction.reading.at or baseline.level == correction.reading.level_cm)
}

spec fn promise_after(earlier: Gauge, record: Record) -> Moment? {
  match (record, earlier.promised) {
    (:promise(at), _) => some(at)
    (:reading(reading), some(promised)) if promised <= reading.at => some(promised)
    (:restart(_) | :retired(_), promised) => promised
    else => none
  }
}

spec fn last_heard_after(earlier: Gauge, record: Record, written: Moment) -> Moment? {
  match record {
    :reading(reading) if minute_of(reading.at) <= minute_of(written) => some(reading.at)
    else => earlier.last_heard
  }
}

// Closing a minute

// How many of these gauges a minute lists.
spec fn count_listed(gauges: [Gauge], minute: Minute) -> Int {
  gauges.count(gauge => not is_left_out(gauge, minute))
}

// The report that's in a gauge's place, or none if the gauge has no place.
spec fn report_on(closed: ClosedMinute, earlier: Merge, index: Int) -> Report? {
  if is_left_out(try earlier.gauges.get(index), earlier.next) { return none }
  closed.gauges.get(count_listed(earlier.gauges[..index], earlier.next))
}

spec fn reports_each_gauge_truly(closed: ClosedMinute, earlier: Merge, read_by: Moment) -> Bool {
  closed.gauges.size == count_listed(earlier.gauges, earlier.next)
    and every index, gauge in earlier.gauges {
      is_left_out(gauge, earlier.next)
        or (report_on(closed, earlier, index) is some(report)
          and is_faithful(report, gauge, earlier.next, read_by))
    }
}

spec fn loses_no_gauge_or_reading(closed: ClosedMinute, earlier: Merge) -> Bool {
  every gauge in earlier.gauges {
    if not gauge.is_retired or gauge.open.has(earlier.next) {
      any report in closed.gauges {
        report.gauge == gauge.name and report.readings == count_in(gauge, earlier.next)
      }
    }
  }
}

spec fn marks_whoever_held_it_up(closed: ClosedMinute, earlier: Merge) -> Bool {
  every gauge in earlier.gauges {
    if is_waited_for(gauge, earlier.next) {
      any report in closed.gauges {
        report.gauge == gauge.name and report.status is :overdue | :unreadable
      }
    }
  }
}

spec fn hides_no_outage(closed: ClosedMinute, earlier: Merge) -> Bool {
  every index, gauge in earlier.gauges {
    status = report_on(closed, earlier, index)?.status
    if was_out(gauge.health, earlier.next) { status is not some(:quiet | :faulty) }
  }
}

spec fn judges_each_peak(merge: Merge, closed: ClosedMinute, earlier: Merge) -> Bool {
  every index, gauge in earlier.gauges {
    peak = peak_in(gauge, earlier.next)
    may_fall = report_on(closed, earlier, index)?.status is some(:ok)
    merge.gauges.get(index) is some(judged)
      and was_judged(judged, gauge, peak, may_fall)
      and is_covered(peak, judged)
  }
}

// The alerts that are owed if a minute has taken the gauges to these stages.
spec fn alerts_for(earlier: [Gauge], new_stages: [Stage?], minute: Minute) -> [Alert] {
  index = new_stages.size - 1
  gauge = earlier.get(index) else return []
  others = alerts_for(earlier, new_stages[..index], minute)
  alert = alert_for(gauge, new_stages[index], peak_in(gauge, minute)) else return others
  others + [alert]
}

// Whether each gauge has only moved on from the minute, and keeps all that it had for later ones.
spec fn keeps_the_rest(merge: Merge, closed: ClosedMinute, earlier: Merge) -> Bool {
  merge.gauges.size == earlier.gauges.size and every index, gauge in earlier.gauges {
    later = merge.gauges[index]
    identical(later, gauge.with_minutes_of(later))
      and later.baseline
        == baseline_after(gauge.baseline, report_on(closed, earlier, index)?.latest)
      and is_same_after(later.health, gauge.health, earlier.next)
      and every minute: Minute {
        minute < merge.next or later.open.get(minute) == gauge.open.get(minute)
      }
  }
}
