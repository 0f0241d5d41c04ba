// Decides when a minute closes, and where each reading goes. It knows nothing of files or clocks.
import bytes { Bytes }
import ./gauge {
  Gauge, Presence, baseline_after, count_in, has_promised_past, has_rate_from, has_said_the_same,
  is_faithful, is_left_out, is_waited_for, alert_for, has_same_stage, if_judged, peak_after,
  peak_in, was_judged,
}
import ./health { Sign, follows_from, is_same_after, was_out }
import ./minutes { Minute, end_of, minute_of, start_of }
import ./records { Reading, Record }
import ./stages { Stage, Thresholds, stage_reached }
import ./timeline { Alert, ClosedMinute, Correction, Report, Retirement }

pub type Lateness = Duration where it >= 0s, "can't be negative"

// `unknown` is for a position that an older merger saved, until another minute closes.
pub type LastMinute = none_yet | closed(ClosedMinute) | unknown

// What has to be published about a record right away.
pub type News = nothing | correction(Correction, Alert?) | retired(Retirement)

// `next` is the first minute that's still open.
pub type Merge {
  pub readonly next: Minute,
  pub readonly gauges: List<Gauge> = [],
  pub readonly last_minute: LastMinute = :unknown,
}
  // No reading is stranded in a minute that has closed.
  claim every gauge in @gauges {
    every minute, _ in gauge.open { minute >= @next }
  }
  // Nor is an outage.
  claim every gauge in @gauges {
    every first, _ in gauge.health.outages { first >= @next }
  }
  // The gauges are in order of name, so none is there twice.
  // allow(slow-guard): it's tested once for each takeover, and a room has tens of gauges.
  claim every later in 0..@gauges.size {
    every earlier in 0..later { @gauges[earlier].name < @gauges[later].name }
  }

pub Merge is Bytes

// Whether the gauge's stage is at least as bad as any that the reading reaches.
spec fn is_covered(judged: Reading?, gauge: Gauge) -> Bool {
  (some(reading), some(thresholds)) = (judged, gauge.thresholds) else return true
  gauge.stage is some(stage) and stage <= stage_reached(thresholds, reading.level.units)
}

pub fn Merge.new(first: Minute) -> Merge { Merge { next: first, last_minute: :none_yet } }

// Adds a gauge, unless it's known already. That can change the other gauges' indexes.
pub fn Merge.enroll(edit self, name: Str) {
  claim @next == old @next
  claim every known in old @gauges { @gauges.any(gauge => identical(gauge, known)) }
  claim @gauges.count(gauge => gauge.name == name) == 1

  // No other gauge is added, and this one starts with no promise and no readings.
  claim every gauge in @gauges {
    identical(gauge, Gauge.new(name)) or (old @gauges).any(known => identical(gauge, known))
  }

  if @gauges.any(gauge => gauge.name == name) { return }

  // Since the gauges are in order, the ones with earlier names all come first.
  spec place = @gauges.find_where(gauge => gauge.name > name) else @gauges.size
  prove @gauges.count(gauge => gauge.name < name) == place
  @gauges.insert(@gauges.count(gauge => gauge.name < name), Gauge.new(name))
}

pub fn Merge.observe(edit self, index: Size, presence: Presence) {
  claim @next == old @next and @gauges.size == old @gauges.size
  claim @gauges[index].presence == presence
  claim every each in 0..@gauges.size {
    @gauges[each].open == (old @gauges)[each].open
      and @gauges[each].baseline == (old @gauges)[each].baseline
      and identical(@gauges[each].health, (old @gauges)[each].health)
      and has_said_the_same(@gauges[each], (old @gauges)[each])
      and has_same_stage(@gauges[each], (old @gauges)[each])
      and (each == index or @gauges[each].presence == (old @gauges)[each].presence)
  }

  @gauges[index].presence = presence
}

pub fn Merge.set_thresholds(edit self, index: Size, thresholds: Thresholds?) {
  claim @next == old @next and @gauges.size == old @gauges.size

  // Nothing else changes, not even the stage.
  claim every each, earlier in old @gauges {
    identical(
      @gauges[each],
      earlier.with_thresholds(if each == index { thresholds } else { earlier.thresholds }),
    )
  }

  @gauges[index].thresholds = thresholds
}

// Ends any retirement, for a line that isn't a record. `accept` does that for the others.
pub fn Merge.bring_back(edit self, index: Size) {
  claim @next == old @next and @gauges.size == old @gauges.size

  // Nothing else changes, so a gauge that comes back has its thresholds, stage and readings.
  claim every each, earlier in old @gauges {
    identical(
      @gauges[each],
      earlier.with_retired(if each == index { false } else { earlier.is_retired }),
    )
  }

  @gauges[index].is_retired = false
}

// Takes in something that bears only on a gauge's health.
pub fn Merge.note(edit self, index: Size, sign: Sign) {
  claim @next == old @next and @gauges.size == old @gauges.size
  claim every other in 0..@gauges.size {
    other == index or identical(@gauges[other], (old @gauges)[other])
  }

  claim follows_from(@gauges[index].health, (old @gauges)[index].health, sign, @next)

  // It gives no level, and doesn't change when a minute closes.
  claim @gauges[index].open == (old @gauges)[index].open
    and @gauges[index].baseline == (old @gauges)[index].baseline
    and @gauges[index].presence == (old @gauges)[index].presence
    and has_said_the_same(@gauges[index], (old @gauges)[index])
    and has_same_stage(@gauges[index], (old @gauges)[index])

  @gauges[index].health.note(sign, @next)
}

// Takes in one record of a gauge's file, which was last changed at the time `written`.
pub fn Merge.accept(edit self, index: Size, record: Record, written: Moment) -> News {
  claim @next == old @next and @gauges.size == old @gauges.size
  claim every other in 0..@gauges.size {
    other == index or identical(@gauges[other], (old @gauges)[other])
  }

  claim @gauges[index].name == (old @gauges)[index].name
  claim @gauges[index].presence == (old @gauges)[index].presence
  claim follows_from(@gauges[index].health, (old @gauges)[index].health, :record(record), @next)

  // A gauge is retired until its next record, and that's news unless it was retired already.
  claim @gauges[index].is_retired == (record is :retired(_))
  claim (result is :retired(_)) == (record is :retired(_) and not (old @gauges)[index].is_retired)
  claim if result is :retired(retirement) { retirement.gauge == @gauges[index].name }

  // The promise that's in force is the gauge's latest, until a reading breaks it.
  claim @gauges[index].promised == match (record, (old @gauges)[index].promised) {
    (:promise(at), _) => some(at)
    (:reading(reading), some(promised)) if promised <= reading.at => some(promised)
    (:restart(_) | :retired(_), promised) => promised
    else => none
  }

  // Whatever it had promised, a gauge that's still reporting on a minute hasn't passed it.
  claim if record is :reading(reading) {
    not has_promised_past(@gauges[index], minute_of(reading.at))
  }

  // Only a reading is a sign of life, and not if it was written before its minute began.
  claim @gauges[index].last_heard == match record {
    :reading(reading) if minute_of(reading.at) <= minute_of(written) => some(reading.at)
    else => (old @gauges)[index].last_heard
  }

  // A reading becomes a correction or counts in its own minute, and never both.
  claim (result is :correction(_, _))
    == (record is :reading(reading) and minute_of(reading.at) < @next)
  claim if result is :correction(late, _) {
    record is :reading(reading)
      and late.gauge == @gauges[index].name
      and minute_of(late.minute) == minute_of(reading.at)
      and late.reading.at == reading.at
      and late.reading.level_cm == reading.level
      and has_rate_from(late.reading, (old @gauges)[index].baseline)
  }

  claim @gauges[index].baseline == match result {
    :correction(late, _) => baseline_after((old @gauges)[index].baseline, late.reading)
    else => (old @gauges)[index].baseline
  }

  // No rate will be measured from a level that a correction has replaced.
  claim if result is :correction(late, _) {
    @gauges[index].baseline is some(baseline)
      and (baseline.at > late.reading.at or baseline.level == late.reading.level_cm)
  }

  claim every minute: Minute {
    if result is :nothing and record is :reading(reading) and minute_of(reading.at) == minute {
      count_in(@gauges[index], minute) == count_in((old @gauges)[index], minute) + 1
    } else {
      @gauges[index].open.get(minute) == (old @gauges)[index].open.get(minute)
    }
  }

  // It's the one that its minute will show, unless that already has a newer one.
  claim if result is :nothing and record is :reading(reading) {
    @gauges[index].open[minute_of(reading.at)].latest
      == match (old @gauges)[index].open.get(minute_of(reading.at)) {
        some(held) if held.latest.at > reading.at => held.latest
        else => reading
      }
  }

  claim if result is :nothing and record is :reading(reading) {
    peak_in(@gauges[index], minute_of(reading.at))
      == peak_after(peak_in((old @gauges)[index], minute_of(reading.at)), reading)
  }

  // Only a correction is judged here, and it has an alert exactly if it changes the stage.
  spec judged = match record {
    :reading(reading) if minute_of(reading.at) < old @next =>
      if_judged(reading, (old @gauges)[index], old @next)
    else => none
  }

  claim was_judged(@gauges[index], (old @gauges)[index], judged, false)
  claim if result is :correction(_, alert) {
    alert == alert_for((old @gauges)[index], @gauges[index].stage, judged)
  }

  // A late reading never lowers a stage, or is judged and left worse than the stage.
  claim if (old @gauges)[index].stage is some(from) {
    @gauges[index].stage is some(to) and to <= from
  }

  claim is_covered(judged, @gauges[index])

  edit gauge = @gauges[index]
  gauge.health.note(:record(record), @next)
  was_retired = replace(edit gauge.is_retired, record is :retired(_))
  match record {
    :promise(at) => gauge.promise(at)
    :restart(_) => {}  // It bears only on the gauge's health.
    :retired(_) => if not was_retired { return :retired(Retirement { gauge: gauge.name }) }
    :reading(reading) => {
      gauge.hear(reading.at, written)
      if minute_of(reading.at) < @next {
        (late, alert) = gauge.correct(reading, @next)
        return :correction(late, alert)
      }

      gauge.hold(reading)
    }
  }

  :nothing
}

// A minute has to be over by the clock too, or it would close early whenever no gauge is alive.
fn Merge.can_close(self, round_began: Moment, lateness: Lateness) -> Bool {
  if minute_of(round_began) <= @next { return false }
  minute_of(round_began - lateness) > @next or not @gauges.any(gauge => gauge.holds_up(@next))
}

// The alerts that are owed if a minute has taken the gauges to these stages.
spec fn alerts_for(earlier: [Gauge], new_stages: [Stage?], minute: Minute) -> [Alert] {
  index = new_stages.size - 1
  gauge = earlier.get(index) else return []
  others = alerts_for(earlier, new_stages[..index], minute)
  alert = alert_for(gauge, new_stages[index], peak_in(gauge, minute)) else return others
  others + [alert]
}

// How many of these gauges a minute lists.
spec fn count_listed(gauges: [Gauge], minute: Minute) -> Int {
  gauges.count(gauge => not is_left_out(gauge, minute))
}

// The report that's in a gauge's place, or none if the gauge has no place.
spec fn report_on(reports: [Report], gauges: [Gauge], index: Int, minute: Minute) -> Report? {
  if is_left_out(try gauges.get(index), minute) { return none }
  reports.get(count_listed(gauges[..index], minute))
}

// Closes the next minute, or returns none if it has to stay open. `round_began` has to be from
// before the files were read, or a reading that beat the limit could be missed. `read_by` has to be
// from after, or a reading that came meanwhile would seem to be dated in the future.
pub fn Merge.close_next(
  edit self,
  round_began: Moment,
  lateness: Lateness,
  read_by: Moment,
) -> (ClosedMinute, List<Alert>)? {
  spec is_over = round_began.micros() >= end_of(old @next)
  spec is_past_limit = round_began.micros() >= end_of(old @next) + lateness.micros()
  spec all_have_passed = every gauge in old @gauges { not is_waited_for(gauge, old @next) }

  claim (result is not none) == (is_past_limit or (is_over and all_have_passed))

  // Minutes come in order, with no gap and no repeat.
  claim if result is some((closed, _)) {
    minute_of(closed.minute) == old @next and @next == old @next + 1
  } else {
    identical(self, old self)
  }

  // Every gauge is reported unless it's left out, and keeps its readings for later minutes.
  claim if result is some((closed, _)) {
    closed.gauges.size == count_listed(old @gauges, old @next)
      and @gauges.size == old @gauges.size
      and every index, earlier in old @gauges {
        (is_left_out(earlier, old @next)
            or (report_on(closed.gauges, old @gauges, index, old @next) is some(report)
              and is_faithful(report, earlier, old @next, read_by)))
          and every later: Minute {
            later < @next or @gauges[index].open.get(later) == (old @gauges)[index].open.get(later)
          }
      }
  }

  // No gauge vanishes unless it's retired, and no reading vanishes with it.
  claim if result is some((closed, _)) {
    every gauge in old @gauges {
      if not gauge.is_retired or gauge.open.has(old @next) {
        any report in closed.gauges {
          report.gauge == gauge.name and report.readings == count_in(gauge, old @next)
        }
      }
    }
  }

  // No gauge delays a minute and its alerts unseen.
  claim if result is some((closed, _)) {
    every gauge in old @gauges {
      if is_waited_for(gauge, old @next) {
        any report in closed.gauges {
          report.gauge == gauge.name and report.status is :overdue | :unreadable
        }
      }
    }
  }

  claim every index in 0..@gauges.size {
    has_said_the_same(@gauges[index], (old @gauges)[index])
      and @gauges[index].presence == (old @gauges)[index].presence
      and is_same_after(@gauges[index].health, (old @gauges)[index].health, old @next)
  }

  claim if result is some((closed, _)) {
    every index, earlier in old @gauges {
      shown = report_on(closed.gauges, old @gauges, index, old @next)?.latest
      @gauges[index].baseline == baseline_after(earlier.baseline, shown)
    }
  }

  // Nobody is told that a gauge is overdue while it still has time.
  claim if result is some((closed, _)) and closed.gauges.any(report => report.status is :overdue) {
    is_past_limit
  }

  // Nor that it was quiet, or only faulty, while it was out.
  claim if result is some((closed, _)) {
    every index, earlier in old @gauges {
      status = report_on(closed.gauges, old @gauges, index, old @next)?.status
      if was_out(earlier.health, old @next) { status is not some(:quiet | :faulty) }
    }
  }

  // Each gauge is judged by its peak. Each change of stage has one alert, in the gauges' order.
  claim if result is some((closed, alerts)) {
    alerts == alerts_for(old @gauges, @gauges.map(gauge => gauge.stage), old @next)
      and every index, earlier in old @gauges {
        was_judged(
          @gauges[index],
          earlier,
          peak_in(earlier, old @next),
          report_on(closed.gauges, old @gauges, index, old @next)?.status is some(:ok),
        ) and is_covered(peak_in(earlier, old @next), @gauges[index])
      }
  }

  // Nobody is told that a river has fallen unless its gauge reported, and finished the minute.
  claim every index, earlier in old @gauges {
    if earlier.stage is some(from) {
      @gauges[index].stage is some(to)
        and (to <= from
          or (count_in(earlier, old @next) > 0 and has_promised_past(earlier, old @next)))
    }
  }

  claim if result is some((closed, _)) { @last_minute == :closed(closed) }

  if not @can_close(round_began, lateness) { return none }

  minute = @next
  var reports = List<Report>(), alerts = List<Alert>()
  spec var new_stages = List<Stage?>()
  for index, edit gauge in @gauges {
    invariant alerts == alerts_for(old @gauges, new_stages, minute)
    invariant new_stages == @gauges[..index].map(each => each.stage)

    is_listed = gauge.is_listed(minute)
    (report, change) = gauge.close(minute, read_by)
    spec new_stages = new_stages + [gauge.stage]
    if is_listed { reports.push(report) }
    if change is some(alert) { alerts.push(alert) }
  }

  @next += 1
  closed = ClosedMinute { minute: start_of(minute), gauges: reports }
  @last_minute = :closed(closed)
  (closed, alerts)
}
