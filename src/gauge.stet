// What a merger knows about one gauge, and what it says about it when a minute closes.
import bytes { Bytes }
import ./health { Health, is_same_after, was_faulty, was_out }
import ./minutes { Minute, end_of, minute_of, start_of }
import ./recent { Recent }
import ./records { Centimeters, Reading }
import ./stages { Stage, Thresholds, stage_after }
import ./timeline { Alert, Correction, Measurement, Report, Rise, Status }

// How long before the first open minute a correction can be dated, and still be judged.
const max_judged_age = 1h

// What the last look at the gauge's file and its lock found.
pub type Presence = alive | dead | unreadable

// The readings of one minute that's still open. `other_peak` is none if the latest is the peak,
// which keeps a backlog's position small, and is all that an older merger's tally can say.
pub data Tally { count: Int, latest: Reading, other_peak: Reading? = none }

// The highest reading, and the earliest of equals.
pub fn Tally.peak(self) -> Reading { @other_peak else @latest }

fn Tally.add(edit self, reading: Reading) {
  var peak = @peak()
  if reading.level > peak.level or (reading.level == peak.level and reading.at < peak.at) {
    peak = reading
  }

  @count += 1
  if reading.at >= @latest.at { @latest = reading }
  @other_peak = if peak == @latest { none } else { peak }
}

pub type Gauge {
  pub readonly name: Text,
  pub presence: Presence = :dead,
  pub readonly promised: Moment? = none,
  pub readonly open: Map<Minute, Tally> = Map(),
  // The time of the reading that was written last, leaving out any that was dated in the future.
  pub readonly last_heard: Moment? = none,
  // The newest reading that has been published, which the next rate is measured from.
  pub readonly baseline: Reading? = none,
  pub health: Health = Health.new(),
  // The last that could be read.
  pub thresholds: Thresholds? = none,
  pub readonly stage: Stage? = none,
  pub readonly recent: Recent = Recent.new(),
  // Whether the last line that was read is a retirement. All else is kept, in case it comes back.
  pub is_retired: Bool = false,
}
  claim every minute, tally in @open { minute_of(tally.latest.at) == minute and tally.count > 0 }

pub Gauge is Bytes

pub spec fn has_promised_past(gauge: Gauge, minute: Int) -> Bool {
  gauge.promised is some(promised) and promised.micros() >= end_of(minute)
}

pub spec fn is_waited_for(gauge: Gauge, minute: Int) -> Bool {
  not has_promised_past(gauge, minute) and match gauge.presence {
    :alive => true
    :unreadable => not gauge.is_retired
    :dead => false
  }
}

pub spec fn count_in(gauge: Gauge, minute: Minute) -> Int {
  if gauge.open.get(minute) is some(tally) { tally.count } else { 0 }
}

pub spec fn is_left_out(gauge: Gauge, minute: Minute) -> Bool {
  gauge.is_retired and count_in(gauge, minute) == 0 and not is_waited_for(gauge, minute)
}

// Whether a measurement has the right rate: the change in level for each hour since the baseline,
// to the nearest 0.1 cm. It has none unless it's newer than the baseline.
pub spec fn has_rate_from(shown: Measurement, baseline: Reading?) -> Bool {
  earlier = baseline else return shown.rise is none
  elapsed = shown.at.micros() - earlier.at.micros()
  if elapsed <= 0 { return shown.rise is none }

  rise = shown.rise else return false
  change = shown.level_cm.units - earlier.level.units
  excess = rise.cm_per_hour.units * elapsed - change * 3_600_000_000
  rise.since == earlier.at and -elapsed <= 2 * excess <= elapsed
}

// The baseline is the newest reading that has been published, and the later of two that tie.
pub spec fn baseline_after(baseline: Reading?, published: Measurement?) -> Reading? {
  shown = published else return baseline
  if baseline is some(earlier) and earlier.at > shown.at { return baseline }
  Reading { at: shown.at, level: shown.level_cm }
}

// Whether a report tells the truth about a gauge, as it was before the minute closed.
pub spec fn is_faithful(report: Report, gauge: Gauge, minute: Minute, read_by: Moment) -> Bool {
  shows_its_own_level = match gauge.open.get(minute) {
    some(tally) => report.latest is some(shown)
      and shown.level_cm == tally.latest.level
      and shown.at == tally.latest.at
      and has_rate_from(shown, gauge.baseline)
    none => report.latest is none
  }

  has_outlived_it =
    gauge.last_heard is some(heard) and end_of(minute) <= heard.micros() <= read_by.micros()
  is_accounted_for =
    has_promised_past(gauge, minute) and (report.latest is not none or has_outlived_it)
  seems_quiet = has_promised_past(gauge, minute)
    and report.latest is none
    and (gauge.presence is :alive or has_outlived_it)
  is_outage = was_out(gauge.health, minute)
  is_fair = match report.status {
    :ok => has_promised_past(gauge, minute) and report.latest is not none
    :quiet => seems_quiet and not is_outage and not was_faulty(gauge.health, minute)
    :faulty => seems_quiet and not is_outage and was_faulty(gauge.health, minute)
    :overdue => gauge.presence is :alive and not has_promised_past(gauge, minute)
    :dead => (gauge.presence is :dead and not is_accounted_for) or (seems_quiet and is_outage)
    :unreadable => gauge.presence is :unreadable and not is_accounted_for
  }

  report.gauge == gauge.name
    and report.readings == count_in(gauge, minute)
    and shows_its_own_level
    and is_fair
}

pub spec fn peak_in(gauge: Gauge, minute: Minute) -> Reading? { gauge.open.get(minute)?.peak() }

// A peak gives way to a higher reading, or to an earlier one that's as high.
pub spec fn peak_after(peak: Reading?, reading: Reading) -> Reading {
  match peak {
    some(held) if held.level > reading.level => held
    some(held) if held.level == reading.level and held.at <= reading.at => held
    else => reading
  }
}

// Claims use these to say which parts of a gauge a call may change.
pub spec fn Gauge.with_presence(self, presence: Presence) -> Gauge { Gauge { ..self, presence } }
pub spec fn Gauge.with_health(self, health: Health) -> Gauge { Gauge { ..self, health } }
pub spec fn Gauge.with_retired(self, is_retired: Bool) -> Gauge { Gauge { ..self, is_retired } }

pub spec fn Gauge.with_thresholds(self, thresholds: Thresholds?) -> Gauge {
  Gauge { ..self, thresholds }
}

// It has `later`'s values for all that comes from a gauge's records.
pub spec fn Gauge.with_records_of(self, later: Gauge) -> Gauge {
  Gauge { ..later, name: @name, presence: @presence, thresholds: @thresholds }
}

// It has `later`'s values for all that moves on as a minute closes.
pub spec fn Gauge.with_minutes_of(self, later: Gauge) -> Gauge {
  Gauge { open, baseline, recent, stage, health, .. } = later
  Gauge { ..self, open, baseline, recent, stage, health }
}

spec fn has_same_stage(gauge: Gauge, earlier: Gauge) -> Bool {
  gauge.stage == earlier.stage and gauge.thresholds == earlier.thresholds
}

// Whether `gauge` has the stage that `judged` gives `earlier`. With none, it has the same one.
pub spec fn was_judged(gauge: Gauge, earlier: Gauge, judged: Reading?, may_fall: Bool) -> Bool {
  (some(reading), some(thresholds)) =
    (judged, earlier.thresholds) else return has_same_stage(gauge, earlier)

  gauge.thresholds == thresholds
    and gauge.stage is some(stage)
    and stage == stage_after(thresholds, reading.level, earlier.stage, may_fall)
}

// The alert that's owed if `judged` has taken the gauge to `stage`.
pub spec fn alert_for(earlier: Gauge, stage: Stage?, judged: Reading?) -> Alert? {
  if stage == earlier.stage { return none }

  Reading { at, level } = try judged
  minute = start_of(minute_of(at))
  Alert { minute, gauge: earlier.name, from: earlier.stage, to: try stage, at, level_cm: level }
}

// A correction is judged unless a later reading has been published, or it's over an hour too late.
pub spec fn if_judged(late: Reading, gauge: Gauge, first_open: Minute) -> Reading? {
  if gauge.baseline is some(newest) and newest.at > late.at { return none }
  if late.at.micros() >= end_of(first_open - 61) { late } else { none }
}

pub fn Gauge.new(name: Str) -> Gauge {
  claim result.name == name and result.open.is_empty()
  claim result.promised is none and result.last_heard is none and result.baseline is none
  claim identical(result.health, Health.new())
  claim result.stage is none and result.thresholds is none and not result.is_retired

  Gauge { name }
}

// A promise replaces the last one even if it's earlier, so that a gauge can take back one that it
// made while its clock was wrong.
pub fn Gauge.promise(edit self, at: Moment) { @promised = at }

// Notes a reading that's dated `at`, and was in the gauge's file by the time `written`.
pub fn Gauge.hear(edit self, at: Moment, written: Moment) {
  // A promise that has been broken isn't relied on again.
  if @promised is some(promised) and at < promised { @promised = none }

  // A date in the future is no sign of life, even once the clock has caught up with it. This
  // compares minutes because a file's time lags the clock a little.
  if minute_of(at) <= minute_of(written) { @last_heard = at }
}

// Keeps a reading until its minute closes. Of two with the same time, the later line wins.
pub fn Gauge.hold(edit self, reading: Reading) {
  spec minute = minute_of(reading.at)
  claim count_in(self, minute) == count_in(old self, minute) + 1
  claim peak_in(self, minute) == peak_after(peak_in(old self, minute), reading)
  claim @open[minute].latest == match (old @open).get(minute) {
    some(held) if held.latest.at > reading.at => held.latest
    else => reading
  }

  claim every other: Minute {
    other == minute or @open.get(other) == (old @open).get(other)
  }

  edit tally = @open.get_or_insert(minute_of(reading.at), Tally { count: 0, latest: reading })
  tally.add(reading)
}

pub fn Gauge.has_passed(self, minute: Minute) -> Bool {
  @promised is some(promised) and minute_of(promised) > minute
}

// A gauge whose file can't be read may well be alive, so it's waited for too, unless it's retired.
pub fn Gauge.holds_up(self, minute: Minute) -> Bool {
  may_be_alive = @presence is :alive or (@presence is :unreadable and not @is_retired)
  may_be_alive and not @has_passed(minute)
}

// A retired gauge is still listed in a minute that it has a reading in, or that would be lost, and
// in one that it has held to the limit.
pub fn Gauge.is_listed(self, minute: Minute) -> Bool {
  not @is_retired or @open.has(minute) or @holds_up(minute)
}

// Gives up the minute's readings, and says what to publish for it. `read_by` is a time from after
// the gauge's file was last read.
pub fn Gauge.close(edit self, minute: Minute, read_by: Moment) -> (Report, Alert?) {
  proved require every first, _ in @health.outages { first >= minute }
  claim is_faithful(result.0, old self, minute, read_by)
  claim is_same_after(@health, old @health, minute)
  claim was_judged(self, old self, peak_in(old self, minute), result.0.status is :ok)
  claim result.1 == alert_for(old self, @stage, peak_in(old self, minute))
  claim not @open.has(minute)
  claim every other: Minute {
    other == minute or @open.get(other) == (old @open).get(other)
  }

  status = @status(minute, read_by)
  @health.close(minute)
  tally = @open.swap_remove(minute)
    else return (Report { gauge: @name, status, readings: 0, latest: none }, none)

  latest = @note_published(tally.latest)
  alert = @judge(tally.peak(), may_fall: status is :ok)
  (Report { gauge: @name, status, readings: tally.count, latest }, alert)
}

// Says what to publish for a reading whose minute has closed.
pub fn Gauge.correct(edit self, reading: Reading, first_open: Minute) -> (Correction, Alert?) {
  claim was_judged(self, old self, if_judged(reading, old self, first_open), false)
  claim result.1 == alert_for(old self, @stage, reading)

  is_superseded = @baseline is some(newest) and newest.at > reading.at
  is_judged = not is_superseded and start_of(first_open) - reading.at <= max_judged_age
  alert = if is_judged { @judge(reading, may_fall: false) } else { none }
  measurement = @note_published(reading)
  (
    Correction { minute: start_of(minute_of(reading.at)), gauge: @name, reading: measurement },
    alert,
  )
}

// Returns an alert if the reading changes the stage. Nothing else can change it.
fn Gauge.judge(edit self, reading: Reading, may_fall: Bool) -> Alert? {
  thresholds = try @thresholds
  (from, to) = (@stage, thresholds.judge(reading.level, @stage, may_fall))
  if from == to { return none }

  @stage = to
  minute = start_of(minute_of(reading.at))
  Alert { minute, gauge: @name, from, to, at: reading.at, level_cm: reading.level }
}

fn Gauge.status(self, minute: Minute, read_by: Moment) -> Status {
  if @has_passed(minute) {
    if @open.has(minute) { return :ok }

    // A promise can reach far past its writer's death, so it isn't enough to show a quiet gauge.
    if @presence is :alive or @reported_after(minute, read_by) {
      return @health.judge_silence(minute)
    }
  }

  match @presence {
    :alive => :overdue
    :dead => :dead
    :unreadable => :unreadable
  }
}

// A reading that's dated in the future says nothing about when its writer was alive.
fn Gauge.reported_after(self, minute: Minute, read_by: Moment) -> Bool {
  @last_heard is some(heard) and minute_of(heard) > minute and heard <= read_by
}

// Keeps a reading that's about to be published, for the trend and for the next rate, and returns it
// with its own rate. One that's no newer than the baseline gets no rate. If it has the same time,
// it corrects the baseline.
pub fn Gauge.note_published(edit self, reading: Reading) -> Measurement {
  claim has_rate_from(result, old @baseline)
  claim @baseline == baseline_after(old @baseline, result)

  @recent.add(reading)
  var rise: Rise? = none
  if @baseline is some(earlier) {
    if reading.at < earlier.at {
      return Measurement { at: reading.at, level_cm: reading.level, rise: none }
    }

    if reading.at > earlier.at { rise = rise_between(earlier, reading) }
  }

  @baseline = reading
  Measurement { at: reading.at, level_cm: reading.level, rise }
}

// The rate to the newest published reading, from the newest that's 15 to 60 minutes older.
pub fn Gauge.trend(self) -> Centimeters? {
  claim match @baseline {
    some(newest) if @recent.trend_start(newest.at) is some(start) => result is some(cm_per_hour)
      and has_rate_from(
        Measurement {
          at: newest.at,
          level_cm: newest.level,
          rise: Rise { cm_per_hour, since: start.at },
        },
        start,
      )
    else => result is none
  }

  newest = try @baseline
  rise_between(try @recent.trend_start(newest.at), newest).cm_per_hour
}

fn rise_between(earlier: Reading, later: Reading) -> Rise {
  require earlier.at < later.at

  // A rate never points the wrong way, and any change within two hours shows.
  claim if later.level >= earlier.level { result.cm_per_hour >= 0 }
  claim if later.level <= earlier.level { result.cm_per_hour <= 0 }
  claim if later.level != earlier.level and later.at - earlier.at <= 2h { result.cm_per_hour != 0 }

  change = Centimeters.units(later.level.units - earlier.level.units)
  cm_per_hour = change.mul_div(1h.micros(), (later.at - earlier.at).micros(), :half_up)
    else panic("even 20 km in a microsecond fits")
  Rise { cm_per_hour, since: earlier.at }
}
