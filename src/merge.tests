import ./records { Centimeters, Level, Reading }
import ./timeline { Measurement }

fn at(seconds: Int) -> Moment { Moment.from_seconds(seconds) }

fn two_living_gauges() -> Merge {
  var merge = Merge.new(0)
  for name in ["manggarai", "depok", "manggarai"] { merge.enroll(name) }
  for index in 0..2 { merge.observe(index, :alive) }
  merge
}

fn Merge.receive(edit self, index: Size, record: Record) -> Correction? {
  if @accept(index, record, written: at(600)) is :correction(late, _) { late } else { none }
}

fn Merge.close_at(edit self, seconds: Int) -> Text? {
  (closed, _) = try @close_next(at(seconds), 5m, at(seconds))
  closed.gauges.map(report => "{report.gauge} {report.status.name}").join(", ")
}

test "a minute closes when every living gauge has passed it" {
  var merge = two_living_gauges()
  _ = merge.receive(0, :reading(Reading { at: at(5), level: 100 }))
  _ = merge.receive(0, :promise(at(600)))
  expect merge.close_at(61) is none
  _ = merge.receive(1, :promise(at(600)))
  expect merge.close_at(59) is none
  expect merge.close_at(61) == "depok ok, manggarai quiet"
  expect merge.close_at(61) is none
}

test "a silent gauge is waited for until the limit, unless it's dead" {
  var merge = two_living_gauges()
  merge.observe(1, :dead)
  expect merge.close_at(359) is none
  expect merge.close_at(360) == "depok overdue, manggarai dead"
  merge.observe(0, :unreadable)
  expect merge.close_at(419) is none
  expect merge.close_at(420) == "depok unreadable, manggarai dead"
  merge.observe(0, :dead)
  expect merge.close_at(420) == "depok dead, manggarai dead"
}

test "a reading for a closed minute is a correction" {
  var merge = two_living_gauges()
  _ = merge.close_at(360)
  expect merge.receive(1, :reading(Reading { at: at(60), level: 8 })) is none
  correction = merge.receive(1, :reading(Reading { at: at(59), level: 7 }))
  expect correction is some(late)
    and late.minute == at(0)
    and late.gauge == "manggarai"
    and late.reading.level_cm == 7
}

type Which = Int where 0 <= it <= 1
type Seconds = Int where -60 <= it <= 600

type Step =
  | report(Which, Seconds)
  | promise(Which, Seconds)
  | look(Which, Presence)
  | close(Seconds)

// The clock jumps about too. Each reading's level is its step's number, so that it can be traced.
test "each reading is published once, in its minute or as a correction" (steps: List<Step>) {
  var merge = two_living_gauges(), closed = List<ClosedMinute>()
  var on_time = List<(Which, Seconds, Level)>()
  for number, step in steps {
    match step {
      :report(which, seconds) => {
        level = Level.of(Centimeters.units(number)) else panic("there aren't so many steps")
        correction = merge.receive(which, :reading(Reading { at: at(seconds), level }))
        if seconds < closed.size * 60 {
          expect correction?.reading.level_cm == level
        } else {
          expect correction is none
          on_time.push((which, seconds, level))
        }
      }
      :promise(which, seconds) => expect merge.receive(which, :promise(at(seconds))) is none
      :look(which, presence) => merge.observe(which, presence)
      :close(seconds) => if merge.close_next(at(seconds), 2m, at(seconds)) is some((minute, _)) {
        closed.push(minute)
      }
    }
  }

  while merge.close_next(at(780), 2m, at(780)) is some((minute, _)) { closed.push(minute) }
  expect closed.size >= 11
  for number, minute in closed {
    expect minute.minute == at(number * 60)
    for which in 0..2 {
      own = on_time.filter(sent => sent.0 == which and sent.1 / 60 == number)
      expect minute.gauges[which].readings == own.size
      expect minute.gauges[which].latest?.level_cm == own.sorted().last()?.2
    }
  }
}

// There are so few times that many readings tie. Each gap divides an hour, so no rate is rounded.
type HalfMinutes = Int where -1 <= it <= 4
type RateStep = report(HalfMinutes, Level) | close

test "each rate agrees with the levels that the timeline last gave" (steps: List<RateStep>) {
  var merge = two_living_gauges(), shown = List<Measurement>()
  for step in steps {
    published = match step {
      :report(half_minutes, level) =>
        merge.receive(0, :reading(Reading { at: at(30 * half_minutes), level }))?.reading
      :close => merge.close_next(at(600), 0s, at(600))?.0.gauges[0].latest
    }

    current = published else continue
    if current.rise is some(rise) {
      earlier = shown.last_where(other => other.at == rise.since) else panic("it wasn't published")
      half_minutes = (current.at - earlier.at) / 30s
      expect rise.cm_per_hour * half_minutes == (current.level_cm - earlier.level_cm) * 120
    }

    shown.push(current)
  }
}

// A slow model of one gauge's stage, which works from all that it has sent and had published.
type River {
  thresholds: List<Level> = [],
  on_time: List<Reading> = [],
  published: List<Reading> = [],
  alerts: List<Alert> = [],
}

fn River.reached_by(self, level: Centimeters) -> Int {
  4 - @thresholds.count(threshold => level >= threshold)
}

fn River.judge(edit self, reading: Reading, is_ok: Bool) {
  if @thresholds.is_empty() { return }

  from = @alerts.last()?.to
  (current, reached) = (from else 5, @reached_by(reading.level))
  to = if reached < current {
    reached
  } else if is_ok and @reached_by(reading.level + 10) > current {
    @reached_by(reading.level + 10)
  } else {
    return
  }

  minute = reading.at.round_down(1m)
  @alerts.push(Alert { minute, gauge: "depok", from, to, at: reading.at, level_cm: reading.level })
}

fn River.read(edit self, reading: Reading, first_open: Moment) {
  if reading.at >= first_open { return @on_time.push(reading) }

  if @published.all(other => other.at <= reading.at) and reading.at + 1h >= first_open {
    @judge(reading, is_ok: false)
  }

  @published.push(reading)
}

fn River.close(edit self, closed: ClosedMinute) {
  own = @on_time.filter(reading => reading.at.round_down(1m) == closed.minute)
  @published.push(own.sorted_by(reading => reading.at).last() else return)
  peak = own.sorted_by(reading => (-reading.level, reading.at))[0]
  @judge(peak, closed.gauges[0].status is :ok)
}

fn River.trend(self) -> Centimeters? {
  in_order = @published.sorted_by(reading => reading.at)
  newest = try in_order.last()
  earlier = try in_order.last_where(reading => 15m <= newest.at - reading.at <= 60m)
  (newest.level - earlier.level).mul_div(3600, (newest.at - earlier.at).seconds(), :half_up)
}

// Levels are 5 cm apart and times 30 s, so that many tie, or fall just on a limit.
type Notch = Int where 0 <= it <= 12
type Near = Int where -3 <= it <= 3
type QuarterHours = Int where 0 <= it <= 5

type RiverStep =
  | report(Near, Notch)
  | report_late(QuarterHours, Near, Notch)
  | set_thresholds(Notch)
  | close(is_promised: Bool)
  | close_for(QuarterHours)

fn level_at(notch: Int) -> Level { Centimeters.units(50 * notch) }

// Gives the steps to a merge and to the model, and has `check` compare them after each.
fn run_river(steps: [RiverStep], check: fn(Gauge, [Alert], River)) {
  var merge = two_living_gauges(), alerts = List<Alert>(), river = River {}
  for step in steps {
    first_open = start_of(merge.next)
    match step {
      :report(near, notch) | :report_late(_, near, notch) => {
        age = if step is :report_late(quarters, _, _) { 15m * quarters } else { 0s }
        reading = Reading { at: first_open - age + 30s * near, level: level_at(notch) }
        if merge.accept(0, :reading(reading), first_open) is :correction(_, some(alert)) {
          alerts.push(alert)
        }

        river.read(reading, first_open)
      }
      :set_thresholds(notch) => {
        river.thresholds = [-4, -1, 0].map(offset => level_at(notch + offset))
        merge.set_thresholds(
          0,
          Thresholds.parse(river.thresholds.map(level => "{level}").join(" ")),
        )
      }
      :close(_) | :close_for(_) => {
        if step == :close(true) { _ = merge.receive(0, :promise(first_open + 1m)) }
        count = if step is :close_for(quarters) { 15 * quarters } else { 1 }
        for _ in 0..count {
          now = first_open + 2h
          (closed, raised) = merge.close_next(now, 0s, now) else panic("the limit is up")
          alerts.extend(raised)
          river.close(closed)
        }
      }
    }

    check(merge.gauges[0], alerts, river)
  }
}

test "the alerts agree with a model of the stages" (steps: List<RiverStep>) {
  run_river(steps, (gauge, alerts, river) => {
    expect alerts == river.alerts and gauge.stage == alerts.last()?.to
  })
}

test "the trend agrees with a model that forgets no reading" (steps: List<RiverStep>) {
  run_river(steps, (gauge, _, river) => { expect gauge.trend() == river.trend() })
}

test "a retired gauge is waited for only while it's locked, and is then listed" {
  var merge = two_living_gauges()
  _ = merge.receive(0, :promise(at(600)))
  _ = merge.receive(1, :retired(at(0)))
  expect merge.close_at(359) is none
  expect merge.close_at(360) == "depok quiet, manggarai overdue"
  merge.observe(1, :unreadable)
  expect merge.close_at(360) == "depok quiet"
  merge.observe(1, :alive)
  _ = merge.receive(1, :promise(at(180)))
  _ = merge.receive(1, :retired(at(0)))
  expect merge.close_at(360) == "depok quiet"
}
