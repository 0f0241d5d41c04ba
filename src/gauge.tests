import ./records { Level }

fn at(seconds: Int) -> Moment { Moment.from_seconds(seconds) }

fn Gauge.read(edit self, seconds: Int, level: Level) {
  @hear(at(seconds), at(seconds))
  @hold(Reading { at: at(seconds), level })
}

fn living() -> Gauge { Gauge { name: "depok", presence: :alive } }

test "a minute shows its latest reading, in whatever order they came" {
  var gauge = living()
  gauge.read(50, 3)
  gauge.read(50, 4)
  gauge.read(10, 9)
  gauge.read(60, 7)
  gauge.promise(at(60))
  latest = Measurement { at: at(50), level_cm: 4, rise: none }
  expect gauge.close(0, at(60)).0 == Report { gauge: "depok", status: :ok, readings: 3, latest }
}

// There are so few times and levels that many readings tie.
type Few = Int where 0 <= it <= 3

test "a minute's peak is its highest reading, and the earliest of equals" (
  readings: List<(Few, Few)>,
) {
  var gauge = living()
  for (seconds, level) in readings { gauge.read(seconds, Centimeters.units(level)) }
  (seconds, level) = readings.min_by(((time, height)) => (-height, time)) else return
  expect gauge.open[0].peak() == Reading { at: at(seconds), level: Centimeters.units(level) }
}

test "a rate spans a silence, which has no level" {
  var gauge = living()
  gauge.read(0, 600)
  gauge.read(120, 601.5)
  gauge.read(210, 600.5)
  gauge.promise(at(240))
  _ = gauge.close(0, at(240))
  expect gauge.close(1, at(240)).0 is Report { status: :quiet, readings: 0, latest: none, .. }
  expect gauge.close(2, at(240)).0.latest?.rise == Rise { cm_per_hour: 45, since: at(0) }
  expect gauge.close(3, at(240)).0.latest?.rise == Rise { cm_per_hour: -40, since: at(120) }
}

test "an old reading gets no rate, and doesn't bend the next one" {
  var gauge = living()
  _ = gauge.note_published(Reading { at: at(60), level: 10 })
  expect gauge.note_published(Reading { at: at(each(0, 59)), level: 500 }).rise is none
  expect gauge.note_published(Reading { at: at(120), level: 11 }).rise?.cm_per_hour == 60
}

test "a second level for the same time gets no rate, and the next is measured from it" {
  var gauge = living()
  _ = gauge.note_published(Reading { at: at(60), level: 500 })
  expect gauge.note_published(Reading { at: at(60), level: 10 }).rise is none
  expect gauge.note_published(Reading { at: at(120), level: 11 }).rise?.cm_per_hour == 60
}

test "a rate is rounded to the nearest 0.1 cm an hour, alike for a rise and a fall" {
  start = Reading { at: at(0), level: 0 }
  level: Level = each(0.1, -0.1)
  expect rise_between(start, Reading { at: at(7200), level }).cm_per_hour == level
  expect rise_between(start, Reading { at: at(7201), level }).cm_per_hour == 0
}

test "the steepest rise fits" {
  low = Reading { at: at(0), level: -1_000_000 }
  high = Reading { at: at(0) + 1us, level: 1_000_000 }
  expect rise_between(low, high).cm_per_hour == 7_200_000_000_000_000
}

test "a promise has to reach the minute's end" {
  var gauge = living()
  gauge.promise(at(60) - 1us)
  expect gauge.holds_up(0) and gauge.status(0, at(999)) == :overdue
  gauge.promise(at(60))
  expect not gauge.holds_up(0) and gauge.holds_up(1)
}

test "a gauge that breaks its promise is waited for again" {
  var gauge = living()
  gauge.promise(at(6000))
  gauge.read(6000, 1)
  expect not gauge.holds_up(0)
  gauge.read(30, 1)
  expect gauge.holds_up(0)
}

test "a dead gauge was quiet only before its last reading, whatever it promised" {
  var gauge = Gauge.new("depok")
  gauge.read(70, 1)
  gauge.promise(at(6000))
  expect [0, 1, 2].map(minute => gauge.status(minute, at(600)).name) == ["quiet", "ok", "dead"]

  gauge.read(6000, 1)
  expect gauge.status(2, at(600)) == :dead
}

test "a reading is a sign of life only if its minute had begun when it was written" {
  var gauge = Gauge.new("depok")
  gauge.hear(at(70), written: at(60))
  gauge.hear(at(120), written: at(120) - 1us)
  gauge.promise(at(600))
  expect [0, 1].map(minute => gauge.status(minute, at(600)).name) == ["quiet", "dead"]
}

test "a trend spans 15 to 60 minutes, inclusive" {
  var gauge = living()
  (span, trend) = each<(Duration, Int?)>((15m - 1us, none), (15m, 40), (1h, 10), (1h + 1us, none))
  _ = gauge.note_published(Reading { at: at(0), level: 0 })
  _ = gauge.note_published(Reading { at: at(0) + span, level: 1 })
  expect gauge.trend()?.units == trend
}

test "a steady rise with ripple never has a falling trend, and few readings are kept" {
  var gauge = living()
  for minute in 0..180 {
    ripple = if minute % 2 == 0 { 10 } else { -10 }
    _ = gauge.note_published(Reading {
      at: at(60 * minute),
      level: Centimeters.units(5 * minute + ripple),
    })

    expect gauge.trend()?.units == if minute < 15 { none } else { some(300 + 8 * ripple) }
    expect bytes.encode(gauge.recent).size < 600
  }
}
