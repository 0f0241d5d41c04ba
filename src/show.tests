import ./timeline { Alert, ClosedMinute, Report }

fn remarks(status: Status, latest: Measurement?) -> Text {
  report = Report { gauge: "depok", status, readings: 0, latest }
  closed = ClosedMinute { minute: Moment.epoch(), gauges: [report] }
  describe(:minute(closed), Zone.new_utc()).words().list()[4..].join(" ")
}

test "silence is never shown as zero, and each kind of it has its own word" {
  expect remarks(:ok, Measurement { at: Moment.epoch(), level_cm: 0, rise: none }) == "0.0 cm ok"
  expect remarks(:quiet, none) == "no reading quiet"
  expect remarks(:faulty, none) == "no reading FAULTY"
  expect remarks(:overdue, none) == "no reading OVERDUE"
  expect remarks(:dead, none) == "no reading DEAD"
  expect remarks(:unreadable, none) == "no reading UNREADABLE"
}

test "an alert is shown with its minute, gauge, level and both stages" {
  minute = Moment.epoch()
  first = Alert { minute, gauge: "depok", from: none, to: 4, at: minute + 10s, level_cm: 700 }
  expect describe(:alert(first), Zone.new_utc())
    == "1970-01-01 00:00 UTC  depok              700.0 cm                "
      + "ALERT: no stage to normal\n"
  expect describe(:alert(Alert { ..first, from: 3, to: 1 }), Zone.new_utc())
    .ends_with("ALERT: SIAGA 3 to SIAGA 1\n")
}
