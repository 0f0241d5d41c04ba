import ./timeline { ClosedMinute, Report }

fn remarks(status: Status, latest: Measurement?) -> Text {
  report = Report { gauge: "depok", status, readings: 0, latest }
  closed = ClosedMinute { minute: Moment.epoch(), gauges: [report] }
  describe(:minute(closed), Zone.new_utc()).words().list()[4..].join(" ")
}

test "silence is never shown as zero, and each kind of it has its own word" {
  expect remarks(:ok, Measurement { at: Moment.epoch(), level_cm: 0, rise: none }) == "0.0 cm ok"
  expect remarks(:quiet, none) == "no reading quiet"
  expect remarks(:faulty, none) == "no reading FAULTY"
  expect remarks(:overdue, none) == "no reading OVERDUE"
  expect remarks(:dead, none) == "no reading DEAD"
  expect remarks(:unreadable, none) == "no reading UNREADABLE"
}
