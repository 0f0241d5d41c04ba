// The other tests read the timeline with the same types that wrote it, so they'd miss a renamed
// field.
test "entries are written as the README shows, and silence is null" {
  (minute, since) = (Moment.from_seconds(120), Moment.from_seconds(20))
  latest = Measurement { at: minute + 20s, level_cm: 201.5, rise: Rise { cm_per_hour: -45, since } }
  depok = Report { gauge: "depok", status: :ok, readings: 1, latest }
  karet = Report { gauge: "karet", status: :dead, readings: 0, latest: none }
  expect Entry.minute(ClosedMinute { minute, gauges: [depok, karet] }).line()
    == [
      `{"type":"minute","minute":"1970-01-01T00:02:00.000Z","gauges":[`,
      `{"gauge":"depok","status":"ok","readings":1,"latest":{"at":"1970-01-01T00:02:20.000Z",`,
      `"level_cm":201.5,"rise":{"cm_per_hour":-45.0,"since":"1970-01-01T00:00:20.000Z"}}},`,
      `{"gauge":"karet","status":"dead","readings":0,"latest":null}]}`,
      "\n",
    ].join("")
}

test "an alert is written as the README shows, and a first stage is from null" {
  minute = Moment.from_seconds(60)
  alert = Alert { minute, gauge: "depok", from: none, to: 2, at: minute + 10s, level_cm: 855 }
  expect Entry.alert(alert).line()
    == [
      `{"type":"alert","minute":"1970-01-01T00:01:00.000Z","gauge":"depok","from":null,"to":2,`,
      `"at":"1970-01-01T00:01:10.000Z","level_cm":855.0}`,
      "\n",
    ].join("")
}

test "a retirement is written as the README shows" {
  expect Entry.retired(Retirement { gauge: "karet" }).line()
    == `{"type":"retired","gauge":"karet"}` + "\n"
}
