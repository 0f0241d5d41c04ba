// Compares `quiet`, `faulty` and outages with a slow model of a gauge's file.
import server/scenarios { HostProcess, wait }
import ../main { with_tool }
import ./helpers {
  append_directly, merge_once, next_minute, send, start_gauge, statuses, timeline_entries,
}

// A slow model of what a gauge's file says of a minute, if it's alive and has promised past it.
type Logged = reading(Moment) | promise(Moment) | damaged | restart(Moment)

fn is_backdated(line: Logged, above: [Logged]) -> Bool {
  line is :reading(at)
    and above.last_where(other => other is :promise(_)) is some(:promise(promised))
    and at + 1h < promised
}

fn is_after_last_reading(file: [Logged], minute: Moment) -> Bool {
  some(:reading(at)) = file.last_where(line => line is :reading(_)) else return true
  at < minute
}

fn expected_status(written: [Logged], minute: Moment) -> Str {
  if written.any(line => line is :reading(at) and at.round_down(1m) == minute) { return "ok" }

  var file = List<Logged>()
  for index, line in written {
    file.push(if is_backdated(line, written[..index]) { :damaged } else { line })
  }

  for index, line in file {
    if line is :restart(at) and minute + 1m <= at and is_after_last_reading(file[..index], minute) {
      return "dead"
    }
  }

  since_reading = file[(file.find_last_where(line => line is :reading(_)) else 0)..]
  if since_reading.has(:damaged) and is_after_last_reading(file, minute) {
    "faulty"
  } else {
    "quiet"
  }
}

fn judged_now(line: Logged) -> Logged {
  if line is :reading(at) and at > Clock.now() + 5m { :damaged } else { line }
}

// How many minutes ahead of the machine's clock a reading is dated.
type Lead = Int where -3 <= it <= 8

// Some of these are just over an hour before the last promise, and some just under.
type Lag = Int where 58 <= it <= 66

type Incident =
  | report(Lead)
  | report_behind(Lag)
  | send_junk
  | promise_far
  | pass_time
  | restart
  | merge

type Incidents = List<Incident> where it.size <= 12

fn Incident.lead(self) -> Duration {
  match self {
    :report(minutes) => 1m * minutes
    :report_behind(minutes) => -1m * minutes
    else => panic("it isn't a reading")
  }
}

type Writer = recorder | other_program

fn Writer.write(self, gauge: Str, lock_holder: HostProcess, lines: Str) {
  if self is :recorder { send(lock_holder, lines) } else { append_directly(gauge, lines) }
}

test "a living gauge's statuses agree with a model of its file" (
  writer: Writer,
  incidents: Incidents,
) with scenarios {
  with_tool(() => {
    start = next_minute()
    var depok = start_gauge("depok")
    wait(1s)
    var file = List<Logged>(), expected = List<Text>()
    for incident in incidents + [:pass_time, :merge] {
      match incident {
        :report(_) | :report_behind(_) => {
          at = Clock.now() + incident.lead()
          line = Logged.reading(at)
          file.push(if writer is :recorder { judged_now(line) } else { line })
          writer.write("depok", depok, "reading {at} 5\n")
        }
        :send_junk => {
          file.push(:damaged)
          writer.write("depok", depok, "junk\n")
        }
        :promise_far => {
          file.push(:promise(start + 24h))
          writer.write("depok", depok, "promise {start + 24h}\n")
        }
        :pass_time => wait(2m)
        :restart => {
          file.push(:restart(Clock.now()))
          depok.signal(:kill)
          depok = start_gauge("depok")
          wait(1s)
        }
        :merge => {
          file.push(:promise(Clock.now()))
          writer.write("depok", depok, "promise {Clock.now()}\n")
          merge_once(start)
          file = file.map(judged_now)
          for minute in expected.size..(Clock.now() - start) / 1m {
            expected.push(expected_status(file, start + 1m * minute))
          }
        }
      }
    }

    expect statuses() == expected
    expect timeline_entries().count(entry => entry is :damaged_line(_))
      == file.count(line => line is :damaged)
  })
}
