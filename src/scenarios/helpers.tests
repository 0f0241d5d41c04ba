// What the tests in this folder share. Each test has a machine of its own, with one room, `room`.
import json
import sim
import server/scenarios {
  CommandResult, HostProcess, main_host, read_file, run_command, start_command, wait, write_file,
}
import ../records { Centimeters }
import ../timeline { Entry, Report }

// Time

// A wait is rounded down to whole milliseconds.
pub fn wait_until(at: Moment) { wait(at - Clock.now() + 1ms) }

// Waits for a minute to begin, and returns its start.
pub fn next_minute() -> Moment {
  start = Clock.now().round_down(1m) + 1m
  wait_until(start)
  start
}

// Gauges and their files

pub const sample_reading = "reading 2027-01-07T03:00:20.000Z 612.5\n"
pub const sample_promise = "promise 2027-01-07T03:01:00.000Z\n"

pub fn start_gauge(name: Str) -> HostProcess { start_command("record room {name}") }

// A living gauge with the thresholds 750, 850 and 950.
pub fn start_judged_gauge(name: Str) -> HostProcess {
  gauge = start_gauge(name)
  wait(1s)
  set_levels(name)
  gauge
}

pub fn send(recorder: HostProcess, lines: Str) {
  recorder.type_text(lines)
  wait(1s)
}

// Each reading's time is counted from `start`.
pub fn send_readings(gauge: HostProcess, start: Moment, readings: [(Duration, Centimeters)]) {
  send(gauge, readings.map(((at, level)) => "reading {start + at} {level}\n").join(""))
}

pub fn record_reading(gauge: Str, at: Moment, level: Int) {
  expect run_command("record room {gauge}", input: "reading {at} {level}\n") == CommandResult {}
}

// Adds lines as another writer would. An idle recorder can stand in for that writer's lock.
pub fn append_directly(gauge: Str, lines: Str) {
  path = "room/gauges/{gauge}.log"
  earlier = read_file(path) else ""
  write_file(path, "{earlier}{lines}")
}

pub fn remove_file(path: Str) {
  _ = main_host().edit_disk(disk => disk.files.swap_remove(path))
}

pub fn set_levels(gauge: Str, levels: Str = "750 850 950") {
  expect run_command("thresholds room {gauge} {levels}") == CommandResult {}
}

pub fn spoil_thresholds(gauge: Str) {
  path = "room/thresholds/{gauge}"
  remove_file(path)
  match each(0..3) {
    0 => write_file(path, each("", "950 850 750\n", "1 2 x\n", "1 2 3{" ".repeat(5000)}\n"))
    1 => write_file("{path}/stray", "")
    else => {}
  }
}

// Mergers

pub fn merge_once(start: Moment) {
  expect run_command("merge room --once --from {start}") == CommandResult {}
}

pub fn promise_and_merge(gauge: HostProcess, start: Moment) {
  send(gauge, "promise now\n")
  merge_once(start)
}

// Tries the test once for each file operation that `work` leads to. The running programs stop just
// before that operation while `meanwhile` runs, for `timeout` at the longest. Returns both results,
// of which the second is none if `work` ended first.
pub fn pause_at_each_file_operation<A, B>(
  fewer_than: Int,
  timeout: Duration,
  work: concurrent fn() -> A,
  meanwhile: concurrent fn() -> B,
) -> (A, B?) {
  operation = each(1..=fewer_than)
  results = sim.pause_at_file_operation(operation, timeout, work, _ => meanwhile())
  if operation == fewer_than { expect results.1 is none }  // So no operation was left out.
  results
}

// What has been published

pub fn timeline_entries() -> List<Entry> {
  (read_file("room/timeline.jsonl") else "").lines().map(line => json.decode<Entry>(line))
}

// The timeline in short, with minutes counted from `start`.
pub fn published(start: Moment) -> List<Text> {
  timeline_entries().map(entry => match entry {
    :minute(closed) => "{(closed.minute - start) / 1m}: {closed.gauges.map(brief).join(", ")}"
    :correction(late) => "late {(late.minute - start) / 1m}: {late.gauge} {late.reading.level_cm}"
    :damaged_line(damaged) => "damaged: {damaged.gauge} {damaged.line}"
    :replaced_file(replaced) => "replaced: {replaced.gauge}"
    :retired(retired) => "retired: {retired.gauge}"
    :alert(alert) => {
      from = if alert.from is some(stage) { "{stage}" } else { "none" }
      "alert {(alert.minute - start) / 1m}: {alert.gauge} {from} to {alert.to}"
    }
  })
}

fn brief(report: Report) -> Text {
  level = if report.latest is some(latest) { " {latest.level_cm}" } else { "" }
  "{report.gauge} {report.status.name}{level}"
}

// The first gauge's status in each published minute.
pub fn statuses() -> List<Text> {
  timeline_entries().filter_map(entry => {
    :minute(closed) = entry else return none
    copy closed.gauges[0].status.name
  })
}

pub fn alerts(start: Moment) -> List<Text> {
  published(start).filter(entry => entry.starts_with("alert"))
}

// The board's lines, with single spaces. Each test's timeline begins at 09:01 on 2027-03-01.
pub fn board_lines() -> List<Text> {
  shown = run_command("board room")
  expect shown.exit_code == 0 and shown.stderr == ""
  shown.stdout.lines().map(line => line.words().list().join(" "))
}

pub const usual_thresholds = "thresholds 750.0 850.0 950.0"

pub const no_minute = CommandResult {
  exit_code: 1,
  stderr: "gauges: no minute has been published\n",
}

// Rooms that tests start from. In each, the only gauge is `depok`.

// Publishes one minute, from a folder that also has two files that aren't gauges'. Returns its
// start.
pub fn merge_among_stray_files() -> Moment {
  start = next_minute()
  wait_until(start + 1m + 10s)
  for name in ["depok.log", ".karet.log", "pluit.log.1"] {
    write_file("room/gauges/{name}", "reading {start + 20s} 400\n")
  }

  merge_once(start)
  start
}

// Leaves one minute published, and a correction and two more minutes ready. Returns the first.
pub fn prepare_backlog() -> Moment {
  start = next_minute()
  first_lines = "reading {start} 1\nreading {start + 1m} 2\n"
  write_file("room/gauges/depok.log", first_lines)
  wait(1m)
  expect run_command("merge room --once --from {start}") == CommandResult {}
  later_lines = "reading {start + 9s} 3\nreading {start + 2m} 4\n"
  expect run_command("record room depok", input: later_lines) == CommandResult {}
  wait(2m)
  start
}

// Faults can take minutes, so the timeline may have gone on past the backlog.
pub fn expect_backlog_once(start: Moment) {
  entries = published(start)
  expect entries.first_items(4)
    == ["0: depok dead 1.0", "late 0: depok 3.0", "1: depok dead 2.0", "2: depok dead 4.0"]
  for index in 4..entries.size { expect entries[index] == "{index - 1}: depok dead" }
}

// The gauge floods, reads low in a minute that it never finishes, and dies. Returns the start.
pub fn flood_and_fall_silent() -> Moment {
  (start, depok) = (next_minute(), start_judged_gauge("depok"))
  send(depok, "reading {start + 20s} 860\npromise {start + 2m}\nreading {start + 140s} 700\n")
  wait_until(start + 8m + 30s)
  merge_once(start)
  depok.signal(:kill)
  wait_until(start + 8m + 40s)
  merge_once(start)
  start
}

// Ten minutes are published, and then three readings come late. Returns the start.
pub fn correct_three_times() -> Moment {
  (start, depok) = (next_minute(), start_judged_gauge("depok"))
  wait(10m)
  send_readings(depok, start, [(2m + 20s, 700)])
  promise_and_merge(depok, start)
  send_readings(depok, start, [(1m + 20s, 960), (5m + 20s, 860), (6m + 20s, 700)])
  merge_once(start)
  start
}
