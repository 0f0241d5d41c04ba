// `gauges retire`: who is left out of the minutes, and how a gauge comes back.
import server/scenarios {
  CommandResult, HostProcess, main_host, power_loss, read_file, read_file_bytes, run_command,
  start_command, wait, write_file,
}
import ../main { with_tool }
import ./helpers {
  alerts, append_directly, board_lines, merge_once, next_minute, published, record_reading,
  remove_file, send, set_levels, start_gauge, start_judged_gauge, timeline_entries, wait_until,
}

// The room for the tests of retirement. `depok` is its one living gauge, and has been told of
// `minutes_sent` minutes.
type ControlRoom { start: Moment, depok: HostProcess?, minutes_sent: Int = 0 }

// `karet` has reported on the first minute and died, and two minutes are published.
fn ControlRoom.new(has_depok: Bool = true) -> ControlRoom {
  start = next_minute()
  var room = ControlRoom { start, depok: if has_depok { start_gauge("depok") } else { none } }
  room.pass_to(1m)
  input = "reading {start + 20s} 400\npromise {start + 1m}\n"
  expect run_command("record room karet", input) == CommandResult {}
  room.merge_at(2m + 30s)
  room
}

// Meanwhile `depok` reads 200 in each minute, and promises past it as it ends.
fn ControlRoom.pass_to(edit self, elapsed: Duration) {
  while 1m * (@minutes_sent + 1) <= elapsed {
    minute = @start + 1m * @minutes_sent
    wait_until(minute + 1m)
    if @depok is some(depok) {
      depok.type_text("reading {minute + 20s} 200\npromise {minute + 1m}\n")
    }

    @minutes_sent += 1
  }

  wait_until(@start + elapsed)
}

fn ControlRoom.merge_at(edit self, elapsed: Duration) {
  @pass_to(elapsed)
  merge_once(@start)
}

fn ControlRoom.retire_at(edit self, elapsed: Duration, gauge: Str = "karet") {
  @pass_to(elapsed)
  expect run_command("retire room {gauge}") == CommandResult {}
}

// What has been published since the first two minutes.
fn ControlRoom.news(self) -> List<Text> { copy published(@start)[2..] }

// The retirement of `karet` is published, and then its file is moved away.
fn room_without_karet() -> ControlRoom {
  var room = ControlRoom()
  room.retire_at(2m + 40s)
  room.merge_at(2m + 50s)
  remove_file("room/gauges/karet.log")
  room
}

// `depok` reads 990 in the first minute, and promises past it as it ends. Before that, `karet`'s
// file has been merged, and `meanwhile` has run. Returns the start, and `depok`.
fn flood_beside_karet(is_retired: Bool, meanwhile: fn()) -> (Moment, HostProcess) {
  (start, depok) = (next_minute(), start_judged_gauge("depok"))
  write_file("room/gauges/karet.log", if is_retired { "retired {start}\n" } else { "" })
  merge_once(start)
  meanwhile()
  wait_until(start + 1m)
  send(depok, "reading {start + 20s} 990\npromise {start + 1m}\n")
  (start, depok)
}

fn board_gauges() -> List<Text> { board_lines()[1..].map(line => copy line.cut(' ').0) }

test "a retired gauge leaves the minutes and the board, after one entry" with scenarios {
  with_tool(() => {
    var room = ControlRoom()
    expect published(room.start)
      == ["0: depok ok 200.0, karet ok 400.0", "1: depok ok 200.0, karet dead"]
    earlier = read_file("room/timeline.jsonl") else ""
    room.retire_at(2m + 40s)
    expect board_lines()[2].starts_with("karet") and board_lines()[2].ends_with("DEAD")

    room.merge_at(4m + 30s)
    expect room.news() == ["retired: karet", "2: depok ok 200.0", "3: depok ok 200.0"]
    expect read_file("room/timeline.jsonl") is some(text) and text.starts_with(earlier)
    expect board_gauges() == ["depok"]
    expect run_command("show room").stdout.lines().filter(line => line.contains("RETIRED"))
      == ["RETIRED: karet has been taken out of service"]
  })
}

test "a living gauge or a misspelt one can't be retired" with scenarios {
  with_tool(() => {
    var room = ControlRoom()
    before = main_host().edit_disk(disk => (copy disk.files, disk.folders.size))
    expect run_command("retire room depok")
      == CommandResult { exit_code: 3, stderr: "gauges: depok has a living writer\n" }
    expect run_command("retire room karett")
      == CommandResult { exit_code: 1, stderr: "gauges: the room has no gauge called karett\n" }
    expect run_command("retire rom karet").exit_code == 1
    expect main_host().edit_disk(disk => (copy disk.files, disk.folders.size)) == before

    room.merge_at(3m + 30s)
    expect room.news() == ["2: depok ok 200.0, karet dead"]
  })
}

test "retiring a gauge again changes nothing" with scenarios {
  with_tool(() => {
    var room = ControlRoom()
    room.retire_at(2m + 40s)
    file = (read_file("room/gauges/karet.log") else "") + each("", "half a li")
    write_file("room/gauges/karet.log", file)
    room.retire_at(2m + 50s)
    room.merge_at(3m + 30s)
    room.retire_at(3m + 40s)
    room.merge_at(4m + 30s)
    expect room.news() == ["retired: karet", "2: depok ok 200.0", "3: depok ok 200.0"]
    expect read_file("room/gauges/karet.log") == file
  })
}

test "a misspelt gauge with an empty file can be retired" with scenarios {
  with_tool(() => {
    write_file("room/gauges/kraet.log", "")
    var room = ControlRoom()
    expect published(room.start).all(minute => minute.ends_with("kraet dead"))
    room.retire_at(2m + 40s, "kraet")
    room.merge_at(3m + 30s)
    expect room.news() == ["retired: kraet", "2: depok ok 200.0, karet dead"]
  })
}

test "once a room's only gauge is retired, its minutes and its board are empty" with scenarios {
  with_tool(() => {
    var room = ControlRoom(has_depok: false)
    room.retire_at(2m + 40s)
    room.merge_at(3m + 30s)
    expect room.news() == ["retired: karet", "2: "]
    expect board_lines() == ["2027-03-01 09:03 UTC"]
  })
}

test "half of a level doesn't become a reading when its gauge is retired" with scenarios {
  with_tool(() => {
    start = next_minute()
    append_directly("depok", "reading {start} 61")
    expect run_command("retire room depok") == CommandResult {}
    power_loss()
    wait(1m)
    merge_once(start)
    expect published(start) == ["damaged: depok 1", "retired: depok", "0: "]
  })
}

test "a gauge is left out from its file's retirement until any other line" with scenarios {
  with_tool(() => {
    start = next_minute()
    append_directly("depok", "retired {start}\n")
    wait(1m)
    merge_once(start)

    // A second retirement in a row is no news, and half a line doesn't count yet.
    line = each("promise {start}", "junk", "")
    append_directly("depok", "retired {start}\n{line}")
    wait(1m)
    merge_once(start)
    expect published(start) == ["retired: depok", "0: ", "1: "]

    append_directly("depok", "\n")
    wait(1m)
    merge_once(start)
    marks: List<Text> = if line == "junk" { ["damaged: depok 3"] } else { [] }
    expect published(start)[3..] == marks + ["2: depok dead"]
  })
}

test "a retired gauge's open readings are still published, and judged" with scenarios {
  with_tool(() => {
    start = next_minute()
    append_directly("depok", "reading {start + 1m} 960\nreading {start - 1m} 700\n")
    set_levels("depok")
    append_directly("depok", "retired {start}\n")
    wait(3m)
    merge_once(start)
    expect published(start) == [
      "late -1: depok 700.0",
      "alert -1: depok none to 4",
      "retired: depok",
      "0: ",
      "1: depok dead 960.0",
      "alert 1: depok 4 to 1",
      "2: ",
    ]
  })
}

test "a gauge is back when its recorder starts, and can be retired again" with scenarios {
  with_tool(() => {
    var room = ControlRoom()
    room.retire_at(2m + 40s)
    room.merge_at(4m + 30s)
    room.pass_to(4m + 40s)
    karet = start_gauge("karet")
    room.pass_to(5m)
    send(karet, "reading {room.start + 4m + 50s} 410\npromise {room.start + 5m}\n")
    room.merge_at(5m + 30s)
    expect room.news()[3..] == ["4: depok ok 200.0, karet ok 410.0"]
    expect timeline_entries().last() is some(:minute(closed))
      and closed.gauges[1].latest?.rise?.cm_per_hour == 133.3

    karet.signal(:kill)
    room.retire_at(5m + 40s)
    room.merge_at(6m + 30s)
    expect room.news()[4..] == ["retired: karet", "5: depok ok 200.0"]
  })
}

test "a gauge that's back has its thresholds and its stage" with scenarios {
  with_tool(() => {
    start = next_minute()
    record_reading("depok", start, 860)
    set_levels("depok")
    expect run_command("retire room depok") == CommandResult {}
    wait(2m)
    merge_once(start)
    record_reading("depok", start + 2m, 960)
    wait(1m)
    merge_once(start)
    expect alerts(start) == ["alert 0: depok none to 2", "alert 2: depok 2 to 1"]
  })
}

fn kill_leader(mergers: [HostProcess]) {
  leader = mergers.first_where(merger => {
    merger.exit_code() is none and merger.stderr().contains("publishing from")
  }) else panic("one is publishing")

  leader.signal(:kill)
}

test "a retirement outlasts killed mergers, and its file being moved away" with scenarios {
  with_tool(() => {
    var room = ControlRoom()
    follower = start_command("follow room")
    mergers = List.filled_by(3, _ => start_command("merge room"))
    room.retire_at(2m + 40s)
    wait(each(0s, 2s))
    kill_leader(mergers)
    wait(2s)
    expect room.news() == ["retired: karet"]

    remove_file("room/gauges/karet.log")
    kill_leader(mergers)
    room.pass_to(5m + 30s)
    expect room.news()
      == ["retired: karet", "2: depok ok 200.0", "3: depok ok 200.0", "4: depok ok 200.0"]
    expect read_file("room/timeline.jsonl") == follower.stdout()
  })
}

test "a gauge with no file or an empty one is still retired" with scenarios {
  with_tool(() => {
    var room = room_without_karet()
    file: Text? = each(none, "")
    if file is some(text) { write_file("room/gauges/karet.log", text) }
    room.retire_at(3m + 10s)
    expect read_file("room/gauges/karet.log") == file

    room.merge_at(3m + 30s)
    expect room.news().filter(entry => entry != "replaced: karet")
      == ["retired: karet", "2: depok ok 200.0"]
  })
}

test "a recorder brings a gauge back in a new file, even if it records nothing" with scenarios {
  with_tool(() => {
    var room = room_without_karet()
    position = read_file_bytes("room/position") else panic("a merger saved it")
    if each(false, true) { write_file("room/position", "damaged") }
    expect run_command("record room karet") == CommandResult {}
    write_file("room/position", position)
    room.pass_to(3m + 10s)
    power_loss()
    room.merge_at(3m + 30s)
    expect room.news() == ["retired: karet", "replaced: karet", "2: depok ok 200.0, karet dead"]
  })
}

test "a gauge whose file can't be read is waited for, unless it's retired" with scenarios {
  with_tool(() => {
    (path, is_retired) = ("room/gauges/karet.log", each(false, true))
    (start, _) = flood_beside_karet(is_retired, () => if each(false, true) {
      main_host().edit_disk(disk => disk.denied.push(path))
    } else {
      remove_file(path)
      write_file("{path}/stray", "")
    })

    wait_until(start + 1m + 10s)
    expect run_command("merge room --once").exit_code == 0
    alert = "alert 0: depok none to 1"
    if is_retired {
      expect published(start) == ["retired: karet", "0: depok ok 990.0", alert]
    } else {
      expect published(start).is_empty()
      wait_until(start + 6m + 10s)
      expect run_command("merge room --once").exit_code == 0
      expect published(start) == ["0: depok ok 990.0, karet unreadable", alert]
    }
  })
}

test "a retired gauge that holds a minute to the limit is overdue, and still retired"
    with scenarios {
  with_tool(() => {
    lock_holder = start_gauge("karet")
    (start, depok) = flood_beside_karet(is_retired: true, () => {})
    wait_until(start + 1m + 10s)
    merge_once(start)
    expect published(start) == ["retired: karet"]

    wait_until(start + 6m + 10s)
    merge_once(start)
    expect published(start)[1..] == ["0: depok ok 990.0, karet overdue", "alert 0: depok none to 1"]
    expect board_lines()[2] == "karet no stage no reading no trend OVERDUE"

    lock_holder.signal(:kill)
    send(depok, "promise {start + 6m}\n")
    merge_once(start)
    expect published(start)[3..] == List.filled_by(5, index => "{index + 1}: depok quiet")
  })
}
