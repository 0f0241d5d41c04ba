// Where a new timeline may begin, and what it keeps from the room's last one.
import server/scenarios {
  CommandResult, read_file, read_file_bytes, run_command, start_command, wait, write_file,
}
import ../main { with_tool }
import ./helpers {
  merge_once, next_minute, published, remove_file, set_levels, timeline_entries, wait_until,
}

fn has_no_timeline() -> Bool {
  read_file_bytes("room/timeline.jsonl") is none and read_file_bytes("room/position") is none
}

test "a timeline can't begin over five minutes ahead, but then ignores --from" with scenarios {
  with_tool(() => {
    start = next_minute()
    wait_until(start + 10m + 30s)
    refused =
      start_command("merge room --from {start + each(7h + 10m, 15m + 31s)}{each("", " --once")}")
    expect refused.wait_for_exit(1s) == 2 and refused.stderr().contains("five minutes ahead")
    expect has_no_timeline()

    merge_once(start + 8m)
    expect published(start) == ["8: ", "9: "]
    merge_once(start + 7h + 10m)
    expect published(start) == ["8: ", "9: "]
  })
}

test "a timeline can begin five minutes ahead" with scenarios {
  with_tool(() => {
    start = next_minute()
    wait_until(start + 10m + 30s)
    merge_once(start + 15m + 30s)
    expect not has_no_timeline()
  })
}

// What a merger finds in the room. A killed one may have made the timeline's file, and no more.
type Welcome = new_room | empty_timeline | timeline | leader | leader_whose_timeline_goes
type Hours = Int where -1 <= it <= 24
type Minutes = Int where -3 <= it <= 8

test "however a merger gets the lock, it begins no timeline that's far ahead" (
  welcome: Welcome,
  hours: Hours,
  minutes: Minutes,
  is_once: Bool,
) with scenarios {
  with_tool(() => {
    start = next_minute()
    has_leader = welcome is :leader | :leader_whose_timeline_goes
    leader = if has_leader { some(start_command("merge room")) } else { none }
    if welcome is :empty_timeline { write_file("room/timeline.jsonl", "") }
    if welcome is :timeline { merge_once(start) }
    wait(1s)

    ahead = 1h * hours + 1m * minutes
    once = if is_once and not has_leader { " --once" } else { "" }
    merger = start_command("merge room --from {start + ahead}{once}")
    wait(1s)
    if welcome is :leader_whose_timeline_goes {
      for path in ["room/timeline.jsonl", "room/position"] { remove_file(path) }
    }

    if leader is some(running) { running.signal(:kill) }
    wait(2s)
    if ahead > 5m and welcome is not :timeline | :leader {
      expect merger.exit_code() == 2 and read_file_bytes("room/position") is none
      expect (read_file("room/timeline.jsonl") is none) == (welcome is not :empty_timeline)
    } else {
      expect merger.exit_code() == if once.is_empty() { none } else { some(0) }
      wait(7m)
      _ = run_command("merge room --once")
      first = if welcome is :timeline | :leader { start } else { start + ahead }
      expect timeline_entries().first() is some(:minute(closed)) and closed.minute == first
    }
  })
}

test "a new timeline keeps the thresholds, has no stages, and repeats a retirement" with scenarios {
  with_tool(() => {
    start = next_minute()
    wait_until(start + 1m)
    input = "reading {start + 20s} 860\npromise {start + 1m}\n"
    expect run_command("record room depok", input) == CommandResult {}
    set_levels("depok")
    write_file("room/gauges/karet.log", "")
    expect run_command("retire room karet") == CommandResult {}
    wait_until(start + 3m + 30s)
    merge_once(start)
    alert = "alert 0: depok none to 2"
    expect published(start)
      == ["retired: karet", "0: depok ok 860.0", alert, "1: depok dead", "2: depok dead"]

    for path in ["room/timeline.jsonl", "room/position"] { remove_file(path) }
    wait_until(start + 3m + 40s)
    merge_once(start + 2m)
    expect published(start) == ["late 0: depok 860.0", alert, "retired: karet", "2: depok dead"]
  })
}
