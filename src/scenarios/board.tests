// `gauges board`, which prints how the rivers stand now.
import server/scenarios { main_host, run_command, wait, write_file }
import ../main { with_tool }
import ./helpers {
  board_lines, correct_three_times, flood_and_fall_silent, merge_once, next_minute, no_minute,
  pause_at_each_file_operation, prepare_backlog, promise_and_merge, published, record_reading, send,
  send_readings, set_levels, spoil_thresholds, start_gauge, start_judged_gauge, usual_thresholds,
  wait_until,
}

test "the board keeps a dead gauge's stage and last reading, and goes stale" with scenarios {
  with_tool(() => {
    start = flood_and_fall_silent()
    row = "depok SIAGA 2 700.0 cm at 2027-03-01 09:03 UTC no trend DEAD {usual_thresholds}"
    wait_until(start + 17m + 59s)
    expect board_lines() == ["2027-03-01 09:08 UTC", row]
    wait_until(start + 18m + 1s)
    expect board_lines() == ["2027-03-01 09:08 UTC STALE", row]
  })
}

test "the board counts the corrections that came after its minute" with scenarios {
  with_tool(() => {
    _ = correct_three_times()
    expect board_lines()[1..]
      == ["depok SIAGA 2 700.0 cm at 2027-03-01 09:07 UTC no trend quiet {usual_thresholds}"]
  })
}

test "the board's trend is from 15 to 60 minutes back, and follows a correction" with scenarios {
  with_tool(() => {
    start = next_minute()
    (manggarai, depok) = (start_judged_gauge("manggarai"), start_gauge("depok"))
    wait(21m)
    send_readings(manggarai, start + 20s, [(0m, 700), (5m, 704), (6m, 720), (20m, 712)])
    send_readings(depok, start + 20s, [(-40m - 1s, 900), (20m, 990)])
    send(depok, "promise now\n")
    promise_and_merge(manggarai, start)
    expect board_lines() == [
      "2027-03-01 09:21 UTC",
      "manggarai normal 712.0 cm at 2027-03-01 09:21 UTC +32.0 cm/h ok {usual_thresholds}",
      "depok no stage 990.0 cm at 2027-03-01 09:21 UTC no trend ok",
    ]

    send_readings(manggarai, start + 20s, [(5m, 702)])
    merge_once(start)
    expect board_lines()[1].contains("712.0 cm at 2027-03-01 09:21 UTC +40.0 cm/h")
  })
}

test "the board goes by stage, and alerts by the minute's order of gauges" with scenarios {
  with_tool(() => {
    start = next_minute()
    for (name, level) in [("a", 999), ("b", 700), ("c", 800), ("d", 960), ("e", 810)] {
      write_file("room/gauges/{name}.log", "reading {start} {level}\n")
      if name != "a" { set_levels(name) }
    }

    wait(1m)
    merge_once(start)
    expect published(start)[1..] == [
      "alert 0: b none to 4",
      "alert 0: c none to 3",
      "alert 0: d none to 1",
      "alert 0: e none to 3",
    ]
    expect board_lines()[1..].map(line => copy line.first_bytes(9))
      == ["d SIAGA 1", "c SIAGA 3", "e SIAGA 3", "b normal ", "a no stag"]
  })
}

test "the board has no unpublished reading or gauge, but has new thresholds" with scenarios {
  with_tool(() => {
    start = next_minute()
    record_reading("depok", start + 1m, 960)
    set_levels("depok")
    wait(1m)
    merge_once(start)
    write_file("room/gauges/karet.log", "reading {start} 5\n")
    merge_once(start)
    set_levels("depok", "1 2 3")
    expect board_lines()[1..] == ["depok no stage no reading no trend DEAD thresholds 1.0 2.0 3.0"]

    spoil_thresholds("depok")
    shown = run_command("board room")
    expect shown.exit_code == 0 and shown.stdout.ends_with("{usual_thresholds}\n")
    expect shown.stderr.contains("can't read depok's thresholds")
  })
}

test "with no minute published, the board says so" with scenarios {
  with_tool(() => {
    start = next_minute()
    expect run_command("board room") == no_minute
    expect main_host().edit_disk(disk => not disk.folders.has("room"))
    record_reading("depok", start - 1m, 5)
    merge_once(start)
    expect run_command("board room") == no_minute
  })
}

test "wherever a merger stalls, the board answers and isn't behind the timeline" with scenarios {
  with_tool(() => {
    start = prepare_backlog()
    set_levels("depok", "2 3 4")
    before = board_lines()
    (_, seen) = pause_at_each_file_operation(
      fewer_than: 90,
      timeout: 5s,
      () => merge_once(start),
      () => (published(start).size, board_lines()),
    )
    (entries, during) = seen else return
    expect during == board_lines() or (during == before and entries == 1)
  })
}
