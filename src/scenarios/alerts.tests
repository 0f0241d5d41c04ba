// When a stage rises or falls, and the alert that says so.
import server/scenarios { power_loss, run_command, wait }
import ../main { with_tool }
import ../records { Centimeters }
import ./helpers {
  alerts, correct_three_times, flood_and_fall_silent, merge_once, next_minute, promise_and_merge,
  published, send, send_readings, start_judged_gauge, statuses, timeline_entries,
}

test "a gauge rises at a threshold, and falls only over 10 cm below it" with scenarios {
  with_tool(() => {
    (start, depok) = (next_minute(), start_judged_gauge("depok"))
    wait(7m)
    levels: List<Centimeters> = [749.9, 750, 745, 740, 739.9, 960, 845]
    for minute, level in levels { send_readings(depok, start, [(1m * minute + 20s, level)]) }
    promise_and_merge(depok, start)
    expect alerts(start) == [
      "alert 0: depok none to 4",
      "alert 1: depok 4 to 3",
      "alert 4: depok 3 to 4",
      "alert 5: depok 4 to 1",
      "alert 6: depok 1 to 2",
    ]
  })
}

test "a minute is judged by its peak, and still shows its latest reading" with scenarios {
  with_tool(() => {
    (start, depok) = (next_minute(), start_judged_gauge("depok"))
    wait(3m)
    send_readings(depok, start, [(20s, 700), (70s, 855), (90s, 855), (110s, 700), (140s, 700)])
    promise_and_merge(depok, start)
    expect published(start) == [
      "0: depok ok 700.0",
      "alert 0: depok none to 4",
      "1: depok ok 700.0",
      "alert 1: depok 4 to 2",
      "2: depok ok 700.0",
      "alert 2: depok 2 to 4",
    ]
    expect timeline_entries()[3] is :alert(alert)
      and alert.level_cm == 855
      and alert.at == start + 70s
  })
}

test "a stage doesn't fall on silence or an unfinished minute" with scenarios {
  with_tool(() => {
    start = flood_and_fall_silent()
    expect statuses().join(" ") == "ok quiet overdue dead dead dead dead dead"
    expect alerts(start) == ["alert 0: depok none to 2"]
  })
}

test "a correction raises a stage only if it's the newest, and never lowers it" with scenarios {
  with_tool(() => {
    start = correct_three_times()
    expect published(start).last_items(5) == [
      "9: depok quiet",
      "late 1: depok 960.0",
      "late 5: depok 860.0",
      "alert 5: depok 4 to 2",
      "late 6: depok 700.0",
    ]
  })
}

test "a correction isn't judged if it's over an hour before the first open minute" with scenarios {
  with_tool(() => {
    (start, depok) = (next_minute(), start_judged_gauge("depok"))
    send_readings(depok, start, [(-1h - 1s, 960), (-1h, 760)])
    merge_once(start)
    expect published(start)
      == ["late -61: depok 960.0", "late -60: depok 760.0", "alert -60: depok none to 3"]
  })
}

test "whatever stops a merger, each change of stage is published once" with scenarios {
  with_tool(() => {
    (start, depok) = (next_minute(), start_judged_gauge("depok"))
    wait(1m)

    // The second minute's peak has to come through the position.
    send_readings(depok, start, [(0s, 760), (61s, 960), (62s, 700)])
    promise_and_merge(depok, start)
    send_readings(depok, start, [(30s, 860), (2m, 700)])
    send(depok, "promise {start + 3m}\n")
    wait(2m)

    _ = simulate(() => run_command("merge room --once --lateness 1000h"))
    merge_once(start)
    power_loss()
    expect alerts(start).size == 4
    expect published(start).first_items(8) == [
      "0: depok ok 760.0",
      "alert 0: depok none to 3",
      "late 0: depok 860.0",
      "alert 0: depok 3 to 2",
      "1: depok ok 700.0",
      "alert 1: depok 2 to 1",
      "2: depok ok 700.0",
      "alert 2: depok 1 to 4",
    ]
  })
}
