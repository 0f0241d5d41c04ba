// When a minute closes, and what it says of a living gauge or a dead one.
import server/scenarios { CommandResult, main_host, run_command, start_command, wait, write_file }
import ../main { with_tool }
import ./helpers {
  append_directly, merge_once, next_minute, pause_at_each_file_operation, published, record_reading,
  send, start_gauge, statuses, timeline_entries, wait_until,
}

test "a living gauge is waited for until the limit, and a dead one isn't" with scenarios {
  with_tool(() => {
    start = next_minute()
    (depok, karet) = (start_gauge("depok"), start_gauge("karet"))
    _ = start_command("merge room --lateness 2m")
    depok.type_text("reading {start} 100\npromise {start + 10m}\n")
    wait(175s)
    expect published(start).is_empty()
    wait(10s)
    expect published(start) == ["0: depok ok 100.0, karet overdue"]

    karet.type_text("reading {start + 5s} 40\nreading {start + 65s} 41\n")
    wait(5s)
    expect published(start)[1..] == ["late 0: karet 40.0"]
    karet.signal(:kill)
    wait(5s)
    expect published(start)[2..]
      == ["1: depok quiet, karet dead 41.0", "2: depok quiet, karet dead"]
  })
}

test "a gauge that starts after the merger gets five minutes by default" with scenarios {
  with_tool(() => {
    start = next_minute()
    _ = start_command("merge room")
    wait(30s)
    _ = start_gauge("depok")
    wait(328s)
    expect published(start).is_empty()
    wait(4s)
    expect published(start) == ["0: depok overdue"]
  })
}

test "a promise replaces the one before, even if it's earlier" with scenarios {
  with_tool(() => {
    start = next_minute()
    send(start_gauge("depok"), "promise {start + 1h}\npromise {start + 1m}\n")
    wait_until(start + 3m + 30s)
    merge_once(start)
    expect published(start) == ["0: depok quiet"]
  })
}

test "a dead gauge isn't quiet once the clock passes its misdated reading" with scenarios {
  with_tool(() => {
    start = next_minute()
    _ = start_gauge("karet")  // It says nothing, so each minute waits for the limit.
    misdated = "reading {start + 3m} 5\npromise {start + 4m}\n"
    expect run_command("record room depok", input: misdated) == CommandResult {}

    // The merger finds the reading either while it's still in the future, or afterward.
    outage = each(0s, 4m)
    wait(outage)
    _ = start_command("merge room --from {start}")
    wait(365s - outage)
    expect published(start) == ["0: depok dead, karet overdue"]
  })
}

test "a dead gauge was quiet in a promised minute that it outlived" with scenarios {
  with_tool(() => {
    start = next_minute()
    wait(70s)
    lines = "reading now 5\npromise {start + 1h}\n"
    expect run_command("record room depok", input: lines) == CommandResult {}
    wait(2m)
    expect run_command("merge room --once --from {start}") == CommandResult {}
    expect published(start) == ["0: depok quiet", "1: depok ok 5.0", "2: depok dead"]
  })
}

test "a gauge's promised silences are quiet, at whatever point of a merge it reads and ends"
    with scenarios {
  with_tool(() => {
    (start, depok) = (next_minute(), start_gauge("depok"))
    wait(1s)
    append_directly("depok", "reading {start} 1\npromise {start + 3m}\n")
    wait_until(start + 3m + 58s)
    _ = pause_at_each_file_operation(
      fewer_than: 90,
      timeout: 5s,
      () => merge_once(start),
      () => {
        // The reading is dated in the minute that the merge began in, or in the next.
        wait(each(1s, 3s))

        // The pause stops the recorder too, so its lines are added for it.
        append_directly("depok", "reading {Clock.now()} 2\npromise {Clock.now()}\n")
        depok.signal(:kill)
      },
    )
    expect statuses().first_items(3) == ["ok", "quiet", "quiet"]
  })
}

test "the rate after a corrected level is measured from the correction" with scenarios {
  with_tool(() => {
    start = next_minute()
    record_reading("depok", start, 900)
    wait(1m)
    merge_once(start)
    record_reading("depok", start, 600)
    record_reading("depok", start + 1m, 610)
    wait(1m)
    merge_once(start)
    expect published(start) == ["0: depok dead 900.0", "late 0: depok 600.0", "1: depok dead 610.0"]
    expect timeline_entries()[2] is :minute(closed)
      and closed.gauges[0].latest?.rise?.cm_per_hour == 600
  })
}

test "a reading that races with the close of its minute is published once" with scenarios {
  with_tool(() => {
    start = next_minute()
    write_file("room/gauges/depok.log", "")
    wait(1m)
    (merged, recorded) = pause_at_each_file_operation(
      fewer_than: 70,
      timeout: 5s,
      () => run_command("merge room --once --from {start}"),
      () => run_command("record room depok", input: "reading {start} 5\n"),
    )
    expect merged == CommandResult {}
    if recorded is none { return }

    expect recorded == CommandResult {}
    expect run_command("merge room --once") == CommandResult {}
    entries = published(start)
    expect entries == ["0: depok dead 5.0"] or entries == ["0: depok dead", "late 0: depok 5.0"]
  })
}

test "a clock that's set back doesn't repeat a minute" with scenarios {
  with_tool(() => {
    start = next_minute()
    write_file("room/gauges/depok.log", "")
    _ = start_command("merge room")
    wait(125s)
    main_host().move_clock(-2m)
    wait(3m)
    expect published(start) == ["0: depok dead", "1: depok dead", "2: depok dead"]
  })
}
