// Gauges that send junk, or whose clocks are ahead or behind.
import server/scenarios { CommandResult, read_file, run_command, wait, write_file }
import ../main { with_tool }
import ../records { Centimeters }
import ../timeline { Entry }
import ./helpers {
  append_directly, board_lines, merge_once, next_minute, pause_at_each_file_operation, published,
  record_reading, send, start_gauge, start_judged_gauge, timeline_entries, wait_until,
}

test "a gauge whose readings are refused is faulty, though it promises" with scenarios {
  with_tool(() => {
    start = next_minute()
    wait_until(start + 10m + 30s)
    send(start_gauge("depok"), "reading {start + 7m + 20s} 612.55\npromise now\n")
    merge_once(start + 7m)
    expect published(start)
      == ["damaged: depok 1", "7: depok faulty", "8: depok faulty", "9: depok faulty"]
    expect read_file("room/gauges/depok.log") is some(file) and file.lines()[0].contains("612.55")
  })
}

fn rate_in(entry: Entry) -> Centimeters? {
  :minute(closed) = entry else return none
  closed.gauges[0].latest?.rise?.cm_per_hour
}

test "a gauge is faulty from its last good reading until its next" with scenarios {
  with_tool(() => {
    start = next_minute()
    wait_until(start + 10m + 30s)
    depok = start_gauge("depok")
    send(depok, "reading {start + 5m + 20s} 600\nreading {start + 7m + 20s} 610\n")
    send(depok, "junk\npromise now\n")
    merge_once(start + 5m)
    expect published(start) == [
      "damaged: depok 3", "5: depok ok 600.0", "6: depok quiet", "7: depok ok 610.0",
      "8: depok faulty", "9: depok faulty",
    ]
    expect rate_in(timeline_entries()[3]) == 300

    wait_until(start + 12m + 30s)
    send(depok, "reading {start + 10m + 20s} 616\npromise now\n")
    merge_once(start + 5m)
    expect published(start)[6..] == ["10: depok ok 616.0", "11: depok quiet"]
    expect rate_in(timeline_entries()[6]) == 120
  })
}

test "a gauge is faulty by its present file, and not by one that was replaced" with scenarios {
  with_tool(() => {
    start = next_minute()
    send(start_gauge("depok"), "junk\npromise {start + 1h}\n")
    wait(1m)
    merge_once(start)
    write_file("room/gauges/depok.log", "promise {start + 1h}\n")
    wait(1m)
    merge_once(start)
    expect published(start)
      == ["damaged: depok 1", "0: depok faulty", "replaced: depok", "1: depok quiet"]
  })
}

test "a recorder refuses a reading that's more than five minutes ahead" with scenarios {
  with_tool(() => {
    start = next_minute()
    wait_until(start + 10m + 30s)
    input = [15m + 30s, 15m + 31s, 7h + 10m + 30s].map(at => "reading {start + at} 5\n").join("")
    why = "wasn't recorded: the reading is dated more than five minutes ahead of the clock"
    expect run_command("record room depok", input)
      == CommandResult { exit_code: 1, stderr: "gauges: line 2 {why}\ngauges: line 3 {why}\n" }

    wait_until(start + 8h)
    merge_once(start + 10m)
    expect published(start).filter(entry => not entry.ends_with("depok dead"))
      == ["damaged: depok 2", "damaged: depok 3", "15: depok dead 5.0"]
  })
}

test "another writer's reading that's hours ahead is damaged, and stays so" with scenarios {
  with_tool(() => {
    start = next_minute()
    _ = start_gauge("depok")
    wait_until(start + 10m + 30s)
    append_directly("depok", "reading {start + 7h + 8m + 20s} 700\npromise {start + 7h + 10m}\n")
    merge_once(start + 8m)
    expect published(start) == ["damaged: depok 1", "8: depok faulty", "9: depok faulty"]

    wait_until(start + 7h + 10m + 30s)
    merge_once(start + 8m)
    expect published(start)[3..] == List.filled_by(7 * 60, index => "{10 + index}: depok faulty")
  })
}

test "a reading that a recorder took isn't too far ahead for a slow merger" with scenarios {
  with_tool(() => {
    start = next_minute()
    write_file("room/gauges/depok.log", "")
    _ = pause_at_each_file_operation(
      fewer_than: 70,
      timeout: 1m,
      () => merge_once(start),
      () => {
        wait(10s)
        record_reading("depok", Clock.now() + 5m, 5)
      },
    )
    expect published(start).is_empty()
  })
}

test "a gauge whose clock is hours behind is faulty until its next good reading" with scenarios {
  with_tool(() => {
    (start, karet) = (next_minute(), start_judged_gauge("karet"))
    wait_until(start + 3m + 5s)
    for minute, reading_sent in [(20s, 400), (80s - 7h, 990), (140s - 7h, 990)] {
      (at, level) = reading_sent
      send(karet, "reading {start + at} {level}\npromise {start + 1m * (minute + 1)}\n")
    }

    wait_until(start + 3m + 30s)
    merge_once(start)
    expect karet.stderr() == ""
    expect published(start) == [
      "late -419: karet 990.0",
      "late -418: karet 990.0",
      "0: karet ok 400.0",
      "alert 0: karet none to 4",
      "1: karet faulty",
      "2: karet faulty",
    ]
    expect board_lines()[1].contains("FAULTY")

    send(karet, "reading {start + 3m + 40s} 410\npromise {start + 5m}\n")
    wait_until(start + 5m + 30s)
    merge_once(start)
    expect published(start)[6..] == ["3: karet ok 410.0", "4: karet quiet"]
  })
}

test "a reading is backdated if it's over an hour before a promise, even a broken one"
    with scenarios {
  with_tool(() => {
    start = next_minute()
    (on_limit, past_limit, well_within) = (-59m, -59m - 1s, -30m)
    senders: List<(Text, List<Duration>)> = [
      ("a", [on_limit]),
      ("b", [past_limit]),
      ("c", [past_limit, well_within]),
      ("d", [well_within, past_limit]),
    ]
    for (name, times) in senders {
      gauge = start_gauge(name)
      send(gauge, "reading {start + 20s} 400\npromise {start + 1m}\n")
      for at in times { send(gauge, "reading {start + at} 400\n") }
      send(gauge, "promise {start + 3m}\n")
    }

    wait_until(start + 3m + 30s)
    merge_once(start)
    expect published(start)[..6].all(entry => entry.starts_with("late"))
    expect published(start)[6..] == [
      "0: a ok 400.0, b ok 400.0, c ok 400.0, d ok 400.0",
      "1: a quiet, b faulty, c quiet, d faulty",
      "2: a quiet, b faulty, c quiet, d faulty",
    ]
  })
}
