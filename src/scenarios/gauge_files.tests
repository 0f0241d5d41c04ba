// Gauges' files that are broken, cut or replaced.
import server/scenarios {
  main_host, power_loss, read_file, run_command, start_command, wait, write_file,
}
import ../main { with_tool }
import ./helpers {
  merge_among_stray_files, merge_once, next_minute, published, record_reading, remove_file, send,
  start_gauge, timeline_entries, wait_until,
}

test "broken files are marked, and don't stop the other gauges" with scenarios {
  with_tool(() => {
    start = next_minute()
    write_file("room/gauges/depok.log", "reading {start} 61 (torn)\n\nreading {start} 7\n")
    write_file("room/gauges/karet.log/stray", "")
    write_file("room/gauges/notes.txt", "not a gauge\n")
    merging = start_command("merge room --lateness 10s")
    wait(5s)
    write_file("room/gauges/depok.log", "promise {start + 1m}\n")
    wait(70s)
    expect published(start)
      == ["damaged: depok 1", "replaced: depok", "0: depok ok 7.0, karet unreadable"]
    expect merging.stderr().count("karet.log") == 1
  })
}

test "a hidden or rotated file isn't a gauge, and an emptied one shows as replaced" with scenarios {
  with_tool(() => {
    start = merge_among_stray_files()
    expect published(start) == ["0: depok dead 400.0"]

    write_file("room/gauges/depok.log", "")
    wait_until(start + 1m + 20s)
    merge_once(start)
    expect run_command("show room").stdout.lines().last()
      == "REPLACED: depok's file is being read from its start"
  })
}

test "a file that's taken away loses just the readings that no batch had saved" with scenarios {
  with_tool(() => {
    start = next_minute()
    record_reading("depok", start + 1m, 1)
    wait(1m)
    was_merged = each(false, true)
    if was_merged { merge_once(start) }

    record_reading("depok", start + 2m, 2)
    remove_file("room/gauges/depok.log")
    record_reading("depok", start + 3m, 3)
    wait(3m)
    merge_once(start)
    beginning: List<Text> = if was_merged {
      ["0: depok dead", "replaced: depok", "1: depok dead 1.0"]
    } else {
      ["0: depok dead", "1: depok dead"]
    }

    expect published(start) == beginning + ["2: depok dead", "3: depok dead 3.0"]
  })
}

test "a file that has lost its first line is marked before its readings come again" with scenarios {
  with_tool(() => {
    start = next_minute()
    rest = "reading {start + 9s} 2\nreading {start + 1m} 3\n"
    write_file("room/gauges/depok.log", "reading {start} 1\n{rest}")
    wait(1m)
    merge_once(start)
    write_file("room/gauges/depok.log", rest)
    wait(1m)
    merge_once(start)
    expect published(start)
      == ["0: depok dead 2.0", "replaced: depok", "late 0: depok 2.0", "1: depok dead 3.0"]
    expect timeline_entries()[3] is :minute(closed) and closed.gauges[0].readings == 2
  })
}

test "a gauge's file that's damaged by a failed sync and a power cut is marked" with scenarios {
  with_tool(() => {
    start = next_minute()

    // Promises fill the file's first block, since it's a new one that a failed sync loses.
    depok = start_gauge("depok")
    send(depok, "reading {start} 1\n" + "promise {start}\n".repeat(123))
    expect read_file("room/gauges/depok.log")?.size == 4096
    main_host().edit_disk(disk => { disk.failing_syncs = 1 })
    depok.type_text("reading {start + 1s} 2\n")
    wait(1s)
    expect depok.exit_code() == 1

    record_reading("depok", start + 2s, 3)
    wait(1m)
    was_merged = each(false, true)
    if was_merged { merge_once(start) }

    power_loss()
    record_reading("depok", start + 1m, 4)
    wait(1m)
    merge_once(start)
    beginning: List<Text> = if was_merged {
      ["0: depok dead 3.0", "replaced: depok", "late 0: depok 1.0", "damaged: depok 125"]
    } else {
      ["damaged: depok 125", "0: depok dead 1.0"]
    }

    expect published(start) == beginning + ["1: depok dead 4.0"]
  })
}
