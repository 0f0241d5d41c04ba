// `gauges thresholds`, and how a merger reads them.
import sim
import tasks
import server/scenarios {
  CommandResult, main_host, power_loss, read_file, run_command, start_command, wait, write_file,
}
import ../main { with_tool }
import ./helpers {
  alerts, merge_once, next_minute, published, sample_reading, send, set_levels, spoil_thresholds,
  start_gauge, start_judged_gauge, wait_until,
}

test "thresholds outlast a power cut" with scenarios {
  with_tool(() => {
    send(start_gauge("depok"), sample_reading)
    set_levels("depok", "-20.5 0 950")
    power_loss()
    expect read_file("room/thresholds/depok") == "-20.5 0.0 950.0\n"
  })
}

test "thresholds have to be three valid levels that rise" with scenarios {
  with_tool(() => {
    write_file("room/gauges/depok.log", "")
    set_levels("depok")
    levels = each("750 750 950", "750 850", "1 3 2", "1 2 3 4", "1 2 x", "1 2 3.25", "1 2 1000001")
    expect run_command("thresholds room depok {levels}").exit_code == 2
    expect read_file("room/thresholds/depok") == "750.0 850.0 950.0\n"
  })
}

test "thresholds for a misspelt gauge or room make nothing" with scenarios {
  with_tool(() => {
    write_file("room/gauges/depok.log", "")
    before = main_host().edit_disk(disk => (disk.files.size, disk.folders.size))
    (top, gauge) = each(("room", "depk"), ("rom", "depok"))
    expect run_command("thresholds {top} {gauge} 750 850 950")
      == CommandResult { exit_code: 1, stderr: "gauges: the room has no gauge called {gauge}\n" }
    expect main_host().edit_disk(disk => (disk.files.size, disk.folders.size)) == before
  })
}

test "unreadable thresholds are reported once, and don't stop the timeline" with scenarios {
  with_tool(() => {
    start = next_minute()
    for gauge in ["depok", "karet"] { write_file("room/gauges/{gauge}.log", "") }
    set_levels("depok")
    merging = start_command("merge room")
    wait(2s)
    spoil_thresholds("depok")
    wait(1m)
    expect published(start) == ["0: depok dead, karet dead"]
    expect merging.stderr().count("can't read depok's thresholds") == 1
    expect not merging.stderr().contains("karet")
  })
}

test "unreadable thresholds are reported again if they could be read in between" with scenarios {
  with_tool(() => {
    write_file("room/gauges/depok.log", "")
    set_levels("depok")
    merging = start_command("merge room")
    wait(3s)
    write_file("room/thresholds/depok", "junk")
    wait(3s)
    set_levels("depok")
    wait(3s)
    write_file("room/thresholds/depok", "junk")
    wait(3s)
    expect merging.exit_code() is none
    expect merging.stderr().count("can't read depok's thresholds") == 2
  })
}

test "a merger that can't read the thresholds keeps those that the last one knew" with scenarios {
  with_tool(() => {
    (start, depok) = (next_minute(), start_judged_gauge("depok"))
    merge_once(start)
    spoil_thresholds("depok")
    send(depok, "reading now 860\npromise {start + 1m}\n")
    wait(1m)
    merged = run_command("merge room --once")
    expect merged.exit_code == 0 and merged.stderr.count("can't read depok's thresholds") == 1
    expect published(start) == ["0: depok ok 860.0", "alert 0: depok none to 2"]
  })
}

test "new thresholds leave the stage alone until a level is judged" with scenarios {
  with_tool(() => {
    (start, depok) = (next_minute(), start_judged_gauge("depok"))
    _ = start_command("merge room")
    send(depok, "reading {start + 20s} 760\nreading {start + 140s} 760\npromise {start + 3m}\n")
    wait_until(start + each(65s, 178s))
    set_levels("depok", "800 900 1000")
    wait_until(start + 185s)
    expect published(start) == [
      "0: depok ok 760.0",
      "alert 0: depok none to 3",
      "1: depok quiet",
      "2: depok ok 760.0",
      "alert 2: depok 3 to 4",
    ]
  })
}

test "thresholds that are set at once, as a merger reads them, are never mixed" with scenarios {
  with_tool(() => {
    (start, depok) = (next_minute(), start_judged_gauge("depok"))
    send(depok, "reading now 860\npromise {start + 1m}\n")
    wait(1m)
    commands = [
      "thresholds room depok 1 2 900",
      "thresholds room depok 855 860 865",
      "merge room --once",
    ]
    sim.set_max_delay(100ms)
    results = simulate(only: [:slow], () => tasks.map(commands, command => run_command(command)))
    expect results.all(result => result == CommandResult {})
    expect alerts(start) == ["alert 0: depok none to 2"]
    expect read_file("room/thresholds/depok") is some("1.0 2.0 900.0\n" | "855.0 860.0 865.0\n")
  })
}
