// Retirements that meet faults and races, and a model of who is listed.
import sim
import tasks
import server/scenarios {
  CommandResult, power_loss, read_file, run_command, start_command, wait, write_file,
}
import ../main { with_tool }
import ./helpers {
  append_directly, merge_once, next_minute, pause_at_each_file_operation, prepare_backlog,
  published, record_reading, remove_file, start_gauge, wait_until,
}

test "a gauge that's retired during a catch-up is left out of the rest of it" with scenarios {
  with_tool(() => {
    // The long name makes this several batches.
    (start, minutes, gauge) = (next_minute(), 50_000, "k".repeat(250))
    write_file("room/gauges/{gauge}.log", "")
    (_, size) = sim.pause_at_file_operation(
      90,
      5s,
      () => merge_once(start - 1m * minutes),
      _ => {
        expect run_command("retire room {gauge}") == CommandResult {}
        read_file("room/timeline.jsonl")?.size else 0
      },
    )
    expect size is some(published_size) and published_size > 0

    lines = (read_file("room/timeline.jsonl") else "").lines()
    expect lines.size == minutes + 1
    expect lines.find_where(line => line.contains("retired")) is some(at)
      and at < minutes
      and lines[..at].all(line => line.contains(gauge))
      and lines[at + 1..].all(line => not line.contains(gauge))
  })
}

test "whatever stops a merger, each retirement is published once" with scenarios {
  with_tool(() => {
    start = prepare_backlog()
    for command in ["retire", "record", "retire"] {
      expect run_command("{command} room depok") == CommandResult {}
    }

    wait(1m)
    faulted = simulate(() => run_command("merge room --once --lateness 1000h"))
    merge_once(start)
    power_loss()
    entries = published(start)

    // Once the gauge is retired, a merger that fails to read its file may publish without it.
    is_unreadable = faulted.stderr.contains("depok.log") and entries.has("1: depok unreadable 2.0")
    status = if is_unreadable { "unreadable" } else { "dead" }
    expect entries.first_items(7) == [
      "0: depok dead 1.0",
      "late 0: depok 3.0",
      "retired: depok",
      "retired: depok",
      "1: depok {status} 2.0",
      "2: depok {status} 4.0",
      "3: ",
    ]
    for index in 7..entries.size { expect entries[index] == "{index - 3}: " }
  })
}

test "whatever stops a retirement, running it again makes one" with scenarios {
  with_tool(() => {
    start = next_minute()
    record_reading("depok", start, 5)

    // No run can tell that an earlier one's sync failed. So with a failing disk, it's the run after
    // the next power cut that lasts.
    is_disk_sound = each(false, true)
    first = if is_disk_sound {
      simulate(only: [:crash], () => run_command("retire room depok"))
    } else {
      simulate(() => run_command("retire room depok"))
    }

    if first.exit_code != 0 {
      if not is_disk_sound { power_loss() }
      expect run_command("retire room depok") == CommandResult {}
    }

    power_loss()
    wait_until(max(start + 2m, Clock.now()))  // A fault may have moved the clock.
    merge_once(start)

    // Half of the first run's line may be left, and is marked like any other.
    entries = published(start).filter(entry => entry != "damaged: depok 2")
    expect entries.first_items(3) == ["retired: depok", "0: depok dead 5.0", "1: "]
  })
}

test "retirements at once make one, and a merger takes none for a sign of life" with scenarios {
  with_tool(() => {
    start = next_minute()
    write_file("room/gauges/depok.log", "promise {start + 1h}\n")
    wait(1m)
    commands = ["retire room depok", "retire room depok", "merge room --once --from {start}"]
    sim.set_max_delay(100ms)
    results = simulate(only: [:slow], () => tasks.map(commands, command => run_command(command)))
    expect results.all(result => result == CommandResult {})
    merge_once(start)
    entries = published(start)
    expect entries == ["retired: depok", "0: "] or entries == ["0: depok dead", "retired: depok"]
  })
}

test "a retirement waits for another, wherever that stalls" with scenarios {
  with_tool(() => {
    write_file("room/gauges/depok.log", "")
    (first, started) = pause_at_each_file_operation(
      fewer_than: 50,
      timeout: 5s,
      () => run_command("retire room depok"),
      () => start_command("retire room depok"),
    )
    second = started else return

    wait(1s)
    expect first == CommandResult {} and second.exit_code() == 0
    expect read_file("room/gauges/depok.log")?.lines().size == 1
  })
}

test "a gauge whose recorder starts as it's being retired ends up listed" with scenarios {
  with_tool(() => {
    start = next_minute()
    write_file("room/gauges/depok.log", "")
    (retired, depok) = pause_at_each_file_operation(
      fewer_than: 50,
      timeout: 1s,
      () => run_command("retire room depok"),
      () => start_gauge("depok"),
    )
    recorder = depok else return

    wait_until(start + 6m + 1s)
    merge_once(start)
    expect recorder.exit_code() is none and retired.exit_code is 0 | 3
    retirements: List<Text> = if retired.exit_code == 0 { ["retired: depok"] } else { [] }
    expect published(start) == retirements + ["0: depok overdue"]
  })
}

type Duty = retire | record_nothing | report | add_promise | move_file | cut_power | merge
type Duties = List<Duty> where it.size <= 12

test "who is listed, and each retirement, agree with a model" (duties: Duties) with scenarios {
  with_tool(() => {
    start = next_minute()
    write_file("room/gauges/depok.log", "")
    merge_once(start)
    var expected = List<Text>(), minute = 0, is_retired = false, has_reading = false
    for duty in duties + [:merge] {
      match duty {
        :retire => {
          has_file = read_file("room/gauges/depok.log") is not none
          code = run_command("retire room depok").exit_code
          expect code == if has_file or is_retired { 0 } else { 1 }
          if has_file and not is_retired {
            expected.push("retired: depok")
            is_retired = true
          }
        }
        :record_nothing => expect run_command("record room depok") == CommandResult {}
        :report => {
          record_reading("depok", Clock.now(), 5)
          has_reading = true
        }
        :add_promise => append_directly("depok", "promise {Clock.now()}\n")
        :move_file => {
          wait(1m)
          merge_once(start)
          remove_file("room/gauges/depok.log")
        }
        :cut_power => power_loss()
        :merge => {
          wait(1m)
          merge_once(start)
        }
      }

      if duty is :record_nothing | :report | :add_promise { is_retired = false }
      if duty is :move_file | :merge {
        report = if has_reading { "depok dead 5.0" } else if is_retired { "" } else { "depok dead" }
        expected.push("{minute}: {report}")
        (minute, has_reading) = (minute + 1, false)
      }
    }

    expect published(start).filter(entry => entry != "replaced: depok") == expected
  })
}
