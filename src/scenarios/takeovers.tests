// Everything is published once, however mergers fail, die or race.
import sim
import tasks
import server/scenarios {
  CommandResult, main_host, power_loss, read_file, run_command, start_command, wait, write_file,
}
import ../main { with_tool }
import ./helpers {
  expect_backlog_once, merge_among_stray_files, next_minute, prepare_backlog, published,
  record_reading, start_gauge, timeline_entries,
}

test "a standby takes over, with the readings that were still open" with scenarios {
  with_tool(() => {
    start = next_minute()
    depok = start_gauge("depok")
    leader = start_command("merge room")
    depok.type_text("reading {start} 100\nreading {start + 1m} 102\npromise {start + 1m}\n")
    wait(65s)
    standby = start_command("merge room")
    wait(20s)
    expect standby.stderr() == "gauges: standing by, since another merger is publishing\n"
    expect run_command("merge room --once")
      == CommandResult { exit_code: 3, stderr: "gauges: another merger is publishing\n" }

    leader.signal(:kill)
    depok.type_text("promise {start + 2m}\n")
    wait(1m)
    expect published(start) == ["0: depok ok 100.0", "1: depok ok 102.0"]
    expect read_file("room/timeline.jsonl") is some(text) and text.contains(`"cm_per_hour":120.0`)
  })
}

test "a merger outlasts a full disk" with scenarios {
  with_tool(() => {
    start = next_minute()
    write_file("room/gauges/depok.log", "reading {start} 7\n")
    merging = start_command("merge room")
    wait(5s)
    main_host().set_disk_fault(:full)
    wait(2m)
    expect published(start).is_empty() and merging.stderr().contains("not publishing")
    main_host().set_disk_fault(:ok)
    wait(10s)
    expect published(start) == ["0: depok dead 7.0", "1: depok dead"]
  })
}

test "a damaged position stops a merger and the board, but not show" with scenarios {
  with_tool(() => {
    start = merge_among_stray_files()
    earlier = read_file("room/timeline.jsonl")
    write_file("room/position", "damaged")
    command = each("board room", "merge room --from {start}", "merge room --once --from {start}")
    expect run_command(command)
      == CommandResult { exit_code: 1, stderr: "gauges: the position file is damaged\n" }
    expect read_file("room/timeline.jsonl") == earlier and read_file("room/position") == "damaged"
    expect run_command("show room").exit_code == 0
  })
}

test "whatever stops a merger, the next publishes everything once" with scenarios {
  with_tool(() => {
    start = prepare_backlog()

    // With this limit, a failed read makes the merger wait, and doesn't close any minutes.
    _ = simulate(() => run_command("merge room --once --lateness 1000h"))

    // A power cut can leave zeros where bytes hadn't been synced. Nobody has seen those.
    seen = read_file("room/timeline.jsonl") else ""
    expect run_command("merge room --once") == CommandResult {}
    power_loss()
    expect_backlog_once(start)
    expect (read_file("room/timeline.jsonl") else "").starts_with(seen.cut(0).0)
  })
}

test "three mergers at once publish everything once" with scenarios {
  with_tool(() => {
    start = prepare_backlog()
    sim.set_max_delay(4s)
    codes = simulate(only: [:slow], () => {
      tasks.map_index(3, _ => run_command("merge room --once").exit_code)
    })

    expect codes.has(0) and codes.all(code => code is 0 | 3)
    expect_backlog_once(start)
  })
}

type Offset = Int where -2 <= it <= 2
type Action = report(minutes_from_now: Offset) | pass_time | kill_leader | cut_power
type Actions = List<Action> where it.size <= 12

test "each reading appears once, through any run of takeovers" (actions: Actions) with scenarios {
  with_tool(() => {
    start = next_minute()
    write_file("room/gauges/depok.log", "")
    command = "merge room --from {start}"
    var leader = start_command(command), sent = List<Moment>()
    for action in actions {
      match action {
        :report(offset) => {
          at = Clock.now().round_down(1m) + 1m * offset
          record_reading("depok", at, sent.size)
          sent.push(at)
        }
        :pass_time => wait(40s)
        :kill_leader => {
          standby = start_command(command)
          leader.signal(:kill)
          leader = standby
        }
        :cut_power => {
          power_loss()
          leader = start_command(command)
        }
      }
    }

    wait(185s)
    var found = List<Moment>(), next = start
    for entry in timeline_entries() {
      match entry {
        :minute(closed) => {
          expect closed.minute == next
          found.grow_by(closed.gauges[0].readings, next)
          next += 1m
        }
        :correction(late) => found.push(late.minute)
        :damaged_line(_) | :replaced_file(_) => panic("the gauge's file was only added to")
        :alert(_) => panic("the gauge has no thresholds")
        :retired(_) => panic("the gauge wasn't retired")
      }
    }

    expect found.sorted() == sent.sorted()
  })
}
