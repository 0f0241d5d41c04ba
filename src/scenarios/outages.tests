// The minutes in which a gauge had no recorder are dead, even once it's back.
import server/scenarios {
  CommandResult, power_loss, read_file, run_command, start_command, wait, write_file,
}
import ../main { with_tool }
import ./helpers {
  merge_once, next_minute, pause_at_each_file_operation, promise_and_merge, published, remove_file,
  sample_promise, send, start_gauge, statuses, wait_until,
}

test "an outage is dead, though the gauge is back before it's published" with scenarios {
  with_tool(() => {
    start = next_minute()
    first = start_gauge("depok")
    wait_until(start + 4m + 20s)
    send(first, "reading now 200\n")
    wait_until(start + 4m + 30s)
    if each(false, true) { power_loss() } else { first.signal(:kill) }

    wait_until(start + 8m + 30s)
    second = start_gauge("depok")
    wait_until(start + 10m + 30s)
    send(second, "promise now\n")
    merge_once(start + 4m)
    expect published(start) == [
      "4: depok ok 200.0", "5: depok dead", "6: depok dead", "7: depok dead", "8: depok quiet",
      "9: depok quiet",
    ]
  })
}

test "each of several outages is dead, and the silences between them are quiet" with scenarios {
  with_tool(() => {
    start = next_minute()
    wait_until(start + 20s)
    first = start_gauge("depok")
    send(first, "reading now 1\n")
    first.signal(:kill)

    wait_until(start + 3m + 10s)
    second = start_gauge("depok")
    for at in [3m + 20s, 5m + 20s] {
      wait_until(start + at)
      send(second, "reading now 2\n")
    }

    second.signal(:kill)

    wait_until(start + 8m + 10s)
    third = start_gauge("depok")
    wait_until(start + 9m + 20s)
    send(third, "reading now 3\npromise {start + 10m}\n")
    wait_until(start + 10m + 30s)
    merge_once(start)
    expect statuses().join(" ") == "ok dead dead ok quiet ok dead dead quiet ok"
  })
}

test "a restart leaves the gauge's promise in force" with scenarios {
  with_tool(() => {
    start = next_minute()
    write_file("room/gauges/depok.log", "promise {start + 2m}\n")
    wait(1m)
    _ = start_gauge("depok")
    wait(2m)
    merge_once(start)
    expect statuses() == ["dead", "quiet"]
  })
}

test "a minute in an outage is overdue if its gauge is back but hasn't promised" with scenarios {
  with_tool(() => {
    start = next_minute()
    write_file("room/gauges/depok.log", "promise {start}\n")
    wait(2m)
    _ = start_gauge("depok")
    wait(4m)
    merge_once(start)
    expect statuses() == ["overdue"]
  })
}

test "an outage isn't quiet, at whatever point of the restart a merger looks" with scenarios {
  with_tool(() => {
    start = next_minute()
    write_file("room/gauges/depok.log", "promise {start + 1h}\n")
    was_moved = each(false, true)
    if was_moved {
      merge_once(start - 1m)
      remove_file("room/gauges/depok.log")
    }

    wait(2m)
    _ = pause_at_each_file_operation(
      fewer_than: 50,
      timeout: 5s,
      () => send(start_gauge("depok"), "\n"),
      () => merge_once(start),
    )
    merge_once(start)
    expect statuses() == List.filled(if was_moved { 3 } else { 2 }, "dead")
  })
}

test "an outage is dead, though the gauge comes back in a new or empty file" with scenarios {
  with_tool(() => {
    (start, depok) = (next_minute(), start_gauge("depok"))
    write_file("room/gauges/pluit.log", "")
    _ = start_command("merge room")
    wait_until(start + 20s)
    expect run_command("record room karet", input: "reading now 400\n") == CommandResult {}
    wait_until(start + 1m)
    send(depok, "promise {start + 1m}\n")
    wait(2s)
    expect published(start) == ["0: depok quiet, karet dead 400.0, pluit dead"]
    remove_file("room/gauges/karet.log")

    wait_until(start + 4m + 2s)
    for name in ["karet", "pluit"] { send(start_gauge(name), "reading now 410\npromise now\n") }
    wait_until(start + 4m + 10s)
    send(depok, "promise now\n")
    wait(2s)
    expect published(start)[1..]
      == ["replaced: karet"] + [1, 2, 3].map(n => "{n}: depok quiet, karet dead, pluit dead")
  })
}

test "a recorder has restarted in an empty file, but not in a new gauge's first" with scenarios {
  with_tool(() => {
    start = next_minute()
    write_file("room/gauges/pluit.log", "")
    wait_until(start + 3m + 10s)
    gauges = [start_gauge("baru"), start_gauge("pluit")]
    wait_until(start + 5m + 10s)
    for gauge in gauges { send(gauge, "promise now\n") }
    wait_until(start + 5m + 30s)
    merge_once(start + 1m)
    expect published(start) == [
      "1: baru quiet, pluit dead",
      "2: baru quiet, pluit dead",
      "3: baru quiet, pluit quiet",
      "4: baru quiet, pluit quiet",
    ]
  })
}

test "a recorder has restarted if the position has its gauge, though no minute does"
    with scenarios {
  with_tool(() => {
    start = next_minute()
    write_file("room/gauges/karet.log", "reading {start - 40s} 400\n")
    wait_until(start + 10s)
    merge_once(start)
    expect published(start) == ["late -1: karet 400.0"]

    remove_file("room/gauges/karet.log")
    wait_until(start + 1m + 1s)
    send(start_gauge("karet"), "promise now\n")
    wait_until(start + 1m + 5s)
    merge_once(start)
    expect published(start)[1..] == ["replaced: karet", "0: karet dead"]
  })
}

test "a new gauge hasn't restarted, at whatever point of its start a merger lists it"
    with scenarios {
  with_tool(() => {
    start = next_minute()
    wait(1m)
    _ = pause_at_each_file_operation(
      fewer_than: 50,
      timeout: 5s,
      () => send(start_gauge("depok"), sample_promise),
      () => merge_once(start),
    )
    wait(1s)
    expect read_file("room/gauges/depok.log") == sample_promise
  })
}

// What's left of a gauge's file while it has no recorder.
type Remains = whole | emptied | nothing
type Shift = change_recorder(Remains, is_power_cut: Bool) | report | pass_time | merge
type Shifts = List<Shift> where it.size <= 10

test "no minute without a recorder is quiet, whatever becomes of the file" (shifts: Shifts)
    with scenarios {
  with_tool(() => {
    (start, path) = (next_minute(), "room/gauges/depok.log")
    var depok = start_gauge("depok"), first_attended = 0, unattended = List<Int>()
    wait(1m)
    promise_and_merge(depok, start)
    for shift in shifts + [:pass_time, :merge] {
      match shift {
        :change_recorder(remains, is_power_cut) => {
          if is_power_cut { power_loss() } else { depok.signal(:kill) }
          if remains is not :whole { remove_file(path) }
          if remains is :emptied { write_file(path, "") }
          unattended.push((next_minute() - start) / 1m)
          first_attended = (next_minute() - start) / 1m
          depok = start_gauge("depok")
          wait(1s)
        }
        :report => send(depok, "reading now 5\n")
        :pass_time => wait(2m)
        :merge => promise_and_merge(depok, start)
      }
    }

    found = statuses()
    expect unattended.all(minute => found[minute] == "dead")
    expect found[first_attended..].all(status => status is "ok" | "quiet")
  })
}
