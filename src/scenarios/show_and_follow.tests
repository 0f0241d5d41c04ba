// `gauges show` and `gauges follow`, which print the timeline.
import sim
import server/scenarios {
  CommandResult, main_host, read_file, run_command, start_command, wait, write_file,
}
import ../main { with_tool }
import ./helpers {
  expect_backlog_once, merge_among_stray_files, merge_once, prepare_backlog, remove_file,
}

const sample_timeline = """
  \{"type":"minute","minute":"2027-01-07T03:00:00Z","gauges":[]}
  \{"type":"damaged_line","gauge":"depok","line":4}
  \{"type":"minute","minu
  """

test "show leaves out a line that's being written, and reports a damaged one" with scenarios {
  with_tool(() => {
    write_file("room/timeline.jsonl", sample_timeline)
    stdout = "2027-01-07 03:00 UTC  NO GAUGES\nDAMAGED: line 4 of depok's file\n"
    expect run_command("show room") == CommandResult { stdout }

    write_file("room/timeline.jsonl", "{sample_timeline}\n")
    stderr = "gauges: line 3 of the timeline is damaged\n"
    expect run_command("show room") == CommandResult { exit_code: 1, stdout, stderr }
  })
}

test "show and the board refuse a misspelt time zone" with scenarios {
  with_tool(() => {
    _ = merge_among_stray_files()
    refused = run_command("TZ=Asia/Jakrata {each("show", "board")} room")
    expect refused.exit_code == 2 and refused.stdout == ""
    expect refused.stderr.contains("Asia/Jakrata")
  })
}

test "follow waits for a timeline, and doesn't repeat a batch that's renewed" with scenarios {
  with_tool(() => {
    follower = start_command("follow room")
    wait(5s)
    expect main_host().edit_disk(disk => not disk.folders.has("room"))

    start = prepare_backlog()
    expect read_file("room/timeline.jsonl") == follower.stdout()
    write_file("room/.syncing", "")
    merge_once(start)
    wait(2s)
    expect_backlog_once(start)
    expect read_file("room/timeline.jsonl") == follower.stdout()
    expect follower.exit_code() is none and follower.stderr() == ""
  })
}

// What can happen to the timeline's file. Each number picks a place in it.
type Upset = write_up_to(u8) | lose_to_zeros(from: u8, count: u8) | swap_for_copy | vanish
type Upsets = List<Upset> where it.size <= 12

test "follow prints each whole line once, whatever happens to the file" (upsets: Upsets)
    with scenarios {
  with_tool(() => {
    (path, whole) = ("room/timeline.jsonl", List.filled_by(9, line => "line {line}\n").join(""))
    follower = start_command("follow room")
    var file = List<u8>(), expected = ""
    for upset in upsets + [:write_up_to(u8(whole.size))] {
      match upset {
        :write_up_to(size) => file = copy whole.bytes[..Int(size) % (whole.size + 1)]
        :lose_to_zeros(from, count) => for at in 0..file.size {
          if 0 <= at - Int(from) % file.size < count { file[at] = 0 }
        }
        :swap_for_copy | :vanish => remove_file(path)
      }

      if upset is not :vanish { write_file(path, file) }
      wait(2s)
      for size in expected.size..=whole.size {
        if whole[..size].ends_with("\n") and file.starts_with(whole[..size]) {
          expected = whole[..size]
        }
      }

      expect follower.stdout() == expected
    }
  })
}

test "follow prints everything once, wherever a renewal stalls" with scenarios {
  with_tool(() => {
    start = prepare_backlog()
    follower = start_command("follow room")
    wait(1s)

    // Without hard links, the file that has the timeline's name is the one that's cut.
    has_links = each(false, true)
    main_host().edit_disk(disk => { disk.supports_links = has_links })
    write_file("room/.syncing", "")
    sim.set_max_delay(10ms)  // This applies to the follower too, which has two seconds.
    expect simulate(only: [:slow], () => run_command("merge room --once").exit_code) == 0
    wait(2s)
    expect_backlog_once(start)
    expect read_file("room/timeline.jsonl") == follower.stdout()
  })
}

test "follow prints nothing of a new timeline, and says so once" with scenarios {
  with_tool(() => {
    write_file("room/timeline.jsonl", "old\n")
    follower = start_command("follow room")
    wait(2s)
    write_file("room/timeline.jsonl", "a new one\n")
    wait(2s)
    expect follower.stdout() == "old\n"
    expect follower.stderr() == "gauges: waiting, since the timeline is damaged or was replaced\n"
  })
}

test "follow exits if the timeline is a folder" with scenarios {
  with_tool(() => {
    write_file("room/timeline.jsonl/stray", "")
    followed = run_command("follow room")
    expect followed.exit_code == 1 and followed.stdout == ""
    expect followed.stderr.contains("timeline.jsonl")
  })
}
