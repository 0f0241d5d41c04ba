// `gauges record`: what it writes, what it refuses, and its lock.
import time
import server/scenarios {
  CommandResult, power_loss, read_file, read_file_bytes, run_command, start_command, wait,
  write_file,
}
import ../main { with_tool }
import ./helpers {
  merge_once, next_minute, published, remove_file, sample_promise, sample_reading, start_gauge,
  timeline_entries, wait_until,
}

// The gauge's file, with `now` for the time of a restart in the last second.
fn file_after_restart(gauge: Str) -> Text {
  (read_file("room/gauges/{gauge}.log") else "").split('\n')
    .map(line => {
      is_recent = line.strip_prefix("restart ") is some(word)
        and time.parse(word) is some(at)
        and Clock.now() - 1s < at <= Clock.now()
      if is_recent { "restart now" } else { "{line}" }
    })
    .join("\n")
}

test "a recorder keeps the good lines, and marks and reports the others" with scenarios {
  with_tool(() => {
    result = run_command(
      "record room depok",
      input: "{sample_reading}\nrain\n{sample_promise}reading now 61",
    )
    expect result.exit_code == 1
    expect result.stderr.lines() == [
      "gauges: line 3 wasn't recorded: expected `reading TIME LEVEL` or `promise TIME`",
      "gauges: line 5 wasn't recorded: the line has no end, so it may have been cut short",
    ]
    expect read_file("room/gauges/depok.log")
      == "{sample_reading}refused rain\n{sample_promise}refused reading now 61\n"
  })
}

test "a gauge has one recorder at a time" with scenarios {
  with_tool(() => {
    first = start_command("record room depok")
    first.type_text(sample_reading[..20])
    wait(1s)
    first.type_text(sample_reading[20..])
    expect run_command("record room depok", input: sample_promise)
      == CommandResult { exit_code: 3, stderr: "gauges: depok already has a recorder\n" }

    first.signal(:kill)
    expect run_command("record room depok", input: sample_promise) == CommandResult {}
    expect file_after_restart("depok") == "{sample_reading}restart now\n{sample_promise}"
  })
}

test "half of a level doesn't become a reading when its recorder starts again" with scenarios {
  with_tool(() => {
    write_file("room/gauges/depok.log", "reading 2027-01-07T03:00:20Z 61")
    expect run_command("record room depok", input: sample_promise) == CommandResult {}
    expect file_after_restart("depok")
      == "reading 2027-01-07T03:00:20Z 61 (torn)\nrestart now\n{sample_promise}"
  })
}

test "what a recorder has taken outlasts a power cut" with scenarios {
  with_tool(() => {
    start_gauge("depok").type_text(sample_reading)
    wait(1s)
    power_loss()
    expect read_file("room/gauges/depok.log") == sample_reading
  })
}

test "a gauge's name can't lead out of the room" with scenarios {
  with_tool(() => {
    expect run_command("record room {each("../x", ".x", "a/b")}").exit_code == 2
  })
}

test "a recorder whose file is taken away exits" with scenarios {
  with_tool(() => {
    depok = start_gauge("depok")
    depok.type_text(sample_reading)
    wait(1s)
    remove_file("room/gauges/depok.log")
    depok.type_text(sample_reading)
    wait(1s)
    expect depok.exit_code() == 1
  })
}

test "a last line with no end is marked, and gives no level" with scenarios {
  with_tool(() => {
    start = next_minute()
    wait_until(start + 10m + 30s)
    input = "reading {start + 9m + 20s} 61"
    expect run_command("record room depok", input).exit_code == 1
    merge_once(start + 9m)
    expect published(start) == ["damaged: depok 1", "9: depok dead"]
  })
}

// Whatever surrounds it here, a reading is refused. Some of these end a line for other programs.
table Noise       | bytes: List<u8> {
  word            | [' ', 'x', ' ']
  carriage_return | ['\r', 'x', '\r']
  byte_order_mark | [0xef, 0xbb, 0xbf]
  not_utf8        | [0xff]
  zero            | [0]
}

type InputLine = good | blank | only(Noise) | before_reading(Noise) | after_reading(Noise)
type InputLines = List<InputLine> where it.size <= 8

test "each refused line is kept and marked once, and gives no level" (
  lines: InputLines,
  has_last_newline: Bool,
) with scenarios {
  with_tool(() => {
    start = next_minute()
    good = "reading {start} 5"
    var input = List<u8>(), refused = List<List<u8>>(), readings = 0
    for index, line in lines {
      text: List<u8> = match line {
        :good => copy good.bytes
        :blank => [' ', '\r']
        :only(noise) => noise.bytes
        :before_reading(noise) => concat([noise.bytes, good])
        :after_reading(noise) => concat([good, noise.bytes])
      }

      is_finished = has_last_newline or index < lines.size - 1
      input.extend(text)
      if is_finished { input.push('\n') }
      if line is :good and is_finished {
        readings += 1
      } else if line is not :blank {
        refused.push(text)
      }
    }

    recorded = run_command("record room depok", input)
    expect recorded.exit_code == if refused.is_empty() { 0 } else { 1 }
    expect recorded.stderr.lines().size == refused.size

    merge_once(start)
    wait(1m)
    merge_once(start)
    (entries, file) = (timeline_entries(), read_file_bytes("room/gauges/depok.log") else [])
    expect entries.size == refused.size + 1
    expect entries.last() is some(:minute(closed)) and closed.gauges[0].readings == readings
    for index, text in refused {
      expect entries[index] is :damaged_line(damaged)
        and file.split('\n').get(damaged.line - 1) is some(kept)
        and kept.ends_with(text)
    }
  })
}
