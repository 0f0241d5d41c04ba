// These tests run the real main on a simulated machine.
import server/scenarios { CommandResult, read_file, run_command, start_command, wait, write_file }

fn with_tool(scene: fn()) { scenarios.run(main, autostart: false, scene) }

const reading = "reading 2027-01-07T03:00:20.000Z 612.5\n"
const promise = "promise 2027-01-07T03:01:00.000Z\n"

test "a recorder keeps the good lines, and reports the others" with scenarios {
  with_tool(() => {
    result = run_command("record room depok", input: "{reading}\nrain\n{promise}reading now 61")
    expect result.exit_code == 1
    expect result.stderr.lines() == [
      "gauges: line 3 wasn't recorded: expected `reading TIME LEVEL` or `promise TIME`",
      "gauges: line 5 wasn't recorded: the line has no end, so it may have been cut short",
    ]
    expect read_file("room/gauges/depok.log") == "{reading}{promise}"
  })
}

test "a gauge has one recorder at a time" with scenarios {
  with_tool(() => {
    first = start_command("record room depok")
    first.type_text(reading[..20])
    wait(1s)
    first.type_text(reading[20..])
    expect run_command("record room depok", input: promise)
      == CommandResult { exit_code: 3, stderr: "gauges: depok already has a recorder\n" }

    first.signal(:kill)
    expect run_command("record room depok", input: promise) == CommandResult {}
    expect read_file("room/gauges/depok.log") == "{reading}{promise}"
  })
}

test "half of a level doesn't become a reading when its recorder starts again" with scenarios {
  with_tool(() => {
    write_file("room/gauges/depok.log", "reading 2027-01-07T03:00:20Z 61")
    expect run_command("record room depok", input: promise) == CommandResult {}
    expect read_file("room/gauges/depok.log") == "reading 2027-01-07T03:00:20Z 61 (torn)\n{promise}"
  })
}

test "a gauge's name can't lead out of the room" with scenarios {
  with_tool(() => {
    expect run_command("record room {each("../x", ".x", "a/b")}").exit_code == 2
  })
}
