// Rooms that older versions of the program left still carry on.
import codec
import server/scenarios { run_command, wait, write_file }
import ../main { with_tool }
import ./helpers {
  append_directly, board_lines, merge_once, next_minute, no_minute, published, set_levels,
  start_gauge, usual_thresholds, wait_until,
}

// A room as the program left it before gauges could be faulty. Its first open minute is 09:01.
const before_faulty_gauge_file =
  "reading 2027-03-01T09:02:20Z 5\njunk\npromise 2027-03-01T10:00:00Z\n"

const before_faulty_timeline = `{"type":"damaged_line","gauge":"depok","line":2}`

const before_faulty_position = [
  "hGVT+MVV51H/YkVkZXBva4NVLWebjtMDGEFYQXJlYWRpbmcgMjAyNy0wMy0wMVQwOTowMjoyMFogNQpqdW5rCnBy",
  "b21pc2UgMjAyNy0wMy0wMVQxMDowMDowMFoKWDF7InR5cGUiOiJkYW1hZ2VkX2xpbmUiLCJnYXVnZSI6ImRlcG9r",
  "IiwibGluZSI6Mn0KAIIsol7RoQaXF98wunWgn1fDdtdiG97AygGCNgNF5IKtQkR8HgA/YEahaAYYMgFFZGVwb2vg",
  "4MD4nh4AqJsUomgGG93AygEtehAZ",
].join("")

test "an older room carries on, and the lines that it had read still count" with scenarios {
  with_tool(() => {
    start = next_minute()
    write_file("room/gauges/depok.log", before_faulty_gauge_file)
    write_file("room/timeline.jsonl", "{before_faulty_timeline}\n")
    write_file("room/position", codec.from_base64(before_faulty_position) else panic("it's base64"))
    wait(3m)
    _ = start_gauge("depok")
    wait(1m)
    merge_once(start)
    expect published(start) == [
      "damaged: depok 2", "0: depok quiet", "1: depok ok 5.0", "2: depok dead", "3: depok faulty",
    ]
  })
}

test "an older room may have no minute, which a lost position isn't taken for" with scenarios {
  with_tool(() => {
    write_file("room/timeline.jsonl", "{before_faulty_timeline}\n")
    lost = run_command("board room")
    expect lost.exit_code == 1 and lost.stderr.contains("the timeline doesn't match the position")

    write_file("room/position", codec.from_base64(before_faulty_position) else panic("it's base64"))
    expect run_command("board room") == no_minute
  })
}

// A room as the program left it before gauges had stages. It has published 09:01 and a correction,
// and holds a reading for 09:02.
const before_stages_gauge_file = [
  "reading 2027-03-01T09:01:00.000Z 700.0\n",
  "reading 2027-03-01T09:02:00.000Z 860.0\n",
  "promise 2027-03-01T09:02:00.000Z\n",
  "reading 2027-03-01T09:01:09.000Z 705\n",
].join("")

const before_stages_timeline = [
  `{"type":"minute","minute":"2027-03-01T09:01:00.000Z","gauges":[{"gauge":"depok","status":"ok",`,
  `"readings":1,"latest":{"at":"2027-03-01T09:01:00.000Z","level_cm":700.0,"rise":null}}]}`,
  "\n",
  `{"type":"correction","minute":"2027-03-01T09:01:00.000Z","gauge":"depok","reading":`,
  `{"at":"2027-03-01T09:01:09.000Z","level_cm":705.0,`,
  `"rise":{"cm_per_hour":2000.0,"since":"2027-03-01T09:01:00.000Z"}}}`,
  "\n",
].join("")

const before_stages_position = [
  "hGVT+MVV51H/YkVkZXBva4RkD1UtZ5uO0wAEGJRYgDk6MDE6MDAuMDAwWiA3MDAuMApyZWFkaW5nIDIwMjctMDMt",
  "MDFUMDk6MDI6MDAuMDAwWiA4NjAuMApwcm9taXNlIDIwMjctMDMtMDFUMDk6MDI6MDAuMDAwWgpyZWFkaW5nIDIw",
  "MjctMDMtMDFUMDk6MDE6MDkuMDAwWiA3MDUKWMh7InR5cGUiOiJjb3JyZWN0aW9uIiwibWludXRlIjoiMjAyNy0w",
  "My0wMVQwOTowMTowMC4wMDBaIiwiZ2F1Z2UiOiJkZXBvayIsInJlYWRpbmciOnsiYXQiOiIyMDI3LTAzLTAxVDA5",
  "OjAxOjA5LjAwMFoiLCJsZXZlbF9jbSI6NzA1LjAsInJpc2UiOnsiY21fcGVyX2hvdXIiOjIwMDAuMCwic2luY2Ui",
  "OiIyMDI3LTAzLTAxVDA5OjAxOjAwLjAwMFoifX19Chi2giyiXtGhB5cX3zC6dReGoJ9Xw3bXYhvewMoBgjYDReSC",
  "rUJEfB4AEi9FoWgGGZghAUVkZXBva4KtQkR8HkDfJEKhaAYZihuDOIs06S3wAGAeQN8kQqFoBh5A3yRCoWgGwFPx",
  "4BvewMoBEvNmNw==",
].join("")

test "a room from before stages has a board, and its open minutes are judged" with scenarios {
  with_tool(() => {
    start = next_minute()
    wait(1m)
    write_file("room/gauges/depok.log", before_stages_gauge_file)
    write_file("room/timeline.jsonl", before_stages_timeline)
    write_file("room/position", codec.from_base64(before_stages_position) else panic("it's base64"))
    set_levels("depok")
    row = "depok no stage 705.0 cm at 2027-03-01 09:01 UTC no trend ok {usual_thresholds}"
    expect board_lines() == ["2027-03-01 09:01 UTC", row]
    merge_once(start)
    expect board_lines() == ["2027-03-01 09:01 UTC", row]

    append_directly("depok", "reading {start + 70s} 710\n")
    wait(1m)
    merge_once(start)
    expect published(start)[2..] == ["1: depok dead 710.0", "alert 1: depok none to 2"]
    expect board_lines()[1].starts_with("depok SIAGA 2 710.0 cm at 2027-03-01 09:02 UTC")
  })
}

// The position that the program saved at 09:01, before readings could be backdated, for these
// files. Its one batch has `depok`'s correction, and `karet`'s reading as too far ahead.
const before_backdating_files: List<(Text, Text)> = [
  ("depok", "promise 2027-03-01T09:01:00Z\nreading 2027-03-01T02:01:00Z 990\n"),
  ("karet", "reading 2027-03-01T09:07:00Z 5\n"),
  ("pluit", "promise 2027-03-01T09:01:00Z\n"),
]

const before_backdating_position = [
  "R1JJTwAAAEqCMXksosAxUqMGdxLcHt8wPj9Amuuy4IKtQkR8HgAPkmObaAYZrCZFZGVwb2sA4ODg4EVrYXJldADg",
  "4ODgRXBsdWl0AODgF95ZS4RlU/jFVedR/2ZFZGVwb2uEZA9VLWebjtMAAhg+WD5wcm9taXNlIDIwMjctMDMtMDFU",
  "MDk6MDE6MDBaCnJlYWRpbmcgMjAyNy0wMy0wMVQwMjowMTowMFogOTkwCkVrYXJldIRkD1UtZ5uO0wABGB9YH3Jl",
  "YWRpbmcgMjAyNy0wMy0wMVQwOTowNzowMFogNQpFcGx1aXSEZA9VLWebjtMAARgdWB1wcm9taXNlIDIwMjctMDMt",
  "MDFUMDk6MDE6MDBaCljEeyJ0eXBlIjoiY29ycmVjdGlvbiIsIm1pbnV0ZSI6IjIwMjctMDMtMDFUMDI6MDE6MDAu",
  "MDAwWiIsImdhdWdlIjoiZGVwb2siLCJyZWFkaW5nIjp7ImF0IjoiMjAyNy0wMy0wMVQwMjowMTowMC4wMDBaIiwi",
  "bGV2ZWxfY20iOjk5MC4wLCJyaXNlIjpudWxsfX0KeyJ0eXBlIjoiZGFtYWdlZF9saW5lIiwiZ2F1Z2UiOiJrYXJl",
  "dCIsImxpbmUiOjF9CgCDMXksol7RwDFSowsLBHcSlxffMD4/unUXhqCf67JXw3bXgTufoQKtQkR8HgAPkmObaAYZ",
  "rCbgYEVkZXBvawCCrUJEfB4AD5Jjm2gGGawmgziLNOkt8ABgHgAPkmObaAYeAA+SY5toBuDA+J7ggTufYOBgRWth",
  "cmV0AOCDOIs06S3wAWDg4ODA+J7ggTufYOBgRXBsdWl0AOCDOIs06S3wAGDg4ODA+J4eAIubQaFoBhvdwMoBKXg9",
  "Qg==",
].join("")

test "an older room's lines count for backdating, and a faulty gauge stays so" with scenarios {
  with_tool(() => {
    start = next_minute()
    for (name, _) in before_backdating_files { _ = start_gauge(name) }
    wait_until(start + 8m)
    write_file(
      "room/position",
      codec.from_base64(before_backdating_position) else panic("it's base64"),
    )
    for (name, lines) in before_backdating_files {
      backdated = if name == "pluit" { "reading {start - 7h} 980\n" } else { "" }
      write_file("room/gauges/{name}.log", "{lines}{backdated}promise {start + 8m}\n")
    }

    merge_once(start)
    expect published(start)
      == ["late -420: depok 990.0", "damaged: karet 1", "late -420: pluit 980.0"]
        + List.filled_by(8, minute => "{minute}: depok faulty, karet faulty, pluit faulty")
  })
}
