// Prints how the rivers stand now.
import io
import json
import streams
import system
import zone { Zone }
import ./backward
import ./position_file
import ./room { Room }
import ./show { clock_time, label, printable, rate_text, stage_label }
import ./summary { Standing }
import ./thresholds { ThresholdReader }
import ./timeline { ClosedMinute, Entry, Status }
import ./position { Damage }

pub data NothingPublished {}

const stale_after = 10m

type Row { standing: Standing, status: Status }

pub fn print(room: Room, local: Zone) {
  // It changes nothing, and takes no lock that a merger could wait for.
  claim never uses files except [files.read]

  // The size comes first, so that the position accounts for all of that much.
  size = io.stat(room.timeline())?.size else 0
  saved = position_file.load_summary(room.position()) else {
    if size > 0 { fail Damage.mismatch }
    fail NothingPublished {}
  }

  closed = match saved.last_minute {
    :closed(minute) => minute
    :none_yet => fail NothingPublished {}
    :unknown => find_last_minute(room.timeline(), size) else fail NothingPublished {}
  }

  // The thresholds may have been set since a merger last ran.
  var rows = rows_of(closed, saved.gauges), reader = ThresholdReader.new(room)
  for edit row in rows {
    row.standing.thresholds = reader.current(row.standing.name, row.standing.thresholds)
  }

  lines = rows.map(row => row.line(local))
  io.write_stdout(heading(closed.minute, Clock.now(), local) + lines.join(""))
}

// Searches back from `end`. The last batch may have lines that are unfinished, or lost to a power
// cut.
fn find_last_minute(path: Path, end: Size) -> ClosedMinute? {
  file = io.open(path)
  var lines = streams.ReverseLineReader.new(end, system.no_limit)
  while backward.next_line(file, edit lines) {
    // There may be millions of corrections, which would take too long to decode.
    if not lines.line().starts_with(`{"type":"minute"`) { continue }
    entry = json.decode<Entry>(lines.line()) catch _ { continue }
    if entry is :minute(closed) { return closed }
  }

  none
}

// The worst stage comes first, and gauges with none last. Ties stay in the minute's order.
fn rows_of(closed: ClosedMinute, gauges: [Standing]) -> List<Row> {
  rows = closed.gauges.map(report => {
    standing = gauges.first_where(gauge => gauge.name == report.gauge) else fail Damage.mismatch
    Row { standing, status: report.status }
  })

  rows.sorted_by(row => row.standing.stage else Int.max_value())
}

fn heading(minute: Moment, now: Moment, local: Zone) -> Text {
  is_stale = now - (minute + 1m) > stale_after
  "{clock_time(minute, local)}{if is_stale { "  STALE" } else { "" }}\n"
}

fn Row.line(self, local: Zone) -> Text {
  Standing { name, stage, newest, trend, thresholds: levels, is_retired: _ } = @standing
  reading = newest.map(known => "{known.level} cm at {clock_time(known.at, local)}")
  columns = [
    printable(name).pad_end(16),
    stage_label(stage).pad_end(8),
    (reading else "no reading").pad_start(33),
    (trend.map(rate_text) else "no trend").pad_start(12),
    label(@status).pad_end(10),
    levels.map(known => "thresholds {known.words()}") else "",
  ]
  "{columns.join("  ").trim_end()}\n"
}

test "the board is stale once its minute ended over ten minutes ago" {
  (minute, utc) = (Moment.epoch(), Zone.new_utc())
  expect heading(minute, minute + 11m, utc) == "1970-01-01 00:00 UTC\n"
  expect heading(minute, minute + 11m + 1s, utc) == "1970-01-01 00:00 UTC  STALE\n"
}
