// Prints the timeline for people, with a row for each gauge in each minute.
import io
import json
import printf
import streams
import system
import zone { Zone }
import ./records { Centimeters }
import ./stages { Stage }
import ./timeline { Entry, Measurement, Status }

pub data BadEntry { line_number: Int }

// A last line that has no end is still being written, and is left out.
pub fn print(path: Path, local: Zone) {
  file = io.open(path)
  var lines = streams.LineReader.new(system.no_limit)
  io.with_stdout(
    add => while file.next_line(edit lines) and lines.line_with_ending().ends_with("\n") {
      entry = json.decode<Entry>(lines.line()) catch _ {
        fail BadEntry { line_number: lines.number }
      }

      add(describe(entry, local))
    }
  )
}

// Whatever needs an operator's attention is in capitals.
pub table label(status: Status) -> Str {
  :ok         => "ok"
  :quiet      => "quiet"
  :faulty     => "FAULTY"
  :overdue    => "OVERDUE"
  :dead       => "DEAD"
  :unreadable => "UNREADABLE"
}

pub table stage_label(stage: Stage?) -> Str {
  some(1) => "SIAGA 1"
  some(2) => "SIAGA 2"
  some(3) => "SIAGA 3"
  some(4) => "normal"
  none    => "no stage"
}

fn describe(entry: Entry, local: Zone) -> Text {
  match entry {
    :minute(closed) => {
      minute = clock_time(closed.minute, local)
      if closed.gauges.is_empty() { return "{minute}  NO GAUGES\n" }
      closed.gauges
        .map(report => row(minute, report.gauge, report.latest, label(report.status)))
        .join("")
    }
    :correction(late) =>
      row(clock_time(late.minute, local), late.gauge, late.reading, "LATE CORRECTION")
    :damaged_line(damaged) => "DAMAGED: line {damaged.line} of {printable(damaged.gauge)}'s file\n"
    :replaced_file(replaced) =>
      "REPLACED: {printable(replaced.gauge)}'s file is being read from its start\n"
    :retired(retired) => "RETIRED: {printable(retired.gauge)} has been taken out of service\n"
    :alert(alert) => {
      judged = Measurement { at: alert.at, level_cm: alert.level_cm, rise: none }
      change = "ALERT: {stage_label(alert.from)} to {stage_label(alert.to)}"
      row(clock_time(alert.minute, local), alert.gauge, judged, change)
    }
  }
}

fn row(minute: Str, gauge: Str, measurement: Measurement?, remark: Str) -> Text {
  level = if measurement is some(known) { "{known.level_cm} cm" } else { "no reading" }
  rate = if measurement?.rise is some(rise) { rate_text(rise.cm_per_hour) } else { "" }
  "{minute}  {printable(gauge).pad_end(16)} {level.pad_start(10)} {rate.pad_start(13)}  {remark}\n"
}

pub fn rate_text(cm_per_hour: Centimeters) -> Text {
  "{if cm_per_hour > 0 { "+" } else { "" }}{cm_per_hour} cm/h"
}

pub fn clock_time(minute: Moment, local: Zone) -> Text { local.format("%Y-%m-%d %H:%M %Z", minute) }

pub fn printable(name: Str) -> Text { printf.replace_control_chars(name) }
