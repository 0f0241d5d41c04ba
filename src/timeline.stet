// What's published. The timeline has one line of JSON for each Entry.
import json { Json }
import ./records { Centimeters, Level }
import ./stages { Stage }

pub type Entry =
  | minute(ClosedMinute)
  | correction(Correction)
  | damaged_line(DamagedLine)
  | replaced_file(ReplacedFile)
  | alert(Alert)
  | retired(Retirement)

pub Entry is Json { tag = :member("type") }

pub data ClosedMinute { minute: Moment, gauges: List<Report> }

// `latest` is the last of the minute's readings, and none if there weren't any.
pub data Report { gauge: Text, status: Status, readings: Int, latest: Measurement? }
pub Report is Json { writes_null = true }

pub type Status =
  | ok          // It reported, and promised that there's no more.
  | quiet       // It promised that there's nothing to report.
  | faulty      // It would be quiet, but a damaged or backdated line follows its last good reading.
  | overdue     // It's alive, but hadn't promised by the lateness limit.
  | dead        // Nobody holds its lock, or the minute is in the outage before a restart.
  | unreadable  // Its file couldn't be read when the minute closed.

pub data Measurement { at: Moment, level_cm: Level, rise: Rise? }
pub Measurement is Json { writes_null = true }

// The average rate since an earlier reading. It's negative if the water is falling.
pub data Rise { cm_per_hour: Centimeters, since: Moment }

// A reading that came after its minute was closed.
pub data Correction { minute: Moment, gauge: Text, reading: Measurement }

// A line of a gauge's file that isn't a record, or is a reading from too far ahead of the clock.
pub data DamagedLine { gauge: Text, line: Int }

// A gauge's file no longer has what was read from it, and is being read from its start.
pub data ReplacedFile { gauge: Text }

// A change of stage, and the reading that caused it. `from` is none for a gauge's first stage.
pub data Alert { minute: Moment, gauge: Text, from: Stage?, to: Stage, at: Moment, level_cm: Level }
pub Alert is Json { writes_null = true }

// A gauge has been taken out of service. Its coming back has no entry.
pub data Retirement { gauge: Text }

pub fn Entry.line(self) -> Text { json.encode(self) + "\n" }
