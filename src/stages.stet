// The Siaga stages, and the levels at which a gauge reaches them.
import cli
import ./records { Level }

// A gauge reaches each stage at or above its level.
pub data Thresholds { siaga_3: Level, siaga_2: Level, siaga_1: Level }
  where siaga_3 < siaga_2 < siaga_1, "each level has to be above the one before"

pub Thresholds is cli.Cli {
  siaga_3 as "SIAGA3", siaga_2 as "SIAGA2", siaga_1 as "SIAGA1"
}

pub fn Thresholds.words(self) -> Text { "{@siaga_3} {@siaga_2} {@siaga_1}" }

pub fn Thresholds.parse(text: Str) -> Thresholds? {
  levels = text.words().map(word => records.parse_level(word)) catch _ { return none }
  [siaga_3, siaga_2, siaga_1] = levels else return none
  if siaga_3 < siaga_2 < siaga_1 { Thresholds { siaga_3, siaga_2, siaga_1 } } else { none }
}
