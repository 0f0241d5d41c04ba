// The Siaga stages, and the levels at which a gauge reaches them.
import cli
import ./records { Centimeters, Level }

// Siaga 4 is normal, and Siaga 1 is the worst. So a stage rises as its number goes down.
pub type Stage = Int where 1 <= it <= 4

// A gauge has to be more than this far below a threshold to fall, so ripple doesn't make it flap.
const margin: Centimeters = 10

// A gauge reaches each stage at or above its level.
pub data Thresholds { siaga_3: Level, siaga_2: Level, siaga_1: Level }
  where siaga_3 < siaga_2 < siaga_1, "each level has to be above the one before"

pub Thresholds is cli.Cli {
  siaga_3 as "SIAGA3", siaga_2 as "SIAGA2", siaga_1 as "SIAGA1"
}

// A level, in millimeters, is one stage worse than normal for each threshold that it's at or above.
pub spec fn stage_reached(thresholds: Thresholds, millimeters: Int) -> Int {
  levels = [thresholds.siaga_3, thresholds.siaga_2, thresholds.siaga_1]
  4 - levels.count(level => millimeters >= level.units)
}

pub spec fn stage_after(
  thresholds: Thresholds,
  level: Level,
  stage: Stage?,
  may_fall: Bool,
) -> Int {
  (reached, with_margin) =
    (stage_reached(thresholds, level.units), stage_reached(thresholds, level.units + 100))
  match stage {
    some(current) if may_fall and with_margin > current => with_margin
    some(current) => min(current, reached)
    none => reached
  }
}

// The stage that a level leaves a gauge in.
pub fn Thresholds.judge(self, level: Level, stage: Stage?, may_fall: Bool) -> Stage {
  claim result == stage_after(self, level, stage, may_fall)

  // No level is worse than the stage that it leaves its gauge in.
  claim result <= stage_reached(self, level.units)

  reached = @stage_at(level)
  current = stage else return reached
  if reached < current { return reached }
  if may_fall { max(current, @stage_at(level + margin)) } else { current }
}

fn Thresholds.stage_at(self, level: Centimeters) -> Stage {
  if level >= @siaga_1 { return 1 }
  if level >= @siaga_2 { return 2 }
  if level >= @siaga_3 { 3 } else { 4 }
}

pub fn Thresholds.words(self) -> Text { "{@siaga_3} {@siaga_2} {@siaga_1}" }

pub fn Thresholds.parse(text: Str) -> Thresholds? {
  levels = text.words().map(word => records.parse_level(word)) catch _ { return none }
  [siaga_3, siaga_2, siaga_1] = levels else return none
  if siaga_3 < siaga_2 < siaga_1 { Thresholds { siaga_3, siaga_2, siaga_1 } } else { none }
}
