// What commands other than the merger need of a position. It stays small, however long a backlog
// the position holds.
import bytes { Bytes }
import ./gauge { Gauge }
import ./merge { LastMinute, Merge }
import ./records { Centimeters, Reading }
import ./stages { Stage, Thresholds }

pub data Summary { last_minute: LastMinute, gauges: List<Standing> }
pub Summary is Bytes { is_saved = true }

pub data Standing {
  name: Text,
  stage: Stage?,
  newest: Reading?,
  trend: Centimeters?,  // for each hour
  thresholds: Thresholds?,
  is_retired: Bool = false,
}

pub fn Summary.of(merge: Merge) -> Summary {
  Summary { last_minute: merge.last_minute, gauges: merge.gauges.map(standing_of) }
}

fn standing_of(gauge: Gauge) -> Standing {
  Standing {
    name: gauge.name,
    stage: gauge.stage,
    newest: gauge.baseline,
    trend: gauge.trend(),
    thresholds: gauge.thresholds,
    is_retired: gauge.is_retired,
  }
}
