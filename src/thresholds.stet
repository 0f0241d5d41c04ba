// The files that hold the gauges' thresholds. Each gauge has its own, which is replaced whole, so
// nobody needs a lock to set or read them.
import io
import ./room { Room }
import ./stages { Thresholds }

pub data NoSuchGauge {}

pub fn set(room: Room, gauge: Str, levels: Thresholds) {
  if not io.exists(room.gauge_file(gauge)) { fail NoSuchGauge {} }

  io.make_folders(room.thresholds_folder())
  io.save(room.thresholds_file(gauge), "{levels.words()}\n")
}
