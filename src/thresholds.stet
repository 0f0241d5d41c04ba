// The files that hold the gauges' thresholds. Each gauge has its own, which is replaced whole, so
// nobody needs a lock to set or read them.
import io
import ./room { NoSuchGauge, Room }
import ./stages { Thresholds }

// This is far more than three levels take. A stray file mustn't use up a merger's memory.
const max_file_bytes = 4096

pub fn set(room: Room, gauge: Str, levels: Thresholds) {
  // It changes only this gauge's thresholds, and nothing at all if there's no such gauge.
  claim never uses files except [files.read, io.make_folders, io.save]
  claim before io.make_folders(_, _) { io.exists(room.gauge_file(gauge)) returned true }
  claim before io.save(path, _, is_durable) {
    path == room.thresholds_file(gauge) and is_durable and io.make_folders returned _
  }

  if not io.exists(room.gauge_file(gauge)) { fail NoSuchGauge {} }

  io.make_folders(room.thresholds_folder())
  io.save(room.thresholds_file(gauge), "{levels.words()}\n")
}

// `unreadable` has the gauges that it has warned of, and hasn't been able to read since.
pub type ThresholdReader { room: Room, unreadable: Set<Text> = Set() }

pub fn ThresholdReader.new(room: Room) -> ThresholdReader { ThresholdReader { room } }

pub fn ThresholdReader.current(edit self, gauge: Str, last_known: Thresholds?) -> Thresholds? {
  claim never fails
  claim result == last_known or any load(_) returned levels { result == levels }

  levels = load(@room.thresholds_file(gauge)) catch e {
    were_never_set = e.reason is :missing and last_known is none
    if not were_never_set and not @unreadable.has(gauge) {
      Log.line("gauges: can't read {gauge}'s thresholds, so keeping the last known: {e}")
      @unreadable.add(gauge)
    }

    return last_known
  }

  _ = @unreadable.swap_remove(gauge)
  levels
}

fn load(path: Path) -> Thresholds {
  // Reading a pipe could stop the timeline for good.
  file = io.open(path)
  if file.stat().kind is not :file { fail file.error(:not_file) }

  parse_file(file.read_all(max_file_bytes)) else fail file.error(:invalid)
}

// Without its newline, the last level may have been cut short.
fn parse_file(contents: [u8]) -> Thresholds? {
  line = try contents.strip_suffix("\n")
  Thresholds.parse(try line.utf8())
}

test "thresholds read back, but not if they're cut short" (levels: Thresholds, cut: u8) {
  line = "{levels.words()}\n"
  expect parse_file(line) == levels
  expect parse_file(line[..Int(cut) % line.size]) is none
}
