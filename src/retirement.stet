// Retires a gauge, by adding a line to its file. That puts the retirement in order with the gauge's
// other lines, and a merger takes it in once, as it does them.
import io
import streams
import system
import ./backward
import ./gauge_writer { HasAnotherWriter, give_up, open_log, spoil_torn_line }
import ./life_lock
import ./position_file
import ./records { Record }
import ./room { NoSuchGauge, Room }

pub fn retire(room: Room, gauge: Str) {
  // It only adds to this gauge's file, and only if that was there and no writer had it locked.
  claim never uses files except [
    files.read,
    io.open_appender,
    io.Appender.add,
    io.Appender.sync,
    life_lock.is_held,
    life_lock.keep_writers_out,
  ]

  claim before io.open_appender(opened, _, _, is_append_only) {
    opened == room.gauge_file(gauge) and is_append_only and io.exists(opened) returned true
  }

  claim before io.Appender.add(_, _) {
    life_lock.keep_writers_out(room.gauge_file(gauge)) returned _
  }

  // A merger never finds the gauge alive because of it.
  claim before Disk.lock(_, _, _, mode) { mode is not :exclusive }

  claim if succeeds {
    io.Appender.sync returned _ or position_file.has_retired returned true
  }

  path = room.gauge_file(gauge)
  if not io.exists(path) {
    if position_file.has_retired(room.position(), gauge) { return }
    fail NoSuchGauge {}
  }

  // This keeps out recorders and other retirements, and the second lock any other writer.
  var log = wait_for_turn(path)
  _lock = life_lock.keep_writers_out(path) catch e { give_up(e) }

  is_retired = match last_line(log.file, log.size) {
    some(line) => is_retirement(line)
    none => position_file.has_retired(room.position(), gauge)
  }

  if not is_retired {
    spoil_torn_line(edit log)
    log.add(Record.retired(Clock.now()).line())
  }

  // A line that's there already may be from a run that was killed before its sync.
  log.sync()
}

// Whoever has the turn may only be another retirement on a slow disk.
fn wait_for_turn(path: Path) -> io.Appender {
  loop {
    return open_log(path) catch io.Error { reason: :busy, .. } {
      if life_lock.is_held(io.open(path)) { fail HasAnotherWriter {} }
      continue
    }
  }
}

fn is_retirement(line: [u8]) -> Bool {
  (records.parse(line) is :retired(_)) catch _ { false }
}

// A line counts only once it has its newline.
fn last_line(file: io.File, end: Size) -> List<u8>? {
  var lines = streams.ReverseLineReader.new(end, system.no_limit)
  while backward.next_line(file, edit lines) {
    if lines.line_with_ending().ends_with("\n") { return copy lines.line_with_ending() }
  }

  none
}
