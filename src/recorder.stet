// Copies one gauge's records from standard input to its file, and holds the file's lock meanwhile.
import io
import ./gauge_writer { give_up, open_log, spoil_torn_line }
import ./life_lock
import ./position_file
import ./records { Problem, Record }
import ./room { Room }

// Returns how many lines were refused. The system releases the lock however the process ends.
pub fn run(room: Room, gauge: Str) -> Int {
  // A merger that found the gauge alive before its restart was in the file could call it quiet.
  claim before life_lock.set_lock(_, mode) { mode is not :exclusive or announce_restart returned _ }

  // This comes first, so that if the input is the gauge's own file, it ends before what's added.
  var input = io.stdin()

  // This has to be asked before the file is made, since a merger may then find it at once.
  is_back = is_known(room, gauge)

  path = room.gauge_file(gauge)
  var log = open_log(path) catch e { give_up(e) }
  _lock = life_lock.hold(path, () => announce_restart(edit log, is_back)) catch e { give_up(e) }

  // Until its first write, an Appender takes a mere `touch` of the file for an edit, and fails.
  log.add("")
  log.sync()

  var unread = List<u8>(), line_number = 0, refused = 0
  while input.next() is some(chunk) {
    unread.extend(chunk)
    last_newline = chunk.find_last('\n') else continue
    end = unread.size - chunk.size + last_newline

    var addition = Addition {}
    for line in unread[..end].split('\n') {
      line_number += 1
      if line.trim().is_empty() { continue }
      now = Clock.now()
      record = records.parse(line, now).checked_at(now) catch problem {
        addition.refuse(line_number, line, problem)
        refused += 1
        continue
      }

      addition.lines.extend(record.line())
    }

    unread.remove_range(0, end + 1)
    addition.save(edit log)
  }

  if not unread.trim().is_empty() {
    var addition = Addition {}
    addition.refuse(line_number + 1, unread, :unfinished)
    refused += 1
    addition.save(edit log)
  }

  refused
}

// The lines that go into the file together, and why any of them were refused.
type Addition { lines: List<u8> = [], problems: List<(Int, Problem)> = [] }

fn Addition.refuse(edit self, line_number: Int, line: [u8], problem: Problem) {
  @lines.extend(records.refused_line(line))
  @problems.push((line_number, problem))
}

fn Addition.save(self, edit log: io.Appender) {
  // A refusal that has been reported reaches the timeline, even if the recorder is then killed.
  claim before report(_, _) { io.Appender.sync returned _ }

  log.add(@lines)
  log.sync()
  for (line_number, problem) in @problems { report(line_number, problem) }
}

// If the position can't be read, a needless outage does less harm than a missing one.
fn is_known(room: Room, gauge: Str) -> Bool {
  if io.exists(room.gauge_file(gauge)) { return true }
  position_file.has_gauge(room.position(), gauge) catch _ { true }
}

// The line gives the gauge its outage, and brings it back if it was retired.
fn announce_restart(edit log: io.Appender, is_back: Bool) {
  if not is_back and log.size == 0 { return }

  spoil_torn_line(edit log)
  log.add(Record.restart(Clock.now()).line())
}

fn report(line_number: Int, problem: Problem) {
  Log.line("gauges: line {line_number} wasn't recorded: {problem.message}")
}
