// `gauges follow`, which prints the timeline as it grows.
//
// A takeover may cut the last batch off, or put a copy in the file's place, but each byte comes
// back at the same offset. So this keeps its own offset, and opens the file by name for each look.
import io
import streams
import system
import tasks

const poll_interval = 250ms

type Tail { printed: Size = 0, last_line: List<u8> = [], has_warned: Bool = false }

pub fn run(path: Path) {
  // It changes nothing, and takes no lock that a merger could wait for.
  claim never uses files except [files.read]

  var tail = Tail {}
  loop {
    tail.print_new_lines(path)
    if tasks.sleep(poll_interval) is not :woke { return }
  }
}

fn Tail.print_new_lines(edit self, path: Path) {
  file = io.open(path) catch io.Error { reason: :missing, .. } { return }

  // In a new timeline, the offset could be in the middle of a line.
  found = file.read_exact(@printed - @last_line.size, @last_line.size) else return
  if found != @last_line { return @warn() }

  var lines = streams.LineReader.new(system.no_limit), at = @printed
  io.with_stdout(
    add => while lines.next(() => file.next_at(edit at)) {
      line = lines.line_with_ending()
      if not line.ends_with("\n") { return }

      // No entry has a zero byte, but a power cut can leave them in a batch until the next
      // takeover.
      if line.has(0) { return @warn() }

      add(line)
      self = Tail { printed: @printed + line.size, last_line: line }
    }
  ) catch streams.LineTooLong(_) {
    panic("lines have no limit")
  }
}

fn Tail.warn(edit self) {
  if not @has_warned {
    Log.line("gauges: waiting, since the timeline is damaged or was replaced")
  }

  @has_warned = true
}
