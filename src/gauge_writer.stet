// What any command that adds to a gauge's file needs, as `record` and `retire` do.
import io

pub data HasAnotherWriter {}

// A writer that has just been killed may need a moment to let go of the file.
const lock_wait = 2s

// A merger may have read any byte that's in the file, so none is ever removed.
pub fn open_log(path: Path) -> io.Appender {
  io.open_appender(path, wait: lock_wait, append_only: true)
}

// Passes on a failure to open or lock the file. If it's busy, that's put down to another writer.
pub fn give_up(failure: io.Error) -> never {
  if failure.reason is :busy { fail HasAnotherWriter {} }
  fail failure
}

// An earlier writer may have died after writing the 61 of 612.5. A plain newline would turn that
// into a reading, so the line is ended in a way that no record can be.
pub fn spoil_torn_line(edit log: io.Appender) {
  if log.size == 0 { return }
  last = log.file.read_exact(log.size - 1, 1) else fail log.file.error(:changed)
  if last[0] != '\n' { log.add(" (torn)\n") }
}
