// The exclusive lock that a writer holds on its gauge's file for as long as it lives.
//
// It's an fcntl lock and not an flock, because the system can be asked about one of those without
// taking it. A merger that stalled while it tried an flock would keep the recorder from starting.
import backoff
import io

const whole_file = 1 << 61

// Fails with `busy` if someone else keeps the file locked. It lasts until the result is dropped.
pub fn hold(path: Path) -> io.File {
  file = io.open_to_write(path)

  // A merger has a shared lock for a moment if the last writer died just as it looked.
  backoff.retry_any_failure(() => {
    if Disk.lock(file.handle, 0, whole_file, :exclusive) is :failed(reason) {
      fail file.error(reason)
    }
  })

  file
}

pub fn is_held(file: io.File) -> Bool {
  claim never uses files except [Disk.is_locked, Disk.lock]

  match Disk.is_locked(file.handle, 0, whole_file) {
    :locked => keeps_readers_out(file)
    :unlocked => false
    :failed(reason) => fail file.error(reason)
  }
}

// `is_locked` counts a reader's shared lock too, and only trying to share it tells them apart.
fn keeps_readers_out(file: io.File) -> Bool {
  match Disk.lock(file.handle, 0, whole_file, :shared) {
    :failed(:busy) => return true
    :failed(reason) => fail file.error(reason)
    :done => {}
  }

  if Disk.lock(file.handle, 0, whole_file, :unlock) is :failed(reason) { fail file.error(reason) }
  false
}
