// The lock that a writer holds on its gauge's file for as long as it lives.
//
// It's an fcntl lock and not an flock, because the system can be asked about one of those without
// taking it. A merger that stalled while it tried an flock would keep the recorder from starting.
import io

const whole_file = 1 << 61

// Fails with `busy` if another writer has the lock. It lasts until the result is dropped.
pub fn hold(path: Path) -> io.File {
  file = io.open_to_write(path)
  if Disk.lock(file.handle, 0, whole_file, :exclusive) is :failed(reason) {
    fail file.error(reason)
  }

  file
}

pub fn is_held(file: io.File) -> Bool {
  match Disk.is_locked(file.handle, 0, whole_file) {
    :locked => true
    :unlocked => false
    :failed(reason) => fail file.error(reason)
  }
}
