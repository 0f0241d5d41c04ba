// The exclusive lock that a writer holds on its gauge's file for as long as it lives.
//
// It's an fcntl lock and not an flock, because the system can be asked about one of those without
// taking it. A merger that stalled while it tried an flock would keep the recorder from starting.
import backoff
import io
import system

const whole_file = 1 << 61

// Fails with `busy` if someone else keeps the file locked. It lasts until the result is dropped.
// `prepare` runs once other writers are kept out, and before a merger can take this one for alive.
pub fn hold(path: Path, prepare: fn() fails io.Error) -> io.File {
  file = io.open_to_write(path)

  // Both steps are retried, since a merger may have a shared lock for a moment as it looks.
  backoff.retry_any_failure(() => {
    set_lock(file, :shared)
    if is_locked(file) { fail file.error(:busy) }
  })

  prepare()
  backoff.retry_any_failure(() => set_lock(file, :exclusive))
  file
}

// Fails with `busy` if the file has a living writer. Otherwise it can't get one until the result is
// dropped. The lock is shared, so a merger doesn't take it for a sign of life.
pub fn keep_writers_out(path: Path) -> io.File {
  claim never uses files except [files.read, Disk.lock]
  claim if succeeds { Disk.lock(mode: :shared) returned :done }

  file = io.open(path)
  backoff.retry_any_failure(() => set_lock(file, :shared))
  file
}

pub fn is_held(file: io.File) -> Bool {
  claim never uses files except [Disk.is_locked, Disk.lock]

  is_locked(file) and keeps_readers_out(file)
}

// Whether anyone else has a lock on the file, of either kind.
fn is_locked(file: io.File) -> Bool {
  match Disk.is_locked(file.handle, 0, whole_file) {
    :locked => true
    :unlocked => false
    :failed(reason) => fail file.error(reason)
  }
}

// `is_locked` counts a reader's shared lock too, and only trying to share it tells them apart.
fn keeps_readers_out(file: io.File) -> Bool {
  match Disk.lock(file.handle, 0, whole_file, :shared) {
    :failed(:busy) => return true
    :failed(reason) => fail file.error(reason)
    :done => {}
  }

  set_lock(file, :unlock)
  false
}

fn set_lock(file: io.File, mode: system.Lock) {
  if Disk.lock(file.handle, 0, whole_file, mode) is :failed(reason) { fail file.error(reason) }
}
