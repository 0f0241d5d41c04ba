// The position's file and the timeline, which a merger can reach only through the room's lock.
import file_details
import io
import ./position { Damage, Position }
import ./position_file { decode, encode }
import ./room { Room }

// Besides the real one, there's a model in takeovers.stet, which says what each call may leave.
pub trait Storage {
  load_position(edit self) -> Position? fails io.Error | Damage
  save_position(edit self, position: Position) fails io.Error
  open_timeline(edit self) -> Size fails io.Error  // returns its size
  write(edit self, at: Size, batch: [u8]) fails io.Error
  renew(edit self, at: Size, batch: [u8]) fails io.Error  // cuts at `at`, and writes
  sync(edit self) fails io.Error
  has_sync_mark(edit self) -> Bool fails io.Error
  mark_sync(edit self) fails io.Error
  clear_sync_mark(edit self) fails io.Error
}

// It owns the lock, so that's held for as long as any of these methods can be called.
pub type LockedRoom { pub readonly room: Room, lock: io.Lock, timeline: io.File }
  claim every method { identical(@lock, old @lock) and identical(@room, old @room) }

// Returns none if another merger had the lock for all of `wait`. `check` runs under the lock, and
// before the timeline's file is made.
pub fn lock<E>(room: Room, wait: Duration, check: fn() fails E) -> LockedRoom? {
  claim if succeeds and result is some(locked) {
    identical(locked.room, room) and any io.lock(path, _, is_shared) returned held {
      path == room.folder() and not is_shared and identical(locked.lock, held)
    }
  }

  // The lock is on the folder, since a lock file could be removed while it's held, which would let
  // a second merger in.
  held = io.lock(room.folder(), wait) catch io.Error { reason: :busy, .. } { return none }
  check()
  LockedRoom { room, lock: held, timeline: io.open_to_write(room.timeline()) }
}

pub LockedRoom is Storage {
  fn load_position(edit self) -> Position? {
    claim if succeeds and result is some(position) {
      any io.read(path, _) returned saved {
        path == @room.position() and decode(saved) returns found and identical(found, position)
      }
    }

    decode(io.read(@room.position()) catch io.Error { reason: :missing, .. } { return none })
  }

  fn save_position(edit self, position: Position) {
    claim if succeeds {
      any io.save(path, saved, is_durable) returned _ {
        path == @room.position() and saved == encode(position) and is_durable
      }
    }

    io.save(@room.position(), encode(position))
  }

  // It's opened again for each batch, in case it has been moved or replaced.
  fn open_timeline(edit self) -> Size {
    @check_lock()
    @timeline = io.open_to_write(@room.timeline(), durable: false)
    @timeline.size()
  }

  fn write(edit self, at: Size, batch: [u8]) {
    claim if succeeds { io.File.write_at(at: at, data: batch) returned _ }

    @timeline.write_at(at, batch)
  }

  // While the batch is cut off, a copy has the timeline's name, so that nobody who opens it finds
  // the batch gone. The copy doesn't keep the name, since that would stall a `tail -f`.
  fn renew(edit self, at: Size, batch: [u8]) {
    @stand_in() catch e { Log.line("gauges: mending the timeline without a copy: {e}") }
    original = if io.exists(@room.set_aside()) { @room.set_aside() } else { @room.timeline() }

    file = io.open_to_write(original, create: false)
    if Disk.truncate_and_reopen(file.handle, at) is :failed(reason) { fail file.error(reason) }
    @timeline = io.open_to_write(original, create: false)
    @timeline.write_at(at, batch)
    io.rename(original, @room.timeline())
  }

  fn sync(edit self) {
    claim if succeeds { io.File.sync returned _ }

    @timeline.sync()
  }

  // The mark needn't outlast a power cut, after which writing a batch again is enough to save it.
  fn has_sync_mark(edit self) -> Bool { io.exists(@room.sync_mark()) }
  fn mark_sync(edit self) { _ = io.open_to_write(@room.sync_mark(), durable: false) }

  fn clear_sync_mark(edit self) {
    if io.exists(@room.set_aside()) { io.remove(@room.set_aside()) }
    io.remove(@room.sync_mark(), durable: false)
  }
}

// The files are reached by name, but the lock stays with its folder if another takes the name.
fn LockedRoom.check_lock(self) {
  locked = match Disk.stat_file(@lock.file) {
    :ok(stat) => stat
    :failed(reason) => fail io.error(@room.folder(), reason)
  }

  is_in_place = io.stat(@room.folder()) is some(named) and named.is_same_file(locked)
  if not is_in_place { fail io.error(@room.folder(), :changed) }
}

// A merger that was killed while it renewed the batch may have done either step already.
fn LockedRoom.stand_in(self) {
  (timeline, set_aside) = (@room.timeline(), @room.set_aside())
  file_details.make_hard_link(timeline, set_aside) catch io.Error { reason: :exists, .. } {}
  if not io.is_same_file(timeline, set_aside) { return }

  // A copy that filled the disk would end the recorders.
  if Disk.free_space(@timeline.handle) is :ok(free) and free < 2 * @timeline.size() {
    fail @timeline.error(:full)
  }

  io.copy_file(set_aside, timeline)
}
