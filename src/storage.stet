// The position's file and the timeline, which a merger can reach only through the room's lock.
import file_details
import io
import ./room { Room }

// It owns the lock, so that's held for as long as any of these methods can be called.
pub type LockedRoom { pub readonly room: Room, lock: io.Lock, timeline: io.File }
  claim every method { identical(@lock, old @lock) and identical(@room, old @room) }

// Returns none if another merger had the lock for all of `wait`.
pub fn lock(room: Room, wait: Duration) -> LockedRoom? {
  claim if succeeds and result is some(locked) {
    identical(locked.room, room) and any io.lock(path, _, is_shared) returned held {
      path == room.folder() and not is_shared and identical(locked.lock, held)
    }
  }

  // The lock is on the folder, since a lock file could be removed while it's held, which would let
  // a second merger in.
  held = io.lock(room.folder(), wait) catch io.Error { reason: :busy, .. } { return none }
  LockedRoom { room, lock: held, timeline: io.open_to_write(room.timeline()) }
}

pub fn LockedRoom.read_position(self) -> List<u8>? {
  io.read(@room.position()) catch io.Error { reason: :missing, .. } { return none }
}

pub fn LockedRoom.save_position(self, saved: [u8]) { io.save(@room.position(), saved) }

// Returns its size. It's opened again for each batch, in case it has been moved or replaced.
pub fn LockedRoom.open_timeline(edit self) -> Size {
  @timeline = io.open_to_write(@room.timeline(), durable: false)
  @timeline.size()
}

pub fn LockedRoom.write(self, at: Size, batch: [u8]) { @timeline.write_at(at, batch) }
pub fn LockedRoom.sync(self) { @timeline.sync() }

// The mark needn't outlast a power cut, after which writing a batch again is enough to save it.
pub fn LockedRoom.mark_sync(self) { _ = io.open_to_write(@room.sync_mark(), durable: false) }
pub fn LockedRoom.has_sync_mark(self) -> Bool { io.exists(@room.sync_mark()) }

pub fn LockedRoom.clear_sync_mark(self) {
  if io.exists(@room.set_aside()) { io.remove(@room.set_aside()) }
  io.remove(@room.sync_mark(), durable: false)
}

// Cuts the batch off, and writes it again. Meanwhile a copy has the timeline's name, so that nobody
// who opens it finds the batch gone. The copy doesn't keep the name, since a `tail -f` would then
// wait on the old file for ever.
pub fn LockedRoom.renew(edit self, at: Size, batch: [u8]) {
  @stand_in() catch e { Log.line("gauges: mending the timeline without a copy: {e}") }
  original = if io.exists(@room.set_aside()) { @room.set_aside() } else { @room.timeline() }

  file = io.open_to_write(original, create: false)
  if Disk.truncate_and_reopen(file.handle, at) is :failed(reason) { fail file.error(reason) }
  @timeline = io.open_to_write(original, create: false)
  @timeline.write_at(at, batch)
  io.rename(original, @room.timeline())
}

// A merger that was killed while it renewed the batch may have done either step already.
fn LockedRoom.stand_in(self) {
  (timeline, set_aside) = (@room.timeline(), @room.set_aside())
  file_details.make_hard_link(timeline, set_aside) catch io.Error { reason: :exists, .. } {}
  if not io.is_same_file(timeline, set_aside) { return }

  // A copy that filled the disk would end the recorders.
  if Disk.free_space(@timeline.handle) is :ok(free) and free < 2 * @timeline.size() {
    fail @timeline.error(:full)
  }

  io.copy_file(set_aside, timeline)
}
