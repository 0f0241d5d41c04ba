// The position's file and the timeline, which a merger can reach only through the room's lock.
import io
import ./room { Room }

// It owns the lock, so that's held for as long as any of these methods can be called.
pub type LockedRoom { pub readonly room: Room, lock: io.Lock, timeline: io.File }
  claim every method { identical(@lock, old @lock) and identical(@room, old @room) }

// Returns none if another merger had the lock for all of `wait`.
pub fn lock(room: Room, wait: Duration) -> LockedRoom? {
  claim if succeeds and result is some(locked) {
    identical(locked.room, room) and any io.lock(path, _, is_shared) returned held {
      path == room.folder() and not is_shared and identical(locked.lock, held)
    }
  }

  // The lock is on the folder, since a lock file could be removed while it's held, which would let
  // a second merger in.
  held = io.lock(room.folder(), wait) catch io.Error { reason: :busy, .. } { return none }
  LockedRoom { room, lock: held, timeline: io.open_to_write(room.timeline()) }
}

pub fn LockedRoom.read_position(self) -> List<u8>? {
  io.read(@room.position()) catch io.Error { reason: :missing, .. } { return none }
}

pub fn LockedRoom.save_position(self, saved: [u8]) { io.save(@room.position(), saved) }

// Returns its size. It's opened again for each batch, in case it has been moved or replaced.
pub fn LockedRoom.open_timeline(edit self) -> Size {
  @timeline = io.open_to_write(@room.timeline(), durable: false)
  @timeline.size()
}

pub fn LockedRoom.write_batch(self, at: Size, batch: [u8]) {
  @timeline.write_at(at, batch)
  @timeline.sync() catch e {
    // Space that a file gained before a failed sync stays unsaved even if it's written again, so
    // the batch has to be cut off first. The next takeover puts the same bytes back.
    if Disk.truncate_and_reopen(@timeline.handle, at) is :failed(reason) {
      fail @timeline.error(reason)
    }

    fail e
  }
}
