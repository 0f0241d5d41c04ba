// The position that mergers share, and the only code that writes the timeline.
//
// A batch of entries is saved in the position first, with the offset where it belongs, and is then
// written to the timeline at that offset. Whoever takes over writes the last batch again. Those are
// the same bytes in the same place, so it doesn't matter how far the last merger got.
import bytes { Bytes }
import crc
import io
import ./follow { Cursor }
import ./merge { Merge }
import ./minutes { Minute }
import ./room { Room }

// `merge` and `cursors` are saved with each batch, and have to account for just what's in it and
// before it. Whatever was read since then is read again by the next merger.
pub type Position {
  pub merge: Merge,
  pub cursors: Map<Text, Cursor> = Map(),
  batch: Text = "",
  batch_at: Size = 0,
}

Position is Bytes { is_saved = true }

// A guess could publish a minute twice, so these wait for a person.
pub table Damage | message: LogLine {
  bad_position   | "the position file is damaged"
  mismatch       | "the timeline doesn't match the position, so one was cut, replaced or removed"
}

// Loads the position, and finishes its last batch. A new timeline begins at `first`. The caller has
// to hold the room's lock for as long as it uses the result.
pub fn take_over(room: Room, first: Minute) -> Position {
  position = load(room) else Position { merge: Merge.new(first) }
  timeline = io.open_to_write(room.timeline())
  if not (position.batch_at <= timeline.size() <= position.end()) { fail Damage.mismatch }

  // The last merger's syncs may have failed, so even what reads back correctly is written again.
  position.commit(room, timeline)
  position
}

// After a failure, this value is out of step with the disk. Drop it, and take over again.
pub fn Position.publish(edit self, room: Room, take batch: Text) {
  timeline = io.open_to_write(room.timeline(), durable: false)
  size = timeline.size()
  if size != @end() { fail Damage.mismatch }

  @batch_at = size
  @batch = batch
  @commit(room, timeline)
}

fn Position.end(self) -> Int { @batch_at + @batch.size }

fn Position.commit(self, room: Room, timeline: io.File) {
  // Nothing reaches the timeline until the position has been saved.
  claim before io.File.write_at(_, _, _) { io.save returned _ }

  var saved = bytes.encode(self)
  saved.put_be32(crc.crc32(0, saved))
  io.save(room.position(), saved)
  timeline.write_at(@batch_at, @batch)
  timeline.sync() catch e {
    // Space that a file gained before a failed sync stays unsaved even if it's written again, so
    // the batch has to be cut off first. The next takeover puts the same bytes back.
    if Disk.truncate_and_reopen(timeline.handle, @batch_at) is :failed(reason) {
      fail timeline.error(reason)
    }

    fail e
  }
}

fn load(room: Room) -> Position? {
  saved = io.read(room.position()) catch io.Error { reason: :missing, .. } { return none }
  checksum = saved.be32(saved.size - 4) else fail Damage.bad_position
  body = saved[..saved.size - 4]
  if crc.crc32(0, body) != checksum { fail Damage.bad_position }
  bytes.try_decode<Position>(body) else fail Damage.bad_position
}
