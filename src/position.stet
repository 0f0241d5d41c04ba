// The position that mergers share, and the only code that writes the timeline.
//
// A batch of entries is saved in the position first, with the offset where it belongs, and is then
// written to the timeline at that offset. Whoever takes over writes the last batch again. Those are
// the same bytes in the same place, so it doesn't matter how far the last merger got.
part takeovers

import bytes { Bytes }
import io
import ./batches { Batch, minutes_in, text_of }
import ./gauge_reader { Cursor }
import ./merge { Merge }
import ./minutes { Minute }
import ./storage { Storage }
import ./timeline { Entry }

// `merge` and `cursors` are saved with each batch, and have to account for just what's in it and
// before it. Whatever was read since then is read again by the next merger.
pub type Position {
  pub merge: Merge,
  pub cursors: Map<Text, Cursor> = Map(),
  batch: Text = "",
  batch_at: Size = 0,
}

pub Position is Bytes { is_saved = true }

// A merger's hold on the position. `saved_next` is the first minute that no saved batch has.
pub type Publisher { pub position: Position, pub readonly saved_next: ProofOnly<Minute> }

// Whether the entries have just the minutes that have closed since the last batch, in order.
pub spec fn Publisher.owes(self, entries: [Entry]) -> Bool {
  @saved_next <= @position.merge.next
    and minutes_in(entries) == range_list(@saved_next, @position.merge.next)
}

// A guess could publish a minute twice, so these wait for a person.
pub table Damage | message: LogLine {
  bad_position   | "the position file is damaged"
  mismatch       | "the timeline doesn't match the position, so one was cut, replaced or removed"
}

// Loads the position, and finishes its last batch. A new timeline begins at `first`.
pub fn take_over(edit files: any Storage, first: Minute) -> Publisher {
  position = files.load_position() else Position { merge: Merge.new(first) }
  if not (position.batch_at <= files.open_timeline() <= position.end()) { fail Damage.mismatch }

  // The last merger's syncs may have failed, so even what reads back correctly is written again.
  position.commit(edit files)
  Publisher { saved_next: proof_only(position.merge.next), position }
}

// After a failure, this value is out of step with the disk. Drop it, and take over again.
pub fn Publisher.publish(edit self, edit files: any Storage, take batch: Batch) {
  proved require @owes(batch.entries)

  @saved_next = proof_only(@position.merge.next)
  @position.publish(edit files, batch.into_text())
}

fn Position.publish(edit self, edit files: any Storage, take batch: Text) {
  size = files.open_timeline()
  if size != @end() { fail Damage.mismatch }

  @batch_at = size
  @batch = batch
  @commit(edit files)
}

fn Position.end(self) -> Int { @batch_at + @batch.size }

fn Position.commit(self, edit files: any Storage) {
  // Nothing reaches the timeline until the position has been saved.
  claim before io.File.write_at(_, _, _) { io.save returned _ }

  files.save_position(self)

  // Space that a file gained before a failed sync stays unsaved even if it's written again. Its
  // merger may die before it hears of the failure, so a sync counts as failed until it has worked.
  if files.has_sync_mark() and not @batch.is_empty() {
    files.renew(@batch_at, @batch)
  } else {
    files.write(@batch_at, @batch)
  }

  files.mark_sync()
  files.sync()
  files.clear_sync_mark()
}
