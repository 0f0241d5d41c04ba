// The merger's loop: take the room's lock, and then read the gauges and publish, round after round.
import io
import tasks
import ./batches { Batch, minutes_in }
import ./beginning { Beginning }
import ./intake { read_gauge }
import ./merge { Lateness, Merge }
import ./minutes { start_of }
import ./position { Position, Publisher }
import ./room { Room }
import ./storage { LockedRoom }
import ./thresholds { ThresholdReader }

pub data AlreadyMerging {}

// Nothing announces that a lock was released or that a limit has passed, so the merger polls.
const poll_interval = 1s
const retry_interval = 5s

const min_batch_bytes = 1 << 22

pub fn run_once(room: Room, beginning: Beginning, lateness: Lateness) {
  // The position is used only under the lock that it was loaded under.
  claim before storage.lock(_, _, _) { not position.take_over called }

  var files = storage.lock(room, 0s, () => beginning.refuse_if_far_ahead(room))
    else fail AlreadyMerging {}
  var held = position.take_over(edit files, beginning.minute())
  var reader = ThresholdReader.new(room)
  run_round(edit held, edit files, edit reader, lateness)
}

// A merger outlasts trouble with the disk. If it exited, a full disk would end each standby in
// turn.
pub fn run(room: Room, beginning: Beginning, lateness: Lateness) {
  loop {
    lead(room, beginning, lateness) catch io.Error(e) {
      Log.line("gauges: not publishing, and trying again in {retry_interval}: {e}")
    }

    if tasks.sleep(retry_interval) is not :woke { return }
  }
}

fn lead(room: Room, beginning: Beginning, lateness: Lateness) {
  claim before storage.lock(_, _, _) { not position.take_over called }

  var files =
    storage.lock(room, 0s, () => beginning.refuse_if_far_ahead(room)) else stand_by(room, beginning)
  var held = position.take_over(edit files, beginning.minute())
  Log.line("gauges: publishing from {start_of(held.position.merge.next)}")
  var reader = ThresholdReader.new(room)
  loop {
    run_round(edit held, edit files, edit reader, lateness)
    if tasks.sleep(poll_interval) is not :woke { return }
  }
}

// An endless wait would have the library log advice to end the other merger, which is doing fine.
fn stand_by(room: Room, beginning: Beginning) -> LockedRoom {
  Log.line("gauges: standing by, since another merger is publishing")
  loop {
    return storage.lock(room, 1m, () => beginning.refuse_if_far_ahead(room)) else continue
  }
}

fn run_round(
  edit held: Publisher,
  edit files: LockedRoom,
  edit reader: ThresholdReader,
  lateness: Lateness,
) {
  proved require held.owes([])
  claim if succeeds { held.owes([]) }

  // A round doesn't end while there's a minute that could close.
  claim if succeeds { last Merge.close_next(_, _, _, _) returned none }

  // The time comes first, so that whatever was written by then is read before a limit is applied.
  claim before round_time() { not read_gauge called }
  claim before Merge.close_next(merge, time, limit, _) {
    limit == lateness
      and (any round_time() returned began { time == began })
      and read_gauges called
      and read_gauge.calls.size == read_gauges.calls.size * merge.gauges.size
  }

  // No reading is taken for one from the future because it was written during the round.
  claim before Merge.close_next(_, _, _, time) {
    after read_gauges(_, _, _, _) returned _ { Clock.now() returned time }
  }

  // A minute goes into the batch with the alerts that it raised.
  claim before Batch.add_minute(_, closed, alerts) {
    last Merge.close_next(_, _, _, _) returned some((closed, alerts))
  }

  round_began = round_time()
  for name in files.room.gauge_names() { held.position.merge.enroll(name) }

  var batch = Batch.new()
  read_gauges(edit held.position, files.room, edit reader, edit batch)
  loop {
    invariant held.owes(batch.entries)

    // Reading a backlog, or publishing it, can take much longer than new thresholds or a retirement
    // have to take effect. So the gauges are read again for each batch, even the first.
    read_gauges(edit held.position, files.room, edit reader, edit batch)
    read_by = Clock.now()

    is_last = fill_batch(edit held.position.merge, edit batch, round_began, lateness, read_by)
    if batch.needs_saving() { held.publish(edit files, replace(edit batch, Batch.new())) }
    if is_last { return }
  }
}

// The time that a round closes minutes by. Its claims tell this from the times that lines are read.
fn round_time() -> Moment {
  claim any Clock.now() returned now { result == now }

  Clock.now()
}

// Closes minutes into the batch until it's full. Returns true if it ran out of minutes first.
fn fill_batch(
  edit merge: Merge,
  edit batch: Batch,
  round_began: Moment,
  lateness: Lateness,
  read_by: Moment,
) -> Bool {
  // What the gauges have put in the batch doesn't count, so each brings the round nearer its end.
  full = batch.text.size + batch_bytes(merge)
  while batch.text.size < full {
    (closed, alerts) = merge.close_next(round_began, lateness, read_by) else return true
    batch.add_minute(closed, alerts)
  }

  false
}

// Every open reading is saved again with each batch. So batches grow with the backlog, or catching
// up after a long outage would take quadratic time.
fn batch_bytes(merge: Merge) -> Int {
  max(min_batch_bytes, 16 * merge.gauges.sum(gauge => gauge.open.size))
}

fn read_gauges(edit held: Position, room: Room, edit reader: ThresholdReader, edit batch: Batch) {
  claim held.merge.next == old held.merge.next
  claim minutes_in(batch.entries) == minutes_in(old batch.entries)

  // Each gauge is read in its turn.
  claim before read_gauge(_, _, index, _) { index == read_gauge.calls.size }
  claim read_gauge.calls.size == held.merge.gauges.size

  for index in 0..held.merge.gauges.size {
    read_thresholds(edit held.merge, edit reader, index, edit batch)
    read_gauge(edit held, room, index, edit batch)
  }
}

fn read_thresholds(
  edit merge: Merge,
  edit reader: ThresholdReader,
  index: Size,
  edit batch: Batch,
) {
  last_known = merge.gauges[index].thresholds
  current = reader.current(merge.gauges[index].name, last_known)
  merge.set_thresholds(index, current)
  if current != last_known { batch.note_new_thresholds() }
}
