// The merger's loop: take the room's lock, and then read the gauges and publish, round after round.
import io
import tasks
import ./batches { Batch, minutes_in }
import ./beginning { Beginning }
import ./intake { read_gauge }
import ./merge { Lateness, Merge }
import ./minutes { Minute, minute_of, start_of }
import ./position { Position, Publisher }
import ./room { Room }
import ./storage { LockedRoom }
import ./thresholds { ThresholdReader }

pub data AlreadyMerging {}

// Nothing announces that a lock was released or that a limit has passed, so the merger polls.
const poll_interval = 1s
const retry_interval = 5s

const min_batch_bytes = 1 << 22

pub fn run_once(room: Room, beginning: Beginning, lateness: Lateness) {
  // The position is used only under the lock that it was loaded under.
  claim before storage.lock(_, _, _) { not position.take_over called }

  var files = storage.lock(room, 0s, () => beginning.refuse_if_far_ahead(room))
    else fail AlreadyMerging {}
  var held = position.take_over(edit files, beginning.minute())
  var reader = ThresholdReader.new(room)
  run_round(edit held, edit files, edit reader, lateness)
}

// A merger outlasts trouble with the disk. If it exited, a full disk would end each standby in
// turn.
pub fn run(room: Room, beginning: Beginning, lateness: Lateness) {
  loop {
    lead(room, beginning, lateness) catch io.Error(e) {
      Log.line("gauges: not publishing, and trying again in {retry_interval}: {e}")
    }

    if tasks.sleep(retry_interval) is not :woke { return }
  }
}

fn lead(room: Room, beginning: Beginning, lateness: Lateness) {
  claim before storage.lock(_, _, _) { not position.take_over called }

  var files =
    storage.lock(room, 0s, () => beginning.refuse_if_far_ahead(room)) else stand_by(room, beginning)
  var held = position.take_over(edit files, beginning.minute())
  Log.line("gauges: publishing from {start_of(held.position.merge.next)}")
  var reader = ThresholdReader.new(room)
  loop {
    run_round(edit held, edit files, edit reader, lateness)
    if tasks.sleep(poll_interval) is not :woke { return }
  }
}

// An endless wait would have the library log advice to end the other merger, which is doing fine.
fn stand_by(room: Room, beginning: Beginning) -> LockedRoom {
  Log.line("gauges: standing by, since another merger is publishing")
  loop {
    return storage.lock(room, 1m, () => beginning.refuse_if_far_ahead(room)) else continue
  }
}

fn run_round(
  edit held: Publisher,
  edit files: LockedRoom,
  edit reader: ThresholdReader,
  lateness: Lateness,
) {
  proved require held.owes([])
  claim if succeeds { held.owes([]) }

  // A round doesn't end while there's a minute that could close.
  claim if succeeds { last Merge.close_next(_, _, _, _) returned none }

  // The time comes first, so that whatever was written by then is read before a limit is applied.
  claim before round_time() { not read_gauge called }
  claim before Merge.close_next(merge, time, limit, _) {
    limit == lateness
      and (any round_time() returned began { time == began })
      and read_gauges called
      and read_gauge.calls.size == read_gauges.calls.size * merge.gauges.size
  }

  // No reading is taken for one from the future because it was written during the round.
  claim before Merge.close_next(_, _, _, time) {
    after read_gauges(_, _, _, _) returned _ { Clock.now() returned time }
  }

  // A minute goes into the batch with the alerts that it raised.
  claim before Batch.add_minute(_, closed, alerts) {
    last Merge.close_next(_, _, _, _) returned some((closed, alerts))
  }

  round_began = round_time()
  for name in files.room.gauge_names() { held.position.merge.enroll(name) }

  var batch = Batch.new()
  var has_new_thresholds = read_gauges(edit held.position, files.room, edit reader, edit batch)
  loop {
    invariant held.owes(batch.entries)

    // Reading a backlog, or publishing it, can take much longer than new thresholds or a retirement
    // have to take effect.
    if read_gauges(edit held.position, files.room, edit reader, edit batch) {
      has_new_thresholds = true
    }

    read_by = Clock.now()

    // However much the gauges add meanwhile, each batch brings the round nearer to its end.
    full = batch.text.size + batch_bytes(held.position.merge)
    var is_last = false
    while not is_last and batch.text.size < full {
      match held.position.merge.close_next(round_began, lateness, read_by) {
        some((closed, alerts)) => batch.add_minute(closed, alerts)
        none => is_last = true
      }
    }

    // New thresholds are saved even with no entries, in case the next merger can't read them.
    if has_new_thresholds or not batch.is_empty() {
      held.publish(edit files, replace(edit batch, Batch.new()))
    }

    if is_last { return }
    has_new_thresholds = false
  }
}

// Returns whether any thresholds have changed.
fn read_gauges(
  edit held: Position,
  room: Room,
  edit reader: ThresholdReader,
  edit batch: Batch,
) -> Bool {
  claim held.merge.next == old held.merge.next
  claim minutes_in(batch.entries) == minutes_in(old batch.entries)

  // Each gauge is read in its turn.
  claim before read_gauge(_, _, index, _) { index == read_gauge.calls.size }
  claim read_gauge.calls.size == held.merge.gauges.size

  var has_new_thresholds = false
  for index in 0..held.merge.gauges.size {
    if read_thresholds(edit held.merge, edit reader, index) { has_new_thresholds = true }
    read_gauge(edit held, room, index, edit batch)
  }

  has_new_thresholds
}

// The time that a round closes minutes by. Its claims tell this from the times that lines are read.
fn round_time() -> Moment {
  claim any Clock.now() returned now { result == now }

  Clock.now()
}

// Every open reading is saved again with each batch. So batches grow with the backlog, or catching
// up after a long outage would take quadratic time.
fn batch_bytes(merge: Merge) -> Int {
  max(min_batch_bytes, 16 * merge.gauges.sum(gauge => gauge.open.size))
}

// Returns whether they have changed.
fn read_thresholds(edit merge: Merge, edit reader: ThresholdReader, index: Size) -> Bool {
  last_known = merge.gauges[index].thresholds
  current = reader.current(merge.gauges[index].name, last_known)
  merge.set_thresholds(index, current)
  current != last_known
}
