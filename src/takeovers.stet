// A proof that everything is published once, however mergers die or change. Nothing here is run.
//
// It gives the real `take_over` and `publish` a model of the disk, on which any call can stop
// partway. That stands for a failure or a kill, since neither function goes on after a failure.
// ModelDisk is what's assumed of the files, and History's claims are what's proved.
part of position

// A position, and all the entries that were put into batches up to and including its own.
type Saved { position: Position, entries: ProofOnly<List<Entry>> }

// How far a call gets. `bytes` is how much of a write is done.
type Fate = works | stops_before | stops_during(bytes: Size) | stops_after

type ModelDisk {
  fates: List<Fate> = [],                            // one for each call, after which they all work
  offered: ProofOnly<List<Entry>> = proof_only([]),  // the entries of the next position to be saved
  has_stopped: Bool = false,
  was_called_after_stop: Bool = false,
  visible: Saved? = none,
  durable: Saved? = none,
  timeline: List<u8> = [],
  longest: Size = 0,         // the greatest size that the timeline has had
  synced: Size = 0,          // how much of it a power cut leaves alone
  is_spoiled: Bool = false,  // after a failed sync, no other saves anything until a renewal
  has_mark: Bool = false,
}

// Begins a takeover or a batch.
fn ModelDisk.prepare(edit self, fates: [Fate], offered: ProofOnly<List<Entry>>) {
  (@fates, @offered, @has_stopped) = (copy fates, offered, false)
}

fn ModelDisk.begin_call(edit self) -> Fate {
  if @has_stopped { @was_called_after_stop = true }
  fate = @fates.pop() else :works
  if fate is :stops_before { @end_call(fate) }
  fate
}

fn ModelDisk.end_call(edit self, fate: Fate) {
  if fate is :works { return }
  @has_stopped = true
  fail io.error("room", :other)
}

fn ModelDisk.overwrite(edit self, at: Size, batch: [u8], fate: Fate) {
  written = if fate is :stops_during(bytes) { batch.first_items(bytes) } else { batch }
  rest = min(at + written.size, @timeline.size)
  @timeline = @timeline[..at] + written + @timeline[rest..]
  @longest = max(@longest, @timeline.size)
  @synced = min(@synced, at)
}

ModelDisk is Storage {
  fn load_position(edit self) -> Position? {
    fate = @begin_call()
    @end_call(fate)
    @visible?.position
  }

  fn save_position(edit self, position: Position) {
    fate = @begin_call()
    @visible = Saved { position, entries: @offered }
    if fate is not :stops_during(_) { @durable = @visible }
    @end_call(fate)
  }

  fn open_timeline(edit self) -> Size {
    fate = @begin_call()
    @end_call(fate)
    @timeline.size
  }

  fn write(edit self, at: Size, batch: [u8]) {
    fate = @begin_call()
    @overwrite(at, batch, fate)
    @end_call(fate)
  }

  fn renew(edit self, at: Size, batch: [u8]) {
    fate = @begin_call()
    @timeline.truncate(at)
    if at <= @synced { @is_spoiled = false }
    @overwrite(at, batch, fate)
    if fate is :stops_during(_) and @synced < @longest { @is_spoiled = true }
    @end_call(fate)
  }

  fn sync(edit self) {
    fate = @begin_call()
    if fate is :stops_during(_) and @synced < @longest { @is_spoiled = true }
    if not @is_spoiled { @synced = @timeline.size }
    @end_call(fate)
  }

  fn has_sync_mark(edit self) -> Bool {
    fate = @begin_call()
    @end_call(fate)
    @has_mark
  }

  fn mark_sync(edit self) {
    fate = @begin_call()
    @has_mark = true
    @end_call(fate)
  }

  fn clear_sync_mark(edit self) {
    fate = @begin_call()
    @has_mark = false
    @end_call(fate)
  }
}

// The last save and the mark may or may not survive, and anything may follow the synced bytes.
fn ModelDisk.cut_power(edit self, keeps_save: Bool, has_mark: Bool, garbage: [u8]) {
  if keeps_save { @durable = @visible } else { @visible = @durable }
  @has_mark = has_mark
  @timeline = @timeline[..@synced] + garbage.first_items(@longest - @synced)
  @is_spoiled = false
}

spec fn entries_of(saved: Saved?) -> [Entry] {
  if saved is some(found) { found.entries } else { [] }
}

// An entry is published once its position is durable.
spec fn ModelDisk.published(self) -> [Entry] { entries_of(@durable) }

spec fn ModelDisk.is_complete(self) -> Bool {
  @timeline == text_of(@published()) and @synced == @timeline.size and not @is_spoiled
}

// Whether the position ends where its entries do, both in the timeline and in time.
spec fn is_in_step(saved: Saved?) -> Bool {
  found = saved else return true
  (position, text, closed) = (found.position, text_of(found.entries), minutes_in(found.entries))
  position.batch_at <= text.size
    and text[position.batch_at..] == position.batch.bytes
    and closed == range_list(position.merge.next - closed.size, position.merge.next)
}

// What the next merger relies on, wherever the last one stopped.
spec fn ModelDisk.is_recoverable(self) -> Bool {
  text = text_of(@published())
  last_batch_at = @durable?.position.batch_at else 0
  is_one_batch_ahead = @visible?.position.batch_at == @timeline.size
    and @is_complete()
    and @published().is_prefix_of(entries_of(@visible))

  is_in_step(@durable)
    and is_in_step(@visible)
    and (identical(@visible, @durable) or is_one_batch_ahead)
    and last_batch_at <= @synced <= @timeline.size <= @longest <= text.size
    and @timeline[..last_batch_at] == text[..last_batch_at]
    and (not @is_spoiled or (@has_mark and @synced < @longest))
}

// A room after any number of takeovers, batches and power cuts, in any order. `leader` is the
// merger whose last call worked, and `is_torn` says that none has taken over since the power was
// cut.
pub type History {
  disk: ModelDisk = ModelDisk {},
  leader: Publisher? = none,
  is_torn: Bool = false,
}
  // The published minutes are in order, with no gap and no repeat.
  claim every index in 1..minutes_in(@disk.published()).size {
    minutes_in(@disk.published())[index] == minutes_in(@disk.published())[index - 1] + 1
  }
  // While a merger leads, the timeline is just the published entries, and is safe from a power cut.
  claim @leader is none or @disk.is_complete()
  // Between mergers, it may lack part of the last batch, but only a power cut puts anything else
  // there.
  claim @is_torn or @disk.timeline.is_prefix_of(text_of(@disk.published()))
  // What has been published is never changed.
  claim every method { (old @disk).published().is_prefix_of(@disk.published()) }
  // A merger that was killed makes no more calls, so none of that relies on any.
  claim not @disk.was_called_after_stop
  // The rest is what each step leaves for the next.
  claim @disk.is_recoverable()
  claim if @leader is some(leader) {
    identical(@disk.visible, @disk.durable)
      and @disk.durable is some(saved)
      and identical(leader.position, saved.position)
      and leader.saved_next == saved.position.merge.next
  }

pub fn History.new() -> History { History {} }

// Any leader dies, and another merger gets the lock.
pub fn History.take_over(edit self, first: Minute, fates: [Fate]) {
  // No crash leaves damage that needs a person, and a merger takes over if the disk works.
  claim never fails
  claim if fates.is_empty() { @leader is not none }

  // It goes on from just where the last batch left the gauges' files and the open minutes.
  claim if @leader is some(leader) and (old @disk).visible is some(saved) {
    identical(leader.position, saved.position) and @disk.published() == saved.entries
  }

  @disk.prepare(fates, proof_only(entries_of(@disk.visible)))
  @leader = none
  @leader = take_over(edit @disk, first) catch io.Error(_) { return }
  @is_torn = false
}

// The leader has read on and closed minutes, and publishes what came of that.
pub fn History.publish(
  edit self,
  merge: Merge,
  cursors: Map<Text, Cursor>,
  batch: Batch,
  fates: [Fate],
) {
  proved require @leader is some(leader)
    and leader.saved_next <= merge.next
    and minutes_in(batch.entries) == range_list(leader.saved_next, merge.next)
  claim never fails
  claim if fates.is_empty() { @leader is not none }

  // The batch is saved together with how far the gauges were read, or neither is.
  claim (@leader is none and identical(@disk.visible, (old @disk).visible))
    or (@disk.visible is some(saved)
      and saved.entries == (old @disk).published() + batch.entries
      and identical(saved.position.merge, merge)
      and identical(saved.position.cursors, cursors))

  var leader = @leader.take() else return
  leader.position.merge = merge
  leader.position.cursors = cursors
  @disk.prepare(fates, proof_only(@disk.published() + batch.entries))
  leader.publish(edit @disk, batch) catch io.Error(_) { return }
  @leader = leader
}

pub fn History.cut_power(edit self, keeps_save: Bool, has_mark: Bool, garbage: [u8]) {
  @disk.cut_power(keeps_save, has_mark, garbage)
  @leader = none
  @is_torn = true
}
