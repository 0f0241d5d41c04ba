import io
import system { FakeDisk }
import ./position_file
import ./room { Room }
import ./storage { LockedRoom }
import ./summary { Summary }

with Fs, Disk, FileInfo, FileControl = FakeDisk.new()

fn lock_room() -> LockedRoom {
  storage.lock(Room.create("room"), 0s, () => {}) else panic("no other merger is running")
}

fn room_with_two_batches() -> LockedRoom {
  var files = lock_room()
  var position = take_over(edit files, 7).position
  position.publish(edit files, "one\n")
  position.publish(edit files, "two\n")
  files
}

test "a batch is finished, however much of it reached the timeline" {
  var files = room_with_two_batches()
  io.save(files.room.timeline(), each("one\n", "one\ntw", "one\n\0\0\0\0", "one\ntwo\n"))
  var position = take_over(edit files, 99).position
  expect position.merge.next == 7
  position.publish(edit files, "three\n")
  expect io.read_text(files.room.timeline()) == "one\ntwo\nthree\n"
}

test "a timeline that was cut or added to is left alone" {
  var files = room_with_two_batches()
  var running = take_over(edit files, 7).position
  changed = each("", "one", "one\ntwo\nthree\n")
  io.save(files.room.timeline(), changed)
  expect running.publish(edit files, "four\n") fails Damage.mismatch
  expect take_over(edit files, 7) fails Damage.mismatch
  expect io.read_text(files.room.timeline()) == changed
}

test "a lost position doesn't start the timeline again" {
  var files = room_with_two_batches()
  io.remove(files.room.position())
  expect take_over(edit files, 7) fails Damage.mismatch
}

test "a damaged position is refused" (index: u8, is_cut: Bool) {
  var files = room_with_two_batches()
  var saved = io.read(files.room.position())
  at = Int(index) % saved.size
  if is_cut { saved.truncate(at) } else { saved[at] ^= 1 }
  io.save(files.room.position(), saved)
  expect take_over(edit files, 7) fails Damage.bad_position
}

test "a summary is refused if it's damaged, and needs none of the rest" {
  files = room_with_two_batches()
  whole = io.read(files.room.position())
  is_cut = each(false, true)
  are_read = List.filled_by(whole.size, at => {
    var saved = copy whole
    if is_cut { saved.truncate(at) } else { saved[at] ^= 1 }
    io.save(files.room.position(), saved)
    found = position_file.load_summary(files.room.position()) catch Damage(_) { return false }
    expect found == Summary { last_minute: :none_yet, gauges: [] }
    true
  })

  expect are_read.is_sorted() and are_read.find(true) == 8 + Int(whole.be32(4) else 0)
}

// It reaches new blocks of the disk, which are the ones that a failed sync loses for good.
const long_batch = "three\n".repeat(1000)

// Publishes long_batch, and fails the timeline's sync. Returns the disk as a kill would leave it
// after that many changes.
fn disk_after_failed_sync(changes: Int) -> FakeDisk {
  var files = room_with_two_batches(), position = take_over(edit files, 7).position
  Disk.syncs_before_failure = 2
  Disk.snapshot_at = changes
  expect position.publish(edit files, long_batch) fails io.Error { path: "room/timeline.jsonl", .. }
  if changes == last_change { expect not Disk.has_snapshot() }

  var left = Disk.at_snapshot()
  left.syncs_before_failure = none
  left
}

// No call makes this many changes to the disk, so tests that count up to it leave none out.
const last_change = 30

fn expect_next_merger_to_lose_nothing() {
  var files = lock_room(), position = take_over(edit files, 7).position
  third = if position.batch == long_batch { long_batch } else { "" }
  position.publish(edit files, "four\n")
  Disk.restart(0)
  expect io.read_text(files.room.timeline()) == "one\ntwo\n{third}four\n"
}

test "a batch whose sync failed outlasts a power cut, wherever its merger was killed" {
  with Fs, Disk, FileInfo, FileControl = disk_after_failed_sync(each(0..=last_change)) {
    expect_next_merger_to_lose_nothing()
  }
}

// Takes over from a merger whose sync failed, and is killed after that many changes.
fn disk_after_renewing(changes: Int) -> FakeDisk {
  with Fs, Disk, FileInfo, FileControl = disk_after_failed_sync(last_change) {
    var files = lock_room()
    Disk.snapshot_at = changes
    _ = take_over(edit files, 7)
    if changes == last_change { expect not Disk.has_snapshot() }
    Disk.at_snapshot()
  }
}

test "a batch stays in view while it's renewed, and a second kill or a power cut loses nothing" {
  with Fs, Disk, FileInfo, FileControl = disk_after_renewing(each(0..=last_change)) {
    expect io.read_text("room/timeline.jsonl") == "one\ntwo\n{long_batch}"
    if each(false, true) { Disk.restart(each(0..4)) }
    expect_next_merger_to_lose_nothing()
  }
}

test "whichever call fails as a batch is renewed, a reader that follows the timeline goes on" {
  with Fs, Disk, FileInfo, FileControl = disk_after_failed_sync(last_change) {
    follower = io.open("room/timeline.jsonl")
    var files = lock_room()
    call = each(0..=100)
    Disk.failing_calls = [call]
    _ = take_over(edit files, 7) catch io.Error(_) {}
    if call == 100 { expect not Disk.failing_calls.is_empty() }  // So no call was left out.
    Disk.failing_calls = []

    var position = take_over(edit files, 7).position
    position.publish(edit files, "four\n")
    expected = "one\ntwo\n{long_batch}four\n"
    expect follower.read_all() == expected.bytes
    expect not io.exists(files.room.set_aside()) and not files.has_sync_mark()
    Disk.restart(0)
    expect io.read_text(files.room.timeline()) == expected
  }
}

test "a batch is renewed even on a disk that can't make the copy" {
  var disk = disk_after_failed_sync(last_change)
  if each(false, true) { disk.supports_links = false } else { disk.free_bytes = 7000 }
  with Fs, Disk, FileInfo, FileControl = take disk { expect_next_merger_to_lose_nothing() }
}

test "a timeline that was moved away during a renewal doesn't get into the next one" {
  with Fs, Disk, FileInfo, FileControl = disk_after_renewing(each(0..=last_change)) {
    io.rename("room/timeline.jsonl", "archived")
    io.remove("room/position")
    files = room_with_two_batches()
    expect io.read_text(files.room.timeline()) == "one\ntwo\n"
    expect not io.exists(files.room.set_aside())
    expect io.read_text("archived") == "one\ntwo\n{long_batch}"
  }
}

// Moves the room's folder away, and puts a copy in its place.
fn swap_room_for_copy(moved_to: Path) {
  io.rename("room", moved_to)
  io.make_folders("room")
  for name in ["position", "timeline.jsonl"] { io.copy_file("{moved_to}/{name}", "room/{name}") }
}

test "a merger whose room was swapped for a copy doesn't publish beside the copy's own" {
  var stale_files = room_with_two_batches(), stale = take_over(edit stale_files, 7).position
  swap_room_for_copy("old")
  var files = lock_room(), position = take_over(edit files, 7).position
  expect stale.publish(edit stale_files, "stale\n") fails io.Error { reason: :changed, .. }
  position.publish(edit files, "three\n")
  expect io.read_text("room/timeline.jsonl") == "one\ntwo\nthree\n"
}

type Running { files: LockedRoom, position: Position }
type RoomStep = swap_room | start_merger | publish(merger: u8) | take_over_again(merger: u8)
type RoomSteps = List<RoomStep> where it.size <= 12

fn start_merger() -> Running? {
  var files = try storage.lock(Room.create("room"), 0s, () => {})
  position = take_over(edit files, 7).position
  Running { files, position }
}

test "only the merger that locked the room's present folder writes to it" (steps: RoomSteps) {
  var mergers: List<Running> = [start_merger() else panic("it's the first")]
  var leader: Int? = 0, expected = ""
  for number, step in steps {
    match step {
      :swap_room => {
        swap_room_for_copy("./old{number}")
        leader = none
      }
      :start_merger => if start_merger() is some(started) {
        expect leader is none
        leader = mergers.size
        mergers.push(started)
      }
      :publish(merger) | :take_over_again(merger) => {
        index = Int(merger) % mergers.size
        edit running = mergers[index]
        has_written = {
          if step is :publish(_) {
            running.position.publish(edit running.files, "{number}\n")
            expected.add("{number}\n")
          } else {
            running.position = take_over(edit running.files, 7).position
          }

          true
        } catch io.Error { reason: :changed, .. } {
          false
        }

        expect has_written == (leader == index)
      }
    }

    expect io.read_text("room/timeline.jsonl") == expected
  }
}
