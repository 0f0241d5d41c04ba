import io
import system { FakeDisk }
import ./room { Room }

with Fs, Disk, FileInfo, FileControl = FakeDisk.new()

fn room_with_two_batches() -> LockedRoom {
  var files = storage.lock(Room.create("room"), 0s) else panic("no other merger is running")
  var position = take_over(edit files, 7)
  position.publish(edit files, "one\n")
  position.publish(edit files, "two\n")
  files
}

test "a batch is finished, however much of it reached the timeline" {
  var files = room_with_two_batches()
  io.save(files.room.timeline(), each("one\n", "one\ntw", "one\n\0\0\0\0", "one\ntwo\n"))
  var position = take_over(edit files, 99)
  expect position.merge.next == 7
  position.publish(edit files, "three\n")
  expect io.read_text(files.room.timeline()) == "one\ntwo\nthree\n"
}

test "a timeline that was cut or added to is left alone" {
  var files = room_with_two_batches()
  var running = take_over(edit files, 7)
  changed = each("", "one", "one\ntwo\nthree\n")
  io.save(files.room.timeline(), changed)
  expect running.publish(edit files, "four\n") fails Damage.mismatch
  expect take_over(edit files, 7) fails Damage.mismatch
  expect io.read_text(files.room.timeline()) == changed
}

test "a lost position doesn't start the timeline again" {
  var files = room_with_two_batches()
  io.remove(files.room.position())
  expect take_over(edit files, 7) fails Damage.mismatch
}

test "a damaged position is refused" (index: u8, is_cut: Bool) {
  var files = room_with_two_batches()
  var saved = io.read(files.room.position())
  at = Int(index) % saved.size
  if is_cut { saved.truncate(at) } else { saved[at] ^= 1 }
  io.save(files.room.position(), saved)
  expect take_over(edit files, 7) fails Damage.bad_position
}
