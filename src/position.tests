import system { FakeDisk }

with Fs, Disk, FileInfo, FileControl = FakeDisk.new()

fn room_with_two_batches() -> Room {
  room = Room.create("room")
  var position = take_over(room, 7)
  position.publish(room, "one\n")
  position.publish(room, "two\n")
  room
}

test "a batch is finished, however much of it reached the timeline" {
  room = room_with_two_batches()
  io.save(room.timeline(), each("one\n", "one\ntw", "one\n\0\0\0\0", "one\ntwo\n"))
  var position = take_over(room, 99)
  expect position.merge.next == 7
  position.publish(room, "three\n")
  expect io.read_text(room.timeline()) == "one\ntwo\nthree\n"
}

test "a timeline that was cut or added to is left alone" {
  room = room_with_two_batches()
  var running = take_over(room, 7)
  changed = each("", "one", "one\ntwo\nthree\n")
  io.save(room.timeline(), changed)
  expect running.publish(room, "four\n") fails Damage.mismatch
  expect take_over(room, 7) fails Damage.mismatch
  expect io.read_text(room.timeline()) == changed
}

test "a lost position doesn't start the timeline again" {
  room = room_with_two_batches()
  io.remove(room.position())
  expect take_over(room, 7) fails Damage.mismatch
}

test "a damaged position is refused" (index: u8, is_cut: Bool) {
  room = room_with_two_batches()
  var saved = io.read(room.position())
  at = Int(index) % saved.size
  if is_cut { saved.truncate(at) } else { saved[at] ^= 1 }
  io.save(room.position(), saved)
  expect take_over(room, 7) fails Damage.bad_position
}
