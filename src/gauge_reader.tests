import system { FakeDisk }

with Fs, Disk, FileInfo, FileControl = FakeDisk.new()

// Gives the file new contents, and returns what the cursor makes of them.
fn Cursor.after(edit self, contents: Str) -> Text {
  io.save("depok.log", contents)
  var seen = ""
  _ = @read_on("depok.log", event => match event {
    :line(line) => seen.add("{line.number}:{line.text.utf8_lossy()}")
    :replaced => seen.add("replaced ")
    :replayed(_, _, _) => seen.add("replayed ")
  })

  seen
}

test "each line is passed on once, when it's finished" {
  var cursor = Cursor.new()
  expect cursor.after("a\nb") == "1:a\n"
  expect cursor.after("a\nb") == ""
  expect cursor.after("a\nbc\nd\n") == "2:bc\n3:d\n"
}

test "a file that was cut or swapped is read from its start" {
  var cursor = Cursor.new()
  _ = cursor.after("a\nb\n")
  expect cursor.after("a\n") == "replaced 1:a\n"
  expect cursor.after("x\ny\n") == "replaced 1:x\n2:y\n"
  expect cursor.after("") == "replaced "
}

test "a long file is still recognized" {
  var cursor = Cursor.new()
  long = "{"x".repeat(20_000)}\n{"abc\n".repeat(9)}"
  _ = cursor.after(long)
  expect cursor.after("{long}end\n") == "11:end\n"
}

test "a gauge is alive just while its file is locked" {
  var cursor = Cursor.new()
  expect cursor.read_on("depok.log", _ => {}) == :dead
  lock = life_lock.hold("depok.log", () => {})
  expect cursor.read_on("depok.log", _ => {}) == :alive
  _ = take lock
  expect cursor.read_on("depok.log", _ => {}) == :dead
}

type Holder = Int where 0 <= it <= 2

test "whoever locks a gauge's file, only a writer keeps it alive" (
  attempts: List<(Holder, system.Lock)>,
) {
  files = List.filled_by(3, _ => io.open_to_write("depok.log"))
  var cursor = Cursor.new(), held = [system.Lock.unlock; 3]
  for (holder, mode) in attempts {
    if Disk.lock(files[holder].handle, 0, 100, mode) is :done { held[holder] = mode }
    expect (cursor.read_on("depok.log", _ => {}) is :alive) == held.has(:exclusive)
  }
}

test "a writer can start while a merger reads a file that a reader had locked" {
  io.save("depok.log", "a\n")
  reader = io.open("depok.log")
  expect Disk.lock(reader.handle, 0, 100, :shared) == :done
  var cursor = Cursor.new(), has_started = false
  _ = cursor.read_on("depok.log", _ => {
    expect Disk.lock(reader.handle, 0, 100, :unlock) == :done
    _ = life_lock.hold("depok.log", () => {}) catch _ { return }
    has_started = true
  })

  expect has_started
}

test "a writer that's kept out by a lock doesn't get to announce a restart" {
  other = io.open_to_write("depok.log")
  expect Disk.lock(other.handle, 0, 100, each(:shared, :exclusive)) == :done
  expect life_lock.hold("depok.log", () => panic("it hasn't started")) fails io.Error {
    reason: :busy,
    ..,
  }
}

test "a writer outlasts a lock that's held for a moment" {
  Disk.lock.answer_next(:failed(:busy))
  _lock = life_lock.hold("depok.log", () => {})
  expect life_lock.is_held(io.open("depok.log"))
}

test "a folder isn't taken for a dead gauge" {
  io.make_folders("depok.log")
  var cursor = Cursor.new()
  expect cursor.read_on("depok.log", _ => {}) fails io.Error { reason: :not_file, .. }
}

// These are the bytes that a reader of lines might treat specially.
table Piece       | bytes: List<u8> {
  letter          | ['a']
  newline         | ['\n']
  carriage_return | ['\r']
  byte_order_mark | [0xef, 0xbb, 0xbf]
  not_utf8        | [0xff, 0]
  long            | List.filled(200, u8('x'))
}

test "however a file grows, each finished line is passed on once" (additions: List<List<Piece>>) {
  var cursor = Cursor.new(), contents = List<u8>(), seen = List<u8>()
  for pieces in additions {
    for piece in pieces { contents.extend(piece.bytes) }
    io.save("depok.log", contents)
    _ = cursor.read_on("depok.log", event => {
      :line(Line { number, text, .. }) = event else panic("the file has only grown")
      seen.extend(text)
      expect text.find('\n') == text.size - 1 and number == seen.count(byte => byte == '\n')
    })

    expect seen == contents[..(contents.find_last('\n') else -1) + 1]
  }
}

test "whichever call fails, the next look goes on from the right line" {
  contents = "{"x".repeat(999)}\n".repeat(200)
  io.save("depok.log", contents)
  var cursor = Cursor.new(), seen = List<u8>()
  call = each(0..=40)
  Disk.failing_calls = [call]
  _ = cursor.read_on("depok.log", event => if event is :line(line) {
    seen.extend(line.text)
  }) catch _ {}

  if call == 40 { expect not Disk.failing_calls.is_empty() }  // So no call was left out.

  Disk.failing_calls = []
  _ = cursor.read_on("depok.log", event => if event is :line(line) { seen.extend(line.text) })
  expect seen == contents.bytes
}

test "a file that can't be opened isn't taken for a dead gauge" {
  io.save("depok.log", "")
  Fs.denied = ["depok.log"]
  var cursor = Cursor.new()
  expect cursor.read_on("depok.log", _ => {}) fails io.Error { reason: :denied, .. }
}
