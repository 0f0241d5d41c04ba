import system { FakeDisk }

with Fs, Disk, FileInfo, FileControl = FakeDisk.new()

// Gives the file new contents, and returns what the cursor makes of them.
fn Cursor.after(edit self, contents: Str) -> Text {
  io.save("depok.log", contents)
  var seen = ""
  _ = @follow("depok.log", event => match event {
    :line(number, text, _) => seen.add("{number}:{text.utf8_lossy()}")
    :replaced => seen.add("replaced ")
  })

  seen
}

test "each line is passed on once, when it's finished" {
  var cursor = Cursor.new()
  expect cursor.after("a\nb") == "1:a\n"
  expect cursor.after("a\nb") == ""
  expect cursor.after("a\nbc\nd\n") == "2:bc\n3:d\n"
}

test "a file that was cut or swapped is read from its start" {
  var cursor = Cursor.new()
  _ = cursor.after("a\nb\n")
  expect cursor.after("a\n") == "replaced 1:a\n"
  expect cursor.after("x\ny\n") == "replaced 1:x\n2:y\n"
  expect cursor.after("") == "replaced "
}

test "a long file is still recognized" {
  var cursor = Cursor.new()
  long = "{"x".repeat(20_000)}\n{"abc\n".repeat(9)}"
  _ = cursor.after(long)
  expect cursor.after("{long}end\n") == "11:end\n"
}

test "a gauge is alive just while its file is locked" {
  var cursor = Cursor.new()
  expect cursor.follow("depok.log", _ => {}) == :dead
  lock = life_lock.hold("depok.log")
  expect cursor.follow("depok.log", _ => {}) == :alive
  _ = take lock
  expect cursor.follow("depok.log", _ => {}) == :dead
}

test "a folder isn't taken for a dead gauge" {
  io.make_folders("depok.log")
  var cursor = Cursor.new()
  expect cursor.follow("depok.log", _ => {}) fails io.Error { reason: :not_file, .. }
}
