// Reads what has been added to a gauge's file, and finds out whether its writer is alive.
import bytes { Bytes }
import io
import streams
import system
import ./gauge { Presence }
import ./life_lock

// How far a file has been read. It's recognized by the last bytes that were read, and not by its
// inode, so that a room can be copied to another disk without every reading being taken as new.
pub type Cursor {
  read_to: Size = 0,
  lines_read: Int = 0,
  last_bytes: List<u8> = [],
  // Whether the gauge's Health has all that it needs of those lines. An older merger's doesn't.
  is_health_current: Bool = false,
}

pub Cursor is Bytes { removed = ["needs_recap"] }

const remembered_bytes = 128

pub data Line {
  number: Int,
  text: [u8],
  written: Moment,  // when the file was last changed, so the line is no newer than that
  read_at: Moment,  // the clock's time as it's read
}

// `replaced` means that the file no longer has what was read, and the lines begin again at 1.
// `replayed` repeats a line that an older merger took in, for the sake of the gauge's Health.
pub type Event = line(Line) | replaced | replayed(is_first: Bool, text: [u8], read_at: Moment)

pub fn Cursor.new() -> Cursor { Cursor { is_health_current: true } }

// Passes on each new line once it's finished. If this fails, the next call goes on from there.
pub fn Cursor.read_on(edit self, path: Path, handle: fn(Event)) -> Presence {
  claim if succeeds {
    (result is :alive) == (Disk.lock(mode: :shared) returned :failed(:busy))
  }

  claim if succeeds and result is :dead {
    Disk.is_locked returned :unlocked or Disk.lock(mode: :shared) returned :done or io.open failed _
  }

  // The lock comes before the size, so that all that a dead writer wrote is read.
  claim before io.File.size(_) { life_lock.is_held returned _ }

  // The writer may not have synced, and a power cut mustn't take back what has been published.
  claim before Cursor.read_lines(_, _, size, _) {
    io.File.sync returned _ and any io.File.size(_) returned found { size == found }
  }

  file = io.open(path) catch io.Error { reason: :missing, .. } { return :dead }
  if file.stat().kind is not :file { fail file.error(:not_file) }

  presence: Presence = if life_lock.is_held(file) { :alive } else { :dead }
  size = file.size()
  if not @recognizes(file) {
    self = Cursor.new()
    handle(:replaced)
  }

  if not @is_health_current { @replay(file, handle) }
  if size > @read_to {
    file.sync()
    @read_lines(file, size, handle)
  }

  presence
}

fn Cursor.recognizes(self, file: io.File) -> Bool {
  file.read_exact(@read_to - @last_bytes.size, @last_bytes.size) == @last_bytes
}

fn Cursor.replay(edit self, file: io.File, handle: fn(Event)) {
  read_at = Clock.now()
  var lines = file.reader(max_bytes: @read_to), is_first = true
  while lines.read_until('\n') is some(line) {
    handle(:replayed(is_first, line, read_at))
    is_first = false
  }

  @is_health_current = true
}

fn Cursor.read_lines(edit self, file: io.File, size: Size, handle: fn(Event)) {
  written = file.stat().modified.moment()

  // This comes after the size, so it's no earlier than when a recorder checked any of these lines.
  read_at = Clock.now()
  var lines = streams.LineReader.new(system.no_limit), at = @read_to
  loop {
    has_line = lines.next(() => file.next_at(edit at)) catch streams.LineTooLong(_) {
      panic("lines have no limit")
    }

    if not has_line { return }

    line = lines.line_with_ending()
    if not line.ends_with("\n") or line.size > size - @read_to { return }

    @read_to += line.size
    @lines_read += 1
    @last_bytes.extend(line.last_items(remembered_bytes))
    @last_bytes.remove_range(0, max(@last_bytes.size - remembered_bytes, 0))
    handle(:line(Line { number: @lines_read, text: line, written, read_at }))
  }
}
