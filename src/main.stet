import cli
import io
import system
import zone
import ./beginning { Beginning, BeginningTooFarAhead }
import ./board
import ./follow
import ./gauge_writer { HasAnotherWriter }
import ./life_lock
import ./merge { Lateness }
import ./merger
import ./position
import ./recorder
import ./retirement
import ./room { GaugeName, NoSuchGauge, Room }
import ./show
import ./stages { Thresholds }
import ./storage
import ./thresholds

// Merges the files of river gauges into one timeline.
type Command =
  | record(room: cli.File, gauge: GaugeName)  // append standard input's readings and promises
  | merge(room: cli.File, MergeOptions)       // publish the timeline, or stand by to take it over
  | show(room: cli.File)                      // print the timeline in local time
  | follow(room: cli.File)                    // print the timeline's lines as they're published
  | board(room: cli.File)                     // print how the rivers stand now
  | retire(room: cli.File, gauge: GaugeName)  // take a gauge that's out of service off the list
  // set the levels at which a gauge reaches Siaga 3, 2 and 1
  | thresholds(room: cli.File, gauge: GaugeName, Thresholds)

data MergeOptions {
  lateness: Lateness = 5m,  // how long after a minute's end to wait for a living gauge
  from: Moment?,            // where a new timeline begins, if not now
  once: Bool,               // publish what's ready, and exit
}

Command is cli.Cli
MergeOptions is cli.Cli { lateness as "--lateness DURATION", from as "--from TIME" }

// A merger touches the position and the timeline only after it has got the room's lock.
claim before position.take_over(_, _) { io.lock returned _ }
claim before position.Position.publish(_, _, _) { position.take_over returned _ }

// It still holds the lock, since both of those need the LockedRoom that owns it. Nothing else that
// a merger does changes a file, and nothing releases a lock that's still owned.
claim never uses files except [
  files.read,
  io.File.sync,
  io.make_folders,
  life_lock.is_held,
  storage.lock,
  storage.LockedRoom.save_position,
  storage.LockedRoom.open_timeline,
  storage.LockedRoom.write,
  storage.LockedRoom.renew,
  storage.LockedRoom.mark_sync,
  storage.LockedRoom.clear_sync_mark,
  recorder.run,
  retirement.retire,
  thresholds.set,
]

claim never uses io.File.unlock except [recorder.run, retirement.retire]

// The position and the timeline are written only by the code that takeovers.stet proves.
claim before storage.LockedRoom.save_position(_, _) inside position.Position.commit { true }
claim before storage.LockedRoom.write(_, _, _) inside position.Position.commit { true }
claim before storage.LockedRoom.renew(_, _, _) inside position.Position.commit { true }
claim before storage.LockedRoom.clear_sync_mark(_) inside position.Position.commit { true }

fn record(top: Path, gauge: Str) -> u8 {
  refused = recorder.run(Room.create(top), gauge) catch HasAnotherWriter(_) {
    return io.report(3, "gauges: {gauge} already has a recorder")
  }

  if refused == 0 { 0 } else { 1 }
}

fn run_merger(top: Path, options: MergeOptions) -> u8 {
  shared = Room.create(top)
  beginning: Beginning = if options.from is some(at) { :asked(at) } else { :started(Clock.now()) }
  if options.once {
    merger.run_once(shared, beginning, options.lateness) catch merger.AlreadyMerging(_) {
      return io.report(3, "gauges: another merger is publishing")
    }
  } else {
    merger.run(shared, beginning, options.lateness)
  }

  0
}

fn set_thresholds(top: Path, gauge: Str, levels: Thresholds) -> u8 {
  thresholds.set(Room.at(top), gauge, levels) catch NoSuchGauge(_) { return report_unknown(gauge) }
  0
}

fn retire(top: Path, gauge: Str) -> u8 {
  retirement.retire(Room.at(top), gauge) catch e {
    return match e {
      NoSuchGauge(_) => report_unknown(gauge)
      HasAnotherWriter(_) => io.report(3, "gauges: {gauge} has a living writer")
      io.Error(reason) => fail reason
      position.Damage(damage) => fail damage
    }
  }

  0
}

fn report_unknown(gauge: Str) -> u8 { io.report(1, "gauges: the room has no gauge called {gauge}") }

fn run(command: Command) -> u8 {
  match command {
    :record(top, gauge) => record(top.path(), gauge)
    :merge(top, options) => run_merger(top.path(), options)
    :thresholds(top, gauge, levels) => set_thresholds(top.path(), gauge, levels)
    :retire(top, gauge) => retire(top.path(), gauge)
    :show(top) => {
      show.print(Room.at(top.path()).timeline(), zone.local(system.time_zone()))
      0
    }
    :board(top) => {
      board.print(Room.at(top.path()), zone.local(system.time_zone()))
      0
    }
    :follow(top) => {
      follow.run(Room.at(top.path()).timeline())
      0
    }
  }
}

fn main() -> u8 {
  command = cli.read<Command>("gauges") catch e { return cli.report(e) }
  run(command) catch e {
    match e {
      io.Error(reason) => io.report(1, "gauges: {reason}")
      position.Damage(damage) => io.report(1, "gauges: {damage.message}")
      BeginningTooFarAhead(beginning) =>
        io.report(2, "gauges: --from {beginning.at} is more than five minutes ahead of the clock")
      show.BadEntry(bad) =>
        io.report(1, "gauges: line {bad.line_number} of the timeline is damaged")
      board.NothingPublished(_) => io.report(1, "gauges: no minute has been published")
      zone.UnknownZone(unknown) => io.report(2, "gauges: {unknown}")
    }
  }
}
