import cli
import io
import ./recorder
import ./room { GaugeName, Room }

// Merges the files of river gauges into one timeline.
type Command =
  | record(room: cli.File, gauge: GaugeName)  // append standard input's readings and promises

Command is cli.Cli

fn record(top: Path, gauge: Str) -> u8 {
  refused = recorder.run(Room.create(top).gauge_file(gauge)) catch recorder.AlreadyRecording(_) {
    return io.report(3, "gauges: {gauge} already has a recorder")
  }

  if refused == 0 { 0 } else { 1 }
}

fn run(command: Command) -> u8 {
  match command {
    :record(top, gauge) => record(top.path(), gauge)
  }
}

fn main() -> u8 {
  command = cli.read<Command>("gauges") catch e { return cli.report(e) }
  run(command) catch e { io.report(1, "gauges: {e}") }
}
