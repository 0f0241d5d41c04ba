// The folder that the recorders and the mergers share.
import io

// A name that's hidden, or that has a slash, would give a file that no merger looks at.
pub type GaugeName = Text
  where not it.is_empty() and not it.starts_with(".") and not it.contains("/"),
    "can't be empty, begin with a dot or have a slash"

pub data NoSuchGauge {}

pub type Room { top: Path }

pub fn Room.at(top: Path) -> Room { Room { top } }

// Makes the folders if they're missing, so that recorders and mergers can start in any order.
pub fn Room.create(top: Path) -> Room {
  io.make_folders("{top}/gauges")
  Room { top }
}

pub fn Room.folder(self) -> Path { "{@top}/" }
pub fn Room.gauge_file(self, name: Str) -> Path { "{@top}/gauges/{name}.log" }
pub fn Room.timeline(self) -> Path { "{@top}/timeline.jsonl" }
pub fn Room.position(self) -> Path { "{@top}/position" }
pub fn Room.thresholds_folder(self) -> Path { "{@top}/thresholds" }
pub fn Room.thresholds_file(self, name: Str) -> Path { "{@top}/thresholds/{name}" }

// This is there from before a sync of the timeline until that's known to have worked.
pub fn Room.sync_mark(self) -> Path { "{@top}/.syncing" }

// The timeline's name while its last batch is being renewed.
pub fn Room.set_aside(self) -> Path { "{@top}/.renewing" }

// There's no list of gauges but the files themselves.
pub fn Room.gauge_names(self) -> List<Text> {
  files = io.list_names("{@top}/gauges") catch io.Error { reason: :missing, .. } { [] }
  files
    .filter(file => not file.starts_with("."))
    .filter_map(file => { copy (try file.strip_suffix(".log")) })
}
