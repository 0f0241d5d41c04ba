// Where a new timeline begins, and when a merger refuses to begin one.
import io
import ./minutes { Minute, minute_of }
import ./room { Room }

pub data BeginningTooFarAhead { at: Moment }

// A timeline begins at the time that `--from` asked for, or else when its merger started.
pub type Beginning = asked(Moment) | started(Moment)

const max_lead = 5m

pub fn Beginning.minute(self) -> Minute {
  match self {
    :asked(at) | :started(at) => minute_of(at)
  }
}

// Until a timeline's beginning, every reading is a correction, and there's no board. Call this
// under the room's lock, since only its holder can tell whether it would be the one to begin it.
pub fn Beginning.refuse_if_far_ahead(self, room: Room) {
  :asked(at) = self else return
  if at - Clock.now() > max_lead and not has_timeline(room) { fail BeginningTooFarAhead { at } }
}

// A merger that was killed at its start may have left an empty file, and no position.
fn has_timeline(room: Room) -> Bool {
  io.stat(room.position()) is not none or (io.stat(room.timeline())?.size else 0) > 0
}
