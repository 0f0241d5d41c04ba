// An older merger's position lacks some of a gauge's Health, so the lines that it had read are
// replayed once to find that. They were published already, so nothing else comes of them.
import ./health { Health, Sign }
import ./merge { Merge }
import ./records

// A fault that the older merger found stands, so that gauge's readings aren't replayed. One of them
// may have been too far ahead then, and would pass for a good one now.
pub type Replay = from_scratch | without_readings

// `saved` has to be from before the first line is replayed.
pub fn Replay.new(saved: Health) -> Replay {
  if saved.has_fault { :without_readings } else { :from_scratch }
}

pub fn Replay.take_in(
  self,
  edit merge: Merge,
  index: Size,
  is_first: Bool,
  text: [u8],
  read_at: Moment,
) {
  claim merge.next == old merge.next

  // No reading is used twice, and no gauge is retired or brought back.
  claim Merge.accept never called
  claim every each, earlier in old merge.gauges {
    merge.gauges[each].is_retired == earlier.is_retired
  }

  claim before Merge.note(_, gauge, _) { gauge == index }

  if self is :from_scratch and is_first { merge.note(index, :new_file) }
  if text.trim().is_empty() { return }

  sign = Sign.record(records.parse(text).checked_at(read_at)) catch _ { :damaged_line }
  if self is :without_readings and sign is :record(:reading(_)) { return }
  merge.note(index, sign)
}
