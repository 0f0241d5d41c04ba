// The entries that are published together, and what the timeline's text has to be for them.
import ./minutes { minute_of }
import ./timeline { Alert, ClosedMinute, Entry }

pub type Batch {
  pub readonly text: Text = "",
  pub readonly entries: ProofOnly<List<Entry>> = proof_only([]),
  has_new_thresholds: Bool = false,
}
  claim @text.bytes == text_of(@entries)
  claim @text.is_empty() == @entries.is_empty()

pub spec fn text_of(entries: [Entry]) -> [u8] { entries.flat_map(entry => entry.line().bytes) }

pub spec fn minutes_in(entries: [Entry]) -> [Int] {
  entries.flat_map(entry => if entry is :minute(closed) {
    [Int(minute_of(closed.minute))]
  } else {
    []
  })
}

pub fn Batch.new() -> Batch { Batch {} }

pub fn Batch.add(edit self, entry: Entry) {
  claim @entries == old @entries + [entry]

  @text.add(entry.line())
  @entries = proof_only(@entries + [entry])
}

pub fn Batch.add_minute(edit self, take closed: ClosedMinute, alerts: [Alert]) {
  claim @entries == old @entries + [Entry.minute(closed)] + alerts.map(alert => Entry.alert(alert))
  claim minutes_in(@entries) == minutes_in(old @entries) + [Int(minute_of(closed.minute))]

  @add(:minute(closed))
  for alert in alerts { @add(:alert(alert)) }
}

pub fn Batch.note_new_thresholds(edit self) { @has_new_thresholds = true }

// The position is saved with each batch. New thresholds are worth that even with no entries, in
// case the next merger can't read them.
pub fn Batch.needs_saving(self) -> Bool { @has_new_thresholds or not @is_empty() }

fn Batch.is_empty(self) -> Bool {
  claim result == @entries.is_empty()

  @text.is_empty()
}

pub fn Batch.into_text(take self) -> Text { @text }
