// Takes what's new in a gauge's file into the merge, and adds to the batch whatever has to be
// published about it right away.
import ./batches { Batch, minutes_in }
import ./gauge_reader { Cursor, Line }
import ./merge { Merge, News }
import ./position { Position }
import ./records { Record }
import ./replay { Replay }
import ./room { Room }
import ./timeline { DamagedLine, Entry, ReplacedFile, Retirement }

// One gauge's broken file mustn't stop the others, so a failure only marks that gauge.
pub fn read_gauge(edit held: Position, room: Room, index: Size, edit batch: Batch) {
  claim held.merge.next == old held.merge.next
    and held.merge.gauges.size == old held.merge.gauges.size
  claim (old batch.entries).is_prefix_of(batch.entries)
  claim minutes_in(batch.entries) == minutes_in(old batch.entries)

  // A gauge is taken for dead only on the evidence of its lock, and never because a read failed.
  claim held.merge.gauges[index].presence is :unreadable
    or any Cursor.read_on(_, _, _) returned found { held.merge.gauges[index].presence == found }

  name = copy held.merge.gauges[index].name
  replay = Replay.new(held.merge.gauges[index].health)
  edit cursor = held.cursors.get_or_insert(name, Cursor.new())
  presence = cursor.read_on(room.gauge_file(name), event => match event {
    :line(line) => take_in(edit held.merge, index, line, edit batch)
    :replaced => mark_replaced(edit held.merge, index, edit batch)
    :replayed(is_first, text, read_at) =>
      replay.take_in(edit held.merge, index, is_first, text, read_at)
  }) catch e {
    if held.merge.gauges[index].presence is not :unreadable { Log.line("gauges: {e}") }
    :unreadable
  }

  held.merge.observe(index, presence)
}

fn mark_replaced(edit merge: Merge, index: Size, edit batch: Batch) {
  claim merge.next == old merge.next
  claim batch.entries
    == old batch.entries + [Entry.replaced_file(ReplacedFile { gauge: merge.gauges[index].name })]

  // It gives no record, and no gauge is retired or brought back.
  claim Merge.accept never called
  claim every each, earlier in old merge.gauges {
    merge.gauges[each].is_retired == earlier.is_retired
  }

  claim before Merge.note(_, gauge, _) { gauge == index }

  merge.note(index, :new_file)
  batch.add(:replaced_file(ReplacedFile { gauge: merge.gauges[index].name }))
}

spec fn is_misdated(record: Record, read_at: Moment) -> Bool {
  record is :reading(reading) and reading.at.micros() > read_at.micros() + 300_000_000
}

spec fn entries_for(news: News) -> [Entry] {
  match news {
    :nothing => []
    :correction(late, none) => [Entry.correction(late)]
    :correction(late, some(alert)) => [Entry.correction(late), Entry.alert(alert)]
    :retired(retirement) => [Entry.retired(retirement)]
  }
}

fn take_in(edit merge: Merge, index: Size, line: Line, edit batch: Batch) {
  claim merge.next == old merge.next
  claim (old batch.entries).is_prefix_of(batch.entries)
  claim minutes_in(batch.entries) == minutes_in(old batch.entries)

  // A line's record is accepted once, as it's written, unless it's misdated. Nothing else is.
  claim Merge.accept.calls.size <= 1
  claim if records.parse(line.text) returns record {
    is_misdated(record, line.read_at) or Merge.accept called
  }

  claim before Merge.accept(_, gauge, record, time) {
    gauge == index
      and time == line.written
      and records.parse(line.text) returns parsed
      and record == parsed
      and not is_misdated(record, line.read_at)
  }

  // If that makes a correction, it goes into the batch once, and then so does its alert. So does
  // a retirement, unless the gauge was retired already.
  claim every Merge.accept(_, _, _, _) returned news {
    batch.entries == old batch.entries + entries_for(news)
  }

  // A gauge is retired just while the last line that was read says so.
  claim every each, earlier in old merge.gauges {
    merge.gauges[each].is_retired
      == if each == index {
        any Merge.accept(_, _, record, _) returned _ { record is :retired(_) }
      } else {
        earlier.is_retired
      }
  }

  // It never becomes so without its entry.
  claim every each, earlier in old merge.gauges {
    if merge.gauges[each].is_retired and not earlier.is_retired {
      batch.entries == old batch.entries + [Entry.retired(Retirement { gauge: earlier.name })]
    }
  }

  // Any other line that isn't blank is marked once, and counts against its gauge.
  claim if not line.text.trim().is_empty() {
    Merge.accept called
      or (merge.gauges[index].health.has_fault
        and batch.entries
          == old batch.entries + [
            Entry.damaged_line(DamagedLine { gauge: merge.gauges[index].name, line: line.number }),
          ])
  }

  // Nothing else in a new line changes the gauge's health.
  claim before Merge.note(_, gauge, sign) { gauge == index and sign is :damaged_line }
  claim not Merge.note called or not Merge.accept called

  if line.text.trim().is_empty() { return merge.bring_back(index) }

  record = records.parse(line.text).checked_at(line.read_at) catch _ {
    merge.bring_back(index)
    merge.note(index, :damaged_line)
    batch.add(:damaged_line(DamagedLine { gauge: merge.gauges[index].name, line: line.number }))
    return
  }

  match merge.accept(index, record, line.written) {
    :nothing => {}
    :retired(retirement) => batch.add(:retired(retirement))
    :correction(late, change) => {
      batch.add(:correction(late))
      if change is some(alert) { batch.add(:alert(alert)) }
    }
  }
}
