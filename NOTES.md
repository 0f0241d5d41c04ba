# Notes

## Rules that must always hold
1. Minutes are published in order, with no gaps, and each once, however mergers die or change.
2. What has been published is never changed, and `follow` prints each entry once and in order,
   however mergers die or change. If the disk fails to sync the latest batch, or its merger dies
   before it knows, that's cut off and put back byte for byte. Whoever opens the timeline meanwhile
   gets a whole copy, unless the disk can't make one.
3. A living gauge is waited for until it has promised past the minute, or the lateness limit is up.
   A retired one whose file can't be read doesn't count as living.
4. A dead gauge doesn't hold the timeline up, and no gauge does beyond the limit.
5. A level is shown only if the gauge reported it for that minute. Silence is never zero.
6. No good or backdated reading is lost or used twice. It counts in its minute, or if that's closed,
   it's a correction. This needs the gauge's file to be only added to. One that's cut, moved,
   swapped or damaged by the disk can lose readings or repeat them.
7. A dead gauge isn't passed off as a quiet one, even if it's back before its minutes are published:
   a known gauge is never called quiet for a minute in an outage, even if its recorder comes back in
   a new or empty file. A writer other than the recorder has to announce its restart for that.
8. Every line that a recorder refuses is marked in the timeline once, and never gives a level. This
   has the same limits as rule 6.
9. A gauge isn't called quiet after the minute of its last good reading, while its file has a
   damaged line or a backdated reading after that one.
10. A reading never gives a level if it's more than five minutes ahead of the machine's clock when
    it's recorded, or when a merger reads it. The one exception is a reading that an older version
    had taken into a room's position. That's still shown in its minute (rule 6), though it doesn't
    count as a good reading for `faulty` or an outage.
11. A stage never falls on silence, an unfinished minute or a late reading.
12. No judged reading reaches a worse stage than it leaves its gauge in.
13. Each change of stage is published once, and its `from` is that gauge's previous `to`, however
    mergers die or change.
14. Unreadable thresholds never stop the timeline.
15. The board changes nothing, and never holds a merger up.
16. A known gauge is left out of a minute only if it was retired, and the timeline has said so
    first.
17. Each retirement is published once, however mergers die or change. This has the same limits as
    rule 6, except that the file may be moved away once the entry is published.
18. A minute that's held to the lateness limit lists every gauge that held it.

## Other rules
These are the ones that neither SPEC.md nor README.md gives.

### Lines, promises and rates
- A line counts only once it has its newline. A recorder or a retirement that finds half a line in
  the file marks it `(torn)`, and it's then a damaged line.
- A recorder refuses a `restart` or `retired` line in its input. A merger believes either, whatever
  its date. So a restart that's dated ahead makes the gauge's silent minutes dead until then.
- A level has at most one decimal place, and is within 10 km of zero.
- Of two readings with the same time, the later line is the one that its minute shows. Both count
  for the peak, so 960 and then 700 show as 700, but raise Siaga 1.
- A gauge's latest promise replaces the one before, even if it's earlier, and outlasts a restart. A
  reading that breaks it is still used, but until the gauge promises again, it counts as not having
  promised any minute that's still open. A reading that's too far ahead breaks no promise.
- A rate is measured from the gauge's newest published reading, however long ago or recently, to the
  nearest 0.1 cm/h. So readings a second and 1 cm apart, on either side of a minute's end, give
  3,600 cm/h. A correction has a rate only if it's the newest. One with the same time as the newest
  has none, but the next is measured from it.

### Living, dead and faulty gauges
- A gauge is known once a merger finds its file, so to have it marked dead before its recorder has
  ever run, create the file empty. It stays known if the file goes, and is dead until it's retired.
- Whether a gauge is alive is judged when the minute is published, which may be much later. A dead
  gauge is called quiet only for promised minutes before its last reading.
- A gauge whose file can't be read is waited for as if it were alive, unless it's retired. A link
  that leads out of ROOM/gauges can't be read.
- A reader's shared lock on a gauge's file is no sign of life. But while anyone has the file locked,
  a recorder can't start, and says that the gauge already has one. A reader's fcntl lock doesn't
  stop a retirement, but it waits for anyone's flock, unless the gauge has a living writer.
- A recorder exits if it can't write, or if its file was moved or changed, so its gauge shows as
  dead.
- A recorder that makes its gauge's file has also restarted if the position can't be read. It knows
  nothing of an earlier timeline.
- A minute in an outage is `overdue` if the gauge is back, but hasn't promised past it by the limit.
- A gauge's last good reading is the last in its file, even if an earlier line has a later time. A
  restart doesn't clear `faulty`.
- A current reading is backdated too, if the promise above it reaches over an hour past it. Its own
  minute can still be `ok`.

### Clocks
- The machine's clock is trusted. If it's set forward, the minutes up to its time are published and
  can't be taken back, and their real readings become corrections. If it's set back, a recorder's
  readings that no batch has saved can be too far ahead, since a merger can't tell who wrote a line.
- A reading that's up to five minutes ahead is held until its minute, and `faulty` and an outage
  begin only after that minute. So a gauge whose clock is fast can look quiet for up to five minutes
  after it breaks.
- A reading that's dated ahead doesn't show that a dead gauge was quiet before it:
  - One whose minute hadn't begun when it was written is left out, judging by the time of the
    gauge's file. So it can still count if the file changes after its date, and before a merger has
    read it.
  - One that's dated later in the current minute hides the readings before it until the clock gets
    there. The silent minutes that are published in those seconds are dead, even a backlog's.

### Replaced files
- When a gauge's file is cut, moved or swapped, the readings that go with it can be lost, unless a
  merger had read them before its last batch. The timeline gets a `replaced_file` entry once there's
  a file again, but not if no batch had taken in any of the old one. An edit before the last 128
  bytes that were read may not be noticed.
- The new file is read from its start, after that entry. Any old readings that it still has come
  again as corrections, or count twice in a minute that's still open. The old file's lines no longer
  count for `faulty`, backdating or the last good reading, but its outages stand.
- After a failed sync of a gauge's file, a power cut can zero up to 4 KB that the next recorder
  added. The timeline gets a `damaged_line`, or the file counts as replaced. A power cut can also
  undo a retirement whose own sync failed, even if `retire` was run again, and the gauge is then
  listed until it's retired once more.

### Retiring
- To retire a gauge whose file is gone, create the file empty first. Retiring one that's retired
  already exits with 0, with or without its file.
- Any other finished line after a retirement brings the gauge back, even a blank or damaged one, and
  the retirement still has its entry. An empty file in the old one's place doesn't bring it back. A
  gauge that's back keeps its promise, and the reading that its next rate is measured from.

### Mergers and timelines
- A merger looks at the gauges every second. If it can't use the position or the timeline, it gives
  up the lock and tries again after five seconds. A frozen one holds the lock until it's killed, and
  no standby takes over.
- The lateness limit is that of whichever merger is publishing.
- If another folder takes the room's name, its merger notices before the next batch, and then has to
  get that folder's lock. A swap in the middle of a batch isn't noticed in time.
- The takeover after a doubtful sync copies the whole timeline, if twice its size is free and the
  disk has hard links. ROOM/.syncing and ROOM/.renewing belong to the mergers.
- Without `--from`, a timeline begins at the minute in which its first merger starts. `--from` is
  ignored once any timeline exists, and a standby checks it when it gets the lock.
- A new timeline keeps the room's thresholds, and begins with no stages. It publishes each
  retirement that's in the gauges' files. All their readings from before its beginning become
  corrections, in one batch that has to fit in memory.

### Thresholds, the board and `follow`
- Thresholds can be changed, but not removed. A file of them that has gone counts as unreadable.
  Each merger says so once, until they can be read again. The last that were known outlast a
  takeover, and the board shows those, with a warning.
- A level is judged by the thresholds that are set when it's judged, whatever its date. A merger
  reads them, and then the gauge's file, before each batch of minutes.
- The board counts a batch as published once it's saved in the position. So it's never behind the
  timeline, and is one batch ahead of it if a merger stopped between the two, until another takes
  over.
- `follow` waits at a line that has a zero byte, as a power cut can leave, until a merger mends it.
  It also waits if the timeline no longer has the last line that it printed. It says so on standard
  error, unless the file is just too short or missing. It exits with 1 if it can't read the file.
