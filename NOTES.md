# Notes

## Open questions
The spec is silent on these. Each has the answer that the program gives today.

- **Has a recorder restarted if its gauge's file has gone, and the position has the gauge, but no
  minute has listed it yet?** It has, by rule 7. The gauge is known, and this isn't its first file.

## Rules that must always hold
1. Minutes are published in order, with no gaps, and each once, however mergers die or change.
2. What has been published is never changed, and `follow` prints each entry once and in order,
   however mergers die or change. If the disk fails to sync the latest batch, or its merger dies
   before it knows, that's cut off and put back byte for byte. Whoever opens the timeline meanwhile
   gets a whole copy, unless the disk can't make one.
3. A living gauge is waited for until it has promised past the minute, or the lateness limit is up.
   A retired one whose file can't be read doesn't count as living.
4. A dead gauge doesn't hold the timeline up, and no gauge does beyond the limit.
5. A level is shown only if the gauge reported it for that minute. Silence is never zero.
6. No good or backdated reading is lost or used twice. It counts in its minute, or if that's closed,
   it's a correction. This needs the gauge's file to be only added to. One that's cut, moved,
   swapped or damaged by the disk can lose readings or repeat them.
7. A dead gauge isn't passed off as a quiet one, even if it's back before its minutes are published:
   a known gauge is never called quiet for a minute in an outage, even if its recorder comes back in
   a new or empty file. A writer other than the recorder has to announce its restart for that.
8. Every line that a recorder refuses is marked in the timeline once, and never gives a level. This
   has the same limits as rule 6.
9. A gauge isn't called quiet after the minute of its last good reading, while its file has a
   damaged line or a backdated reading after that one.
10. A reading never gives a level if it's more than five minutes ahead of the machine's clock when
    it's recorded, or when a merger reads it. The one exception is a reading that an older version
    had taken into a room's position. That's still shown in its minute (rule 6), though it doesn't
    count as a good reading for `faulty` or an outage.
11. A stage never falls on silence, an unfinished minute or a late reading.
12. No judged reading reaches a worse stage than it leaves its gauge in.
13. Each change of stage is published once, and its `from` is that gauge's previous `to`, however
    mergers die or change.
14. Unreadable thresholds never stop the timeline.
15. The board changes nothing, and never holds a merger up.
16. A known gauge is left out of a minute only if it was retired, and the timeline has said so
    first.
17. Each retirement is published once, however mergers die or change. This has the same limits as
    rule 6, except that the file may be moved away once the entry is published.
18. A minute that's held to the lateness limit lists every gauge that held it.

## Other rules
- The machine's clock is trusted. If it's set forward, the minutes up to its time are published and
  can't be taken back. Their real readings then become corrections.
- Without `--from`, a timeline begins at the minute in which its first merger starts. All earlier
  readings become corrections, in one batch that has to fit in memory.
- A frozen merger isn't replaced. It holds its lock until it's killed.
- Until a gauge is retired, it's marked dead in every minute, even if its file is gone. To retire
  one whose file is gone, create the file empty first.
- A retirement is a `retired TIME` line in the gauge's file. A recorder refuses one in its input,
  and a merger believes one whatever its date. It has its entry even if the gauge is back by then.
- Any other finished line after that brings the gauge back, even a blank or damaged one. An empty
  file in the old one's place doesn't. A gauge that's back also keeps its stage, its promise and the
  reading that its next rate is measured from.
- A recorder that makes its gauge's file has also restarted if the position can't be read. It knows
  nothing of the minutes of an earlier timeline.
- Retiring a gauge that's retired already exits with 0, even if its file has been moved away.
- A minute that a retired gauge has a reading in is judged as usual.
- A new timeline publishes again each retirement that's in the gauges' files.
- A gauge is known from when its file appears. To have it marked dead before its recorder has ever
  run, create the file empty.
- A gauge whose file can't be read is waited for as if it were alive, unless it's retired. A link
  that leads out of ROOM/gauges can't be read.
- Whether a gauge is alive is judged when the minute is published, which may be much later.
- A restart leaves the gauge's promise in force, and doesn't clear `faulty`. A minute in an outage
  is `overdue` if the gauge is back, but hasn't promised past it by the limit.
- A recorder refuses a `restart` line in its input. A merger believes one whatever its date, so one
  that's dated ahead makes the gauge's silent minutes dead until then. An outage outlasts its file
  being replaced.
- A dead gauge is called quiet only for promised minutes before its last reading. That leaves out a
  reading whose minute hadn't begun when it was written, judging by the time of the gauge's file.
  So a misdated reading can still count if the file changes after that date, and before a merger
  has read it. One that's dated later in the current minute hides the readings before it until the
  clock gets there. So if a gauge with a fast clock dies, the silent minutes that are published in
  those seconds are dead, even a backlog's.
- A gauge's last good reading is the last in its file, even if an earlier line has a later time.
  Once a file is replaced, its lines no longer count for that, and its promises make no reading
  backdated.
- A current reading is backdated too, if the promise above it reaches over an hour past it. Its own
  minute can still be `ok`.
- A gauge's latest promise replaces the one before, even if it's earlier. A reading that breaks a
  promise is still used, and the gauge is waited for until it promises again. Until then, it
  counts as not having promised any minute that's still open.
- A reading that's up to five minutes ahead is held until its minute. One from before the timeline's
  beginning is a correction.
- A reading from a little ahead of the clock puts off `faulty` and an outage, since both begin after
  its minute. So a gauge whose clock is fast can look quiet for up to five minutes after it breaks.
- A reading that's too far ahead doesn't break a promise. A merger can't tell who wrote a line, so
  if the clock is set back, a recorder's readings that no batch has saved can be too far ahead.
- Of two readings with the same time, the later line is the one that its minute shows. Both count
  for the peak, so 960 and then 700 show as 700, but raise Siaga 1.
- A level has at most one decimal place, and is within 10 km of zero.
- A rate is measured from the gauge's newest published reading, however long ago, to the nearest
  0.1 cm/h. A correction counts as published, and has a rate only if it's the newest. One with the
  same time as the newest has no rate, but the next is measured from it.
- A rate needn't span any least time. Readings a second and 1 cm apart, on either side of a minute's
  end, give 3,600 cm/h.
- A line counts only once it has its newline. A recorder or a retirement that finds half a line in
  the file marks it `(torn)`, and it's published as a damaged line. So its gauge is faulty until its
  next reading.
- A recorder exits if it can't write, or if its file was moved or changed, so its gauge shows as
  dead.
- After a failed sync of a gauge's file, a power cut can zero up to 4 KB that the next recorder
  added. The timeline gets a `damaged_line`, or a `replaced_file` and the file's earlier readings
  again as corrections. It can also undo a retirement whose own sync failed, even if `retire` was
  run again, and the gauge is then listed until it's retired once more.
- A reader's shared lock on a gauge's file is no sign of life. But while anyone has the file locked,
  a recorder can't start, and says that the gauge already has one. A reader's fcntl lock doesn't
  stop a retirement, but it waits for anyone's flock, unless the gauge has a living writer.
- When a gauge's file is cut, moved or swapped, the readings that go with it can be lost, unless a
  merger had read them before its last batch. The timeline gets a `replaced_file` entry once there's
  a file again, but not if no batch had taken in any of the old one.
- The new file is read from its start, so any old readings that it still has are taken in again,
  after that entry. They come as corrections, or count twice in a minute that's still open. An edit
  before the last 128 bytes that were read may not be noticed.
- A merger looks at the gauges every second. If it can't use the position or the timeline, it gives
  up the lock and tries again after five seconds.
- If another folder takes the room's name, its merger notices before the next batch, and then has to
  get that folder's lock. A swap in the middle of a batch isn't noticed in time.
- The takeover after a doubtful sync copies the whole timeline, if twice its size is free and
  the disk has hard links. ROOM/.syncing and ROOM/.renewing belong to the mergers.
- The lateness limit is that of whichever merger is publishing. `--from` is ignored once a timeline
  exists, even one that an older merger began far ahead. A standby checks it when it gets the lock.
- The timeline can't be rotated. To begin another, stop the mergers, and move it and the position
  away. Whatever is in the gauges' files from before the new beginning is published as corrections.
- `follow` waits at a line that has a zero byte, as a power cut can leave, until a merger mends it.
  It also waits if the timeline no longer has the last line that it printed. It says so on standard
  error, unless the file is just too short or missing. It exits with 1 if it can't read the file.
- Thresholds can be changed, but not removed. A file of them that has gone counts as unreadable.
  Each merger says so once, until they can be read again. The last that were known outlast a
  takeover, and the board shows those, with a warning.
- A level is judged by the thresholds that are set when it's judged, whatever its date. A merger
  reads them, and then the gauge's file, before each batch of minutes.
- A new timeline keeps the room's thresholds, and begins with no stages.
- The board counts a batch as published once it's saved in the position. So it's never behind the
  timeline, and is one batch ahead of it if a merger stopped between the two, until another takes
  over.
