# Gauge readings in order

`gauges` is for a flood control room that has a separate process recording each river gauge. It
merges their files into one timeline of levels and rates of rise, minute by minute. It also raises
an alert when a river changes its Siaga (flood warning) stage, and shows how the rivers stand now.

Each gauge's *recorder* holds a lock while it lives, and writes *promises* that nothing from before
a stated time is still to come. That's how a *merger*, which publishes the timeline, tells a quiet
gauge from a dead one. They run on Linux, and share one folder, the *room*, on a local disk.

## Try it

Build the program into an empty folder, and go there:

    demo=$(mktemp -d)
    stet build -o "$demo/gauges"
    cd "$demo" && PATH="$demo:$PATH"

Then paste these lines all at once. They record the last three minutes for two gauges, give `depok`
its thresholds for Siaga 3, 2 and 1, and publish. A reading from `karet` then comes late.

    start=$(($(date +%s) / 60 * 60 - 180))
    minute() { date -u -d "@$((start + $1 * 60))" +%FT%TZ; }
    printf 'reading %s 749\nreading %s 750.5\npromise now\n' $(minute 0) $(minute 2) |
      gauges record room depok
    echo "reading $(minute 0) 400" | gauges record room karet
    gauges thresholds room depok 750 850 950
    gauges merge room --once --from $(minute 0)
    echo "reading $(minute 1) 402" | gauges record room karet
    gauges merge room --once
    TZ=WIB-7 gauges show room
    TZ=WIB-7 gauges board room

`show` prints the timeline, here with other times than yours. `depok` was quiet in the second
minute, and then rose to Siaga 3. `karet` promised nothing and its recorder ended, so it's dead.

    2027-01-07 10:00 WIB  depok              749.0 cm                ok
    2027-01-07 10:00 WIB  karet              400.0 cm                DEAD
    2027-01-07 10:00 WIB  depok              749.0 cm                ALERT: no stage to normal
    2027-01-07 10:01 WIB  depok            no reading                quiet
    2027-01-07 10:01 WIB  karet            no reading                DEAD
    2027-01-07 10:02 WIB  depok              750.5 cm    +45.0 cm/h  ok
    2027-01-07 10:02 WIB  karet            no reading                DEAD
    2027-01-07 10:02 WIB  depok              750.5 cm                ALERT: normal to SIAGA 3
    2027-01-07 10:01 WIB  karet              402.0 cm   +120.0 cm/h  LATE CORRECTION

`board` prints the last published minute, and each gauge's stage and newest reading:

    2027-01-07 10:02 WIB
    depok             SIAGA 3    750.5 cm at 2027-01-07 10:02 WIB      no trend  ok          thresholds 750.0 850.0 950.0
    karet             no stage   402.0 cm at 2027-01-07 10:01 WIB      no trend  DEAD

If a minute ends while the lines run, that one is published too, with both gauges dead.

## Daily use

In a control room, pipe each sensor's driver into its own `gauges record`, and set each gauge's
thresholds once. Leave two or more copies of `gauges merge ROOM` running. One publishes, and another
takes over when it dies. People then read `show` and `board`, and other programs read `follow`.

- `record ROOM GAUGE` appends standard input to ROOM/gauges/GAUGE.log, and holds that file's lock
  until the input ends. A line is `reading TIME CENTIMETERS` or `promise TIME`, where TIME is
  RFC 3339 or `now`. Any other line that isn't blank is refused: it's reported, kept in the file
  after the word `refused`, and published as a `damaged_line`. Any program can take the recorder's
  place by holding an exclusive fcntl lock on the file (`lockf`, not `flock`) and appending lines
  with full times.
- `merge ROOM` publishes a minute once it's over and every living gauge has promised past it, or
  else `--lateness` (5m) after its end. `--from TIME` says where a new timeline begins. A merger
  refuses to begin one more than five minutes ahead of the machine's clock, and leaves no timeline
  or position. `--once` publishes what's ready and exits.
- `show ROOM` prints the timeline in local time.
- `follow ROOM` prints the timeline's lines from the first, exactly as they are, and then each new
  one within two seconds, until it's stopped. It waits if there's no timeline yet. Use it in place
  of `tail -f`, which can repeat lines after a takeover, and restart it when a new timeline is
  begun.
- `thresholds ROOM GAUGE 750 850 950` sets the levels at or above which the gauge reaches Siaga 3, 2
  and 1. Each has to be above the one before, and the gauge has to have a file. They're kept in
  ROOM/thresholds/GAUGE, and a running merger uses them within two seconds. If it can't read them,
  it says so and keeps the last that it knew.
- `board ROOM` prints how the rivers stand now, with or without a merger running.
- `retire ROOM GAUGE` takes a gauge that has no living writer off the list, with or without a merger
  running. See "Retiring a gauge".

The exit code is 1 for a failure, a refused line or a gauge with no file, 2 for a bad command line,
a bad time zone or a `--from` that's too far ahead, and 3 if the gauge has a living writer or, with
`--once`, another merger is publishing.

## The timeline

ROOM/timeline.jsonl has a line for each entry. A minute lists every gauge that isn't retired, with
its latest reading in that minute or else `null`. This one is wrapped to fit:

    {"type":"minute","minute":"2027-01-07T03:02:00.000Z","gauges":[
      {"gauge":"depok","status":"ok","readings":1,"latest":{"at":"2027-01-07T03:02:20.000Z",
        "level_cm":201.5,"rise":{"cm_per_hour":45.0,"since":"2027-01-07T03:00:20.000Z"}}},
      {"gauge":"karet","status":"dead","readings":0,"latest":null}]}

| Status | The gauge |
|-|-|
| `ok` | reported, and promised that there's no more for this minute |
| `quiet` | promised that there's nothing for this minute |
| `faulty` | would be quiet, but a damaged line or a backdated reading follows its last good reading |
| `overdue` | is alive, but hadn't promised by the lateness limit |
| `dead` | has no writer holding its lock, or was in an outage |
| `unreadable` | has a file that couldn't be read |

The last three still show a level if one arrived. The other entries are `correction`, for a reading
whose minute had closed, `damaged_line`, for a line of a gauge's file that isn't a record,
`replaced_file`, for a gauge's file that was cut or swapped, `alert`, for a change of stage, and
`retired`, for a gauge that was taken off the list.

ROOM/position is what the mergers share. Each batch of entries is saved there, with its offset,
before it goes into the timeline. So a merger that takes over just writes that batch again in place.
If the batch's sync may have failed, it cuts the batch off first.

## Stages and alerts

Stages run from Siaga 4 (normal) up to Siaga 1. A gauge has none until a level is judged against its
thresholds, and new thresholds leave its stage alone until the next is.
- As a minute is published, each gauge is judged by its *peak*: its highest reading in that minute,
  and the earliest of equals. If that reaches a worse stage, the gauge rises straight to it,
  whatever its status. A first stage counts as a rise.
- A gauge falls only in an `ok` minute, and only as far as the stage that its peak plus 10 cm
  reaches.
- A correction can raise a stage, but never lower it. It's judged only if no later-dated reading of
  that gauge has been published, and it's dated at most an hour before the first open minute begins.

Each change comes straight after the minute or correction that caused it, in the minute's order of
gauges. It gives the reading that was judged, and its minute. `from` is null for a first stage.

    {"type":"alert","minute":"2027-01-07T03:01:00.000Z","gauge":"manggarai","from":4,"to":2,
      "at":"2027-01-07T03:01:10.000Z","level_cm":855.0}

## The board

    2027-01-07 10:20 WIB
    manggarai         SIAGA 2    862.0 cm at 2027-01-07 10:20 WIB    +32.0 cm/h  ok          thresholds 750.0 850.0 950.0
    depok             no stage   200.0 cm at 2027-01-06 23:41 WIB      no trend  DEAD

The first line is the last published minute, with `STALE` if that ended over ten minutes ago. Each
gauge in that minute has a row, worst stage first. It has the gauge's newest published reading,
however old, and its status in that minute. With no minute published, the board exits with 1.

The *trend* is the rate to that reading from the newest published one that's 15 to 60 minutes older.
Published readings are the minutes' latest readings and the corrections. Of two with the same time,
the one published later counts. A stage goes by peaks, so it can be worse than the level beside it.

## Faulty gauges and outages

A gauge is `faulty` only for minutes after that of its last good reading, and promises don't clear
it. That's judged when the minute is published. So once a good reading has followed, only the
`damaged_line` marks the minutes that were still open.

A recorder refuses a reading that's dated more than five minutes ahead of the machine's clock. From
any other writer, that's a damaged line only if it's still so far ahead when a merger reads it. If
no merger runs until later, it's believed. A promise may reach any distance ahead.

A reading is *backdated* if it's dated more than an hour before the last promise above it in its
file, even a broken one. For `faulty` and outages, it counts as a damaged line, and not as a good
reading. It has no `damaged_line` entry, and is published and judged like any other. So a gauge
whose clock is hours behind is `faulty` if it sends `promise now`. A clock that's less far behind
isn't marked, and a true reading that's sent so late is.

A recorder has restarted if its gauge's file is there, even empty, or if the position has its gauge,
even one that no minute has listed yet. It then appends `restart TIME`. Its *outage* is the minutes
after that of the file's last good reading, up to the last that had ended by then. With no such
reading, as in a new or empty file, it's every open minute that had ended. Any of those that would
be `quiet` or `faulty` is `dead`. A recorder that makes a new gauge's first file has no outage, so
the open minutes from before it started can be `quiet`.

Another writer can announce its restart by appending the same line, with the full time, and without
this its outage can look quiet. It should do that under a shared lock, and only then make the lock
exclusive, or a merger could find it alive before the line is there.

## Retiring a gauge

`retire` appends `retired TIME` to the gauge's file, unless it's retired already. A running merger
heeds that within two seconds, and publishes one entry:

    {"type":"retired","gauge":"karet"}

The minutes after that entry leave the gauge out, and so the board does too. Once the entry is
published, the gauge's file can be moved away, and it isn't waited for if that can't be read. Two
kinds of minute still list it, and neither brings it back:
- One that it has a reading in, so that the reading is still published and judged.
- One that it holds to the lateness limit, because a writer has locked its file without adding a
  line. It's `overdue` there, and on the board.

The gauge is back when a recorder starts for it, or another writer adds a line to its file. It's
then listed as usual, with the thresholds and the stage that it had. That has no entry of its own.

## Limits

Only ever add to a gauge's file: moving it can lose readings, and editing it can repeat them. To
start a new one, stop its recorder, wait until the minute in which you did that is published, and
then move the file away. To move the whole room, stop its recorders and mergers first.

These limits are known, and stay as they are:
- A sensor's error value, such as -9999, is believed, and can change a stage.
- If a living gauge breaks its promise and makes no new one, its whole backlog is `overdue`, so its
  stage can't fall.
- A gauge that first starts while a merger is catching up isn't listed or waited for until that
  ends.
- Retiring a gauge whose file is a link, soft or hard, retires the other name too. Renaming a file
  within ROOM/gauges makes a new gauge, which repeats its readings and any retirement.
- `retire` can exit with 0 and leave a gauge listed, if the gauge came back and lost its file before
  the next minute was published.
- Moving the timeline, as logrotate would, ends every merger. To begin another timeline, stop the
  mergers, and move both it and the position away.
- The gauges' folder, the timeline and the position can't be links out of the room.

Catching up on 90 days of 50 gauges (6.5 million readings) took 7 seconds and 820 MB of memory.
As corrections, which they are for a new timeline without `--from`, they took 2.5 GB. The board took
3 ms during both and afterward, since it reads only a summary at the start of the position.

## How sure it is

The merger's decisions are proved for every input: when a minute closes, what it says of each gauge,
where each reading goes, and when a stage changes. It's also proved, on a model of the disk, that
minutes are published in order and once, however mergers die.

The work on either side of those decisions is only tested. That includes reading the gauges' files,
what `record` and `retire` write, what the commands print, and whether the real disk behaves like
the model. The lists below say where each proof stops.

**These are proved of minutes and readings,** given the records, times and locks that a merger saw:
- A minute closes exactly when it's over and every gauge has promised past it, or when the lateness
  limit is up. That leaves out a dead gauge, and a retired one whose file can't be read. No gauge is
  called overdue before that limit. The merger reads the clock, then looks at every known gauge, and
  only then closes all the minutes that it can.
- A minute that closes at the limit lists each gauge that was still holding it, as overdue or
  unreadable.
- The promise in force is the gauge's latest, until a reading breaks it.
- A closed minute lists every known gauge once, except that it leaves out a retired gauge that has
  no reading in it and wasn't holding it. A gauge's level is its latest reading in that minute. With
  no reading, it has no level.
- A `retired` line retires its gauge, and makes one `retired` entry unless the gauge was retired
  already. Any other line brings the gauge back. Closing a minute doesn't change who is retired.
- A gauge is taken to be alive only if its file was found locked by a writer, not a reader.
- A gauge is called quiet only if it promised past the minute, and either is still alive or has a
  reading from a later minute. A reading that's dated in the future doesn't count, going by the
  clock after the files were last read. A later reading isn't always enough, though: a gauge that
  has since died can be called dead for minutes in which it was only quiet.
- A gauge that would be quiet is called dead if the minute is in an outage. Otherwise it's called
  faulty if the minute is after its last good reading, and a damaged line or a backdated reading
  has followed that one. Nothing takes an open minute out of an outage.
- Each line that's read, unless it's blank, is either taken as a record or marked as damaged, once.
  A reading that's more than five minutes ahead is damaged, and a damaged line gives no level.
- A reading becomes a correction if its minute is closed, and otherwise counts in that minute.
  Closing a minute leaves the readings of later ones alone.
- A rate is the change in level for each hour since the gauge's newest published reading, to the
  nearest 0.1 cm/h, and never has the wrong sign. Every newer level has one, and no other does.
  None is measured from a level that a correction had replaced.

**These are proved of stages,** given the records and thresholds that a merger has read:
- A minute's peak, which corrections are judged, and the stage that each leaves are as stated above.
- A stage falls only in a minute that its gauge has a reading in, and has promised past. A
  correction never lowers it, and new thresholds don't change it.
- No judged reading reaches a worse stage than it leaves its gauge in.
- Judging a reading gives one alert if the stage changes, from the old stage to the new, and
  otherwise none. A minute's alerts are in its order of gauges.

**These are proved of mergers:**
- A merger writes the position and the timeline only through a value that owns the room's lock, and
  it never unlocks that. That the lock keeps other mergers out is up to Linux, and needs the room's
  folder to stay in place during a batch.
- The minutes in each batch are just those that have closed since the last batch. A merger reads
  back the same position that was saved, including the stages and who is retired.
- On a model of the disk, after any number of kills, failed calls and power cuts, the published
  minutes are in order, with no gap or repeat. After each takeover or batch that works, the timeline
  is every saved batch once, and is safe from a power cut. In between, only the last batch can be
  incomplete. A merger can always take over if the disk works, and it goes on from the places in the
  gauges' files that were saved with the last batch.

That proof, in src/takeovers.stet, is of the real code that takes over and publishes. It stops at
the calls that touch the files, and assumes one merger at a time, and that nobody else edits them.

**These are only tested:**
- The real files behave as that model does. Simulations kill a merger, cut the power and fail the
  disk at its file operations, kill it after a failed sync and again as the next one recovers, and
  race mergers with each other and with a recorder. test/processes.py kills 600 real mergers.
- A merger finds the gauges' files, reads each of their lines once, and parses it. That needs each
  file to be only added to.
- Each reading, correction, damaged line, alert and retirement gets all the way into the timeline
  once, however mergers die. Making their entries is proved, but keeping them until their batch is
  saved isn't. Nor is it proved that an alert follows on from its gauge's last, or that a `retired`
  entry comes before the minutes that leave its gauge out.
- `retire` writes the right line, has the right exit code, and keeps writers out until it's done.
  It's proved to change nothing but the end of that gauge's file, only after finding the file there
  with no living writer, and never to make the gauge look alive.
- A recorder brings a retired gauge back, with the thresholds and the stage that it had.
- The position's summary agrees with the rest of it. The board, `retire` and the recorder go by that
  summary.
- Thresholds are read as they were set. It's proved that setting them saves no other file, and that
  a failure to read them isn't passed on to the merger.
- The board prints the right rows, and quickly. It's proved only to read files. A trend's span and
  rounding are proved, but that the right readings are kept for it is tested, against a model that
  keeps all.
- A merger notices between batches if its room has been swapped for another folder.
- The recorder writes the right lines and knows whether it has restarted, and a refused line can't
  be parsed as a record. It's proved to report a refusal only after a sync, and to take its
  exclusive lock only after the step that announces a restart.
- `follow` prints each line once. It's proved only to read files. It knows the zeros that a power
  cut leaves in an unsynced batch, but would print other garbage if it ran before the next merger.
- A gauge is judged afresh when its file is replaced, and an older room carries on.
- The options, the JSON and `show` are as described, and a `--from` that's too far ahead is refused.

**Three things are checked at run time:** the position's checksum, the order of its gauges, and that
the timeline is as long as the position says. A merger stops if any is wrong.

## Upgrading

To upgrade a room, replace all its mergers, standbys too, before its recorders. An older merger
takes a `restart` for a damaged line, and calls a newer one's position damaged, so there's no going
back. An older `show` stops at an alert. An older recorder has no outage in a new or empty file,
unless its gauge was retired.

In a room from before `faulty` or backdated readings, the first new merger reads each gauge's file
again, to find its last good reading and promise, but publishes nothing twice.

A room from before stages carries on, with these limits:
- Of the readings that an older merger took in for a minute that's still open, only the latest
  counts for its peak.
- What an older merger published isn't judged, and no trend is measured from it. So a gauge has no
  trend until a new merger has published 15 minutes of its readings.
- Until a new merger has published a minute, the board searches back through the timeline for one.
  That can take over a second if millions of corrections have followed it.

A room from before `retire` carries on, with these limits:
- Replace every merger, standbys too, before retiring anything. An older one publishes a retirement
  as a damaged line, and no later merger heeds it. To mend that, run `gauges record` for the gauge
  with no input, and retire it again.
- Once a new merger has run, an older merger or `board` calls the position damaged, even if nothing
  is retired. An older `show` stops at a `retired` entry.
- If a retired gauge's file was moved away, an older recorder brings it back only with its first
  line.

## The code

src/main.stet has the commands. A reading passes through these modules in src/, in this order:

| Module | Its job |
|-|-|
| recorder | appends the reading to its gauge's file |
| merger | takes the room's lock, and runs a round every second |
| gauge_reader | reads the file's new lines, and looks at its lock |
| intake | parses each line, and marks the damaged ones |
| merge, gauge | decide where the reading goes, when its minute closes, and what that says |
| position, storage | save each batch of entries, and write it to the timeline |

The tests in src/scenarios/ run the whole program on a simulated machine, with a file for each
subject. The scripts in test/ run the built program. `stet prove --thorough` proves the claims, and
`stet test --thorough --scripts` runs all the tests.
