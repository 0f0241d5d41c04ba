# Reviews

## 2027-01-07, of 1319f32

I tried the built program, mostly on `retire` and catching up. "The old version" is 25af6af, from
before `retire`. These found nothing wrong:
- About 7,000 runs of `record` and `retire` racing on four gauges, while 600 mergers were killed.
  Each of the 1,749 retirements had one entry, and `follow` printed the timeline exactly.
- Retiring a file that's cut at each byte, or is 300 MB of zeros, and restoring an older copy.
- Odd names and dates, a leap second, CR LF, a byte-order mark, and `retired` in a recorder's input.
- README.md's steps for a retirement that an old merger read, and catching up on 90 days of 50 gauges.

### Bugs

**1. A recorder that ends during a catch-up turns days of `quiet` minutes into `dead`.**
- Input: a week's backlog, with nothing retired. 49 gauges read and promised every minute. `karet`,
  whose recorder is still alive, promised every minute and read every fifth. Run `merge --once --from`
  the start of the week. As soon as the timeline isn't empty, send that recorder `reading now 400` and
  `promise now`, and end its input.
- Right answer: `karet` is `ok` in 2,016 minutes and `quiet` in 8,064. It promised them all, had no
  outage, and has a later reading. That's what the program gives if the recorder does the same just
  before the merge. It's also what the old version gives, and the ticket says that a room in which
  nothing is retired behaves as before.
- What it did: published 7,292 of those minutes as `dead`, for good, in each of three runs. If the
  recorder ends without the two last lines, only 4 are `dead`.

**2. `retire` exits with 0, but the gauge stays `DEAD`, if it has just come back and lost its file.**
- Input: with a merger running, do this within one minute, with a few seconds between steps. Retire
  `kraet`. Run `gauges record room kraet </dev/null`, as a forgotten service would. Move kraet.log
  out of the room. Retire `kraet` again.
- Right answer: exit with 1, since the gauge is back and has no file. It does so once the next minute
  is published. README.md advises waiting for that before moving a file, but only so as not to lose
  readings, and an exit with 0 has to mean that the gauge is off the list.
- What it did: printed nothing and exited with 0. There was no second `retired` entry, and the gauge
  was `DEAD` in the following minutes and on the board. The same happened once when the file was
  created empty just before the second `retire`, which is what NOTES.md says to do.

**3. Retiring a link retires the gauge that it points to as well.**
- Input: `gauges record room karet </dev/null`, `ln -s karet.log room/gauges/kraet.log`,
  `gauges retire room kraet`, and a merge. The program lists such a link as a gauge of its own.
- Right answer: `karet` is still listed, as `DEAD`, whether `kraet` is retired or refused. Nobody
  retired `karet` (rule 16).
- What it did: exited with 0, published a `retired` entry for each, and left both out of the minute
  and the board. Likewise, renaming a retired kraet.log to karet.log published `karet` as retired.

### For the owner to decide

I saw each of these. All but the last two are in README.md or NOTES.md.
- **A retired gauge can delay every alert by five minutes, unseen.** With its file archived outside
  ROOM/gauges and a link left in its place, minutes closed only at the lateness limit. `depok`'s
  promised 990 cm, a Siaga 1, still had no alert after three minutes. The timeline and the board
  didn't say why: only the merger's log named the file. A writer that locks a retired gauge's file
  and adds nothing holds the minutes up too.
- **One late reading during a catch-up can spoil the rest of it.** In the room of bug 1, with a flood
  each day, `karet` sent one reading from 5 seconds before its promise, and no new promise before the
  merge ended. 9,110 minutes were `overdue`, 11 of 14 alerts never came, and the board had `SIAGA 1`
  at 400 cm. That follows the rule on broken promises, but the old version gave all 14.
- A late 990 cm raises no alert if 700 cm from five seconds later has been published.
- A retired gauge is listed after its entry in each open minute that it has a reading in, even as
  `DEAD`. The ticket says that it's left out.
- If a gauge is back before a merger runs, `show` says that it "has been taken out of service", and
  then lists it.
- Moving a file away before a merger has read it loses its readings, or its retirement, with no mark.
- A frozen merger stops the timeline, retirements too, and its standby doesn't take over.
- While a reader such as a backup has an flock on a dead gauge's file, `retire` waits without a word
  (I stopped it after 15 seconds), and `record` says that the gauge already has a recorder.
- An `UNREADABLE` gauge, whose file is a folder, a pipe or a link out of the room, can't be retired as
  it is. `retire` exits with 1.
- While a merger was turning 90 days of 50 gauges into corrections, a `retired` entry took up to 5
  seconds to appear, and not two. I saw no minute list the gauge after the two seconds.

## 2027-01-07, of b1bf7c5

The code is the same as above, so I left `retire` alone and didn't try those bugs again. These found
nothing wrong in the built program:
- 400 random rooms of 25 merges each, against a model in Python. They had ties, late readings,
  restarts, damaged lines and changes of thresholds. All 159,156 minutes, 13,067 alerts and every
  board's rows matched.
- 1,720 takeovers, each with a failure or a kill at one system call, syncs included. After the next
  merge, no entry was lost or repeated.
- Upgrading a room with open minutes from each of four older versions.
- Odd levels, thresholds, options and time zones, names that aren't UTF-8, closed or full output,
  input from a terminal or a socket, a recorder fed its own file, and a room reached through a link.
- A million readings in reverse order (7 seconds at most) or with one time, and 5,000 gauges.

I didn't try power cuts or changes of the machine's clock.

### Bugs

**1. A gauge that was dead is published as `quiet`, if it comes back in a new or empty file.**
- Input: a merger runs throughout, with the default limit. `karet` reads 400 during 10:00, and its
  recorder ends. Once 10:00 is published, move karet.log out of the room, as README.md says to. At
  10:04:02, start its recorder, and send `reading now 410` and `promise now`. `depok` is alive, and
  keeps 10:01 to 10:03 open by not promising them until 10:04:05.
- Right answer: `karet` is `dead` in 10:01 to 10:03, since it had no writer. Rule 7 says that a dead
  gauge isn't passed off as a quiet one, even if it's back before its minutes are published. A gauge
  that did the same in that run, but kept its file, was `dead`. README.md and an earlier ticket define
  an outage only for a file that isn't empty, but neither warns that a recorder's can look quiet.
- What it did: published all three as `quiet`, and the board said so too. So it did for a gauge whose
  file was created empty, which NOTES.md gives as the way to have it marked dead until its recorder
  runs. With no merger running meanwhile, a later `merge --once` calls that gauge `quiet` as well.

**2. A new gauge that starts during a catch-up is neither listed nor waited for.**
- Input: a week's backlog of 50 gauges, which read and promised every minute. Run `merge --from` the
  start of the week. As soon as the timeline isn't empty, start a recorder for a new gauge, `pluit`.
  Send it a reading of 990 from two minutes ago and no promise, and leave it alive.
- Right answer: the minutes that are published from then on list `pluit`, since a gauge is known from
  when its file appears (NOTES.md, and rule 16). The last five wait for it (rule 3). That's what the
  program does if the recorder starts just before the merge.
- What it did: with nine tenths of the backlog still to come, it left `pluit` out of every minute,
  closed the last five at once, and made the 990 a correction, in each of three runs. The reading
  isn't lost, and a catch-up takes only seconds, so this one is minor.

### For the owner to decide

I saw each of these. The first six follow from README.md or NOTES.md.
- **A gauge whose clock is hours behind looks fine in a flood.** One that wrote UTC with `+07:00` sent
  three readings of 990 cm, and `promise now`. They became corrections for seven hours ago, with no
  alert. The minutes were `quiet`, and the board had `normal`, 400 cm and `quiet`. A clock that's as
  far ahead is `FAULTY`.
- **`--from` takes a time in the future.** With Jakarta's time and a Z, it exited with 0. A current
  990 cm became a `LATE CORRECTION` with no alert, and there was no board. Running it again with the
  right time changed nothing, since the timeline existed by then.
- A sensor's error value is believed. One reading of -9999 was `ok`, and took Siaga 1 to normal.
- Moving the timeline away while three mergers ran, as logrotate would, ended all three at the next
  batch. They left an empty timeline, for which `show` prints nothing and exits with 0.
- After a new, shorter timeline is begun, a running `follow` prints nothing more, and doesn't say why.
- Renaming depok.log to depok-2026.log in the same folder makes a new gauge, and publishes its
  readings again as corrections.
- ROOM/gauges, the timeline and the position can't be links to somewhere outside the room. The
  merger refuses them, but its message tells the operator to edit package.stet.
