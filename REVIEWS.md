# Reviews

## 2027-01-07, of 1319f32

I tried the built program, mostly on `retire` and catching up. "The old version" is 25af6af, from
before `retire`. These found nothing wrong:
- About 7,000 runs of `record` and `retire` racing on four gauges, while 600 mergers were killed.
  Each of the 1,749 retirements had one entry, and `follow` printed the timeline exactly.
- Retiring a file that's cut at each byte, or is 300 MB of zeros, and restoring an older copy.
- Odd names and dates, a leap second, CR LF, a byte-order mark, and `retired` in a recorder's input.
- README.md's steps for a retirement that an old merger read, and catching up on 90 days of 50 gauges.

### Bugs

**1. A recorder that ends during a catch-up turns days of `quiet` minutes into `dead`.**
- Input: a week's backlog, with nothing retired. 49 gauges read and promised every minute. `karet`,
  whose recorder is still alive, promised every minute and read every fifth. Run `merge --once --from`
  the start of the week. As soon as the timeline isn't empty, send that recorder `reading now 400` and
  `promise now`, and end its input.
- Right answer: `karet` is `ok` in 2,016 minutes and `quiet` in 8,064. It promised them all, had no
  outage, and has a later reading. That's what the program gives if the recorder does the same just
  before the merge. It's also what the old version gives, and the ticket says that a room in which
  nothing is retired behaves as before.
- What it did: published 7,292 of those minutes as `dead`, for good, in each of three runs. If the
  recorder ends without the two last lines, only 4 are `dead`.

**2. `retire` exits with 0, but the gauge stays `DEAD`, if it has just come back and lost its file.**
- Input: with a merger running, do this within one minute, with a few seconds between steps. Retire
  `kraet`. Run `gauges record room kraet </dev/null`, as a forgotten service would. Move kraet.log
  out of the room. Retire `kraet` again.
- Right answer: exit with 1, since the gauge is back and has no file. It does so once the next minute
  is published. README.md advises waiting for that before moving a file, but only so as not to lose
  readings, and an exit with 0 has to mean that the gauge is off the list.
- What it did: printed nothing and exited with 0. There was no second `retired` entry, and the gauge
  was `DEAD` in the following minutes and on the board. The same happened once when the file was
  created empty just before the second `retire`, which is what NOTES.md says to do.

**3. Retiring a link retires the gauge that it points to as well.**
- Input: `gauges record room karet </dev/null`, `ln -s karet.log room/gauges/kraet.log`,
  `gauges retire room kraet`, and a merge. The program lists such a link as a gauge of its own.
- Right answer: `karet` is still listed, as `DEAD`, whether `kraet` is retired or refused. Nobody
  retired `karet` (rule 16).
- What it did: exited with 0, published a `retired` entry for each, and left both out of the minute
  and the board. Likewise, renaming a retired kraet.log to karet.log published `karet` as retired.

### For the owner to decide

I saw each of these. All but the last two are in README.md or NOTES.md.
- **A retired gauge can delay every alert by five minutes, unseen.** With its file archived outside
  ROOM/gauges and a link left in its place, minutes closed only at the lateness limit. `depok`'s
  promised 990 cm, a Siaga 1, still had no alert after three minutes. The timeline and the board
  didn't say why: only the merger's log named the file. A writer that locks a retired gauge's file
  and adds nothing holds the minutes up too.
- **One late reading during a catch-up can spoil the rest of it.** In the room of bug 1, with a flood
  each day, `karet` sent one reading from 5 seconds before its promise, and no new promise before the
  merge ended. 9,110 minutes were `overdue`, 11 of 14 alerts never came, and the board had `SIAGA 1`
  at 400 cm. That follows the rule on broken promises, but the old version gave all 14.
- A late 990 cm raises no alert if 700 cm from five seconds later has been published.
- A retired gauge is listed after its entry in each open minute that it has a reading in, even as
  `DEAD`. The ticket says that it's left out.
- If a gauge is back before a merger runs, `show` says that it "has been taken out of service", and
  then lists it.
- Moving a file away before a merger has read it loses its readings, or its retirement, with no mark.
- A frozen merger stops the timeline, retirements too, and its standby doesn't take over.
- While a reader such as a backup has an flock on a dead gauge's file, `retire` waits without a word
  (I stopped it after 15 seconds), and `record` says that the gauge already has a recorder.
- An `UNREADABLE` gauge, whose file is a folder, a pipe or a link out of the room, can't be retired as
  it is. `retire` exits with 1.
- While a merger was turning 90 days of 50 gauges into corrections, a `retired` entry took up to 5
  seconds to appear, and not two. I saw no minute list the gauge after the two seconds.
