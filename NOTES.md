# Notes

## Open questions
The spec is silent on these. Each has the answer that the program gives today.

- **How long is the lateness limit, and from when?** Five minutes from the minute's end, by the
  machine's clock. `--lateness` changes it.
- **Can the clock be trusted?** It has to be. If it's set forward, the minutes up to its time are
  published and can't be taken back. Their real readings then become corrections.
- **Where does a timeline begin?** At the minute in which its first merger starts, or at `--from`.
  It doesn't begin at the earliest reading, since one gauge whose clock says 1970 would decide that.
- **Should a frozen merger be replaced?** It isn't. It holds its lock until it's killed, since it
  could wake up and write.
- **How is a gauge retired?** It isn't. It's marked dead in every minute, even if its file is gone.

## Rules that must always hold
1. Minutes are published in order, with no gaps, and each once, however mergers die or change.
2. What has been published is never changed or taken back.
3. A living gauge is waited for until it has promised past the minute, or the lateness limit is up.
4. Nothing else holds the timeline up: not a dead gauge, and not a broken file.
5. A level is shown only if the gauge reported it for that minute. Silence is never zero.
6. No reading is lost or used twice. It counts in its minute, or if that's closed, it's a correction.
7. A dead gauge isn't passed off as a quiet one.
