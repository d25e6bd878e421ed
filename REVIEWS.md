# Reviews

## 2027-01-07, of 654a4ba
I read all the source, and ran the built program in real time with real players and pipes. I tried
odd times, lengths, dates and names, bad requests and idle callers, four volunteers skipping, putting
back and loading at once, kills just after an unskip, a held-up daemon, players that freeze or leave
children, 4,990 cuts at once, joining a show three hours in, links, a damaged save, and several
encoders. Nothing panicked. I didn't try a full disk or a change of the real clock.

### Bugs
**1. Two encoders that are waiting for the pipe share the stream, and both get broken audio.**
- Input: while `keep 14s a cat a.pcm` airs, start the encoder, as
  `cat station/air.pcm > first; cat station/air.pcm > x`, so that it opens the pipe again when that
  ends. A volunteer then tries to listen, with `cat station/air.pcm > y`, and is left waiting. Kill
  the daemon, and restart it half a second later. With no restart, it also happens if two are waiting
  when the first encoder exits.
- Right: one of them gets all of the stream, and the other goes on waiting. NOTES.md says "One encoder
  gets the stream at a time", and rules 1 and 2 forbid gaps and static. README.md's limits on "Each
  encoder begins on a whole frame" don't include this.
- Seen: in 6 s, `x` and `y` got 3 s each, in pieces of about 20 ms, and that never cleared up. With
  two waiting readers that were `dd bs=1001`, 78% and 84% of the frames were static. The log had no
  warning, and counted the station as on air.

**2. A show that's being joined, and never gets on air, is logged as complete.**
- Input: the only item is a fixed show of 8 s, due in 2 s, whose command is `sleep 60`. Skip it, and
  put it back at 4 s. Or start the daemon 60 s into a fixed show of 80 s, whose player writes at three
  times the real speed.
- Right: a last line that says that its time ran out, or that its player was never ready (rule 7).
  A show whose player keeps failing isn't called complete.
- Seen: only filler aired, and the log said `end news aired 0s of 8s: complete`, and in the second
  case `aired 0s of 1m20s: complete`.

**3. An item that's missed for a second time leaves the running order with no line of its own.**
- Input: start with a fixed show `news` of 2 s whose time has passed, so that it's logged as `missed`.
  Load a schedule that has it due in 2 s, and see that `status` lists it. Hold the daemon up for 5 s,
  with SIGSTOP and SIGCONT.
- Right: another `missed` line for `news`, since it was due to air and didn't (rule 7). README.md
  said that no item leaves without an entry for the log.
- Seen: the last line about it is `filler news waiting for its start time`. The only trace is a count,
  `1 missed`, in the line about rejoining the schedule.

### For the owner to decide
README.md or NOTES.md allows each of these, but they could hurt. I saw them all.
- **Should a `live` relay be allowed to deliver in bursts,** as a feed that comes in segments does?
  One that wrote 6 s of audio every 6 s had only 2 s of each burst aired. It was stopped as not
  recovering 18 s into a show of a minute, though it never fell behind.
- **Should a second reader ever displace the encoder for good?** An encoder that had opened the pipe
  with `<>` paused for 3 s while another reader was waiting. It was disconnected, but never saw the
  pipe end. So when the other reader left, the station stayed off air, with the encoder still running.
- **Should a recording that paces itself be put back after it has aired?** One of 20 s, skipped at
  10 s, came back from 2 s. So 8 s aired twice, and its last 8 s never did. Rule 6 forbids the
  repeat, though the notes on putting an item back allow it.
- **Should a paused `keep` item wait for its player after a restart?** One was paused at 5 s for the
  news, and the daemon was restarted 1 s before that ended. Its player took 4 s to start, and it went
  on from 8 s. Those 3 s didn't fall in the outage, and were never heard.
- **Should a restart miss the songs above a skipped show?** With the news skipped, `song` was put
  back, and was still to come after the news's time. A restart then logged it as missed, though
  nothing needed its time. To a volunteer, that looks like a crash undoing the unskip.
- **Should silence bring on a backup?** News whose player wrote only zeros gave 10 s of silence and
  then filler, and its backup never aired.
- **Should a restart keep an item on air that a load has left out?** It carried on through the load,
  but was gone after a restart, with no last line in the log.
- **Should a damaged progress.json replay shows?** With that file cut short, a finished `keep` item
  aired again, though aired.log showed that it had ended.
- **Should schedule.txt be allowed to be a link out of the folder?** `playout check` accepts it, but
  the daemon starts with no schedule, and airs filler until one is loaded.

### What's called proved
I planted six faults together in a copy, and all 195 claims were still proved. README.md now names
these gaps. I didn't run the tests on that copy.
- A player's decoder is replaced at each read, which splits samples.
- A recording that has written audio isn't noted to have, so it's run again if it dies.
- An item that has aired isn't noted to have, so a backup can take over at its first stall.
- A player's 5 s to get ready pass a hundred times too fast.
- The recorder says that a change is saved before it is.
- Items that a load, a restart or a clock jump writes off aren't logged.
