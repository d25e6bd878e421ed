# Reviews

## 2027-01-07, of 654a4ba
I read all the source, and ran the built program in real time with real players and pipes. I tried
odd times, lengths, dates and names, bad requests and idle callers, four volunteers skipping, putting
back and loading at once, kills just after an unskip, a held-up daemon, players that freeze or leave
children, 4,990 cuts at once, joining a show three hours in, links, a damaged save, and several
encoders. Nothing panicked. I didn't try a full disk or a change of the real clock.

### Bugs
**1. Two encoders that are waiting for the pipe share the stream, and both get broken audio.**
- Input: while `keep 14s a cat a.pcm` airs, start the encoder, as
  `cat station/air.pcm > first; cat station/air.pcm > x`, so that it opens the pipe again when that
  ends. A volunteer then tries to listen, with `cat station/air.pcm > y`, and is left waiting. Kill
  the daemon, and restart it half a second later. With no restart, it also happens if two are waiting
  when the first encoder exits.
- Right: one of them gets all of the stream, and the other goes on waiting. NOTES.md says "One encoder
  gets the stream at a time", and rules 1 and 2 forbid gaps and static. README.md's limits on "Each
  encoder begins on a whole frame" don't include this.
- Seen: in 6 s, `x` and `y` got 3 s each, in pieces of about 20 ms, and that never cleared up. With
  two waiting readers that were `dd bs=1001`, 78% and 84% of the frames were static. The log had no
  warning, and counted the station as on air.

**2. A show that's being joined, and never gets on air, is logged as complete.**
- Input: the only item is a fixed show of 8 s, due in 2 s, whose command is `sleep 60`. Skip it, and
  put it back at 4 s. Or start the daemon 60 s into a fixed show of 80 s, whose player writes at three
  times the real speed.
- Right: a last line that says that its time ran out, or that its player was never ready (rule 7).
  A show whose player keeps failing isn't called complete.
- Seen: only filler aired, and the log said `end news aired 0s of 8s: complete`, and in the second
  case `aired 0s of 1m20s: complete`.

**3. An item that's missed for a second time leaves the running order with no line of its own.**
- Input: start with a fixed show `news` of 2 s whose time has passed, so that it's logged as `missed`.
  Load a schedule that has it due in 2 s, and see that `status` lists it. Hold the daemon up for 5 s,
  with SIGSTOP and SIGCONT.
- Right: another `missed` line for `news`, since it was due to air and didn't (rule 7). README.md
  said that no item leaves without an entry for the log.
- Seen: the last line about it is `filler news waiting for its start time`. The only trace is a count,
  `1 missed`, in the line about rejoining the schedule.

### For the owner to decide
README.md or NOTES.md allows each of these, but they could hurt. I saw them all.
- **Should a `live` relay be allowed to deliver in bursts,** as a feed that comes in segments does?
  One that wrote 6 s of audio every 6 s had only 2 s of each burst aired. It was stopped as not
  recovering 18 s into a show of a minute, though it never fell behind.
- **Should a second reader ever displace the encoder for good?** An encoder that had opened the pipe
  with `<>` paused for 3 s while another reader was waiting. It was disconnected, but never saw the
  pipe end. So when the other reader left, the station stayed off air, with the encoder still running.
- **Should a recording that paces itself be put back after it has aired?** One of 20 s, skipped at
  10 s, came back from 2 s. So 8 s aired twice, and its last 8 s never did. Rule 6 forbids the
  repeat, though the notes on putting an item back allow it.
- **Should a paused `keep` item wait for its player after a restart?** One was paused at 5 s for the
  news, and the daemon was restarted 1 s before that ended. Its player took 4 s to start, and it went
  on from 8 s. Those 3 s didn't fall in the outage, and were never heard.
- **Should a restart miss the songs above a skipped show?** With the news skipped, `song` was put
  back, and was still to come after the news's time. A restart then logged it as missed, though
  nothing needed its time. To a volunteer, that looks like a crash undoing the unskip.
- **Should silence bring on a backup?** News whose player wrote only zeros gave 10 s of silence and
  then filler, and its backup never aired.
- **Should a restart keep an item on air that a load has left out?** It carried on through the load,
  but was gone after a restart, with no last line in the log.
- **Should a damaged progress.json replay shows?** With that file cut short, a finished `keep` item
  aired again, though aired.log showed that it had ended.
- **Should schedule.txt be allowed to be a link out of the folder?** `playout check` accepts it, but
  the daemon starts with no schedule, and airs filler until one is loaded.

### What's called proved
I planted six faults together in a copy, and all 195 claims were still proved. README.md now names
these gaps. I didn't run the tests on that copy.
- A player's decoder is replaced at each read, which splits samples.
- A recording that has written audio isn't noted to have, so it's run again if it dies.
- An item that has aired isn't noted to have, so a backup can take over at its first stall.
- A player's 5 s to get ready pass a hundred times too fast.
- The recorder says that a change is saved before it is.
- Items that a load, a restart or a clock jump writes off aren't logged.

## 2027-01-07, a second review, of 0692e32
The code hasn't changed since the review above, so its findings stand, and I looked elsewhere. I read
the program, and ran it in real time with real players and pipes. I tried recordings that are shorter
than their lengths, loading an unchanged schedule, skips before an outage, a wrong date, a locked log,
and files removed or replaced while in use. Those gave what's listed below.

I found nothing wrong with these:
- Steps in the clock, from 1 s to 30 days forward and up to 30 days back, and starting in 1970. I
  shifted the clock that the daemon reads, and not the machine's.
- Writes that fail from startup or in the middle of a log line, and then recover. A limit on file
  size stood in for a full disk.
- The nights when the clocks change (by `check` only), `nohup`, two skips in quick succession, and
  players that run `kill 0`, stop themselves, read standard input or flood their output.
- 1,000 short items with failing backups, which leaked no memory or descriptors, and a restart with
  a week of 5,000-item schedules on record.

Nothing panicked. I didn't check what README.md calls proved, as the issue said to skip that.

### Bugs
Times are from startup.

**1. Loading an unchanged schedule can cut the song on air, or lose a ready show to its backup.** Both
need a coming item whose recording is shorter than its length, which README.md allows.
- Input A: `j1.pcm` and `j2.pcm` last 3 s each, and `news` is a fixed show at 45 s, below these. Load
  the same schedule at 31 s. Holding the daemon up from 28 s to 31 s does the same.

      expendable  1m   song  cat song.pcm
      keep        15s  j1    cat j1.pcm
      keep        15s  j2    cat j2.pcm

- Right: `song` airs until 39 s, and the two jingles lead up to the news, as they do with no load.
  README.md says that in a load "what has begun carries on", and nothing was running later than before.
- Seen: `song` was cut at the instant of the load, with no fade, and 8 s of filler came before the news.
  The log said "items that can't be cut need 18s", though `status` gave each jingle as 3 s, both just
  before the load and just after it.
- Input B: `j.pcm` lasts 2 s. Load the same schedule at 11.5 s. Putting back a skipped item from below
  `b` at that time does the same.

      keep    12s  a  cat a.pcm
      keep    30s  j  cat j.pcm
      keep    5s   b  sleep 7; cat b.pcm
      backup          cat other.pcm

- Right: `b` airs from 14 s, as it does with no load, or with the load if `j`'s length is `2s`. Its
  player had been ready since 11 s, and was still due soon. Rule 9 says that a backup never displaces
  a player that's ready and keeps up.
- Seen: `b`'s command was run again at the load. Filler aired from 14 s to 16.5 s, and then the backup
  took over, as "its player wasn't ready: it has written no audio". None of `b` aired.

**2. While another program has a lock on aired.log, progress isn't saved, so a crash replays shows.**
- Input: `a`, `b` and `c` are `keep` items of 3 s. From 1 s, hold a shared `flock` on aired.log, as a
  script that copies the log might. That only needs the log open for reading. At 11 s, kill the
  daemon, release the lock and restart.
- Right: nothing airs again, since all three had finished by 9 s (rule 6). NOTES.md allows a repeat
  while the disk is failing, but it was sound, and no document says that the log mustn't be locked.
- Seen: all of `c` aired a second time, and the log had no line for its first airing. `status` did say
  `records: NOT BEING SAVED`, with no reason.

**3. Skipping one item in advance makes its neighbors air late after an outage, when they should be missed.**
- Input: the schedule has fixed show `x` of 1 s at 3 s, `keep` items `a` and `b` of 3 s, fixed show `y`
  of 3 s at 10 s, and `keep` item `p`. Skip `b` at 1 s, kill the daemon at 2 s, and restart it at 11 s.
- Right: `a` is missed, and `p` follows `y`, as happens with no skip. NOTES.md says that such `keep`
  items are missed "unless the daemon had got to some item since the fixed show above them", and it
  was down from before `x` until after `y` began.
- Seen: `a` aired after `y`, and made `p` late by all of its length.

### For the owner to decide
I saw each of these. The documents allow them or don't cover them, but they could hurt.
- **Should a show lose its head start when the item above ends early?** With a 15 s recording given a
  length of `1m`, the next command was run 5 s early, though README.md says ten. It took 7 s to start,
  so its backup took over and it never aired. With a length of `15s`, it aired whole.
- **Should a load mend a show that's on its turn, but has aired nothing?** The news had a mistyped file
  name, and a corrected schedule was loaded 3 s into its turn. The load reported success, but the old
  command was tried until `--patience`. The news then counted as finished, so neither a load nor
  `unskip` could bring it back.
- **Should a relay that has hung before its turn count as ready?** One wrote 3 s and hung, 11 s ahead of
  its time. `status` gave no warning. Listeners got 2 s of old audio and 10 s of filler before the
  backup, which had been ready all along.
- **Should the daemon refuse to start if the encoder got there first?** If there's no pipe yet,
  README.md's `encoder <> station/air.pcm` makes an ordinary file. Every start then fails with "isn't a
  named pipe", until someone removes it. A `--pipe` in a folder that's emptied at boot risks this at
  each reboot.
- **Should a schedule for another night load without a warning?** One that was dated tomorrow by mistake
  aired its opening `keep` items at once. When the date was put right they all aired again, and they
  now count as finished for tomorrow.
- **Should `load` write through a link?** With schedule.txt a link to nights/mon.txt in the station's
  folder, loading Tuesday's schedule overwrote Monday's file.
- **Should a mistyped `TZ` stop the daemon from starting?** It does, with a clear message. That seems
  safer than wrong times, but NOTES.md says that it only refuses for its lock, its pipe or its filler.
