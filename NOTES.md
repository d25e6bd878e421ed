# Notes

## Rules that must always hold
README.md's "Known faults and limits" lists the exceptions, to these and to the rules below.

1. Listeners never get dead air. Every moment has a player's audio or filler.
2. Listeners never get static from a split sample, even across a retry or a backup.
3. A fixed show's turn, such as the news's, begins on time, and no retry or backup delays it. A live
   show's turn never lasts past its time plus its length.
4. Only expendable items are cut to make up time, and the log says why each was picked.
5. A player that doesn't recover is stopped, and so is everything that it started.
6. A finished show is never replayed, whether after a crash or a new schedule. Only a skip can be
   taken back, and only what hadn't aired then airs. Neither that, a retry nor a backup repeats any of
   a recording.
7. The log tells what really aired.
8. A backup never displaces a player that's ready and keeps up, and an item never goes back from its
   backup, even after a restart, a load or being put back.
9. Putting an item back never interrupts the one on air, except for a fixed show's turn.
10. Once putting an item back is confirmed, a crash doesn't undo it.
11. A second reader never splits the stream, or keeps it from the encoder after leaving.
12. Loading an unchanged schedule never cuts a song sooner, or restarts a player that's due soon.

## Other rules that a user would notice
**Players**
- A player's first 5 s are held ready. It needs 2 s in hand to go on air, at first and after a stall.
  It then goes on from where it stopped, so a stall makes things late, unless the show is live.
- At most 8 players run for items that follow on, counting the one on air, and 8 more stand by for
  fixed shows. So one that's behind more very short items than that starts less than 10 s early.
  A paused item keeps its player, held back by its pipe, on top of those. Backups don't count.
- Stalls add up, and ten seconds of playing earns one back, so a player that keeps up over nine tenths
  of the real speed is left to limp on. At `--patience` it's stopped, with SIGTERM for its process
  group, and SIGKILL 2 s later for all its descendants.
- When a player's shell exits, anything that it left running is killed.
- A recording that dies after writing a whole frame isn't restarted. What it wrote airs, then 2 s of
  filler, then the next item, unless a backup takes over.
- `status` says `NOT READY` of an item whose player has failed, or has had 5 s, and isn't ready. It
  lists such an item even if it's not among the first ten.
- An item's last line only says `complete` if its audio was playing up to its end, whether or not the
  encoder was reading. So it doesn't if filler was covering for a silence, or for a player that stalled
  and then exited with 0.

**Silence**
- After 10 s of silence (below -60 dB), filler covers until the sound is back, while the item runs on.
- A silence only ends with 20 ms of sound, in all, within one second, so clicks don't end one. If that
  much comes within 100 ms, the sound airs from its beginning.
- A shorter silence carries over into the next item, unless filler comes between them.
- A filler file is refused if it has such a silence of over 2 s.

**Live shows**
- Whenever one goes on air, at first or after a stall, a pause or a restart, it begins with the newest
  2 s that its player has written. Older audio is dropped.
- Its stalls make nothing late, but they can use up `--patience` before its time is up. The log's `from`
  is how far into its turn it is, counting its stalls, until a backup takes over.
- If the clock is put back, or is behind at a restart, it ends once its length has aired, which is
  before its time plus its length by that clock.
- If a new schedule puts another fixed show inside it, it's paused, and comes back unless its time is up.

**Retries**
- A try fails if its player ends without writing a whole frame, even with exit code 0. A live show's
  also fails if it dies at any time, or ends before the show's turn.
- The command is run again 1 s later, or once all that the last try started has gone if that's later.
  Tries stop when the item ends, is cut, skipped or replaced.
- A relay that fails on air has what it wrote aired, and comes back as after a stall. One that fails
  off air has its audio dropped. It's off air before its turn, in a pause, and while filler waits for it.
- Once the item's turn has come, waiting is a stall. Stalls add up across tries, until `--patience`.
- An expendable item whose turn finds its player failed and not ready, with no backup to stand in, gets
  2 s of filler and ends. It isn't tried again in those 2 s.
- A player counts as having failed until a later try has gone on air. All its failures until then are
  in a row, and get one `retry` line, with the first reason. `status` gives the latest.

**Backups**
- A backup is a recording, even for a live show. It starts with the item's own player, and is held
  ready and retried in the same way. If it isn't used, it's stopped with its item.
- It takes over, as soon as it's ready, if the item's turn has come, none of the item has aired, and
  its own player isn't ready, having failed or been started at least 5 s ago. What aired before a
  restart counts. A player that's seeking is waited for, once it has written something. If it turns out
  to pace itself, it has until its stalls add up to 5 s.
- It also takes over if the item's own player reaches `--patience`, can't seek after being put back, or
  has died, won't be retried, and what it wrote has aired. If it isn't ready at `--patience`, or within
  the 2 s of filler after the death, the item ends.
- It airs from its beginning, for what's left of the item's length, and the item's own player is
  stopped for good. Its stalls count from zero, and if it dies or reaches `--patience`, the item ends.
  Until it's known to be shorter, cuts allow for all the item's length.
- A takeover gets a `backup` line in the log, and `status` adds `(backup)` to what's playing. The log's
  `from` is then the place in the backup, and the item's last line says how much was the backup.
- A restart joins a backup at its own place. If a load has since removed that `backup` line, the item
  ends and the log says why.
- A load treats a backup as part of its item, so changing either command starts both again, unless
  the item has begun.

**Putting an item back**
- However long ago the skip was, the item goes where loading the schedule now would put it, had it not
  been skipped, and gets an `unskip` line. If its place has gone by, it follows the items under way.
  Nothing else is moved or missed, and players that are no longer due soon are stopped.
- It's refused if that load would miss it. For that, the daemon had got to a skipped `keep` item if it
  had begun or been put off, or if the fixed show below it has since started on time. Its own skip
  doesn't count.
- It's also refused if the schedule leaves none of it to air, or if it was on its backup and the
  schedule no longer has one. If a later load does either before its turn, it ends and the log says why.
- One that had aired goes on from where it was skipped, and a fixed show from where the clock has
  taken it if that's later. The log's `aired` counts from when it was put back.
- A player that paces itself, and is still short of where it was skipped when it's judged 2 s or 4 s
  into its turn, is stopped. Its backup then takes over, and is waited for until it fails or has had
  its 5 s. Otherwise the item ends, and the log says why. That goes for a live show's backup too, and
  lasts through a restart until the item has aired again.
- If it would take time from an expendable item on air, that one still airs as much as it was due to,
  up to a fixed show's turn. This lasts through a stall or a load, but not a restart. So a `keep` item
  that's put back may have to wait until after the next fixed show.

**Timing**
- No item starts or resumes for less than 3 s, unless that's all of it. Filler takes the time.
- If things run early, filler plays until the next fixed show. Later items don't move ahead of it.
- Skipping a fixed show in advance frees its time, so the items after it follow straight on from
  those before it.
- Sources blend over 10 ms, filler fades in over 250 ms, and an item fades for 500 ms before a cut
  or a pause.
- A delay of up to 2 s is caught up. After a longer one, or a change of the clock, the item on air
  carries on and the schedule is rejoined at the new time.

**Rejoining, at startup or in a new schedule**
- An item is known by its night and its name. What has aired is remembered for a week, and for as long
  as its night is the one loaded.
- An unchanged item keeps its player if it's still due soon, and needs no more time than before. That
  also holds in a hold-up or an unskip. A recording that's shorter than its length counts as due soon
  if it would be with all its length. If a load changes nothing in the running order, no player is
  stopped.
- A fixed show that's already due is joined in progress, or missed if it would be over. So one whose
  time passes in a hold-up gets a new player.
- Once the next fixed show is due, the expendable items before it are missed. So are the `keep`
  items, unless the daemon had got to some item since the fixed show above them.
- A missed item can still air if its time is put right. One that was cut can't.
- After a crash, the item that was on air is joined where the clock says it would be by now. What
  fell in the outage is never heard. It doesn't move on during fixed shows that came due in the outage,
  since it has been paused for them, or cut if it's expendable.
- If the clock is behind the last save, that item goes on from 10 s past its saved place, the furthest
  that it can have got. It's over if that leaves none of it. The log says that the clock was behind.
- A paused item goes on from where it stopped. So does a `keep` item that was stalled or not ready at
  the last save, however long the outage and whatever the clock says. The other kinds are taken to have
  played on from that save.

**Seeking**
- A player that has to start partway in has its audio discarded up to there. Its item keeps to the clock
  while filler covers for that. Only a `keep` item that a restart found stalled or not ready, or one
  that follows on and was put back, waits for its player.
- A player that can't run at twice the real speed is judged to pace itself. Unless its item was put
  back, it airs from wherever it is, for the time that's left, and the log says that it "couldn't skip".
- One that has been a minute ahead of the clock is never judged so. While it's seeking, any time at
  under twice the real speed is a stall.

**The encoder and other readers**
- The night keeps to the clock whether or not the encoder reads. It may fall 2 s behind, beyond what
  the pipe holds. After that, audio is dropped until it's back, and the log says `off_air`.
- Each reader begins on a whole frame, however soon it follows the last. It keeps the pipe that it
  opened, and a new one takes the name, with the same owner, group, mode and ACL. The stream waits up
  to 1 s for that, and is then caught up.
- One reader gets the stream. Once it has closed the pipe or gone `off_air`, the one that has waited
  longest takes over, and the log says `on_air`. A reader that has stopped stays connected and goes to
  the back of the line, and so does any that's still not reading when its turn comes.
- Readers that stay connected through a restart keep their places in the line.
- In the log, an item's `aired` leaves out the time from `off_air` to `on_air`, and anything before
  a restart. It does count the 2 s that a stuck encoder missed just before `off_air`, which that line
  reports.

**Starting, stopping and saving**
- A missing or bad schedule at startup means filler until one is loaded.
- The daemon only refuses to start if it can't have its lock, its pipe, its filler or its time zone. If
  it can't make the socket, it says so and runs without one.
- The stream comes before the records. While the disk is failing, `status` says so, and a skip, an
  unskip or a load takes effect but reports that it isn't saved. If only schedule.txt can't be saved,
  the log is still kept, and says why.
- SIGTERM, SIGINT and SIGHUP stop the daemon and its players. It waits 10 s for a disk that has hung.
  Records or a new schedule that are still unsaved are then lost, so it says so on standard error, and
  exits with 1.
- The log's `stopped` line is missing after a crash, and the next run says until when the last one is
  known to have aired, within 10 s.
