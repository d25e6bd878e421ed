// When an item's backup takes the place of its own player. These are all about the first slot, when
// its turn has come and its player has nothing to air.
part of station

fn Station.has_backup_ready(self) -> Bool {
  slot = @slots[0]
  @deck_of(slot.standby) is some(deck) and deck.playable(slot.left_at(@now)) > 0
}

// Whether it has a backup that isn't ready, but hasn't failed or had its time to be.
fn Station.is_backup_starting(self) -> Bool {
  backup = @deck_of(@slots[0].standby) else return false
  not @has_backup_ready() and backup.trouble(@slots[0].left_at(@now)) is none
}

// Returns why the backup should take over without waiting for the station's patience to run out.
fn Station.why_not_wait(self, deck: Deck) -> Text? {
  if deck.ending is some(:died(how)) { return "its player died: {how}" }
  slot = @slots[0]
  if slot.has_aired or deck.is_delayed_by_seek() { return none }
  "its player wasn't ready: {try deck.trouble(slot.left_at(@now))}"
}

fn Station.take_over(edit self, reason: Str) {
  claim @now == old @now and identical(@progress, old @progress)
  claim only_first_moved(old @slots, @slots) and backups_kept(old @slots, @slots)
  claim items_kept(old @slots, 0, @slots)

  edit slot = @slots[0]
  if slot.player is some(player) { @decks.swap_remove(player) }
  slot.player = slot.standby.take()
  slot.backup_start = slot.position
  (name, position) = (slot.item.id.name, slot.position)
  @log(:backup, name, "took over {@show(position)} in: {reason}")
  if @deck_of(@slots[0].player)?.ending is not none { @shorten(0) }
}

// The player has died, and the backup has until the end of the bridge to get ready. That's counted
// apart from the item's own time, all of which the backup would have.
fn Station.await_backup(edit self, room: Size, edit out: List<Frame>) {
  proved require @is_starved() and @deck_of(@slots[0].player)?.ending is not none
  claim first_had_turn(old self, out.size - old out.size, room, self)

  to_go = min(@frames(bridge), @slots[0].left) - @slots[0].bridged
  count = min(room, to_go)
  @slots[0].bridged += count
  @fill(count, :died, @slots[0].item.id.name, edit out)
  if count == to_go { @remove(0, :end, @why_finished(@slots[0])) }
}
