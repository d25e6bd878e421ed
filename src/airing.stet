// Gives the first slot its turn. Its player's audio airs, or else filler covers for it.
part of station

// How far ahead the station listens, to tell a click from the start of a sound.
const look_ahead = 100ms

// Gives the first slot up to `room` frames, of the `airtime` that it may have in all.
fn Station.play(edit self, room: Size, airtime: Int, edit out: List<Frame>) {
  proved require @slots.size > 0 and @slots[0].due is none
  proved require room > 0 and @slots[0].left_at(@now) > 0
  claim old @now <= @now <= old @now + room and out.size == old out.size + @now - old @now
  claim only_first_moved(old @slots, @slots) and backups_kept(old @slots, @slots)
  claim items_kept(old @slots, @now - old @now, @slots)
  claim finished_kept(old @progress, @progress, none)

  player = @cue(0)
  edit slot = @slots[0]
  slot.turn = :on_air
  edit deck = @decks.get(player) else panic("a cued slot has a deck")
  left = slot.left_at(@now)
  count = min(deck.playable(left), room)
  if count == 0 { return @do_without(room, player, edit out) }

  is_unbroken = deck.is_unbroken()
  frames = deck.play(count)
  (id, place, fell_short) = (slot.item.id, slot.place(), deck.fell_short())
  is_backup = slot.is_on_backup()
  cut_in: Int? = if airtime < left { airtime } else { none }
  slot.position += count
  slot.left -= count
  (slot.keeps_place, slot.has_aired) = (false, true)
  @progress.skipped_at.swap_remove(id)  // From now on, a restart joins it like any other.
  if @mixer.hears_dead_air(frames) {
    coming = deck.peek(min(@settings.rate.frames(look_ahead), airtime - count))
    if not @mixer.hears_sound_begin(frames, coming) {
      return @fill(count, :silent, id.name, edit out)
    }
  }

  if @source != :item(id, is_backup) or not is_unbroken {
    @mixer.switch()
    @source = :item(id, is_backup)
    whose = if is_backup { " of its backup" } else { "" }
    doubt = if fell_short { " by the clock, but its player couldn't skip there" } else { "" }
    @log(:play, id.name, "from {@show(place)}{whose}{doubt}")
  }

  @mixer.add_item(frames, cut_in, edit out)
  if @is_heard { @slots[0].aired += count }
  if @is_heard and is_backup { @slots[0].backup_aired += count }
  @now += count
}

// The first slot's player has nothing to air, so it's replaced, given up or covered for.
fn Station.do_without(edit self, room: Size, player: Int, edit out: List<Frame>) {
  proved require @is_starved() and @slots[0].player == player
  claim old @now <= @now <= old @now + room and out.size == old out.size + @now - old @now
  claim only_first_moved(old @slots, @slots) and backups_kept(old @slots, @slots)
  claim items_kept(old @slots, @now - old @now, @slots)
  claim finished_kept(old @progress, @progress, none)

  deck = @decks.get(player) else panic("a cued slot has a deck")
  if @slots[0].standby is not none {
    if @has_backup_ready() and @why_not_wait(deck) is some(reason) { return @take_over(reason) }
    if deck.ending is not none { return @await_backup(room, edit out) }
  } else if @slots[0].is_expendable() and deck.failure is not none and deck.ending is none {
    return @give_up(player)
  }

  @cover(room, player, edit out)
}

// Covers for the first slot's player, which has nothing to air.
fn Station.cover(edit self, count: Size, player: Int, edit out: List<Frame>) {
  proved require @slots.size > 0 and @slots[0].turn is :on_air and @slots[0].player == player
  claim out.size == old out.size + count and @now == old @now + count
  claim only_first_moved(old @slots, @slots) and backups_kept(old @slots, @slots)
  claim items_kept(old @slots, @now - old @now, @slots)
  claim finished_kept(old @progress, @progress, none)

  edit slot = @slots[0]
  edit deck = @decks.get(player) else panic("a cued slot has a deck")
  if deck.ending is not none {
    slot.left -= count  // All that's left is the bridge.
    return @fill(count, :died, slot.item.id.name, edit out)
  }

  // A live show and an item that's being joined keep to the clock, so that they still end on time.
  is_chasing = deck.is_seeking() and not slot.keeps_place
  if is_chasing { deck.seek_ahead(count) }
  if is_chasing or slot.item.is_live {
    slot.position += count
    slot.left -= count

    // A live show's backup is a recording, so it goes on from where it stopped.
    if not is_chasing and edit slot.backup_start is some(start) { start += count }
  }

  deck.stall(count)
  (is_hopeless, cannot_seek) = (deck.has_outlasted(@settings.patience), deck.cannot_seek())
  @fill(count, if deck.has_played { :stalled } else { :not_ready }, slot.item.id.name, edit out)
  if not is_hopeless and (not cannot_seek or @is_backup_starting()) { return }
  fault = if cannot_seek { "couldn't skip to where it had got to" } else { "didn't recover" }
  reason = "its player {fault}, and was stopped"
  if @has_backup_ready() { @take_over(reason) } else { @remove(0, :end, reason) }
}
