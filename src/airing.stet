// Gives the first slot its turn. Its player's audio airs, or else filler covers for it.
part of station

// How far ahead the station listens, to tell a click from the start of a sound.
const look_ahead = 100ms

// Gives the first slot up to `room` frames, of the `airtime` that it may have in all.
fn Station.play(edit self, room: Size, airtime: Int, edit out: List<Frame>) {
  proved require @slots.size > 0 and @slots[0].due is none
  proved require room > 0 and @slots[0].left_at(@now) > 0
  claim first_had_turn(old self, out.size - old out.size, room, self)

  player = @cue(0)
  @slots[0].turn = :on_air
  edit deck = @decks.get(player) else panic("a cued slot has a deck")
  left = @slots[0].left_at(@now)
  count = min(deck.playable(left), room)
  if count == 0 { return @do_without(room, player, edit out) }

  (is_unbroken, fell_short) = (deck.is_unbroken(), deck.fell_short())
  frames = deck.play(count)
  @listen(frames, player, airtime - count)
  if @mixer.is_dead_air() {
    @fill(count, :silent, @slots[0].item.id.name, edit out)
  } else {
    @announce_item(is_unbroken, fell_short)
    @air(frames, if airtime < left { airtime } else { none }, edit out)
  }

  @note_played(count)
}

// Has the mixer listen to the player's frames. If they would be dead air, it also listens ahead, as
// far as the `time_after` them that the item may air for.
fn Station.listen(edit self, frames: [Frame], player: Int, time_after: Int) {
  @mixer.listen(frames)
  if not @mixer.is_dead_air() { return }
  deck = @decks.get(player) else panic("a cued slot has a deck")
  @mixer.listen_ahead(frames, deck.peek(min(@frames(look_ahead), time_after)))
}

// Logs that the first slot is on air and blends it in, unless its audio just follows on.
fn Station.announce_item(edit self, is_unbroken: Bool, fell_short: Bool) {
  slot = @slots[0]
  source: Source = :item(slot.item.id, slot.is_on_backup())
  if @announced() == source and is_unbroken { return }
  whose = if slot.is_on_backup() { " of its backup" } else { "" }
  doubt = if fell_short { " by the clock, but its player couldn't skip there" } else { "" }
  (name, detail) = (slot.item.id.name, "from {@show(slot.place())}{whose}{doubt}")
  @mixer.switch()
  @announce(source, :play, name, detail)
}

// Adds the first slot's frames to the stream. `cut_in` is how soon it has to go off air unfinished.
fn Station.air(edit self, frames: [Frame], cut_in: Int?, edit out: List<Frame>) {
  @mixer.add_item(frames, cut_in, edit out)
  @now += frames.size
  if not @is_heard { return }
  edit slot = @slots[0]
  slot.aired += frames.size
  if slot.is_on_backup() { slot.backup_aired += frames.size }
}

// The first slot has moved on by `count` frames of its player's audio, heard or under filler.
fn Station.note_played(edit self, count: Size) {
  edit slot = @slots[0]
  slot.position += count
  slot.left -= count
  (slot.waits_for_player, slot.has_aired) = (false, true)
  @progress.note_played(slot.item.id)
}

// The first slot's player has nothing to air, so it's replaced, given up or covered for.
fn Station.do_without(edit self, room: Size, player: Int, edit out: List<Frame>) {
  proved require @is_starved() and @slots[0].player == player
  claim first_had_turn(old self, out.size - old out.size, room, self)

  deck = @decks.get(player) else panic("a cued slot has a deck")
  if @slots[0].standby is not none {
    if @has_backup_ready() and @why_not_wait(deck) is some(reason) { return @take_over(reason) }
    if deck.ending is not none { return @await_backup(room, edit out) }
  } else if @slots[0].is_expendable() and deck.failure is not none and deck.ending is none {
    return @give_up(player)
  }

  @cover(room, player, edit out)
}

// Covers for the first slot's player, which has nothing to air.
fn Station.cover(edit self, count: Size, player: Int, edit out: List<Frame>) {
  proved require @slots.size > 0 and @slots[0].turn is :on_air and @slots[0].player == player
  claim first_had_turn(old self, out.size - old out.size, count, self)
  claim @now == old @now + count

  edit slot = @slots[0]
  edit deck = @decks.get(player) else panic("a cued slot has a deck")
  if deck.ending is not none {
    slot.left -= count  // All that's left is the bridge.
    return @fill(count, :died, slot.item.id.name, edit out)
  }

  // A live show and an item that's being joined keep to the clock, so that they still end on time.
  is_chasing = deck.is_seeking() and not slot.waits_for_player
  if is_chasing { deck.seek_ahead(count) }
  if is_chasing or slot.item.is_live {
    slot.position += count
    slot.left -= count

    // A live show's backup is a recording, so it goes on from where it stopped.
    if not is_chasing and edit slot.backup_start is some(start) { start += count }
  }

  deck.stall(count)
  (is_out_of_patience, cannot_seek) = (deck.has_outlasted(@settings.patience), deck.cannot_seek())
  @fill(count, if deck.has_played { :stalled } else { :not_ready }, slot.item.id.name, edit out)
  reason = why_stop(cannot_seek, is_out_of_patience, @is_backup_starting()) else return
  if @has_backup_ready() { @take_over(reason) } else { @remove(0, :end, reason) }
}

// Why a player that's being covered for has to be stopped now, if it has. One that can't seek is
// no more use, but its item is kept going while a backup gets ready, for as long as patience lasts.
table why_stop(cannot_seek: Bool, is_out_of_patience: Bool, is_backup_starting: Bool) -> Str? {
  true  | false | true => none
  true  | _     | _    => "its player couldn't skip to where it had got to, and was stopped"
  false | true  | _    => "its player didn't recover, and was stopped"
  false | false | _    => none
}
