// Shortens an item whose player has ended, to the time that it can still fill.
part of station

// Filler covers a player's death for this long, so that the next item doesn't seem part of it.
const bridge = 2s

// The first slot isn't worth waiting for, so all that it has left is the bridge.
fn Station.give_up(edit self, player: Int) {
  edit deck = @decks.get(player) else panic("a cued slot has a deck")
  deck.stop_trying()
  @shorten(0)
}

// The slot shrinks to what its players really gave, which may save another from being cut.
fn Station.shorten(edit self, index: Size) {
  claim @slots
    == (old @slots).with_item_at(index, Slot { ..(old @slots)[index], left: @slots[index].left })

  // It keeps the time for all that's in hand, and all its time while there may be more to come.
  claim if @deck_of(@slots[index].player) is some(deck) {
    (before, left) = ((old @slots)[index].left, @slots[index].left)
    may_go_on = deck.ending is none
      or (deck.ending is some(:died(_))
        and @deck_of(@slots[index].standby) is some(backup)
        and backup.ending is none)
    if may_go_on { left == before } else { min(before, deck.size()) <= left <= before }
  }

  slot = @slots[index]
  if @time_held(slot) is some(time) { @slots[index].left = min(slot.left, time) }
}

// How long the slot's players can still fill, if that's known yet.
fn Station.time_held(self, slot: Slot) -> Size? {
  deck = try @deck_of(slot.player)
  if deck.ending is some(:died(_)) and @deck_of(slot.standby) is some(backup) {
    return deck.size() + try @time_to_end(backup)
  }

  @time_to_end(deck)
}

// What a player that has ended still holds, with the bridge if it died.
fn Station.time_to_end(self, deck: Deck) -> Size? {
  deck.size() + if (try deck.ending) is :died(_) { @frames(bridge) } else { 0 }
}
