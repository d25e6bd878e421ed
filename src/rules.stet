// The terms that the station's claims are stated in, and the lemmas that they need.
part of station

// Whether that fixed show is in the running order, and waiting for the same frame.
spec fn still_waits(slots: [Slot], show: Slot) -> Bool {
  any slot in slots { slot.item == show.item and slot.due == show.due }
}

// Whether the item was put on air as a fixed show during this call, at that frame.
spec fn was_started(item: Item, frame: Int) -> Bool {
  any Station.start_fixed(after, _) returned _ {
    after.now == frame
      and after.slots.first() is some(slot)
      and slot.item == item
      and slot.turn is :on_air
  }
}

// Whether each fixed show that was waiting at the frame `from` still is, or was started on time.
spec fn shows_kept(before: [Slot], from: Int, after: [Slot]) -> Bool {
  every show in before {
    if show.due is some(due) {
      still_waits(after, show) or was_started(show.item, max(due, from))
    }
  }
}

spec fn none_due_before(slots: [Slot], frame: Int) -> Bool {
  every slot in slots {
    if slot.due is some(due) { frame <= due }
  }
}

// Whether the first slot has moved on or gone, and the others are as they were.
spec fn only_first_moved(before: [Slot], after: [Slot]) -> Bool {
  before.size > 0
    and (after == before[1..]
      or (after.size == before.size
        and after[1..] == before[1..]
        and after[0].item == before[0].item
        and after[0].due == before[0].due))
}

// Whether the stream has moved on by just the frames that were `added`, and by at most `room`. Only
// the first slot has changed, and the station has kept its items, their backups and their ends.
spec fn first_had_turn(before: Station, added: Int, room: Int, after: Station) -> Bool {
  0 <= added <= room
    and after.now == before.now + added
    and only_first_moved(before.slots, after.slots)
    and backups_kept(before.slots, after.slots)
    and items_kept(before.slots, added, after.slots)
    and finished_kept(before.progress, after.progress, none)
}

spec fn same_but_for_players(before: [Slot], after: [Slot]) -> Bool {
  after.size == before.size and every index, slot in before {
    after[index] == Slot { ..slot, player: after[index].player, standby: after[index].standby }
  }
}

spec fn same_items(before: [Slot], after: [Slot]) -> Bool {
  after.size == before.size and every index, slot in before {
    after[index].item == slot.item
      and after[index].turn == slot.turn
      and after[index].backup_start == slot.backup_start
  }
}

// The frame at which a live show has to be over.
spec fn live_until(item: Item, rate: Rate) -> Int? {
  if item.is_live and item.kind is :fixed(start) {
    audio.frames_in(start.micros(), rate.hertz) + audio.frames_in(item.length.micros(), rate.hertz)
  } else {
    none
  }
}

spec fn is_timed(slot: Slot, rate: Rate) -> Bool {
  if slot.deadline != live_until(slot.item, rate) { return false }
  if slot.turn is :waiting and slot.item.kind is :fixed(start) {
    slot.due is some(due) and due == audio.frames_in(start.micros(), rate.hertz)
  } else {
    slot.due is none
  }
}

spec fn was_retired(item: Item) -> Bool {
  any Station.retire(_, slot, _, _) returned _ { slot.item == item }
}

spec fn was_shortened(item: Item) -> Bool {
  any Station.shorten(after, index) returned _ { after.slots.get(index)?.item == item }
}

// Whether each item was retired during this call, or is still there. Unless it was shortened, it
// has lost no more of its time than has passed.
spec fn items_kept(before: [Slot], passed: Int, after: [Slot]) -> Bool {
  every slot in before {
    was_retired(slot.item) or any kept in after {
      kept.item == slot.item and (kept.left >= slot.left - passed or was_shortened(slot.item))
    }
  }
}

spec fn may_retire(station: Station, slot: Slot, event: Event) -> Bool {
  match event {
    :cut => slot.item.kind is :expendable
    :end => slot.left == 0
      or (live_until(slot.item, station.settings.rate) is some(end) and end <= station.now)
      or (slot.player is some(player)
        and station.decks.get(player) is some(deck)
        and (is_hopeless(station, deck) or is_past_bridge(station, slot, deck)))
    else => false
  }
}

// Whether the player has run out of patience, or could only go on by repeating what has aired.
spec fn is_hopeless(station: Station, deck: Deck) -> Bool {
  deck.has_outlasted(station.settings.patience) or deck.cannot_seek()
}

// Whether its player has ended with nothing left, and filler has covered for that as it would with
// no backup.
spec fn is_past_bridge(station: Station, slot: Slot, deck: Deck) -> Bool {
  deck.ending is not none
    and deck.size() == 0
    and slot.bridged >= min(2 * station.settings.rate.hertz, slot.left)
}

// Whether the first slot has its turn and time left, and its player has nothing that can air.
spec fn Station.is_starved(self) -> Bool {
  @slots.first() is some(slot)
    and slot.turn is :on_air
    and slot.left_at(@now) > 0
    and @deck_of(slot.player) is some(deck)
    and deck.playable(slot.left_at(@now)) == 0
}

// Whether the first slot's backup is ready, and its own player has been given up or has let it
// down.
spec fn Station.may_take_over(self) -> Bool {
  slot = @slots.first() else return false
  own = @deck_of(slot.player) else return false
  backup = @deck_of(slot.standby) else return false
  is_given_up = is_hopeless(self, own) or (own.ending is some(:died(_)) and own.size() == 0)
  slot.turn is :on_air
    and backup.playable(slot.left_at(@now)) > 0
    and (is_given_up or (@is_starved() and own.is_overdue() and not slot.has_aired))
}

// Whether each item that was on its backup still is, or was retired during this call.
spec fn backups_kept(before: [Slot], after: [Slot]) -> Bool {
  every slot in before {
    slot.backup_start is none
      or was_retired(slot.item)
      or any kept in after { kept.item == slot.item and kept.backup_start is not none }
  }
}

// Whether the slot isn't recorded as finished, nor as begun if it's still waiting.
spec fn agrees_with(slot: Slot, record: Progress) -> Bool {
  not record.is_finished(slot.item.id)
    and (slot.turn is not :waiting or not record.has_begun(slot.item.id))
}

spec fn may_be_listed(slot: Slot, rate: Rate, record: Progress) -> Bool {
  is_timed(slot, rate) and agrees_with(slot, record)
}

spec fn is_listed(slots: [Slot], id: ItemId) -> Bool {
  any slot in slots { slot.item.id == id }
}

// Whether that night's finished items still are, or every night's if it's none. A skip stays a
// skip, and no other end becomes one.
spec fn finished_kept(before: Progress, after: Progress, night: Date?) -> Bool {
  every id: ItemId {
    if before.is_finished(id) and (night is none or id.night == night) {
      after.is_finished(id) and after.is_skipped(id) == before.is_skipped(id)
    }
  }
}

// Whether the item at that index of a schedule is in the running order, unless it has finished or
// is too late. Only one that has begun may be there as an earlier schedule had it.
spec fn is_placed(items: [Item], index: Int, slots: [Slot], record: Progress, now: Moment) -> Bool {
  item = items.get(index) else return false
  record.is_finished(item.id) or progress.is_too_late(items, index, now) or has_slot(slots, item)
}

spec fn has_slot(slots: [Slot], item: Item) -> Bool {
  any slot in slots {
    slot.item == item or (slot.item.id == item.id and slot.turn is not :waiting)
  }
}

spec fn Station.follows_schedule(self) -> Bool {
  if @schedule is some(loaded) {
    every index in 0..loaded.items.size {
      is_placed(loaded.items, index, @slots, @progress, @time())
    }
  } else {
    true
  }
}

spec fn is_under_way(slots: [Slot], id: ItemId) -> Bool {
  any slot in slots { slot.item.id == id and slot.turn is not :waiting }
}

// Whether each of a schedule's items has a fate that agrees with the running order and the record.
spec fn Station.may_have_fates(self, items: [Item], fates: [Fate]) -> Bool {
  fates.size == items.size and every index, item in items {
    is_open = not is_under_way(@slots, item.id) and not @progress.is_finished(item.id)
    match fates[index] {
      :carries_on | :overruns => is_under_way(@slots, item.id)
      :resumes(_) => is_open
      :comes(_) => is_open and not @progress.has_begun(item.id)
      :done => @progress.is_finished(item.id)
      :missed => is_open and progress.is_too_late(items, index, @time())
      :ends(_, _) => is_open and (@progress.has_begun(item.id) or @progress.skipped_at.has(item.id))
    }
  }
}

// Whether the slot has begun, and either is under way or is for an item that resumes.
spec fn Station.may_have_begun(self, slot: Slot, items: [Item], fates: [Fate]) -> Bool {
  slot.turn is not :waiting
    and is_timed(slot, @settings.rate)
    and (@slots.has(slot)
      or any index, item in items { item == slot.item and fates.get(index) is some(:resumes(_)) })
}

// Whether those are waiting slots for just the items that are to come.
spec fn Station.are_slots_to_come(self, slots: [Slot], items: [Item], fates: [Fate]) -> Bool {
  are_wanted = every slot in slots {
    slot.turn is :waiting
      and is_timed(slot, @settings.rate)
      and any index, item in items { item == slot.item and fates.get(index) is some(:comes(_)) }
  }

  are_wanted and every index, item in items {
    if fates.get(index) is some(:comes(_)) { has_slot(slots, item) }
  }
}

spec fn will_end(id: ItemId, items: [Item], fates: [Fate]) -> Bool {
  any index, item in items { item.id == id and fates.get(index) is some(:ends(_, _)) }
}

// Whether just the items that end have become finished, and no other has begun or been skipped.
spec fn are_written_off(before: Progress, items: [Item], fates: [Fate], after: Progress) -> Bool {
  every id: ItemId {
    after.is_finished(id) == (before.is_finished(id) or will_end(id, items, fates))
      and after.is_skipped(id) == before.is_skipped(id)
      and (before.has_begun(id) or after.is_finished(id) or not after.has_begun(id))
  }
}

spec fn begun_kept(before: [Slot], after: [Slot]) -> Bool {
  every slot in before { slot.turn is :waiting or after.has(slot) }
}

// Whether they have the same items in the same order, and those that have begun are unchanged.
spec fn same_order(before: [Slot], after: [Slot]) -> Bool {
  after.size == before.size and every index, slot in before {
    after[index].item == slot.item
      and after[index].turn == slot.turn
      and (slot.turn is :waiting or after[index] == slot)
  }
}

// Whether a waiting slot has been added at that index, behind all those that have begun, and the
// others have the same items in the same order.
spec fn is_added(before: [Slot], at: Int, after: [Slot]) -> Bool {
  after.size == before.size + 1
    and after.get(at)?.turn == :waiting
    and every index, slot in before {
      after[if index < at { index } else { index + 1 }].item == slot.item
        and (slot.turn is :waiting
          or after[index] == Slot { ..slot, promised: after[index].promised })
    }
}

// Whether that item was skipped and is no longer finished, and no other's end has changed.
spec fn is_taken_back(before: Progress, id: ItemId, after: Progress) -> Bool {
  before.is_skipped(id) and every other: ItemId {
    after.is_finished(other) == (other != id and before.is_finished(other))
      and after.is_skipped(other) == (other != id and before.is_skipped(other))
  }
}

// Whether the players of the slots that have begun are just as they were.
spec fn players_kept(slots: [Slot], before: Map<Int, Deck>, after: Map<Int, Deck>) -> Bool {
  every slot in slots {
    if slot.turn is not :waiting and slot.player is some(player) {
      identical(after.get(player), before.get(player))
    }
  }
}

// Whether the first slot may play for as long as before, or else until a fixed show is due.
spec fn airs_on(before: Step, after: Step, slots: [Slot], now: Int) -> Bool {
  :play(had) = before else return true
  match after {
    :play(time) => time >= had or any slot in slots { slot.due == now + time }
    :start_fixed(_) => true
    else => false
  }
}

// Whether the slots that have begun are promised what they were, or else the first is promised just
// the time that its step gave it.
spec fn promises_kept(before: [Slot], step: Step, after: [Slot]) -> Bool {
  after.size >= before.size and every index, slot in before {
    slot.turn is :waiting
      or after[index].promised == slot.promised
      or (index == 0 and step is :play(time) and after[0].promised == slot.position + time)
  }
}

proof fn joining_keeps_items(begun: [Slot], to_come: [Slot], after: [Slot]) {
  require same_order(begun + to_come, after)
  claim begun_kept(begun, after)
  claim every item: Item {
    if has_slot(begun, item) or has_slot(to_come, item) { has_slot(after, item) }
  }
}
