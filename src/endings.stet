// Takes an item out of the running order, and words its last line in the log.
part of station

fn Station.remove(edit self, index: Size, event: Event, reason: Str) {
  @retire(@slots.remove(index), event, reason)
}

fn Station.retire(edit self, slot: Slot, event: Event, reason: Str) {
  proved require every other in @slots { other.item.id != slot.item.id }
  claim @progress.is_finished(slot.item.id)
  claim @progress.is_skipped(slot.item.id) == (event is :skip)
  claim if slot.player is some(player) { not @decks.has(player) }
  claim if slot.standby is some(player) { not @decks.has(player) }
  claim @entries.last() is some(entry)
    and @entries == old @entries + [entry]
    and entry.event == event
    and entry.item == slot.item.id.name
  claim @slots == old @slots and @now == old @now

  if slot.player is some(player) { @decks.swap_remove(player) }
  if slot.standby is some(player) { @decks.swap_remove(player) }
  was_reached = slot.turn is not :waiting or @progress.marks.get(slot.item.id) is some(:postponed)
  @progress.marks[slot.item.id] = if event is :skip { :skipped(was_reached) } else { :finished }
  var lengths = "aired {@show(slot.aired)} of {aired.show(slot.item.length)}"
  if slot.is_on_backup() {
    lengths.add(", of which {@show(slot.backup_aired)} was the backup")
  }

  @log(event, slot.item.id.name, "{lengths}: {reason}")
}

fn Station.cut_for_show(edit self, cut: [Slot], name: Str) {
  proved require running_order.are_apart(cut, @slots)
  proved require every slot in cut { not @progress.is_finished(slot.item.id) }
  claim @slots == old @slots and @now == old @now
  claim every slot in cut { was_retired(slot.item) }
  claim finished_kept(old @progress, @progress, none)

  for slot in cut { @retire(slot, :cut, why_overtaken(name)) }
}

fn why_overtaken(show: Str) -> Text {
  "it's expendable, and was still ahead of {show} when that was due"
}

// Why a slot that has no time left has ended. It's only complete if it had all that its player had
// to give, and that was on air to the end.
fn Station.why_finished(self, slot: Slot) -> Text {
  claim if result == "complete" { @source is some(:item(id, _)) and id == slot.item.id }

  // A live show's time can pass before it has a player.
  deck = @deck_of(slot.player) else return "its time was up"
  if @why_incomplete(slot, deck) is some(reason) { return reason }
  if @source == :item(slot.item.id, slot.is_on_backup()) { return "complete" }
  @why_off_air(slot, deck)
}

// Returns why the slot didn't get to the end of its player's audio, if it didn't.
fn Station.why_incomplete(self, slot: Slot, deck: Deck) -> Text? {
  // A death only matters if it left the item short of its length.
  is_full_length = slot.position >= @frames(slot.item.length)
  if not is_full_length and deck.ending is some(:died(how)) { return "its player died: {how}" }

  has_more = deck.size() > 0
  if is_full_length and has_more { return "its time was up, though its player had more" }

  // With nothing in hand, a relay that's still running would have gone on, and so might a retry.
  may_have_more = deck.ending is none and (slot.item.is_live or deck.failure is not none)
  if has_more or may_have_more { "its time was up" } else { none }
}

// Why the slot's own audio wasn't the last thing on air, though none of that was left over.
fn Station.why_off_air(self, slot: Slot, deck: Deck) -> Text {
  if deck.has_played {
    if @source == :filler(:silent, slot.item.id.name) { return "it ended in silence, under filler" }
    return "its player stalled, and then ended with no more audio"
  }

  // It was being joined, so its time ran on while its player was seeking.
  if deck.ending is none { return "its time was up, and its player was never ready" }
  "its recording ended before the place where it would have been rejoined"
}

fn Station.why_cut(self, shortfall: Shortfall) -> Text {
  Shortfall { fixed, available, needed } = shortfall
  name = @slots[fixed].item.id.name
  "it's expendable, and the nearest to a fixed show give way first: {name} is due in "
    + "{@show(available)}, items that can't be cut need {@show(needed)} before then, and this "
    + "one had {@show(@slots[0].left)} to go"
}
