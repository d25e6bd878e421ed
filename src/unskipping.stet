// Takes back a skip.
part of station

// Why an item can't be put back.
pub table Refusal | reason: Str {
  unknown         | "it isn't in the schedule"
  to_come         | "it's still to come"
  under_way       | "it's under way"
  finished        | "it has ended or been cut"
  missed          | "it was missed, and not skipped"
  too_late        | "its time has passed"
  used_up         | "none of its length is left"
  lost_backup     | "its backup had taken over, and the schedule no longer has one"
}

// How much of the recording that the slot is on had aired when it was skipped, if it has been put
// back and hasn't aired since. That's none of a backup that took over afterward.
fn Station.aired_before_skip(self, slot: Slot) -> Size {
  position = @progress.skipped_at.get(slot.item.id) else return 0
  max(min(@frames(1us * position), slot.position) - (slot.backup_start else 0), 0)
}

// Why an item that was skipped after it had begun can't go on, as the schedule now has it.
fn Station.why_stranded(self, item: Item, from: Duration) -> Refusal? {
  if not @progress.skipped_at.has(item.id) { return none }
  if from >= item.length { return :used_up }
  if @has_lost_backup(item, from) { :lost_backup } else { none }
}

// Puts a skipped item where a load would, had it not been skipped. Unlike a load, this misses and
// moves nothing else. Returns none if that's done.
pub fn Station.unskip(edit self, name: Str) -> Refusal? {
  // A refusal changes and logs nothing.
  claim result is none or identical(self, old self)

  // Only the skipped item of that name comes back, as the schedule has it, and that's logged.
  claim if result is none {
    @schedule is some(loaded) and any at, slot in @slots {
      slot.item.id.name == name
        and loaded.items.has(slot.item)
        and is_added(old @slots, at, @slots)
        and is_taken_back(old @progress, slot.item.id, @progress)
    }
  }

  claim if result is none {
    @entries.last() is some(entry)
      and @entries == old @entries + [entry]
      and entry.event is :unskip
      and entry.item == name
  }

  // One that was skipped before it aired is only refused if it's too late.
  claim if @schedule is some(loaded)
      and loaded.items.find_where(item => item.id.name == name) is some(index) {
    id = loaded.items[index].id
    if (old @progress).is_skipped(id) and not (old @progress).skipped_at.has(id) {
      result is none or progress.is_too_late(loaded.items, index, @time())
    }
  }

  // The item on air isn't interrupted, except for a fixed show's turn.
  claim @now == old @now and players_kept(old @slots, old @decks, @decks)
  claim if (old @slots).first()?.turn == :on_air {
    airs_on((old self).next_step(), @next_step(), @slots, @now)
  }

  // Nor does it gain time that it didn't have, at the cost of a protected item.
  claim promises_kept(old @slots, (old self).next_step(), @slots)

  items = @schedule?.items else return :unknown
  index = items.find_where(item => item.id.name == name) else return :unknown
  item = items[index]
  if @slots.first_where(slot => slot.item.id == item.id) is some(slot) {
    return if slot.turn is :waiting { :to_come } else { :under_way }
  }

  var record = @current_progress()
  if not record.forget_skip(item.id) {
    return if record.marks.get(item.id) is some(:finished) { :finished } else { :missed }
  }

  :start(from) = record.standings(items, @time())[index] else return :too_late
  if @why_stranded(item, from) is some(refusal) { return refusal }
  above = Set.of(items[..index].map(other => other.id))
  ahead = @slots.find_last_where(slot => slot.turn is not :waiting or above.has(slot.item.id))
  @progress = record
  @insert_slot(ahead.map(last => last + 1) else 0, @slot_for(item, from))
  @log(:unskip, name, "a volunteer put it back")

  // Its new turn is logged, even if the stream hasn't moved on from the filler for its last.
  if @source is some(:filler(_, covered)) and covered == name { @is_announced = false }
  none
}

// The item on air loses no time to the new one. Those behind it are put off, so their players are
// stopped if they're no longer due soon.
fn Station.insert_slot(edit self, at: Size, take added: Slot) {
  proved require at <= @slots.size and every slot in @slots[at..] { slot.turn is :waiting }
  proved require added.turn is :waiting and may_be_listed(added, @settings.rate, @progress)
  proved require not is_listed(@slots, added.item.id)
  claim is_added(old @slots, at, @slots) and @slots[at].item == added.item
  claim players_kept(old @slots, old @decks, @decks)
  claim promises_kept(old @slots, (old self).next_step(), @slots)
  claim if (old @slots).first()?.turn == :on_air {
    airs_on((old self).next_step(), @next_step(), @slots, @now)
  }

  airtime = @airtime()
  @slots.insert(at, added)
  @stop_unwanted_players()
  if @airtime() < airtime { @slots[0].promised = @slots[0].position + airtime }
}

// How much longer the item on air may go on, as things stand.
fn Station.airtime(self) -> Int {
  if @slots.first()?.turn is not some(:on_air) { return 0 }
  if @next_step() is :play(time) { time } else { 0 }
}
