// Builds the running order from a schedule and from what has already aired. That happens at
// startup, when a volunteer loads a schedule, and when the clock jumps.
part of station

// Items that have begun carry on, whatever the new schedule says. The others are replaced. Returns
// a summary, which is also logged.
pub fn Station.load(edit self, take schedule: Schedule) -> ignorable Text {
  claim @schedule == schedule and @follows_schedule()
  claim begun_kept(old @slots, @slots)

  // Only an item that had begun can be written off as finished. That may be before it was put back.
  claim every id: ItemId {
    if @progress.is_finished(id) {
      (old self).current_progress().has_begun(id) or (old @progress).skipped_at.has(id)
    }
  }

  @progress = @current_progress()
  @progress.forget_old_nights(schedule.night, @time())

  var begun = @slots.filter(slot => slot.turn is not :waiting), to_come = List<Slot>()
  begun_ids = Set.of(begun.map(slot => slot.item.id))
  standings = @progress.standings(schedule.items, @time())
  var finished = standings.count(standing => standing is :done | :ran_out | :gave_way(_))
  spec record = @progress
  prove finished_kept(old @progress, record, schedule.night)
  prove every id, _ in record.skipped_at { (old @progress).skipped_at.has(id) }
  prove every slot in begun { begun_ids.has(slot.item.id) }
  for index, standing in standings {
    // The slots so far would keep the Station's claims.
    invariant every slot in begun { may_be_listed(slot, @settings.rate, @progress) }
    invariant every slot in to_come { may_be_listed(slot, @settings.rate, @progress) }
    invariant running_order.are_distinct(begun) and running_order.are_distinct(to_come)
    invariant running_order.are_apart(begun, to_come)
    invariant finished_kept(record, @progress, none)
    invariant every slot in @slots { slot.turn is :waiting or begun_ids.has(slot.item.id) }

    // Nothing has been left out.
    invariant begun_kept(old @slots, begun)
    invariant identical(@progress.skipped_at, record.skipped_at)
    invariant every id: ItemId {
      if @progress.is_finished(id) { record.has_begun(id) or record.skipped_at.has(id) }
    }

    invariant every other: Item {
      if begun_ids.has(other.id) { has_slot(begun, other) }
    }

    invariant every earlier in 0..index {
      is_placed(schedule.items, earlier, begun, @progress, @time())
        or has_slot(to_come, schedule.items[earlier])
    }

    // The later items are untouched, so their standings still apply.
    invariant every later in index..standings.size {
      id = schedule.items[later].id
      @progress.marks.get(id) == record.marks.get(id)
        and (begun_ids.has(id) or not (is_listed(begun, id) or is_listed(to_come, id)))
    }

    item = schedule.items[index]
    if begun_ids.has(item.id) { continue }
    prove standing is :missed | :start(_) or record.has_begun(item.id)
    match standing {
      :done => {}
      :ran_out => @write_off(item, :finished, :end, "it was on air when the daemon went down")
      :gave_way(show) => @write_off(
        item,
        :finished,
        :cut,
        "aired 0s of {aired.show(item.length)}: {why_overtaken(show)}",
      )
      :missed => @write_off(item, :missed, :missed, "its time has passed")
      :start(from) if @why_stranded(item, from) is some(refusal) => {
        @slots.retain(slot => slot.item.id != item.id)  // A finished item is never listed.
        @write_off(item, :finished, :end, "it was put back, but {refusal.reason}")
        finished += 1
      }
      :start(from) => to_come.push(@slot_for(item, from))
      :resume(from) if @has_lost_backup(item, from) => {
        reason = "its backup had taken over when the daemon went down, and can't be joined"
        @write_off(item, :finished, :end, reason)
        finished += 1
      }
      :resume(from) => {
        at = if @progress.was_on_air(item) and @slots.is_empty() { 0 } else { begun.size }
        slot = Slot { ..@slot_for(item, from), due: none, turn: :paused }
        spec before = begun
        begun.insert(at, slot)
        proof insert_keeps_items(before, at, begun[at], begun)
      }
    }
  }

  summary = "loaded the night of {schedule.night}: {to_come.size} to come, {begun.size} under way, "
    + "{finished} already finished, {standings.count(standing => standing is :missed)} missed"
  @note(summary)
  spec parts = (begun, to_come)
  @replace_slots(begun + to_come)
  proof joining_keeps_items(parts.0, parts.1, @slots)
  @schedule = schedule
  summary
}

// Whether the item was on its backup, and the schedule no longer has one, or the record is unsound.
fn Station.has_lost_backup(self, item: Item, from: Duration) -> Bool {
  @progress.backups.get(item.id) is some(start) and (item.backup is none or 1us * start > from)
}

fn Station.write_off(edit self, item: Item, mark: Mark, event: Event, reason: Str) {
  proved require mark is :missed or (mark is :finished and not is_listed(@slots, item.id))
  claim identical(@progress.skipped_at, (old @progress).skipped_at)
  claim every id: ItemId {
    id == item.id or @progress.marks.get(id) == (old @progress).marks.get(id)
  }

  if @progress.marks.get(item.id) != mark { @log(event, item.id.name, reason) }
  @progress.marks[item.id] = mark
}

// An item that's unchanged keeps its player, and what that has shown of its length, so that a new
// schedule just before the news doesn't make it late. If all are unchanged, none has been put off.
fn Station.replace_slots(edit self, slots: [Slot]) {
  proved require every slot in slots { may_be_listed(slot, @settings.rate, @progress) }
  proved require running_order.are_distinct(slots)
  claim same_order(slots, @slots) and players_kept(slots, old @decks, @decks)

  standing_by = @slots.filter(slot => slot.turn is :waiting and slot.player is not none)
  kept = slots.map(slot => {
    if slot.turn is not :waiting { return slot }
    standing_by.first_where(other => other.item == slot.item and other.position == slot.position)
      else slot
  })

  if kept == @slots { return @drop_unused_decks() }
  @slots = kept
  @stop_unwanted_players()
}
