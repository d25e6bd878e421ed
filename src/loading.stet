// Builds the running order from a schedule and from what has already aired. That happens at
// startup, when a volunteer loads a schedule, and when the clock jumps.
part of station

// What a load does with one of its schedule's items.
type Fate =
  | carries_on               // It's under way, and is left as it is.
  | overruns                 // So is this, though the schedule now gives it no more than has aired.
  | resumes(from: Duration)  // It had begun in an earlier run, and goes on.
  | comes(from: Duration)
  | done
  | missed
  | ends(event: Event, reason: Text)  // It had begun, and can't go on.

// Items that have begun carry on, whatever the new schedule says. The others are replaced. Returns
// a summary, which is also logged.
pub fn Station.load(edit self, take schedule: Schedule) -> ignorable Text {
  claim @schedule == schedule and @follows_schedule()
  claim begun_kept(old @slots, @slots)

  // Only an item that had begun can be written off as finished. That may be before it was put back.
  claim every id: ItemId {
    if @progress.is_finished(id) {
      (old self).current_progress().has_begun(id) or (old @progress).skipped_at.has(id)
    }
  }

  @progress = @current_progress()
  @progress.forget_old_nights(schedule.night, @time())
  items = schedule.items
  fates = @fates(items)
  (begun, to_come) = (@slots_begun(items, fates), @slots_to_come(items, fates))
  @write_off_all(items, fates)

  finished = fates.count(fate => fate is :done | :ends(_, _) | :overruns)
  summary = "loaded the night of {schedule.night}: {to_come.size} to come, {begun.size} under way, "
    + "{finished} already finished, {fates.count(fate => fate is :missed)} missed"
  @note(summary)
  spec parts = (begun, to_come)
  @replace_slots(begun + to_come)
  proof joining_keeps_items(parts.0, parts.1, @slots)
  @schedule = schedule
  summary
}

fn Station.fates(self, items: [Item]) -> List<Fate> {
  claim @may_have_fates(items, result)

  under_way = Set.of(@slots.filter(slot => slot.turn is not :waiting).map(slot => slot.item.id))
  standings = @progress.standings(items, @time())
  List.filled_by(items.size, index => {
    @fate(items[index], standings[index], under_way.has(items[index].id))
  })
}

fn Station.fate(self, item: Item, standing: Standing, is_under_way: Bool) -> Fate {
  if is_under_way {
    return if standing is :ran_out { :overruns } else { :carries_on }
  }

  match standing {
    :done => :done
    :missed => :missed
    :ran_out => :ends(:end, "it was on air when the daemon went down")
    :gave_way(show) => :ends(:cut, "aired 0s of {aired.show(item.length)}: {why_overtaken(show)}")
    :resume(from) if @has_lost_backup(item, from) =>
      :ends(:end, "its backup had taken over when the daemon went down, and can't be joined")
    :resume(from) => :resumes(from)
    :start(from) if @why_stranded(item, from) is some(refusal) =>
      :ends(:end, "it was put back, but {refusal.reason}")
    :start(from) => :comes(from)
  }
}

// Whether the item was on its backup, and the schedule no longer has one, or the record is unsound.
fn Station.has_lost_backup(self, item: Item, from: Duration) -> Bool {
  @progress.backups.get(item.id) is some(start) and (item.backup is none or 1us * start > from)
}

// Returns the slots that are under way, and those for the items that resume.
fn Station.slots_begun(self, items: [Item], fates: [Fate]) -> List<Slot> {
  proved require @may_have_fates(items, fates) and items.all_distinct(item => item.id)
  claim begun_kept(@slots, result) and running_order.are_distinct(result)
  claim every slot in result { @may_have_begun(slot, items, fates) }
  claim every index, item in items {
    if fates[index] is :resumes(_) { has_slot(result, item) }
  }

  var begun = @slots.filter(slot => slot.turn is not :waiting)
  for index, item in items {
    // Each item that resumes is added when the loop gets to it, and so only once.
    invariant every other in 0..items.size {
      if fates[other] is :resumes(_) {
        if other < index {
          has_slot(begun, items[other])
        } else {
          not is_listed(begun, items[other].id)
        }
      }
    }

    :resumes(from) = fates[index] else continue
    at = if @goes_first(item, items[..index], fates) { 0 } else { begun.size }
    begun.insert(at, Slot { ..@slot_for(item, from), due: none, turn: :paused })
  }

  begun
}

// At startup, the item that was on air goes back ahead of any that it had paused. A later load can
// bring one back too, but that mustn't displace what has the air by then. So it only goes first if
// the running order is empty, or has just items `above` it that this load ends.
fn Station.goes_first(self, item: Item, above: [Item], fates: [Fate]) -> Bool {
  if not @progress.was_on_air(item) { return false }
  ended = ids_that_end(above, fates)
  @slots.all(slot => ended.has(slot.item.id))
}

fn Station.slots_to_come(self, items: [Item], fates: [Fate]) -> List<Slot> {
  proved require fates.size == items.size and items.all_distinct(item => item.id)
  claim running_order.are_distinct(result)
  claim @are_slots_to_come(result, items, fates)

  var to_come = List<Slot>()
  for index, item in items {
    if fates[index] is :comes(from) { to_come.push(@slot_for(item, from)) }
  }

  to_come
}

fn ids_that_end(items: [Item], fates: [Fate]) -> Set<ItemId> {
  claim every id: ItemId { result.has(id) == will_end(id, items, fates) }

  var ids = Set<ItemId>()
  for index, item in items {
    if fates[index] is :ends(_, _) { ids.add(item.id) }
  }

  ids
}

// Records and logs the items that end or are missed.
fn Station.write_off_all(edit self, items: [Item], fates: [Fate]) {
  proved require @may_have_fates(items, fates) and items.all_distinct(item => item.id)
  claim are_written_off(old @progress, items, fates, @progress)

  // One that was put back is still listed, which a finished item never is.
  ended = ids_that_end(items, fates)
  @slots.retain(slot => not ended.has(slot.item.id))
  for index, item in items {
    invariant are_written_off(old @progress, items[..index], fates, @progress)

    if fates[index] is :missed { @write_off(item, :missed, :missed, "its time has passed") }
    if fates[index] is :ends(event, reason) { @write_off(item, :finished, event, reason) }
  }
}

// Each load finds a missed item again, so only a new mark is logged.
fn Station.write_off(edit self, item: Item, mark: Mark, event: Event, reason: Str) {
  proved require mark is :missed or (mark is :finished and not is_listed(@slots, item.id))
  claim identical(@progress.skipped_at, (old @progress).skipped_at)
  claim every id: ItemId {
    id == item.id or @progress.marks.get(id) == (old @progress).marks.get(id)
  }

  if @progress.marks.get(item.id) == mark { return }
  @log(event, item.id.name, reason)
  @progress.marks[item.id] = mark
}

// An item that's unchanged keeps its player, and what that has shown of its length, so that a new
// schedule just before the news doesn't make it late. If all are unchanged, none has been put off.
fn Station.replace_slots(edit self, take slots: List<Slot>) {
  proved require every slot in slots { may_be_listed(slot, @settings.rate, @progress) }
  proved require running_order.are_distinct(slots)
  claim same_order(old slots, @slots) and players_kept(old slots, old @decks, @decks)

  standing_by = @slots.filter(slot => slot.turn is :waiting and slot.player is not none)
  var kept = slots
  for edit slot in kept {
    if slot.turn is not :waiting { continue }
    slot = standing_by.first_where(
      other => other.item == slot.item and other.position == slot.position
    ) else continue
  }

  if kept == @slots { return @drop_unused_decks() }
  @slots = kept
  @stop_unwanted_players()
}
