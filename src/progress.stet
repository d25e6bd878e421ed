// What has aired so far, and so where each item stands after a restart or in a new schedule.
import json { Json }
import time
import ./schedule { Item, ItemId }

// Records are kept this many days, in case an old schedule is loaded by mistake.
const days_kept = 7

// The progress is saved at least this often, so a crash comes at most this long after a save.
pub const heartbeat = 10s

// How far into an item's audio, in microseconds.
pub type Position = Int where 0 <= it <= 86_400_000_000

pub type Mark =
  | on_air(position: Position, since: Moment)
  // It had its turn, but its player had nothing to air.
  | stalled(position: Position, since: Moment)
  | paused(position: Position)
  | postponed  // A fixed show went ahead of it before it had begun.
  | finished   // It ended, or was cut.
  // It's finished too, unless a volunteer puts it back. `was_reached` is whether it would have
  // begun or been postponed, had it not been skipped.
  | skipped(was_reached: Bool)
  | missed  // It never had a turn. That isn't final, since its time or the clock may be put right.

// How far an item has got, as it's handed to the record and back.
pub data Headway {
  position: Position,
  has_aired: Bool = false,
  backup_start: Position? = none,  // Once its backup has taken over, where that recording begins.
  waits_for_player: Bool = false,  // Whether `position` stays put while a new player gets there.
}

pub data Progress {
  marks: Map<ItemId, Mark> = Map(),
  as_of: Moment? = none,  // How far the stream had got when this was saved.
  // The items whose backups took over, and the position in each at which that recording begins.
  backups: Map<ItemId, Position> = Map(),
  unaired: Set<ItemId> = Set(),  // The items that had a turn, but have aired nothing.
  // How far items had got when they were skipped, if they'd aired or gone over to their backups.
  // It's forgotten once they air again.
  skipped_at: Map<ItemId, Position> = Map(),
}

pub Progress is Json { is_saved = true }

pub spec fn Progress.is_finished(self, id: ItemId) -> Bool {
  @marks.get(id) is some(:finished | :skipped(_))
}

pub spec fn Progress.is_skipped(self, id: ItemId) -> Bool { @marks.get(id) is some(:skipped(_)) }

pub spec fn Progress.has_begun(self, id: ItemId) -> Bool {
  @marks.get(id) is some(:on_air(_, _) | :stalled(_, _) | :paused(_) | :finished | :skipped(_))
}

// Where an item stands.
pub type Standing =
  | done
  | ran_out               // It was on air when the daemon went down, and would be over by now.
  | gave_way(show: Text)  // It was on air then, and that fixed show would have cut it.
  | missed
  | resume(Duration)  // It has begun, and goes on from here.
  | start(Duration)   // It's to come. It starts this far in if it's already due, or was put back.

// A block is a fixed show and the items that follow on from it. It's over once the next is due.
data Block { is_over: Bool, was_begun: Bool }

// The fixed shows that came due in an outage: the name of the first, and how much of it they took.
data Shows { first: Text? = none, time: Duration = 0s }

// The saved place and time of an item that moves on with the clock.
spec fn clocked_from(item: Item, mark: Mark?) -> (Position, Moment)? {
  match mark {
    some(:on_air(position, since)) => (position, since)
    some(:stalled(position, since)) if item.kind is not :keep => (position, since)
    else => none
  }
}

// How far an item that was on air can have got, in microseconds.
spec fn furthest(position: Position, since: Moment, shows: Shows, now: Moment) -> Int {
  if now < since { return position + 10_000_000 }
  position + now.micros() - since.micros() - shows.time.micros()
}

fn standing(item: Item, mark: Mark?, block: Block, shows: Shows, now: Moment) -> Standing {
  // A show that has finished never airs again. Nor does one that may have, without the record of
  // that having been saved.
  claim if mark is some(:finished | :skipped(_)) { result is :done }
  claim if clocked_from(item, mark) is some((position, since)) {
    result is :ran_out | :gave_way(_)
      or (result is :resume(from)
        and from.micros() == furthest(position, since, shows, now)
        and from < item.length)
  }

  // One that has begun does go on, if it would still have time left and wouldn't have been cut.
  claim if result is :gave_way(name) { item.kind is :expendable and shows.first == name }
  claim if clocked_from(item, mark) is some((position, since)) {
    result is :resume(_) | :gave_way(_)
      or furthest(position, since, shows, now) >= item.length.micros()
  }

  claim if mark is some(:paused(position)) and position < item.length.micros() {
    result is :resume(from) and from.micros() == position
  }

  // A `keep` item that was stalled neither loses nor repeats anything, whatever the time is.
  claim if mark is some(:stalled(position, _)) and item.kind is :keep {
    if position < item.length.micros() {
      result is :resume(from) and from.micros() == position
    } else {
      result is :ran_out
    }
  }

  // A restart doesn't lose a protected item from a block that was under way.
  claim if mark is none | some(:postponed) and item.kind is :keep and block.was_begun {
    result == :start(0s)
  }

  match mark {
    some(:finished | :skipped(_)) => :done
    some(:paused(position)) => resume_at(item, position)
    some(:stalled(position, _)) if item.kind is :keep => resume_at(item, position)
    some(:on_air(position, since) | :stalled(position, since)) => {
      // A clock that's behind the save can't tell how far it got, so it's taken to be the furthest.
      from = 1us * position + if now < since { heartbeat } else { now - since - shows.time }
      if from >= item.length { return :ran_out }
      if item.kind is :expendable and shows.first is some(name) {
        :gave_way(name)
      } else {
        :resume(from)
      }
    }
    none | some(:postponed | :missed) => match item.kind {
      :fixed(start) => if now < start + item.length {
        :start(max(now - start, 0s))
      } else {
        :missed
      }
      :keep => if block.is_over and not block.was_begun { :missed } else { :start(0s) }
      :expendable => if block.is_over { :missed } else { :start(0s) }
    }
  }
}

fn resume_at(item: Item, position: Position) -> Standing {
  if 1us * position < item.length { :resume(1us * position) } else { :ran_out }
}

// Whether it's too late for the item at that index: it's a fixed show that would be over, or it
// follows on, and a fixed show below it is due.
pub spec fn is_too_late(items: [Item], index: Int, now: Moment) -> Bool {
  item = items.get(index) else return false
  if item.kind is :fixed(start) { return start + item.length <= now }
  any later in index + 1..items.size { items[later].kind is :fixed(start) and start <= now }
}

// Returns the standing of each of a schedule's items.
pub fn Progress.standings(self, items: [Item], now: Moment) -> List<Standing> {
  claim result.size == items.size
  claim every index, item in items { @is_finished(item.id) == (result[index] is :done) }

  claim every index, item in items {
    @has_begun(item.id) == (result[index] is not :missed | :start(_))
  }

  claim every index, found in result {
    if found is :missed { is_too_late(items, index, now) }
  }

  var block = Block { is_over: false, was_begun: false }, standings = List<Standing>()
  for index, item in items {
    invariant if block.is_over {
      any later in index..items.size { items[later].kind is :fixed(start) and start <= now }
    }

    if index == 0 or item.kind is :fixed(_) { block = @first_block(items[index..], now) }
    mark = @marks.get(item.id)
    shows = if mark is some(:on_air(_, since) | :stalled(_, since)) {
      @shows_between(items, since, now)
    } else {
      Shows {}
    }

    found = standing(item, mark, block, shows, now)
    standings.push(
      if found is :start(from) and @skipped_at.get(item.id) is some(position) {
        :start(max(from, 1us * position))
      } else {
        found
      }
    )
  }

  standings
}

fn Progress.shows_between(self, items: [Item], since: Moment, now: Moment) -> Shows {
  var shows = Shows {}
  for item in items {
    :fixed(start) = item.kind else continue
    overlap = min(start + item.length, now) - max(start, since)
    if overlap > 0s and @marks.get(item.id) is none | some(:postponed | :missed) {
      if shows.first is none { shows.first = item.id.name }
      shows.time += overlap
    }
  }

  shows
}

fn Progress.first_block(self, items: [Item], now: Moment) -> Block {
  claim if result.is_over {
    any later in 1..items.size { items[later].kind is :fixed(start) and start <= now }
  }

  size = 1 + (items[1..].find_where(item => item.kind is :fixed(_)) else items.size - 1)
  Block {
    is_over: items.get(size)?.kind is some(:fixed(start)) and start <= now,
    was_begun: items[..size].any(item => @marks.get(item.id) is some(mark) and mark is not :missed),
  }
}

// What's known of an item that goes on from `from`. If it has neither begun nor been skipped
// partway through, that's all.
pub fn Progress.headway(self, item: Item, from: Duration) -> Headway {
  position = Position(from.micros())
  waits_for_player = match @marks.get(item.id) {
    some(:stalled(_, _)) => item.kind is :keep
    some(:on_air(_, _) | :paused(_)) => false
    _ if @skipped_at.has(item.id) => item.kind is not :fixed(_)
    else => return Headway { position }
  }

  Headway {
    position,
    has_aired: not @unaired.has(item.id),
    backup_start: @backups.get(item.id),
    waits_for_player,
  }
}

// Whether the item was moving on with the clock when it was last marked.
pub fn Progress.was_on_air(self, item: Item) -> Bool {
  mark = @marks.get(item.id)
  mark is some(:on_air(_, _)) or (mark is some(:stalled(_, _)) and item.kind is not :keep)
}

// Records an item that has begun.
pub fn Progress.note_turn(edit self, id: ItemId, mark: Mark, headway: Headway) {
  @marks[id] = mark
  @note_airing(id, headway)
}

// Records how far an item that's being skipped has got, so that it never goes back before that.
pub fn Progress.note_skip(edit self, id: ItemId, headway: Headway) {
  if not headway.has_aired and headway.backup_start is none { return }
  @skipped_at[id] = headway.position
  @note_airing(id, headway)
}

fn Progress.note_airing(edit self, id: ItemId, headway: Headway) {
  if headway.backup_start is some(start) { @backups[id] = start }
  if headway.has_aired { @unaired.swap_remove(id) } else { @unaired.add(id) }
}

// Once an item that was put back has played again, a restart joins it like any other.
pub fn Progress.note_played(edit self, id: ItemId) { @skipped_at.swap_remove(id) }

// That fixed show is starting on time, so it would have postponed the skipped items in the block
// above it.
pub fn Progress.pass_skipped(edit self, items: [Item], show: ItemId) {
  claim every id: ItemId {
    @marks.get(id) == (old @marks).get(id) or (@is_skipped(id) and (old self).is_skipped(id))
  }

  end = items.find_where(item => item.id == show) else return
  for _, item in reverse items[..end] {
    invariant every id: ItemId {
      @marks.get(id) == (old @marks).get(id) or (@is_skipped(id) and (old self).is_skipped(id))
    }

    if @marks.get(item.id) is some(:skipped(_)) { @marks[item.id] = :skipped(true) }
    if item.kind is :fixed(_) { break }
  }
}

// Leaves the item as it would be had it not been skipped, and returns whether it was.
pub fn Progress.forget_skip(edit self, id: ItemId) -> Bool {
  some(:skipped(was_reached)) = @marks.get(id) else return false

  // One that has aired always keeps a mark, since its other records would be forgotten with that.
  if was_reached or @skipped_at.has(id) { @marks[id] = :postponed } else { @marks.swap_remove(id) }
  true
}

// `current` is kept however old it looks, in case it's the clock that's wrong.
pub fn Progress.forget_old_nights(edit self, current: time.Date, now: Moment) {
  @marks.retain(
    (id, _) => id.night == current or time.days_between(id.night, time.date(now)) <= days_kept
  )

  @backups.retain((id, _) => @marks.has(id))
  @unaired.retain(id => @marks.has(id))
  @skipped_at.retain((id, _) => @marks.has(id))
}
