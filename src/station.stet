// The station makes the stream, a frame for every moment, out of its running order and its decks.
// It does no input or output. Callers start the players that it cues, feed it their audio, and
// take its log entries.
part backups, loading, rules, unskipping, volunteers

import printf
import time { Date }
import ./aired { Entry, Event }
import ./audio { Frame, Rate }
import ./deck { Deck, Ending }
import ./filler { Filler }
import ./mixer { Mixer }
import ./progress { Mark, Position, Progress }
import ./running_order { Shortfall, Slot, Step }
import ./schedule { Item, ItemId, Schedule }

// Players start this long before they're expected on air, and at most this many items ahead.
const lead = 10s
const max_cued = 8

// No item is put on air for less than this, unless that's all of it.
const scrap = 3s

// Filler covers a player's death for this long, so that the next item doesn't seem part of it.
const bridge = 2s

// Stalls and silences are judged at least this often.
const max_step = 20ms

// How far ahead the station listens, to tell a click from the start of a sound.
const look_ahead = 100ms

// The stream catches up on a delay this long, as when the machine was busy. After a longer one,
// or if the clock is put back, it carries on from the new time.
const max_catch_up = 2s

// `patience` is how long filler covers for a player before it's stopped.
pub data Settings { rate: Rate, patience: Duration }

// A player that should be started.
pub data Cue { player: Int, command: Text }

table Gap   | reason: Str {
  idle      | "nothing is left in the schedule"
  early     | "waiting for its start time"
  not_ready | "its player isn't ready"
  stalled   | "its player has stalled"
  died      | "its player has died"
  silent    | "its player is silent"
}

type Source = item(ItemId, is_backup: Bool) | filler(Gap, name: Text)

pub type Station {
  settings: Settings,
  mixer: Mixer,
  now: Int,  // The number of the next frame.
  schedule: Schedule? = none,
  progress: Progress,  // The slots are ahead of this, for the items that have begun.
  slots: List<Slot> = [],
  decks: Map<Int, Deck> = Map(),  // By player. A player that has no deck here has to stop.
  next_player: Int = 0,
  source: Source? = none,
  is_heard: Bool = true,  // Whether the encoder is getting the stream.
  cues: Deque<Cue> = Deque(),
  entries: List<Entry> = [],
}
  // A fixed show that hasn't begun is waiting for the time in its schedule, and nothing else is.
  // Only a live show has a deadline, which is its time plus its length.
  claim every slot in @slots { is_timed(slot, @settings.rate) }

  // An item is in the running order at most once, and never if it's recorded as finished.
  claim running_order.are_distinct(@slots)
  claim every slot in @slots { agrees_with(slot, @progress) }

  // Nothing else takes that record back, as long as the item's night is the one that's loaded.
  claim every pub method except [unskip] {
    finished_kept(old @progress, @progress, @schedule?.night)
  }

  // Nothing that the players or the encoder do can add, move or drop an item, or change whether
  // it's on its backup.
  claim every pub method except [advance, load, skip, unskip] {
    same_items(old @slots, @slots) and @now == old @now
  }

pub fn Station.new(
  settings: Settings,
  take filler: Filler,
  take progress: Progress,
  now: Moment,
) -> Station {
  claim result.slots.is_empty() and identical(result.progress, progress)

  rate = settings.rate
  Station { settings, mixer: Mixer.new(rate, filler), progress, now: rate.frame_at(now) }
}

fn Station.frames(self, time: Duration) -> Size { Size(@settings.rate.frames(time)) }
fn Station.show(self, frames: Int) -> Text { aired.show(@settings.rate.duration(frames)) }
fn Station.time(self) -> Moment { @settings.rate.moment(@now) }

fn Station.deck_of(self, player: Int?) -> read Deck? { @decks.get(try player) }

fn Station.log(edit self, event: Event, item: Str, detail: Str) {
  warning = if event is :play | :filler and not @is_heard { " (off air)" } else { "" }
  @entries.push(Entry { at: @time(), event, item, detail: "{detail}{warning}" })
}

pub fn Station.note(edit self, detail: Str) { @log(:daemon, "-", detail) }

// `trouble` is why the encoder isn't getting the stream, or none if it is.
pub fn Station.report_encoder(edit self, trouble: Text?) {
  if @is_heard == (trouble is none) { return }
  @is_heard = trouble is none
  if trouble is some(reason) {
    @log(:off_air, "-", reason)
  } else {
    @log(:on_air, "-", "the encoder is reading")
  }
}

pub fn Station.take_entries(edit self) -> List<Entry> { replace(edit @entries, []) }

// Returns the stream up to `time`.
pub fn Station.advance(edit self, time: Moment) -> List<Frame> {
  // Whatever the players do, the stream keeps to the clock, and has a frame for every moment. The
  // only exceptions are a clock that went back, and a delay of over two seconds.
  claim @now == audio.frames_in(time.micros(), @settings.rate.hertz)
  claim if 0 <= @now - old @now <= 2 * @settings.rate.hertz {
    result.size == @now - old @now
  } else {
    result.is_empty()
  }

  // A fixed show waits until it's started, and the stream never passes one that's waiting. It's
  // started on the very frame that it's due, or first thing if it was already due.
  claim if not result.is_empty() {
    none_due_before(@slots, @now) and shows_kept(old @slots, old @now, @slots)
  }

  claim before Station.start_fixed(station, index) {
    station.slots[index].due is some(due) and station.now == max(due, old @now)
  }

  // A live show is never given a frame after its time plus its length, for its audio or for filler.
  claim before Station.play(station, room, _, _) {
    if live_until(station.slots[0].item, station.settings.rate) is some(end) {
      station.now + room <= end
    }
  }

  // An item only leaves by being retired, which logs why. One that's cut is expendable. Any other
  // has no time left, or a player that's hopeless, or has outlasted the bridge.
  claim if not result.is_empty() { items_kept(old @slots, result.size, @slots) }
  claim before Station.retire(station, slot, event, _) { may_retire(station, slot, event) }

  // An item is only shortened once its player has ended, and only an expendable one's is given up
  // for having failed.
  claim before Station.shorten(station, index) {
    station.deck_of(station.slots[index].player)?.ending is not none
  }

  claim before Station.give_up(station, _) {
    station.slots[0].item.kind is :expendable and station.slots[0].standby is none
  }

  // A backup never displaces a player that's ready and keeps up, and no item goes back from one.
  claim before Station.take_over(station, _) { station.may_take_over() }
  claim if not result.is_empty() { backups_kept(old @slots, @slots) }

  // When there's no stream to make, nothing changes, or else the schedule is rejoined.
  claim if result.is_empty() {
    same_but_for_players(old @slots, @slots)
      or (@follows_schedule() and begun_kept(old @slots, @slots))
  }

  // The figures that explain a cut are true of the station at that moment.
  claim before Station.why_cut(station, why) {
    station.slots[why.fixed].due == station.now + why.available
      and why.needed == running_order.protected_time(station.slots[..why.fixed])
      and why.needed + station.slots[0].left > why.available
  }

  count = @settings.rate.frame_at(time) - @now
  if 0 <= count <= @frames(max_catch_up) { return @render(count) }

  @now += count
  @note("the clock jumped by {@show(count)}, or the daemon was held up")
  if @schedule is some(schedule) { @load(schedule) }
  if count < 0 { @stop_unwanted_players() }
  []
}

// Returns the next `count` frames of the stream.
fn Station.render(edit self, count: Size) -> List<Frame> {
  claim result.size == count and @now == old @now + count
  claim if count == 0 {
    same_but_for_players(old @slots, @slots)
  } else {
    none_due_before(@slots, @now)
  }

  claim shows_kept(old @slots, old @now, @slots)
  claim items_kept(old @slots, count, @slots)
  claim backups_kept(old @slots, @slots)
  claim finished_kept(old @progress, @progress, none)

  var out = List<Frame>()
  while out.size < count {
    invariant @now == old @now + out.size
    invariant out.is_empty() or none_due_before(@slots, @now)
    invariant shows_kept(old @slots, old @now, @slots)
    invariant items_kept(old @slots, out.size, @slots)
    invariant backups_kept(old @slots, @slots)
    invariant finished_kept(old @progress, @progress, none)

    @take_step(min(count - out.size, @frames(max_step)), edit out)
  }

  for player, edit deck in @decks {
    deck.pass_time(count)
    if deck.try_again() { @cues.push_back(Cue { player, command: deck.command }) }
  }

  @cue_early()
  out
}

// Does what the running order says is next, which adds at most `room` frames.
fn Station.take_step(edit self, room: Size, edit out: List<Frame>) {
  proved require room > 0
  claim old @now <= @now <= old @now + room and out.size == old out.size + @now - old @now
  claim if @now > old @now or none_due_before(old @slots, @now) { none_due_before(@slots, @now) }
  claim shows_kept(old @slots, old @now, @slots)
  claim items_kept(old @slots, @now - old @now, @slots)
  claim finished_kept(old @progress, @progress, none)
  claim backups_kept(old @slots, @slots)

  match @next_step() {
    :finish => @remove(0, :end, @why_finished(@slots[0]))
    :start_fixed(index) => {
      @start_fixed(index)

      // This is the only step in which a fixed show stops waiting.
      prove was_started((old @slots)[index].item, @now)
    }
    :cut(shortfall) => @remove(0, :cut, @why_cut(shortfall))
    :play(airtime) => @play(min(room, airtime), airtime, edit out)
    :wait(time, index) => @fill(min(room, time), :early, @slots[index].item.id.name, edit out)
    :idle => @fill(room, :idle, "-", edit out)
  }
}

fn Station.next_step(self) -> Step { running_order.next_step(@slots, @now, @frames(scrap)) }

fn Station.cue_early(edit self) {
  claim same_but_for_players(old @slots, @slots) and identical(@progress, old @progress)

  for index in @starting_soon(@slots) { _ = @cue(index) }
}

fn Station.starting_soon(self, slots: [Slot]) -> List<Size> {
  running_order.starting_soon(slots, @now, @frames(lead), max_cued)
}

fn Station.fill(edit self, count: Size, gap: Gap, name: Str, edit out: List<Frame>) {
  claim out.size == old out.size + count and @now == old @now + count

  source: Source = :filler(gap, name)
  if @source != source {
    if @source is not some(:filler(_, _)) { @mixer.switch() }
    @source = source
    @log(:filler, name, gap.reason)
  }

  @mixer.add_filler(count, edit out)
  @now += count
}

// Gives the first slot up to `room` frames, of the `airtime` that it may have in all.
fn Station.play(edit self, room: Size, airtime: Int, edit out: List<Frame>) {
  proved require @slots.size > 0 and @slots[0].due is none
  proved require room > 0 and @slots[0].left_at(@now) > 0
  claim old @now <= @now <= old @now + room and out.size == old out.size + @now - old @now
  claim only_first_moved(old @slots, @slots) and backups_kept(old @slots, @slots)
  claim items_kept(old @slots, @now - old @now, @slots)
  claim finished_kept(old @progress, @progress, none)

  player = @cue(0)
  edit slot = @slots[0]
  slot.turn = :on_air
  edit deck = @decks.get(player) else panic("a cued slot has a deck")
  left = slot.left_at(@now)
  count = min(deck.playable(left), room)
  if count == 0 { return @do_without(room, player, edit out) }

  is_unbroken = deck.is_unbroken()
  frames = deck.play(count)
  (id, place, fell_short) = (slot.item.id, slot.place(), deck.fell_short())
  is_backup = slot.is_on_backup()
  cut_in: Int? = if airtime < left { airtime } else { none }
  slot.position += count
  slot.left -= count
  (slot.keeps_place, slot.has_aired) = (false, true)
  @progress.skipped_at.swap_remove(id)  // From now on, a restart joins it like any other.
  if @mixer.hears_dead_air(frames) {
    coming = deck.peek(min(@settings.rate.frames(look_ahead), airtime - count))
    if not @mixer.hears_sound_begin(frames, coming) {
      return @fill(count, :silent, id.name, edit out)
    }
  }

  if @source != :item(id, is_backup) or not is_unbroken {
    @mixer.switch()
    @source = :item(id, is_backup)
    whose = if is_backup { " of its backup" } else { "" }
    doubt = if fell_short { " by the clock, but its player couldn't skip there" } else { "" }
    @log(:play, id.name, "from {@show(place)}{whose}{doubt}")
  }

  @mixer.add_item(frames, cut_in, edit out)
  if @is_heard { @slots[0].aired += count }
  if @is_heard and is_backup { @slots[0].backup_aired += count }
  @now += count
}

// The first slot's player has nothing to air, so it's replaced, given up or covered for.
fn Station.do_without(edit self, room: Size, player: Int, edit out: List<Frame>) {
  proved require @is_starved() and @slots[0].player == player
  claim old @now <= @now <= old @now + room and out.size == old out.size + @now - old @now
  claim only_first_moved(old @slots, @slots) and backups_kept(old @slots, @slots)
  claim items_kept(old @slots, @now - old @now, @slots)
  claim finished_kept(old @progress, @progress, none)

  deck = @decks.get(player) else panic("a cued slot has a deck")
  if @slots[0].standby is not none {
    if @has_backup_ready() and @why_not_wait(deck) is some(reason) { return @take_over(reason) }
    if deck.ending is not none { return @await_backup(room, edit out) }
  } else if @slots[0].is_expendable() and deck.failure is not none and deck.ending is none {
    return @give_up(player)
  }

  @cover(room, player, edit out)
}

// The first slot isn't worth waiting for, so all that it has left is the bridge.
fn Station.give_up(edit self, player: Int) {
  edit deck = @decks.get(player) else panic("a cued slot has a deck")
  deck.stop_trying()
  @shorten(0)
}

// Covers for the first slot's player, which has nothing to air.
fn Station.cover(edit self, count: Size, player: Int, edit out: List<Frame>) {
  proved require @slots.size > 0 and @slots[0].turn is :on_air and @slots[0].player == player
  claim out.size == old out.size + count and @now == old @now + count
  claim only_first_moved(old @slots, @slots) and backups_kept(old @slots, @slots)
  claim items_kept(old @slots, @now - old @now, @slots)
  claim finished_kept(old @progress, @progress, none)

  edit slot = @slots[0]
  edit deck = @decks.get(player) else panic("a cued slot has a deck")
  if deck.ending is not none {
    slot.left -= count  // All that's left is the bridge.
    return @fill(count, :died, slot.item.id.name, edit out)
  }

  // A live show and an item that's being joined keep to the clock, so that they still end on time.
  is_chasing = deck.is_seeking() and not slot.keeps_place
  if is_chasing { deck.seek_ahead(count) }
  if is_chasing or slot.item.is_live {
    slot.position += count
    slot.left -= count

    // A live show's backup is a recording, so it goes on from where it stopped.
    if not is_chasing and edit slot.backup_start is some(start) { start += count }
  }

  deck.stall(count)
  (is_hopeless, cannot_seek) = (deck.has_outlasted(@settings.patience), deck.cannot_seek())
  @fill(count, if deck.has_played { :stalled } else { :not_ready }, slot.item.id.name, edit out)
  if not is_hopeless and (not cannot_seek or @is_backup_starting()) { return }
  fault = if cannot_seek { "couldn't skip to where it had got to" } else { "didn't recover" }
  reason = "its player {fault}, and was stopped"
  if @has_backup_ready() { @take_over(reason) } else { @remove(0, :end, reason) }
}

fn Station.start_fixed(edit self, index: Size) {
  claim @slots.size > 0 and @slots[0].item == (old @slots)[index].item and @slots[0].turn is :on_air
  claim if none_due_before(old @slots, @now) { none_due_before(@slots, @now) }
  claim @now == old @now and items_kept(old @slots, 0, @slots) and backups_kept(old @slots, @slots)
  claim finished_kept(old @progress, @progress, none)
  claim every other, slot in old @slots {
    other == index or slot.is_expendable() or still_waits(@slots, slot)
  }

  name = @slots[index].item.id.name
  for slot in @slots[..index] {
    if slot.turn is :waiting { @progress.marks[slot.item.id] = :postponed }
  }

  if @slots[index].due == @now and @schedule is some(loaded) {
    @progress.pass_skipped(loaded.items, @slots[index].item.id)
  }

  cut = running_order.start_fixed(edit @slots, index)
  @cut_for_show(cut, name)
  if @slots.size > 1 and @slots[1].turn is :on_air {
    @slots[1].turn = :paused

    // It's logged and blended when it goes on, even if the show turns out to have no audio.
    if @source is some(:item(_, _)) { @source = none }
    @pause(@slots[1], name)
  }
}

fn Station.pause(edit self, slot: Slot, show: Str) {
  claim @slots == old @slots and @now == old @now and identical(@progress, old @progress)

  if slot.player is some(player) and edit @decks.get(player) is some(deck) { deck.pause() }
  detail = if slot.item.is_live {
    "it's live, so it only follows {show} if its time isn't up"
  } else {
    "{@show(slot.left)} of it will follow {show}"
  }

  @log(:pause, slot.item.id.name, detail)
}

fn Station.cut_for_show(edit self, cut: [Slot], name: Str) {
  proved require running_order.are_apart(cut, @slots)
  proved require every slot in cut { not @progress.is_finished(slot.item.id) }
  claim @slots == old @slots and @now == old @now
  claim every slot in cut { was_retired(slot.item) }
  claim finished_kept(old @progress, @progress, none)

  for slot in cut { @retire(slot, :cut, why_overtaken(name)) }
}

fn why_overtaken(show: Str) -> Text {
  "it's expendable, and was still ahead of {show} when that was due"
}

fn Station.why_finished(self, slot: Slot) -> Text {
  claim if result == "complete" { @source is some(:item(id, _)) and id == slot.item.id }

  deck = @deck_of(slot.player) else return "its time was up"
  if slot.position >= @frames(slot.item.length) {
    if deck.size() > 0 { return "its time was up, though its player had more" }
  } else if deck.ending is some(:died(reason)) {
    return "its player died: {reason}"
  }

  is_cut_off = deck.ending is none and (slot.item.is_live or deck.failure is not none)
  if is_cut_off or deck.size() > 0 { return "its time was up" }
  if @source == :item(slot.item.id, slot.is_on_backup()) { return "complete" }
  if not deck.has_played {
    if deck.ending is none { return "its time was up, and its player was never ready" }
    return "its recording ended before the place where it would have been rejoined"
  }

  if @source == :filler(:silent, slot.item.id.name) { return "it ended in silence, under filler" }
  "its player stalled, and then ended with no more audio"
}

fn Station.why_cut(self, shortfall: Shortfall) -> Text {
  Shortfall { fixed, available, needed } = shortfall
  name = @slots[fixed].item.id.name
  "it's expendable, and the nearest to a fixed show give way first: {name} is due in "
    + "{@show(available)}, items that can't be cut need {@show(needed)} before then, and this "
    + "one had {@show(@slots[0].left)} to go"
}

fn Station.remove(edit self, index: Size, event: Event, reason: Str) {
  @retire(@slots.remove(index), event, reason)
}

fn Station.retire(edit self, slot: Slot, event: Event, reason: Str) {
  proved require every other in @slots { other.item.id != slot.item.id }
  claim @progress.is_finished(slot.item.id)
  claim @progress.is_skipped(slot.item.id) == (event is :skip)
  claim if slot.player is some(player) { not @decks.has(player) }
  claim if slot.standby is some(player) { not @decks.has(player) }
  claim @entries.last() is some(entry)
    and @entries == old @entries + [entry]
    and entry.event == event
    and entry.item == slot.item.id.name
  claim @slots == old @slots and @now == old @now

  if slot.player is some(player) { @decks.swap_remove(player) }
  if slot.standby is some(player) { @decks.swap_remove(player) }
  was_reached = slot.turn is not :waiting or @progress.marks.get(slot.item.id) is some(:postponed)
  @progress.marks[slot.item.id] = if event is :skip { :skipped(was_reached) } else { :finished }
  var lengths = "aired {@show(slot.aired)} of {aired.show(slot.item.length)}"
  if slot.is_on_backup() {
    lengths.add(", of which {@show(slot.backup_aired)} was the backup")
  }

  @log(event, slot.item.id.name, "{lengths}: {reason}")
}

// Returns the slot's player. If it has none, this asks for one, and for its backup's.
fn Station.cue(edit self, index: Size) -> Int {
  claim @slots == (old @slots).with_item_at(index, Slot {
    ..(old @slots)[index],
    player: result,
    standby: @slots[index].standby,
  })

  // No player that's started for an item on its backup has the item's own command.
  claim before Station.add_deck(_, deck) {
    slot = (old @slots)[index]
    slot.backup_start is none or slot.item.backup == deck.command
  }

  slot = @slots[index]
  if slot.player is some(player) { return player }
  is_live = slot.item.is_live and not slot.is_on_backup()
  var deck = Deck.new(@settings.rate, slot.command(), is_live)
  if not is_live {
    heard = @aired_before_skip(slot)
    deck.seek_past_aired(heard)
    deck.seek_ahead(slot.place() - heard)
  }

  player = @add_deck(deck)
  if slot.item.backup is some(command) and not slot.is_on_backup() {
    @slots[index].standby = @add_deck(Deck.new(@settings.rate, command))
  }

  @slots[index].player = player
  player
}

// Asks for the deck's player to be started, and returns its number.
fn Station.add_deck(edit self, take deck: Deck) -> Int {
  player = @next_player
  @next_player += 1
  @cues.push_back(Cue { player, command: deck.command })
  @decks[player] = deck
  player
}

// Returns a player to start, if there is one.
pub fn Station.next_cue(edit self) -> Cue? {
  @cues.retain(cue => @decks.get(cue.player)?.room() is not none)
  cue = try @cues.pop_front()
  edit deck = @decks.get(cue.player) else panic("the other cues were dropped")
  deck.start()
  cue
}

// Returns how many bytes to read from a player, or none if it should be stopped.
pub fn Station.room(self, player: Int) -> Int? { @decks.get(player)?.room() }

pub fn Station.feed(edit self, player: Int, piece: [u8]) {
  if edit @decks.get(player) is some(deck) { deck.feed(piece) }
}

pub fn Station.player_ended(edit self, player: Int, ending: Ending) {
  edit deck = @decks.get(player) else return
  index = @slots.find_where(slot => slot.player == player or slot.standby == player)
    else panic("a deck has a slot")
  slot = @slots[index]
  if deck.end(ending, slot.turn is :waiting) is some(reason) {
    whose = if slot.standby == player or slot.is_on_backup() { "backup" } else { "player" }
    @log(:retry, slot.item.id.name, "its {whose} failed: {reason}")
  }

  @shorten(index)
}

// The player that ended has gone, and so has everything that it started.
pub fn Station.player_gone(edit self, player: Int) {
  if edit @decks.get(player) is some(deck) { deck.note_gone() }
}

// The slot shrinks to what its players really gave, which may save another from being cut.
fn Station.shorten(edit self, index: Size) {
  claim @slots
    == (old @slots).with_item_at(index, Slot { ..(old @slots)[index], left: @slots[index].left })

  // It keeps the time for all that's in hand, and all its time while there may be more to come.
  claim if @deck_of(@slots[index].player) is some(deck) {
    (before, left) = ((old @slots)[index].left, @slots[index].left)
    may_go_on = deck.ending is none
      or (deck.ending is some(:died(_))
        and @deck_of(@slots[index].standby) is some(backup)
        and backup.ending is none)
    if may_go_on { left == before } else { min(before, deck.size()) <= left <= before }
  }

  slot = @slots[index]
  if @time_held(slot) is some(time) { @slots[index].left = min(slot.left, time) }
}

// How long the slot's players can still fill, if that's known yet.
fn Station.time_held(self, slot: Slot) -> Size? {
  deck = try @deck_of(slot.player)
  if deck.ending is some(:died(_)) and @deck_of(slot.standby) is some(backup) {
    return deck.size() + try @time_to_end(backup)
  }

  @time_to_end(deck)
}

// What a player that has ended still holds, with the bridge if it died.
fn Station.time_to_end(self, deck: Deck) -> Size? {
  deck.size() + if (try deck.ending) is :died(_) { @frames(bridge) } else { 0 }
}
