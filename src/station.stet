// The station makes the stream, a frame for every moment, out of its running order and its decks.
// It does no input or output. Callers start the players that it cues, feed it their audio, and
// take its log entries. This file keeps the stream to the clock, and starts the fixed shows. Each
// of the station's other jobs has a part of its own.
part airing, backups, cueing, endings, headway, loading, rules, shortening, unskipping, volunteers

import printf
import time { Date }
import ./aired { Entry, Event }
import ./audio { Frame, Rate }
import ./deck { Deck, Ending }
import ./filler { Filler }
import ./mixer { Mixer }
import ./progress { Headway, Mark, Position, Progress, Standing }
import ./running_order { Shortfall, Slot, Step }
import ./schedule { Item, ItemId, Schedule }

// No item is put on air for less than this, unless that's all of it.
const scrap = 3s

// Stalls and silences are judged at least this often.
const max_step = 20ms

// The stream catches up on a delay this long, as when the machine was busy. After a longer one,
// or if the clock is put back, it carries on from the new time.
const max_catch_up = 2s

// `patience` is how long filler covers for a player before it's stopped.
pub data Settings { rate: Rate, patience: Duration }

// A player that should be started.
pub data Cue { player: Int, command: Text }

table Gap   | reason: Str {
  idle      | "nothing is left in the schedule"
  early     | "waiting for its start time"
  not_ready | "its player isn't ready"
  stalled   | "its player has stalled"
  died      | "its player has died"
  silent    | "its player is silent"
}

type Source = item(ItemId, is_backup: Bool) | filler(Gap, name: Text)

pub type Station {
  settings: Settings,
  mixer: Mixer,
  now: Int,  // The number of the next frame.
  schedule: Schedule? = none,
  progress: Progress,  // The slots are ahead of this, for the items that have begun.
  slots: List<Slot> = [],
  decks: Map<Int, Deck> = Map(),  // By player. A player that has no deck here has to stop.
  next_player: Int = 0,
  source: Source? = none,  // What the last frame came from.
  // Whether the log's line about that still stands. Once it doesn't, the next frame is logged and
  // blended in afresh, even if it's from the same source.
  is_announced: Bool = false,
  is_heard: Bool = true,  // Whether the encoder is getting the stream.
  cues: Deque<Cue> = Deque(),
  entries: List<Entry> = [],
}
  // A fixed show that hasn't begun is waiting for the time in its schedule, and nothing else is.
  // Only a live show has a deadline, which is its time plus its length.
  claim every slot in @slots { is_timed(slot, @settings.rate) }

  // An item is in the running order at most once, and never if it's recorded as finished.
  claim running_order.are_distinct(@slots)
  claim every slot in @slots { agrees_with(slot, @progress) }

  // Nothing else takes that record back, as long as the item's night is the one that's loaded.
  claim every pub method except [unskip] {
    finished_kept(old @progress, @progress, @schedule?.night)
  }

  // Nothing that the players or the encoder do can add, move or drop an item, or change whether
  // it's on its backup.
  claim every pub method except [advance, load, skip, unskip] {
    same_items(old @slots, @slots) and @now == old @now
  }

pub fn Station.new(
  settings: Settings,
  take filler: Filler,
  take progress: Progress,
  now: Moment,
) -> Station {
  claim result.slots.is_empty() and identical(result.progress, progress)

  rate = settings.rate
  Station { settings, mixer: Mixer.new(rate, filler), progress, now: rate.frame_at(now) }
}

fn Station.frames(self, time: Duration) -> Size { Size(@settings.rate.frames(time)) }
fn Station.show(self, frames: Int) -> Text { aired.show(@settings.rate.duration(frames)) }
fn Station.time(self) -> Moment { @settings.rate.moment(@now) }

fn Station.deck_of(self, player: Int?) -> read Deck? { @decks.get(try player) }

fn Station.log(edit self, event: Event, item: Str, detail: Str) {
  warning = if event is :play | :filler and not @is_heard { " (off air)" } else { "" }
  @entries.push(Entry { at: @time(), event, item, detail: "{detail}{warning}" })
}

pub fn Station.note(edit self, detail: Str) { @log(:daemon, "-", detail) }

// `trouble` is why the encoder isn't getting the stream, or none if it is.
pub fn Station.report_encoder(edit self, trouble: Text?) {
  if @is_heard == (trouble is none) { return }
  @is_heard = trouble is none
  if trouble is some(reason) {
    @log(:off_air, "-", reason)
  } else {
    @log(:on_air, "-", "the encoder is reading")
  }
}

pub fn Station.take_entries(edit self) -> List<Entry> { replace(edit @entries, []) }

// Returns the stream up to `time`.
pub fn Station.advance(edit self, time: Moment) -> List<Frame> {
  // Whatever the players do, the stream keeps to the clock, and has a frame for every moment. The
  // only exceptions are a clock that went back, and a delay of over two seconds.
  claim @now == audio.frames_in(time.micros(), @settings.rate.hertz)
  claim if 0 <= @now - old @now <= 2 * @settings.rate.hertz {
    result.size == @now - old @now
  } else {
    result.is_empty()
  }

  // A fixed show waits until it's started, and the stream never passes one that's waiting. It's
  // started on the very frame that it's due, or first thing if it was already due.
  claim if not result.is_empty() {
    none_due_before(@slots, @now) and shows_kept(old @slots, old @now, @slots)
  }

  claim before Station.start_fixed(station, index) {
    station.slots[index].due is some(due) and station.now == max(due, old @now)
  }

  // A live show is never given a frame after its time plus its length, for its audio or for filler.
  claim before Station.play(station, room, _, _) {
    if live_until(station.slots[0].item, station.settings.rate) is some(end) {
      station.now + room <= end
    }
  }

  // An item only leaves by being retired, which logs why. One that's cut is expendable. Any other
  // has no time left, or a player that's hopeless, or has outlasted the bridge.
  claim if not result.is_empty() { items_kept(old @slots, result.size, @slots) }
  claim before Station.retire(station, slot, event, _) { may_retire(station, slot, event) }

  // An item is only shortened once its player has ended, and only an expendable one's is given up
  // for having failed.
  claim before Station.shorten(station, index) {
    station.deck_of(station.slots[index].player)?.ending is not none
  }

  claim before Station.give_up(station, _) {
    station.slots[0].item.kind is :expendable and station.slots[0].standby is none
  }

  // A backup never displaces a player that's ready and keeps up, and no item goes back from one.
  claim before Station.take_over(station, _) { station.may_take_over() }
  claim if not result.is_empty() { backups_kept(old @slots, @slots) }

  // When there's no stream to make, nothing changes, or else the schedule is rejoined.
  claim if result.is_empty() {
    same_but_for_players(old @slots, @slots)
      or (@follows_schedule() and begun_kept(old @slots, @slots))
  }

  // The figures that explain a cut are true of the station at that moment.
  claim before Station.why_cut(station, why) {
    station.slots[why.fixed].due == station.now + why.available
      and why.needed == running_order.protected_time(station.slots[..why.fixed])
      and why.needed + station.slots[0].left > why.available
  }

  count = @settings.rate.frame_at(time) - @now
  if 0 <= count <= @frames(max_catch_up) { return @render(count) }

  @now += count
  @note("the clock jumped by {@show(count)}, or the daemon was held up")
  if @schedule is some(schedule) { @load(schedule) }
  if count < 0 { @stop_unwanted_players() }
  []
}

// Returns the next `count` frames of the stream.
fn Station.render(edit self, count: Size) -> List<Frame> {
  claim result.size == count and @now == old @now + count
  claim if count == 0 {
    same_but_for_players(old @slots, @slots)
  } else {
    none_due_before(@slots, @now)
  }

  claim shows_kept(old @slots, old @now, @slots)
  claim items_kept(old @slots, count, @slots)
  claim backups_kept(old @slots, @slots)
  claim finished_kept(old @progress, @progress, none)

  var out = List<Frame>()
  while out.size < count {
    invariant @now == old @now + out.size
    invariant out.is_empty() or none_due_before(@slots, @now)
    invariant shows_kept(old @slots, old @now, @slots)
    invariant items_kept(old @slots, out.size, @slots)
    invariant backups_kept(old @slots, @slots)
    invariant finished_kept(old @progress, @progress, none)

    @take_step(min(count - out.size, @frames(max_step)), edit out)
  }

  for player, edit deck in @decks {
    deck.pass_time(count)
    if deck.try_again() { @cues.push_back(Cue { player, command: deck.command }) }
  }

  @cue_early()
  out
}

// Does what the running order says is next, which adds at most `room` frames.
fn Station.take_step(edit self, room: Size, edit out: List<Frame>) {
  proved require room > 0
  claim old @now <= @now <= old @now + room and out.size == old out.size + @now - old @now
  claim if @now > old @now or none_due_before(old @slots, @now) { none_due_before(@slots, @now) }
  claim shows_kept(old @slots, old @now, @slots)
  claim items_kept(old @slots, @now - old @now, @slots)
  claim finished_kept(old @progress, @progress, none)
  claim backups_kept(old @slots, @slots)

  match @next_step() {
    :finish => @remove(0, :end, @why_finished(@slots[0]))
    :start_fixed(index) => {
      @start_fixed(index)

      // This is the only step in which a fixed show stops waiting.
      prove was_started((old @slots)[index].item, @now)
    }
    :cut(shortfall) => @remove(0, :cut, @why_cut(shortfall))
    :play(airtime) => @play(min(room, airtime), airtime, edit out)
    :wait(time, index) => @fill(min(room, time), :early, @slots[index].item.id.name, edit out)
    :idle => @fill(room, :idle, "-", edit out)
  }
}

fn Station.next_step(self) -> Step { running_order.next_step(@slots, @now, @frames(scrap)) }

// What the log and the status say is on air.
fn Station.announced(self) -> read Source? {
  if @is_announced { @source } else { none }
}

fn Station.announce(edit self, take source: Source, event: Event, name: Str, detail: Str) {
  (@source, @is_announced) = (source, true)
  @log(event, name, detail)
}

fn Station.fill(edit self, count: Size, gap: Gap, name: Str, edit out: List<Frame>) {
  claim out.size == old out.size + count and @now == old @now + count

  source: Source = :filler(gap, name)
  if @announced() != source {
    if @announced() is not some(:filler(_, _)) { @mixer.switch() }
    @announce(source, :filler, name, gap.reason)
  }

  @mixer.add_filler(count, edit out)
  @now += count
}

fn Station.start_fixed(edit self, index: Size) {
  claim @slots.size > 0 and @slots[0].item == (old @slots)[index].item and @slots[0].turn is :on_air
  claim if none_due_before(old @slots, @now) { none_due_before(@slots, @now) }
  claim @now == old @now and items_kept(old @slots, 0, @slots) and backups_kept(old @slots, @slots)
  claim finished_kept(old @progress, @progress, none)
  claim every other, slot in old @slots {
    other == index or slot.is_expendable() or still_waits(@slots, slot)
  }

  name = @slots[index].item.id.name
  for slot in @slots[..index] {
    if slot.turn is :waiting { @progress.marks[slot.item.id] = :postponed }
  }

  if @slots[index].due == @now and @schedule is some(loaded) {
    @progress.pass_skipped(loaded.items, @slots[index].item.id)
  }

  cut = running_order.start_fixed(edit @slots, index)
  @cut_for_show(cut, name)
  if @slots.size > 1 and @slots[1].turn is :on_air {
    @slots[1].turn = :paused

    // It's logged and blended when it goes on, even if the show turns out to have no audio.
    if @source is some(:item(_, _)) { @is_announced = false }
    @pause(@slots[1], name)
  }
}

fn Station.pause(edit self, slot: Slot, show: Str) {
  claim @slots == old @slots and @now == old @now and identical(@progress, old @progress)

  if slot.player is some(player) and edit @decks.get(player) is some(deck) { deck.pause() }
  detail = if slot.item.is_live {
    "it's live, so it only follows {show} if its time isn't up"
  } else {
    "{@show(slot.left)} of it will follow {show}"
  }

  @log(:pause, slot.item.id.name, detail)
}
