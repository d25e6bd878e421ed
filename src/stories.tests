// Plays a drawn night on the bench, with its upsets, and tells nights.tests what happened. Times
// are in milliseconds. A `clock` or a `due` counts from 22:00, and the others from the first frame.
import random
import time
import ./aired { Event }
import ./audio { Frame }
import ./bench { Bench, schedule_of }

pub type Seconds = Int where 1 <= it <= 12
pub type Role = fixed(gap: Seconds) | relay(gap: Seconds) | keep | expendable

pub type Behavior =
  | good
  | short
  | empty
  | endless
  | paces_itself
  | stalls(Seconds)
  | hangs
  | trickles
  | dies
  | silent
  | falls_silent
  | flaky(failures: Seconds)  // It's good once it has failed that many times.
  | drops                     // It writes in real time, and dies.

pub data Planned { role: Role, length: Seconds, behavior: Behavior, backup: Behavior? = none }
pub type Night = List<Planned> where it.size <= 8

pub type Index = Int where 0 <= it <= 7

// How a new schedule differs. `put` adds the item of that number, or changes and moves it.
pub type Revision = same | drop(place: Index) | put(number: Index, place: Index, Planned)

pub type Upset =
  | crash(outage: Seconds)
  | power_cut(behind: Seconds)  // The clock comes back that far behind the last save.
  | load(Revision)
  | skip(place: Index?)
  | unskip(place: Index?)  // With no place, it's the item that was skipped last.
  | clock_forward(Seconds)
  | clock_back(Seconds)
  | hold_up
  | encoder  // It stops reading, or starts again.

// How long after the last upset. `to_second` makes ties with the starts of fixed shows.
pub type Delay = at_once | between(Seconds) | to_second(Seconds)

// An item as a schedule lists it.
pub data Listed { number: Int, planned: Planned, due: Int? = none }

pub fn Listed.name(self) -> Text { "item{@number}" }
pub fn Listed.length(self) -> Int { @planned.length * 1000 }

// An item's mark is far enough from the others that a fade is seldom taken for it.
pub fn Listed.mark(self) -> Int { 1000 * (@number + 1) + 1 }

// Its backup, as a recording with a mark of its own.
pub fn Listed.backup(self) -> Listed? {
  planned = Planned { role: :keep, length: @planned.length, behavior: try @planned.backup }
  Listed { number: @number + 10, planned }
}

// Whether it's a fixed show that's marked live, whatever its player is really like.
pub fn Listed.is_relay(self) -> Bool { @planned.role is :relay(_) }

// Whether its player has sound for the whole length and keeps up, and all of that is meant to air.
pub fn Listed.is_reliable(self) -> Bool {
  @planned.behavior is :good | :endless | :paces_itself and not @is_relay()
}

// A slow player that's started again can't seek, and is judged to pace itself.
pub fn Listed.is_slow(self) -> Bool {
  @planned.behavior is :paces_itself | :stalls(_) | :hangs | :trickles | :drops
}

pub fn Listed.is_silent_at(self, position: Int) -> Bool {
  @planned.behavior is :silent or (@planned.behavior is :falls_silent and 300 <= position < 11_000)
}

pub fn Listed.frame_at(self, position: Int) -> Frame {
  if @is_silent_at(position) { return Frame { left: 0, right: 0 } }
  Frame { left: i16(@mark()), right: i16(position) }
}

fn Listed.command(self) -> Text {
  (whole, half) = (@length(), @length() / 2)
  steps: Text = match @planned.behavior {
    :good => "gives:{whole}"
    :short => "gives:{half}"
    :empty => "gives:0"
    :endless => "gives:999000"
    :paces_itself => "slowly:100"
    :stalls(seconds) => "gives:{half} sleeps:{seconds * 1000} gives:{half}"
    :hangs => "gives:{half} sleeps:999000"
    :trickles => "slowly:30"
    :dies => "gives:{half} dies:0"
    :silent => "silence:{whole}"
    :falls_silent => "gives:300 silence:10700 gives:1000"
    :flaky(failures) => "{"dies:0 | ".repeat(failures)}gives:{whole}"
    :drops => "paced:{half} dies:500"
  }

  "{@mark()} {steps}"
}

fn Listed.line(self) -> Text {
  backup = @backup().map(backup => "backup {backup.command()}\n") else ""
  start = if @due is some(due) { "{bench.at(due)}" } else { "{@planned.role}" }
  "{if @is_relay() { "live " } else { "" }}{start} {@planned.length}s {@name()} {@command()}\n{backup}"
}

fn write_out(listing: [Listed]) -> Text { listing.map(item => item.line()).join("") }

// Each fixed show is timed from the one before, so a revision can move the later ones.
fn set_times(edit listing: List<Listed>) {
  var fixed_end = 3000
  for edit item in listing {
    :fixed(gap) | :relay(gap) = item.planned.role else continue
    off_the_tick = if gap % 4 == 0 { 7 } else { 0 }
    due = fixed_end + (gap - 1) * 1000 + off_the_tick
    item.due = due
    fixed_end = due + item.length()
  }
}

fn revise(edit listing: List<Listed>, revision: Revision) {
  match revision {
    :same => {}
    :drop(place) => if not listing.is_empty() { listing.remove(place % listing.size) }
    :put(number, place, planned) => {
      listing.retain(item => item.number != number)
      listing.insert(min(place, listing.size), Listed { number, planned })
    }
  }

  set_times(edit listing)
}

// The time from one upset to the next, without any outage.
pub data Spell {
  cause: Upset? = none,
  start: Int = 0,
  end: Int = 0,
  run: Size = 0,  // The index of the spell in which this run of the daemon started.
  skew: Int = 0,
  is_heard: Bool = true,
  listing: List<Listed>,
}

pub fn Spell.restarts(self) -> Bool { @cause is some(:crash(_) | :power_cut(_)) }

// Whether the running order is worked out afresh as it starts.
pub fn Spell.rejoins(self) -> Bool {
  @restarts() or @cause is none | some(:load(_) | :clock_forward(_) | :clock_back(_))
}

pub fn Spell.name_at(self, place: Index?) -> Text? {
  @listing.get((try place) % max(@listing.size, 1))?.name()
}

// An entry in the log, and the index of the spell that it was made in.
pub data Line { at: Int, clock: Int, spell: Size, event: Event, name: Text, detail: Text }

// The length of time that the line gives after those words.
pub fn Line.figure(self, words: Str) -> Int {
  word = @detail.cut_text(words).1?.words().first() else panic("the line has that figure")
  time.parse_duration(word.trim_suffix(",").trim_suffix(":"))?.ms() else panic("it's a time")
}

pub fn Line.is_final(self) -> Bool { @event is :end | :cut | :skip }

pub fn Line.is_after_outage(self) -> Bool { @detail == "it was on air when the daemon went down" }

pub fn Line.has_lost_backup(self) -> Bool { @detail.ends_with("and can't be joined") }
pub fn Line.is_stranded(self) -> Bool { @detail.starts_with("it was put back, but ") }
pub fn Line.could_not_seek(self) -> Bool { @detail.contains(": its player couldn't skip to ") }
pub fn Line.plays_backup(self) -> Bool { @event is :play and @detail.contains(" of its backup") }

// Whether the line shows that its item has had its turn.
pub fn Line.has_begun(self) -> Bool {
  @event is :play | :pause or (@event is :filler and @detail.starts_with("its player"))
}

pub data Story { bench: Bench, spells: List<Spell> = [], lines: List<Line> = [] }

fn Story.close(edit self, spell: Spell) {
  @bench.record()
  for entry in @bench.entries[@lines.size..] {
    clock = (entry.at - bench.at(0)).ms()
    @lines.push(Line {
      at: clock - @bench.skew,
      clock,
      spell: @spells.size,
      event: entry.event,
      name: entry.item,
      detail: entry.detail,
    })
  }

  @spells.push(Spell { ..spell, end: @bench.heard.size, skew: @bench.skew })
}

fn names_listed(bench: Bench, state: Str = "") -> List<Text> {
  lines = bench.station.status().lines()[2..].filter(line => line.contains(state))
  lines.map(line => Text(line.trim().cut(':').0))
}

// Asks for the item, and if that's granted, tries what might come next on copies of the bench.
fn put_back(edit bench: Bench, name: Str, spell: Spell) {
  var untouched = copy bench
  if bench.station.unskip(name) is not none { return }
  bench.record()
  var loaded = copy bench, crashed = copy bench, next = copy bench

  // It's where a load puts it.
  loaded.station.load(schedule_of(write_out(spell.listing)))
  order = names_listed(loaded)
  expect order.has(name) and order == names_listed(bench).filter(other => order.has(other))

  // Rule 10.
  crashed.crash(write_out(spell.listing), 0)
  expect names_listed(crashed).has(name)

  // Rule 9.
  on_air = names_listed(bench, ", on now")
  untouched.run(20)
  next.run(20)
  is_turn = spell.listing.any(
    item => item.name() == name and item.due is some(due) and due < next.heard.size + next.skew
  )
  if names_listed(untouched, ", on now") == on_air and not on_air.is_empty() and not is_turn {
    expect names_listed(next, ", on now") == on_air
  }
}

// The name that an unskip asks for, at the start of that spell.
pub fn wanted_back(earlier: [Line], spell: Spell, place: Index?) -> Text? {
  spell.name_at(place) else earlier.last_where(line => line.event is :skip)?.name
}

// Returns the spell that the upset begins.
fn Story.suffer(edit self, upset: Upset, before: Spell) -> Spell {
  var spell = Spell { ..before, cause: upset, start: @bench.heard.size }
  match upset {
    :crash(outage) => {
      @bench.crash(write_out(spell.listing), outage * 460)
      (spell.start, spell.run) = (@bench.heard.size, @spells.size)
    }
    :power_cut(behind) => {
      @bench.lose_power(write_out(spell.listing), behind * 1000)
      spell.run = @spells.size
    }
    :load(revision) => {
      revise(edit spell.listing, revision)
      @bench.station.load(schedule_of(write_out(spell.listing)))
    }
    :skip(place) => { _ = @bench.station.skip(spell.name_at(place)) }
    :unskip(place) => if wanted_back(@lines, spell, place) is some(name) {
      put_back(edit @bench, name, spell)
    }
    :clock_forward(seconds) => @bench.jump(2000 + seconds * 1000)
    :clock_back(seconds) => @bench.jump(-seconds * 1000)
    :hold_up => @bench.hold_up(2000)
    :encoder => spell.is_heard = not spell.is_heard
  }

  @bench.station.report_encoder(if spell.is_heard { none } else { "it has stopped" })
  spell
}

fn run_to_the_end(edit bench: Bench) {
  seconds_put_back = max(-bench.skew, 0) / 1000
  for _ in 0..300 + seconds_put_back {
    bench.run(1000)
    latest = bench.entries.last_where(entry => entry.event is :play | :filler)
    if latest?.item == "-" { return }
  }

  panic("the night never ended")
}

pub fn tell(night: [Planned], upsets: [(Delay, Upset)]) -> Story {
  var spell = Spell {
    listing: List.filled_by(night.size, number => Listed { number, planned: night[number] }),
  }

  set_times(edit spell.listing)
  var story = Story { bench: Bench.new(write_out(spell.listing)) }
  for (delay, upset) in upsets {
    story.bench.run(match delay {
      :at_once => 0
      :between(count) => count * 740
      :to_second(count) => count * 1000 - story.bench.heard.size % 1000
    })

    story.close(spell)
    spell = story.suffer(upset, spell)
  }

  run_to_the_end(edit story.bench)
  story.close(spell)
  story
}

fn pick<T: Copy>(edit rng: random.Rng, choices: [T]) -> T { choices[rng.below(choices.size)] }

// Half of the players are reliable, since the most can be expected of those.
fn draw_item(edit rng: random.Rng) -> Planned {
  (gap, stall) = (Seconds(1 + rng.below(12)), Seconds(1 + rng.below(12)))
  faults: [Behavior] = [
    :short,
    :empty,
    :stalls(stall),
    :hangs,
    :trickles,
    :dies,
    :silent,
    :falls_silent,
    :flaky(stall),
    :drops,
  ]
  fault = pick(edit rng, faults)
  backup = pick(edit rng, [Behavior.endless, pick(edit rng, faults)])
  show = pick(edit rng, [Role.fixed(gap), :fixed(gap), :relay(gap)])
  Planned {
    role: pick(edit rng, [show, :keep, :expendable]),
    length: Seconds(1 + rng.below(12)),
    behavior: pick(edit rng, [Behavior.good, :endless, :paces_itself, fault, fault, fault]),
    backup: if rng.below(2) == 0 { backup } else { none },
  }
}

fn draw_upset(edit rng: random.Rng) -> (Delay, Upset) {
  (wait, seconds) = (Seconds(1 + rng.below(8)), Seconds(1 + rng.below(12)))
  (number, place, item) = (Index(rng.below(8)), Index(rng.below(8)), draw_item(edit rng))
  revision = pick(edit rng, [Revision.same, :drop(place), :put(number, place, item)])
  skip = pick(edit rng, [Upset.skip(none), :skip(place)])
  jump = pick(edit rng, [Upset.clock_forward(seconds), :clock_back(seconds), :hold_up])
  delay = pick(edit rng, [Delay.at_once, :between(wait), :to_second(wait), :to_second(wait)])
  crash = pick(edit rng, [Upset.crash(seconds), :crash(seconds), :power_cut(seconds)])
  (delay, pick(edit rng, [crash, :load(revision), skip, jump, :encoder]))
}

// A night of eight items, with a dozen upsets while they're on.
pub fn crowded(seed: u32) -> Story {
  var rng = random.new(seed)
  night = List.filled_by(8, _ => draw_item(edit rng))
  tell(night, List.filled_by(12, _ => draw_upset(edit rng)))
}

// A long item whose player paces itself, as its backup may too.
fn self_paced(item: Planned) -> Planned {
  backup: Behavior? = if item.backup is some(:endless) { :paces_itself } else { item.backup }
  Planned { ..item, length: 12, behavior: :paces_itself, backup }
}

// Such a night, on which a volunteer keeps skipping items and taking that back.
pub fn dithering(seed: u32, is_self_paced: Bool = false) -> Story {
  var rng = random.new(seed)
  night = List.filled_by(8, _ => {
    item = draw_item(edit rng)
    if is_self_paced { self_paced(item) } else { item }
  })

  tell(night, List.filled_by(18, _ => {
    (delay, other) = draw_upset(edit rng)
    place = Index(rng.below(8))
    skip = pick(edit rng, [Upset.skip(none), :skip(place)])
    unskip = pick(edit rng, [Upset.unskip(none), :unskip(none), :unskip(place)])
    (pick(edit rng, [delay, :at_once, :between(1)]), pick(edit rng, [other, skip, unskip]))
  }))
}

// The spell in which the item was last put back, up to the one with that index, or else 0.
pub fn Story.put_back_in(self, name: Str, index: Size) -> Size {
  @lines.last_where(
    line => line.name == name and line.event is :unskip and line.spell <= index
  )?.spell else 0
}

// The item's lines, leaving out those from before it was last put back as of that spell.
pub fn Story.lines_of(self, name: Str, index: Size) -> List<Line> {
  since = @put_back_in(name, index)
  @lines.filter(line => line.name == name and line.spell >= since)
}

// The item that a line is about. Once it has begun, a new schedule only changes it at a restart, or
// when it's put back.
pub fn Story.item_of(self, line: Line) -> Listed {
  begun = @lines_of(line.name, line.spell).first_where(other => other.has_begun())
  since = max(min(begun?.spell else line.spell, line.spell), @spells[line.spell].run)
  for spell in @spells[since..] {
    if spell.listing.first_where(item => item.name() == line.name) is some(item) { return item }
  }

  panic("the log names an item that no schedule has")
}

// The item or the backup that a `play` line is about.
pub fn Story.player_of(self, line: Line) -> Listed {
  item = @item_of(line)
  if line.plays_backup() { item.backup() else panic("it has a backup") } else { item }
}

// What a `play` or a `filler` line says was on air, and until when.
pub data Stretch { line: Line, run: Size, end: Int }

pub fn Stretch.size(self) -> Int { @end - @line.at }
pub fn Stretch.from(self) -> Int { @line.figure("from") }

// Whether filler was covering for a player that had stalled or wasn't ready.
pub fn Stretch.is_stall(self) -> Bool {
  ["its player has stalled", "its player isn't ready"].any(why => @line.detail.starts_with(why))
}

pub fn Story.stretches(self) -> List<Stretch> {
  var stretches = List<Stretch>()
  for index, line in @lines {
    if line.event is not :play | :filler { continue }
    run = @spells[line.spell].run
    run_end = @spells.last_where(spell => spell.run == run)?.end else panic("a run has a spell")
    next = @lines[index + 1..].first_where(later => {
      stops_it = later.name == line.name and (later.is_final() or later.event is :pause)
      later.event is :play | :filler or (line.event is :play and stops_it)
    })

    stretches.push(Stretch { line, run, end: min(next?.at else run_end, run_end) })
  }

  stretches
}

pub fn Story.plays_of(self, name: Str) -> List<Stretch> {
  @stretches().filter(stretch => stretch.line.event is :play and stretch.line.name == name)
}
