// Generated nights, checked against the rules in NOTES.md by listening to what comes out.
import time
import ./stories { Delay, Line, Listed, Night, Planned, Story, Stretch, Upset, tell }

// Every item that any of the night's schedules had, in each of its versions.
fn all_items(story: Story) -> List<Listed> { story.spells.flat_map(spell => spell.listing) }

fn with_backups(items: [Listed]) -> List<Listed> { items + items.filter_map(item => item.backup()) }

// Rule 1. Only the ends of fades are ever silent, and up to ten seconds of a player's own silence.
fn expect_no_dead_air(story: Story) {
  has_silence = with_backups(all_items(story)).any(item => item.is_silent_at(300))
  limit = if has_silence { 10_100 } else { 99 }
  var silence = 0
  for spell in story.spells {
    if spell.restarts() { silence = 0 }
    for frame in story.bench.heard[spell.start..spell.end] {
      silence = if frame.is_silent() { silence + 1 } else { 0 }
      expect silence <= limit
    }
  }
}

// Filler only breaks into an item for silence once listeners have had ten seconds with no sound.
fn expect_pauses_left_alone(story: Story) {
  stretches = story.stretches()
  for index, cover in stretches {
    if not cover.line.detail.starts_with("its player is silent") { continue }
    earlier = stretches[..index].filter(stretch => stretch.run == cover.run)
    if earlier.last()?.line.event != :play { continue }

    // Shorter filler is still fading in.
    filler = earlier.last_where(stretch => stretch.line.event is :filler and stretch.size() >= 250)
    expect cover.line.at - (filler?.end else story.spells[cover.run].start) >= 9980
  }
}

// Rule 3. A fixed show gets its turn on the frame that it's due, or as soon as it's found to be.
fn expect_shows_on_time(story: Story) {
  for index, spell in story.spells {
    for item in spell.listing {
      due = (item.due else continue) - spell.skew
      turn =
        story.lines_of(item.name(), index).first_where(line => line.has_begun() or line.is_final())
      if turn is some(line) {
        if line.spell < index { continue }
        if line.spell == index and (line.event is :skip or line.is_stranded()) { continue }
        if line.spell == index { expect line.at >= due }
      }

      start = max(due, spell.start)
      if start >= min(spell.end, due + item.length()) { continue }
      expect turn?.at == start
      if item.is_reliable() and had_notice(story, index, item) {
        expect turn?.event == :play and turn?.figure("from") == 0
      }

      // A show whose player never works is still heard on time, if it has a sound backup.
      if item.planned.behavior is :empty
          and item.planned.backup is some(:good | :endless)
          and had_notice(story, index, item) {
        expect turn is some(line) and line.plays_backup() and line.figure("from") == 0
      }
    }
  }
}

// A live show's turn is over by its time plus its length. It's only over sooner if its player is,
// or if the clock has been put back.
fn expect_relays_to_keep_time(story: Story) {
  for stretch in story.stretches() {
    if not stretch.line.has_begun() { continue }
    item = story.item_of(stretch.line)
    if not item.is_relay() { continue }
    end = (item.due else panic("it's fixed")) + item.length()
    for spell in story.spells {
      until = min(spell.end, stretch.end)
      if max(spell.start, stretch.line.at) < until { expect until + spell.skew <= end }
    }
  }

  for line in story.lines {
    if line.event is not :end or story.spells.any(spell => spell.skew != 0) { continue }
    versions = all_items(story).filter(item => item.name() == line.name)
    item = versions[0]
    if item.is_relay()
        and item.planned.behavior is :paces_itself
        and versions.all(other => other == item) {
      expect line.clock >= (item.due else panic("it's fixed")) + item.length()
    }
  }
}

// Whether a fixed show's player had time to get ready, with no upset that would start it afresh.
fn had_notice(story: Story, index: Size, item: Listed) -> Bool {
  spell = story.spells[index]
  to_start = if story.spells.any(other => other.cause is some(:hold_up)) { 2000 } else { 20 }
  to_fill = if item.is_slow() { 2000 } else { 0 }
  since = (item.due else panic("it's fixed")) - spell.skew - to_start - to_fill

  // One that's put back has a new player, and only starts from its beginning if it hadn't begun.
  back = story.put_back_in(item.name(), index)
  if story.spells[back].start > since { return false }
  if story.lines.any(line => line.name == item.name() and line.spell < back and line.has_begun()) {
    return false
  }

  story.spells[spell.run].start <= since and story.spells[..index].all(earlier => {
    earlier.end <= since or (earlier.skew == spell.skew and earlier.listing.has(item))
  })
}

// Rule 4. Only expendable items are cut, and for a reason that's true.
fn expect_fair_cuts(story: Story) {
  for line in story.lines {
    if line.event is not :cut { continue }
    expect story.item_of(line).planned.role is :expendable
    expect line.detail.contains(": it's expendable, and ")
    show = story.spells[line.spell].listing.first_where(item => line.detail.contains(item.name()))
    due = show?.due else panic("a cut names a fixed show")
    if line.detail.ends_with("when that was due") {
      expect due <= line.clock
    } else {
      expect line.figure("is due in") == due - line.clock
      expect line.figure("be cut need") + line.figure("this one had") > due - line.clock
    }
  }
}

// A skip takes the item that the volunteer meant, and no other.
fn expect_only_wanted_skips(story: Story) {
  for index, line in story.lines {
    if line.event is not :skip { continue }
    spell = story.spells[line.spell]
    some(:skip(place)) = spell.cause else panic("nobody asked for a skip")
    on_air = story.lines[..index].last_where(earlier => earlier.has_begun())?.name
    expect line.name == (spell.name_at(place) else on_air) and line.at == spell.start
  }
}

// Just the skipped item that's asked for is put back, unless it's too late or can't go on.
fn expect_only_wanted_unskips(story: Story) {
  for index, spell in story.spells {
    said = story.lines.filter(line => line.spell == index and line.event is :unskip)
    earlier = story.lines.filter(line => line.spell < index)
    name = if spell.cause is some(:unskip(place)) {
      stories.wanted_back(earlier, spell, place)
    } else {
      none
    }

    lines = earlier.filter(line => line.name == name)
    place = spell.listing.find_where(item => item.name() == name)
    if lines.last()?.event != :skip or place is none {
      expect said.is_empty()
    } else if not said.is_empty() {
      expect said.size == 1 and said[0].name == name and said[0].at == spell.start
    } else if place is some(at) {
      item = spell.listing[at]
      clock = spell.start + spell.skew
      is_late = if item.due is some(due) {
        clock >= due + item.length()
      } else {
        spell.listing[at..].any(later => later.due is some(due) and due <= clock)
      }

      // A `keep` item is only lost if the daemon was away, or the schedule has changed.
      is_upset = story.spells[1..index].any(other => other.rejoins())
      is_show_skipped =
        earlier.any(line => line.event is :skip and story.item_of(line).due is not none)
      may_be_late = item.planned.role is not :keep or is_upset or is_show_skipped
      may_be_stranded = lines.any(line => line.has_begun())
        and (is_upset
          or lines.sum(line => if line.event is :skip { line.figure("aired") } else { 0 })
            >= item.length()
          or not item.is_reliable()
          or story.spells.any(other => not other.is_heard))
      expect (is_late and may_be_late) or may_be_stranded
    }
  }
}

// Rule 4. A reliable player's audio airs in order and to its end, unless it's cut or skipped. The
// only parts lost are those that the clock passed before it could be joined, or that a slow player
// couldn't seek to.
fn expect_nothing_lost(story: Story) {
  stretches = story.stretches()
  for name, versions in all_items(story).group_by(item => item.name()) {
    if not versions.all(item => item.is_reliable()) { continue }

    // A backup that's tried again doesn't end the stretch that's on air.
    lines = story.lines.filter(line => line.name == name and line.event is not :retry)
    first = lines.first_where(line => line.has_begun()) else {
      expect not lines.any(line => line.event is :end)
      continue
    }

    // It has aired up to `position`, and may go on from up to `passed` later than that.
    var position = 0, passed = first.clock - (story.item_of(first).due else first.clock)
    var on_air: Stretch? = none, is_back = false
    for line in lines {
      if line.could_not_seek() { break }
      if on_air is some(stretch) and stretch.run != story.spells[line.spell].run {
        passed += time_passed_over(story, stretch, line)
      }

      // A fixed show that's put back is joined where the clock has taken it.
      if line.event is :unskip { is_back = true }
      if is_back and line.has_begun() {
        if story.item_of(line).due is some(due) {
          passed = max(passed, line.clock - due - position)
        }

        is_back = false
      }

      on_air = if line.has_begun() {
        stretches.first_where(other => other.line == line)
      } else {
        none
      }

      if line.event is :end { expect position + passed >= story.item_of(line).length() }
      stretch = on_air else continue
      if line.event is :play {
        expect position <= stretch.from() <= position + passed
        (position, passed) = (stretch.from() + stretch.size(), 0)
      } else if position + passed > 0 and line.detail.starts_with("its player isn't ready") {
        passed += stretch.size()
      } else if line.detail.starts_with("its player is silent") and stretch.size() < 20 {
        passed += stretch.size()  // That's too little sound to end another item's silence.
      }
    }
  }
}

// Whatever its player is like, a `keep` item that a crash finds stalled goes on from the next
// frame.
fn expect_stalls_to_lose_nothing(story: Story) {
  stretches = story.stretches()
  for index, stall in stretches {
    run = stretches.get(index + 1)?.run else continue
    if run == stall.run or not stall.is_stall() { continue }
    name = stall.line.name
    item = story.spells[run].listing.first_where(item => item.name() == name) else continue
    if item.planned.role is not :keep { continue }

    // These would have moved it on by the clock, or without a line in the log.
    if story.item_of(stall.line).is_relay() { continue }
    earlier = stretches[..index].filter(stretch => stretch.line.name == name)
    if earlier.any(stretch => stretch.line.detail.starts_with("its player is silent")) { continue }
    is_joined =
      earlier.any(stretch => stretch.run != stall.run) or story.item_of(stall.line).due is not none
    if is_joined and stall.line.detail.starts_with("its player isn't ready") { continue }

    last_play = earlier.last_where(stretch => stretch.line.event is :play)
    stopped_at = last_play.map(play => play.from() + play.size()) else 0
    lines = story.lines.filter(line => line.name == name and story.spells[line.spell].run == run)
    expect stopped_at >= item.length() or not lines.any(line => line.is_after_outage())
    if lines.first_where(line => line.event is :play) is some(line) {
      from = if line.plays_backup() and last_play?.line.plays_backup() != true {
        0
      } else {
        stopped_at
      }

      expect line.figure("from") == from or story.player_of(line).is_silent_at(from)
    }
  }
}

// How much of an item may be passed over, if its run ended in that stretch, and that line is next.
fn time_passed_over(story: Story, stretch: Stretch, line: Line) -> Int {
  if stretch.is_stall() and story.item_of(line).planned.role is :keep { return 0 }
  first = story.spells.find_where(spell => spell.run > stretch.run) else panic("there was one")
  restart = story.spells[first]

  // An expendable item that's waiting to be joined still counts as on air, in a later power cut.
  is_expendable = story.item_of(line).planned.role is :expendable
  later_cuts =
    story.spells[first + 1..line.spell + 1].count(spell => spell.cause is some(:power_cut(_)))
  again = if is_expendable { 10_000 * later_cuts } else { 0 }
  if restart.cause is some(:power_cut(_)) { return 10_000 + line.at - restart.start + again }

  // The other kinds keep to the clock, even in a stall.
  last_heard = if stretch.line.event is :play { stretch.end } else { stretch.line.at }
  if is_expendable { return line.at - last_heard + again }
  line.at - last_heard - time_for_shows(story, stretch.run, last_heard)
}

// The schedule's fixed shows that hadn't had a turn, and weren't skipped, before that spell.
fn shows_to_come(story: Story, index: Size) -> List<Listed> {
  story.spells[index].listing.filter(
    item => item.due is not none and not story.lines_of(item.name(), index)
      .any(line => { line.spell < index and (line.has_begun() or line.is_final()) })
  )
}

// How much of the time from `since` to the restart after that run belonged to fixed shows.
fn time_for_shows(story: Story, run: Size, since: Int) -> Int {
  index = story.spells.find_where(spell => spell.run > run) else panic("there was a restart")
  restart = story.spells[index]
  shows_to_come(story, index).sum(show => {
    start = (show.due else panic("it's fixed")) - restart.skew
    max(min(start + show.length(), restart.start) - max(start, since), 0)
  })
}

// An expendable item never outlasts a fixed show, even one that came due in an outage.
fn expect_no_comebacks(story: Story) {
  for index, spell in story.spells {
    if spell.cause is not some(:crash(_)) { continue }
    outage = (story.spells[index - 1].end + spell.skew, spell.start + spell.skew)
    shows = shows_to_come(story, index)
    if not shows.any(show => show.due is some(due) and outage.0 <= due <= outage.1) { continue }
    on_air = story.lines.last_where(line => line.spell < index and line.has_begun()) else continue
    item = spell.listing.first_where(item => item.name() == on_air.name) else continue

    // One that had been skipped wasn't on air, and may be put back if its time is put right.
    last = story.lines.last_where(line => line.spell < index and line.name == on_air.name)
    if item.planned.role is :expendable and last?.event is not some(:skip | :unskip) {
      expect story.plays_of(item.name()).all(play => play.line.spell < index)
    }
  }
}

// Rule 4. Each item gets to a last line in the log, unless its time passed during an upset.
fn expect_nothing_forgotten(story: Story) {
  for line in story.lines {
    if line.event is :missed { expect may_be_missed(story, line.spell, line.name) }
  }

  latest = story.spells.find_last_where(spell => spell.rejoins()) else 0
  for item in story.spells[latest].listing {
    expect story.lines_of(item.name(), story.spells.size).any(line => line.is_final())
      or (may_be_missed(story, latest, item.name())
        and story.lines.any(line => line.name == item.name() and line.event is :missed))
  }
}

// NOTES.md's rules for rejoining, at the start of the spell with that index.
fn may_be_missed(story: Story, index: Size, name: Str) -> Bool {
  spell = story.spells[index]
  clock = spell.start + spell.skew
  is_current = story.lines_of(name, index)
    .any(line => line.spell < index and (line.has_begun() or line.is_final()))
  if not spell.rejoins() or is_current { return false }

  // A skip that has been taken back doesn't count.
  reached = story.lines
    .filter(line => {
      stands = line.spell >= story.put_back_in(line.name, index)
      line.spell < index and (line.has_begun() or (line.is_final() and stands))
    })
    .map(line => line.name)

  place = spell.listing.find_where(item => item.name() == name) else return false
  item = spell.listing[place]
  if item.due is some(due) { return clock >= due + item.length() }
  below =
    place + (spell.listing[place..].find_where(later => later.due is not none) else return false)
  above = spell.listing[..place].find_last_where(earlier => earlier.due is not none) else 0
  is_over = spell.listing[below].due is some(due) and clock >= due
  was_under_way = spell.listing[above..below].any(other => reached.has(other.name()))
  is_over and (item.planned.role is :expendable or not was_under_way)
}

// Rule 6.
fn expect_no_repeats(story: Story) {
  for name, versions in all_items(story).group_by(item => item.name()) {
    lines = story.lines.filter(line => line.name == name)
    players = with_backups(versions).group_by(player => player.mark())
    for index, line in lines {
      if not line.is_final() { continue }
      next = lines.get(index + 1)
      expect next is none or (line.event is :skip and next?.event == :unskip)
      expect story.bench.started.all(((at, mark)) => {
        not players.has(mark) or at <= line.at or (next is some(back) and at >= back.at)
      })
    }

    for _, player in players { expect_no_frame_twice(story, player, lines) }
  }
}

// When the daemon restarted in the middle of the item that has those lines. It wasn't if the item
// had been skipped, and hadn't aired since.
fn restarts_during(story: Story, lines: [Line]) -> List<Int> {
  var times = List<Int>()
  for index, spell in story.spells {
    last = lines.last_where(line => line.spell < index and line.event is :play | :skip)
    if spell.restarts() and last?.event == :play { times.push(spell.start) }
  }

  times
}

// Rule 6, for the versions of an item's player or of its backup. Only a restart can make a slow one
// start again.
fn expect_no_frame_twice(story: Story, versions: [Listed], lines: [Line]) {
  if versions.any(item => item.is_relay()) { return }
  mark = versions[0].mark()
  fresh_starts = if versions.any(item => item.is_slow()) {
    restarts_during(story, lines)
  } else {
    []
  }

  var latest = -1
  for at in 1..story.bench.heard.size {
    if fresh_starts.has(at) { latest = -1 }
    (before, frame) = (story.bench.heard[at - 1], story.bench.heard[at])
    if frame.left != mark or before.left != frame.left { continue }

    // An item that's paused for no time is blended with itself, and that rounds its count down.
    if frame.right == latest
        and lines.any(line => line.event is :pause and 0 <= at - line.at < 10) {
      continue
    }

    expect frame.right > latest
    latest = Int(frame.right)
  }
}

// A player is only given up for not seeking if it's slow, and its item had aired, was put back and
// hasn't aired since.
fn expect_only_repeats_refused(story: Story) {
  for index, line in story.lines {
    if not line.could_not_seek() { continue }
    earlier = story.lines[..index].filter(other => other.name == line.name)
    played = earlier.last_where(other => other.event is :play) else panic("it had aired")
    expect earlier.last_where(other => other.event is :play | :unskip)?.event == :unskip
    item = story.item_of(line)
    player = if played.plays_backup() { item.backup() else panic("it has a backup") } else { item }
    expect player.is_slow() and not player.is_relay()
  }
}

// Rule 8. A backup takes over once and for good, from its beginning, and never from a sound player.
fn expect_backups_to_know_their_place(story: Story) {
  for name, versions in all_items(story).group_by(item => item.name()) {
    lines = story.lines.filter(line => line.name == name)
    index = lines.find_where(line => line.event is :backup) else lines.size
    expect not lines[..index].any(line => line.plays_backup() or line.has_lost_backup())
    takeover = lines.get(index) else continue
    expect not story.item_of(takeover).is_reliable() or takeover.could_not_seek()
    expect story.bench.starts_of(versions[0].mark()).all(at => at <= takeover.at)
    later = lines[index + 1..]
    expect later.all(
      line => line.event is not :backup and line.plays_backup() == (line.event is :play)
    )
    first = later.first_where(line => line.event is :play) else continue
    is_same_run = story.spells[first.spell].run == story.spells[takeover.spell].run
    if is_same_run and not story.player_of(first).is_silent_at(300) {
      expect first.figure("from") == 0
    }
  }

  for line in story.lines {
    if not line.has_lost_backup() { continue }
    item = story.spells[line.spell].listing.first_where(item => item.name() == line.name)
    expect item is some(listed) and listed.planned.backup is none
  }
}

// Rule 7. The log accounts for every frame, and what it says was on air really was.
fn expect_a_true_log(story: Story) {
  stretches = story.stretches()
  expect story.lines.map(line => line.at).is_sorted()
  expect stretches.sum(stretch => stretch.size())
    == story.spells.sum(spell => spell.end - spell.start)
  for stretch in stretches {
    line = stretch.line
    expect line.detail.ends_with(" (off air)") == not story.spells[line.spell].is_heard
    if line.event is :play {
      expect_heard(story, stretch)
    } else {
      for ms in line.at + 250..stretch.end { expect story.bench.is_filler_at(ms) }
    }
  }

  var was_heard = true
  for index, spell in story.spells {
    if spell.run == index { was_heard = true }
    said = story.lines.filter(line => line.spell == index and line.event is :on_air | :off_air)
    expect said.size == if spell.is_heard == was_heard { 0 } else { 1 }
    expect said.all(line => line.at == spell.start and (line.event is :on_air) == spell.is_heard)
    was_heard = spell.is_heard
  }

  for line in story.lines {
    if not line.is_final()
        or line.is_after_outage()
        or line.has_lost_backup()
        or line.is_stranded() {
      continue
    }

    (run, since) = (story.spells[line.spell].run, story.put_back_in(line.name, line.spell))
    plays = story.plays_of(line.name)
      .filter(play => play.run == run and since <= play.line.spell <= line.spell)
    expect line.figure("aired") == plays.sum(play => time_heard(story, play))
    share = if line.detail.contains(" was the backup: ") { line.figure("of which") } else { 0 }
    expect share
      == plays.filter(play => play.line.plays_backup()).sum(play => time_heard(story, play))
  }
}

// Rule 7. An item is only complete if its audio was playing up to its end. One whose own player has
// all of its audio, and no more, is complete if that was.
fn expect_true_endings(story: Story) {
  for line in story.lines {
    if line.event is not :end or line.is_after_outage() or line.is_stranded() { continue }
    run = story.spells[line.spell].run
    playing = story.plays_of(line.name).last_where(play => play.run == run and play.end == line.at)
    if line.detail.ends_with(": complete") {
      expect playing is not none
    } else if playing is some(play) and not play.line.plays_backup() {
      item = story.item_of(line)
      expect item.is_relay() or item.planned.behavior is not :good | :short
    }
  }
}

fn expect_heard(story: Story, play: Stretch) {
  (item, offset) = (story.player_of(play.line), play.from() - play.line.at)
  if item.is_relay() { return expect_relayed(story, play, item) }
  is_adrift = play.line.detail.contains("its player couldn't skip there")
  expect item.is_slow() or not is_adrift
  for ms in play.line.at + 10..play.end {
    (frame, expected) = (story.bench.heard[ms], item.frame_at(offset + ms))
    if frame == expected { continue }
    if is_adrift and frame.left == expected.left { continue }

    expect 0 <= frame.left < expected.left and may_be_fading(story, play, ms)
  }
}

// A live show's place is a time and not a frame, but its audio has to be in order, up to any fade.
fn expect_relayed(story: Story, play: Stretch, item: Listed) {
  expect not play.line.detail.contains("couldn't skip")
  for ms in play.line.at + 11..play.end {
    (before, frame) = (story.bench.heard[ms - 1], story.bench.heard[ms])
    if before.left == item.mark() and frame.left == item.mark() {
      expect frame.right == (before.right + 1) % 30_000
    } else if not item.is_silent_at(300) {
      expect frame.left <= item.mark()
        and (may_be_fading(story, play, ms - 1) or may_be_fading(story, play, ms))
    }
  }
}

// It fades for a cut or a pause, though an upset may yet call that off.
fn may_be_fading(story: Story, play: Stretch, ms: Int) -> Bool {
  ms >= play.end - 500
    or story.spells[1..].any(spell => spell.start - 500 <= ms < spell.start + 100)
}

// How much of a stretch the encoder got.
fn time_heard(story: Story, stretch: Stretch) -> Int {
  story.spells
    .filter(spell => spell.is_heard)
    .sum(spell => max(min(spell.end, stretch.end) - max(spell.start, stretch.line.at), 0))
}

fn expect_the_rules(story: Story) {
  expect_no_dead_air(story)
  expect_pauses_left_alone(story)
  expect_shows_on_time(story)
  expect_relays_to_keep_time(story)
  expect_fair_cuts(story)
  expect_only_wanted_skips(story)
  expect_only_wanted_unskips(story)
  expect_nothing_lost(story)
  expect_stalls_to_lose_nothing(story)
  expect_no_comebacks(story)
  expect_nothing_forgotten(story)
  expect story.bench.running() == 0  // Rule 5.
  expect_no_repeats(story)
  expect_only_repeats_refused(story)
  expect_backups_to_know_their_place(story)
  expect_a_true_log(story)
  expect_true_endings(story)
}

test "whatever the players do, the rules hold" (night: Night) {
  set_time_limit(120s)
  story = tell(night, [])
  expect_the_rules(story)
  for item in story.spells[0].listing {
    if with_backups([item]).any(player => player.is_silent_at(300)) or item.is_relay() { continue }
    log = story.bench.log_of(item.name())
    plays = story.plays_of(item.name())

    // What the log says was on air really was, apart from the fades, in order and only once.
    var heard = 0, heard_from_backup = 0
    for play in plays {
      from = if play.line.plays_backup() { heard_from_backup } else { heard }
      player = story.player_of(play.line)
      expect play.from() == from
      for ms in play.line.at + 10..play.end - 500 {
        expect story.bench.heard[ms] == player.frame_at(from + ms - play.line.at)
      }

      heard += play.size()
      if play.line.plays_backup() { heard_from_backup += play.size() }
    }

    expect heard <= item.length()
    expect log.contains(" aired {time.format_duration(Duration.from_ms(heard))} of ")
    if item.planned.role is :expendable {
      if item.is_reliable() and heard < item.length() {
        expect log.contains(": it's expendable, and ")
      }
    } else {
      expect not log.contains(" cut item")
      if item.is_reliable() { expect heard == item.length() }
    }

    if item.is_reliable() and item.due is some(due) { expect plays[0].line.at == due }
  }
}

test "whatever upsets the night, the rules hold" (night: Night, upsets: List<(Delay, Upset)>) {
  set_time_limit(120s)
  expect_the_rules(tell(night, upsets))
}

// Generated lists are mostly short, or have most of their upsets after the night is over.
test "the rules hold on crowded nights" {
  set_time_limit(120s)
  expect_the_rules(stories.crowded(u32(each(0..250))))
}

// This one gets few seeds in a quick run, and new ones with `--for`.
test "they hold on any crowded night" (seed: u32) {
  set_time_limit(120s)
  expect_the_rules(stories.crowded(seed))
}

test "they hold on nights when skips are taken back" {
  set_time_limit(120s)
  expect_the_rules(stories.dithering(u32(each(0..250))))
}

test "they hold on any such night" (seed: u32) {
  set_time_limit(120s)
  expect_the_rules(stories.dithering(seed))
}

test "they hold on such nights when the players pace themselves" {
  set_time_limit(120s)
  expect_the_rules(stories.dithering(u32(each(0..150)), is_self_paced: true))
}

test "they hold when a jump of the clock pauses an item for a show that has no audio" {
  night = [
    Planned { role: :keep, length: 9, behavior: :good },
    Planned { role: :fixed(3), length: 9, behavior: :empty },
  ]
  expect_the_rules(tell(night, [(:to_second(3), :clock_forward(1))]))
}

test "they hold when an unused backup fails just before a crash" {
  expect_the_rules(stories.crowded(each(10_120, 20_628, 30_157)))
}

test "they hold when a real-time player with a backup is interrupted while it's being joined" {
  expect_the_rules(stories.crowded(each(12_927, 43_835)))
}

test "they hold when a second crash comes before the first frame, and lasts through a show" {
  night = [
    Planned { role: :expendable, length: 12, behavior: :good },
    Planned { role: :fixed(3), length: 1, behavior: :good },
  ]
  expect_the_rules(tell(night, [(:to_second(2), :crash(1)), (:at_once, :crash(10))]))
}

test "they hold when a power cut comes straight after a crash" {
  night = [Planned { role: :expendable, length: 11, behavior: :good }]
  expect_the_rules(tell(night, [(:to_second(2), :crash(4)), (:at_once, :power_cut(4))]))
}

// Its place moved on in the stall, as a live show's does, so it doesn't go on from its last frame.
test "they hold when a stalled live show is made a keep item just before a crash" {
  night = [Planned { role: :relay(1), length: 12, behavior: :hangs }]
  kept = Planned { role: :keep, length: 12, behavior: :good }
  expect_the_rules(tell(night, [(:to_second(7), :load(:put(0, 0, kept))), (:at_once, :crash(1))]))
}

test "they hold when an item is on its backup, and a load has since mended its own player" {
  expect_the_rules(stories.crowded(5152))
  expect_the_rules(stories.dithering(2504))
}

test "they hold when an item's last few milliseconds follow a silence that's being covered" {
  expect_the_rules(stories.dithering(7542))
}
