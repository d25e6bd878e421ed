// Compares drawn nights with what they would have been, had nobody touched them. Many of their
// recordings are far shorter than their lengths, and many of their players are slow to start.
import random
import ./bench { Bench, at, schedule_of }

// It's skipped at the start, and is too far off to take time from any other item.
const last = "22:10 1s last 9900 gives:1000\n"

fn draw_night(edit rng: random.Rng) -> Text {
  var lines = "", due = 0
  for number in 1..=7 {
    length = 1 + rng.below(40)
    real = if rng.below(3) == 0 { length } else { min(length, 1 + rng.below(4)) }
    start_up = if rng.below(3) == 0 { rng.below(9) } else { 0 }
    command = "{100 * number} sleeps:{1000 * start_up} gives:{1000 * real}"
    match rng.below(5) {
      0 => lines.add("expendable 1m item{number} {100 * number} gives:60000\n")
      1 => {
        due += 10 + rng.below(50)
        lines.add("{at(1000 * due)} {length}s item{number} {command}\n")
        due += length
      }
      else => lines.add("keep {length}s item{number} {command}\n")
    }

    if rng.below(3) == 0 { lines.add("backup {5000 + 100 * number} gives:60000\n") }
  }

  lines + "{at(1000 * (due + 10 + rng.below(50)))} 1s news 800 gives:1000\n" + last
}

// Returns a schedule, and its night at some time in the first minute.
fn night_under_way(seed: Int) -> (Text, Bench) {
  var rng = random.new(u32(seed))
  lines = draw_night(edit rng)
  var bench = Bench.new(lines)
  expect bench.station.skip("last") == "last"
  bench.run(20 * rng.below(3000))
  (lines, bench)
}

// The items in the running order, each with the time that it needs and how its players are.
fn listed(bench: Bench) -> List<Text> {
  bench.station.status().lines()[2..].map(line => Text(line))
}

test "loading an unchanged schedule changes nothing that's heard, run or logged" {
  set_time_limit(120s)
  seed = each(0..150)
  (lines, before) = night_under_way(seed)
  var untouched = copy before

  // A skip can put off an item whose player is standing by.
  if seed % 2 == 0 { _ = untouched.station.skip("item{1 + seed % 7}") }
  untouched.run(1000)
  var loaded = copy untouched
  if not loaded.station.load(schedule_of(lines)).ends_with(" 0 missed") { return }
  untouched.run(60_000)
  loaded.run(60_000)
  expect loaded.log == untouched.log and loaded.started == untouched.started
  expect loaded.heard == untouched.heard
}

test "nor does putting back an item that's far off, or loading a change to it" {
  set_time_limit(120s)
  (lines, before) = night_under_way(each(0..150))

  // A fixed show can put off items whose players are standing by, and those are then stopped.
  playing = before.entries.last_where(entry => entry.event is :play | :filler)?.item
  if schedule_of(lines).items.any(item => item.kind is :fixed(_) and item.id.name == playing) {
    return
  }

  var untouched = copy before, changed = copy before
  if each(true, false) {
    expect changed.station.unskip("last") is none
  } else {
    changed.station.load(schedule_of(lines.replace("last", "other")))
  }

  untouched.run(60_000)
  changed.run(60_000)
  expect changed.heard == untouched.heard
}

test "a hold-up that passes no fixed show leaves each item its player, and the time that it needs" {
  set_time_limit(120s)
  (lines, before) = night_under_way(each(0..150))
  (from, to) = (at(before.heard.size), at(before.heard.size + 3000))
  if schedule_of(lines).items.any(item => item.kind is :fixed(due) and from <= due <= to) { return }
  var held_up = copy before
  held_up.jump(3000)
  expect listed(held_up).size == listed(before).size
  for index, line in listed(before) { expect line.cut(',').0 == listed(held_up)[index].cut(',').0 }

  held_up.run(60_000)
  expect held_up.started.all(((_, mark)) => held_up.starts_of(mark).size == 1)
}
