// Generated nights, checked against the rules in NOTES.md by listening to what comes out.
import time
import ./bench { Bench, schedule_of }

type Seconds = Int where 1 <= it <= 12
type Role = fixed(gap: Seconds) | keep | expendable
type Behavior = good | short | endless | live | stalls(Seconds) | hangs | trickles | dies
data Planned { role: Role, length: Seconds, behavior: Behavior }
type Night = List<Planned> where it.size <= 8

// An item's mark is far enough from the others that a fade is seldom taken for it.
fn mark_of(index: Int) -> Int { 1000 * (index + 1) + 1 }

fn steps_of(planned: Planned) -> Text {
  (whole, half) = (planned.length * 1000, planned.length * 500)
  match planned.behavior {
    :good => "gives:{whole}"
    :short => "gives:{half}"
    :endless => "gives:999000"
    :live => "slowly:100"
    :stalls(seconds) => "gives:{half} sleeps:{seconds * 1000} gives:{half}"
    :hangs => "gives:{half} sleeps:999000"
    :trickles => "slowly:30"
    :dies => "gives:{half} dies:0"
  }
}

// Returns the schedule, and when each fixed show is due.
fn write_out(night: [Planned]) -> (Text, Map<Int, Int>) {
  var lines = "", due = Map<Int, Int>(), fixed_end = 0
  for index, planned in night {
    start: Text = match planned.role {
      :keep => "keep"
      :expendable => "expendable"
      :fixed(gap) => {
        due[index] = fixed_end + (gap - 1) * 1000 + (if fixed_end == 0 { 3000 } else { 0 })
        fixed_end = due[index] + planned.length * 1000
        "{bench.at(due[index])}"
      }
    }

    lines.add("{start} {planned.length}s item{index} {mark_of(index)} {steps_of(planned)}\n")
  }

  (lines, due)
}

fn run_to_the_end(edit bench: Bench) {
  for _ in 0..300 {
    bench.run(1000)
    if bench.log.last()?.ends_with("nothing is left in the schedule") == true { return }
  }

  panic("the night never ended")
}

// Each stretch that the log says an item was on air, as its start, its end and the item's frame.
fn logged_stretches(bench: Bench, name: Str) -> List<(Int, Int, Int)> {
  changes = bench.log
    .map(line => line.words().map(word => Text(word)))
    .filter(words => words[1] == "play" or words[1] == "filler")
  var stretches = List<(Int, Int, Int)>()
  for index, words in changes {
    if words[1] != "play" or words[2] != name { continue }
    stretches.push(
      (
        words[0].to_int() else panic("it's a time"),
        changes[index + 1][0].to_int() else panic("it's a time"),
        time.parse_duration(words[4])?.ms() else panic("it's a position"),
      )
    )
  }

  stretches
}

test "whatever the players do, the rules hold" (night: Night) {
  set_time_limit(120s)
  (lines, due) = write_out(night)
  var bench = Bench.new(lines)
  run_to_the_end(edit bench)
  expect bench.running() == 0

  // Only the ends of fades are ever silent.
  expect bench.heard.chunks(100).all(chunk => chunk.any(frame => not frame.is_silent()))

  for index, planned in night {
    log = bench.log_of("item{index}")
    stretches = logged_stretches(bench, "item{index}")

    // What the log says was on air really was, apart from the fades, in order and only once.
    var heard = 0
    for (start, end, position) in stretches {
      expect position == heard
      for ms in start + 10..end - 500 {
        expect bench.heard_at(ms) == (mark_of(index), position + ms - start)
      }

      heard += end - start
    }

    expect log.contains(" aired {time.format_duration(Duration.from_ms(heard))} of ")
    is_reliable = planned.behavior is :good | :endless | :live
    if planned.role is :expendable {
      if is_reliable and heard < planned.length * 1000 {
        expect log.contains(": it's expendable, and ")
      }
    } else {
      expect not log.contains(" cut item")
      if is_reliable { expect heard == planned.length * 1000 }
    }

    if is_reliable and due.get(index) is some(ms) { expect stretches[0].0 == ms }
  }
}

type Upset = crash(outage: Seconds) | reload

test "no audio airs twice, whenever it crashes or reloads" (
  night: Night,
  upsets: List<(Seconds, Upset)>,
) {
  set_time_limit(120s)
  (lines, _) = write_out(night)
  var bench = Bench.new(lines)
  for (delay, upset) in upsets {
    bench.run(delay * 740)
    match upset {
      :crash(outage) => bench.crash(lines, outage * 460)
      :reload => bench.station.load(schedule_of(lines))
    }
  }

  run_to_the_end(edit bench)
  for index, planned in night {
    expect bench.log_of("item{index}")
        .lines()
        .count(line => line.contains(" end ") or line.contains(" cut "))
      <= 1

    // A slow player that's started again can't skip ahead, and is taken for a live one.
    if planned.behavior is not :good | :short | :endless | :dies { continue }
    var latest = -1
    for at in 1..bench.heard.size {
      (before, frame) = (bench.heard[at - 1], bench.heard[at])
      if frame.left != mark_of(index) or before.left != frame.left { continue }
      expect frame.right > latest
      latest = Int(frame.right)
    }
  }
}
