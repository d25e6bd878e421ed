// Drawn patterns of sound and silence, at a frame a millisecond. They're judged by what it takes to
// end a silence: 20 ms of sound, in all, within one second.
import random
import ./audio { Frame, Rate }
import ./bench { Bench }
import ./filler { Filler }

// Returns whether each frame has sound, for a few short bursts and the silences after them.
fn draw_pattern(seed: Int) -> List<Bool> {
  var rng = random.new(u32(seed)), sounds = List<Bool>()
  for _ in 0..=rng.below(4) {
    sounds.grow_by(1 + rng.below([3, 12, 30][rng.below(3)]), true)
    sounds.grow_by(20 + rng.below([200, 1200, 2400, 14_000][rng.below(4)]), false)
  }

  sounds
}

fn repeated(sounds: [Bool], size: Size) -> List<Bool> {
  List.filled_by(size, ms => sounds[ms % sounds.size])
}

// Returns the first and last frame of each 20 ms of sound that comes within one second.
fn audible_spans(sounds: [Bool]) -> List<(Int, Int)> {
  times = List.filled_by(sounds.size, ms => ms).filter(ms => sounds[ms])
  spans = List.filled_by(max(times.size - 19, 0), n => (times[n], times[n + 19]))
  spans.filter(((first, last)) => last - first < 1000)
}

test "filler covers just when a player has gone ten seconds without being audible" {
  set_time_limit(120s)
  sounds = repeated(draw_pattern(each(0..150)), 26_000)
  runs = sounds.chunks_by(is_sound => is_sound)
  steps = runs.map(run => "{if run[0] { "faint" } else { "silence" }}:{run.size}")
  var bench = Bench.new("22:00:01 26s a 100 {steps.join(" ")}")
  bench.run(26_000)
  spans = audible_spans(sounds)

  // The station judges a tick at a time, and may listen 100 ms ahead.
  for ms in 0..25_000 by 20 {
    if bench.entries.last_where(entry => entry.at <= bench_time(ms))?.event == :filler {
      expect ms >= 9980 and not spans.any(((first, last)) => ms - 9860 <= first and last < ms + 20)
    } else {
      expect ms < 10_040 or spans.any(((_, last)) => ms - 10_040 <= last < ms + 120)
    }
  }
}

fn bench_time(ms: Int) -> Moment { bench.at(1000 + ms) }

test "a filler file is refused just when its loop goes two seconds without being audible" {
  sounds = draw_pattern(each(0..500))
  frames = sounds.map(is_sound => if is_sound { bench.faint } else { Frame { left: 0, right: 0 } })
  spans = audible_spans(repeated(sounds, 2 * sounds.size + 4000))
  _ = Filler.from_bytes(audio.encode(frames), Rate { hertz: 1000 }) catch _ {
    expect spans.is_empty() or any n in 1..spans.size { spans[n].1 - spans[n - 1].0 > 2000 }
    return
  }

  expect not spans.is_empty() and every n in 1..spans.size { spans[n].1 - spans[n - 1].1 <= 2020 }
}
