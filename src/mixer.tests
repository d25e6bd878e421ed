fn steady(level: i16, count: Size) -> List<Frame> {
  List.filled(count, Frame { left: level, right: level })
}

fn new_mixer() -> Mixer {
  rate = Rate { hertz: 1000 }
  Mixer.new(rate, Filler.from_bytes(audio.encode(steady(500, 2) + steady(600, 1)), rate))
}

test "an item starts from where the last one left off, and is then untouched" {
  var mixer = new_mixer(), out = List<Frame>()
  mixer.add_item(steady(30_000, 20), none, edit out)
  mixer.switch()
  mixer.add_item(steady(-30_000, 20), none, edit out)
  expect out[19..23].map(frame => frame.left) == [30_000, 24_000, 18_000, 12_000]
  expect out[29..] == steady(-30_000, 11)
}

test "an item fades out before a cut" {
  var mixer = new_mixer(), out = List<Frame>()
  mixer.add_item(steady(1000, 600), 600, edit out)
  expect [100, 350, 599].map(at => out[at].right) == [1000, 500, 2]
}

test "filler fades in, and loops" {
  var mixer = new_mixer(), out = List<Frame>()
  mixer.add_filler(306, edit out)
  expect out[0].left == 2
  expect out[300..].map(frame => frame.left) == [500, 500, 600, 500, 500, 600]
}

test "ten seconds of silence is the most that airs" {
  var mixer = new_mixer()
  mixer.listen(steady(3, 10_000))
  expect not mixer.is_dead_air()
  mixer.listen(steady(0, 1))
  expect mixer.is_dead_air()
  mixer.listen(steady(0, 5) + steady(900, 20))
  expect not mixer.is_dead_air()
}

test "a silence ends with 20 ms of sound within one second, and no less" {
  var mixer = new_mixer()
  mixer.listen(steady(0, 11_000) + steady(33, 10))
  expect mixer.is_dead_air()
  (gap, rest, is_over) = each((980, 10, true), (981, 10, false), (0, 9, false))
  mixer.listen(steady(0, gap) + steady(33, rest))
  expect mixer.is_dead_air() == not is_over
}
