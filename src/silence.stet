// Measures a silence. A click doesn't end one: that takes `min_sound`, in all, within one second.
import ./audio { Frame, Rate }

const min_sound = 20ms

pub type Silence {
  rate: Rate,
  time: Size = 0,                 // The frames since it began, or 0 if there's none.
  sounds: Deque<Size> = Deque(),  // Which of them had sound, in the last second.
}

pub fn Silence.new(rate: Rate) -> Silence { Silence { rate } }

pub fn Silence.end(edit self) {
  @time = 0
  @sounds.clear()
}

// Hears the next frame.
pub fn Silence.listen(edit self, frame: Frame) {
  if @time == 0 and not frame.is_silent() { return }
  @time += 1
  if @sounds.first() == @time - @rate.hertz { @sounds.pop_front() }
  if frame.is_silent() { return }
  @sounds.push_back(@time)
  if @sounds.size >= @rate.frames(min_sound) { @end() }
}

// The sound that may be about to end it isn't counted.
pub fn Silence.is_longer_than(self, limit: Duration) -> Bool {
  @time - @sounds.size > @rate.frames(limit)
}
