// Joins players' audio and filler without clicks.
import ./audio { Frame, Rate }
import ./filler { Filler }
import ./silence { Silence }

// A new source starts from the last frame of the old one, so that the wave has no step in it.
const blend = 10ms

// Filler comes in gently, so a short gap doesn't make a blip.
const filler_fade_in = 250ms

// An item fades out for this long before it's cut or paused.
const fade_out = 500ms

// A longer silence from the players is dead air.
pub const max_silence = 10s

pub type Mixer {
  rate: Rate,
  filler: Filler,
  filler_at: Size = 0,
  last: Frame = Frame { left: 0, right: 0 },
  before_switch: Frame = Frame { left: 0, right: 0 },
  since_switch: Size = 0,
  silence: Silence,  // In the players' audio, whichever items it came from.
}

pub fn Mixer.new(rate: Rate, take filler: Filler) -> Mixer {
  Mixer { rate, filler, silence: Silence.new(rate) }
}

// Returns the frame that's `done` steps of `total` along the way from one frame to another.
fn between(from: Frame, to: Frame, done: Int, total: Int) -> Frame {
  if done >= total { return to }
  Frame {
    left: i16((Int(from.left) * (total - done) + Int(to.left) * done) / total),
    right: i16((Int(from.right) * (total - done) + Int(to.right) * done) / total),
  }
}

// What's mixed from now on comes from another source.
pub fn Mixer.switch(edit self) { (@before_switch, @since_switch) = (@last, 0) }

fn Mixer.fade_in(edit self, frame: Frame, fade_frames: Int) -> Frame {
  @since_switch += 1
  @last = between(@before_switch, frame, @since_switch, fade_frames)
  @last
}

pub fn Mixer.add_filler(edit self, count: Size, edit out: List<Frame>) {
  claim out.size == old out.size + count

  fade_frames = @rate.frames(filler_fade_in)
  for done in 0..count {
    invariant out.size == old out.size + done

    out.push(@fade_in(@filler.frames[@filler_at], fade_frames))
    @filler_at = (@filler_at + 1) % @filler.frames.size
  }

  // Listeners have heard a sound. But a silence that's being covered lasts until a player has one.
  if @since_switch >= fade_frames and not @is_dead_air() { @silence.end() }
}

// `cut_in` is how soon after the first of these frames the item has to go off air unfinished.
pub fn Mixer.add_item(edit self, frames: [Frame], cut_in: Int?, edit out: List<Frame>) {
  claim out.size == old out.size + frames.size

  (blend_frames, fade_frames) = (@rate.frames(blend), @rate.frames(fade_out))
  for done, frame in frames {
    faded = if cut_in is some(time) {
      between(Frame { left: 0, right: 0 }, frame, time - done, fade_frames)
    } else {
      frame
    }

    out.push(@fade_in(faded, blend_frames))
  }
}

// Listens to a player's next frames.
pub fn Mixer.listen(edit self, frames: [Frame]) {
  for frame in frames { @silence.listen(frame) }
}

// Ends the silence at once if the `frames` just listened to begin a sound that those `coming` after
// them complete. That way a show that follows a dead line doesn't lose its first moments.
pub fn Mixer.listen_ahead(edit self, frames: [Frame], coming: [Frame]) {
  if frames.all(frame => frame.is_silent()) { return }
  var later = copy @silence
  for frame in coming { later.listen(frame) }
  if not later.is_longer_than(max_silence) { @silence.end() }
}

// Whether the frames that it last listened to would be dead air.
pub fn Mixer.is_dead_air(self) -> Bool { @silence.is_longer_than(max_silence) }
