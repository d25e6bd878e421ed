// Filler is a loop that's held in memory, so it can't stall as a player can.
import math { tau }
import ./audio { Frame, Rate }
import ./silence { Silence }

// Filler with a longer gap would be dead air itself.
const max_gap = 2s

pub type Filler { pub readonly frames: List<Frame> }
  claim @frames.size > 0

pub table Problem | message: LogLine {
  partial_frame   | "it isn't a whole number of 16-bit stereo frames"
  silent          | "it's silent, or has a silence of over two seconds"
}

pub fn Filler.from_bytes(bytes: [u8], rate: Rate) -> Filler {
  if bytes.size % audio.frame_bytes != 0 { fail Problem.partial_frame }
  frames = audio.decode(bytes)

  if frames.is_empty() { fail Problem.silent }

  // A silence can run on as the loop comes round, and a short loop has to come round many times.
  var silence = Silence.new(rate)
  for at in 0..frames.size + rate.frames(2 * max_gap) {
    silence.listen(frames[at % frames.size])
    if silence.is_longer_than(max_gap) { fail Problem.silent }
  }

  Filler { frames }
}

// In semitones from the A at 220 Hz, these spell the chords Am, F, C and G.
const melody = [0, 3, 7, 12, -4, 0, 3, 8, -2, 3, 7, 10, -2, 2, 5, 10]

// Eight seconds of soft chimes.
pub fn Filler.built_in(rate: Rate) -> Filler {
  note_frames = rate.hertz / 2
  var frames = List<Frame>()
  for index, semitones in melody {
    pitch = 220.0 * F64(2).pow(F64(semitones) / 12.0)
    for frame in 0..note_frames {
      progress = F64(frame) / F64(note_frames)
      loudness = 7000.0 * min(progress * 30.0, 1.0) * (1.0 - progress).pow(1.5)
      phase = tau * pitch * F64(frame) / F64(rate.hertz)
      level = (loudness * (phase.sin() + 0.2 * (2.0 * phase).sin())).to_int_clamped(-32_767, 32_767)
      (near, far) = (i16(level), i16(level * 2 / 3))
      frames.push(
        if index % 2 == 0 {
          Frame { left: near, right: far }
        } else {
          Frame { left: far, right: near }
        }
      )
    }
  }

  if frames.is_empty() { panic("the melody has notes") }
  Filler { frames }
}
