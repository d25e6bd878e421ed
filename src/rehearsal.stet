// A player for rehearsals, which writes a tone and then misbehaves to order.
import io
import math { tau }
import tasks
import ./audio { Frame, Rate }

pub type Finale = finish | hang | trickle | die

fn tone(pitch: Int, rate: Rate, from: Int, count: Size) -> List<u8> {
  audio.encode(List.filled_by(count, offset => {
    cycles = F64((from + offset) * pitch % rate.hertz) / F64(rate.hertz)
    level = i16((8000.0 * (tau * cycles).sin()).to_int_clamped(-8000, 8000))
    Frame { left: level, right: level }
  }))
}

// Returns the exit code.
pub fn play(pitch: Int, length: Duration, finale: Finale, rate: Rate) -> u8 {
  total = rate.frames(length)
  for from in 0..total by 4096 {
    io.write_stdout(tone(pitch, rate, from, min(total - from, 4096)))
  }

  match finale {
    :finish => {}
    :hang => { _ = tasks.sleep(forever) }
    :trickle => {
      var from = total
      while tasks.sleep(100ms) is :woke {
        io.write_stdout(tone(pitch, rate, from, rate.frames(25ms)))
        from += rate.frames(25ms)
      }
    }
    :die => {
      io.write_stdout([0x7f])
      return io.report(1, "dying in the middle of a sample, as asked")
    }
  }

  0
}

expect audio.decode(tone(250, Rate { hertz: 1000 }, 1, 4)).map(frame => frame.left)
  == [8000, 0, -8000, 0]
