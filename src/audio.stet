// The stream's format: signed 16-bit little-endian stereo. Bytes become whole frames as they come
// in, and bytes again only as they go out, so nothing in between can split a sample.

pub const frame_bytes = 4

// One sample for each channel.
pub data Frame { left: i16, right: i16 }

// Whether it's below -60 dB, which takes in the dither of an empty recording.
pub fn Frame.is_silent(self) -> Bool { -32 <= @left <= 32 and -32 <= @right <= 32 }

pub type Hertz = Int where 1000 <= it <= 192_000

// Converts between time and frames. A frame's number counts from the start of 1970, so the
// stream's position is also the time of day.
pub data Rate { hertz: Hertz }

pub spec fn frames_in(micros: Int, hertz: Int) -> Int { (micros * hertz).floor_div(1_000_000) }

// Rounds down, so items that fit between two times still fit when they're counted in frames.
pub fn Rate.frames(self, time: Duration) -> Int {
  claim result == frames_in(time.micros(), @hertz)

  micros = time.micros()
  micros.floor_div(1_000_000) * @hertz + micros.floor_mod(1_000_000) * @hertz / 1_000_000
}

// Rounds up, so that `frames` gives the same count back.
pub fn Rate.duration(self, frames: Int) -> Duration {
  1s * frames.floor_div(@hertz) + 1us * (frames.floor_mod(@hertz) * 1_000_000).ceil_div(@hertz)
}

pub fn Rate.frame_at(self, time: Moment) -> Int { @frames(time - Moment.epoch()) }
pub fn Rate.moment(self, frame: Int) -> Moment { Moment.epoch() + @duration(frame) }

spec fn sample_value(low: u8, high: u8) -> Int {
  Int(low) + 256 * Int(high) - (if high >= 128 { 65_536 } else { 0 })
}

// Whether `frame` is the one at that index of a stream of bytes.
spec fn is_frame_of(frame: Frame, stream: [u8], index: Int) -> Bool {
  at = 4 * index
  0 <= at
    and at + 4 <= stream.size
    and frame.left == sample_value(stream[at], stream[at + 1])
    and frame.right == sample_value(stream[at + 2], stream[at + 3])
}

fn read_sample(low: u8, high: u8) -> i16 {
  claim result == sample_value(low, high)

  value = Int(low) + 256 * Int(high)
  i16(if value >= 32_768 { value - 65_536 } else { value })
}

// Returns the whole frames in `bytes`.
pub fn decode(bytes: [u8]) -> List<Frame> {
  claim result.size == bytes.size / 4
  claim every index, frame in result { is_frame_of(frame, bytes, index) }

  List.filled_by(bytes.size / frame_bytes, index => {
    at = index * frame_bytes
    Frame {
      left: read_sample(bytes[at], bytes[at + 1]),
      right: read_sample(bytes[at + 2], bytes[at + 3]),
    }
  })
}

fn sample_bytes(sample: i16) -> (u8, u8) {
  claim sample_value(result.0, result.1) == sample

  value = if sample < 0 { Int(sample) + 65_536 } else { Int(sample) }
  (u8(value % 256), u8(value / 256))
}

pub fn encode(frames: [Frame]) -> List<u8> {
  claim result.size == 4 * frames.size
  claim every index, frame in frames { is_frame_of(frame, result, index) }

  var bytes = List<u8>()
  for frame in frames {
    (left, right) = (sample_bytes(frame.left), sample_bytes(frame.right))
    bytes.extend([left.0, left.1, right.0, right.1])
  }

  bytes
}

// Decodes a stream whose pieces can end anywhere, even in the middle of a sample.
pub type Decoder { partial: List<u8> = [] }
  claim @partial.size < 4

pub fn Decoder.new() -> Decoder { Decoder {} }

pub fn Decoder.push(edit self, piece: [u8]) -> List<Frame> {
  // Each byte is either in its own place in a frame, or kept for the next piece.
  claim every index, frame in result { is_frame_of(frame, old @partial + piece, index) }
  claim @partial == (old @partial + piece)[4 * result.size..]

  bytes = @partial + piece
  frames = decode(bytes)
  @partial = copy bytes[frames.size * frame_bytes..]
  frames
}
