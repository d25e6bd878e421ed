expect decode([1, 0, 0xff, 0xff, 0, 0x80, 0xff, 0x7f, 9])
  == [Frame { left: 1, right: -1 }, Frame { left: -32_768, right: 32_767 }]

test "frames come back the same, wherever the stream is split" (
  frames: List<Frame>,
  sizes: List<u8>,
) {
  bytes = encode(frames)
  var decoder = Decoder.new(), decoded = List<Frame>(), at = 0
  for size in sizes {
    end = min(at + Int(size) % 7, bytes.size)
    decoded.append(decoder.push(bytes[at..end]))
    at = end
  }

  decoded.append(decoder.push(bytes[at..]))
  expect decoded == frames
}

test "a frame is silent only if both channels are below -60 dB" {
  (quiet, loud) = (i16(each(-32, 0, 32)), i16(each(-32_768, -33, 33, 32_767)))
  expect Frame { left: quiet, right: -quiet }.is_silent()
  expect not Frame { left: loud, right: quiet }.is_silent()
  expect not Frame { left: quiet, right: loud }.is_silent()
}

expect Rate { hertz: 44_100 }.frames(1.5s) == 66_150
expect Rate { hertz: 48_000 }.duration(12) == 250us

test "a frame's time gives the same frame back" (rate: Rate, time: Moment) {
  frame = rate.frame_at(time)
  expect rate.moment(frame) <= time
  expect rate.frame_at(rate.moment(frame)) == frame
}
