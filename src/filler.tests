const rate = Rate { hertz: 1000 }

fn sound(count: Size) -> List<u8> { List.filled(count * 4, u8(9)) }
fn silence(count: Size) -> List<u8> { List.filled(count * 4, u8(0)) }

expect Filler.from_bytes(sound(1), rate).frames.size == 1
expect Filler.from_bytes(sound(20) + silence(2000), rate).frames.size == 2020
expect Filler.from_bytes(sound(20) + silence(2001) + sound(20), rate) fails :silent
expect Filler.from_bytes(silence(1001) + sound(20) + silence(1000), rate) fails :silent
expect Filler.from_bytes(silence(1), rate) fails :silent
expect Filler.from_bytes(sound(1) + silence(999), rate) fails :silent
expect Filler.from_bytes([], rate) fails :silent
expect Filler.from_bytes([9, 9, 9, 9, 9, 9], rate) fails :partial_frame

test "the built-in filler meets the rules for a file, and loops without a click" {
  telephone = Rate { hertz: 8000 }
  frames = copy Filler.built_in(telephone).frames
  expect Filler.from_bytes(audio.encode(frames), telephone).frames.size == 64_000
  expect frames[0].is_silent() and frames[63_999].is_silent()
}
