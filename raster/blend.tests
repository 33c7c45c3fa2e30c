fn plain_blend(front: u32, back: u32) -> u32 {
  var pixel = u32(0)
  for shift in [0, 8, 16, 24] {
    behind = (Int((back >> shift) & 255) * (255 - Int(front >> 24)) + 127) / 255
    pixel |= u32(min(Int((front >> shift) & 255) + behind, 255)) << shift
  }

  pixel
}

test "a row is blended as its pixels would be, one channel at a time" (pairs: [(u32, u32)]) {
  var row = pairs.map(pair => pair.1)
  blend_row(pairs.map(pair => pair.0), edit row)
  expect row == pairs.map(((front, back)) => plain_blend(front, back))
}

test "every level is rounded correctly under every alpha" {
  grays = List.filled_by(256, level => u32(level) * 0x0101_0101)
  for alpha in 0..256 {
    var row = copy grays
    blend_row(List.filled(256, u32(alpha) << 24), edit row)
    expect row == grays.map(gray => plain_blend(u32(alpha) << 24, gray))
  }
}

test "an opaque pixel is untouched, and a clear one changes nothing" (color: u32, back: u32) {
  var row = [back; 11]
  blend_row([u32(0); 11], edit row)
  expect row == [back; 11]

  opaque = [color | 0xff00_0000; 11]
  blend_row(opaque, edit row)
  expect row == opaque
}
