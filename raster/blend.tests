import ../tests/model

test "a row is blended as its pixels would be, one channel at a time" (pairs: [(u32, u32)]) {
  var row = pairs.map(pair => pair.1)
  blend_row(pairs.map(pair => pair.0), edit row)
  expect row == pairs.map(((front, back)) => model.blend(front, back))
}

test "every level is rounded correctly under every alpha" {
  grays = List.filled_by(256, level => u32(level) * 0x0101_0101)
  for alpha in 0..256 {
    var row = copy grays
    blend_row(List.filled(256, u32(alpha) << 24), edit row)
    expect row == grays.map(gray => model.blend(u32(alpha) << 24, gray))
  }
}

test "an opaque pixel is untouched, and a clear one changes nothing" (color: u32, back: u32) {
  var row = [back; 11]
  blend_row([u32(0); 11], edit row)
  expect row == [back; 11]

  opaque = [color | 0xff00_0000; 11]
  blend_row(opaque, edit row)
  expect row == opaque
}

test "a faded row is blended as its pixels would be" (
  pairs: [(u32, u32)],
  format: Format,
  opacity: Opacity,
) {
  var row = pairs.map(pair => pair.1)
  blend_faded_row(pairs.map(pair => pair.0), format, opacity, edit row)
  expect row == pairs.map(((front, back)) => model.blend(model.fade(front, format, opacity), back))
}

test "every level is rounded correctly at every opacity" {
  format = each(Format.all)
  grays = List.filled_by(256, level => u32(level) * 0x0101_0101)
  for opacity in 0..256 {
    var row = List.filled(256, u32(0))
    blend_faded_row(grays, format, opacity, edit row)
    expect row == grays.map(gray => model.fade(gray, format, opacity))
  }
}
