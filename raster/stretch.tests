import ../tests/model

type Width = Int where 1 <= it <= 150
type Height = Int where 1 <= it <= 7

fn stretched(buffer: Buffer, width: Int, height: Int, left: Int = 0) -> List<List<u32>> {
  area = Area { left: 0, top: 0, right: width, bottom: height }
  stretch = Stretch(buffer, area, area)
  var scratch = Scratch {}, rows = List<List<u32>>()
  for y in 0..height {
    stretch.row(y, left, width, edit scratch, row => rows.push(copy row))
  }

  rows
}

fn expect_as_model(source: (Length, Length), target: (Length, Length), left: Int, seed: u32) {
  pixels = model.noise(source.0 * source.1, seed)
  rows = pixels.chunks(source.0).map(row => copy row)
  expected =
    List.filled_by(target.1, y => model.stretched_row(rows, target.0, target.1, y, left, target.0))
  expect stretched(Buffer(pixels, source.0, source.1, :argb), target.0, target.1, left) == expected
}

test "it agrees with the model" (
  source: (Width, Height),
  target: (Width, Height),
  left: u8,
  seed: u32,
) {
  expect_as_model(source, target, Int(left) % target.0, seed)
}

test "it agrees with the model at each ratio from 1/29 to 5" {
  height = each(2, 5)
  for width in 1..=145 {
    expect_as_model((width, 3), (29, height), width % 11, u32(width))
  }
}

test "it agrees with the model when a long buffer is shrunk by hundreds of times" {
  short = each(1, 3)
  expect_as_model((5003, 2), (11, short), each(0, 9), 1)
  expect_as_model((2, 5003), (short, 11), 0, 2)
}

test "a flat color stays that color, right to the edge" (
  source: (Width, Height),
  target: (Width, Height),
  color: u32,
) {
  pixels = List.filled(source.0 * source.1, color)
  rows = stretched(Buffer(pixels, source.0, source.1, :argb), target.0, target.1)
  expect rows == List.filled(target.1, List.filled(target.0, color))
}

test "enlarging interpolates" {
  expect stretched(Buffer([0, 200], 2, 1, :xrgb), 4, 1) == [[0, 50, 150, 200]]
}

test "a thin line keeps its brightness when it's shrunk, wherever it is" {
  var pixels = List.filled(80, u32(0))
  pixels[each(0..80)] = 240
  width = each(10, 25, 50, 60)
  total = stretched(Buffer(pixels, 80, 1, :xrgb), width, 1)[0].sum(pixel => Int(pixel))
  expect (total - 3 * width).abs() <= 1
}
