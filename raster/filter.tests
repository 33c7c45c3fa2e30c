import ../tests/model

// Lists a pixel's weight for every source pixel.
fn spread(filter: Filter, pixel: Size, source: Length) -> List<Int> {
  List.filled_by(
    source,
    index => Int(filter.weights_of(pixel).get(index - filter.starts[pixel]) else 0),
  )
}

fn all_weights(source: Length, target: StretchedLength) -> List<List<Int>> {
  filter = Filter(source, target, 0, target)
  List.filled_by(target, pixel => spread(filter, pixel, source))
}

test all_weights {
  2, 2 => [[256, 0], [0, 256]]
  2, 4 => [[256, 0], [192, 64], [64, 192], [0, 256]]
  1, 2 => [[256], [256]]
  3, 2 => [[171, 85, 0], [0, 85, 171]]
  4, 1 => [[64, 64, 64, 64]]
}

test "small filters agree with the model" {
  for source in 1..=24 {
    for target in 1..=24 {
      for at, weights in all_weights(source, target) {
        expect weights == List.filled_by(source, index => model.weight(index, at, source, target))
      }
    }
  }
}

test "so does any part of a long one" (size: u8, target: StretchedLength, skipped: Size) {
  (source, first) = (Int(size) + 1, skipped % target)
  filter = Filter(source, target, first, min(target - first, 3))
  for pixel in 0..filter.starts.size {
    expected = List.filled_by(source, index => model.weight(index, first + pixel, source, target))
    expect spread(filter, pixel, source) == expected
  }
}

test "the largest lengths don't overflow" {
  filter = Filter(0x7fff_ffff, 1 << 47, (1 << 47) - 1, 1)
  expect filter.starts == [0x7fff_fffd] and filter.weights_of(0) == [0, 256]
}
