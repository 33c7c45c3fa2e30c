// A slow, plain version of the package, which calls none of its code.

import random

// The part of stretched pixel `at`, in 256ths, that comes from source pixels before `edge`.
fn share_before(edge: Int, at: Int, source: Int, target: Int) -> Int {
  if edge == 0 { return 0 }
  if edge == source { return 256 }

  radius = i128(max(source, target))
  center = (2 * i128(at) + 1) * source
  covered = (2 * i128(edge) * target - (center - radius)).clamp(0, 2 * radius)
  Int((256 * covered + radius) / (2 * radius))
}

pub fn weight(index: Int, at: Int, source: Int, target: Int) -> Int {
  share_before(index + 1, at, source, target) - share_before(index, at, source, target)
}

pub fn channel(pixel: u32, index: Int) -> Int { Int((pixel >> (8 * index)) & 255) }

// Returns pixel `at` of a line of pixels that's stretched to the length `target`.
fn resample(line: [u32], at: Int, target: Int) -> u32 {
  var sums = [128; 4]
  for index, pixel in line {
    share = weight(index, at, line.size, target)
    for c in 0..4 { sums[c] += share * channel(pixel, c) }
  }

  u32([0, 1, 2, 3].sum(c => (sums[c] / 256) << (8 * c)))
}

// Returns the pixels from `left` up to `right` in row `y` of a stretched picture.
pub fn stretched_row(
  rows: [List<u32>],
  width: Int,
  height: Int,
  y: Int,
  left: Int,
  right: Int,
) -> List<u32> {
  line = List.filled_by(rows[0].size, x => resample(rows.map(row => row[x]), y, height))
  List.filled_by(right - left, x => resample(line, left + x, width))
}

pub fn noise(count: Size, seed: u32) -> List<u32> {
  var rng = random.new(seed)
  List.filled_by(count, _ => u32(rng.below(1 << 32)))
}
