// Works out which source pixels make up each stretched pixel, along one axis.
//
// A stretched pixel is the mean of the source under a box around its center. The box is as wide as
// a source pixel or a stretched one, whichever is wider. That's linear interpolation when
// enlarging, and an average by area when shrinking, which doesn't skip thin lines. Where the box
// hangs over the source's end, the last pixel stands in, so a window's edge never fades into a
// seam.

import ../geometry { Length }

// Each pixel's weights add up to this, so a weighted sum of channels fits in 16 bits.
pub const full_weight = 256

// The longest window at the largest scale fits.
pub type StretchedLength = Int where 1 <= it <= 1 << 47

// Pixel i is made of `taps` source pixels in a row, beginning at `starts[i]`.
pub type Filter { pub readonly taps: Size, pub readonly starts: List<u32>, weights: List<u16> }

// Makes the filter for just `count` of the stretched pixels, beginning at `first`, since a window
// can be far larger than the monitor.
pub fn Filter.new(source: Length, target: StretchedLength, first: Size, count: Size) -> Filter {
  require first + count <= target

  taps = taps_needed(source, target)
  var starts = List<u32>(), weights = List<u16>()

  // In these units every center and edge is at a whole number.
  (source_pixel, target_pixel) = (2 * target, 2 * source)
  box = max(source_pixel, target_pixel)
  first_edge = i128(first) * target_pixel + (target_pixel - box) / 2

  // The box begins `offset` units into the source pixel `index`.
  var index = Int(first_edge.floor_div(source_pixel))
  var offset = Int(first_edge.floor_mod(source_pixel))
  for _ in 0..count {
    start = index.clamp(0, source - taps)
    starts.push(u32(start))

    // Rounding the running total, and not each weight, makes the weights add up exactly.
    var given = 0
    for tap in 1..taps {
      covered = ((start + tap - index) * source_pixel - offset).clamp(0, box)
      total = (covered * full_weight + box / 2) / box
      weights.push(u16(total - given))
      given = total
    }

    weights.push(u16(full_weight - given))
    index += (offset + target_pixel) / source_pixel
    offset = (offset + target_pixel) % source_pixel
  }

  Filter { taps, starts, weights }
}

pub fn Filter.weights_of(self, pixel: Size) -> [u16] {
  @weights[pixel * @taps..(pixel + 1) * @taps]
}

// Returns the most source pixels that one box can touch.
fn taps_needed(source: Length, target: StretchedLength) -> Size {
  if source < target { return min(source, 2) }

  // A box begins a multiple of gcd / target of the way into a source pixel.
  (source + target - source.gcd(target)).ceil_div(target)
}
