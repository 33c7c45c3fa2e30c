// Works out which source pixels make up each stretched pixel, along one axis.
//
// A stretched pixel is the mean of the source under a box around its center. The box is as wide as
// a source pixel or a stretched one, whichever is wider. That's linear interpolation when
// enlarging, and an average by area when shrinking, which skips no thin line until it shrinks by
// more than 256 times. Where the box hangs over the source's end, the last pixel stands in, so a
// window's edge never fades into a seam.

must not panic

import ../geometry { Length, ModeLength }

// Each pixel's weights add up to this, so a weighted sum of channels fits in 16 bits.
pub const full_weight = 256

// The longest window at the largest scale fits.
pub type StretchedLength = Int where 1 <= it <= 1 << 47

// Pixel i is made of `taps` source pixels in a row, beginning at `starts[i]`.
pub type Filter { pub readonly taps: Length, pub readonly starts: List<u32>, weights: List<u16> }
  where 1 <= starts.size < 1 << 16 and weights.size == starts.size * taps
  claim every pixel in 0..@starts.size { is_whole(@weights[pixel * @taps..(pixel + 1) * @taps]) }
  claim every j in 0..@starts.size {
    every i in 0..j { @starts[i] <= @starts[j] }
  }

// Whether mixing by these weights neither adds light nor loses any.
pub spec fn is_whole(weights: [u16]) -> Bool { weights.sum() == 256 }

pub spec fn Filter.bytes(self) -> Int { 4 * @starts.size + 2 * @weights.size }

pub spec fn Filter.stays_within(self, source: Int) -> Bool {
  every start in @starts { start + @taps <= source }
}

// How many source pixels are under the stretched ones from `first` up to `end`.
pub spec fn Filter.source_length(self, first: Int, end: Int) -> Int {
  require 0 <= first < end <= @starts.size

  @starts[end - 1] + @taps - @starts[first]
}

// Makes the filter for just `count` of the stretched pixels, beginning at `first`, since a window
// can be far larger than the monitor.
pub fn Filter.new(
  source: Length,
  target: StretchedLength,
  first: Size,
  count: ModeLength,
) -> Filter {
  require first + count <= target

  claim result.starts.size == count and result.stays_within(source)
  claim result.taps == taps_needed(source, target)
  claim if source < target { result.source_length(0, count) <= count + 1 }

  taps = taps_needed(source, target)
  var starts = List<u32>(), weights = List<u16>()

  // In these units every center and edge is at a whole number.
  (source_pixel, target_pixel) = (2 * target, 2 * source)
  box = max(source_pixel, target_pixel)
  first_edge = i128(first) * target_pixel + (target_pixel - box) / 2

  // The box begins `offset` units into the source pixel `index`.
  var index = Int(first_edge.floor_div(source_pixel))
  var offset = Int(first_edge.floor_mod(source_pixel))
  for done in 0..count {
    invariant starts.size == done and weights.size == done * taps
    invariant 0 <= offset < source_pixel and index >= -1
    invariant index * source_pixel + offset == first_edge + done * target_pixel

    // The starts never go backward. Without this, the proof takes a long search.
    invariant every each in starts { each <= index.clamp(0, source - taps) }
    invariant if source < target and done > 0 { index <= starts[0] + done }

    prove index < source
    start = index.clamp(0, source - taps)
    starts.push(u32(start))

    // Rounding the running total, and not each weight, makes the weights add up exactly.
    spec earlier = weights
    var given = 0
    for tap in 1..taps {
      invariant weights.size == earlier.size + tap - 1 and weights[..earlier.size] == earlier
      invariant given == weights[earlier.size..].sum() and 0 <= given <= full_weight

      total = share((start + tap - index) * source_pixel - offset, box)
      weights.push(u16(total - given))
      given = total
    }

    weights.push(u16(full_weight - given))
    index += (offset + target_pixel) / source_pixel
    offset = (offset + target_pixel) % source_pixel
  }

  Filter { taps, starts, weights }
}

// Returns the weight of the part of a box that's within `distance` of where it begins.
inline fn share(distance: Int, box: Int) -> Int {
  require 1 <= box <= 1 << 48

  claim 0 <= result <= full_weight

  (distance.clamp(0, box) * full_weight + box / 2) / box
}

pub fn Filter.weights_of(self, pixel: Size) -> [u16] {
  require pixel < @starts.size

  claim result.size == @taps and is_whole(result)

  @weights[pixel * @taps..(pixel + 1) * @taps]
}

// Returns the most source pixels that one box can touch.
pub fn taps_needed(source: Length, target: StretchedLength) -> Length {
  claim result <= source

  if source < target { return min(source, 2) }

  // A box begins a multiple of gcd / target of the way into a source pixel.
  (source + target - source.gcd(target)).ceil_div(target)
}
