// Mixes a row's columns eight at a time.
//
// Eight stretched pixels come from a short run of source pixels, so they can be picked out of a few
// vectors by shuffles, which is several times faster than loading each one.

import ./blocks { Block, BlockSum, Lanes, load, store }
import ./filter { Filter }

// How many source pixels a block can choose from, which is enough to shrink to a quarter.
pub const reach = 32

// A filter, laid out in blocks of eight pixels.
pub type Shuffles {
  taps: Size,
  largest_offset: u32 = 0,

  // Each block's first source pixel, and how far past that each of its pixels starts.
  starts: List<u32> = [],
  offsets: List<Block> = [],

  // `taps` of these for each block.
  weights: List<Lanes> = [],
}

// Returns none if the filter shrinks too much.
pub fn Shuffles.of(filter: Filter) -> Shuffles? {
  if filter.taps > reach { return none }

  var shuffles = Shuffles { taps: filter.taps }
  for first in 0..filter.starts.size by 8 {
    var offsets = [u32(0); 8]
    shuffles.weights.grow_by(filter.taps, [u16(0); 16])
    for k in 0..min(filter.starts.size - first, 8) {
      offsets[k] = filter.starts[first + k] - filter.starts[first]
      if offsets[k] >= reach { return none }

      shuffles.largest_offset = max(shuffles.largest_offset, offsets[k])
      for tap, weight in filter.weights_of(first + k) {
        edit lanes = shuffles.weights[first / 8 * filter.taps + tap]
        (lanes[2 * k], lanes[2 * k + 1]) = (weight, weight)
      }
    }

    shuffles.starts.push(filter.starts[first])
    shuffles.offsets.push(offsets)
  }

  shuffles
}

// Fills `stretched` with whole blocks, beginning with block `first`. `source` begins at that
// block's first source pixel, and needs `reach` pixels of padding, whose values don't matter.
pub simd fn Shuffles.mix(self, source: [u32], first: Size, edit stretched: [u32]) {
  match (@largest_offset / 8, @taps) {
    // The commonest numbers of taps are written out so that their loops are unrolled.
    (0, 2) => @mix_from<1>(2, source, first, edit stretched)
    (1, 2) => @mix_from<2>(2, source, first, edit stretched)
    (1, 3) => @mix_from<2>(3, source, first, edit stretched)
    else => @mix_from<4>(@taps, source, first, edit stretched)
  }
}

inline fn Shuffles.mix_from<vectors>(
  self,
  taps: Size,
  source: [u32],
  first: Size,
  edit stretched: [u32],
) {
  origin = Int(@starts[first])
  for block in 0..stretched.size / 8 {
    (start, offsets) = (Int(@starts[first + block]) - origin, @offsets[first + block])
    var sum = BlockSum {}
    for tap in 0..taps {
      sum.add(pick<vectors>(source, start + tap, offsets), @weights[(first + block) * taps + tap])
    }

    store(edit stretched, 8 * block, sum.mean())
  }
}

// Returns `source[at + offset]` for each offset. They're all less than `8 * vectors`.
inline fn pick<vectors>(source: [u32], at: Size, offsets: Block) -> Block {
  var picked = [u32(0); 8]
  for vector in 0..vectors {
    choices = load(source, at + 8 * vector)
    var shuffled = [u32(0); 8]
    for k in 0..8 { shuffled[k] = choices[Int(offsets[k] & 7)] }
    for k in 0..8 {
      picked[k] = if offsets[k] >= u32(8 * vector) { shuffled[k] } else { picked[k] }
    }
  }

  picked
}
