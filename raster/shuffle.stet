// Mixes a row's columns eight at a time.
//
// Eight stretched pixels come from a short run of source pixels, so they can be picked out of a few
// vectors by shuffles, which is several times faster than loading each one.

must not panic

import ./blocks { Block, BlockSum, Lanes, load, store }
import ./filter { Filter }
import ./flat { are_alike, keeps_color }

// How many source pixels a block can choose from, which is enough to shrink to a quarter.
pub const reach = 32

// A filter, laid out in blocks of eight pixels.
pub type Shuffles {
  pub readonly filter: ProofOnly<Filter>,
  taps: Size,
  largest_offset: u32 = 0,

  // Each block's first source pixel, and how far past that each of its pixels starts.
  starts: List<u32> = [],
  offsets: List<Block> = [],

  // `taps` of these for each block.
  weights: List<Lanes> = [],
}
  claim @taps == @filter.taps and @taps <= reach and @largest_offset < reach
  claim @starts.size == @filter.starts.size.ceil_div(8) and @offsets.size == @starts.size
  claim @weights.size == @starts.size * @taps
  claim every block, start in @starts { start == @filter.starts[8 * block] }
  claim every pixel, start in @filter.starts {
    offset = @offsets[pixel / 8][pixel % 8]
    offset <= @largest_offset and @starts[pixel / 8] + offset == start
  }
  claim every pixel in 0..@filter.starts.size { has_weights(@weights, @filter, pixel, @taps) }

pub spec fn Shuffles.bytes(self) -> Int { 4 * @starts.size + 32 * (@offsets.size + @weights.size) }

// Whether the first `count` of a pixel's weights are in both of its lanes.
spec fn has_weights(weights: [Lanes], filter: Filter, pixel: Size, count: Int) -> Bool {
  require pixel < filter.starts.size, count <= filter.taps

  every tap in 0..count {
    weights.get(pixel / 8 * filter.taps + tap) is some(lanes)
      and lanes[2 * (pixel % 8)] == filter.weights_of(pixel)[tap]
      and lanes[2 * (pixel % 8) + 1] == filter.weights_of(pixel)[tap]
  }
}

// Whether `mixed`, which is `x` pixels past the start of block `first`, keeps its source's color.
spec fn Shuffles.keeps(self, source: [u32], first: Int, x: Int, mixed: u32) -> Bool {
  origin = @filter.starts.get(8 * first) else return true
  start = @filter.starts.get(8 * first + x) else return true
  keeps_color(source, start - origin, 1, @filter.taps, mixed)
}

spec fn Shuffles.can_mix(self, source: [u32], first: Size, blocks: Int) -> Bool {
  0 < blocks <= @starts.size - first
    and @filter.source_length(8 * first, 8 * (first + blocks) - 7) + reach <= source.size
}

// Returns none if the filter shrinks too much.
pub fn Shuffles.of(filter: Filter) -> Shuffles? {
  claim if result is some(made) { identical(made.filter, filter) }

  if filter.taps > reach { return none }

  var shuffles = Shuffles { filter: proof_only(filter), taps: filter.taps }
  for first in 0..filter.starts.size by 8 {
    invariant shuffles.starts.size == first / 8 and shuffles.offsets.size == first / 8
    invariant shuffles.weights.size == first / 8 * filter.taps and shuffles.largest_offset < reach
    invariant every block, start in shuffles.starts { start == filter.starts[8 * block] }
    invariant every pixel in 0..min(first, filter.starts.size) {
      offset = shuffles.offsets[pixel / 8][pixel % 8]
      offset <= shuffles.largest_offset
        and shuffles.starts[pixel / 8] + offset == filter.starts[pixel]
    }

    invariant every pixel in 0..min(first, filter.starts.size) {
      has_weights(shuffles.weights, filter, pixel, filter.taps)
    }

    spec largest_before = shuffles.largest_offset
    var offsets = [u32(0); 8]
    shuffles.weights.grow_by(filter.taps, [u16(0); 16])
    for k in 0..min(filter.starts.size - first, 8) {
      invariant largest_before <= shuffles.largest_offset < reach
      invariant every j in 0..k {
        offsets[j] <= shuffles.largest_offset
          and filter.starts[first] + offsets[j] == filter.starts[first + j]
      }

      invariant every pixel in 0..first + k {
        has_weights(shuffles.weights, filter, pixel, filter.taps)
      }

      offsets[k] = filter.starts[first + k] - filter.starts[first]
      if offsets[k] >= reach { return none }

      shuffles.largest_offset = max(shuffles.largest_offset, offsets[k])
      for tap, weight in filter.weights_of(first + k) {
        invariant every pixel in 0..first + k {
          has_weights(shuffles.weights, filter, pixel, filter.taps)
        }

        invariant has_weights(shuffles.weights, filter, first + k, tap)

        edit lanes = shuffles.weights[first / 8 * filter.taps + tap]
        (lanes[2 * k], lanes[2 * k + 1]) = (weight, weight)
      }
    }

    shuffles.starts.push(filter.starts[first])
    shuffles.offsets.push(offsets)
  }

  shuffles
}

// Fills `stretched` with whole blocks, beginning with block `first`. `source` begins at that
// block's first source pixel, and needs `reach` pixels of padding, whose values don't matter.
pub simd fn Shuffles.mix(self, source: [u32], first: Size, edit stretched: [u32]) {
  proved require stretched.size % 8 == 0 and @can_mix(source, first, stretched.size / 8)
  claim every x, pixel in stretched { @keeps(source, first, x, pixel) }

  match (@largest_offset / 8, @taps) {
    // The commonest numbers of taps are written out so that their loops are unrolled.
    (0, 2) => @mix_from<1>(2, source, first, edit stretched)
    (1, 2) => @mix_from<2>(2, source, first, edit stretched)
    (1, 3) => @mix_from<2>(3, source, first, edit stretched)
    else => @mix_from<4>(@taps, source, first, edit stretched)
  }
}

inline fn Shuffles.mix_from<vectors>(
  self,
  taps: Size,
  source: [u32],
  first: Size,
  edit stretched: [u32],
) {
  proved require stretched.size % 8 == 0 and @can_mix(source, first, stretched.size / 8)
  proved require taps == @taps and @largest_offset < 8 * vectors <= reach
  claim every x, pixel in stretched { @keeps(source, first, x, pixel) }

  origin = Int(@starts[first])
  for block in 0..stretched.size / 8 {
    invariant every x in 0..8 * block { @keeps(source, first, x, stretched[x]) }

    spec left = 8 * (first + block)
    spec count = min(@filter.starts.size - left, 8)
    (start, offsets) = (Int(@starts[first + block]) - origin, @offsets[first + block])
    prove 0 <= start and start + taps + reach <= source.size
    prove every k in 0..count {
      offsets[k] <= @largest_offset and start + offsets[k] == @filter.starts[left + k] - origin
    }

    var sum = BlockSum {}
    for tap in 0..taps {
      invariant every k in 0..count {
        if are_alike(source, start + offsets[k], 1, taps) {
          sum.has_only(k, source[start + offsets[k]], @filter.weights_of(left + k)[..tap].sum())
        }
      }

      prove every k in 0..count {
        (lanes, weights) = (@weights[(first + block) * taps + tap], @filter.weights_of(left + k))
        lanes[2 * k] == weights[tap] and lanes[2 * k + 1] == weights[tap]
      } by {
        prove has_weights(@weights, @filter, left + k, taps)
      }

      sum.add(pick<vectors>(source, start + tap, offsets), @weights[(first + block) * taps + tap])
    }

    store(edit stretched, 8 * block, sum.mean())
  }
}

// Returns `source[at + offset]` for each offset. They're all less than `8 * vectors`.
inline fn pick<vectors>(source: [u32], at: Size, offsets: Block) -> Block {
  proved require at + 8 * vectors <= source.size
  claim every k in 0..8 {
    if offsets[k] < 8 * vectors { result[k] == source[at + offsets[k]] }
  }

  var picked = [u32(0); 8]
  for vector in 0..vectors {
    choices = load(source, at + 8 * vector)
    var shuffled = [u32(0); 8]
    for k in 0..8 { shuffled[k] = choices[Int(offsets[k] & 7)] }
    for k in 0..8 {
      picked[k] = if offsets[k] >= u32(8 * vector) { shuffled[k] } else { picked[k] }
    }
  }

  picked
}
