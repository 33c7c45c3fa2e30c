// Vectors of eight pixels. Converting between their two forms takes no instructions.

import ./flat { channel }

pub type Block = [u32; 8]

// Each pixel as two 16-bit lanes. `lane & 255` and `lane >> 8` are its channels, with room to be
// multiplied by up to 256.
pub type Lanes = [u16; 16]

pub spec fn pixel_in(lanes: Lanes, k: Int) -> u32 {
  require 0 <= k < 8

  u32(lanes[2 * k]) | (u32(lanes[2 * k + 1]) << 16)
}

pub inline fn load(pixels: [u32], at: Size) -> Block {
  require at + 8 <= pixels.size

  claim every k in 0..8 { result[k] == pixels[at + k] }

  var block = [u32(0); 8]
  for k in 0..8 { block[k] = pixels[at + k] }
  block
}

pub inline fn store(edit pixels: [u32], at: Size, lanes: Lanes) {
  require at + 8 <= pixels.size

  claim every x, pixel in pixels {
    pixel == if at <= x < at + 8 { pixel_in(lanes, x - at) } else { (old pixels)[x] }
  }

  var block = [u32(0); 8]
  for k in 0..8 { block[k] = u32(lanes[2 * k]) | (u32(lanes[2 * k + 1]) << 16) }
  for k in 0..8 { pixels[at + k] = block[k] }
}

pub inline fn to_lanes(block: Block) -> Lanes {
  claim every k in 0..8 {
    result[2 * k] == block[k] % 65_536 and result[2 * k + 1] == block[k] / 65_536
  }

  var lanes = [u16(0); 16]
  for k in 0..16 { lanes[k] = u16.wrap(block[k / 2] >> (16 * (k % 2))) }
  lanes
}

// A weighted sum of blocks, whose weights will add up to 256. It starts at a half so that it
// rounds.
pub data BlockSum { low: Lanes = [128; 16], high: Lanes = [128; 16] }

// Whether pixel k has had just `color` added to it, with weights that come to `total`.
pub spec fn BlockSum.has_only(self, k: Int, color: u32, total: Int) -> Bool {
  require 0 <= k < 8

  0 <= total <= 256
    and @low[2 * k] == 128 + channel(color, 0) * total
    and @high[2 * k] == 128 + channel(color, 1) * total
    and @low[2 * k + 1] == 128 + channel(color, 2) * total
    and @high[2 * k + 1] == 128 + channel(color, 3) * total
}

pub inline fn BlockSum.add(edit self, block: Block, weights: Lanes) {
  claim every k in 0..8 {
    every total in 0..257 - weights[2 * k] {
      if (old self).has_only(k, block[k], total) and weights[2 * k] == weights[2 * k + 1] {
        @has_only(k, block[k], total + weights[2 * k])
      }
    }
  }

  lanes = to_lanes(block)
  for k in 0..16 {
    @low[k] = @low[k] +% (lanes[k] & 255) *% weights[k]
    @high[k] = @high[k] +% (lanes[k] >> 8) *% weights[k]
  }
}

pub inline fn BlockSum.mean(self) -> Lanes {
  claim every k in 0..8 {
    every color: u32 {
      if @has_only(k, color, 256) { pixel_in(result, k) == color }
    }
  }

  var lanes = [u16(0); 16]
  for k in 0..16 { lanes[k] = (@low[k] >> 8) | (@high[k] & 0xff00) }
  lanes
}
