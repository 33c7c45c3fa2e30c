// Vectors of eight pixels. Converting between their two forms takes no instructions.

pub type Block = [u32; 8]

// Each pixel as two 16-bit lanes. `lane & 255` and `lane >> 8` are its channels, with room to be
// multiplied by up to 256.
pub type Lanes = [u16; 16]

pub inline fn load(pixels: [u32], at: Size) -> Block {
  require at + 8 <= pixels.size

  var block = [u32(0); 8]
  for k in 0..8 { block[k] = pixels[at + k] }
  block
}

pub inline fn store(edit pixels: [u32], at: Size, lanes: Lanes) {
  require at + 8 <= pixels.size

  var block = [u32(0); 8]
  for k in 0..8 { block[k] = u32(lanes[2 * k]) | (u32(lanes[2 * k + 1]) << 16) }
  for k in 0..8 { pixels[at + k] = block[k] }
}

pub inline fn to_lanes(block: Block) -> Lanes {
  var lanes = [u16(0); 16]
  for k in 0..16 { lanes[k] = u16.wrap(block[k / 2] >> (16 * (k % 2))) }
  lanes
}

// A weighted sum of blocks, whose weights will add up to 256. It starts at a half so that it
// rounds.
pub data BlockSum { low: Lanes = [128; 16], high: Lanes = [128; 16] }

pub inline fn BlockSum.add(edit self, block: Block, weights: Lanes) {
  lanes = to_lanes(block)
  for k in 0..16 {
    @low[k] = @low[k] +% (lanes[k] & 255) *% weights[k]
    @high[k] = @high[k] +% (lanes[k] >> 8) *% weights[k]
  }
}

pub inline fn BlockSum.mean(self) -> Lanes {
  var lanes = [u16(0); 16]
  for k in 0..16 { lanes[k] = (@low[k] >> 8) | (@high[k] & 0xff00) }
  lanes
}
