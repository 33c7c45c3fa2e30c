// Lays premultiplied pixels over what's behind them.

import ./blocks { load, store, to_lanes }

pub simd fn blend_row(front: [u32], edit back: [u32]) {
  require front.size == back.size

  var at: Size = 0
  while at + 8 <= front.size {
    block = load(front, at)
    var clear = [u32(0); 8]
    for k in 0..8 { clear[k] = (~block[k] >> 24) | ((~block[k] >> 24) << 16) }

    (over, through) = (to_lanes(block), to_lanes(clear))
    var lanes = to_lanes(load(back, at))
    for k in 0..16 { lanes[k] = blend_lane(over[k], lanes[k], through[k]) }
    store(edit back, at, lanes)
    at += 8
  }

  for x in at..front.size { back[x] = blend_pixel(front[x], back[x]) }
}

fn blend_pixel(front: u32, back: u32) -> u32 {
  through = u16(~front >> 24)
  low = blend_lane(u16.wrap(front), u16.wrap(back), through)
  high = blend_lane(u16(front >> 16), u16(back >> 16), through)
  u32(low) | (u32(high) << 16)
}

// Blends two channels. They saturate, as a client can send a color that's brighter than its alpha.
inline fn blend_lane(front: u16, back: u16, through: u16) -> u16 {
  low = min((front & 255) + dim(back & 255, through), 255)
  high = min((front >> 8) + dim(back >> 8, through), 255)
  low | (high << 8)
}

// Returns channel * through / 255, to the nearest. Both are at most 255, so nothing wraps.
inline fn dim(channel: u16, through: u16) -> u16 {
  u16((u32(channel *% through +% 128) * 257) >> 16)
}
