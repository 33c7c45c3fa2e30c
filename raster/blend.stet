// Lays premultiplied pixels over what's behind them, and fades them first if need be.

must not panic

import ../buffer { Format }
import ../opacity { Opacity, times }
import ./blocks { Block, Lanes, load, pixel_in, store, to_lanes }
import ./flat { channel }

pub simd fn blend_row(front: [u32], edit back: [u32]) {
  require front.size == back.size

  claim every x, pixel in back { pixel == blend_pixel(front[x], (old back)[x]) }

  var at: Size = 0
  while at + 8 <= front.size {
    invariant every i, pixel in back {
      pixel == if i < at { blend_pixel(front[i], (old back)[i]) } else { (old back)[i] }
    }

    store(edit back, at, blend_block(load(front, at), load(back, at)))
    at += 8
  }

  for x in at..front.size { back[x] = blend_pixel(front[x], back[x]) }
}

pub simd fn blend_faded_row(front: [u32], format: Format, opacity: Opacity, edit back: [u32]) {
  require front.size == back.size

  claim every x, pixel in back {
    pixel == blend_pixel(fade_pixel(front[x], format, opacity), (old back)[x])
  }

  var at: Size = 0
  while at + 8 <= front.size {
    invariant every i, pixel in back {
      pixel
        == if i < at {
          blend_pixel(fade_pixel(front[i], format, opacity), (old back)[i])
        } else {
          (old back)[i]
        }
    }

    store(edit back, at, blend_block(fade_block(load(front, at), format, opacity), load(back, at)))
    at += 8
  }

  for x in at..front.size {
    back[x] = blend_pixel(fade_pixel(front[x], format, opacity), back[x])
  }
}

inline fn blend_block(front: Block, back: Block) -> Lanes {
  claim every k in 0..8 { pixel_in(result, k) == blend_pixel(front[k], back[k]) }

  var clear = [u32(0); 8]
  for k in 0..8 { clear[k] = (~front[k] >> 24) | ((~front[k] >> 24) << 16) }

  (over, through) = (to_lanes(front), to_lanes(clear))
  var lanes = to_lanes(back)
  for k in 0..16 { lanes[k] = blend_lane(over[k], lanes[k], through[k]) }
  lanes
}

inline fn fade_block(block: Block, format: Format, opacity: Opacity) -> Block {
  claim every k in 0..8 { result[k] == fade_pixel(block[k], format, opacity) }

  var faded = [u32(0); 8]
  for k in 0..8 { faded[k] = to_argb(block[k], format) }

  var lanes = to_lanes(faded)
  for k in 0..16 { lanes[k] = fade_lane(lanes[k], u16(opacity)) }
  for k in 0..8 { faded[k] = u32(lanes[2 * k]) | (u32(lanes[2 * k + 1]) << 16) }
  faded
}

pub fn blend_pixel(front: u32, back: u32) -> u32 {
  claim every c in 0..4 {
    channel(result, c)
      == blend_channel(channel(front, c), channel(back, c), 255 - channel(front, 3))
  }

  // An opaque pixel arrives untouched, and a clear one leaves no trace.
  claim if front >= 0xff00_0000 { result == front }
  claim if front == 0 { result == back }

  through = u16(~front >> 24)
  low = blend_lane(u16.wrap(front), u16.wrap(back), through)
  high = blend_lane(u16(front >> 16), u16(back >> 16), through)
  blended = u32(low) | (u32(high) << 16)
  prove through == 255 - channel(front, 3)

  // Each lane has two of a pixel's channels, so `blend_lane`'s claims cover all four.
  proof {
    channels_by_lanes(front)
    channels_by_lanes(back)
    channels_by_lanes(blended)
  }

  blended
}

// Returns an `:argb` pixel, whichever format it's given.
pub fn fade_pixel(pixel: u32, format: Format, opacity: Opacity) -> u32 {
  claim every c in 0..3 { channel(result, c) == times(channel(pixel, c), opacity) }
  claim channel(result, 3) == times(if format is :xrgb { 255 } else { channel(pixel, 3) }, opacity)
  claim if opacity == 0 { result == 0 }

  argb = to_argb(pixel, format)
  low = fade_lane(u16.wrap(argb), u16(opacity))
  high = fade_lane(u16(argb >> 16), u16(opacity))
  faded = u32(low) | (u32(high) << 16)
  proof {
    channels_by_lanes(argb)
    channels_by_lanes(faded)
  }

  faded
}

inline fn to_argb(pixel: u32, format: Format) -> u32 {
  claim every c in 0..3 { channel(result, c) == channel(pixel, c) }
  claim channel(result, 3) == if format is :xrgb { 255 } else { channel(pixel, 3) }

  pixel | if format is :xrgb { 0xff00_0000 } else { 0 }
}

proof fn channels_by_lanes(pixel: u32) {
  claim channel(pixel, 0) == u16.wrap(pixel) % 256, channel(pixel, 1) == u16.wrap(pixel) / 256
  claim channel(pixel, 2) == u16(pixel >> 16) % 256, channel(pixel, 3) == u16(pixel >> 16) / 256
}

spec fn blend_channel(front: Int, back: Int, through: Int) -> Int {
  min(front + (back * through + 127) / 255, 255)
}

// Blends two channels. They saturate, as a client can send a color that's brighter than its alpha.
inline fn blend_lane(front: u16, back: u16, through: u16) -> u16 {
  proved require through <= 255
  claim result % 256 == blend_channel(front % 256, back % 256, through)
  claim result / 256 == blend_channel(front / 256, back / 256, through)

  low = min((front & 255) + dim(back & 255, through), 255)
  high = min((front >> 8) + dim(back >> 8, through), 255)
  low | (high << 8)
}

inline fn fade_lane(lane: u16, opacity: u16) -> u16 {
  proved require opacity <= 255
  claim result % 256 == times(lane % 256, opacity), result / 256 == times(lane / 256, opacity)

  dim(lane & 255, opacity) | (dim(lane >> 8, opacity) << 8)
}

// Returns level * through / 255, to the nearest. Both are at most 255, so nothing wraps.
inline fn dim(level: u16, through: u16) -> u16 {
  proved require level <= 255, through <= 255
  claim result == (level * through + 127) / 255

  u16((u32(level *% through +% 128) * 257) >> 16)
}
