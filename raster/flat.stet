// Words for the claims that mixing pixels of one color gives that color.

import ../buffer { Buffer }

pub spec fn channel(pixel: u32, index: Int) -> Int {
  require 0 <= index < 4

  (pixel >> (8 * index)) & 255
}

// Whether `count` pixels that are `step` apart, beginning at `at`, are all the same.
pub spec fn are_alike(pixels: [u32], at: Int, step: Int, count: Int) -> Bool {
  every tap in 0..count { pixels.get(at + tap * step) == pixels.get(at) }
}

// Whether `mixed` has the color of those pixels, if they do have just one.
pub spec fn keeps_color(pixels: [u32], at: Int, step: Int, count: Int, mixed: u32) -> Bool {
  not are_alike(pixels, at, step, count) or pixels.get(at) == mixed
}

// Whether the pixels all have the buffer's color, if it does have just one.
pub spec fn keep_color_of(buffer: Buffer, pixels: [u32]) -> Bool {
  not buffer.is_flat() or every pixel in pixels { pixel == buffer.pixel(0, 0) }
}
