// What a painted frame has to look like, in the words that the painter's claims use.
//
// A color here is none where a stretched buffer of several colors shows, since only tests say what
// the filter makes of those.

import ../geometry { Area, Monitor, any_covers }
import ../placement { Placement }
import ./blend { blend_pixel, fade_pixel }

// A pixel's color, if every placement is painted in full, from back to front.
pub spec fn color_at(plan: [Placement], background: u32, x: Int, y: Int) -> u32? {
  front = plan.last() else return background
  behind = color_at(plan[..plan.size - 1], background, x, y)
  if front.area.covers(x, y) { laid_over(front, behind, x, y) } else { behind }
}

pub spec fn laid_over(placed: Placement, behind: u32?, x: Int, y: Int) -> u32? {
  if placed.opacity == 0 { return behind }

  color = try own_color(placed, x, y)
  if placed.opacity < 255 {
    return blend_pixel(fade_pixel(color, placed.buffer.format, placed.opacity), try behind)
  }

  if placed.buffer.format is :xrgb or color >= 0xff00_0000 { return color }

  blend_pixel(color, try behind)
}

// A buffer that matches its area gives each pixel its own, and a flat one has its color everywhere.
pub spec fn own_color(placed: Placement, x: Int, y: Int) -> u32? {
  Placement { area, buffer, .. } = placed
  if placed.matches() and area.covers(x, y) { return buffer.pixel(x - area.left, y - area.top) }

  if buffer.is_flat() { buffer.pixel(0, 0) } else { none }
}

pub spec fn allows(color: u32?, pixel: u32) -> Bool { color is none or color == pixel }

// Whether each `wanted` pixel in `region` has its color, and all the others are as they were.
pub spec fn is_painted(
  plan: [Placement],
  background: u32,
  wanted: [Area],
  region: Area,
  stride: Int,
  before: [u32],
  after: [u32],
) -> Bool {
  require stride > 0

  after.size == before.size and every at, pixel in after {
    (x, y) = (at % stride, at / stride)
    if region.covers(x, y) and any_covers(wanted, x, y) {
      allows(color_at(plan, background, x, y), pixel)
    } else {
      pixel == before[at]
    }
  }
}

pub spec fn is_frame_of(
  plan: [Placement],
  background: u32,
  monitor: Monitor,
  frame: [u32],
) -> Bool {
  frame.size == monitor.width * monitor.height and every at, pixel in frame {
    allows(color_at(plan, background, at % monitor.width, at / monitor.width), pixel)
  }
}
