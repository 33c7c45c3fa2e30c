// The rules that compare several calls.

import ./geometry { Monitor, Rect, Scale }

pub proof fn neighbors_share_an_edge(monitor: Monitor, a: Rect, b: Rect) {
  claim if a.x + a.width == b.x { monitor.snap(a).right == monitor.snap(b).left }
  claim if a.y + a.height == b.y { monitor.snap(a).bottom == monitor.snap(b).top }
}

// A pixel goes to just those rectangles that its center is in. So however windows tile a part of
// the desktop, no pixel there is left out, and none is given to two of them.
pub proof fn a_pixel_goes_by_its_center(monitor: Monitor, rect: Rect, x: i32, y: i32) {
  claim monitor.snap(rect).has(x, y)
    == (holds_center(monitor.scale, rect.x - monitor.x, rect.width, x)
      and holds_center(monitor.scale, rect.y - monitor.y, rect.height, y))
}

// Whether start < (pixel + 1/2) / scale <= start + length.
spec fn holds_center(scale: Scale, start: Int, length: Int, pixel: Int) -> Bool {
  center = (2 * pixel + 1) * scale.denominator
  2 * start * scale.numerator < center <= 2 * (start + length) * scale.numerator
}
