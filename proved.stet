// The rules that compare several calls.

import ./advice { advise }
import ./geometry { Monitor, Rect, Scale }
import ./placement { place }
import ./tree { Layer }

pub proof fn neighbors_share_an_edge(monitor: Monitor, a: Rect, b: Rect) {
  claim if a.x + a.width == b.x { monitor.snap(a).right == monitor.snap(b).left }
  claim if a.y + a.height == b.y { monitor.snap(a).bottom == monitor.snap(b).top }
}

// A pixel goes to just those rectangles that its center is in. So however windows tile a part of
// the desktop, no pixel there is left out, and none is given to two of them.
pub proof fn a_pixel_goes_by_its_center(monitor: Monitor, rect: Rect, x: i32, y: i32) {
  claim monitor.snap(rect).has(x, y)
    == (holds_center(monitor.scale, rect.x - monitor.x, rect.width, x)
      and holds_center(monitor.scale, rect.y - monitor.y, rect.height, y))
}

// Whether start < (pixel + 1/2) / scale <= start + length.
spec fn holds_center(scale: Scale, start: Int, length: Int, pixel: Int) -> Bool {
  center = (2 * pixel + 1) * scale.denominator
  2 * start * scale.numerator < center <= 2 * (start + length) * scale.numerator
}

pub proof fn taking_the_advice_is_sharp(layer: Layer, monitors: [Monitor]) {
  claim if advise(layer.id, layer.rect, monitors) is some(advised)
      and layer.buffer is some(drawn)
      and (drawn.width, drawn.height) == (advised.width, advised.height)
      and place(layer, monitors[advised.monitor]) is some(placed) {
    placed.method is :copied
  }
}
