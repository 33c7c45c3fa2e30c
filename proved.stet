// The rules that compare several calls.

import ./advice { Advice, advise }
import ./geometry { Monitor, Rect, Scale }
import ./hairline { Scene }
import ./placement { Placement, place }
import ./tree { Layer, Located, Window, layers_of, locate }

pub proof fn neighbors_share_an_edge(monitor: Monitor, a: Rect, b: Rect) {
  claim if a.x + a.width == b.x { monitor.snap(a).right == monitor.snap(b).left }
  claim if a.y + a.height == b.y { monitor.snap(a).bottom == monitor.snap(b).top }
}

// A pixel goes to just those rectangles that its center is in. So however windows tile a part of
// the desktop, no pixel there is left out, and none is given to two of them.
pub proof fn a_pixel_goes_by_its_center(monitor: Monitor, rect: Rect, x: i32, y: i32) {
  claim monitor.snap(rect).has(x, y)
    == (holds_center(monitor.scale, rect.x - monitor.x, rect.width, x)
      and holds_center(monitor.scale, rect.y - monitor.y, rect.height, y))
}

// Whether start < (pixel + 1/2) / scale <= start + length.
spec fn holds_center(scale: Scale, start: Int, length: Int, pixel: Int) -> Bool {
  center = (2 * pixel + 1) * scale.denominator
  2 * start * scale.numerator < center <= 2 * (start + length) * scale.numerator
}

pub proof fn taking_the_advice_is_sharp(layer: Layer, monitors: [Monitor]) {
  claim if advise(layer.id, layer.rect, monitors) is some(advised)
      and layer.buffer is some(drawn)
      and (drawn.width, drawn.height) == (advised.width, advised.height)
      and place(layer, monitors[advised.monitor]) is some(placed) {
    placed.method is :copied
  }
}

// The windows that a plan puts at a pixel are just those that its center is in, from back to front,
// however they're nested and however far away their parents are.
pub proof fn nested_windows_get_their_pixels(
  windows: [Window],
  background: u32,
  monitor: Monitor,
  x: i32,
  y: i32,
) {
  require monitor.area().has(x, y)

  claim identical(
    planned_at(Scene(windows, background).plan(monitor), x, y),
    logically_at(locate(windows, 0, 0), monitor, x, y),
  )

  all_get_their_pixels(locate(windows, 0, 0), monitor, x, y)
}

spec fn planned_at(plan: [Placement], x: Int, y: Int) -> List<Int> {
  plan.filter(placed => placed.area.has(x, y)).map(placed => placed.id)
}

spec fn logically_at(all: [Located], monitor: Monitor, x: Int, y: Int) -> List<Int> {
  all
    .filter(located => located.window.buffer is not none and has_center(located, monitor, x, y))
    .map(located => located.window.id)
}

spec fn has_center(located: Located, monitor: Monitor, x: Int, y: Int) -> Bool {
  holds_center(monitor.scale, located.x - monitor.x, located.window.width, x)
    and holds_center(monitor.scale, located.y - monitor.y, located.window.height, y)
}

proof fn all_get_their_pixels(all: [Located], monitor: Monitor, x: i32, y: i32) {
  require monitor.area().has(x, y)
  claim identical(
    planned_at(layers_of(all).filter_map(layer => place(layer, monitor)), x, y),
    logically_at(all, monitor, x, y),
  )

  if all.last() is some(last) {
    all_get_their_pixels(all[..all.size - 1], monitor, x, y)
    if last.layer() is some(layer) {
      a_pixel_goes_by_its_center(monitor, layer.rect, x, y)
    } else {
      prove not has_center(last, monitor, x, y)
    }
  }
}
