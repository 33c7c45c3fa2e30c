// Tells a window which scale to draw at, and what size of buffer would be sharpest.

must not panic

part proofs/advice

import ./geometry { Length, Monitor, Rect, Scale }

// `monitor` is a position in the list of monitors, and `width` and `height` are in pixels.
pub data Advice { id: Int, monitor: Int, scale: Scale, width: Int, height: Int }

// Whether it names the main monitor, with that monitor's scale and the size that's snapped there.
pub spec fn Advice.suits(self, rect: Rect, monitors: [Monitor]) -> Bool {
  monitor = monitors.get(@monitor) else return false
  area = monitor.snap(rect)
  is_main(@monitor, rect, monitors)
    and @scale == monitor.scale
    and @width == max(area.right - area.left, 1)
    and @height == max(area.bottom - area.top, 1)
}

// Whether no monitor has more of the rectangle than the chosen one. Of those that have as much,
// none has a larger scale, and none before it has an equal one.
spec fn is_main(chosen: Int, rect: Rect, monitors: [Monitor]) -> Bool {
  main = monitors.get(chosen) else return false
  every index, other in monitors {
    not beats(other, main, rect) and (index >= chosen or beats(main, other, rect))
  }
}

spec fn beats(a: Monitor, b: Monitor, rect: Rect) -> Bool {
  if has_pixels(a, rect) != has_pixels(b, rect) { return has_pixels(a, rect) }

  lead = units_on(a, rect) - units_on(b, rect)
  lead > 0
    or (lead == 0
      and a.scale.numerator * b.scale.denominator > b.scale.numerator * a.scale.denominator)
}

// Whether any of the rectangle is within the monitor's logical size, even if it snaps to no pixels.
pub spec fn has_logical_area(monitor: Monitor, rect: Rect) -> Bool {
  (width, height) = monitor.logical_size()
  -rect.width < rect.x - monitor.x < width and -rect.height < rect.y - monitor.y < height
}

// How many of the rectangle's squares of one logical unit are within the monitor's logical size.
spec fn units_on(monitor: Monitor, rect: Rect) -> Int {
  (width, height) = monitor.logical_size()
  count_within(rect.x - monitor.x, rect.width, width)
    * count_within(rect.y - monitor.y, rect.height, height)
}

// Returns none if none of the window is within any monitor's logical size.
pub fn advise(id: Int, rect: Rect, monitors: [Monitor]) -> Advice? {
  claim (result is none) == every monitor in monitors { not has_logical_area(monitor, rect) }
  claim if result is some(advice) { advice.id == id and advice.suits(rect, monitors) }
  claim if result is some(advice) { advice.width >= 1 and advice.height >= 1 }

  // A window that has a pixel on any monitor is advised, and for a monitor where it has one.
  claim every monitor in monitors {
    monitor.snap(rect).intersection(monitor.area()).is_empty()
      or (result is some(advice)
        and monitors.get(advice.monitor) is some(main)
        and not main.snap(rect).intersection(main.area()).is_empty())
  }

  proof pixels_have_area(monitors, rect)
  index = try main_monitor(rect, monitors)
  area = monitors[index].snap(rect)

  // Below a scale of 1 a window can snap to no pixels, but a buffer has to have one.
  width = max(area.right - area.left, 1)
  height = max(area.bottom - area.top, 1)
  Advice { id, monitor: index, scale: monitors[index].scale, width, height }
}

// Finds the monitor that has most of the rectangle. A tie goes to the larger scale, since a
// buffer looks better shrunk than enlarged, and then to the first in the list.
fn main_monitor(rect: Rect, monitors: [Monitor]) -> Size? {
  claim (result is none) == every monitor in monitors { not has_logical_area(monitor, rect) }
  claim if result is some(chosen) { is_main(chosen, rect, monitors) }

  if monitors.is_empty() { return none }

  var best: Size = 0
  for index in 1..monitors.size {
    invariant every i in 0..index { not beats(monitors[i], monitors[best], rect) }
    invariant every i in 0..best { beats(monitors[best], monitors[i], rect) }

    monitor = monitors[index]
    prove every i in 0..index {
      if beats(monitor, monitors[best], rect) { beats(monitor, monitors[i], rect) }
    } by {
      beating_carries_on(monitor, monitors[best], monitors[i], rect)
    }

    if is_better(monitor, monitors[best], rect) { best = index }
  }

  prove every other in monitors {
    if has_logical_area(other, rect) { has_logical_area(monitors[best], rect) }
  } by {
    some_area_beats_none(other, monitors[best], rect)
  }

  if logical_area_on(monitors[best], rect) == 0 { none } else { best }
}

fn is_better(a: Monitor, b: Monitor, rect: Rect) -> Bool {
  claim result == beats(a, b, rect)

  // A long sliver can have a large area and still snap to no pixels, and then it isn't seen.
  if has_pixels(a, rect) != has_pixels(b, rect) { return has_pixels(a, rect) }

  (on_a, on_b) = (logical_area_on(a, rect), logical_area_on(b, rect))
  on_a > on_b or (on_a == on_b and is_larger(a.scale, b.scale))
}

fn has_pixels(monitor: Monitor, rect: Rect) -> Bool {
  claim result == not monitor.snap(rect).intersection(monitor.area()).is_empty()

  // Rounding gives the same pixels of the monitor as snapping, and is faster.
  not monitor.round(rect).intersection(monitor.area()).is_empty()
}

fn is_larger(a: Scale, b: Scale) -> Bool {
  a.numerator * b.denominator > b.numerator * a.denominator
}

// Returns the area of the part of the rectangle that's within the monitor's logical size.
fn logical_area_on(monitor: Monitor, rect: Rect) -> Int {
  claim result == units_on(monitor, rect)
  claim if has_logical_area(monitor, rect) { result > 0 } else { result == 0 }

  (width, height) = monitor.logical_size()
  overlap(rect.x - monitor.x, rect.width, width) * overlap(rect.y - monitor.y, rect.height, height)
}

spec fn count_within(start: Int, length: Int, limit: Int) -> Int {
  range_list(0, limit).count(cell => start <= cell < start + length)
}

// Returns how much of start..start + length is within 0..limit.
fn overlap(start: Int, length: Length, limit: Size) -> Int {
  require -(1 << 60) <= start <= 1 << 60
  claim result == count_within(start, length, limit) by { counting_by_ends(start, length, limit) }

  max(min(start + length, limit) - max(start, 0), 0)
}
