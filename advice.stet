// Tells a window which scale to draw at, and what size of buffer would be sharpest.

must not panic

import ./geometry { Monitor, Rect, Scale }

// `monitor` is a position in the list of monitors, and `width` and `height` are in pixels.
pub data Advice { id: Int, monitor: Int, scale: Scale, width: Int, height: Int }

// Returns none if no monitor shows any of the window.
pub fn advise(id: Int, rect: Rect, monitors: [Monitor]) -> Advice? {
  claim (result is none) == every monitor in monitors { shown_area(monitor, rect).numerator == 0 }
  claim if result is some(advice) {
    0 <= advice.monitor < monitors.size
      and advice.scale == monitors[advice.monitor].scale
      and every other in monitors {
        not shown_area(other, rect).exceeds(shown_area(monitors[advice.monitor], rect))
      }
  }

  claim if result is some(advice) { advice.width >= 1 and advice.height >= 1 }

  index = try main_monitor(rect, monitors)
  area = monitors[index].snap(rect)

  // Below a scale of 1 a window can snap to no pixels, but a buffer has to have one.
  width = max(area.right - area.left, 1)
  height = max(area.bottom - area.top, 1)
  Advice { id, monitor: index, scale: monitors[index].scale, width, height }
}

// Finds the monitor that shows most of the rectangle. A tie goes to the larger scale, since a
// buffer looks better shrunk than enlarged, and then to the first in the list.
fn main_monitor(rect: Rect, monitors: [Monitor]) -> Size? {
  claim (result is none) == every monitor in monitors { shown_area(monitor, rect).numerator == 0 }
  claim if result is some(chosen) {
    chosen < monitors.size and every other in monitors {
      not shown_area(other, rect).exceeds(shown_area(monitors[chosen], rect))
    }
  }

  var best: Size = 0, most = shown_area(try monitors.first(), rect)
  for index, monitor in monitors {
    invariant best < monitors.size and most == shown_area(monitors[best], rect)
    invariant every other in monitors[..index] { not shown_area(other, rect).exceeds(most) }

    shown = shown_area(monitor, rect)
    if most.exceeds(shown) { continue }

    if shown.exceeds(most) or is_larger(monitor.scale, monitors[best].scale) {
      (best, most) = (index, shown)
    }
  }

  if most.numerator == 0 { none } else { best }
}

fn is_larger(a: Scale, b: Scale) -> Bool {
  a.numerator * b.denominator > b.numerator * a.denominator
}

// Returns the logical area of the part of the rectangle that's on the monitor. A monitor's far
// edges needn't be at whole positions, so lengths here are multiplied by the scale's numerator.
fn shown_area(monitor: Monitor, rect: Rect) -> Fraction {
  Scale { numerator, denominator } = monitor.scale
  (x, y) = (rect.x - monitor.x, rect.y - monitor.y)
  width = overlap(x * numerator, rect.width * numerator, u32(monitor.width * denominator))
  height = overlap(y * numerator, rect.height * numerator, u32(monitor.height * denominator))
  Fraction { numerator: u64(width) * u64(height), denominator: u32(numerator * numerator) }
}

// Returns how much of start..start + length is within 0..limit.
fn overlap(start: Int, length: Size, limit: u32) -> u32 {
  require -(1 << 60) <= start <= 1 << 60

  u32(max(min(start + length, Int(limit)) - max(start, 0), 0))
}

data Fraction { numerator: u64, denominator: u32 where it > 0 }

fn Fraction.exceeds(self, other: Fraction) -> Bool {
  i128(@numerator) * other.denominator > i128(other.numerator) * @denominator
}
