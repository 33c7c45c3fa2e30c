// Works out which of a monitor's pixels a redrawn rectangle can change.

must not panic

import ../geometry { Area, Length }
import ../placement { Placement }
import ./rule { reaches, spreads_to }

// `redrawn` is in the buffer's pixels, and can be any numbers at all. Returns none if it has no
// pixel of the buffer.
pub fn reach(placed: Placement, redrawn: Area) -> Area? {
  proved require placed.is_valid(), not placed.area.is_empty()
  claim every x: Int {
    every y: Int {
      (result is some(reached) and reached.covers(x, y)) == reaches(placed, redrawn, x, y)
    }
  }

  Placement { area, buffer, .. } = placed
  part = redrawn.intersection(Area { left: 0, top: 0, right: buffer.width, bottom: buffer.height })
  if part.is_empty() { return none }
  if placed.method is :copied { return inside(area, part) }

  (left, right) = spread(part.left, part.right, buffer.width, area.right - area.left)
  (top, bottom) = spread(part.top, part.bottom, buffer.height, area.bottom - area.top)
  inside(area, Area { left, top, right, bottom })
}

// Takes an area that's counted from a window's corner to the monitor's pixels.
fn inside(window: Area, part: Area) -> Area {
  proved require 0 <= part.left <= part.right <= window.right - window.left
  proved require 0 <= part.top <= part.bottom <= window.bottom - window.top

  Area {
    left: window.left + part.left,
    top: window.top + part.top,
    right: window.left + part.right,
    bottom: window.top + part.bottom,
  }
}

// Scales a range of a stretched buffer onto its window along one axis, and rounds it outward. It's
// widened first, since the filter mixes each pixel into its neighbors.
fn spread(start: Int, end: Int, source: Length, target: Size) -> (Int, Int) {
  proved require 0 <= start < end <= source
  claim 0 <= result.0 <= result.1 <= target
  claim every at in 0..target {
    (result.0 <= at < result.1) == spreads_to(at, start, end, source, target)
  }

  (
    target.mul_div(max(start - 1, 0), source, :floor) else never,
    target.mul_div(min(end + 1, source), source, :ceiling) else never,
  )
}
