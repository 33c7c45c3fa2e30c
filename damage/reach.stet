// Works out which of a monitor's pixels a redrawn rectangle can change.

must not panic

import ../geometry { Area, Length }
import ../placement { Placement }

// `redrawn` is in the buffer's pixels, and can be any numbers at all. Returns none if it has no
// pixel of the buffer.
pub fn reach(placed: Placement, redrawn: Area) -> Area? {
  proved require placed.is_valid(), not placed.area.is_empty()

  Placement { area, buffer, .. } = placed
  part = redrawn.intersection(Area { left: 0, top: 0, right: buffer.width, bottom: buffer.height })
  if part.is_empty() { return none }

  // The filter mixes each pixel into its neighbors.
  margin = if placed.method is :copied { 0 } else { 1 }
  (left, right) =
    scaled(part.left - margin, part.right + margin, buffer.width, area.right - area.left)
  (top, bottom) =
    scaled(part.top - margin, part.bottom + margin, buffer.height, area.bottom - area.top)
  Area {
    left: area.left + left,
    top: area.top + top,
    right: area.left + right,
    bottom: area.top + bottom,
  }
}

// Scales a range of the buffer onto the window along one axis, rounds it outward, and cuts it to
// the window.
fn scaled(start: Int, end: Int, source: Length, target: Size) -> (Int, Int) {
  proved require start <= source, end >= 0

  (
    target.mul_div(max(start, 0), source, :floor) else never,
    target.mul_div(min(end, source), source, :ceiling) else never,
  )
}
