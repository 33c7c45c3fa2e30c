// A slow, plain version of the damage, which asks about each pixel by itself. It takes the plan as
// given, since tests/model.tests checks that.

import hairline { Area, Format, Monitor, Placement, Scene, Window }

// A scene on a monitor.
pub data Desktop { windows: List<Window>, background: u32, monitor: Monitor }

fn all_windows(windows: [Window]) -> List<Window> {
  windows.flat_map(window => [Window { ..window, children: [] }] + all_windows(window.children))
}

fn hides(placed: Placement) -> Bool { placed.buffer.format is :xrgb and placed.opacity == 255 }

fn showing(plan: [Placement], x: Int, y: Int) -> List<Placement> {
  var shown = List<Placement>()
  for placed in plan.filter(placed => placed.area.has(x, y)) {
    if hides(placed) { shown.clear() }
    shown.push(placed)
  }

  shown
}

fn described(shown: [Placement]) -> List<(Int, Area, Int, Int, Format, Int)> {
  shown.map(placed => {
    Placement { id, area, buffer, opacity, .. } = placed
    (id, area, buffer.width, buffer.height, buffer.format, opacity)
  })
}

// Whether the buffer's pixels from `start` up to `end` reach the window's pixel `at`, on one axis.
fn reaches_along(start: Int, end: Int, source: Int, target: Int, margin: Int, at: Int) -> Bool {
  (first, last) = (i128(max(start, 0)), i128(min(end, source)))
  first < last
    and (first - margin) * target < i128(at + 1) * source
    and i128(at) * source < (last + margin) * target
}

fn reaches(placed: Placement, listed: Area, x: Int, y: Int) -> Bool {
  Placement { area, buffer, .. } = placed
  (width, height) = (area.right - area.left, area.bottom - area.top)
  margin = Int(placed.method is :stretched)
  reaches_along(listed.left, listed.right, buffer.width, width, margin, x - area.left)
    and reaches_along(listed.top, listed.bottom, buffer.height, height, margin, y - area.top)
}

// Returns whether each pixel is damaged, by rows.
fn damaged_pixels(before: Desktop, after: Desktop) -> List<List<Bool>> {
  (old_plan, plan) =
    (Scene(before.windows).plan(before.monitor), Scene(after.windows).plan(after.monitor))
  drawn = [before, after].map(desktop => {
    all_windows(desktop.windows).filter(window => window.buffer is not none)
  })

  List.filled_by(after.monitor.height, y => List.filled_by(after.monitor.width, x => {
    shown = showing(plan, x, y)
    described(shown) != described(showing(old_plan, x, y))
      or (before.background != after.background and not shown.any(hides))
      or shown.any(placed => drawn.any(all => all.count(window => window.id == placed.id) > 1))
      or shown.any(placed => drawn[1].any(window => {
        window.id == placed.id and window.redrawn.any(listed => reaches(placed, listed, x, y))
      }))
  }))
}

pub fn damage(before: Desktop, after: Desktop) -> List<Area> {
  if before.monitor.area() != after.monitor.area() { return [after.monitor.area()] }

  var areas = List<Area>(), top = 0
  for rows in damaged_pixels(before, after).chunks_by(row => copy row) {
    var left = 0
    for run in rows[0].chunks_by(is_damaged => is_damaged) {
      if run[0] {
        areas.push(Area { left, top, right: left + run.size, bottom: top + rows.size })
      }

      left += run.size
    }

    top += rows.size
  }

  if areas.size <= 256 { return areas }

  (lefts, rights) = (areas.map(area => area.left).sorted(), areas.map(area => area.right).sorted())
  last = areas.size - 1
  [Area { left: lefts[0], top: areas[0].top, right: rights[last], bottom: areas[last].bottom }]
}
