// The words that the rules in proved.stet use.

part of proved

// Whether start < (pixel + 1/2) / scale <= start + length.
spec fn holds_center(scale: Scale, start: Int, length: Int, pixel: Int) -> Bool {
  center = (2 * pixel + 1) * scale.denominator
  2 * start * scale.numerator < center <= 2 * (start + length) * scale.numerator
}

spec fn has_center(located: Located, monitor: Monitor, x: Int, y: Int) -> Bool {
  holds_center(monitor.scale, located.x - monitor.x, located.window.width, x)
    and holds_center(monitor.scale, located.y - monitor.y, located.window.height, y)
}

// The windows that have a buffer, and hold the pixel's center.
spec fn logically_at(all: [Located], monitor: Monitor, x: Int, y: Int) -> List<Located> {
  all.filter(located => located.window.buffer is not none and has_center(located, monitor, x, y))
}

// What `Scene.plan` gives for these layers.
spec fn plan_of(layers: [Layer], monitor: Monitor) -> List<Placement> {
  layers.filter_map(layer => place(layer, monitor))
}

// The ids and effective opacities of the placements that have the pixel.
spec fn planned_at(plan: [Placement], x: Int, y: Int) -> List<(Int, Opacity)> {
  plan.filter(placed => placed.area.has(x, y)).map(placed => (placed.id, placed.opacity))
}

// Whether any of the window is within the monitor's logical size.
spec fn is_on(monitor: Monitor, located: Located) -> Bool {
  (width, height) = monitor.logical_size()
  (x, y) = (located.x - monitor.x, located.y - monitor.y)
  -located.window.width < x < width and -located.window.height < y < height
}

spec fn on_any_of(monitors: [Monitor], all: [Located]) -> List<Located> {
  all.filter(located => any monitor in monitors { is_on(monitor, located) })
}

spec fn are_advised(all: [Located], given: [Advice], monitors: [Monitor]) -> Bool {
  given.size == all.size and every index, located in all {
    located.layer() is some(layer)
      and given[index].id == layer.window.id
      and given[index].suits(layer.rect, monitors)
  }
}

// Whether a window with no children has the monitor's position and logical size.
spec fn fills(window: Window, monitor: Monitor) -> Bool {
  (window.x, window.y) == (monitor.x, monitor.y)
    and (window.width, window.height) == monitor.logical_size()
    and window.children.is_empty()
}

// How many windows with buffers have this id.
spec fn drawn_with(id: Int, all: [Located]) -> Int {
  all.count(located => located.window.id == id and located.window.buffer is not none)
}

// Windows that share an id don't have to list anything.
spec fn list_all_they_redrew(before: [Located], after: [Located]) -> Bool {
  every was in before {
    every now in after {
      if was.window.id == now.window.id and is_unique(now.window.id, before, after) {
        lists_its_changes(was.window.buffer, now.window.buffer, now.window.redrawn)
      }
    }
  }
}

spec fn is_unique(id: Int, before: [Located], after: [Located]) -> Bool {
  drawn_with(id, before) <= 1 and drawn_with(id, after) <= 1
}

// Nor does a window whose buffer has a new size or format.
spec fn lists_its_changes(before: Buffer?, after: Buffer?, redrawn: [Area]) -> Bool {
  was = before else return true
  now = after else return true
  if (was.width, was.height, was.format) != (now.width, now.height, now.format) { return true }

  every y in 0..now.height {
    every x in 0..now.width {
      was.pixel(x, y) == now.pixel(x, y) or any_covers(redrawn, x, y)
    }
  }
}
