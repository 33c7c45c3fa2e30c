part of advice

proof fn beating_carries_on(a: Monitor, b: Monitor, c: Monitor, rect: Rect) {
  claim if beats(a, b, rect) and not beats(c, b, rect) { beats(a, c, rect) }
}

proof fn counting_by_ends(start: Int, length: Int, limit: Int) {
  require limit >= 0
  decreases limit
  claim count_within(start, length, limit) == max(min(start + length, limit) - max(start, 0), 0)

  if limit > 0 { counting_by_ends(start, length, limit - 1) }
}

proof fn pixels_have_area(monitors: [Monitor], rect: Rect) {
  claim every monitor in monitors {
    monitor.snap(rect).intersection(monitor.area()).is_empty() or has_logical_area(monitor, rect)
  } by {
    geometry.pixels_are_within_the_logical_size(monitor, rect)
  }
}

proof fn some_area_beats_none(a: Monitor, b: Monitor, rect: Rect) {
  claim if has_logical_area(a, rect) and not has_logical_area(b, rect) { beats(a, b, rect) }

  geometry.pixels_are_within_the_logical_size(b, rect)
  prove if has_logical_area(a, rect) and not has_logical_area(b, rect) {
    logical_area_on(a, rect) > logical_area_on(b, rect)
  }
}

proof fn smaller_sides_have_less_area(a: Size, b: Size, width: Size, height: Size) {
  require a <= width, b <= height
  claim a * b <= width * height
}

// No monitor has more of a rectangle than one that it fills, so only a larger scale can win.
pub proof fn filling_is_the_most(rect: Rect, own: Size, monitors: [Monitor], given: Advice) {
  require own < monitors.size, given.suits(rect, monitors)
  require (rect.x, rect.y) == (monitors[own].x, monitors[own].y)
  require (rect.width, rect.height) == monitors[own].logical_size()
  require monitors[own].snap(rect) == monitors[own].area()
  claim not is_larger(monitors[own].scale, given.scale)

  main = monitors[given.monitor]
  prove has_pixels(monitors[own], rect)
  (width, height) = main.logical_size()
  smaller_sides_have_less_area(
    overlap(rect.x - main.x, rect.width, width),
    overlap(rect.y - main.y, rect.height, height),
    rect.width,
    rect.height,
  )
  prove logical_area_on(monitors[own], rect) == rect.width * rect.height
  prove not beats(monitors[own], main, rect)
}
