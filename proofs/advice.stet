part of advice

proof fn beating_carries_on(a: Monitor, b: Monitor, c: Monitor, rect: Rect) {
  claim if beats(a, b, rect) and not beats(c, b, rect) { beats(a, c, rect) }
}

proof fn counting_by_ends(start: Int, length: Int, limit: Int) {
  require limit >= 0
  decreases limit
  claim count_within(start, length, limit) == max(min(start + length, limit) - max(start, 0), 0)

  if limit > 0 { counting_by_ends(start, length, limit - 1) }
}

proof fn pixels_have_area(monitors: [Monitor], rect: Rect) {
  claim every monitor in monitors {
    monitor.snap(rect).intersection(monitor.area()).is_empty()
      or shown_area(monitor, rect).numerator > 0
  } by {
    if has_pixels(monitor, rect) {
      Scale { numerator, denominator } = monitor.scale
      prove (rect.x - monitor.x) * numerator < monitor.width * denominator
      prove (rect.y - monitor.y) * numerator < monitor.height * denominator
      prove rect.x + rect.width > monitor.x, rect.y + rect.height > monitor.y
    }
  }
}
