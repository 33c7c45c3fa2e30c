part of advice

proof fn beating_carries_on(a: Monitor, b: Monitor, c: Monitor, rect: Rect) {
  claim if beats(a, b, rect) and not beats(c, b, rect) { beats(a, c, rect) }

  (x, y, z) = (shown_area(a, rect), shown_area(b, rect), shown_area(c, rect))
  fractions_are_ordered(
    x.numerator, x.denominator, y.numerator, y.denominator, z.numerator, z.denominator,
  )
  (p, q, r) = (a.scale, b.scale, c.scale)
  fractions_are_ordered(
    p.numerator, p.denominator, q.numerator, q.denominator, r.numerator, r.denominator,
  )
}

// If a/b >= c/d >= e/f, then a/b >= e/f, and they're only equal if all three are.
proof fn fractions_are_ordered(a: Int, b: Int, c: Int, d: Int, e: Int, f: Int) {
  require b > 0, d > 0, f > 0
  claim if a * d >= c * b and c * f >= e * d {
    a * f >= e * b and (a * f == e * b) == (a * d == c * b and c * f == e * d)
  }
}

proof fn counting_by_ends(start: Int, length: Int, limit: Int) {
  require limit >= 0
  decreases limit
  claim count_within(start, length, limit) == max(min(start + length, limit) - max(start, 0), 0)

  if limit > 0 {
    counting_by_ends(start, length, limit - 1)
    prove range_list(0, limit) == range_list(0, limit - 1) + [limit - 1]
  }
}

proof fn pixels_have_area(monitors: [Monitor], rect: Rect) {
  claim every monitor in monitors {
    monitor.snap(rect).intersection(monitor.area()).is_empty()
      or shown_area(monitor, rect).numerator > 0
  } by {
    area = monitor.snap(rect)
    if not area.intersection(monitor.area()).is_empty() {
      Scale { numerator, denominator } = monitor.scale
      prove (rect.x - monitor.x) * numerator < monitor.width * denominator
      prove (rect.y - monitor.y) * numerator < monitor.height * denominator
      prove rect.x + rect.width > monitor.x, rect.y + rect.height > monitor.y
    }
  }
}
