part of paint

spec fn Band.shows(self, plan: [Placement]) -> Bool {
  @area.is_on_screen()
    and are_stacked(@strips, @area.top, @area.bottom)
    and every strip in @strips {
      strip.fits(shapes_of(plan), @area) and strip.shows(shapes_of(plan), @area)
    }
}

// An `:xrgb` buffer hides what's behind it, so nothing there is painted.
spec fn shapes_of(plan: [Placement]) -> List<Shape> {
  plan.map(placed => Shape { area: placed.area, is_opaque: placed.buffer.format is :xrgb })
}

spec fn band_of(region: Area, index: Int) -> Area {
  require region.is_on_screen(), 0 <= index < 1 << 16

  top = region.top + index * band_height
  Area { ..region, top, bottom: min(top + band_height, region.bottom) }
}

// Whether `stretch` is what it takes to paint that part of the placement.
spec fn is_ready(placed: Placement, stretch: Stretch?, part: Area) -> Bool {
  prepared = stretch else return placed.matches()
  not placed.matches()
    and identical(prepared.buffer, placed.buffer)
    and prepared.part.encloses(part)
}

spec fn are_ready(plan: [Placement], stretches: [Stretch?], strip: Strip) -> Bool {
  stretches.size == plan.size and every span in strip.spans {
    span.shape < plan.size
      and is_ready(plan[span.shape], stretches[span.shape], strip.area_of(span.run))
  }
}

spec fn are_inside(bounds: [Area?], plan: [Placement]) -> Bool {
  bounds.size == plan.size and every index, bound in bounds {
    if bound is some(area) { area.is_on_screen() and plan[index].area.encloses(area) }
  }
}

// Whether each of the strip's first `count` spans is within its placement's bound.
spec fn enclose(bounds: [Area?], strip: Strip, count: Int) -> Bool {
  every at, span in strip.spans {
    at >= count
      or (span.shape < bounds.size
        and bounds[span.shape] is some(area)
        and area.encloses(strip.area_of(span.run)))
  }
}

spec fn have_grown(before: [Area?], after: [Area?]) -> Bool {
  after.size == before.size and every index, bound in before {
    if bound is some(was) { after[index] is some(now) and now.encloses(was) }
  }
}
