part of paint

spec fn is_in_frame(region: Area, stride: Int, frame_size: Int) -> Bool {
  region.is_on_screen()
    and region.right <= stride
    and (region.bottom - 1) * stride + region.right <= frame_size
}

// Whether `stretch` is what it takes to paint that part of the placement.
spec fn is_ready(placed: Placement, stretch: Stretch?, part: Area) -> Bool {
  prepared = stretch else return placed.matches()
  not placed.matches()
    and identical(prepared.buffer, placed.buffer)
    and prepared.part.encloses(part)
}

spec fn are_ready(plan: [Placement], pass: Pass, strip: Strip) -> Bool {
  every span in strip.spans {
    span.shape < plan.size
      and (not pass.has(span.shape)
        or is_ready(
          plan[span.shape],
          pass.stretches[span.shape - pass.first],
          strip.area_of(span.run),
        ))
  }
}

// Whether there are some, and they're of one shape and go from left to right.
spec fn is_batch(spans: [Span]) -> Bool {
  spans.size > 0 and every j, span in spans {
    span.shape == spans[0].shape and every i in 0..j { spans[i].run.right <= span.run.left }
  }
}

spec fn laid_pixel(source: u32, format: Format, opacity: Opacity, behind: u32) -> u32 {
  if opacity < 255 {
    return blend_pixel(fade_pixel(source, format, opacity), behind)
  }

  if format is :xrgb or source >= 0xff00_0000 { source } else { blend_pixel(source, behind) }
}

// Whether the spans of a row are within it and their placements, and the pass is ready for its own.
spec fn can_paint(plan: [Placement], pass: Pass, spans: [Span], y: Int, width: Int) -> Bool {
  require 0 <= y < 1 << 16

  every span in spans {
    part = Area { left: span.run.left, top: y, right: span.run.right, bottom: y + 1 }
    span.shape < plan.size
      and part.right <= width
      and plan[span.shape].opacity > 0
      and plan[span.shape].area.encloses(part)
      and (not pass.has(span.shape)
        or is_ready(plan[span.shape], pass.stretches[span.shape - pass.first], part))
  }
}

// Whether it's ready for each pixel of the area where one of its placements shows.
spec fn Pass.is_ready(self, plan: [Placement], area: Area) -> Bool {
  every y in area.top..area.bottom {
    every x in area.left..area.right {
      every index in sight(shapes_of(plan), 0, x, y).shapes {
        pixel = Area { left: x, top: y, right: x + 1, bottom: y + 1 }
        0 <= index < plan.size
          and (not @has(index) or is_ready(plan[index], @stretches[index - @first], pixel))
      }
    }
  }
}

proof fn ready_for_what_shows(
  plan: [Placement],
  pass: Pass,
  unhidden: [Unhidden],
  count: Int,
  rest: Area,
  spans: [Span],
  y: Int,
) {
  require rest.is_on_screen(), rest.top <= y < rest.bottom, 0 <= count < unhidden.size
  require stand_for(unhidden, shapes_of(plan), rest),
    pass.is_ready(plan, rest),
    pass.has(unhidden[count].index)
  require every span in spans {
    span.shape == unhidden[count].index and every x: Int {
      if span.run.has(x) {
        unhidden[count].area.covers(x, y) and sight_of(unhidden[..count], x, y).is_open
      }
    }
  }

  claim can_paint(plan, pass, spans, y, rest.right)

  prove every span in spans {
    (left, last) = (Int(span.run.left), span.run.right - 1)
    span.run.has(left)
      and span.run.has(last)
      and sight(shapes_of(plan), 0, left, y).shapes.has(span.shape)
      and sight(shapes_of(plan), 0, last, y).shapes.has(span.shape)
  } by {
    what_shows_stays_seen(unhidden, count + 1, span.run.left, y)
    what_shows_stays_seen(unhidden, count + 1, span.run.right - 1, y)
  }
}

spec fn is_ready_for_band(plan: [Placement], pass: Pass, band: Band) -> Bool {
  pass.is_ready(plan, band.crowded_area())
    and every strip in band.strips { are_ready(plan, pass, strip) }
}

spec fn bytes_of(stretch: Stretch?) -> Int {
  if stretch is some(made) { made.bytes() } else { 0 }
}

proof fn within_their_counts(stretches: [Stretch?], counts: [Int]) {
  require stretches.size == counts.size
  require every at, made in stretches { bytes_of(made) <= counts[at] }
  claim stretches.sum(made => bytes_of(made)) <= counts.sum()

  if counts.size > 0 {
    within_their_counts(stretches[..counts.size - 1], counts[..counts.size - 1])
  }
}

// The color of some of the placements, which go from front to back, over `behind`.
spec fn stacked(plan: [Placement], indexes: [Int], behind: u32?, x: Int, y: Int) -> u32? {
  front = indexes.first() else return behind
  laid_over(try plan.get(front), stacked(plan, indexes[1..], behind, x, y), x, y)
}

proof fn one_more_behind(
  plan: [Placement],
  indexes: [Int],
  back: Int,
  behind: u32?,
  x: Int,
  y: Int,
) {
  require 0 <= back < plan.size
  claim stacked(plan, indexes + [back], behind, x, y)
    == stacked(plan, indexes, laid_over(plan[back], behind, x, y), x, y)

  if indexes.size > 0 { one_more_behind(plan, indexes[1..], back, behind, x, y) }
}

// Painting just what's seen of the placements from `first` onward is as good as painting them all.
proof fn hidden_shapes_dont_matter(plan: [Placement], background: u32, first: Int, x: Int, y: Int) {
  spec seen = sight(shapes_of(plan), first, x, y)

  require 0 <= first <= plan.size
  decreases plan.size - first

  claim color_at(plan, background, x, y) == stacked(
    plan,
    seen.shapes,
    if seen.is_open { color_at(plan[..first], background, x, y) } else { none },
    x,
    y,
  )

  if first < plan.size {
    hidden_shapes_dont_matter(plan, background, first + 1, x, y)
    in_front = sight(shapes_of(plan), first + 1, x, y).shapes
    one_more_behind(plan, in_front, first, none, x, y)
    one_more_behind(plan, in_front, first, color_at(plan[..first], background, x, y), x, y)
  }
}

proof fn one_row(row: Int, stride: Int, size: Int) {
  require row >= 0, stride > 0
  claim every at in 0..size {
    if 0 <= at - row * stride < stride {
      at / stride == row and at % stride == at - row * stride
    } else {
      at / stride != row
    }
  }
}

proof fn skipping_rows(rows: Int, stride: Int) {
  require rows >= 0, stride > 0
  claim every at: Size {
    if at >= rows * stride {
      (at - rows * stride) / stride == at / stride - rows
        and (at - rows * stride) % stride == at % stride
    }
  }
}
