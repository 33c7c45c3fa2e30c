// Where a band's rows are in the frame, and why leaving out what's hidden changes no color.

part of paint

spec fn is_in_frame(region: Area, stride: Int, frame_size: Int) -> Bool {
  region.is_on_screen()
    and region.right <= stride
    and (region.bottom - 1) * stride + region.right <= frame_size
}

proof fn one_more_behind(
  plan: [Placement],
  indexes: [Int],
  back: Int,
  behind: u32?,
  x: Int,
  y: Int,
) {
  require 0 <= back < plan.size
  claim stacked(plan, indexes + [back], behind, x, y)
    == stacked(plan, indexes, laid_over(plan[back], behind, x, y), x, y)

  if indexes.size > 0 { one_more_behind(plan, indexes[1..], back, behind, x, y) }
}

// Painting just what's seen of the placements from `first` onward is as good as painting them all.
proof fn hidden_shapes_dont_matter(plan: [Placement], background: u32, first: Int, x: Int, y: Int) {
  spec seen = sight(shapes_of(plan), first, x, y)

  require 0 <= first <= plan.size
  decreases plan.size - first

  claim color_at(plan, background, x, y) == stacked(
    plan,
    seen.shapes,
    if seen.is_open { color_at(plan[..first], background, x, y) } else { none },
    x,
    y,
  )

  if first < plan.size {
    hidden_shapes_dont_matter(plan, background, first + 1, x, y)
    in_front = sight(shapes_of(plan), first + 1, x, y).shapes
    one_more_behind(plan, in_front, first, none, x, y)
    one_more_behind(plan, in_front, first, color_at(plan[..first], background, x, y), x, y)
  }
}

proof fn skipping_rows(rows: Int, stride: Int) {
  require rows >= 0, stride > 0
  claim every at: Size {
    if at >= rows * stride {
      (at - rows * stride) / stride == at / stride - rows
        and (at - rows * stride) % stride == at % stride
    }
  }
}
