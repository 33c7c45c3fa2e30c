import ../placement { Placement }
import ./samples { screen, stretched_over }
import ./shapes { to_shapes }

// Lists what gets painted as (placement, left, right), from front to back. The background is -1.
fn work_for(plan: [Placement]) -> List<(Int, u16, u16)> {
  strip = visible_bands(to_shapes(plan), [screen], screen, spans_kept)[0].strips[0]
  strip.spans.map(span => (Int(span.shape), span.run.left, span.run.right))
    + strip.gaps.map(gap => (-1, gap.left, gap.right))
}

test "nothing behind an xrgb buffer is painted" {
  plan = [stretched_over(0, 6, :xrgb), stretched_over(4, 8, :xrgb)]
  expect work_for(plan) == [(1, 4, 8), (0, 0, 4), (-1, 8, 10)]
}

test "everything behind an argb buffer is painted" {
  plan = [stretched_over(0, 6, :xrgb), stretched_over(4, 8, :argb)]
  expect work_for(plan) == [(1, 4, 8), (0, 0, 6), (-1, 6, 10)]
}

test "everything behind a faded buffer is painted" {
  plan = [stretched_over(0, 6, :xrgb), Placement { ..stretched_over(4, 8, :xrgb), opacity: 254 }]
  expect work_for(plan) == [(1, 4, 8), (0, 0, 6), (-1, 6, 10)]
}

test "a band keeps just the strips that fit its limit" {
  low = Placement { ..stretched_over(4, 8, :argb), area: Area { ..screen, top: 1 } }
  plan = [stretched_over(0, 6, :xrgb), low]
  first_left_out = [0, 1, 2, 3].map(
    limit => visible_bands(to_shapes(plan), [screen], screen, limit)[0].crowded_area().top
  )
  expect first_left_out == [0, 1, 1, 2]
}
