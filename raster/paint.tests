import ../buffer { Buffer }

const pixel: [u32] = [0]
const screen = Area { left: 0, top: 0, right: 10, bottom: 2 }

fn stretched_over(left: Int, right: Int, format: Format) -> Placement {
  area = Area { ..screen, left, right }
  Placement { id: 0, area, method: :stretched, buffer: Buffer(pixel, 1, 1, format) }
}

// Lists what gets painted as (placement, left, right), from front to back. The background is -1.
fn work_for(plan: [Placement]) -> List<(Int, u16, u16)> {
  strip = visible_bands(plan, screen)[0].strips[0]
  strip.spans.map(span => (Int(span.shape), span.run.left, span.run.right))
    + strip.gaps.map(gap => (-1, gap.left, gap.right))
}

test "nothing behind an xrgb buffer is painted" {
  plan = [stretched_over(0, 6, :xrgb), stretched_over(4, 8, :xrgb)]
  expect work_for(plan) == [(1, 4, 8), (0, 0, 4), (-1, 8, 10)]
}

test "everything behind an argb buffer is painted" {
  plan = [stretched_over(0, 6, :xrgb), stretched_over(4, 8, :argb)]
  expect work_for(plan) == [(1, 4, 8), (0, 0, 6), (-1, 6, 10)]
}

test "no filter is made for a buffer that's hidden" {
  plan = [stretched_over(2, 6, :xrgb), stretched_over(0, 8, :xrgb)]
  stretches = prepare_stretches(plan, visible_bands(plan, screen))
  expect stretches.map(stretch => stretch is not none) == [false, true]
}
