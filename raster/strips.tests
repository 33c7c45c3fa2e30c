type Edge = Int where -1 <= it <= 12
type Side = Int where 1 <= it <= 8

// Lists the shapes that show at a pixel from front to back, and then -1 if the background does.
fn plainly_seen(shapes: [Shape], x: Int, y: Int) -> List<Int> {
  var seen = List<Int>()
  for index, shape in reverse shapes {
    if not shape.area.has(x, y) { continue }
    seen.push(index)
    if shape.is_opaque { return seen }
  }

  seen + [-1]
}

test "each pixel has just the shapes that show there" (drawn: [(Edge, Edge, Side, Side, Bool)]) {
  shapes = drawn.map(((left, top, width, height, is_opaque)) => {
    Shape { area: Area { left, top, right: left + width, bottom: top + height }, is_opaque }
  })

  band = Area { left: 1, top: 2, right: 14, bottom: 8 }
  var rows = List<Int>()
  for strip in strips(shapes, [band], band, 1 << 16) {
    for y in strip.top..strip.bottom {
      rows.push(y)
      for x in 0..16 {
        spans = strip.spans.filter(span => span.run.left <= x < span.run.right)
        gaps = strip.gaps.filter(gap => gap.left <= x < gap.right)
        seen = spans.map(span => Int(span.shape)) + gaps.map(_ => -1)
        expect seen == if band.has(x, y) { plainly_seen(shapes, x, y) } else { [] }
      }
    }
  }

  expect rows == [2, 3, 4, 5, 6, 7]
}
