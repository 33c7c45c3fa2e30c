type Edge = Int where -1 <= it <= 34
type Side = Int where 1 <= it <= 40

test "just the shapes that show are kept, from their first such column to their last" (
  drawn: [(Edge, Edge, Side, Side, Bool)],
) {
  shapes = drawn.map(((left, top, width, height, is_opaque)) => {
    Shape { area: Area { left, top, right: left + width, bottom: top + height }, is_opaque }
  })

  band = Area { left: 20, top: 2, right: 30, bottom: each(3, 34) }
  var expected = List<Unhidden>()
  for index, shape in reverse shapes {
    part = shape.area.intersection(band)
    var columns = List<Int>()
    for x in part.left..part.right {
      for y in part.top..part.bottom {
        if not shapes[index + 1..].any(front => front.is_opaque and front.area.has(x, y)) {
          columns.push(x)
        }
      }
    }

    if columns.first() is some(left) and columns.last() is some(last) {
      area = Area { ..part, left, right: last + 1 }
      expected.push(Unhidden { index, area, is_opaque: shape.is_opaque })
    }
  }

  expect unhidden_in(shapes, band) == expected
}
