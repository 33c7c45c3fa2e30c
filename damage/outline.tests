const screen = Area { left: 0, top: 0, right: 600, bottom: 600 }

fn area(left: Int, top: Int, right: Int, bottom: Int) -> Area { Area { left, top, right, bottom } }

fn form_of(areas: [Area]) -> List<Area> {
  differences([], areas.map(area => Piece { area, content: :changed }), screen)
}

test "runs that touch are joined, and so are rows with the same runs" {
  expect form_of([area(4, 3, 9, 5), area(1, 1, 6, 3), area(1, 3, 4, 5), area(5, 1, 9, 3)])
    == [area(1, 1, 9, 5)]
}

test "rows stay apart if any of their runs differ, or if there's a row between them" {
  expect form_of([area(0, 0, 2, 4), area(5, 0, 6, 2)])
    == [area(0, 0, 2, 2), area(5, 0, 6, 2), area(0, 2, 2, 4)]
  expect form_of([area(0, 3, 2, 4), area(0, 0, 2, 2)]) == [area(0, 0, 2, 2), area(0, 3, 2, 4)]
}

test "the limit counts areas after they're joined" {
  bars = List.filled_by(256, at => area(2 * at, 0, 2 * at + 1, 3))
  dots = [0, 1, 2].flat_map(y => bars.map(bar => Area { ..bar, top: y, bottom: y + 1 }))
  expect form_of(dots) == bars
}

test "more than 256 areas become the one that encloses them" {
  count = each(257, 258, 300)
  across = List.filled_by(count, at => area(2 * at + 1, 5, 2 * at + 2, 6))
  down = List.filled_by(count, at => area(5, 2 * at, 6, 2 * at + 1))
  expect form_of(across) == [area(1, 5, 2 * count, 6)]
  expect form_of(down) == [area(5, 0, 6, 2 * count - 1)]
  expect form_of(across + [area(0, 9, 1, 10), area(599, 7, 700, 8)]) == [area(0, 5, 600, 10)]
}
