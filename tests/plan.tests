import hairline { Area, Buffer, Length, Monitor, Scale, Scene, Window }

const blank = List.filled(100, u32(0))
const monitor = Monitor { width: 100, height: 100, scale: Scale(5, 4) }

fn square(id: Int, x: i32, side: Length, take children: List<Window> = []) -> Window {
  Window { id, x, width: side, height: side, buffer: Buffer(blank, 5, 5, :xrgb), children }
}

test "a child is in front of its parent, and behind its parent's next sibling" {
  windows = [
    square(1, 0, 4, [square(2, 0, 4, [square(3, 0, 4)]), square(4, 0, 4)]),
    square(5, 0, 4),
  ]
  expect Scene(windows).plan(monitor).map(placed => placed.id) == [1, 2, 3, 4, 5]
}

test "a nested window touches a neighbor in another branch" {
  // If each of these offsets were rounded by itself, window 3 would start at 3 and not at 4.
  windows = [square(1, 1, 4, [square(2, 1, 4, [square(3, 1, 4)])]), square(4, 7, 4)]
  plan = Scene(windows).plan(monitor)
  expect plan[2].area == Area { left: 4, top: 0, right: 9, bottom: 5 }
  expect plan[3].area.left == 9
}

test "only a buffer that matches both ways is copied, even if it's partly off the monitor" {
  fitting = square(1, -2, 4)
  windows = [fitting, Window { ..fitting, width: 5 }, Window { ..fitting, height: 3 }]
  expect Scene(windows).plan(monitor).map(placed => placed.method)
    == [:copied, :stretched, :stretched]
}

test "a window that's off the monitor or has no buffer is left out, but its children aren't" {
  windows = [
    square(1, 80, 4, [square(2, -1, 4)]),
    Window { id: 3, width: 4, height: 4, children: [square(4, 0, 4)] },
  ]
  expect Scene(windows).plan(monitor).map(placed => placed.id) == [2, 4]
}

test "a monitor shows windows whose positions add up to more than 32 bits hold" {
  far = i32(each(0x7fff_ffff, -0x8000_0000))
  offset = i32(each(-4, 4))
  child = Window { ..square(1, offset, 8), y: offset }
  windows = [Window { id: 0, x: far, y: far, width: 1, height: 1, children: [child] }]
  distant = Monitor { ..monitor, x: far, y: far }

  edge = Int(offset) * 5 / 4
  expect Scene(windows).plan(distant).map(placed => placed.area)
    == [Area { left: edge, top: edge, right: edge + 10, bottom: edge + 10 }]
  expect Scene(windows).advise([distant]).map(advice => advice.id) == [0, 1]
}

test "a very deep tree can go far beyond any monitor and come back" {
  var window = square(1, 8, 4)
  for offset in [i32(-0x7fff_ffff), 0x7fff_ffff] {
    for _ in 0..100_000 {
      window = Window { id: 0, x: offset, width: 1, height: 1, children: [take window] }
    }
  }

  windows = [take window]
  expect Scene(windows).plan(monitor).map(placed => placed.area.left) == [10]
}
