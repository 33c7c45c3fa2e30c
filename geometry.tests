fn monitor_at(x: i32, scale: Scale) -> Monitor { Monitor { x, width: 2560, height: 1440, scale } }

test "at 125 percent, equal windows get unequal sizes so that they touch" {
  monitor = monitor_at(0, Scale(5, 4))
  areas = [0, 101, 202, 303].map(x => monitor.snap(Rect { x, y: 0, width: 101, height: 4 }))
  expect areas.map(area => (area.left, area.right))
    == [(0, 126), (126, 253), (253, 379), (379, 505)]
}

test "edges are counted from the monitor's corner, and a half goes up on both sides of it" {
  area = monitor_at(101, Scale(3, 2)).snap(Rect { x: 100, y: -3, width: 2, height: 6 })
  expect area == Area { left: -1, top: -4, right: 2, bottom: 5 }
}

test "a scale needn't be in lowest terms" (rect: Rect) {
  expect monitor_at(7, Scale(150, 120)).snap(rect) == monitor_at(7, Scale(5, 4)).snap(rect)
}

test "a monitor's logical size reaches its last pixel" {
  expect monitor_at(0, Scale(5, 4)).logical_size() == (2048, 1152)
  expect monitor_at(0, Scale(3, 2)).logical_size() == (1707, 960)
}
