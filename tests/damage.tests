import hairline { Area, Buffer, Format, Length, Monitor, Scale, Scene, Window }
import ./model

const monitor = Monitor { width: 200, height: 100, scale: Scale(5, 4) }
const noise = model.noise(10_100, 1)
const black: u32 = 0xff00_0000

fn area(left: Int, top: Int, right: Int, bottom: Int) -> Area { Area { left, top, right, bottom } }

// Unless its buffer has another size, this is copied to (10, 10, 60, 60).
fn window_a(format: Format = :xrgb, side: Length = 50) -> Window {
  Window { id: 1, x: 8, y: 8, width: 40, height: 40, buffer: Buffer(noise, side, side, format) }
}

fn window_b(format: Format = :xrgb) -> Window {
  Window { ..window_a(), id: 2, x: 24, buffer: Buffer(noise[7..], 50, 50, format) }
}

// Returns the damage, and checks that painting it over the old frame gives the new one.
fn damage_between(before: [Window], after: [Window], background: u32 = black) -> List<Area> {
  (earlier, scene) = (Scene(before), Scene(after, background))
  damage = scene.damage(monitor, earlier.record(monitor))
  var frame = earlier.paint_all([monitor])[0]
  scene.paint_areas(monitor, edit frame, damage)
  expect [frame] == scene.paint_all([monitor])
  damage
}

test "a scene that hasn't changed has no damage" {
  expect damage_between([window_a()], [window_a()]) == []
}

test "with no record, or one of another size, the damage is the whole monitor" {
  windows = [window_a()]
  scene = Scene(windows)
  expect scene.damage(monitor, none) == [area(0, 0, 200, 100)]

  other = each(Monitor { ..monitor, height: 101 }, Monitor { ..monitor, width: 199 })
  expect scene.damage(monitor, scene.record(other)) == [area(0, 0, 200, 100)]
}

test "a record from a monitor of the same size is compared by its plan" {
  windows = [window_a()]
  scene = Scene(windows)
  expect scene.damage(monitor, scene.record(Monitor { ..monitor, scale: Scale(150, 120) })) == []
  expect scene.damage(monitor, scene.record(Monitor { ..monitor, x: -4 })) == [area(10, 10, 65, 60)]
}

test "a new background is damage wherever it shows" {
  expect damage_between([window_a()], [window_a()], background: each(0xff00_0001, 0))
    == [area(0, 0, 200, 10), area(0, 10, 10, 60), area(60, 10, 200, 60), area(0, 60, 200, 100)]
  expect damage_between([window_a(:argb)], [window_a(:argb)], background: 1) == [monitor.area()]
}

test "a window that closes, opens, or gets another id or kind of buffer is damage" {
  other: List<Window> = each(
    [],
    [Window { ..window_a(), buffer: none }],
    [Window { ..window_a(), id: 2 }],
    [window_a(:argb)],
    [window_a(side: 40)],
  )

  expect damage_between([window_a()], other) == [area(10, 10, 60, 60)]
  expect damage_between(other, [window_a()]) == [area(10, 10, 60, 60)]
}

test "two moves' lists can be joined to repaint a frame that's two scenes old" {
  [first, second, third] = [i32(8), 12, 16].map(at => [Window { ..window_a(:argb), x: at, y: at }])
    else panic("there are three")

  (older, newer) = (damage_between(first, second), damage_between(second, third))
  expect older == [area(10, 10, 60, 15), area(10, 15, 65, 60), area(15, 60, 65, 65)]
  expect newer == [area(15, 15, 65, 20), area(15, 20, 70, 65), area(20, 65, 70, 70)]

  var frame = Scene(first).paint_all([monitor])[0]
  Scene(third).paint_areas(monitor, edit frame, older + newer)
  expect [frame] == Scene(third).paint_all([monitor])
}

test "raising a window damages just where it overlaps" {
  format = each(Format.all)
  (a, b) = (window_a(format), window_b(format))
  expect damage_between([a, b], [b, a]) == [area(30, 10, 60, 60)]
}

test "windows that share an id count as wholly redrawn" {
  windows = [window_a(), Window { ..window_b(), id: 1 }]
  expect damage_between(windows, windows) == [area(10, 10, 80, 60)]
}

test "an id is shared with a window that has a buffer, in either scene and however far away" {
  var twin = Window { ..window_a(), x: 1000 }
  for _ in 0..each(0, 600) {
    twin = Window { id: 0, x: 0x7fff_ffff, width: 1, height: 1, children: [take twin] }
  }

  expect damage_between([window_a()], [window_a(), twin]) == [area(10, 10, 60, 60)]
  expect damage_between([window_a(), twin], [window_a()]) == [area(10, 10, 60, 60)]
}

test "an id isn't shared with a window that has no buffer" {
  var twin = Window { ..window_a(), buffer: none }
  for _ in 0..each(0, 600) {
    twin = Window { id: 0, x: 0x7fff_ffff, width: 1, height: 1, children: [take twin] }
  }

  expect damage_between([window_a(), twin], [window_a(), twin]) == []
}

fn record_of_a_client_that_has_gone() -> hairline.Record {
  pixels = List.filled(50 * 50, u32(9))
  Scene([Window { ..window_a(), buffer: Buffer(pixels, 50, 50, :xrgb) }]).record(monitor)
}

test "a record outlives the pixels, which aren't compared" {
  expect Scene([window_a()]).damage(monitor, record_of_a_client_that_has_gone()) == []
}

fn damage_from(window: Window, take redrawn: List<Area>) -> List<Area> {
  damage_between([window], [Window { ..window, redrawn }])
}

test "in a copied buffer, a rectangle reaches just its own pixels" {
  expect damage_from(window_a(), [area(45, 45, 99, 99), area(7, 7, 7, 9), area(0, 0, 2, 3)])
    == [area(10, 10, 12, 13), area(55, 55, 60, 60)]
}

test "in a stretched buffer, a rectangle is cut, widened and rounded outward" {
  expect damage_from(window_a(side: 40), [area(10, 10, 11, 11)]) == [area(21, 21, 25, 25)]
  expect damage_from(window_a(side: 40), [area(0, 0, 1, 1)]) == [area(10, 10, 13, 13)]
  expect damage_from(window_a(side: 40), [area(40, 0, 41, 9)]) == []
  expect damage_from(window_a(side: 40), [area(7, 7, 7, 9)]) == []
  expect damage_from(window_a(side: 100), [area(10, 10, 11, 11)]) == [area(14, 14, 16, 16)]
}

test "what's redrawn is hidden by an xrgb window, but not by an argb one" {
  redrawn = Window { ..window_a(), redrawn: [area(0, 0, 50, 50)] }
  expect damage_between([window_a(), window_b()], [redrawn, window_b()]) == [area(10, 10, 30, 60)]
  expect damage_between([window_a(), window_b(:argb)], [redrawn, window_b(:argb)])
    == [area(10, 10, 60, 60)]
}

test "a faded xrgb window hides nothing" {
  faded = Window { ..window_b(), opacity: each(254, 0) }
  redrawn = Window { ..window_a(), redrawn: [area(0, 0, 50, 50)] }
  expect damage_between([window_a(), faded], [redrawn, faded]) == [area(10, 10, 60, 60)]
  expect damage_between([window_a(), faded], [faded]) == [area(10, 10, 60, 60)]
  expect damage_between([faded], [faded], background: 1) == [monitor.area()]
}

test "a new opacity is damage wherever the window shows, and the same one isn't" {
  (from, to) = (each(255, 254, 128, 0), each(255, 254, 128, 0))
  a = window_a(each(Format.all))
  expect damage_between(
    [Window { ..a, opacity: from }, window_b()],
    [Window { ..a, opacity: to }, window_b()],
  ) == if from == to { [] } else { [area(10, 10, 30, 60)] }
}

test "fading a parent damages the children whose effective opacity changes" {
  children: List<Window> = [window_a(), Window { ..window_b(), opacity: 1 }]
  parent = Window { id: 0, width: 1, height: 1, children }
  expect damage_between([parent], [Window { ..parent, opacity: 128 }]) == [area(10, 10, 60, 60)]
  expect damage_between([parent], [Window { ..parent, opacity: 127 }]) == [area(10, 10, 80, 60)]
}

test "what the recorded scene listed doesn't count again" {
  expect damage_between([Window { ..window_a(), redrawn: [area(0, 0, 9, 9)] }], [window_a()]) == []
}

test "256 areas are listed, and one more makes them a single area" {
  dots = List.filled_by(256, at => {
    (x, y) = (2 * (at % 16), 2 * (at / 16))
    area(x, y, x + 1, y + 1)
  })

  damage = damage_from(window_a(), dots)
  expect damage.size == 256
  expect damage[..2] == [area(10, 10, 11, 11), area(12, 10, 13, 11)]
  expect damage.last() == area(40, 40, 41, 41)
  expect damage_from(window_a(), dots + [area(48, 48, 49, 49)]) == [area(10, 10, 59, 59)]
}

test "a rectangle can have the largest numbers" {
  (least, most) = (Int.min_value(), Int.max_value())
  window = window_a(side: each(40, 50, 100))
  expect damage_from(window, [area(least, least, most, most)]) == [area(10, 10, 60, 60)]
  expect damage_from(window, [area(most, most, least, least), area(most - 1, 0, most, 9)]) == []
}

fn damage_on(screen: Monitor, before: [Window], after: [Window]) -> List<Area> {
  Scene(after).damage(screen, Scene(before).record(screen))
}

test "a new stride or a new parent isn't damage" {
  rows = List.filled_by(64 * 50, at => noise[at / 64 * 50 + at % 64])
  padded = Window { ..window_a(), buffer: Buffer(rows, 50, 50, :xrgb, stride: 64) }
  expect damage_between([window_a()], [padded]) == []

  child = Window { ..window_a(), x: 5, y: 3 }
  parent = Window { id: 2, x: 3, y: 5, width: 1, height: 1, children: [child] }
  expect damage_between([window_a()], [parent]) == []
}

test "a move is damage only if it changes the snapped area" {
  coarse = Monitor { ..monitor, scale: Scale(1, 4) }
  expect damage_on(coarse, [window_a()], [Window { ..window_a(), x: 9 }]) == []
  expect damage_on(coarse, [window_a()], [Window { ..window_a(), x: 10 }]) == [area(2, 2, 13, 12)]
}

test "a window at an opacity of 0 is planned and isn't seen, but moving it is damage" {
  windows = [Window { ..window_a(), opacity: 0 }]
  expect Scene(windows).plan(monitor).map(placed => placed.id) == [1]
  expect Scene(windows).paint_all([monitor])[0].all(pixel => pixel == black)
  expect damage_between(windows, [Window { ..windows[0], x: 12 }]) == [area(10, 10, 65, 60)]
}

test "the column that a rounded-up buffer has off the monitor isn't damage" {
  wide = Monitor { width: 2560, height: 1440, scale: Scale(3, 2) }
  pixels = List.filled(2561 * 1440, black)
  game = Window { id: 1, width: 1707, height: 960, buffer: Buffer(pixels, 2561, 1440, :xrgb) }
  expect damage_on(wide, [game], [Window { ..game, redrawn: [area(2560, 0, 2561, 1440)] }]) == []
  expect damage_on(wide, [game], [Window { ..game, redrawn: [area(2559, 0, 2561, 2)] }])
    == [area(2559, 0, 2560, 2)]
  expect damage_on(wide, [game], [Window { ..game, buffer: Buffer(pixels, 2560, 1440, :xrgb) }])
    == [wide.area()]
}

fn swapped(take windows: List<Window>, i: Size, j: Size) -> List<Window> {
  windows.swap(i, j)
  windows
}

test "restacking a crowd damages just where the windows that changed order overlap" {
  screen = Monitor { ..monitor, scale: Scale(1, 1) }
  buffer = Buffer(noise, 1, 1, :argb)
  crowd = List.filled_by(100, id => Window { id, x: i32(id), width: 2, height: 100, buffer })
  expect damage_on(screen, crowd, swapped(crowd, 63, 64)) == [area(64, 0, 65, 100)]
  expect damage_on(screen, crowd, swapped(crowd, 10, 12)) == [area(11, 0, 13, 100)]
  expect damage_on(screen, crowd, swapped(crowd, 0, 99))
    == [area(1, 0, 2, 100), area(99, 0, 100, 100)]
  expect damage_on(screen, crowd, crowd.reversed()) == [area(1, 0, 100, 100)]
}
