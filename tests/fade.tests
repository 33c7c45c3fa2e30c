import hairline { Area, Buffer, Monitor, Opacity, Scale, Scene, Window }

const monitor = Monitor { width: 200, height: 100, scale: Scale(5, 4) }
const orange = List.filled(50 * 50, u32(0x00ff_8040))
const blue = List.filled(50 * 50, u32(0xff00_00ff))
const area_a = Area { left: 10, top: 10, right: 60, bottom: 60 }

fn window_a(opacity: Opacity) -> Window {
  Window {
    id: 1,
    x: 8,
    y: 8,
    width: 40,
    height: 40,
    buffer: Buffer(orange, 50, 50, :xrgb),
    opacity,
  }
}

fn window_b(opacity: Opacity) -> Window {
  Window { ..window_a(opacity), id: 2, x: 24, buffer: Buffer(blue, 50, 50, :xrgb) }
}

fn parent_of(take child: Window, opacity: Opacity) -> Window {
  Window { id: 0, width: 1, height: 1, children: [child], opacity }
}

// B is in its usual place on the desktop.
fn a_with_child_b(opacity: Opacity) -> Window {
  Window { ..window_a(opacity), children: [Window { ..window_b(255), x: 16, y: 0 }] }
}

fn planned_opacities(windows: [Window]) -> List<Opacity> {
  Scene(windows).plan(monitor).map(placed => placed.opacity)
}

test "opacity is in the plan, and makes no other difference to it or to advice" {
  opacity = each(255, 254, 128, 1, 0)
  windows = [window_a(opacity)]
  expect Scene(windows).plan(monitor).map(placed => (placed.method, placed.area, placed.opacity))
    == [(:copied, area_a, opacity)]
  expect Scene(windows).advise([monitor]).map(advice => (advice.width, advice.height)) == [(50, 50)]
}

test "a window isn't faded by default" {
  buffer = Buffer(orange, 1, 1, :xrgb)
  expect planned_opacities([Window { id: 0, width: 9, height: 9, buffer }]) == [255]
}

test "children fade with their parent, and its siblings don't" {
  expect planned_opacities([parent_of(parent_of(window_a(200), 128), 128), window_b(255)])
    == [50, 255]
  expect planned_opacities([a_with_child_b(128)]) == [128, 128]

  parent = Window { ..window_a(128), children: [window_a(0), window_b(255)] }
  expect planned_opacities([parent]) == [128, 0, 128]
}

test "opacities are multiplied from the top, and rounded at each level" {
  expect planned_opacities([parent_of(parent_of(window_a(128), 1), 128)]) == [1]
  expect planned_opacities([parent_of(parent_of(window_a(1), 128), 128)]) == [0]
}

test "a parent fades its children from however far away" {
  var window = window_a(255)
  for offset in [i32(-0x7fff_ffff), 0x7fff_ffff] {
    for _ in 0..600 { window = Window { ..parent_of(window, 255), x: offset } }
    window.opacity = 128
  }

  expect planned_opacities([take window]) == [64]
}
