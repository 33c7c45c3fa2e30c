import hairline { Area, Buffer, Format, Monitor, Opacity, Scale, Scene, Window }
import ./model

const monitor = Monitor { width: 200, height: 100, scale: Scale(5, 4) }
const background: u32 = 0xff20_4060
const orange = List.filled(50 * 50, u32(0x00ff_8040))
const blue = List.filled(50 * 50, u32(0xff00_00ff))
const area_a = Area { left: 10, top: 10, right: 60, bottom: 60 }

fn window_a(opacity: Opacity) -> Window {
  Window {
    id: 1,
    x: 8,
    y: 8,
    width: 40,
    height: 40,
    buffer: Buffer(orange, 50, 50, :xrgb),
    opacity,
  }
}

fn window_b(opacity: Opacity) -> Window {
  Window { ..window_a(opacity), id: 2, x: 24, buffer: Buffer(blue, 50, 50, :xrgb) }
}

fn parent_of(take child: Window, opacity: Opacity) -> Window {
  Window { id: 0, width: 1, height: 1, children: [child], opacity }
}

// B is in its usual place on the desktop.
fn a_with_child_b(opacity: Opacity) -> Window {
  Window { ..window_a(opacity), children: [Window { ..window_b(255), x: 16, y: 0 }] }
}

fn planned_opacities(windows: [Window]) -> List<Opacity> {
  Scene(windows).plan(monitor).map(placed => placed.opacity)
}

test "opacity is in the plan, and makes no other difference to it or to advice" {
  opacity = each(255, 254, 128, 1, 0)
  windows = [window_a(opacity)]
  expect Scene(windows).plan(monitor).map(placed => (placed.method, placed.area, placed.opacity))
    == [(:copied, area_a, opacity)]
  expect Scene(windows).advise([monitor]).map(advice => (advice.width, advice.height)) == [(50, 50)]
}

test "a window isn't faded by default" {
  buffer = Buffer(orange, 1, 1, :xrgb)
  expect planned_opacities([Window { id: 0, width: 9, height: 9, buffer }]) == [255]
}

test "children fade with their parent, and its siblings don't" {
  expect planned_opacities([parent_of(parent_of(window_a(200), 128), 128), window_b(255)])
    == [50, 255]
  expect planned_opacities([a_with_child_b(128)]) == [128, 128]

  parent = Window { ..window_a(128), children: [window_a(0), window_b(255)] }
  expect planned_opacities([parent]) == [128, 0, 128]
}

test "opacities are multiplied from the top, and rounded at each level" {
  expect planned_opacities([parent_of(parent_of(window_a(128), 1), 128)]) == [1]
  expect planned_opacities([parent_of(parent_of(window_a(1), 128), 128)]) == [0]
}

test "a parent fades its children from however far away" {
  var window = window_a(255)
  for offset in [i32(-0x7fff_ffff), 0x7fff_ffff] {
    for _ in 0..600 { window = Window { ..parent_of(window, 255), x: offset } }
    window.opacity = 128
  }

  expect planned_opacities([take window]) == [64]
}

// Returns the frame's colors, without their top bytes.
fn colors_of(windows: [Window]) -> List<u32> {
  Scene(windows, background).paint_all([monitor])[0].map(pixel => pixel & 0xff_ffff)
}

// A frame with just A, whose columns have these colors in turn.
fn a_alone(colors: [u32]) -> List<u32> {
  List.filled_by(200 * 100, at => {
    if area_a.has(at % 200, at / 200) { colors[(at % 200 - 10) % colors.size] } else { 0x20_4060 }
  })
}

fn expect_in_row_20(windows: [Window], just_a: u32, both: u32, just_b: u32) {
  expect colors_of(windows)[20 * 200..][10..80]
    == List.filled(20, just_a) + List.filled(30, both) + List.filled(20, just_b)
}

test "an xrgb window fades into the background, whatever its top byte is" {
  expected: [(Opacity, u32); 5] = [
    (255, 0xff_8040),
    (254, 0xfe_7f40),
    (128, 0x90_6050),
    (1, 0x21_4160),
    (0, 0x20_4060),
  ]
  (opacity, color) = each(expected)
  expect colors_of([window_a(opacity)]) == a_alone([color])
}

test "an argb window's alpha fades with its colors" {
  glass = List.filled(50 * 50, u32(0x8040_2010))
  buffer = Buffer(glass, 50, 50, :argb)
  expect colors_of([Window { ..window_a(255), buffer }]) == a_alone([0x50_4040])
  expect colors_of([Window { ..window_a(128), buffer }]) == a_alone([0x38_4050])
}

test "a window shows through a faded one" {
  expect_in_row_20([window_a(255), window_b(64)], 0xff_8040, 0xbf_6070, 0x18_3088)
}

test "a window is painted at its effective opacity" {
  grandparent = parent_of(parent_of(window_a(200), 128), 128)
  expect colors_of([grandparent]) == a_alone([0x4c_4c5a])
  expect_in_row_20([grandparent, window_b(255)], 0x4c_4c5a, 0x00_00ff, 0x00_00ff)
}

test "a faded parent shows through its child" {
  expect_in_row_20([a_with_child_b(128)], 0x90_6050, 0x48_30a8, 0x10_20b0)
}

test "a stretched window is faded right to its edge" {
  windows = [Window { ..window_a(128), buffer: Buffer(orange, 7, 3, :xrgb) }]
  expect Scene(windows).plan(monitor)[0].method is :stretched
  expect colors_of(windows) == a_alone([0x90_6050])
}

test "a faded buffer that fits isn't filtered" {
  stripes = List.filled_by(50 * 50, at => if at % 2 == 0 { u32(0xff_ffff) } else { 0 })
  windows = [Window { ..window_a(128), buffer: Buffer(stripes, 50, 50, :xrgb) }]
  expect Scene(windows).plan(monitor)[0].method is :copied
  expect colors_of(windows) == a_alone([0x90_a0b0, 0x10_2030])
}

test "nor is a faded full-screen window" {
  // The nearest pixel edges would make it 41 by 17.
  screen = Monitor { width: 40, height: 16, scale: Scale(3, 2) }
  (width, height) = screen.logical_size()
  pixels = model.noise(40 * 16, 1)
  format = each(Format.all)
  windows = [Window { id: 0, width, height, buffer: Buffer(pixels, 40, 16, format), opacity: 128 }]
  expect Scene(windows, background).paint_all([screen])
    == [pixels.map(pixel => model.blend(model.fade(pixel, format, 128), background))]
}
