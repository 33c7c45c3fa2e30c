import hairline { Area, Buffer, Format, Length, Monitor, Scale, Scene, Window }
import random { Rng }
import ./model

const background: u32 = 0xff10_2030
const noise = model.noise(4096, 1)
const scales = [Scale(1, 1), Scale(5, 4), Scale(4, 3), Scale(3, 2), Scale(211, 120), Scale(2, 3)]

fn any_monitor(edit rng: Rng) -> Monitor {
  Monitor {
    x: i32(rng.below(9) - 4),
    y: i32(rng.below(9) - 4),
    width: 1 + rng.below(40),
    height: 1 + rng.below(70),
    scale: scales[rng.below(scales.size)],
  }
}

fn any_windows(edit rng: Rng, depth: Int = 2) -> List<Window> {
  List.filled_by(rng.below(2 * depth + 1), _ => Window {
    id: rng.below(1 << 60),
    x: i32(rng.below(30) - 10),
    y: i32(rng.below(40) - 10),
    width: 1 + rng.below(24),
    height: 1 + rng.below(24),
    children: any_windows(edit rng, depth - 1),
    opacity: model.any_opacity(edit rng),
  })
}

// Gives about half of the windows the size that's advised, and the rest any size.
fn add_buffers(edit windows: [Window], advice: [hairline.Advice], edit rng: Rng) {
  for edit window in windows {
    var width = 1 + rng.below(40), height = 1 + rng.below(12)
    if rng.below(2) == 0 and advice.first_where(given => given.id == window.id) is some(taken) {
      (width, height) = (taken.width, taken.height)
    }

    (format, stride) = (Format.all[rng.below(2)], width + rng.below(3))
    window.buffer = Buffer(noise[rng.below(999)..], width, height, format, stride)
    add_buffers(edit window.children, advice, edit rng)
  }
}

fn any_desktop(edit rng: Rng, monitors: [Monitor]) -> List<Window> {
  var windows = any_windows(edit rng)
  advice = Scene(windows).advise(monitors)
  add_buffers(edit windows, advice, edit rng)
  windows
}

test "every monitor is painted as the model paints it" (seed: u32) {
  var rng = random.new(seed)
  monitors = [any_monitor(edit rng), any_monitor(edit rng)]
  windows = any_desktop(edit rng, monitors)
  expected = monitors.map(monitor => model.paint(windows, monitor, background))
  expect Scene(windows, background).paint_all(monitors) == expected
}

fn remove_the_unseen(edit windows: List<Window>) {
  windows.retain(window => window.opacity > 0)
  for edit window in windows { remove_the_unseen(edit window.children) }
}

test "a window at an opacity of 0 and its children might as well not be there" (seed: u32) {
  var rng = random.new(seed)
  monitors = [any_monitor(edit rng)]
  var windows = any_desktop(edit rng, monitors)
  if windows.size > 0 { windows[rng.below(windows.size)].opacity = 0 }

  frames = Scene(windows, background).paint_all(monitors)
  remove_the_unseen(edit windows)
  expect Scene(windows, background).paint_all(monitors) == frames
}

test "only the damage is repainted, and never the padding" (seed: u32) {
  var rng = random.new(seed)
  monitor = any_monitor(edit rng)
  windows = any_desktop(edit rng, [monitor])
  scene = Scene(windows, background)
  var whole = List.filled(monitor.width * monitor.height, u32(7))
  scene.paint(monitor, edit whole)
  expect [whole] == scene.paint_all([monitor])

  stride = monitor.width + rng.below(4)
  damage = Area {
    left: rng.below(20) - 4,
    top: rng.below(20) - 4,
    right: rng.below(50),
    bottom: rng.below(80),
  }

  var frame = List.filled((monitor.height - 1) * stride + monitor.width, u32(7))
  scene.paint(monitor, edit frame, stride, damage)
  for at, pixel in frame {
    (x, y) = (at % stride, at / stride)
    expect pixel
      == if x < monitor.width and damage.has(x, y) { whole[y * monitor.width + x] } else { 7 }
  }
}

test "a list of areas is painted as a whole frame is, and nothing else is written" (seed: u32) {
  var rng = random.new(seed)
  monitor = any_monitor(edit rng)
  windows = any_desktop(edit rng, [monitor])
  whole = model.paint(windows, monitor, background)
  areas = List.filled_by(rng.below(12), _ => {
    (left, top) = (rng.below(44) - 4, rng.below(74) - 4)
    Area { left, top, right: left + rng.below(24) - 2, bottom: top + rng.below(40) - 2 }
  })

  stride = monitor.width + rng.below(4)
  var frame = List.filled((monitor.height - 1) * stride + monitor.width, u32(7))
  Scene(windows, background).paint_areas(monitor, edit frame, areas, stride)
  for at, pixel in frame {
    (x, y) = (at % stride, at / stride)
    is_listed = x < monitor.width and areas.any(area => area.has(x, y))
    expect pixel == if is_listed { whole[y * monitor.width + x] } else { 7 }
  }
}

// Splits a window into nested tiles, each of which has the buffer.
fn tiled(take window: Window, buffer: Buffer, edit rng: Rng, depth: Int) -> Window {
  whole = Window { id: 0, width: window.width, height: window.height }
  (x, y) = (rng.below(whole.width), rng.below(whole.height))
  if depth == 0 or x + y == 0 { return Window { ..window, buffer } }

  parts = if x > y {
    [Window { ..whole, width: x }, Window { ..whole, x: i32(x), width: whole.width - x }]
  } else {
    [Window { ..whole, height: y }, Window { ..whole, y: i32(y), height: whole.height - y }]
  }

  Window { ..window, children: parts.map(part => tiled(part, buffer, edit rng, depth - 1)) }
}

test "translucent tiles cover each pixel exactly once" (seed: u32) {
  var rng = random.new(seed)
  monitor = any_monitor(edit rng)
  (width, height) = monitor.logical_size()
  glass = [u32(0x8040_4040); 12]
  screen = Window { id: 0, x: monitor.x, y: monitor.y, width, height }
  windows = [tiled(screen, Buffer(glass, 4, 3, :argb), edit rng, 5)]

  // A gap would be darker than this, and an overlap lighter.
  expect Scene(windows).paint_all([monitor])[0].all(pixel => pixel == 0xff40_4040)
}

test "a buffer of the advised size arrives bit for bit" {
  monitor = Monitor { width: 50, height: 50, scale: each(scales) }
  offset = i32(each(0..4))
  window = Window { id: 0, x: offset, y: offset, width: 21, height: 23 }
  advice = Scene([window]).advise([monitor])[0]

  format = each(Format.all)
  pixels = noise.map(pixel => if format is :argb { pixel | 0xff00_0000 } else { pixel })
  buffer = Buffer(pixels, advice.width, advice.height, format)
  frame = Scene([Window { ..window, buffer }], background).paint_all([monitor])[0]
  expect frame.filter(pixel => pixel != background) == pixels[..advice.width * advice.height]
}

test "a wide buffer can be squeezed into a tall window that's partly off the monitor" {
  monitor = Monitor { width: 20, height: 20, scale: Scale(5, 4) }
  buffer = Buffer(noise, 200, 9, :xrgb)
  windows = [Window { id: 0, x: -5, y: -15, width: 24, height: 40, buffer }]
  expected = model.paint(windows, monitor, background)
  expect Scene(windows, background).paint_all([monitor]) == [expected]
}

test "no position, size or scale is too extreme" (at: [i32; 4], size: [Length; 2], scale: Scale) {
  monitor = Monitor { x: at[0], y: at[1], width: 9, height: 3, scale }
  buffer = Buffer(noise, 5, 4, :argb)
  windows = [Window { id: 0, x: at[2], y: at[3], width: size[0], height: size[1], buffer }]
  expect Scene(windows, background).paint_all([monitor])
    == [model.paint(windows, monitor, background)]
}

test "a monitor can show any part of a huge window" {
  side = each(100_000, 0x7fff_ffff)
  scale = each(Scale(5, 4), Scale(65_535, 1), Scale(1, 1000))
  (x, y) = (i32(side / 7 * each(0, 3, 7)), i32(side / 7 * each(2, 7)))
  monitor = Monitor { x: x - 4, y: y - 1, width: 9, height: 3, scale }
  windows = [Window { id: 0, width: side, height: side, buffer: Buffer(noise, 5, 4, :xrgb) }]
  expect Scene(windows, background).paint_all([monitor])
    == [model.paint(windows, monitor, background)]
}

test "any damage is accepted" (damage: Area) {
  var frame = [u32(0)]
  Scene([], background)
    .paint(Monitor { width: 1, height: 1, scale: Scale(1, 1) }, edit frame, damage: damage)
  expect (frame[0] == background) == damage.has(0, 0)
}

test "any list of areas is accepted" (areas: [Area]) {
  var frame = [u32(0)]
  Scene([], background)
    .paint_areas(Monitor { width: 1, height: 1, scale: Scale(1, 1) }, edit frame, areas)
  expect (frame[0] == background) == areas.any(area => area.has(0, 0))
}

test "an empty list paints nothing, but a bad layout is still refused" {
  monitor = Monitor { width: 2, height: 2, scale: Scale(1, 1) }
  var frame = [u32(7); 4]
  Scene([]).paint_areas(monitor, edit frame, [])
  Scene([]).paint_areas(monitor, edit frame, [], stride: 2)
  expect Scene([])
    .paint_areas(monitor, edit frame, [], stride: each(0, 1 << 31)) fails :out_of_range
  expect Scene([]).paint_areas(monitor, edit frame, [], stride: 3) fails :too_few_pixels
  expect Scene([]).paint_areas(monitor, edit frame, [], stride: 1) fails :stride_too_small
  expect frame == [7, 7, 7, 7]
}

test "a frame that's too small is refused, and left alone" {
  monitor = Monitor { width: 2, height: 2, scale: Scale(1, 1) }
  var frame = [u32(7); 3]
  expect Scene([]).paint(monitor, edit frame) fails :too_few_pixels
  expect Scene([]).paint(monitor, edit frame, stride: 1) fails :stride_too_small
  expect Scene([]).paint(monitor, edit frame, stride: each(0, -1, 1 << 31)) fails :out_of_range
  expect frame == [7, 7, 7]
}

test "a window that's cut into pieces is the model's, however far apart they are" {
  monitor = Monitor { width: 150, height: 2, scale: Scale(1, 1) }
  (width, height) = each((150, 2), (3, 70), (40, 9), (400, 3), (700, 1))
  cut = Window { id: 0, width: 150, height: 2, buffer: Buffer(noise, width, height, :argb) }
  bars = [(1, 1), (3, 16), (21, 17), (45, 2), (48, 90), (141, 3)].map(((x, length)) => {
    Window { id: 1, x: i32(x), width: length, height: 2, buffer: Buffer(noise, 1, 1, :xrgb) }
  })

  windows = [cut] + bars
  expect Scene(windows, 7).paint_all([monitor]) == [model.paint(windows, monitor, 7)]
}

// The colors of a window that fills a monitor of 4 by 1.
fn four_colors(buffer: Buffer, behind: u32 = 0xff00_0000) -> List<u32> {
  monitor = Monitor { width: 4, height: 1, scale: Scale(1, 1) }
  frame = Scene([Window { id: 1, width: 4, height: 1, buffer }], behind).paint_all([monitor])[0]
  frame.map(pixel => pixel & 0xff_ffff)
}

test "stripes lose accuracy when they're shrunk by tens of times" {
  (width, even, odd) = each((228, 116, 139), (684, 86, 169), (2048, 255, 255))
  stripes = List.filled_by(width, x => if x % 2 == 0 { u32(0xff_ffff) } else { 0 })
  expect four_colors(Buffer(stripes, width, 1, :xrgb))
    == [even, odd, even, odd].map(gray => u32(gray * 0x01_0101))
}

test "a pixel that's brighter than its alpha stops at 255" {
  pixels = [u32(0x10ff_8000)]
  expect four_colors(Buffer(pixels, 1, 1, :argb), 0xff80_8080) == List.filled(4, u32(0xff_f878))
}
