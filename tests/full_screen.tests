// Windows at a monitor's last logical edge, which needn't be at a whole number of pixels.

import hairline { Area, Buffer, Length, Method, Monitor, Rect, Scale, Scene, Window }
import ./model

const wide = Monitor { width: 2560, height: 1440, scale: Scale(3, 2) }
const game = Window { id: 1, width: 1707, height: 960 }

// No two pixels are the same, and neighbors are far apart, so any filtering shows.
fn pattern(count: Size) -> List<u32> { List.filled_by(count, at => u32.wrap(at * 2_654_435_761)) }

fn from_corner(right: Int, bottom: Int) -> Area { Area { left: 0, top: 0, right, bottom } }

fn advised_sizes(window: Window, monitor: Monitor) -> List<(Int, Int)> {
  Scene([window]).advise([monitor]).map(advice => (advice.width, advice.height))
}

// How the window is painted if its buffer has this size.
fn planned(window: Window, monitor: Monitor, width: Length, height: Length) -> (Method, Area) {
  pixels = List.filled(width * height, u32(0))
  windows = [Window { ..window, buffer: Buffer(pixels, width, height, :xrgb) }]
  placed = Scene(windows).plan(monitor)[0]
  (placed.method, placed.area)
}

test "a full-screen buffer of 2560 by 1440 is copied at 150 percent" {
  pixels = pattern(2560 * 1440)
  windows = [Window { ..game, buffer: Buffer(pixels, 2560, 1440, :xrgb) }]
  expect Scene(windows).plan(wide).map(placed => (placed.method, placed.area))
    == [(:copied, from_corner(2560, 1440))]
  expect Scene(windows).paint_all([wide]) == [pixels]
}

test "a full-screen window snaps to the monitor's pixels, and is advised their number" {
  expect wide.snap(Rect { x: 0, y: 0, width: 1707, height: 960 }) == wide.area()
  expect advised_sizes(game, wide) == [(2560, 1440)]
}

test "a client that rounds up to 2561 columns is copied too, without its last" {
  pixels = pattern(2561 * 1440)
  windows = [Window { ..game, buffer: Buffer(pixels, 2561, 1440, :xrgb) }]
  expect planned(game, wide, 2561, 1440) == (:copied, from_corner(2561, 1440))
  expect Scene(windows).paint_all([wide])[0]
    == List.filled_by(2560 * 1440, at => pixels[at / 2560 * 2561 + at % 2560])
}

test "a full-screen buffer of another size is stretched over just the monitor" {
  expect planned(game, wide, 1280, 720) == (:stretched, from_corner(2560, 1440))
}

test "a window that goes past the last edge ends at the nearest pixel edge" {
  window = Window { ..game, width: 1708 }
  expect advised_sizes(window, wide) == [(2562, 1440)]
  expect planned(window, wide, 2560, 1440) == (:stretched, from_corner(2562, 1440))
}

// Its logical size is nearest to 1922 by 1202 pixels.
const dense = Monitor { width: 1920, height: 1200, scale: Scale(9, 4) }
const film = Window { id: 1, width: 854, height: 534 }

test "each side of a buffer can have either length that fits" {
  (width, height) = (each(1920, 1922), each(1200, 1202))
  expect advised_sizes(film, dense) == [(1920, 1200)]
  expect planned(film, dense, width, height) == (:copied, from_corner(width, height))
}

test "a length between those doesn't fit, and one side that fits isn't enough" {
  (width, height) = each((1921, 1200), (1922, 600), (1920, 1201), (960, 1202))
  expect planned(film, dense, width, height) == (:stretched, from_corner(1920, 1200))
}

test "the last edge is the same for a child, and for a rectangle that begins there" {
  monitor = Monitor { ..wide, x: 100, y: 50 }
  pixels = List.filled(1280 * 1440, u32(0))
  buffer = Buffer(pixels, 1280, 1440, :xrgb)
  child = Window { id: 2, x: 853, width: 854, height: 960, buffer }
  parent = Window { id: 1, x: 100, y: 50, width: 853, height: 960, buffer, children: [child] }
  expect Scene([parent]).plan(monitor).map(placed => placed.area)
    == [from_corner(1280, 1440), Area { left: 1280, top: 0, right: 2560, bottom: 1440 }]
  expect advised_sizes(parent, monitor) == [(1280, 1440), (1280, 1440)]
  expect monitor.snap(Rect { x: 1807, y: 50, width: 10, height: 10 })
    == Area { left: 2560, top: 0, right: 2576, bottom: 15 }
}

type Side = Int where 1 <= it <= 12

test "a full-screen window is sharp at any scale" (
  corner: (i32, i32),
  size: (Side, Side),
  scale: Scale,
) {
  monitor = Monitor { x: corner.0, y: corner.1, width: size.0, height: size.1, scale }
  (width, height) = monitor.logical_size()
  pixels = pattern(size.0 * size.1)
  buffer = Buffer(pixels, size.0, size.1, :xrgb)
  window = Window { id: 0, x: corner.0, y: corner.1, width, height, buffer }
  expect Scene([window]).paint_all([monitor]) == [pixels]
  expect advised_sizes(window, monitor) == [size]
}

// Scattered windows seldom end at the last edge, so this tries every one that's near it.
test "windows around the last edge are painted as the model paints them" {
  scale = each(Scale(3, 2), Scale(9, 4), Scale(2, 3))
  monitor = Monitor { width: 7, height: 5, scale }
  (last_x, last_y) = monitor.logical_size()
  (x, y) = each((-1, 1), (1, 0), (last_x, 0), (0, last_y))
  window = Window {
    id: 0,
    x: i32(x),
    y: i32(y),
    width: max(last_x - x + each(-1..=1), 1),
    height: max(last_y - y + each(-1..=1), 1),
  }

  pixels = pattern(13 * 10)
  for width in 1..=13 {
    for height in 1..=10 {
      windows = [Window { ..window, buffer: Buffer(pixels, width, height, :xrgb) }]
      expect Scene(windows).paint_all([monitor]) == [model.paint(windows, monitor, 0xff00_0000)]
    }
  }
}
