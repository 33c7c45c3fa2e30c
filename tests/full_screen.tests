// Windows at a monitor's last logical edge, which needn't be at a whole number of pixels.

import hairline { Area, Buffer, Monitor, Rect, Scale, Scene, Window }

const wide = Monitor { width: 2560, height: 1440, scale: Scale(3, 2) }
const game = Window { id: 1, width: 1707, height: 960 }

// No two pixels are the same, and neighbors are far apart, so any filtering shows.
fn pattern(count: Size) -> List<u32> { List.filled_by(count, at => u32.wrap(at * 2_654_435_761)) }

fn from_corner(right: Int, bottom: Int) -> Area { Area { left: 0, top: 0, right, bottom } }

fn advised_sizes(window: Window, monitor: Monitor) -> List<(Int, Int)> {
  Scene([window]).advise([monitor]).map(advice => (advice.width, advice.height))
}

test "a full-screen buffer of 2560 by 1440 is copied at 150 percent" {
  pixels = pattern(2560 * 1440)
  windows = [Window { ..game, buffer: Buffer(pixels, 2560, 1440, :xrgb) }]
  expect Scene(windows).plan(wide).map(placed => (placed.method, placed.area))
    == [(:copied, from_corner(2560, 1440))]
  expect Scene(windows).paint_all([wide]) == [pixels]
}

test "a full-screen window snaps to the monitor's pixels, and is advised their number" {
  expect wide.snap(Rect { x: 0, y: 0, width: 1707, height: 960 }) == wide.area()
  expect advised_sizes(game, wide) == [(2560, 1440)]
}

type Side = Int where 1 <= it <= 12

test "a full-screen window is sharp at any scale" (
  corner: (i32, i32),
  size: (Side, Side),
  scale: Scale,
) {
  monitor = Monitor { x: corner.0, y: corner.1, width: size.0, height: size.1, scale }
  (width, height) = monitor.logical_size()
  pixels = pattern(size.0 * size.1)
  buffer = Buffer(pixels, size.0, size.1, :xrgb)
  window = Window { id: 0, x: corner.0, y: corner.1, width, height, buffer }
  expect Scene([window]).paint_all([monitor]) == [pixels]
  expect advised_sizes(window, monitor) == [size]
}
