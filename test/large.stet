// Paints at sizes that are too slow for the unit tests, and on real threads, which those don't use.

import hairline { Area, Buffer, Length, Monitor, Opacity, Scale, Scene, Window }
import ./support/checks { Wrong }
import ./support/scenes { bars, columns, glass, panes, solid }

const glass_on_black: u32 = 0xff40_4040

fn wrong_on(monitor: Monitor, problem: Str) -> Wrong {
  Wrong { what: "a monitor of {monitor.width} by {monitor.height}", problem }
}

// Covers the monitor with rows of small translucent windows. A gap or an overlap changes the color.
fn check_tiles(monitor: Monitor) {
  (width, height) = monitor.logical_size()
  pixels = [glass; 16 * 16]
  buffer = Buffer(pixels, 16, 16, :argb)
  rows = List.filled_by(height.ceil_div(13), row => {
    children = List.filled_by(width.ceil_div(13), column => {
      Window { id: 0, x: i32(13 * column), width: 13, height: 13, buffer }
    })

    Window { id: 0, y: i32(13 * row), width, height: 13, children }
  })

  if Scene(rows).paint_all([monitor])[0].any(pixel => pixel != glass_on_black) {
    fail wrong_on(monitor, "tiles have a seam")
  }
}

fn paint_full_screen(monitor: Monitor, buffer: Buffer, opacity: Opacity = 255) -> List<u32> {
  (width, height) = monitor.logical_size()
  Scene([Window { id: 0, width, height, buffer, opacity }]).paint_all([monitor])[0]
}

fn check_copy(monitor: Monitor) {
  pixels = List.filled_by(monitor.width * monitor.height, at => u32.wrap(at * 2_654_435_761))
  if paint_full_screen(monitor, Buffer(pixels, monitor.width, monitor.height, :xrgb)) != pixels {
    fail wrong_on(monitor, "a matching buffer was changed")
  }
}

fn check_stretch(monitor: Monitor, width: Length, height: Length) {
  pixels = List.filled(width * height, glass)
  frame = paint_full_screen(monitor, Buffer(pixels, width, height, :argb))
  if frame.any(pixel => pixel != glass_on_black) {
    fail wrong_on(monitor, "a flat buffer of {width} by {height} changed color")
  }
}

fn check_fade(monitor: Monitor, width: Length, height: Length) {
  pixels = List.filled(width * height, u32(0x0080_8080))
  frame = paint_full_screen(monitor, Buffer(pixels, width, height, :xrgb), opacity: 128)
  if frame.any(pixel => pixel != glass_on_black) {
    fail wrong_on(monitor, "a buffer of {width} by {height} was faded wrongly")
  }
}

// Thin bars cut a translucent window into stripes, and dots make each row differ from the last, so
// there are too many spans for a band to keep.
fn check_crowd() {
  (width, height) = (8000, 200)
  monitor = Monitor { width, height, scale: Scale(1, 1) }
  screen = monitor.area()
  dots = bars(Area { ..screen, right: 1 }, :level, 1, 1, :xrgb)
  windows = panes(1, screen) + columns(screen) + dots
  expected = List.filled_by(width * height, at => if at % 2 == 0 { solid } else { glass_on_black })
  if Scene(windows).paint_all([monitor]) != [expected] {
    fail wrong_on(monitor, "a crowd of windows was painted wrongly")
  }
}

fn main() {
  check_crowd()

  // No side of these is a whole number of logical units.
  check_copy(Monitor { width: 2560, height: 1600, scale: Scale(3, 2) })
  check_copy(Monitor { width: 65_535, height: 40, scale: Scale(9, 4) })
  check_copy(Monitor { width: 40, height: 65_535, scale: Scale(9, 4) })

  for (width, height) in [(3840, 2160), (65_535, 40), (40, 65_535)] {
    monitor = Monitor { width, height, scale: Scale(5, 4) }
    check_tiles(monitor)
    check_copy(monitor)
    check_stretch(monitor, 1, 1)
    check_stretch(monitor, 1920, 1080)
    check_stretch(monitor, 1, 1_000_000)
    check_stretch(monitor, 1_000_000, 1)
    check_fade(monitor, width, height)
    check_fade(monitor, 1920, 1080)
  }
}
