// Checks the time and memory that damage takes, when crowds of windows list crowds of rectangles.

import hairline { Area, Buffer, Length, Monitor, Opacity, Scale, Scene, Window }
import ./support/checks { Wrong, check_peak_memory, check_time }

const monitor = Monitor { width: 1920, height: 1080, scale: Scale(1, 1) }
const max_time = 10s

// For the whole process.
const max_megabytes = 150

const opaque: [u32] = [0xff11_2233]

fn bar(id: Int, x: Int, y: Int, height: Length) -> Window {
  Window { id, x: i32(x), y: i32(y), width: 1, height, buffer: Buffer(opaque, 1, 1, :xrgb) }
}

// 40 panes fill the monitor. Bars hide the even columns, and dots make each row differ from the
// last.
fn crowd(buffer: Buffer, redrawn: [Area], opacity: Opacity) -> List<Window> {
  List.filled_by(40, id => Window { id, width: 1920, height: 1080, buffer, redrawn, opacity })
    + List.filled_by(1080, y => bar(40 + y, 1, y, 1))
    + List.filled_by(960, x => bar(1120 + x, 2 * x, 0, 1080))
}

// Each pane's buffer has this size, and is redrawn from clear to gray, as it goes to this opacity.
fn check_crowd(what: Str, width: Length, height: Length, redrawn: [Area], opacity: Opacity = 255) {
  clear = List.filled(width * height, u32(0))
  gray = List.filled(width * height, u32(0x8040_4040))
  before = crowd(Buffer(clear, width, height, :argb), [], 255)
  after = crowd(Buffer(gray, width, height, :argb), redrawn, opacity)
  var frame = Scene(before).paint_all([monitor])[0]

  start = Clock.monotonic()
  scene = Scene(after)
  damage = scene.damage(monitor, Scene(before).record(monitor))
  scene.paint_areas(monitor, edit frame, damage)
  time = Clock.monotonic() - start

  check_time(what, time, max_time)
  check_peak_memory(what, max_megabytes)
  if damage != [Area { ..monitor.area(), left: 3 }] {
    fail Wrong { what, problem: "the damage was {damage}" }
  }

  if [frame] != scene.paint_all([monitor]) { fail Wrong { what, problem: "a pixel is stale" } }
}

fn main() {
  pixel = Area { left: 0, top: 0, right: 1, bottom: 1 }
  check_crowd("one pixel, listed 10,000 times", 1, 1, List.filled(10_000, pixel))

  // These are all different, and between them they have every pixel.
  threads = List.filled_by(10_000, at => {
    (x, top) = (at % 1920, at / 1920 * 216)
    Area { left: x, top: top - at % 200, right: x + 1, bottom: top + 216 + at % 199 }
  })

  check_crowd("10,000 thin rectangles", 1920, 1080, threads)
  check_crowd("panes that fade, and list nothing", 1920, 1080, [], opacity: 128)
}
