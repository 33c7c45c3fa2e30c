// Checks the time and memory that damage takes, when crowds of windows list crowds of rectangles.

import hairline { Area, Buffer, Length, Opacity, Scene, Window }
import ./support/checks { Wrong, check_peak_memory, check_time }
import ./support/scenes { crowded_frame, glass, monitor_1080 }

const monitor = monitor_1080
const max_time = 10s
const max_megabytes = 150

// Each pane's buffer has this size, and is redrawn from clear to gray, as it goes to this opacity.
fn check_crowd(what: Str, width: Length, height: Length, redrawn: [Area], opacity: Opacity = 255) {
  clear = List.filled(width * height, u32(0))
  gray = List.filled(width * height, glass)
  pane = Window { id: 0, width: 1920, height: 1080, buffer: Buffer(clear, width, height, :argb) }
  before = crowded_frame(pane)
  after =
    crowded_frame(Window { ..pane, buffer: Buffer(gray, width, height, :argb), redrawn, opacity })
  var frame = Scene(before).paint_all([monitor])[0]

  start = Clock.monotonic()
  scene = Scene(after)
  damage = scene.damage(monitor, Scene(before).record(monitor))
  scene.paint_areas(monitor, edit frame, damage)
  time = Clock.monotonic() - start

  check_time(what, time, max_time)
  check_peak_memory(what, max_megabytes)
  if damage != [Area { ..monitor.area(), left: 3 }] {
    fail Wrong { what, problem: "the damage was {damage}" }
  }

  if [frame] != scene.paint_all([monitor]) { fail Wrong { what, problem: "a pixel is stale" } }
}

fn main() {
  pixel = Area { left: 0, top: 0, right: 1, bottom: 1 }
  check_crowd("one pixel, listed 10,000 times", 1, 1, List.filled(10_000, pixel))

  // These are all different, and between them they have every pixel.
  threads = List.filled_by(10_000, at => {
    (x, top) = (at % 1920, at / 1920 * 216)
    Area { left: x, top: top - at % 200, right: x + 1, bottom: top + 216 + at % 199 }
  })

  check_crowd("10,000 thin rectangles", 1920, 1080, threads)
  check_crowd("panes that fade, and list nothing", 1920, 1080, [], opacity: 128)
}
