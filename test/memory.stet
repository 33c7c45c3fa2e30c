// Checks that windows which cut each other into millions of spans don't take a lot of memory.
// slow/memory.stet also tries piles of stretched windows, which take longer.

import hairline { Buffer, Length, Monitor, Scale, Scene, Window }
import ./support/checks { check_peak_memory }

// For the whole process.
const max_megabytes = 150

const glass = List.filled(3840, u32(0x8040_4040))

fn check_painting(windows: [Window], width: Length, height: Length, what: Str) {
  _ = Scene(windows).paint_all([Monitor { width, height, scale: Scale(1, 1) }])
  check_peak_memory(what, max_megabytes)
}

fn bar(x: Int, y: Int, height: Length) -> Window {
  Window { id: 0, x: i32(x), y: i32(y), width: 1, height, buffer: Buffer(glass, 1, 1, :xrgb) }
}

// A dot makes each row differ from the last, so no two rows can share their spans.
fn check_crowded_bands() {
  pane = Window { id: 0, width: 1920, height: 1080, buffer: Buffer(glass, 1, 1, :argb) }
  dots = List.filled_by(1080, y => bar(1, y, 1))
  bars = List.filled_by(960, x => bar(2 * x, 0, 1080))
  check_painting(List.filled(40, pane) + dots + bars, 1920, 1080, "a crowded frame")
}

fn check_crowded_row() {
  pane = Window { id: 0, width: 3840, height: 1, buffer: Buffer(glass, 3840, 1, :argb) }
  bars = List.filled_by(1920, x => bar(2 * x, 0, 1))
  check_painting(List.filled(20_000, pane) + bars, 3840, 1, "a crowded row")
}

fn main() {
  check_crowded_bands()
  check_crowded_row()
}
