// Checks that windows which cost a client little can't make painting take a lot of memory.

import hairline { Buffer, Length, Monitor, Scale, Scene, Window }
import ../test/support/checks { check_peak_memory }

const monitor = Monitor { width: 3840, height: 2160, scale: Scale(1, 1) }
const buffer_sizes = [(2, 2), (4000, 2000), (4_000_000, 1), (1, 4_000_000)]
const window_sizes = [(1, 1), (3840, 1), (1, 2160), (900, 2160), (3840, 2160)]

// For the whole process, whose frame and buffer take 65 MB.
const max_megabytes = 400

fn check_painting(windows: [Window], edit frame: [u32], what: Str) {
  Scene(windows).paint(monitor, edit frame)
  check_peak_memory(what, max_megabytes)
}

// Shows one translucent buffer in as many windows as can be painted in about a second.
fn check_pile(buffer: Buffer, width: Length, height: Length, edit frame: [u32]) {
  work = (buffer.width + 1) * (buffer.height + 1) + max(width, 50) * height
  count = min(600_000_000 / work, 20_000)
  what =
    "{count} windows of {width} by {height}, from a buffer of {buffer.width} by {buffer.height}"
  check_painting(List.filled(count, Window { id: 0, width, height, buffer }), edit frame, what)
}

// Thin bars cut each of a pile of translucent windows into stripes.
fn check_stripes(pixels: [u32], edit frame: [u32]) {
  glass = Window { id: 0, width: 3840, height: 1, buffer: Buffer(pixels, 3840, 1, :argb) }
  bar = Window { id: 0, width: 1, height: 1, buffer: Buffer(pixels, 1, 1, :xrgb) }
  bars = List.filled_by(1920, x => Window { ..bar, x: i32(2 * x) })
  check_painting(List.filled(20_000, glass) + bars, edit frame, "windows behind bars")
}

fn main() {
  pixels = List.filled(8_000_000, u32(0x8040_4040))
  var frame = List.filled(monitor.width * monitor.height, u32(0))
  check_stripes(pixels, edit frame)
  for drawn in buffer_sizes {
    buffer = Buffer(pixels, drawn.0, drawn.1, :argb)
    for (width, height) in window_sizes { check_pile(buffer, width, height, edit frame) }
  }
}
