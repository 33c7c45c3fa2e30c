// Checks that piles of stretched windows, which cost a client little, don't take a lot of memory.

import hairline { Buffer, Length, Scene, Window }
import ../test/support/checks { check_peak_memory }
import ../test/support/scenes { glass, monitor_4k }

const monitor = monitor_4k
const buffer_sizes = [(2, 2), (4000, 2000), (4_000_000, 1), (1, 4_000_000)]
const window_sizes = [(1, 1), (3840, 1), (1, 2160), (900, 2160), (3840, 2160)]

// For the whole process, whose frame and buffer take 65 MB.
const max_megabytes = 400

// Shows one translucent buffer in as many windows as can be painted in about a second.
fn check_pile(buffer: Buffer, width: Length, height: Length, edit frame: [u32]) {
  work = (buffer.width + 1) * (buffer.height + 1) + max(width, 50) * height
  count = min(600_000_000 / work, 20_000)
  what =
    "{count} windows of {width} by {height}, from a buffer of {buffer.width} by {buffer.height}"
  pile = List.filled(count, Window { id: 0, width, height, buffer })
  Scene(pile).paint(monitor, edit frame)
  check_peak_memory(what, max_megabytes)
}

fn main() {
  pixels = List.filled(8_000_000, glass)
  var frame = List.filled(monitor.width * monitor.height, u32(0))
  for drawn in buffer_sizes {
    buffer = Buffer(pixels, drawn.0, drawn.1, :argb)
    for (width, height) in window_sizes { check_pile(buffer, width, height, edit frame) }
  }
}
