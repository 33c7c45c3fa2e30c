// Checks that windows which cut each other into millions of spans don't take a lot of memory.
// slow/memory.stet tries piles of stretched windows, which take longer.

import hairline { Monitor, Scene, Window }
import ./support/checks { check_peak_memory }
import ./support/scenes { crowded_frame, crowded_row, monitor_1080, monitor_4k, window }

const max_megabytes = 150

fn check_painting(what: Str, windows: [Window], monitor: Monitor) {
  _ = Scene(windows).paint_all([monitor])
  check_peak_memory(what, max_megabytes)
}

fn main() {
  check_painting("a crowded frame", crowded_frame(window(0, 0, 1920, 1080, :argb)), monitor_1080)
  for height in [1, 2160] {
    check_painting("a crowded row, on a monitor {height} high", crowded_row(), Monitor {
      ..monitor_4k,
      height,
    })
  }
}
