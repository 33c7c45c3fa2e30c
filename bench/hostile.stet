// Times the slowest scenes that we know how to make, on a 4K monitor. It takes about a minute.

import hairline { Buffer, Format, Length, Monitor, Scale, Scene, Window }
import random

const monitor = Monitor { width: 3840, height: 2160, scale: Scale(1, 1) }
const gray: [u32] = [0x8040_4040]

fn window(
  id: Int,
  x: Int,
  y: Int,
  width: Length,
  height: Length,
  format: Format = :argb,
) -> Window {
  Window { id, x: i32(x), y: i32(y), width, height, buffer: Buffer(gray, 1, 1, format) }
}

fn time(title: Str, work: fn()) {
  start = Clock.monotonic()
  work()
  Console.print("{title.pad_end(60)} {(Clock.monotonic() - start).float_seconds().to_fixed(2)} s")
}

fn time_damage(title: Str, before: [Window], after: [Window]) {
  record = Scene(before).record(monitor)
  time("damage: {title}", () => _ = Scene(after).damage(monitor, record))
}

fn time_frame(title: Str, windows: [Window]) {
  time("paint: {title}", () => _ = Scene(windows).paint_all([monitor]))
}

// Pairs of windows that lie side by side, and fill most of the monitor. Their edges are all over.
fn pairs(count: Size) -> List<List<Window>> {
  var rng = random.new(1)
  List.filled_by(count / 2, pair => {
    (left, middle, right) = (rng.below(60), 100 + rng.below(3600), 3780 + rng.below(60))
    (top, height) = (rng.below(60), 2040 + rng.below(60))
    [
      window(2 * pair, left, top, middle - left, height),
      window(2 * pair + 1, middle, top, right - middle, height),
    ]
  })
}

// The two of each pair change places, behind rows that make each line differ from the last.
fn time_swapped_pairs(count: Size) {
  rows = List.filled_by(1080, i => window(-1 - i, 0, 2 * i, 3840, 1))
  time_damage(
    "{count.with_commas()} large windows restacked, behind rows",
    pairs(count).flat_map(pair => copy pair) + rows,
    pairs(count).flat_map(pair => pair.reversed()) + rows,
  )
}

fn main() {
  for count in [4000, 50_000] { time_swapped_pairs(count) }

  var rng = random.new(1)
  thin = List.filled_by(50_000, id => window(id, rng.below(3838), rng.below(1160), 2, 1000))
  time_damage("50,000 scattered windows of 2 by 1000, reversed", thin, thin.reversed())

  columns = List.filled_by(1920, i => window(0, 2 * i, 0, 1, 2160, :xrgb))
  slats = List.filled_by(2160, y => window(0, 0, y, 3839, 1, :xrgb))
  time_frame("100,000 hidden windows", List.filled(100_000, window(0, 0, 0, 3839, 2160)) + slats)

  panes = List.filled(1000, window(0, 0, 0, 3840, 2160))
  time_frame("1,000 translucent panes", panes)
  time_frame("  behind 1,920 columns", panes + columns)

  pixels = List.filled(16_000_000, gray[0])
  wide = Window { id: 0, width: 900, height: 2160, buffer: Buffer(pixels, 3840, 2000, :argb) }
  time_frame("1,000 translucent windows, from 3840 by 2000", List.filled(1000, wide))
  time_frame("  behind 40 panes and the columns", List.filled(1000, wide) + panes[..40] + columns)

  dot = Window { id: 0, width: 1, height: 1, buffer: Buffer(pixels, 1, 16_000_000, :argb) }
  time_frame("1,000 translucent dots, from 1 by 16,000,000", List.filled(1000, dot))
}
