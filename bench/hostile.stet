// Times the slowest scenes that we know how to make, on a 4K monitor. It takes about a minute.

import hairline { Area, Buffer, Scene, Window }
import random
import ../test/support/scenes { bars, columns, glass, monitor_4k, numbered, panes, rows, window }

const monitor = monitor_4k
const screen = monitor.area()

fn time(title: Str, work: fn()) {
  start = Clock.monotonic()
  work()
  Console.print("{title.pad_end(60)} {(Clock.monotonic() - start).float_seconds().to_fixed(2)} s")
}

fn time_damage(title: Str, before: [Window], after: [Window]) {
  record = Scene(before).record(monitor)
  time("damage: {title}", () => _ = Scene(after).damage(monitor, record))
}

fn time_frame(title: Str, windows: [Window]) {
  time("paint: {title}", () => _ = Scene(windows).paint_all([monitor]))
}

// Pairs of windows that lie side by side, and fill most of the monitor. Their edges are all over.
fn pairs(count: Size) -> List<List<Window>> {
  var rng = random.new(1)
  List.filled_by(count / 2, pair => {
    (left, middle, right) = (rng.below(60), 100 + rng.below(3600), 3780 + rng.below(60))
    (top, height) = (rng.below(60), 2040 + rng.below(60))
    [
      window(left, top, middle - left, height, :argb, id: 2 * pair),
      window(middle, top, right - middle, height, :argb, id: 2 * pair + 1),
    ]
  })
}

// The two of each pair change places, behind rows that make each line differ from the last.
fn time_swapped_pairs(count: Size) {
  front = numbered(rows(screen), first_id: count)
  time_damage(
    "{count.with_commas()} large windows restacked, behind rows",
    pairs(count).flat_map(pair => copy pair) + front,
    pairs(count).flat_map(pair => pair.reversed()) + front,
  )
}

// One window lists the monitor's first pixels as redrawn, each by itself.
fn time_listed_pixels(count: Size) {
  pixels = List.filled(3840 * 2160, glass)
  before = Window { id: 0, width: 3840, height: 2160, buffer: Buffer(pixels, 3840, 2160, :xrgb) }
  redrawn = List.filled_by(count, at => {
    (left, top) = (at % 3840, at / 3840)
    Area { left, top, right: left + 1, bottom: top + 1 }
  })

  time_damage("{count.with_commas()} listed pixels", [before], [Window { ..before, redrawn }])
}

fn main() {
  for count in [4000, 50_000] { time_swapped_pairs(count) }

  var rng = random.new(1)
  thin = List.filled_by(50_000, id => window(rng.below(3838), rng.below(1160), 2, 1000, :argb, id))
  time_damage("50,000 scattered windows of 2 by 1000, reversed", thin, thin.reversed())
  time_listed_pixels(5_000_000)

  wall = Area { ..screen, right: 3839 }
  time_frame("100,000 hidden windows", panes(100_000, wall) + bars(wall, :level, 1, 0, :xrgb))

  time_frame("1,000 translucent panes", panes(1000, screen))
  time_frame("  behind 1,920 columns", panes(1000, screen) + columns(screen))

  pixels = List.filled(16_000_000, glass)
  wide = Window { id: 0, width: 900, height: 2160, buffer: Buffer(pixels, 3840, 2000, :argb) }
  time_frame("1,000 translucent windows, from 3840 by 2000", List.filled(1000, wide))
  time_frame(
    "  behind 40 panes and the columns",
    List.filled(1000, wide) + panes(40, screen) + columns(screen),
  )

  dot = Window { id: 0, width: 1, height: 1, buffer: Buffer(pixels, 1, 16_000_000, :argb) }
  time_frame("1,000 translucent dots, from 1 by 16,000,000", List.filled(1000, dot))
}
