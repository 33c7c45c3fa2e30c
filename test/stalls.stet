// Checks that scenes which any client can make on every frame don't freeze the compositor.

import hairline { Area, Buffer, Format, Scene, Window }
import random { Rng }
import ./support/checks { Wrong, check_time, cpu_time }
import ./support/scenes {
  Direction, bars, columns, glass, monitor_4k, numbered, panes, rows, solid, window,
}

const monitor = monitor_4k
const screen = monitor.area()

fn check_damage(what: Str, before: [Window], after: [Window], expected: [Area]) {
  record = Scene(before).record(monitor)
  start = Clock.monotonic()
  damage = Scene(after).damage(monitor, record)
  time = Clock.monotonic() - start
  if damage != expected { fail Wrong { what, problem: "the damage was {damage}" } }
  check_time(what, time, 5s)
}

fn check_reversed_columns() {
  back = numbered(columns(screen))
  front = numbered(rows(screen) + panes(1000, screen), first_id: back.size)
  check_damage("reversed columns", back + front, back.reversed() + front, [])

  dot = [window(5, 5, 1, 1, :xrgb, id: -1)]
  var moved = copy back
  moved[0].x = 1
  check_damage(
    "reversed columns, of which one has moved",
    back + front + dot,
    moved.reversed() + front + dot,
    [Area { left: 0, top: 0, right: 2, bottom: 2160 }],
  )
}

fn any_direction(edit rng: Rng) -> Direction { Direction.all[rng.below(2)] }

// Most of the monitor, or all of it.
fn any_area(edit rng: Rng) -> Area {
  if rng.below(3) == 0 { return screen }

  (left, top) = (rng.below(900), rng.below(500))
  Area { left, top, right: 3840 - rng.below(900), bottom: 2160 - rng.below(500) }
}

// About 1,000 windows, in sheets from back to front. Those in one sheet don't overlap.
fn any_sheets(edit rng: Rng) -> List<List<Window>> {
  if rng.below(3) == 0 {
    width = 700 + rng.below(3000)
    return List.filled_by(
      500,
      _ => bars(any_area(edit rng), any_direction(edit rng), width, 0, :argb),
    )
  }

  [bars(any_area(edit rng), any_direction(edit rng), 1, 1 + rng.below(2), Format.all[rng.below(2)])]
}

// However a crowd is made, it takes little time to find that shuffling its sheets changed nothing,
// and that a dot in front of it has moved.
fn check_any_restack(seed: u32) {
  var rng = random.new(seed), before = List<Window>(), after = List<Window>()
  while before.size < 4000 {
    for sheet in any_sheets(edit rng) {
      var windows = numbered(sheet, first_id: before.size)
      before.extend(windows)
      rng.shuffle(edit windows)
      after.extend(windows)
    }
  }

  (x, y) = (rng.below(3839), rng.below(2160))
  before.push(window(x, y, 1, 1, :xrgb, id: -1))
  after.push(window(x + 1, y, 1, 1, :xrgb, id: -1))
  dots = Area { left: x, top: y, right: x + 2, bottom: y + 1 }
  check_damage("restack {seed}", before, after, [dots])
}

fn check_frame(what: Str, windows: [Window], expected: [u32], limit: Duration) {
  start = Clock.monotonic()
  frames = Scene(windows).paint_all([monitor])
  time = Clock.monotonic() - start
  if frames[0] != expected { fail Wrong { what, problem: "a pixel is wrong" } }
  check_time(what, time, limit)
}

fn check_hidden_windows(pixels: [u32]) {
  buffer = Buffer(pixels, 3840, 2000, :xrgb)
  stretched = List.filled(4000, Window { id: 0, width: 900, height: 2160, buffer })
  wall = [window(0, 0, 3840, 2160, :xrgb)]
  halves = [window(0, 0, 3840, 1080, :xrgb), window(0, 1080, 3840, 1080, :xrgb)]
  front = panes(40, screen) + columns(screen)
  expected = Scene(wall + front).paint_all([monitor])[0]
  check_frame("stretched windows behind one", stretched + wall + front, expected, 5s)
  check_frame("stretched windows behind two", stretched + halves + front, expected, 5s)

  pile = List.filled(100_000, wall[0])
  check_frame("100,000 windows behind one", pile + wall + front, expected, 5s)
}

// Returns the frame, and the time that all the cores spent on it.
fn paint_and_count(windows: [Window]) -> (List<u32>, Duration) {
  start = cpu_time()
  frame = Scene(windows).paint_all([monitor])[0]
  (frame, cpu_time() - start)
}

// Windows of any size add little to a frame's time, whatever hides them and whatever is in front.
fn check_any_hidden(seed: u32, pixels: [u32]) {
  var rng = random.new(seed)
  area = any_area(edit rng)
  wall = bars(area, any_direction(edit rng), [1, 7, 500][rng.below(3)], 0, :xrgb)
  shown = wall + panes([0, 2, 6][rng.below(3)], screen) + columns(screen) + rows(screen)
  hidden = List.filled_by(50_000, _ => {
    (width, height) = [(1, 1), (3840, 2000), (1, 100_000), (100_000, 1)][rng.below(4)]
    (x, y) = (area.left + rng.below(900), area.top + rng.below(100))
    Window {
      ..window(x, y, 1 + rng.below(area.right - x), area.bottom - y - rng.below(100), :argb),
      buffer: Buffer(pixels, width, height, Format.all[rng.below(2)]),
    }
  })

  (expected, alone) = paint_and_count(shown)
  (frame, time) = paint_and_count(hidden + shown)
  what = "hidden windows {seed}"
  if frame != expected { fail Wrong { what, problem: "a pixel is wrong" } }
  if time > 2 * alone + 500ms {
    fail Wrong { what, problem: "they made {alone} into {time}" }
  }
}

fn check_cut_window(pixels: [u32]) {
  shrunk = Window { id: 0, width: 3840, height: 1, buffer: Buffer(pixels, 1, 16_000_000, :xrgb) }
  dots = columns(Area { ..screen, bottom: 1 })
  top_row = List.filled_by(3840, x => if x % 2 == 0 { solid } else { glass })
  expected = top_row + List.filled(3840 * 2159, u32(0xff00_0000))
  check_frame("a shrunk window behind dots", [shrunk] + dots, expected, 1s)
}

// Covering parts of shrunk windows adds little to their time, whatever their shapes, however far
// apart the parts are, and whether or not the row is crowded.
fn check_any_cut(seed: u32, pixels: [u32]) {
  var rng = random.new(seed)
  width = [1, 5, 100, 4000, 16_000_000][Int(seed) % 5]
  area = Area { ..screen, bottom: 1 + rng.below(3) }
  buffer = Buffer(pixels, width, pixels.size / width, :argb)
  shrunk = List.filled(6, Window { id: 0, width: 3840, height: area.bottom, buffer })
  pile = panes([0, 2000][rng.below(2)], area)
  cover = pile + bars(area, :upright, [1, 1, 9, 20, 100][rng.below(5)], 1 + rng.below(2), :xrgb)

  apart = paint_and_count(shrunk).1 + paint_and_count(cover).1
  time = paint_and_count(shrunk + cover).1
  if time > 3 * apart + 200ms {
    fail Wrong { what: "cut windows {seed}", problem: "covering them made {apart} into {time}" }
  }
}

fn main() {
  pixels = List.filled(16_000_000, glass)
  for seed in 0..6 { check_any_hidden(u32(seed), pixels) }
  for seed in 0..20 { check_any_cut(u32(seed), pixels) }

  // These go by the clock, so they come last, when the other scripts have finished.
  for seed in 0..24 { check_any_restack(u32(seed)) }
  check_reversed_columns()
  check_hidden_windows(pixels)
  check_cut_window(pixels)
}
