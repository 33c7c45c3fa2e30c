// Checks that scenes which any client can make on every frame don't freeze the compositor.

import hairline { Area, Buffer, Format, Length, Monitor, Scale, Scene, Window }
import random { Rng }
import ./support/checks { Wrong, check_time, cpu_time }

const monitor = Monitor { width: 3840, height: 2160, scale: Scale(1, 1) }
const gray: [u32] = [0x8040_4040]

fn window(id: Int, x: Int, y: Int, width: Length, height: Length, format: Format) -> Window {
  Window { id, x: i32(x), y: i32(y), width, height, buffer: Buffer(gray, 1, 1, format) }
}

fn columns() -> List<Window> {
  List.filled_by(1920, i => window(i, 2 * i, 0, 1, 2160, :xrgb))
}

fn rows() -> List<Window> {
  List.filled_by(1080, i => window(2000 + i, 0, 2 * i, 3840, 1, :argb))
}

fn panes(count: Size) -> List<Window> {
  List.filled_by(count, i => window(4000 + i, 0, 0, 3840, 2160, :argb))
}

fn check_damage(what: Str, before: [Window], after: [Window], expected: [Area]) {
  record = Scene(before).record(monitor)
  start = Clock.monotonic()
  damage = Scene(after).damage(monitor, record)
  time = Clock.monotonic() - start
  if damage != expected { fail Wrong { what, problem: "the damage was {damage}" } }
  check_time(what, time, 5s)
}

fn check_reversed_columns() {
  front = rows() + panes(1000)
  check_damage("reversed columns", columns() + front, columns().reversed() + front, [])

  dot = [window(-1, 5, 5, 1, 1, :xrgb)]
  var moved = columns()
  moved[0].x = 1
  check_damage(
    "reversed columns, of which one has moved",
    columns() + front + dot,
    moved.reversed() + front + dot,
    [Area { left: 0, top: 0, right: 2, bottom: 2160 }],
  )
}

// Windows that don't overlap each other, and fill the area if they have no space between them.
fn bars(area: Area, is_upright: Bool, width: Length, space: Size, format: Format) -> List<Window> {
  Area { left, top, right, bottom } = area
  (start, end) = if is_upright { (left, right) } else { (top, bottom) }
  List.filled_by((end - start).ceil_div(width + space), i => {
    at = start + i * (width + space)
    if is_upright {
      window(0, at, top, min(width, end - at), bottom - top, format)
    } else {
      window(0, left, at, right - left, min(width, end - at), format)
    }
  })
}

// Most of the monitor, or all of it.
fn any_area(edit rng: Rng) -> Area {
  if rng.below(3) == 0 { return monitor.area() }

  (left, top) = (rng.below(900), rng.below(500))
  Area { left, top, right: 3840 - rng.below(900), bottom: 2160 - rng.below(500) }
}

// About 1,000 windows, in sheets from back to front. Those in one sheet don't overlap.
fn any_sheets(edit rng: Rng) -> List<List<Window>> {
  if rng.below(3) == 0 {
    width = 700 + rng.below(3000)
    return List.filled_by(500, _ => bars(any_area(edit rng), rng.below(2) == 0, width, 0, :argb))
  }

  [bars(any_area(edit rng), rng.below(2) == 0, 1, 1 + rng.below(2), Format.all[rng.below(2)])]
}

// However a crowd is made, it takes little time to find that shuffling its sheets changed nothing,
// and that a dot in front of it has moved.
fn check_any_restack(seed: u32) {
  var rng = random.new(seed), before = List<Window>(), after = List<Window>()
  while before.size < 4000 {
    for sheet in any_sheets(edit rng) {
      var numbered = List.filled_by(sheet.size, i => Window { ..sheet[i], id: before.size + i })
      before.extend(numbered)
      rng.shuffle(edit numbered)
      after.extend(numbered)
    }
  }

  (x, y) = (rng.below(3839), rng.below(2160))
  before.push(window(-1, x, y, 1, 1, :xrgb))
  after.push(window(-1, x + 1, y, 1, 1, :xrgb))
  dots = Area { left: x, top: y, right: x + 2, bottom: y + 1 }
  check_damage("restack {seed}", before, after, [dots])
}

fn check_frame(what: Str, windows: [Window], expected: [u32], limit: Duration) {
  start = Clock.monotonic()
  frames = Scene(windows).paint_all([monitor])
  time = Clock.monotonic() - start
  if frames[0] != expected { fail Wrong { what, problem: "a pixel is wrong" } }
  check_time(what, time, limit)
}

fn copies(count: Size, original: Window) -> List<Window> {
  List.filled_by(count, i => Window { ..original, id: 10_000 + i })
}

fn check_hidden_windows(pixels: [u32]) {
  buffer = Buffer(pixels, 3840, 2000, :xrgb)
  stretched = copies(4000, Window { id: 0, width: 900, height: 2160, buffer })
  wall = [window(-1, 0, 0, 3840, 2160, :xrgb)]
  halves = [window(-1, 0, 0, 3840, 1080, :xrgb), window(-2, 0, 1080, 3840, 1080, :xrgb)]
  front = panes(40) + columns()
  expected = Scene(wall + front).paint_all([monitor])[0]
  check_frame("stretched windows behind one", stretched + wall + front, expected, 5s)
  check_frame("stretched windows behind two", stretched + halves + front, expected, 5s)
  check_frame("100,000 windows behind one", copies(100_000, wall[0]) + wall + front, expected, 5s)
}

// Returns the frame, and the time that all the cores spent on it.
fn paint_and_count(windows: [Window]) -> (List<u32>, Duration) {
  start = cpu_time()
  frame = Scene(windows).paint_all([monitor])[0]
  (frame, cpu_time() - start)
}

// Windows of any size add little to a frame's time, whatever hides them and whatever is in front.
fn check_any_hidden(seed: u32, pixels: [u32]) {
  var rng = random.new(seed)
  area = any_area(edit rng)
  wall = bars(area, rng.below(2) == 0, [1, 7, 500][rng.below(3)], 0, :xrgb)
  shown = wall + panes([0, 2, 6][rng.below(3)]) + columns() + rows()
  hidden = List.filled_by(50_000, id => {
    (width, height) = [(1, 1), (3840, 2000), (1, 100_000), (100_000, 1)][rng.below(4)]
    (x, y) = (area.left + rng.below(900), area.top + rng.below(100))
    Window {
      ..window(id, x, y, 1 + rng.below(area.right - x), area.bottom - y - rng.below(100), :argb),
      buffer: Buffer(pixels, width, height, Format.all[rng.below(2)]),
    }
  })

  (expected, alone) = paint_and_count(shown)
  (frame, time) = paint_and_count(hidden + shown)
  what = "hidden windows {seed}"
  if frame != expected { fail Wrong { what, problem: "a pixel is wrong" } }
  if time > 2 * alone + 500ms {
    fail Wrong { what, problem: "they made {alone} into {time}" }
  }
}

fn check_cut_window(pixels: [u32]) {
  shrunk = Window { id: -1, width: 3840, height: 1, buffer: Buffer(pixels, 1, 16_000_000, :xrgb) }
  dots = List.filled_by(1920, i => window(i, 2 * i, 0, 1, 1, :xrgb))
  expected = List.filled_by(3840 * 2160, at => if at < 3840 { gray[0] } else { 0xff00_0000 })
  check_frame("a shrunk window behind dots", [shrunk] + dots, expected, 1s)
}

// Covering parts of shrunk windows adds little to their time, whatever their shapes, however far
// apart the parts are, and whether or not the row is crowded.
fn check_any_cut(seed: u32, pixels: [u32]) {
  var rng = random.new(seed)
  width = [1, 5, 100, 4000, 16_000_000][Int(seed) % 5]
  area = Area { ..monitor.area(), bottom: 1 + rng.below(3) }
  buffer = Buffer(pixels, width, pixels.size / width, :argb)
  shrunk = copies(6, Window { id: 0, width: 3840, height: area.bottom, buffer })
  glass = copies([0, 2000][rng.below(2)], window(0, 0, 0, 3840, area.bottom, :argb))
  cover = glass + bars(area, true, [1, 1, 9, 20, 100][rng.below(5)], 1 + rng.below(2), :xrgb)

  apart = paint_and_count(shrunk).1 + paint_and_count(cover).1
  time = paint_and_count(shrunk + cover).1
  if time > 3 * apart + 200ms {
    fail Wrong { what: "cut windows {seed}", problem: "covering them made {apart} into {time}" }
  }
}

fn main() {
  pixels = List.filled(16_000_000, gray[0])
  for seed in 0..6 { check_any_hidden(u32(seed), pixels) }
  for seed in 0..20 { check_any_cut(u32(seed), pixels) }

  // These go by the clock, so they come last, when the other scripts have finished.
  for seed in 0..24 { check_any_restack(u32(seed)) }
  check_reversed_columns()
  check_hidden_windows(pixels)
  check_cut_window(pixels)
}
