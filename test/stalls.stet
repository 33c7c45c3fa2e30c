// Checks that scenes which any client can make on every frame don't freeze the compositor.

import hairline { Area, Buffer, Format, Length, Monitor, Scale, Scene, Window }

const monitor = Monitor { width: 3840, height: 2160, scale: Scale(1, 1) }
const gray: [u32] = [0x8040_4040]

type Wrong { what: Text, problem: Text }

Wrong is Shown {
  fn text(self) -> Text { "{@what}: {@problem}" }
}

fn window(id: Int, x: Int, y: Int, width: Length, height: Length, format: Format) -> Window {
  Window { id, x: i32(x), y: i32(y), width, height, buffer: Buffer(gray, 1, 1, format) }
}

fn columns() -> List<Window> {
  List.filled_by(1920, i => window(i, 2 * i, 0, 1, 2160, :xrgb))
}

fn rows() -> List<Window> {
  List.filled_by(1080, i => window(2000 + i, 0, 2 * i, 3840, 1, :argb))
}

fn panes(count: Size) -> List<Window> {
  List.filled_by(count, i => window(4000 + i, 0, 0, 3840, 2160, :argb))
}

fn check_damage(what: Str, before: [Window], after: [Window], expected: [Area]) {
  record = Scene(before).record(monitor)
  start = Clock.monotonic()
  damage = Scene(after).damage(monitor, record)
  time = Clock.monotonic() - start
  if damage != expected { fail Wrong { what, problem: "the damage was {damage}" } }
  if time >= 5s { fail Wrong { what, problem: "it took {time}" } }
}

fn check_reversed_columns() {
  front = rows() + panes(1000)
  check_damage("reversed columns", columns() + front, columns().reversed() + front, [])

  dot = [window(-1, 5, 5, 1, 1, :xrgb)]
  var moved = columns()
  moved[0].x = 1
  check_damage(
    "reversed columns, of which one has moved",
    columns() + front + dot,
    moved.reversed() + front + dot,
    [Area { left: 0, top: 0, right: 2, bottom: 2160 }],
  )
}

fn main() { check_reversed_columns() }
