// The crowds of windows that the scripts and bench/hostile.stet are made of. They're for monitors
// at a scale of 1, so an Area gives their logical place too.

import hairline { Area, Buffer, Format, Length, Monitor, Scale, Window }

pub const monitor_1080 = Monitor { width: 1920, height: 1080, scale: Scale(1, 1) }
pub const monitor_4k = Monitor { width: 3840, height: 2160, scale: Scale(1, 1) }

pub const glass: u32 = 0x8040_4040
pub const solid: u32 = 0xff11_2233

const glass_pixels: [u32] = List.filled(3840, glass)
const solid_pixels: [u32] = [solid]

// Its buffer is one pixel, which is `glass` in `:argb` and `solid` in `:xrgb`.
pub fn window(
  x: Int,
  y: Int,
  width: Length,
  height: Length,
  format: Format,
  id: Int = 0,
) -> Window {
  pixels = if format is :argb { glass_pixels } else { solid_pixels }
  Window { id, x: i32(x), y: i32(y), width, height, buffer: Buffer(pixels, 1, 1, format) }
}

// Gives each window an id of its own. Damage needs that, and painting doesn't.
pub fn numbered(take windows: List<Window>, first_id: Int = 0) -> List<Window> {
  for at, edit each in windows { each.id = first_id + at }
  windows
}

pub type Direction = upright | level

// Windows that don't overlap each other, and fill the area if they have no space between them.
pub fn bars(
  area: Area,
  direction: Direction,
  width: Length,
  space: Size,
  format: Format,
) -> List<Window> {
  Area { left, top, right, bottom } = area
  (start, end) = if direction is :upright { (left, right) } else { (top, bottom) }
  List.filled_by((end - start).ceil_div(width + space), i => {
    at = start + i * (width + space)
    match direction {
      :upright => window(at, top, min(width, end - at), bottom - top, format)
      :level => window(left, at, right - left, min(width, end - at), format)
    }
  })
}

// Opaque bars over every other column, which cut all that's behind them into pieces.
pub fn columns(area: Area) -> List<Window> { bars(area, :upright, 1, 1, :xrgb) }

// Translucent bars over every other row, which make each row differ from the last.
pub fn rows(area: Area) -> List<Window> { bars(area, :level, 1, 1, :argb) }

// Translucent windows that each fill the area.
pub fn panes(count: Size, area: Area) -> List<Window> {
  Area { left, top, right, bottom } = area
  List.filled(count, window(left, top, right - left, bottom - top, :argb))
}

// 40 copies of a window that fills `monitor_1080`, cut into about 40 million pieces. Columns hide
// half of them, and a dot in each row of column 1 keeps any two rows from sharing their spans.
pub fn crowded_frame(pane: Window) -> List<Window> {
  screen = monitor_1080.area()
  dots = bars(Area { ..screen, left: 1, right: 2 }, :level, 1, 0, :xrgb)
  numbered(List.filled(40, pane) + dots + columns(screen))
}

// 20,000 copied windows in the top row of `monitor_4k`, cut into about 40 million pieces.
pub fn crowded_row() -> List<Window> {
  pane = Window { id: 0, width: 3840, height: 1, buffer: Buffer(glass_pixels, 3840, 1, :argb) }
  List.filled(20_000, pane) + columns(Area { ..monitor_4k.area(), bottom: 1 })
}
