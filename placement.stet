// Decides where a buffer goes on a monitor, and whether it's copied or stretched.

import ./buffer { Buffer }
import ./geometry { Area, Monitor, Rect }
import ./opacity { Opacity }
import ./tree { Layer }

pub type Method = copied | stretched

// `area` is the whole window's, including any part that's off the monitor. If the buffer is copied,
// it has the buffer's size. `opacity` is the effective one, so it includes the parents'.
pub data Placement { id: Int, area: Area, method: Method, buffer: Buffer, opacity: Opacity = 255 }

pub spec fn Placement.matches(self) -> Bool {
  @buffer.width == @area.right - @area.left and @buffer.height == @area.bottom - @area.top
}

// What the painter relies on. The longest window at the largest scale has under 2^47 pixels.
pub spec fn Placement.is_valid(self) -> Bool {
  (@method is :copied) == @matches()
    and max(@area.right - @area.left, @area.bottom - @area.top) <= 1 << 47
}

// Whether each side of the buffer has its snapped length, or that between the nearest pixel edges.
pub spec fn fits(buffer: Buffer, rect: Rect, monitor: Monitor) -> Bool {
  (snapped, rounded) = (monitor.snap(rect), monitor.round(rect))
  (buffer.width == snapped.right - snapped.left or buffer.width == rounded.right - rounded.left)
    and (buffer.height == snapped.bottom - snapped.top
      or buffer.height == rounded.bottom - rounded.top)
}

// Returns none if the window has nothing to paint on this monitor.
pub fn place(layer: Layer, monitor: Monitor) -> Placement? {
  spec snapped = monitor.snap(layer.rect)

  claim never panics
  claim (result is none)
    == (layer.window.buffer is none or snapped.intersection(monitor.area()).is_empty())
  claim if result is some(placed) and layer.window.buffer is some(drawn) {
    (placed.area.left, placed.area.top) == (snapped.left, snapped.top)
      and if fits(drawn, layer.rect, monitor) {
        placed.method is :copied and placed.matches()
      } else {
        placed.method is :stretched and placed.area == snapped
      }
  }

  claim if result is some(placed) { placed.is_valid() }
  claim if result is some(placed) {
    placed.id == layer.window.id
      and placed.opacity == layer.opacity
      and identical(layer.window.buffer, placed.buffer)
  }

  buffer = try layer.window.buffer
  area = monitor.snap(layer.rect)
  if area.intersection(monitor.area()).is_empty() { return none }

  proof snapped_sides_are_bounded(monitor, layer.rect)

  // Wayland's clients round their own sizes, so at the monitor's last edge two lengths can fit.
  rounded = monitor.round(layer.rect)
  own = Area { ..area, right: area.left + buffer.width, bottom: area.top + buffer.height }
  if (own.right == area.right or own.right == rounded.right)
      and (own.bottom == area.bottom or own.bottom == rounded.bottom) {
    Placement { id: layer.window.id, area: own, method: :copied, buffer, opacity: layer.opacity }
  } else {
    Placement { id: layer.window.id, area, method: :stretched, buffer, opacity: layer.opacity }
  }
}

proof fn snapped_sides_are_bounded(monitor: Monitor, rect: Rect) {
  spec (snapped, rounded) = (monitor.snap(rect), monitor.round(rect))

  claim if not snapped.intersection(monitor.area()).is_empty() {
    (snapped.left, snapped.top) == (rounded.left, rounded.top)
      and snapped.right <= rounded.right
      and snapped.bottom <= rounded.bottom
  }

  claim rounded.right - rounded.left <= 1 << 47
  claim rounded.bottom - rounded.top <= 1 << 47
}
