// Decides where a buffer goes on a monitor, and whether it's copied or stretched.

import ./buffer { Buffer }
import ./geometry { Area, Monitor }
import ./tree { Layer }

pub type Method = copied | stretched

// `area` is the whole window's, including any part that's off the monitor.
pub data Placement { id: Int, area: Area, method: Method, buffer: Buffer }

pub spec fn Placement.matches(self) -> Bool {
  @buffer.width == @area.right - @area.left and @buffer.height == @area.bottom - @area.top
}

// What the painter relies on. The longest window at the largest scale has under 2^47 pixels.
pub spec fn Placement.is_valid(self) -> Bool {
  (@method is :copied) == @matches()
    and max(@area.right - @area.left, @area.bottom - @area.top) <= 1 << 47
}

// Returns none if the window has nothing to paint on this monitor.
pub fn place(layer: Layer, monitor: Monitor) -> Placement? {
  spec snapped = monitor.snap(layer.rect)

  claim never panics
  claim (result is none)
    == (layer.buffer is none or snapped.intersection(monitor.area()).is_empty())
  claim if result is some(placed) and layer.buffer is some(drawn) {
    fits =
      drawn.width == snapped.right - snapped.left and drawn.height == snapped.bottom - snapped.top
    placed.area == snapped and (placed.method is :copied) == fits
  }

  claim if result is some(placed) { placed.is_valid() }
  claim if result is some(placed) {
    placed.id == layer.id and identical(layer.buffer, placed.buffer)
  }

  buffer = try layer.buffer
  area = monitor.snap(layer.rect)
  if area.intersection(monitor.area()).is_empty() { return none }

  matches = buffer.width == area.right - area.left and buffer.height == area.bottom - area.top
  Placement { id: layer.id, area, method: if matches { :copied } else { :stretched }, buffer }
}
