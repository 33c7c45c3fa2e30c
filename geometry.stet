// Logical rectangles, monitors, and how one is snapped to the pixels of the other.

must not panic

// Wayland's sizes are positive 32-bit numbers.
pub type Length = Int where 1 <= it < 1 << 31

// The kernel gives a display mode's width and height 16 bits each.
pub type ModeLength = Int where 1 <= it < 1 << 16

// A logical position on the desktop. No monitor reaches past 2^33, so this leaves room to spare.
pub type Coordinate = Int where -(1 << 40) <= it <= 1 << 40

pub type ScaleTerm = Int where 1 <= it < 1 << 16

// Pixels for each logical unit. It needn't be in lowest terms, so Wayland's 150/120 is fine.
pub data Scale { numerator: ScaleTerm, denominator: ScaleTerm }

pub fn Scale.new(numerator: ScaleTerm, denominator: ScaleTerm) -> Scale {
  claim result.numerator == numerator and result.denominator == denominator

  Scale { numerator, denominator }
}

Scale is Shown {
  fn text(self) -> Text { "{@numerator}/{@denominator}" }
}

// Returns the pixel edge that's nearest to a logical distance from the monitor's corner. A half
// goes up even if it's negative, so the pattern of sizes carries on past the corner.
fn Scale.snap(self, distance: Int) -> Int {
  require -(1 << 42) <= distance <= 1 << 42

  claim -@denominator < 2 * (result * @denominator - distance * @numerator) <= @denominator

  (2 * distance * @numerator + @denominator).floor_div(2 * @denominator)
}

// The same, along a side of a monitor that's `pixels` long. Its last logical edge goes to its last
// pixel edge, even if one beyond that is nearer, so that a full-screen window has the monitor's
// size.
fn Scale.snap_along(self, pixels: ModeLength, distance: Int) -> Int {
  require -(1 << 42) <= distance <= 1 << 42

  nearest = @snap(distance)
  if nearest > pixels and distance == @distance_to_reach(pixels) { pixels } else { nearest }
}

// A rectangle of the desktop, in logical units.
pub data Rect { x: Coordinate, y: Coordinate, width: Length, height: Length }

// A rectangle of pixels, counted from a monitor's top left corner. It may reach off the monitor,
// and it doesn't include the column `right` or the row `bottom`.
pub data Area { left: Int, top: Int, right: Int, bottom: Int }

pub fn Area.is_empty(self) -> Bool { @right <= @left or @bottom <= @top }

pub fn Area.has(self, x: Int, y: Int) -> Bool { @left <= x < @right and @top <= y < @bottom }

// The same, for a proof's numbers, which have no limit.
pub spec fn Area.covers(self, x: Int, y: Int) -> Bool {
  @left <= x < @right and @top <= y < @bottom
}

pub fn Area.encloses(self, other: Area) -> Bool {
  @left <= other.left and other.right <= @right and @top <= other.top and other.bottom <= @bottom
}

// Whether it has some pixels, and the largest monitor has all of them.
pub spec fn Area.is_on_screen(self) -> Bool {
  0 <= @left < @right < 1 << 16 and 0 <= @top < @bottom < 1 << 16
}

pub fn Area.intersection(self, other: Area) -> Area {
  claim every x: Int {
    every y: Int { result.has(x, y) == (@covers(x, y) and other.covers(x, y)) }
  }

  Area {
    left: max(@left, other.left),
    top: max(@top, other.top),
    right: min(@right, other.right),
    bottom: min(@bottom, other.bottom),
  }
}

// Returns the smallest area that encloses them both.
pub fn enclosing(a: Area, b: Area) -> Area {
  Area {
    left: min(a.left, b.left),
    top: min(a.top, b.top),
    right: max(a.right, b.right),
    bottom: max(a.bottom, b.bottom),
  }
}

pub spec fn any_covers(areas: [Area], x: Int, y: Int) -> Bool {
  any area in areas { area.covers(x, y) }
}

// Returns the part of each area that's within `bounds`, if it has one.
pub fn parts_within(areas: [Area], bounds: Area) -> List<Area> {
  claim every part in result { not part.is_empty() and bounds.encloses(part) }
  claim every x: Int {
    every y: Int {
      any_covers(result, x, y) == (any_covers(areas, x, y) and bounds.covers(x, y))
    }
  }

  var parts = List<Area>()
  for area in areas {
    part = area.intersection(bounds)
    if not part.is_empty() { parts.push(part) }
  }

  parts
}

// Returns the smallest area that encloses them all, or none if there aren't any.
pub fn bounds_of(areas: [Area]) -> Area? {
  claim (result is none) == areas.is_empty()
  claim if result is some(bounds) {
    (every area in areas { bounds.encloses(area) })
      and (any area in areas { area.left == bounds.left })
      and (any area in areas { area.top == bounds.top })
      and (any area in areas { area.right == bounds.right })
      and (any area in areas { area.bottom == bounds.bottom })
  }

  var bounds = try areas.first()
  for area in areas { bounds = enclosing(bounds, area) }
  bounds
}

// `x` and `y` are the logical position of its top left corner, and its size is in pixels.
pub data Monitor { x: i32 = 0, y: i32 = 0, width: ModeLength, height: ModeLength, scale: Scale }

pub fn Monitor.area(self) -> Area { Area { left: 0, top: 0, right: @width, bottom: @height } }

// Returns the pixels that stand for a logical rectangle. Each edge is snapped by itself, since
// rounding a position and a size separately is what opens gaps between neighbors.
pub inline fn Monitor.snap(self, rect: Rect) -> Area {
  Area {
    left: @scale.snap_along(@width, rect.x - @x),
    top: @scale.snap_along(@height, rect.y - @y),
    right: @scale.snap_along(@width, rect.x + rect.width - @x),
    bottom: @scale.snap_along(@height, rect.y + rect.height - @y),
  }
}

// Like `snap`, but even the monitor's last logical edge goes to the nearest pixel edge, as it does
// for a client that rounds its own size. The two only differ off the monitor.
internal fn Monitor.round(self, rect: Rect) -> Area {
  Area {
    left: @scale.snap(rect.x - @x),
    top: @scale.snap(rect.y - @y),
    right: @scale.snap(rect.x + rect.width - @x),
    bottom: @scale.snap(rect.y + rect.height - @y),
  }
}

// Returns the smallest logical width and height that reach every pixel. A full-screen window needs
// this size, since one that was rounded down would leave a hairline at the monitor's edge.
pub fn Monitor.logical_size(self) -> (Int, Int) {
  claim @scale.snap(result.0 - 1) < @width <= @scale.snap(result.0)
  claim @scale.snap(result.1 - 1) < @height <= @scale.snap(result.1)

  (@scale.distance_to_reach(@width), @scale.distance_to_reach(@height))
}

pub proof fn pixels_are_within_the_logical_size(monitor: Monitor, rect: Rect) {
  spec (width, height) = (monitor.logical_size().0, monitor.logical_size().1)

  claim monitor.snap(rect).intersection(monitor.area()).is_empty()
    or (-rect.width < rect.x - monitor.x < width and -rect.height < rect.y - monitor.y < height)

  // The same goes for each axis.
  far_edges_snap_off_the_monitor(monitor.scale, monitor.width, rect.x - monitor.x)
  far_edges_snap_off_the_monitor(monitor.scale, monitor.height, rect.y - monitor.y)
}

proof fn far_edges_snap_off_the_monitor(scale: Scale, pixels: ModeLength, distance: Int) {
  require -(1 << 42) <= distance <= 1 << 42
  claim if distance >= scale.distance_to_reach(pixels) {
    scale.snap_along(pixels, distance) >= pixels
  }
}

fn Scale.distance_to_reach(self, pixels: ModeLength) -> Int {
  ((2 * pixels - 1) * @denominator).ceil_div(2 * @numerator)
}
