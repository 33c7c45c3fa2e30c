// The tree of windows, and its flattening into a stack of rectangles on the desktop.

must not panic

import ./buffer { Buffer }
import ./geometry { Area, Coordinate, Length, Rect }
import ./opacity { Opacity, times }

pub data Window {
  // The caller's name for the window, which plans and advice pass back. Damage matches windows from
  // one scene to the next by it, so each window with a buffer should keep one of its own.
  id: Int,

  // Its logical position, from its parent's top left corner, or on the desktop if it has no parent.
  x: i32 = 0,
  y: i32 = 0,
  width: Length,
  height: Length,

  // A window with no buffer isn't painted, but its children are.
  buffer: Buffer? = none,

  // From back to front. They're in front of this window, and may reach outside it.
  children: List<Window> = [],

  // What it has redrawn since the last scene, in its buffer's pixels. These may overlap, be empty
  // or reach outside the buffer.
  redrawn: List<Area> = [],

  // Its children fade with it, even if it has no buffer.
  opacity: Opacity = 255,
}

// One window, with its place on the desktop and its effective opacity. Every scene makes one for
// each window, so it's kept small.
pub data Layer { rect: Rect, opacity: Opacity, window: read Window }

// A window, its exact position on the desktop, however far away that is, and its effective opacity.
pub spec data Located { window: Window, x: Int, y: Int, opacity: Opacity }

// Every window in the trees, from back to front.
pub spec fn locate(windows: [Window]) -> List<Located> { locate_under(windows, 0, 0, 255) }

// The same, if their parent is at (x, y) and has that effective opacity.
spec fn locate_under(windows: [Window], x: Int, y: Int, opacity: Opacity) -> List<Located> {
  windows.flat_map(
    window => subtree(window, x + window.x, y + window.y, times(opacity, window.opacity))
  )
}

spec fn subtree(window: Window, x: Int, y: Int, opacity: Opacity) -> List<Located> {
  [Located { window, x, y, opacity }] + window.children.flat_map(
    child => subtree(child, x + child.x, y + child.y, times(opacity, child.opacity))
  )
}

pub spec fn Located.layer(self) -> Layer? {
  if max(@x, -@x) > 1 << 40 or max(@y, -@y) > 1 << 40 { return none }

  rect = Rect { x: @x, y: @y, width: @window.width, height: @window.height }
  Layer { rect, opacity: @opacity, window: @window }
}

pub spec fn layers_of(all: [Located]) -> List<Layer> { all.filter_map(located => located.layer()) }

// No monitor can show these windows, but they have buffers, so they can still share an id.
pub spec fn distant_ids_of(all: [Located]) -> List<Int> {
  all
    .filter(located => located.layer() is none and located.window.buffer is not none)
    .map(located => located.window.id)
}

// Siblings that are still to be visited, and their parent's position on the desktop and effective
// opacity. No tree that fits in memory is deep enough to overflow an i128.
type Siblings { windows: [Window], x: i128, y: i128, opacity: Opacity }

spec fn unvisited(pending: [Siblings]) -> List<Located> {
  next = pending.last() else return []
  locate_under(next.windows, next.x, next.y, next.opacity) + unvisited(pending[..pending.size - 1])
}

// Returns the windows from back to front, and the ids of any with buffers that are too far away to
// be layers. Offsets are added up before anything is rounded, so windows in different branches line
// up. Clients choose the depth, so this doesn't recurse.
pub fn flatten(windows: [Window]) -> (List<Layer>, List<Int>) {
  claim identical(result.0, layers_of(locate(windows)))
  claim result.1 == distant_ids_of(locate(windows))
  claim terminates

  spec var visited: List<Located> = []
  var layers = List<Layer>(), distant_ids = List<Int>()
  var pending: List<Siblings> = [Siblings { windows, x: 0, y: 0, opacity: 255 }]
  while pending.pop() is some(siblings) {
    invariant identical(visited + unvisited(pending), locate(windows))
    invariant identical(layers, layers_of(visited)) and distant_ids == distant_ids_of(visited)
    invariant every depth, each in pending {
      -depth * (1 << 31) <= min(each.x, each.y) and max(each.x, each.y) <= depth * (1 << 31)
    }

    decreases 2 * unvisited(pending).size + pending.size

    window = siblings.windows.first() else continue
    (x, y) = (siblings.x + window.x, siblings.y + window.y)
    opacity = times(siblings.opacity, window.opacity)
    spec visited = visited + [Located { window, x, y, opacity }]
    proof first_and_rest(siblings.windows, siblings.x, siblings.y, siblings.opacity)

    // No monitor can show a window that's out of this range, though its children may come back.
    if Coordinate.of(x) is some(left) and Coordinate.of(y) is some(top) {
      rect = Rect { x: left, y: top, width: window.width, height: window.height }
      layers.push(Layer { rect, opacity, window })
    } else if window.buffer is not none {
      distant_ids.push(window.id)
    }

    pending.push(Siblings { ..siblings, windows: siblings.windows[1..] })
    pending.push(Siblings { windows: window.children, x, y, opacity })
  }

  (layers, distant_ids)
}

proof fn first_and_rest(windows: [Window], x: Int, y: Int, opacity: Opacity) {
  require windows.size > 0

  spec first = Located {
    window: windows[0],
    x: x + windows[0].x,
    y: y + windows[0].y,
    opacity: times(opacity, windows[0].opacity),
  }

  claim identical(
    locate_under(windows, x, y, opacity),
    [first]
      + locate_under(first.window.children, first.x, first.y, first.opacity)
      + locate_under(windows[1..], x, y, opacity),
  )
}
