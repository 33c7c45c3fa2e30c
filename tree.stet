// The tree of windows, and its flattening into a stack of rectangles on the desktop.

import ./buffer { Buffer }
import ./geometry { Coordinate, Length, Rect }

pub data Window {
  // The caller's name for the window, which is only passed back.
  id: Int,

  // Its logical position, from its parent's top left corner, or on the desktop if it has no parent.
  x: i32 = 0,
  y: i32 = 0,
  width: Length,
  height: Length,

  // A window with no buffer isn't painted, but its children are.
  buffer: Buffer? = none,

  // From back to front. They're in front of this window, and may reach outside it.
  children: List<Window> = [],
}

// One window, at its place on the desktop.
pub data Layer { id: Int, rect: Rect, buffer: Buffer? }

// Siblings that are still to be visited, and their parent's position on the desktop.
type Siblings { windows: [Window], x: Int, y: Int }

// Returns the windows from back to front. Offsets are added up before anything is rounded, so
// windows in different branches line up. Clients choose the depth, so this doesn't recurse.
pub fn flatten(windows: [Window]) -> List<Layer> {
  var layers = List<Layer>()
  var pending: List<Siblings> = [Siblings { windows, x: 0, y: 0 }]
  while pending.pop() is some(siblings) {
    window = siblings.windows.first() else continue
    (x, y) = (siblings.x + window.x, siblings.y + window.y)

    // No monitor can show a window that's out of this range, though its children may come back.
    if Coordinate.of(x) is some(left) and Coordinate.of(y) is some(top) {
      rect = Rect { x: left, y: top, width: window.width, height: window.height }
      layers.push(Layer { id: window.id, rect, buffer: window.buffer })
    }

    pending.push(Siblings { ..siblings, windows: siblings.windows[1..] })
    pending.push(Siblings { windows: window.children, x, y })
  }

  layers
}
