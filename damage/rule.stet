// When a pixel is damaged, in the words that the claims use.

import ../buffer { Format }
import ../geometry { Area, Monitor }
import ../opacity { Opacity }
import ../placement { Placement, place }
import ../tree { Layer }
import ./record { Look, look_of }

pub spec fn looks_of(layers: [Layer], monitor: Monitor) -> List<Look> {
  layers.filter_map(layer => place(layer, monitor).map(placed => look_of(placed)))
}

pub spec fn drawn_ids(layers: [Layer], distant_ids: [Int]) -> List<Int> {
  layers.filter_map(layer => layer.window.buffer.map(_ => layer.window.id)) + distant_ids
}

pub spec fn is_see_through(format: Format, opacity: Opacity) -> Bool {
  format is :argb or opacity < 255
}

// The windows that show at a pixel, from front to back, and whether the background does.
pub spec data Showing { looks: List<Look>, has_background: Bool }

pub spec fn showing(looks: [Look], x: Int, y: Int) -> Showing {
  claim every look in result.looks { looks.has(look) }

  front = looks.last() else return Showing { looks: [], has_background: true }
  behind = showing(looks[..looks.size - 1], x, y)
  if not front.area.covers(x, y) { return behind }
  if not is_see_through(front.format, front.opacity) {
    return Showing { looks: [front], has_background: false }
  }

  Showing { ..behind, looks: [front] + behind.looks }
}

// Whether a window that shows at the pixel lists a rectangle that reaches it.
pub spec fn is_redrawn(layers: [Layer], monitor: Monitor, x: Int, y: Int) -> Bool {
  front = layers.last() else return false
  behind = is_redrawn(layers[..layers.size - 1], monitor, x, y)
  placed = place(front, monitor) else return behind
  if not placed.area.covers(x, y) { return behind }

  any_reaches(placed, front.window.redrawn, x, y)
    or (is_see_through(placed.buffer.format, placed.opacity) and behind)
}

pub spec fn any_reaches(placed: Placement, redrawn: [Area], x: Int, y: Int) -> Bool {
  any rectangle in redrawn { reaches(placed, rectangle, x, y) }
}

pub spec fn reaches(placed: Placement, redrawn: Area, x: Int, y: Int) -> Bool {
  Placement { area, buffer, .. } = placed
  (across, down) = (x - area.left, y - area.top)
  area.covers(x, y)
    and if placed.method is :copied {
      redrawn.covers(across, down)
    } else {
      spreads_to(across, redrawn.left, redrawn.right, buffer.width, area.right - area.left)
        and spreads_to(down, redrawn.top, redrawn.bottom, buffer.height, area.bottom - area.top)
    }
}

// Along one axis, whether a range has some of a stretched buffer, and overlaps the window's pixel
// `at` once that part is widened by one on each side.
pub spec fn spreads_to(at: Int, start: Int, end: Int, source: Int, target: Int) -> Bool {
  (first, last) = (max(start, 0), min(end, source))
  first < last and (first - 1) * target < (at + 1) * source and at * source < (last + 1) * target
}
