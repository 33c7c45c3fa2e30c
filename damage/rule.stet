// When a pixel is damaged, in the words that the claims use.

import ../buffer { Format }
import ../geometry { Area, Monitor, any_covers }
import ../opacity { Opacity }
import ../placement { Placement, place }
import ../tree { Layer }
import ./record { Look, Record, look_of }

// The rule that NOTES.md gives. `now` is the record of these layers on this monitor.
pub spec fn is_damaged(
  earlier: Record,
  now: Record,
  layers: [Layer],
  monitor: Monitor,
  x: Int,
  y: Int,
) -> Bool {
  (was, shown) = (showing(earlier.looks, x, y), showing(now.looks, x, y))
  now.screen.covers(x, y)
    and (earlier.screen != now.screen
      or was.looks != shown.looks
      or (shown.has_background and earlier.background != now.background)
      or is_redrawn(layers, monitor, x, y)
      or any look in shown.looks {
        earlier.shared_ids.has(look.id) or now.shared_ids.has(look.id)
      })
}

// Whether the areas have just the damaged pixels, or are the smallest area that encloses those.
pub spec fn is_damage(
  areas: [Area],
  earlier: Record,
  now: Record,
  layers: [Layer],
  monitor: Monitor,
) -> Bool {
  (every x: Int {
    every y: Int {
      if is_damaged(earlier, now, layers, monitor, x, y) { any_covers(areas, x, y) }
    }
  })
    and ((every x: Int {
      every y: Int {
        if any_covers(areas, x, y) { is_damaged(earlier, now, layers, monitor, x, y) }
      }
    })
      or (areas is [bounds]
        and (any x: Int { is_damaged(earlier, now, layers, monitor, x, bounds.top) })
        and (any x: Int {
          is_damaged(earlier, now, layers, monitor, x, bounds.bottom - 1)
        })
        and (any y: Int { is_damaged(earlier, now, layers, monitor, bounds.left, y) })
        and (any y: Int {
          is_damaged(earlier, now, layers, monitor, bounds.right - 1, y)
        })))
}

pub spec fn looks_of(layers: [Layer], monitor: Monitor) -> List<Look> {
  layers.filter_map(layer => place(layer, monitor).map(placed => look_of(placed)))
}

pub spec fn drawn_ids(layers: [Layer], distant_ids: [Int]) -> List<Int> {
  layers.filter_map(layer => layer.window.buffer.map(_ => layer.window.id)) + distant_ids
}

pub spec fn is_see_through(format: Format, opacity: Opacity) -> Bool {
  format is :argb or opacity < 255
}

// The windows that show at a pixel, from front to back, and whether the background does.
pub spec data Showing { looks: List<Look>, has_background: Bool }

pub spec fn showing(looks: [Look], x: Int, y: Int) -> Showing {
  claim every look in result.looks { looks.has(look) }

  front = looks.last() else return Showing { looks: [], has_background: true }
  behind = showing(looks[..looks.size - 1], x, y)
  if not front.area.covers(x, y) { return behind }
  if not is_see_through(front.format, front.opacity) {
    return Showing { looks: [front], has_background: false }
  }

  Showing { ..behind, looks: [front] + behind.looks }
}

// Whether a window that shows at the pixel lists a rectangle that reaches it.
pub spec fn is_redrawn(layers: [Layer], monitor: Monitor, x: Int, y: Int) -> Bool {
  front = layers.last() else return false
  behind = is_redrawn(layers[..layers.size - 1], monitor, x, y)
  placed = place(front, monitor) else return behind
  if not placed.area.covers(x, y) { return behind }

  any_reaches(placed, front.window.redrawn, x, y)
    or (is_see_through(placed.buffer.format, placed.opacity) and behind)
}

pub spec fn any_reaches(placed: Placement, redrawn: [Area], x: Int, y: Int) -> Bool {
  any rectangle in redrawn { reaches(placed, rectangle, x, y) }
}

pub spec fn reaches(placed: Placement, redrawn: Area, x: Int, y: Int) -> Bool {
  Placement { area, buffer, .. } = placed
  (across, down) = (x - area.left, y - area.top)
  area.covers(x, y)
    and if placed.method is :copied {
      redrawn.covers(across, down)
    } else {
      spreads_to(across, redrawn.left, redrawn.right, buffer.width, area.right - area.left)
        and spreads_to(down, redrawn.top, redrawn.bottom, buffer.height, area.bottom - area.top)
    }
}

// Along one axis, whether a range has some of a stretched buffer, and overlaps the window's pixel
// `at` once that part is widened by one on each side.
pub spec fn spreads_to(at: Int, start: Int, end: Int, source: Int, target: Int) -> Bool {
  (first, last) = (max(start, 0), min(end, source))
  first < last and (first - 1) * target < (at + 1) * source and at * source < (last + 1) * target
}
