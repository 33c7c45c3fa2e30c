// Finds the pixels where two stacks of rectangles look different.
//
// It cuts the monitor in two at a rectangle's edge, and then each half, keeping just the rectangles
// that can be seen in it. A half whose stacks are the same is dropped, so the work goes where the
// changes are. A cell that's crowded is scanned instead, once its rows fit in the scan's lanes.

part proofs/search

must not panic

import ../geometry { Area, any_covers }
import ../runs { Run, any_has, close, columns_of, overlaps }
import ./scan { scan }

// A cell is crowded if a stack has more pieces than this. Cutting up one that has n can take about
// n^3 steps, but below this it's usually faster than scanning.
const uncrowded_pieces = 64

// A number stands for a window that's in both stacks. What's `:changed` is unlike anything else, so
// it doesn't matter what's behind it.
pub type Content = opaque(Size) | translucent(Size) | changed

pub data Piece { area: Area, content: Content }

// The pieces that are seen at a pixel, from front to back, and whether the last is `:changed`.
pub spec data View { pieces: List<Piece>, is_open: Bool, is_changed: Bool }

pub spec fn view(pieces: [Piece], x: Int, y: Int) -> View {
  claim not (result.is_open and result.is_changed)

  back = pieces.last() else return View { pieces: [], is_open: true, is_changed: false }
  front = view(pieces[..pieces.size - 1], x, y)
  if not (front.is_open and back.area.covers(x, y)) { return front }

  View {
    pieces: front.pieces + [back],
    is_open: back.content is :translucent(_),
    is_changed: back.content is :changed,
  }
}

pub spec fn differs(before: [Piece], after: [Piece], x: Int, y: Int) -> Bool {
  view(before, x, y) != view(after, x, y) or view(after, x, y).is_changed
}

// A part of the monitor, and the pieces that may be seen in it, from front to back.
type Cell { area: Area, before: List<Piece>, after: List<Piece> }
  claim @area.is_on_screen() and is_trimmed(@before, @area) and is_trimmed(@after, @area)

spec fn Cell.differs(self, x: Int, y: Int) -> Bool {
  @area.covers(x, y) and differs(@before, @after, x, y)
}

// The cells that are still to be looked at, and before them the areas that a scan has found. In
// each list, the next one is last.
pub type Search { pending: List<Cell>, scanned: List<Area>, max_pieces: Size }
  claim every area in @scanned { area.is_on_screen() }

// Whether the pixel differs, and hasn't been given out or passed over yet.
pub spec fn Search.has(self, x: Int, y: Int) -> Bool {
  any_differs(@pending, x, y) or any_covers(@scanned, x, y)
}

// Gets smaller with each cell or area that it takes. A cell outweighs any list of areas.
pub spec fn Search.work(self) -> Int {
  claim result >= 0

  (1 << 60) * @pending.sum(cell => work_in(cell.area)) + @scanned.size
}

// Both stacks go from front to back.
pub fn Search.new(
  before: [Piece],
  after: [Piece],
  screen: Area,
  max_pieces: Size = uncrowded_pieces,
) -> Search {
  proved require screen.is_on_screen()
  claim every x: Int {
    every y: Int {
      result.has(x, y) == (screen.covers(x, y) and differs(before, after, x, y))
    }
  }

  Search { pending: [Cell(before, after, screen)], scanned: [], max_pieces }
}

// Returns an area whose pixels all differ, and may pass over any that are in `known`. The areas go
// from top to bottom, and then from left to right. Two that share a row have all the same rows.
pub fn Search.next(edit self, known: Area? = none) -> Area? {
  claim if result is some(found) { found.is_on_screen() and @work() < (old self).work() }
  claim @work() <= (old self).work()
  claim every x: Int {
    every y: Int {
      is_found = result is some(found) and found.covers(x, y)
      is_known = known is some(skipped) and skipped.covers(x, y)
      (if is_found or @has(x, y) { (old self).has(x, y) })
        and (if (old self).has(x, y) { is_found or is_known or @has(x, y) })
        and (if result is none { not @has(x, y) })
    }
  }

  while @scanned.is_empty() and @pending.pop() is some(cell) {
    invariant @work() <= (old self).work()
    invariant every x: Int {
      every y: Int {
        is_known = known is some(skipped) and skipped.covers(x, y)
        (if @has(x, y) { (old self).has(x, y) })
          and (if (old self).has(x, y) { is_known or @has(x, y) })
      }
    }

    decreases @work()

    if known is some(skipped) and skipped.encloses(cell.area) { continue }
    if cell.is_unchanged() { continue }

    is_crowded = max(cell.before.size, cell.after.size) > @max_pieces
    if is_crowded and scan(cell.before, cell.after, cell.area) is some(areas) {
      @scanned = areas.reversed()
      continue
    }

    (first, second) = cell.halves() else {
      proof a_filled_cell_differs_all_over(cell)
      return cell.area
    }

    @pending.push(Cell(cell.before, cell.after, second))
    @pending.push(Cell(cell.before, cell.after, first))
  }

  @scanned.pop()
}

fn Cell.new(before: [Piece], after: [Piece], area: Area) -> Cell {
  proved require area.is_on_screen()
  claim result.area == area
  claim every x: Int {
    every y: Int {
      result.differs(x, y) == (area.covers(x, y) and differs(before, after, x, y))
    }
  }

  var now = seen_in(after, area) else return Cell.all_changed(area)
  var was = seen_in(before, area) else return Cell.all_changed(area)
  if are_restacked(was, now, area) { return Cell.all_changed(area) }

  // A pile of translucent windows at the back of both would only slow down each smaller cell.
  while was.last() is some(back) and back.content is :translucent(_) and now.last() == back {
    _ = was.pop()
    _ = now.pop()
  }

  Cell { area, before: was, after: now }
}

fn Cell.all_changed(area: Area) -> Cell {
  proved require area.is_on_screen()

  Cell { area, before: [], after: [Piece { area, content: :changed }] }
}

// Returns the pieces in the area, without those behind pieces that have its whole height. That
// keeps a cell's lists short, however many rectangles overlap. Returns none if every pixel is sure
// to show a change.
fn seen_in(pieces: [Piece], area: Area) -> List<Piece>? {
  proved require area.is_on_screen()
  claim if result is some(seen) { is_trimmed(seen, area) }
  claim every x: Int {
    every y: Int {
      if area.covers(x, y) {
        if result is some(seen) {
          view(seen, x, y) == view(pieces, x, y)
        } else {
          view(pieces, x, y).is_changed
        }
      }
    }
  }

  var seen = List<Piece>(), gaps: List<Run> = [columns_of(area)]
  for count, piece in pieces {
    invariant every x: Int {
      if any_has(gaps, x) { area.left <= x < area.right }
    }

    invariant every each in seen { each.is_in(area) and not each.hides(area) }
    invariant every x: Int {
      every y: Int {
        if area.covers(x, y) {
          view(seen, x, y) == view(pieces[..count], x, y)
            and (any_has(gaps, x) or not view(seen, x, y).is_open)
        }
      }
    }

    part = piece.area.intersection(area)
    if part.is_empty() or not overlaps(gaps, columns_of(part)) { continue }

    seen.push(piece)
    if piece.content is not :translucent(_) and (part.top, part.bottom) == (area.top, area.bottom) {
      close(edit gaps, columns_of(part))
      prove gaps.is_empty() or any_has(gaps, gaps[0].left)
      if gaps.is_empty() {
        proof closed_stays_closed(pieces, count + 1)
        break
      }
    }
  }

  proof what_closes_a_view(seen)
  if gaps.is_empty() and seen.all(piece => piece.content is not :opaque(_)) { none } else { seen }
}

// Whether the pieces that show all over the area come in different orders. Then every pixel
// differs, whatever else is there.
fn are_restacked(before: [Piece], after: [Piece], area: Area) -> Bool {
  claim if result {
    every x: Int {
      every y: Int {
        if area.covers(x, y) { differs(before, after, x, y) }
      }
    }
  }

  (was, now) = (seen_all_over(before, area), seen_all_over(after, area))
  shared = min(was.size, now.size)
  was[..shared] != now[..shared]
}

fn seen_all_over(pieces: [Piece], area: Area) -> List<Piece> {
  claim every x: Int {
    every y: Int {
      if area.covers(x, y) and not view(pieces, x, y).is_changed {
        result.is_prefix_of(filling(view(pieces, x, y).pieces, area))
      }
    }
  }

  var seen = List<Piece>()
  for count, piece in pieces {
    invariant every x: Int {
      every y: Int {
        so_far = view(pieces[..count], x, y)
        if area.covers(x, y) and not so_far.is_changed {
          so_far.is_open and seen == filling(so_far.pieces, area)
        }
      }
    }

    if piece.area.encloses(area) { seen.push(piece) }
    if piece.content is :opaque(_) {
      proof views_only_grow(pieces, count + 1, area)
      break
    }
  }

  seen
}

fn Cell.is_unchanged(self) -> Bool {
  claim if result {
    every x: Int {
      every y: Int { not @differs(x, y) }
    }
  }

  proof what_closes_a_view(@after)
  @before == @after and @after.all(piece => piece.content is not :changed)
}

// Cuts between rows while it can, which is what puts the areas in order. Returns none if every
// piece fills the cell.
fn Cell.halves(self) -> (Area, Area)? {
  claim if result is some((first, second)) { are_halves(first, second, @area) }
  claim if result is none {
    (every piece in @before { piece.area.encloses(@area) })
      and (every piece in @after { piece.area.encloses(@area) })
  }

  corner = (@area.left, @area.top)
  (x, y) = central_edges(@after, @area, central_edges(@before, @area, corner))
  if y > @area.top {
    return (Area { ..@area, bottom: y }, Area { ..@area, top: y })
  }

  if x > @area.left {
    return (Area { ..@area, right: x }, Area { ..@area, left: x })
  }

  none
}

// Of the pieces' edges and those found so far, returns the nearest to the area's center on each
// axis.
fn central_edges(pieces: [Piece], area: Area, so_far: (Int, Int)) -> (Int, Int) {
  proved require area.is_on_screen(), area.has(so_far.0, so_far.1)
  proved require every piece in pieces { piece.is_in(area) }
  claim area.has(result.0, result.1)
  claim if result == (area.left, area.top) {
    so_far == result and every piece in pieces { piece.area.encloses(area) }
  }

  var x = so_far.0, y = so_far.1
  for piece in pieces {
    part = piece.area.intersection(area)
    x = more_central(x, part.left, area.left, area.right)
    x = more_central(x, part.right, area.left, area.right)
    y = more_central(y, part.top, area.top, area.bottom)
    y = more_central(y, part.bottom, area.top, area.bottom)
  }

  (x, y)
}

// A tie goes to `a`.
inline fn more_central(a: Int, b: Int, start: Int, end: Int) -> Int {
  if min(b - start, end - b) > min(a - start, end - a) { b } else { a }
}
