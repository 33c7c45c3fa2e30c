// Finds the pixels where two stacks of rectangles look different.
//
// It cuts the monitor in two at a rectangle's edge, and then each half, keeping just the rectangles
// that can be seen in it. A half whose stacks are the same is dropped, so the work goes where the
// changes are.

must not panic

import ../geometry { Area }
import ../raster/visibility { Run, close, columns_of, overlaps }

// A number stands for a window that's in both stacks. What's `:changed` is unlike anything else, so
// it doesn't matter what's behind it.
pub type Content = opaque(Size) | translucent(Size) | changed

pub data Piece { area: Area, content: Content }

// A part of the monitor, and the pieces that may be seen in it, from front to back.
data Cell { area: Area, before: List<Piece>, after: List<Piece> }

// The cells that are still to be looked at. The next one is last.
pub type Search { pending: List<Cell> }

// Both stacks go from front to back.
pub fn Search.new(before: [Piece], after: [Piece], screen: Area) -> Search {
  proved require screen.is_on_screen()

  Search { pending: [Cell(before, after, screen)] }
}

// Returns an area whose pixels all differ, and may pass over any that are in `known`. The areas go
// from top to bottom, and then from left to right. Two that share a row have all the same rows.
pub fn Search.next(edit self, known: Area? = none) -> Area? {
  while @pending.pop() is some(cell) {
    if known is some(skipped) and skipped.encloses(cell.area) { continue }
    if cell.is_unchanged() { continue }

    (first, second) = cell.halves() else return cell.area
    @pending.push(Cell(cell.before, cell.after, second))
    @pending.push(Cell(cell.before, cell.after, first))
  }

  none
}

fn Cell.new(before: [Piece], after: [Piece], area: Area) -> Cell {
  proved require area.is_on_screen()

  var now = seen_in(after, area) else return Cell.all_changed(area)
  var was = seen_in(before, area) else return Cell.all_changed(area)
  if are_restacked(was, now, area) { return Cell.all_changed(area) }

  // A pile of translucent windows at the back of both would only slow down each smaller cell.
  while was.last() is some(back) and back.content is :translucent(_) and now.last() == back {
    _ = was.pop()
    _ = now.pop()
  }

  Cell { area, before: was, after: now }
}

fn Cell.all_changed(area: Area) -> Cell {
  Cell { area, before: [], after: [Piece { area, content: :changed }] }
}

// Returns the pieces in the area, without those behind pieces that have its whole height. That
// keeps a cell's lists short, however many rectangles overlap. Returns none if every pixel is sure
// to show a change.
fn seen_in(pieces: [Piece], area: Area) -> List<Piece>? {
  proved require area.is_on_screen()

  var seen = List<Piece>(), gaps: List<Run> = [columns_of(area)]
  for piece in pieces {
    part = piece.area.intersection(area)
    if part.is_empty() or not overlaps(gaps, columns_of(part)) { continue }

    seen.push(piece)
    if piece.content is not :translucent(_) and (part.top, part.bottom) == (area.top, area.bottom) {
      close(edit gaps, columns_of(part))
      if gaps.is_empty() { break }
    }
  }

  if gaps.is_empty() and seen.all(piece => piece.content is not :opaque(_)) { none } else { seen }
}

// Whether the pieces that show all over the area come in different orders. Then every pixel
// differs, whatever else is there.
fn are_restacked(before: [Piece], after: [Piece], area: Area) -> Bool {
  (was, now) = (seen_all_over(before, area), seen_all_over(after, area))
  shared = min(was.size, now.size)
  was[..shared] != now[..shared]
}

fn seen_all_over(pieces: [Piece], area: Area) -> List<Piece> {
  var seen = List<Piece>()
  for piece in pieces {
    if piece.area.encloses(area) { seen.push(piece) }
    if piece.content is :opaque(_) { break }
  }

  seen
}

fn Cell.is_unchanged(self) -> Bool {
  @before == @after and @after.all(piece => piece.content is not :changed)
}

// Cuts between rows while it can, which is what puts the areas in order. Returns none if every
// piece fills the cell.
fn Cell.halves(self) -> (Area, Area)? {
  if @central_edge(area => (area.top, area.bottom)) is some(y) {
    return (Area { ..@area, bottom: y }, Area { ..@area, top: y })
  }

  x = try @central_edge(area => (area.left, area.right))
  (Area { ..@area, right: x }, Area { ..@area, left: x })
}

// Of the pieces' edges that are inside the cell along one axis, returns the nearest to its center.
inline fn Cell.central_edge(self, edges_of: pure fn(Area) -> (Int, Int)) -> Int? {
  (start, end) = edges_of(@area)
  var best = start
  for pieces in [@before[..], @after[..]] {
    for piece in pieces {
      (first, last) = edges_of(piece.area.intersection(@area))
      best = nearer(nearer(best, first, start + end), last, start + end)
    }
  }

  if best == start { none } else { best }
}

// A tie goes to the first.
fn nearer(a: Int, b: Int, twice_center: Int) -> Int {
  if (2 * b - twice_center).abs() < (2 * a - twice_center).abs() { b } else { a }
}
