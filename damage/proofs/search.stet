part of search

pub spec fn Piece.is_in(self, area: Area) -> Bool { not @area.intersection(area).is_empty() }

spec fn Piece.hides(self, area: Area) -> Bool {
  @area.encloses(area) and @content is not :translucent(_)
}

// Whether each piece is in the area, and none is behind one that hides all of it.
spec fn is_trimmed(pieces: [Piece], area: Area) -> Bool {
  every at, piece in pieces {
    piece.is_in(area) and (at == pieces.size - 1 or not piece.hides(area))
  }
}

spec fn filling(pieces: [Piece], area: Area) -> List<Piece> {
  pieces.filter(piece => piece.area.encloses(area))
}

spec fn any_differs(cells: [Cell], x: Int, y: Int) -> Bool {
  last = cells.last() else return false
  last.differs(x, y) or any_differs(cells[..cells.size - 1], x, y)
}

// An area can be cut into no more than its pixels.
spec fn work_in(area: Area) -> Int {
  claim result >= 1

  max(2 * (area.right - area.left) * (area.bottom - area.top) - 1, 1)
}

spec fn are_halves(first: Area, second: Area, whole: Area) -> Bool {
  first.is_on_screen()
    and second.is_on_screen()
    and work_in(first) + work_in(second) < work_in(whole)
    and every x: Int {
      every y: Int {
        whole.covers(x, y) == (first.covers(x, y) or second.covers(x, y))
      }
    }
}

proof fn closed_stays_closed(pieces: [Piece], count: Int) {
  require 0 <= count <= pieces.size
  claim every x: Int {
    every y: Int {
      view(pieces[..count], x, y).is_open or view(pieces, x, y) == view(pieces[..count], x, y)
    }
  }

  if count < pieces.size { closed_stays_closed(pieces[..pieces.size - 1], count) }
}

proof fn views_only_grow(pieces: [Piece], count: Int, area: Area) {
  require 0 <= count <= pieces.size
  claim every x: Int {
    every y: Int {
      (start, whole) = (view(pieces[..count], x, y), view(pieces, x, y))
      filling(start.pieces, area).is_prefix_of(filling(whole.pieces, area))
        and (if start.is_changed { whole.is_changed })
    }
  }

  if count < pieces.size { views_only_grow(pieces[..pieces.size - 1], count, area) }
}

proof fn what_closes_a_view(pieces: [Piece]) {
  claim every x: Int {
    every y: Int {
      seen = view(pieces, x, y)
      (if seen.is_changed {
        any piece in pieces { piece.content is :changed }
      })
        and (seen.is_open or seen.is_changed or any piece in pieces { piece.content is :opaque(_) })
    }
  }

  if pieces.size > 0 { what_closes_a_view(pieces[..pieces.size - 1]) }
}

proof fn all_that_fills_is_seen(pieces: [Piece], area: Area, x: Int, y: Int) {
  require is_trimmed(pieces, area), area.covers(x, y)
  require every piece in pieces { piece.area.encloses(area) }
  claim view(pieces, x, y).pieces == pieces
  claim view(pieces, x, y).is_open == every piece in pieces { piece.content is :translucent(_) }
  claim view(pieces, x, y).is_changed == any piece in pieces { piece.content is :changed }

  if pieces.size > 0 {
    all_that_fills_is_seen(pieces[..pieces.size - 1], area, x, y)
  }
}

proof fn a_filled_cell_differs_all_over(cell: Cell) {
  require not cell.is_unchanged(), cell.halves() is none
  claim every x: Int {
    every y: Int {
      if cell.area.covers(x, y) { cell.differs(x, y) }
    }
  } by {
    if cell.area.covers(x, y) {
      all_that_fills_is_seen(cell.before, cell.area, x, y)
      all_that_fills_is_seen(cell.after, cell.area, x, y)
    }
  }
}
