// Joins the areas that a search finds into the one form that a list of damage has.

part proofs/outline

must not panic

import ../geometry { Area, any_covers, bounds_of, enclosing }
import ./search { Piece, Search, differs }

const max_areas = 256

pub spec fn is_difference(before: [Piece], after: [Piece], screen: Area, x: Int, y: Int) -> Bool {
  screen.covers(x, y) and differs(before, after, x, y)
}

// Whether there's a difference along each of its sides.
pub spec fn is_tight(area: Area, before: [Piece], after: [Piece], screen: Area) -> Bool {
  (any x: Int { is_difference(before, after, screen, x, area.top) })
    and (any x: Int { is_difference(before, after, screen, x, area.bottom - 1) })
    and (any y: Int { is_difference(before, after, screen, area.left, y) })
    and (any y: Int { is_difference(before, after, screen, area.right - 1, y) })
}

// Lists the pixels where two stacks differ. Each row's runs are as long as possible, and
// neighboring rows are joined when all their runs are the same. If that's too many areas, it gives
// one around them all.
pub fn differences(before: [Piece], after: [Piece], screen: Area) -> List<Area> {
  proved require screen.is_on_screen()
  claim result.size <= 256
  claim every x: Int {
    every y: Int {
      if is_difference(before, after, screen, x, y) { any_covers(result, x, y) }
    }
  }

  claim (every x: Int {
    every y: Int {
      if any_covers(result, x, y) { is_difference(before, after, screen, x, y) }
    }
  }) or (result is [bounds] and is_tight(bounds, before, after, screen))

  var search = Search(before, after, screen), outline = Outline {}
  while outline.fewest_areas() <= max_areas and search.next() is some(area) {
    invariant every x: Int {
      every y: Int {
        is_difference(before, after, screen, x, y) == (outline.covers(x, y) or search.has(x, y))
      }
    }

    decreases search.work()

    outline.add(area)
  }

  areas = outline.finish()
  if areas.size <= max_areas { return areas }

  // Only what's outside the bounds matters now, so a crowd of tiny changes needn't all be found.
  var bounds = bounds_of(areas) else never
  proof the_bounds_are_tight(areas, bounds, before, after, screen)
  while search.next(known: bounds) is some(area) {
    // The bounds only grow as far as a difference, and each one is in them or still to be found.
    invariant is_tight(bounds, before, after, screen)
    invariant every x: Int {
      every y: Int {
        if is_difference(before, after, screen, x, y) {
          bounds.covers(x, y) or search.has(x, y)
        } else {
          not search.has(x, y)
        }
      }
    }

    decreases search.work()

    proof growing_stays_tight(bounds, area, before, after, screen)
    bounds = enclosing(bounds, area)
  }

  [bounds]
}

// `row` has the runs that are being added to. `above` has the ones before, which grow downward if
// those turn out to be the same.
type Outline { done: List<Area> = [], above: List<Area> = [], row: List<Area> = [] }
  claim are_on_screen(@done) and are_on_screen(@above) and are_on_screen(@row)

spec fn Outline.covers(self, x: Int, y: Int) -> Bool {
  any_covers(@done, x, y) or any_covers(@above, x, y) or any_covers(@row, x, y)
}

// However it goes on, it won't end with fewer than this.
fn Outline.fewest_areas(self) -> Int { @done.size + max(@above.size, @row.size) }

// The areas have to come in a search's order.
fn Outline.add(edit self, area: Area) {
  proved require area.is_on_screen()
  claim every x: Int {
    every y: Int {
      @covers(x, y) == ((old self).covers(x, y) or area.covers(x, y))
    }
  }

  if @row.last() is some(last) {
    if (last.top, last.bottom) != (area.top, area.bottom) {
      @end_row()
    } else if last.right == area.left {
      @row[@row.size - 1].right = area.right
      return
    }
  }

  @row.push(area)
}

fn Outline.end_row(edit self) {
  claim @row.is_empty() and @fewest_areas() >= (old self).fewest_areas()
  claim every x: Int {
    every y: Int { @covers(x, y) == (old self).covers(x, y) }
  }

  if continues(@above, @row) {
    for index, area in @row { @above[index].bottom = area.bottom }
  } else {
    @done.extend(@above)
    swap(edit @above, edit @row)
  }

  @row.clear()
}

fn continues(above: [Area], row: [Area]) -> Bool {
  above.size == row.size and every index, area in row {
    (above[index].left, above[index].right, above[index].bottom)
      == (area.left, area.right, area.top)
  }
}

fn Outline.finish(edit self) -> List<Area> {
  claim are_on_screen(result) and result.size >= (old self).fewest_areas()
  claim every x: Int {
    every y: Int { any_covers(result, x, y) == (old self).covers(x, y) }
  }

  @end_row()
  @done + @above
}
