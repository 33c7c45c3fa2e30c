// Joins the areas that a search finds into the one form that a list of damage has.

must not panic

import ../geometry { Area, bounds_of, enclosing }
import ./search { Piece, Search }

const max_areas = 256

// Lists the pixels where two stacks differ. Each row's runs are as long as possible, and
// neighboring rows are joined when all their runs are the same. If that's too many areas, it gives
// one around them all.
pub fn differences(before: [Piece], after: [Piece], screen: Area) -> List<Area> {
  proved require screen.is_on_screen()

  var search = Search(before, after, screen), outline = Outline {}
  while outline.fewest_areas() <= max_areas and search.next() is some(area) { outline.add(area) }

  areas = outline.finish()
  if areas.size > max_areas and bounds_of(areas) is some(so_far) {
    [grown_by_the_rest(so_far, edit search)]
  } else {
    areas
  }
}

// Only what's outside the bounds matters now, so a crowd of tiny changes needn't all be found.
fn grown_by_the_rest(start: Area, edit search: Search) -> Area {
  var bounds = start
  while search.next(known: bounds) is some(area) { bounds = enclosing(bounds, area) }
  bounds
}

// `row` has the runs that are being added to. `above` has the ones before, which grow downward if
// those turn out to be the same.
type Outline { done: List<Area> = [], above: List<Area> = [], row: List<Area> = [] }

// However it goes on, it won't end with fewer than this.
fn Outline.fewest_areas(self) -> Int { @done.size + max(@above.size, @row.size) }

// The areas have to come in a search's order.
fn Outline.add(edit self, area: Area) {
  if @row.last() is some(last) {
    if (last.top, last.bottom) != (area.top, area.bottom) {
      @end_row()
    } else if last.right == area.left {
      @row[@row.size - 1].right = area.right
      return
    }
  }

  @row.push(area)
}

fn Outline.end_row(edit self) {
  if continues(@above, @row) {
    for index, area in @row { @above[index].bottom = area.bottom }
  } else {
    @done.extend(@above)
    swap(edit @above, edit @row)
  }

  @row.clear()
}

fn continues(above: [Area], row: [Area]) -> Bool {
  above.size == row.size and every index, area in row {
    (above[index].left, above[index].right, above[index].bottom)
      == (area.left, area.right, area.top)
  }
}

fn Outline.finish(edit self) -> List<Area> {
  @end_row()
  @done + @above
}
