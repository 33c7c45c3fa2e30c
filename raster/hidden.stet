// Leaves out the shapes that are wholly hidden in a band, so that they cost its rows nothing.

must not panic

import ../geometry { Area }
import ../runs { Run, any_has, close, columns_of, overlaps }
import ./shapes { Shape, Sight, sight }

// The part of a shape that may show in a band. `index` is its position in the list of shapes. A
// list of these goes from front to back.
pub data Unhidden { index: Size, area: Area, is_opaque: Bool }

// A bit for each row of a band, from the top.
type Rows = u32

// The most rows in a band. Each needs a bit of `Rows`, so that has to be widened to raise this.
pub const band_height = 32

// Like `sight`, for the shapes that aren't hidden.
pub spec fn sight_of(unhidden: [Unhidden], x: Int, y: Int) -> Sight {
  claim every index in result.shapes {
    any shape in unhidden { shape.index == index and shape.area.covers(x, y) }
  }

  back = unhidden.last() else return Sight { shapes: [], is_open: true }
  sight_of(unhidden[..unhidden.size - 1], x, y)
    .then(back.index, back.area.covers(x, y), back.is_opaque)
}

pub proof fn closed_stays_closed(unhidden: [Unhidden], count: Int, x: Int, y: Int) {
  require 0 <= count <= unhidden.size
  claim if not sight_of(unhidden[..count], x, y).is_open {
    sight_of(unhidden, x, y) == sight_of(unhidden[..count], x, y)
  }
}

pub proof fn what_shows_stays_seen(unhidden: [Unhidden], count: Int, x: Int, y: Int) {
  require 0 <= count <= unhidden.size
  claim every index in sight_of(unhidden[..count], x, y).shapes {
    sight_of(unhidden, x, y).shapes.has(index)
  }

  if count < unhidden.size {
    what_shows_stays_seen(unhidden[..unhidden.size - 1], count, x, y)
  }
}

// Whether these are parts of the shapes, and the band looks the same with just them.
pub spec fn stand_for(unhidden: [Unhidden], shapes: [Shape], band: Area) -> Bool {
  are_parts(unhidden, shapes, band) and every y in band.top..band.bottom {
    every x in band.left..band.right { sight_of(unhidden, x, y) == sight(shapes, 0, x, y) }
  }
}

spec fn are_parts(unhidden: [Unhidden], shapes: [Shape], band: Area) -> Bool {
  every part in unhidden {
    part.index < shapes.size
      and part.area.is_on_screen()
      and shapes[part.index].area.intersection(band).encloses(part.area)
  }
}

// Returns the shapes that show in the band, from front to back. Each is cut to the band, and to the
// first and last columns where it shows.
pub fn unhidden_in(shapes: [Shape], band: Area) -> List<Unhidden> {
  proved require band.is_on_screen(), band.bottom - band.top <= band_height
  claim stand_for(result, shapes, band)

  // `open` has each column's rows that aren't hidden yet. `gaps` leaves out the columns that have
  // been found to have none, so a pile of hidden shapes doesn't look through them again and again.
  var open = List.filled(band.right, rows_between(0, band.bottom - band.top))
  var gaps: List<Run> = [columns_of(band)], unhidden = List<Unhidden>()
  for index, shape in reverse shapes {
    invariant are_parts(unhidden, shapes, band)
    invariant every y in band.top..band.bottom {
      every x in band.left..band.right {
        seen = sight(shapes, index, x, y)
        sight_of(unhidden, x, y) == seen
          and (if seen.is_open { has_row(open[x], y - band.top) and any_has(gaps, x) })
      }
    }

    area = shape.area.intersection(band)
    if area.is_empty() or not overlaps(gaps, columns_of(area)) { continue }

    rows = rows_between(area.top - band.top, area.bottom - band.top)
    (left, right) = open_columns(open, area.left, area.right, rows)
    if left < right {
      unhidden.push(Unhidden {
        index,
        area: Area { ..area, left, right },
        is_opaque: shape.is_opaque,
      })

      if shape.is_opaque { hide(edit open[left..right], rows) }
    } else if (area.top, area.bottom) == (band.top, band.bottom) {
      close(edit gaps, columns_of(area))
    }
  }

  unhidden
}

spec fn has_row(rows: Rows, row: Int) -> Bool { 0 <= row < band_height and (rows >> row) & 1 == 1 }

fn rows_between(top: Int, bottom: Int) -> Rows {
  proved require 0 <= top < bottom <= band_height
  claim every row in 0..band_height { has_row(result, row) == (top <= row < bottom) } by bits

  u32((1 << bottom) - (1 << top))
}

inline fn share_a_row(a: Rows, b: Rows) -> Bool {
  claim every row in 0..band_height { result or not (has_row(a, row) and has_row(b, row)) } by bits

  (a & b) != 0
}

inline fn without(rows: Rows, hidden: Rows) -> Rows {
  claim every row in 0..band_height {
    has_row(result, row) == (has_row(rows, row) and not has_row(hidden, row))
  } by bits

  rows & ~hidden
}

// Narrows the columns from `start` up to `end` from both sides, until they have one of the rows
// open.
simd fn open_columns(open: [Rows], start: Size, end: Size, rows: Rows) -> (Size, Size) {
  proved require start < end <= open.size
  claim start <= result.0 <= result.1 <= end
  claim every x in start..end { result.0 <= x < result.1 or not share_a_row(open[x], rows) }

  first = open[start..end].find_where(column => share_a_row(column, rows)) else return (end, end)
  last = open[start..end].find_last_where(column => share_a_row(column, rows)) else never
  (start + first, start + last + 1)
}

simd fn hide(edit columns: [Rows], rows: Rows) {
  claim every x, column in columns { column == without((old columns)[x], rows) }

  for edit column in columns { column = without(column, rows) }
}
