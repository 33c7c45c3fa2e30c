// Finds what shows in a row that's too crowded for all of its spans to be kept.
//
// It puts all the shapes on the row, and then takes them off again from the back. Each one shows
// through the gaps that there are once it's off.

must not panic

import ../geometry { Area, any_covers }
import ../runs { Run, any_has, are_in_order, columns_of, cut_out, reopen }
import ./hidden { Unhidden, sight_of }
import ./strips { bare_strip }

// Some columns that an opaque shape took out of the gaps, and how many shapes are in front of it.
type Cover { in_front: Size, run: Run }

// `covers` goes from front to back, and no two of them share a column.
pub type Peel { pub readonly gaps: List<Run>, covers: List<Cover> }
  claim are_in_order(@gaps) and go_back(@covers) and @covers.size <= 1 << 16

spec fn go_back(covers: [Cover]) -> Bool {
  every j, cover in covers {
    every i in 0..j { covers[i].in_front <= cover.in_front }
  }
}

// Whether each cover begins in a column of its own, which isn't in a gap.
spec fn are_apart(covers: [Cover], gaps: [Run]) -> Bool {
  every j, cover in covers {
    not any_has(gaps, cover.run.left) and every i in 0..j { covers[i].run.left != cover.run.left }
  }
}

// Whether a column would be in a gap, with just the front `count` shapes on.
pub spec fn Peel.is_open(self, count: Int, x: Int) -> Bool {
  any_has(@gaps, x) or is_covered(@covers, count, x)
}

spec fn is_covered(covers: [Cover], from: Int, x: Int) -> Bool {
  any cover in covers { cover.in_front >= from and cover.run.has(x) }
}

// Puts shapes on the `wanted` pixels of a band's row `y`.
pub fn Peel.new(unhidden: [Unhidden], wanted: [Area], band: Area, y: Int) -> Peel {
  proved require band.is_on_screen(), band.top <= y < band.bottom
  proved require every area in wanted { not area.is_empty() and band.encloses(area) }
  proved require every shape in unhidden { shape.area.is_on_screen() }
  claim every x: Int {
    any_has(result.gaps, x) == (any_covers(wanted, x, y) and sight_of(unhidden, x, y).is_open)
  }

  claim every count in 0..=unhidden.size {
    every x: Int {
      result.is_open(count, x)
        == (any_covers(wanted, x, y) and sight_of(unhidden[..count], x, y).is_open)
    }
  }

  var gaps = copy bare_strip(wanted, band, y).gaps, covers = List<Cover>()
  for done, shape in unhidden {
    if shape.is_opaque and shape.area.top <= y < shape.area.bottom {
      cover(edit gaps, edit covers, done, columns_of(shape.area))
    }
  }

  proof pigeonhole_in_range(covers, each => Int(each.run.left), 0, 1 << 16)
  Peel { gaps, covers }
}

// Moves what the gaps have of a run to the covers.
inline fn cover(edit gaps: List<Run>, edit covers: List<Cover>, in_front: Size, run: Run) {
  proved require are_in_order(gaps),
    go_back(covers),
    every each in covers { each.in_front <= in_front }
  proved require are_apart(covers, gaps)
  claim are_apart(covers, gaps)
  claim are_in_order(gaps), go_back(covers), every each in covers { each.in_front <= in_front }
  claim every x: Int {
    any_has(gaps, x) == (any_has(old gaps, x) and not run.has(x))
  }

  claim every count in 0..=in_front {
    every x: Int {
      is_covered(covers, count, x)
        == (is_covered(old covers, count, x) or (any_has(old gaps, x) and run.has(x)))
    }
  }

  first = gaps.partition_point(gap => gap.right <= run.left)
  var end = first
  while end < gaps.size and gaps[end].left < run.right {
    invariant first <= end <= gaps.size and covers.size == old covers.size + end - first

    // Each gap so far has given a cover, which is the part of it that's in the run.
    invariant every at in old covers.size..covers.size {
      gap = gaps[first + at - old covers.size]
      covers[at].in_front == in_front
        and covers[at].run.left == max(gap.left, run.left)
        and covers[at].run.right == min(gap.right, run.right)
    }

    covers.push(Cover { in_front, run: gaps[end].intersection(run) })
    end += 1
  }

  if first < end { cut_out(edit gaps, first, end, run) }
}

// Takes off all but the front `count` shapes.
pub inline fn Peel.take_off(edit self, count: Size) {
  claim every x: Int { any_has(@gaps, x) == (old self).is_open(count, x) }
  claim every fewer in 0..=count {
    every x: Int { @is_open(fewer, x) == (old self).is_open(fewer, x) }
  }

  while @covers.last() is some(last) and last.in_front >= count {
    invariant every fewer in 0..=count {
      every x: Int {
        (any_has(@gaps, x) or is_covered(@covers, fewer, x)) == (old self).is_open(fewer, x)
      }
    }

    decreases @covers.size

    reopen(edit @gaps, last.run)
    _ = @covers.pop()
  }
}
