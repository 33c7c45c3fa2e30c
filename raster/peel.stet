// Finds what shows in a row that's too crowded for all of its spans to be kept.
//
// It puts all the shapes on the row, and then takes them off again from the back. Each one shows
// through the gaps that there are once it's off.

must not panic

import ../geometry { Area, any_covers }
import ../runs { Run, any_has, are_in_order, columns_of, cut_out, reopen }
import ./visibility { Shape, Span, bare_strip, push_spans, sight_of }

// `covers` has what the opaque shapes took out of the gaps, so no two of its spans share a column.
// A shape is numbered by how many are in front of it.
pub type Peel { pub readonly gaps: List<Run>, covers: List<Span> }
  claim are_in_order(@gaps) and go_back(@covers) and @covers.size <= 1 << 16

spec fn go_back(covers: [Span]) -> Bool {
  every j, cover in covers {
    every i in 0..j { covers[i].shape <= cover.shape }
  }
}

// Whether each cover begins in a column of its own, which isn't in a gap.
spec fn are_apart(covers: [Span], gaps: [Run]) -> Bool {
  every j, cover in covers {
    not any_has(gaps, cover.run.left) and every i in 0..j { covers[i].run.left != cover.run.left }
  }
}

// Whether a column would be in a gap, with just the front `count` shapes on.
pub spec fn Peel.is_open(self, count: Int, x: Int) -> Bool {
  any_has(@gaps, x) or is_covered(@covers, count, x)
}

spec fn is_covered(covers: [Span], from: Int, x: Int) -> Bool {
  any cover in covers { cover.shape >= from and cover.run.has(x) }
}

// Puts shapes on the `wanted` pixels of a band's row `y`. They go from front to back.
pub fn Peel.new(nearby: [(Size, Shape)], wanted: [Area], band: Area, y: Int) -> Peel {
  proved require band.is_on_screen(), band.top <= y < band.bottom
  proved require every area in wanted { not area.is_empty() and band.encloses(area) }
  proved require every (_, shape) in nearby { shape.area.is_on_screen() }
  claim every x: Int {
    any_has(result.gaps, x) == (any_covers(wanted, x, y) and sight_of(nearby, x, y).is_open)
  }

  claim every count in 0..=nearby.size {
    every x: Int {
      result.is_open(count, x)
        == (any_covers(wanted, x, y) and sight_of(nearby[..count], x, y).is_open)
    }
  }

  var gaps = copy bare_strip(wanted, band, y).gaps, covers = List<Span>()
  for done, (_, shape) in nearby {
    invariant are_in_order(gaps) and go_back(covers) and are_apart(covers, gaps)

    if shape.is_opaque and shape.area.top <= y < shape.area.bottom {
      cover(edit gaps, edit covers, done, columns_of(shape.area))
    }
  }

  proof pigeonhole_in_range(covers, each => Int(each.run.left), 0, 1 << 16)
  Peel { gaps, covers }
}

// Moves what the gaps have of a run to the covers.
inline fn cover(edit gaps: List<Run>, edit covers: List<Span>, shape: Size, run: Run) {
  proved require are_in_order(gaps), go_back(covers), every each in covers { each.shape <= shape }
  proved require are_apart(covers, gaps)
  claim are_apart(covers, gaps)
  claim are_in_order(gaps), go_back(covers), every each in covers { each.shape <= shape }
  claim every x: Int {
    any_has(gaps, x) == (any_has(old gaps, x) and not run.has(x))
  }

  claim every count in 0..=shape {
    every x: Int {
      is_covered(covers, count, x)
        == (is_covered(old covers, count, x) or (any_has(old gaps, x) and run.has(x)))
    }
  }

  (first, end) = push_spans(edit covers, shape, run, gaps)
  if first < end { cut_out(edit gaps, first, end, run) }
}

// Takes off all but the front `count` shapes.
pub inline fn Peel.take_off(edit self, count: Size) {
  claim every x: Int { any_has(@gaps, x) == (old self).is_open(count, x) }
  claim every fewer in 0..=count {
    every x: Int { @is_open(fewer, x) == (old self).is_open(fewer, x) }
  }

  while @covers.last() is some(last) and last.shape >= count {
    invariant every fewer in 0..=count {
      every x: Int {
        (any_has(@gaps, x) or is_covered(@covers, fewer, x)) == (old self).is_open(fewer, x)
      }
    }

    decreases @covers.size

    reopen(edit @gaps, last.run)
    _ = @covers.pop()
  }
}
