// Finds which parts of which windows can be seen, so that nothing behind an opaque one is painted.

import ../geometry { Area }

pub data Shape { area: Area, is_opaque: Bool }

// The columns from `left` up to `right`.
pub data Run { left: u16, right: u16 }

// `shape` is a position in the list of shapes.
pub data Span { shape: Size, run: Run }

// Rows that all show the same spans. `spans` goes from front to back, and `gaps` is where no opaque
// shape hides the background, from left to right.
pub data Strip { top: Int, bottom: Int, spans: List<Span>, gaps: List<Run> }

// Divides a part of a monitor into strips. `shapes` goes from back to front.
pub fn strips(shapes: [Shape], band: Area) -> List<Strip> {
  var nearby = List<(Size, Shape)>()
  for index, shape in reverse shapes {
    area = shape.area.intersection(band)
    if not area.is_empty() { nearby.push((index, Shape { ..shape, area })) }
  }

  var found = List<Strip>(), top = band.top
  while top < band.bottom {
    var strip = Strip { top, bottom: band.bottom, spans: [], gaps: [columns_of(band)] }
    for (index, shape) in nearby {
      strip.put_behind(index, shape)
      if strip.gaps.is_empty() { break }
    }

    top = strip.bottom
    found.push(strip)
  }

  found
}

fn columns_of(area: Area) -> Run { Run { left: u16(area.left), right: u16(area.right) } }

// Adds what shows of a shape through the gaps, and ends the strip where the shape begins or ends.
inline fn Strip.put_behind(edit self, index: Size, shape: Shape) {
  if shape.area.top > @top {
    @bottom = min(@bottom, shape.area.top)
  } else if shape.area.bottom > @top {
    @bottom = min(@bottom, shape.area.bottom)
    @show_through_gaps(index, columns_of(shape.area), shape.is_opaque)
  }
}

fn Strip.show_through_gaps(edit self, shape: Size, run: Run, is_opaque: Bool) {
  first = @gaps.partition_point(gap => gap.right <= run.left)
  var end = first
  while end < @gaps.size and @gaps[end].left < run.right {
    gap = @gaps[end]
    @spans.push(Span {
      shape,
      run: Run { left: max(gap.left, run.left), right: min(gap.right, run.right) },
    })

    end += 1
  }

  if not is_opaque or first == end { return }

  (left, right) = (@gaps[first].left, @gaps[end - 1].right)
  @gaps.remove_range(first, end)
  if run.right < right { @gaps.insert(first, Run { left: run.right, right }) }
  if left < run.left { @gaps.insert(first, Run { left, right: run.left }) }
}
