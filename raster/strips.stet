// Divides a band into strips of rows that show the same shapes in the same columns, so that nothing
// behind an opaque shape is painted.

must not panic

import ../geometry { Area, any_covers, parts_within }
import ../runs { Run, any_has, are_in_order, close, columns_of, cut_out, runs_are_few }
import ./hidden { Unhidden, band_height, closed_stays_closed, sight_of, unhidden_in }
import ./shapes { Shape, Sight, sight }

// Some columns where a shape shows. `shape` is its position in the list of shapes.
pub data Span { shape: Size, run: Run }

// Rows that all show the same spans. `spans` goes from front to back, and `gaps` is where no opaque
// shape hides the background, from left to right.
pub type Strip {
  pub top: Int,
  pub bottom: Int,
  pub spans: List<Span>,
  pub readonly gaps: List<Run>,
}
  claim are_in_order(@gaps)

pub fn Strip.area_of(self, run: Run) -> Area {
  Area { left: run.left, top: @top, right: run.right, bottom: @bottom }
}

pub spec fn Strip.sight(self, x: Int) -> Sight {
  Sight { shapes: shapes_at(@spans, x), is_open: any_has(@gaps, x) }
}

pub spec fn shapes_at(spans: [Span], x: Int) -> List<Int> {
  spans.filter(span => span.run.has(x)).map(span => Int(span.shape))
}

// Whether each gap is within the band, and each span is within its shape too.
pub spec fn Strip.fits(self, shapes: [Shape], band: Area) -> Bool {
  (every x: u16 {
    if @sight(x).is_open { band.left <= x < band.right }
  })
    and every span in @spans {
      shapes.get(span.shape) is some(shape)
        and shape.area.intersection(band).encloses(@area_of(span.run))
    }
}

pub spec fn Strip.shows(self, shapes: [Shape], wanted: [Area], band: Area) -> Bool {
  every y in @top..@bottom {
    every x in band.left..band.right {
      @sight(x) == sight(shapes, 0, x, y).only_if(any_covers(wanted, x, y))
    }
  }
}

// Whether the first strip begins at `top`, and each other one begins where the last ended.
pub spec fn are_stacked(found: [Strip], top: Int) -> Bool {
  every index, strip in found {
    strip.top == end_of(found[..index], top)
      and top <= strip.top < strip.bottom <= end_of(found, top)
  }
}

pub spec fn end_of(found: [Strip], top: Int) -> Int { found.last()?.bottom else top }

// Divides a part of a monitor into strips, whose spans and gaps have just the `wanted` pixels.
// `shapes` goes from back to front. It leaves out the rows from the first strip that would go over
// `max_spans`.
pub fn strips(shapes: [Shape], wanted: [Area], band: Area, max_spans: Int) -> List<Strip> {
  proved require band.is_on_screen(), band.bottom - band.top <= band_height

  // Spans can grow as the square of the number of shapes, so no caller may ask for them all. The
  // limit is written out here, so that raising the painter's is refused.
  proved require 0 <= max_spans <= 1 << 16

  claim are_stacked(result, band.top) and end_of(result, band.top) <= band.bottom
  claim result.sum(strip => strip.spans.size) <= max_spans
  claim every strip in result {
    strip.fits(shapes, band) and strip.shows(shapes, wanted, band)
  }

  parts = parts_within(wanted, band)
  if parts.is_empty() {
    return [Strip { top: band.top, bottom: band.bottom, spans: [], gaps: [] }]
  }

  unhidden = unhidden_in(shapes, band)
  var found = List<Strip>(), top = band.top, room = max_spans
  while top < band.bottom {
    invariant band.top <= top <= band.bottom
      and top == end_of(found, band.top)
      and are_stacked(found, band.top)
    invariant room >= 0 and room + found.sum(done => done.spans.size) == max_spans
    invariant every done in found { done.fits(shapes, band) and done.shows(shapes, wanted, band) }

    var strip = bare_strip(parts, band, top)
    for count, shape in unhidden {
      invariant strip.top == top and top < strip.bottom <= band.bottom and strip.fits(shapes, band)
      invariant strip.spans.size <= room
      invariant every y in top..strip.bottom {
        every x in band.left..band.right {
          strip.sight(x) == sight_of(unhidden[..count], x, y).only_if(any_covers(wanted, x, y))
        }
      }

      strip.put_behind(shape)
      prove strip.fits(shapes, band)
      if strip.spans.size > room { return found }

      if strip.gaps.is_empty() {
        prove every y in top..strip.bottom {
          every x in band.left..band.right {
            strip.sight(x) == sight_of(unhidden, x, y).only_if(any_covers(wanted, x, y))
          }
        } by {
          closed_stays_closed(unhidden, count + 1, x, y)
        }

        break
      }
    }

    room -= strip.spans.size
    top = strip.bottom
    found.push(strip)
  }

  found
}

// Returns a strip that has no shapes yet, so its gaps are the wanted pixels. It begins at `top`,
// and ends before they change.
pub fn bare_strip(wanted: [Area], band: Area, top: Int) -> Strip {
  proved require band.is_on_screen(), band.top <= top < band.bottom
  proved require every area in wanted { not area.is_empty() and band.encloses(area) }
  claim result.top == top and top < result.bottom <= band.bottom and result.spans.is_empty()
  claim every y in top..result.bottom {
    every x: Int { any_has(result.gaps, x) == any_covers(wanted, x, y) }
  }

  var unwanted: List<Run> = [columns_of(band)], bottom = band.bottom
  for count, area in wanted {
    invariant every y in top..bottom {
      every x: Int {
        any_has(unwanted, x) == (band.covers(x, y) and not any_covers(wanted[..count], x, y))
      }
    }

    if area.top > top {
      bottom = min(bottom, area.top)
    } else if area.bottom > top {
      bottom = min(bottom, area.bottom)
      close(edit unwanted, columns_of(area))
      if unwanted.is_empty() { break }
    }
  }

  var gaps: List<Run> = [columns_of(band)]
  for count, run in unwanted {
    invariant every x: Int {
      any_has(gaps, x) == (band.left <= x < band.right and not any_has(unwanted[..count], x))
    }

    close(edit gaps, run)
  }

  Strip { top, bottom, spans: [], gaps }
}

// Adds what shows of a shape through the gaps, and ends the strip where the shape begins or ends.
inline fn Strip.put_behind(edit self, shape: Unhidden) {
  proved require shape.area.is_on_screen()

  if shape.area.top > @top {
    @bottom = min(@bottom, shape.area.top)
  } else if shape.area.bottom > @top {
    @bottom = min(@bottom, shape.area.bottom)
    @show_through_gaps(shape.index, columns_of(shape.area), shape.is_opaque)
  }
}

fn Strip.show_through_gaps(edit self, shape: Size, run: Run, is_opaque: Bool) {
  claim every x: Int {
    @sight(x) == (old self).sight(x).then(shape, run.has(x), is_opaque)
  }

  claim every at, span in @spans {
    if at < old @spans.size {
      span == (old @spans)[at]
    } else {
      span.shape == shape and run.left <= span.run.left and span.run.right <= run.right
    }
  }

  (first, end) = push_spans(edit @spans, shape, run, @gaps)
  if is_opaque and first < end { cut_out(edit @gaps, first, end, run) }
}

// Adds a span for each part of a shape's run that's in a gap, and returns the range of those gaps.
pub inline fn push_spans(
  edit spans: List<Span>,
  shape: Size,
  run: Run,
  gaps: [Run],
) -> (Size, Size) {
  proved require are_in_order(gaps)
  claim result.0 <= result.1 <= gaps.size and every at, gap in gaps {
    (at < result.0) == (gap.right <= run.left) and (at < result.1) == (gap.left < run.right)
  }

  claim old spans.size <= spans.size < old spans.size + (1 << 16)
  claim spans[..old spans.size] == old spans and are_parts_of(spans[old spans.size..], shape, run)

  claim every x: Int {
    is_added = run.has(x) and any_has(gaps, x)
    shapes_at(spans, x) == shapes_at(old spans, x) + (if is_added { [Int(shape)] } else { [] })
      and is_added == any span in spans[old spans.size..] { span.run.has(x) }
  }

  first = gaps.partition_point(gap => gap.right <= run.left)
  var end = first
  while end < gaps.size and gaps[end].left < run.right {
    invariant every span in spans[old spans.size..] { span.run.right <= gaps[end - 1].right }

    invariant every x: Int {
      is_added = run.has(x) and any i in 0..end { gaps[i].has(x) }
      shapes_at(spans, x) == shapes_at(old spans, x) + (if is_added { [Int(shape)] } else { [] })
        and is_added == any span in spans[old spans.size..] { span.run.has(x) }
    }

    spans.push(Span { shape, run: gaps[end].intersection(run) })
    end += 1
  }

  proof runs_are_few(gaps)
  (first, end)
}

// Whether they're all spans of this shape within the run, from left to right.
spec fn are_parts_of(spans: [Span], shape: Size, run: Run) -> Bool {
  every j, span in spans {
    span.shape == shape
      and run.left <= span.run.left
      and span.run.right <= run.right
      and every i in 0..j { spans[i].run.right <= span.run.left }
  }
}
