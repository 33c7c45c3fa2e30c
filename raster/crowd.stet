// Paints the rows that have too many spans for their band to keep. It works each row out as it
// goes, and holds just one shape's spans at a time.

part proofs/crowd

import ../geometry { Area, Length, any_covers, parts_within }
import ../runs { columns_of }
import ./bands { Crowd }
import ./hidden { sight_of, stand_for, what_shows_stays_seen }
import ./pass { Pass }
import ./peel { Peel }
import ./picture { allows }
import ./shapes { sight }
import ./spans { are_paintable, fill_gaps, paint_spans }
import ./stretch { Scratch }
import ./strips { Span, push_spans, shapes_at }

// `pixels` begins at the row `top`.
pub fn paint_crowd(
  pass: Pass,
  crowd: Crowd,
  top: Int,
  edit pixels: [u32],
  stride: Length,
  edit scratch: Scratch,
) {
  proved require is_crowd_of(pass, crowd), 0 <= top <= crowd.area.top, crowd.area.right <= stride
  proved require (crowd.area.bottom - top - 1) * stride + crowd.area.right <= pixels.size
  claim pass.has_painted(crowd.area, top, stride, old pixels, pixels)

  wanted = parts_within(pass.job.wanted, crowd.area)
  for y in crowd.area.top..crowd.area.bottom {
    invariant pass.has_painted(Area { ..crowd.area, bottom: y }, top, stride, old pixels, pixels)

    at = (y - top) * stride
    paint_row(pass, crowd, wanted, y, edit pixels[at..at + crowd.area.right], edit scratch)
  }
}

// `wanted` has the parts of the job's areas that are in the crowd.
fn paint_row(
  pass: Pass,
  crowd: Crowd,
  wanted: [Area],
  y: Int,
  edit row: [u32],
  edit scratch: Scratch,
) {
  proved require is_crowd_of(pass, crowd)
  proved require every part in wanted { not part.is_empty() and crowd.area.encloses(part) }
  proved require every x: Int {
    any_covers(wanted, x, y) == (any_covers(pass.job.wanted, x, y) and crowd.area.covers(x, y))
  }

  proved require crowd.area.top <= y < crowd.area.bottom, row.size == crowd.area.right
  claim pass.has_painted_row(crowd.area.left, y, old row, row)

  unhidden = crowd.unhidden
  var peel = Peel(unhidden, wanted, crowd.area, y), spans = List<Span>()
  prove every gap in peel.gaps {
    gap.has(gap.right - 1) and any_covers(wanted, gap.right - 1, y)
  }

  if pass.first == 0 { fill_gaps(peel.gaps, pass.job.background, edit row) }

  for count, shape in reverse unhidden {
    invariant every fewer in 0..=count {
      every x: Int {
        peel.is_open(fewer, x)
          == (any_covers(wanted, x, y) and sight_of(unhidden[..fewer], x, y).is_open)
      }
    }

    // Laying the shapes that are still on over what's there would give each pixel its color.
    invariant every x, pixel in row {
      if any_covers(wanted, x, y) {
        goal = pass.color_at((old row)[x], x, y)
        goal is none or goal == pass.laid(sight_of(unhidden[..count], x, y).shapes, pixel, x, y)
      } else {
        pixel == (old row)[x]
      }
    }

    if pass.has(shape.index) and shape.area.top <= y < shape.area.bottom {
      peel.take_off(count)
      spans.clear()
      _ = push_spans(edit spans, shape.index, columns_of(shape.area), peel.gaps)
      prove are_paintable(spans, pass, y, row.size) by {
        what_shows_is_paintable(pass, crowd, count, spans, y)
      }

      spec before = row
      paint_spans(pass, spans, y, edit row, edit scratch)
      prove every x, pixel in row {
        front = sight_of(unhidden[..count], x, y).shapes
        whole = pass.laid(front + shapes_at(spans, x), before[x], x, y)
        whole is none or whole == pass.laid(front, pixel, x, y)
      } by {
        laying_in_two(
          pass,
          sight_of(unhidden[..count], x, y).shapes,
          shapes_at(spans, x),
          before[x],
          pixel,
          x,
          y,
        )
      }
    }
  }
}
