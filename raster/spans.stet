// Paints one row's spans and gaps. Spans of one placement that are near each other make a batch.

part proofs/spans

import ../buffer { Format }
import ../geometry { Area }
import ../opacity { Opacity }
import ../placement { Placement }
import ../runs { Run, any_has }
import ./blend { blend_faded_row, blend_pixel, blend_row, fade_pixel }
import ./pass { Pass, between, is_prepared }
import ./picture { allows, laid_over }
import ./stretch { Scratch, Stretch }
import ./strips { Span, shapes_at }

pub inline fn fill_gaps(gaps: [Run], background: u32, edit row: [u32]) {
  proved require every gap in gaps { gap.right <= row.size }

  claim every x, pixel in row {
    pixel == if any_has(gaps, x) { background } else { (old row)[x] }
  }

  for gap in gaps { row[gap.left..gap.right].fill(background) }
}

// Paints those of the spans that are in the pass. They go from front to back.
pub inline fn paint_spans(
  pass: Pass,
  spans: [Span],
  y: Int,
  edit row: [u32],
  edit scratch: Scratch,
) {
  proved require 0 <= y < 1 << 16, are_paintable(spans, pass, y, row.size)
  claim every x, pixel in row {
    allows(pass.laid(shapes_at(spans, x), (old row)[x], x, y), pixel)
  }

  var end = spans.size
  while end > 0 {
    invariant end <= spans.size and every x, pixel in row {
      allows(pass.laid(shapes_at(spans[end..], x), (old row)[x], x, y), pixel)
    }

    decreases end

    shape = spans[end - 1].shape
    var first = end - 1
    if pass.has(shape) {
      stretch = pass.stretches[shape - pass.first]
      first = start_of_batch(spans[..end], stretch)
      paint_batch(pass.job.plan[shape], stretch, y, spans[first..end], edit row, edit scratch)
    }

    proof one_more_batch(spans, first, end, pass)
    end = first
  }
}

// Finds how many of the last spans to paint together. They're all of one placement, so a stretched
// one's source is read once for them all.
inline fn start_of_batch(spans: [Span], stretch: Stretch?) -> Size {
  proved require spans.last() is some(last) and every span in spans {
    if span.shape == last.shape and stretch is some(prepared) {
      prepared.part.left <= span.run.left and span.run.right <= prepared.part.right
    }
  }

  claim result < spans.size and is_batch(spans[result..])

  var first = spans.size - 1
  while first > 0 {
    invariant 0 <= first < spans.size and is_batch(spans[first..])

    (before, after) = (spans[first - 1], spans[first])
    if before.shape != after.shape or before.run.right > after.run.left { break }
    if stretch is some(prepared) and not prepared.should_bridge(before.run.right, after.run.left) {
      break
    }

    first -= 1
  }

  first
}

fn paint_batch(
  placed: Placement,
  stretch: Stretch?,
  y: Int,
  spans: [Span],
  edit row: [u32],
  edit scratch: Scratch,
) {
  proved require 0 <= y < 1 << 16, placed.opacity > 0, is_batch(spans)
  proved require every span in spans {
    part = Area { left: span.run.left, top: y, right: span.run.right, bottom: y + 1 }
    part.right <= row.size and placed.area.encloses(part) and is_prepared(placed, stretch, part)
  }

  claim every x, pixel in row {
    if any span in spans { span.run.has(x) } {
      allows(laid_over(placed, (old row)[x], x, y), pixel)
    } else {
      pixel == (old row)[x]
    }
  }

  Placement { area, buffer, .. } = placed
  (left, right) = (Int(spans[0].run.left), Int(spans[spans.size - 1].run.right))
  if stretch is some(prepared) {
    prepared.row(y, left, right, edit scratch, source => lay_spans(placed, source, spans, edit row))
  } else {
    lay_spans(
      placed,
      buffer.row(y - area.top)[left - area.left..right - area.left],
      spans,
      edit row,
    )
  }
}

// `source` has the placement's pixels, from where the first span begins to where the last ends.
inline fn lay_spans(placed: Placement, source: [u32], spans: [Span], edit row: [u32]) {
  proved require is_batch(spans), spans[spans.size - 1].run.right <= row.size
  proved require source.size == spans[spans.size - 1].run.right - spans[0].run.left
  claim every x, pixel in row {
    pixel
      == if any span in spans { span.run.has(x) } {
        laid_pixel(
          source[x - spans[0].run.left],
          placed.buffer.format,
          placed.opacity,
          (old row)[x],
        )
      } else {
        (old row)[x]
      }
  }

  origin = spans[0].run.left
  for count, span in spans {
    invariant every x, pixel in row {
      pixel
        == if any done in spans[..count] { done.run.has(x) } {
          laid_pixel(source[x - origin], placed.buffer.format, placed.opacity, (old row)[x])
        } else {
          (old row)[x]
        }
    }

    (left, right) = (span.run.left, span.run.right)
    lay(
      source[left - origin..right - origin],
      placed.buffer.format,
      placed.opacity,
      edit row[left..right],
    )
  }
}

inline fn lay(source: [u32], format: Format, opacity: Opacity, edit target: [u32]) {
  proved require source.size == target.size
  claim every x, pixel in target {
    pixel == laid_pixel(source[x], format, opacity, (old target)[x])
  }

  match format {
    _ if opacity < 255 => blend_faded_row(source, format, opacity, edit target)
    :xrgb => target.copy_from(source)
    :argb => blend_row(source, edit target)
  }
}
