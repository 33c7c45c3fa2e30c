// Paints placed buffers into a monitor's frame.
//
// The frame is divided into bands, which the cores share. A pass finishes each row before it begins
// the next, so it's still in the cache when translucent windows are blended into it.

part proofs/paint, proofs/passes

import parallel
import ../buffer { Format }
import ../geometry { Area, Length, any_covers, bounds_of, parts_within }
import ../opacity { Opacity }
import ../placement { Placement }
import ../runs { Run, any_has, columns_of }
import ./bands { Band, Crowd, band_of, spans_kept, visible_bands }
import ./blend { blend_faded_row, blend_pixel, blend_row, fade_pixel }
import ./bounds { Bounds, visible_bounds }
import ./hidden { Unhidden, band_height, sight_of, stand_for, what_shows_stays_seen }
import ./peel { Peel }
import ./picture { allows, color_at, is_painted, laid_over }
import ./shapes { Shape, Sight, shapes_of, sight, to_shapes }
import ./stretch { Scratch, Stretch, bytes_to_stretch }
import ./strips { Span, Strip, end_of, push_spans, shapes_at, strips }

// How many bytes of stretches are kept at once. One can take megabytes, and any number of windows
// can share a buffer. Past this limit a frame is painted in several passes, which is slower.
const stretch_bytes_kept = 64 << 20

// Paints the `wanted` pixels, which have to be within the frame. `plan` goes from back to front.
pub fn paint(
  plan: [Placement],
  background: u32,
  wanted: [Area],
  edit frame: [u32],
  stride: Length,
  max_spans: Size = spans_kept,
  max_bytes: Size = stretch_bytes_kept,
) {
  proved require every placed in plan { placed.is_valid() }
  proved require max_spans <= spans_kept, max_bytes <= stretch_bytes_kept
  proved require if bounds_of(wanted) is some(region) { is_in_frame(region, stride, frame.size) }
  claim if bounds_of(wanted) is some(region) {
    is_painted(plan, background, wanted, region, stride, old frame, frame)
  } else {
    frame == old frame
  }

  region = bounds_of(wanted) else return
  shapes = to_shapes(plan)
  bands = visible_bands(shapes, wanted, region, max_spans)
  bounds = visible_bounds(shapes, bands)
  var done: Size = 0
  loop {
    // Passes go from back to front, and each is laid over what the others have painted.
    invariant if done == 0 {
      frame == old frame
    } else {
      is_painted_up_to(done, plan, background, wanted, region, stride, old frame, frame)
    }

    decreases plan.size - done

    pass = prepare_pass(plan, wanted, bounds, done, max_bytes)
    spec before = frame
    paint_pass(plan, pass, background, region, bands, edit frame, stride)
    proof one_more_pass(plan, pass, background, region, stride, old frame, before, frame)
    done = pass.end()
    if done == plan.size { break }
  }

  proof all_passes(plan, background, wanted, region, stride, old frame, frame)
}

fn paint_pass(
  plan: [Placement],
  pass: Pass,
  background: u32,
  region: Area,
  bands: [Band],
  edit frame: [u32],
  stride: Length,
) {
  proved require is_in_frame(region, stride, frame.size)
  proved require bands.size == (region.bottom - region.top).ceil_div(band_height)
  proved require every index, band in bands {
    band.area == band_of(region, index) and band.shows(shapes_of(plan), pass.wanted)
  }

  proved require every band in bands { is_ready_for_band(plan, pass, band) }

  claim pass.is_painted(plan, background, region, 0, stride, old frame, frame)

  edit rows = frame[region.top * stride..(region.bottom - 1) * stride + region.right]
  spec unpainted = rows
  rows.parallel_chunks(band_height * stride, (start, edit pixels) => {
    spec end = min(start, rows.size)

    // The bands above this one are finished, and the others haven't been touched.
    invariant pass.is_painted(
      plan,
      background,
      region,
      region.top,
      stride,
      unpainted[..end],
      rows[..end],
    )
    invariant every at in start..rows.size { rows[at] == unpainted[at] }

    band = bands[start / (band_height * stride)]
    prove start == (band.area.top - region.top) * stride
    proof skipping_rows(band.area.top - region.top, stride)
    paint_band(plan, pass, background, band, edit pixels, stride)
  })
}

// Placements that are painted together into the `wanted` pixels, from `first` onward. Each has an
// item in `stretches`, which is none if it's copied or can't be seen. Normally one pass has them
// all.
data Pass { wanted: [Area], first: Size, stretches: List<Stretch?> }

fn Pass.end(self) -> Int { @first + @stretches.size }

fn Pass.has(self, index: Int) -> Bool { @first <= index < @end() }

// Takes as many placements as fit in `max_bytes`, or just one if that's too large by itself.
fn prepare_pass(
  plan: [Placement],
  wanted: [Area],
  bounds: Bounds,
  first: Size,
  max_bytes: Size,
) -> Pass {
  proved require every placed in plan { placed.is_valid() }
  proved require bounds.are_inside(shapes_of(plan)), first <= plan.size, max_bytes <= 64 << 20
  claim result.wanted == wanted
  claim result.first == first and min(first + 1, plan.size) <= result.end() <= plan.size
  claim every index in first..result.end() {
    if bounds.areas[index] is some(seen) {
      is_ready(plan[index], result.stretches[index - first], seen)
    }
  }

  claim result.stretches.size == 1 or result.stretches.sum(made => bytes_of(made)) <= max_bytes

  spec var counted: List<Int> = []
  var end = first, room: Int = max_bytes
  while end < plan.size and room >= 0 {
    invariant first <= end <= plan.size and counted.size == end - first
    invariant room == max_bytes - counted.sum() and (room >= 0 or end == first + 1)
    invariant every at, bytes in counted {
      bytes == bytes_needed(plan[first + at], bounds.areas[first + at])
    }

    needed = bytes_needed(plan[end], bounds.areas[end])
    if needed > room and end > first { break }

    spec counted = counted + [needed]
    room -= needed
    end += 1
  }

  stretches = parallel.filled_by(
    end - first,
    at => prepare_stretch(plan[first + at], bounds.areas[first + at]),
  )
  proof within_their_counts(stretches, counted)
  Pass { wanted, first, stretches }
}

fn bytes_needed(placed: Placement, bound: Area?) -> Size {
  proved require placed.is_valid()
  proved require if bound is some(seen) { seen.is_on_screen() and placed.area.encloses(seen) }

  seen = bound else return 0
  if placed.method is :copied { 0 } else { bytes_to_stretch(placed.buffer, placed.area, seen) }
}

inline fn prepare_stretch(placed: Placement, bound: Area?) -> Stretch? {
  proved require placed.is_valid()
  proved require if bound is some(seen) { seen.is_on_screen() and placed.area.encloses(seen) }
  claim if bound is some(seen) { is_ready(placed, result, seen) }
  claim bytes_of(result) <= bytes_needed(placed, bound)

  match placed.method {
    :copied => none
    :stretched => bound.map(seen => Stretch(placed.buffer, placed.area, seen))
  }
}

// `pixels` begins at the band's first row.
fn paint_band(
  plan: [Placement],
  pass: Pass,
  background: u32,
  band: Band,
  edit pixels: [u32],
  stride: Length,
) {
  proved require band.shows(shapes_of(plan), pass.wanted), is_ready_for_band(plan, pass, band)
  proved require band.area.right <= stride
  proved require (band.area.bottom - band.area.top - 1) * stride + band.area.right <= pixels.size

  claim pass.is_painted(plan, background, band.area, band.area.top, stride, old pixels, pixels)

  var scratch = Scratch {}
  for count, strip in band.strips {
    spec done = Area { ..band.area, bottom: end_of(band.strips[..count], band.area.top) }

    invariant pass.is_painted(plan, background, done, band.area.top, stride, old pixels, pixels)

    paint_strip(plan, pass, background, band.area, strip, edit pixels, stride, edit scratch)
  }

  if band.crowded_area().is_empty() { return }

  Crowd { area: rest, unhidden } = band.crowd(to_shapes(plan)) else never
  parts = parts_within(pass.wanted, rest)
  for y in rest.top..rest.bottom {
    spec done = Area { ..band.area, bottom: y }

    invariant pass.is_painted(plan, background, done, band.area.top, stride, old pixels, pixels)

    proof one_row(y - band.area.top, stride, pixels.size)
    at = (y - band.area.top) * stride
    edit row = pixels[at..at + rest.right]
    paint_crowded_row(plan, pass, background, unhidden, parts, rest, y, edit row, edit scratch)
  }
}

// Works out and paints a row of `rest`, and keeps just one placement's spans at a time. `unhidden`
// and `parts` are the shapes and the wanted areas that are in `rest`.
fn paint_crowded_row(
  plan: [Placement],
  pass: Pass,
  background: u32,
  unhidden: [Unhidden],
  parts: [Area],
  rest: Area,
  y: Int,
  edit row: [u32],
  edit scratch: Scratch,
) {
  proved require stand_for(unhidden, shapes_of(plan), rest), pass.is_ready(plan, rest)
  proved require every part in parts { not part.is_empty() and rest.encloses(part) }
  proved require every x: Int {
    any_covers(parts, x, y) == (any_covers(pass.wanted, x, y) and rest.covers(x, y))
  }

  proved require rest.is_on_screen(), rest.top <= y < rest.bottom, row.size == rest.right
  claim every x, pixel in row {
    if x >= rest.left {
      allows(pass.color_at(plan, background, (old row)[x], x, y), pixel)
    } else {
      pixel == (old row)[x]
    }
  }

  var peel = Peel(unhidden, parts, rest, y), spans = List<Span>()
  prove every gap in peel.gaps {
    gap.has(gap.right - 1) and any_covers(parts, gap.right - 1, y)
  }

  if pass.first == 0 { fill_gaps(peel.gaps, background, edit row) }

  for count, shape in reverse unhidden {
    invariant every fewer in 0..=count {
      every x: Int {
        peel.is_open(fewer, x)
          == (any_covers(parts, x, y) and sight_of(unhidden[..fewer], x, y).is_open)
      }
    }

    // Laying the shapes that are still on over what's there would give each pixel its color.
    invariant every x, pixel in row {
      if any_covers(parts, x, y) {
        goal = pass.color_at(plan, background, (old row)[x], x, y)
        goal is none
          or goal == pass.laid(plan, sight_of(unhidden[..count], x, y).shapes, pixel, x, y)
      } else {
        pixel == (old row)[x]
      }
    }

    if pass.has(shape.index) and shape.area.top <= y < shape.area.bottom {
      peel.take_off(count)
      spans.clear()
      _ = push_spans(edit spans, shape.index, columns_of(shape.area), peel.gaps)
      prove can_paint(plan, pass, spans, y, row.size) by {
        ready_for_what_shows(plan, pass, unhidden, count, rest, spans, y)
      }

      spec before = row
      paint_spans(plan, pass, spans, y, edit row, edit scratch)
      prove every x, pixel in row {
        front = sight_of(unhidden[..count], x, y).shapes
        whole = pass.laid(plan, front + shapes_at(spans, x), before[x], x, y)
        whole is none or whole == pass.laid(plan, front, pixel, x, y)
      } by {
        laying_in_two(
          plan,
          pass,
          sight_of(unhidden[..count], x, y).shapes,
          shapes_at(spans, x),
          before[x],
          pixel,
          x,
          y,
        )
      }
    }
  }
}

fn paint_strip(
  plan: [Placement],
  pass: Pass,
  background: u32,
  band: Area,
  strip: Strip,
  edit pixels: [u32],
  stride: Length,
  edit scratch: Scratch,
) {
  spec painted = Area { ..band, top: strip.top, bottom: strip.bottom }

  proved require strip.fits(shapes_of(plan), band), are_ready(plan, pass, strip)
  proved require band.is_on_screen(),
    band.encloses(painted),
    strip.shows(shapes_of(plan), pass.wanted, band)
  proved require band.right <= stride,
    (band.bottom - band.top - 1) * stride + band.right <= pixels.size
  claim pass.is_painted(plan, background, painted, band.top, stride, old pixels, pixels)

  for y in strip.top..strip.bottom {
    at = (y - band.top) * stride
    edit row = pixels[at..at + band.right]
    paint_row(plan, pass, background, proof_only(band), strip, y, edit row, edit scratch)
  }
}

inline fn paint_row(
  plan: [Placement],
  pass: Pass,
  background: u32,
  band: ProofOnly<Area>,
  strip: Strip,
  y: Int,
  edit row: [u32],
  edit scratch: Scratch,
) {
  proved require strip.fits(shapes_of(plan), band), are_ready(plan, pass, strip)
  proved require 0 <= strip.top <= y < strip.bottom <= band.bottom, row.size == band.right
  proved require band.is_on_screen(), strip.shows(shapes_of(plan), pass.wanted, band)
  claim every x, pixel in row {
    if x >= band.left {
      allows(pass.color_at(plan, background, (old row)[x], x, y), pixel)
    } else {
      pixel == (old row)[x]
    }
  }

  prove every gap in strip.gaps {
    gap.has(gap.right - 1) and strip.sight(gap.right - 1).is_open
  }

  if pass.first == 0 { fill_gaps(strip.gaps, background, edit row) }
  paint_spans(plan, pass, strip.spans, y, edit row, edit scratch)

  prove every x in band.left..band.right { strip.sight(x) == pass.sight(plan, x, y) }
}

inline fn fill_gaps(gaps: [Run], background: u32, edit row: [u32]) {
  proved require every gap in gaps { gap.right <= row.size }

  claim every x, pixel in row {
    pixel == if any_has(gaps, x) { background } else { (old row)[x] }
  }

  for gap in gaps { row[gap.left..gap.right].fill(background) }
}

// Paints those of the spans that are in the pass. They go from front to back.
inline fn paint_spans(
  plan: [Placement],
  pass: Pass,
  spans: [Span],
  y: Int,
  edit row: [u32],
  edit scratch: Scratch,
) {
  proved require 0 <= y < 1 << 16, can_paint(plan, pass, spans, y, row.size)
  claim every x, pixel in row {
    allows(pass.laid(plan, shapes_at(spans, x), (old row)[x], x, y), pixel)
  }

  var end = spans.size
  while end > 0 {
    invariant end <= spans.size and every x, pixel in row {
      allows(pass.laid(plan, shapes_at(spans[end..], x), (old row)[x], x, y), pixel)
    }

    decreases end

    shape = spans[end - 1].shape
    var first = end - 1
    if pass.has(shape) {
      stretch = pass.stretches[shape - pass.first]
      first = start_of_batch(spans[..end], stretch)
      paint_batch(plan[shape], stretch, y, spans[first..end], edit row, edit scratch)
    }

    proof one_more_batch(spans, first, end, pass)
    end = first
  }
}

// Finds how many of the last spans to paint together. They're all of one placement, so a stretched
// one's source is read once for them all.
inline fn start_of_batch(spans: [Span], stretch: Stretch?) -> Size {
  proved require spans.last() is some(last) and every span in spans {
    if span.shape == last.shape and stretch is some(prepared) {
      prepared.part.left <= span.run.left and span.run.right <= prepared.part.right
    }
  }

  claim result < spans.size and is_batch(spans[result..])

  var first = spans.size - 1
  while first > 0 {
    invariant 0 <= first < spans.size and is_batch(spans[first..])

    (before, after) = (spans[first - 1], spans[first])
    if before.shape != after.shape or before.run.right > after.run.left { break }
    if stretch is some(prepared) and not prepared.should_bridge(before.run.right, after.run.left) {
      break
    }

    first -= 1
  }

  first
}

fn paint_batch(
  placed: Placement,
  stretch: Stretch?,
  y: Int,
  spans: [Span],
  edit row: [u32],
  edit scratch: Scratch,
) {
  proved require 0 <= y < 1 << 16, placed.opacity > 0, is_batch(spans)
  proved require every span in spans {
    part = Area { left: span.run.left, top: y, right: span.run.right, bottom: y + 1 }
    part.right <= row.size and placed.area.encloses(part) and is_ready(placed, stretch, part)
  }

  claim every x, pixel in row {
    if any span in spans { span.run.has(x) } {
      allows(laid_over(placed, (old row)[x], x, y), pixel)
    } else {
      pixel == (old row)[x]
    }
  }

  Placement { area, buffer, .. } = placed
  (left, right) = (Int(spans[0].run.left), Int(spans[spans.size - 1].run.right))
  if stretch is some(prepared) {
    prepared.row(y, left, right, edit scratch, source => lay_spans(placed, source, spans, edit row))
  } else {
    lay_spans(
      placed,
      buffer.row(y - area.top)[left - area.left..right - area.left],
      spans,
      edit row,
    )
  }
}

// `source` has the placement's pixels, from where the first span begins to where the last ends.
inline fn lay_spans(placed: Placement, source: [u32], spans: [Span], edit row: [u32]) {
  proved require is_batch(spans), spans[spans.size - 1].run.right <= row.size
  proved require source.size == spans[spans.size - 1].run.right - spans[0].run.left
  claim every x, pixel in row {
    pixel
      == if any span in spans { span.run.has(x) } {
        laid_pixel(
          source[x - spans[0].run.left],
          placed.buffer.format,
          placed.opacity,
          (old row)[x],
        )
      } else {
        (old row)[x]
      }
  }

  origin = spans[0].run.left
  for count, span in spans {
    invariant every x, pixel in row {
      pixel
        == if any done in spans[..count] { done.run.has(x) } {
          laid_pixel(source[x - origin], placed.buffer.format, placed.opacity, (old row)[x])
        } else {
          (old row)[x]
        }
    }

    (left, right) = (span.run.left, span.run.right)
    lay(
      source[left - origin..right - origin],
      placed.buffer.format,
      placed.opacity,
      edit row[left..right],
    )
  }
}

inline fn lay(source: [u32], format: Format, opacity: Opacity, edit target: [u32]) {
  proved require source.size == target.size
  claim every x, pixel in target {
    pixel == laid_pixel(source[x], format, opacity, (old target)[x])
  }

  match format {
    _ if opacity < 255 => blend_faded_row(source, format, opacity, edit target)
    :xrgb => target.copy_from(source)
    :argb => blend_row(source, edit target)
  }
}
