// Paints placed buffers into a monitor's frame.
//
// The frame is divided into bands, which the cores share. A pass finishes each row before it begins
// the next, so it's still in the cache when translucent windows are blended into it.

part proofs/paint, proofs/passes

import ../geometry { Area, Length, any_covers, bounds_of, parts_within }
import ../placement { Placement }
import ../runs { columns_of }
import ./bands { Band, Crowd, band_of, spans_kept, visible_bands }
import ./bounds { visible_bounds }
import ./hidden { Unhidden, band_height, sight_of, stand_for, what_shows_stays_seen }
import ./pass { Job, Pass, between, stacked, stretch_bytes_kept }
import ./peel { Peel }
import ./picture { allows, color_at, is_painted, laid_over }
import ./shapes { Shape, shapes_of, sight }
import ./spans { are_paintable, fill_gaps, paint_spans }
import ./stretch { Scratch }
import ./strips { Span, Strip, end_of, push_spans, shapes_at, strips }

// Paints the `wanted` pixels, which have to be within the frame. `plan` goes from back to front.
pub fn paint(
  plan: [Placement],
  background: u32,
  wanted: [Area],
  edit frame: [u32],
  stride: Length,
  max_spans: Size = spans_kept,
  max_bytes: Size = stretch_bytes_kept,
) {
  proved require every placed in plan { placed.is_valid() }
  proved require max_spans <= spans_kept, max_bytes <= stretch_bytes_kept
  proved require if bounds_of(wanted) is some(region) { is_in_frame(region, stride, frame.size) }
  claim if bounds_of(wanted) is some(region) {
    is_painted(plan, background, wanted, region, stride, old frame, frame)
  } else {
    frame == old frame
  }

  region = bounds_of(wanted) else return
  job = Job(plan, background, wanted)
  bands = visible_bands(job.shapes, wanted, region, max_spans)
  bounds = visible_bounds(job.shapes, bands)
  var done: Size = 0
  loop {
    // Passes go from back to front, and each is laid over what the others have painted.
    invariant if done == 0 {
      frame == old frame
    } else {
      is_painted_up_to(done, job, region, stride, old frame, frame)
    }

    decreases plan.size - done

    pass = Pass(job, bounds, done, max_bytes)
    spec before = frame
    paint_pass(pass, region, bands, edit frame, stride)
    proof one_more_pass(pass, region, stride, old frame, before, frame)
    done = pass.end()
    if done == plan.size { break }
  }

  proof all_passes(job, region, stride, old frame, frame)
}

fn paint_pass(pass: Pass, region: Area, bands: [Band], edit frame: [u32], stride: Length) {
  proved require is_in_frame(region, stride, frame.size)
  proved require bands.size == (region.bottom - region.top).ceil_div(band_height)
  proved require every index, band in bands {
    band.area == band_of(region, index) and band.shows(pass.job.shapes, pass.job.wanted)
  }

  proved require every band in bands { pass.bounds.has_band(pass.job.shapes, band) }

  claim pass.has_painted(region, 0, stride, old frame, frame)

  edit rows = frame[region.top * stride..(region.bottom - 1) * stride + region.right]
  spec unpainted = rows
  rows.parallel_chunks(band_height * stride, (start, edit pixels) => {
    spec end = min(start, rows.size)

    // The bands above this one are finished, and the others haven't been touched.
    invariant pass.has_painted(region, region.top, stride, unpainted[..end], rows[..end])
    invariant every at in start..rows.size { rows[at] == unpainted[at] }

    band = bands[start / (band_height * stride)]
    prove start == (band.area.top - region.top) * stride
    proof skipping_rows(band.area.top - region.top, stride)
    paint_band(pass, band, edit pixels, stride)
  })
}

// `pixels` begins at the band's first row.
fn paint_band(pass: Pass, band: Band, edit pixels: [u32], stride: Length) {
  proved require band.shows(pass.job.shapes, pass.job.wanted),
    pass.bounds.has_band(pass.job.shapes, band)
  proved require band.area.right <= stride
  proved require (band.area.bottom - band.area.top - 1) * stride + band.area.right <= pixels.size

  claim pass.has_painted(band.area, band.area.top, stride, old pixels, pixels)

  var scratch = Scratch {}
  for count, strip in band.strips {
    spec done = Area { ..band.area, bottom: end_of(band.strips[..count], band.area.top) }

    invariant pass.has_painted(done, band.area.top, stride, old pixels, pixels)

    paint_strip(pass, band.area, strip, edit pixels, stride, edit scratch)
  }

  Crowd { area: rest, unhidden } = band.crowd(pass.job.shapes) else return
  parts = parts_within(pass.job.wanted, rest)
  for y in rest.top..rest.bottom {
    spec done = Area { ..band.area, bottom: y }

    invariant pass.has_painted(done, band.area.top, stride, old pixels, pixels)

    proof one_row(y - band.area.top, stride, pixels.size)
    at = (y - band.area.top) * stride
    edit row = pixels[at..at + rest.right]
    paint_crowded_row(pass, unhidden, parts, rest, y, edit row, edit scratch)
  }
}

// Works out and paints a row of `rest`, and keeps just one placement's spans at a time. `unhidden`
// and `parts` are the shapes and the wanted areas that are in `rest`.
fn paint_crowded_row(
  pass: Pass,
  unhidden: [Unhidden],
  parts: [Area],
  rest: Area,
  y: Int,
  edit row: [u32],
  edit scratch: Scratch,
) {
  proved require stand_for(unhidden, pass.job.shapes, rest),
    pass.bounds.has_crowd(pass.job.shapes, rest)
  proved require every part in parts { not part.is_empty() and rest.encloses(part) }
  proved require every x: Int {
    any_covers(parts, x, y) == (any_covers(pass.job.wanted, x, y) and rest.covers(x, y))
  }

  proved require rest.is_on_screen(), rest.top <= y < rest.bottom, row.size == rest.right
  claim pass.has_painted_row(rest.left, y, old row, row)

  var peel = Peel(unhidden, parts, rest, y), spans = List<Span>()
  prove every gap in peel.gaps {
    gap.has(gap.right - 1) and any_covers(parts, gap.right - 1, y)
  }

  if pass.first == 0 { fill_gaps(peel.gaps, pass.job.background, edit row) }

  for count, shape in reverse unhidden {
    invariant every fewer in 0..=count {
      every x: Int {
        peel.is_open(fewer, x)
          == (any_covers(parts, x, y) and sight_of(unhidden[..fewer], x, y).is_open)
      }
    }

    // Laying the shapes that are still on over what's there would give each pixel its color.
    invariant every x, pixel in row {
      if any_covers(parts, x, y) {
        goal = pass.color_at((old row)[x], x, y)
        goal is none or goal == pass.laid(sight_of(unhidden[..count], x, y).shapes, pixel, x, y)
      } else {
        pixel == (old row)[x]
      }
    }

    if pass.has(shape.index) and shape.area.top <= y < shape.area.bottom {
      peel.take_off(count)
      spans.clear()
      _ = push_spans(edit spans, shape.index, columns_of(shape.area), peel.gaps)
      prove are_paintable(spans, pass, y, row.size) by {
        ready_for_what_shows(pass, unhidden, count, rest, spans, y)
      }

      spec before = row
      paint_spans(pass, spans, y, edit row, edit scratch)
      prove every x, pixel in row {
        front = sight_of(unhidden[..count], x, y).shapes
        whole = pass.laid(front + shapes_at(spans, x), before[x], x, y)
        whole is none or whole == pass.laid(front, pixel, x, y)
      } by {
        laying_in_two(
          pass,
          sight_of(unhidden[..count], x, y).shapes,
          shapes_at(spans, x),
          before[x],
          pixel,
          x,
          y,
        )
      }
    }
  }
}

fn paint_strip(
  pass: Pass,
  band: Area,
  strip: Strip,
  edit pixels: [u32],
  stride: Length,
  edit scratch: Scratch,
) {
  spec painted = Area { ..band, top: strip.top, bottom: strip.bottom }

  proved require strip.fits(pass.job.shapes, band), pass.bounds.has_strip(strip)
  proved require band.is_on_screen(),
    band.encloses(painted),
    strip.shows(pass.job.shapes, pass.job.wanted, band)
  proved require band.right <= stride,
    (band.bottom - band.top - 1) * stride + band.right <= pixels.size
  claim pass.has_painted(painted, band.top, stride, old pixels, pixels)

  for y in strip.top..strip.bottom {
    at = (y - band.top) * stride
    edit row = pixels[at..at + band.right]
    paint_row(pass, proof_only(band), strip, y, edit row, edit scratch)
  }
}

inline fn paint_row(
  pass: Pass,
  band: ProofOnly<Area>,
  strip: Strip,
  y: Int,
  edit row: [u32],
  edit scratch: Scratch,
) {
  proved require strip.fits(pass.job.shapes, band), pass.bounds.has_strip(strip)
  proved require 0 <= strip.top <= y < strip.bottom <= band.bottom, row.size == band.right
  proved require band.is_on_screen(), strip.shows(pass.job.shapes, pass.job.wanted, band)
  claim pass.has_painted_row(band.left, y, old row, row)

  prove every gap in strip.gaps {
    gap.has(gap.right - 1) and strip.sight(gap.right - 1).is_open
  }

  if pass.first == 0 { fill_gaps(strip.gaps, pass.job.background, edit row) }
  paint_spans(pass, strip.spans, y, edit row, edit scratch)

  prove every x in band.left..band.right { strip.sight(x) == pass.job.sight(x, y) }
}
