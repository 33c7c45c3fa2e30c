// Paints placed buffers into a monitor's frame.
//
// It finds what can be seen in each band of rows, and then paints that in one or more passes. The
// cores share a pass's bands. Each row is finished before the next is begun, so it's still in the
// cache when translucent windows are blended into it.

part proofs/paint, proofs/passes

import ../geometry { Area, Length, any_covers, bounds_of }
import ../placement { Placement }
import ./bands { Band, band_of, spans_kept, visible_bands }
import ./bounds { visible_bounds }
import ./crowd { paint_crowd }
import ./hidden { band_height }
import ./pass { Job, Pass, between, stacked, stretch_bytes_kept }
import ./picture { allows, color_at, is_painted, laid_over }
import ./shapes { Shape, shapes_of, sight }
import ./spans { fill_gaps, paint_spans }
import ./stretch { Scratch }
import ./strips { Strip, end_of }

// Paints the `wanted` pixels, which have to be within the frame. `plan` goes from back to front.
pub fn paint(
  plan: [Placement],
  background: u32,
  wanted: [Area],
  edit frame: [u32],
  stride: Length,
  max_spans: Size = spans_kept,
  max_bytes: Size = stretch_bytes_kept,
) {
  proved require every placed in plan { placed.is_valid() }
  proved require max_spans <= spans_kept, max_bytes <= stretch_bytes_kept
  proved require if bounds_of(wanted) is some(region) { is_in_frame(region, stride, frame.size) }
  claim if bounds_of(wanted) is some(region) {
    is_painted(plan, background, wanted, region, stride, old frame, frame)
  } else {
    frame == old frame
  }

  region = bounds_of(wanted) else return
  job = Job(plan, background, wanted)
  bands = visible_bands(job.shapes, wanted, region, max_spans)
  bounds = visible_bounds(job.shapes, bands)
  var done: Size = 0
  loop {
    // Passes go from back to front, and each is laid over what the others have painted.
    invariant if done == 0 {
      frame == old frame
    } else {
      is_painted_up_to(done, job, region, stride, old frame, frame)
    }

    decreases plan.size - done

    pass = Pass(job, bounds, done, max_bytes)
    spec before = frame
    paint_pass(pass, region, bands, edit frame, stride)
    proof one_more_pass(pass, region, stride, old frame, before, frame)
    done = pass.end()
    if done == plan.size { break }
  }

  proof all_passes(job, region, stride, old frame, frame)
}

fn paint_pass(pass: Pass, region: Area, bands: [Band], edit frame: [u32], stride: Length) {
  proved require is_in_frame(region, stride, frame.size)
  proved require bands.size == (region.bottom - region.top).ceil_div(band_height)
  proved require every index, band in bands {
    band.area == band_of(region, index) and band.shows(pass.job.shapes, pass.job.wanted)
  }

  proved require every band in bands { pass.bounds.has_band(pass.job.shapes, band) }

  claim pass.has_painted(region, 0, stride, old frame, frame)

  edit rows = frame[region.top * stride..(region.bottom - 1) * stride + region.right]
  spec unpainted = rows
  rows.parallel_chunks(band_height * stride, (start, edit pixels) => {
    spec end = min(start, rows.size)

    // The bands above this one are finished, and the others haven't been touched.
    invariant pass.has_painted(region, region.top, stride, unpainted[..end], rows[..end])
    invariant every at in start..rows.size { rows[at] == unpainted[at] }

    band = bands[start / (band_height * stride)]
    prove start == (band.area.top - region.top) * stride
    proof skipping_rows(band.area.top - region.top, stride)
    paint_band(pass, band, edit pixels, stride)
  })
}

// `pixels` begins at the band's first row.
fn paint_band(pass: Pass, band: Band, edit pixels: [u32], stride: Length) {
  proved require band.shows(pass.job.shapes, pass.job.wanted)
  proved require pass.bounds.has_band(pass.job.shapes, band)
  proved require band.area.right <= stride
  proved require (band.area.bottom - band.area.top - 1) * stride + band.area.right <= pixels.size

  claim pass.has_painted(band.area, band.area.top, stride, old pixels, pixels)

  var scratch = Scratch {}
  for count, strip in band.strips {
    spec done = Area { ..band.area, bottom: end_of(band.strips[..count], band.area.top) }

    invariant pass.has_painted(done, band.area.top, stride, old pixels, pixels)

    paint_strip(pass, band.area, strip, edit pixels, stride, edit scratch)
  }

  if band.crowd(pass.job.shapes) is some(crowd) {
    paint_crowd(pass, crowd, band.area.top, edit pixels, stride, edit scratch)
  }
}

fn paint_strip(
  pass: Pass,
  band: Area,
  strip: Strip,
  edit pixels: [u32],
  stride: Length,
  edit scratch: Scratch,
) {
  spec painted = Area { ..band, top: strip.top, bottom: strip.bottom }

  proved require strip.fits(pass.job.shapes, band), pass.bounds.has_strip(strip)
  proved require band.is_on_screen(), band.encloses(painted), band.right <= stride
  proved require strip.shows(pass.job.shapes, pass.job.wanted, band)
  proved require (band.bottom - band.top - 1) * stride + band.right <= pixels.size
  claim pass.has_painted(painted, band.top, stride, old pixels, pixels)

  for y in strip.top..strip.bottom {
    at = (y - band.top) * stride
    edit row = pixels[at..at + band.right]
    paint_row(pass, proof_only(band), strip, y, edit row, edit scratch)
  }
}

inline fn paint_row(
  pass: Pass,
  band: ProofOnly<Area>,
  strip: Strip,
  y: Int,
  edit row: [u32],
  edit scratch: Scratch,
) {
  proved require strip.fits(pass.job.shapes, band), pass.bounds.has_strip(strip)
  proved require 0 <= strip.top <= y < strip.bottom <= band.bottom, row.size == band.right
  proved require band.is_on_screen(), strip.shows(pass.job.shapes, pass.job.wanted, band)
  claim pass.has_painted_row(band.left, y, old row, row)

  prove every gap in strip.gaps {
    gap.has(gap.right - 1) and strip.sight(gap.right - 1).is_open
  }

  if pass.first == 0 { fill_gaps(strip.gaps, pass.job.background, edit row) }
  paint_spans(pass, strip.spans, y, edit row, edit scratch)

  prove every x in band.left..band.right { strip.sight(x) == pass.job.sight(x, y) }
}
