// Paints placed buffers into a monitor's frame.
//
// The frame is divided into bands, which the cores share. Each row is finished before the next is
// begun, so it's still in the cache when translucent windows are blended into it.

import parallel
import ../buffer { Format }
import ../geometry { Area, Length }
import ../placement { Placement }
import ./blend { blend_row }
import ./stretch { Scratch, Stretch }
import ./visibility { Run, Shape, Strip, strips }

const band_height = 32

// Paints `region`, which has to be within the frame. `plan` goes from back to front.
pub fn paint(plan: [Placement], background: u32, region: Area, edit frame: [u32], stride: Length) {
  proved require region.is_empty() or region.is_on_screen()

  if region.is_empty() { return }

  bands = visible_bands(plan, region)
  stretches = prepare_stretches(plan, bands)
  edit rows = frame[region.top * stride..(region.bottom - 1) * stride + region.right]
  rows.parallel_chunks(band_height * stride, (start, edit pixels) => {
    var scratch = Scratch {}, at = 0
    for strip in bands[start / (band_height * stride)] {
      for y in strip.top..strip.bottom {
        edit row = pixels[at..at + region.right]
        for gap in strip.gaps { row[gap.left..gap.right].fill(background) }
        for span in reverse strip.spans {
          paint_run(plan[span.shape], stretches[span.shape], y, span.run, edit row, edit scratch)
        }

        at += stride
      }
    }
  })
}

fn visible_bands(plan: [Placement], region: Area) -> List<List<Strip>> {
  proved require region.is_on_screen()

  shapes = plan.map(placed => Shape { area: placed.area, is_opaque: placed.buffer.format is :xrgb })
  parallel.filled_by((region.bottom - region.top).ceil_div(band_height), band => {
    top = region.top + band * band_height
    strips(shapes, Area { ..region, top, bottom: min(top + band_height, region.bottom) })
  })
}

// Returns an item for each placement, which is none if it's copied or can't be seen.
fn prepare_stretches(plan: [Placement], bands: [List<Strip>]) -> List<Stretch?> {
  var bounds = List<Area?>.filled(plan.size, none)
  for band in bands {
    for strip in band {
      for span in strip.spans {
        seen = Area {
          left: span.run.left,
          top: strip.top,
          right: span.run.right,
          bottom: strip.bottom,
        }

        bounds[span.shape] = enclosing(bounds[span.shape] else seen, seen)
      }
    }
  }

  parallel.filled_by(plan.size, index => {
    placed = plan[index]
    match placed.method {
      :copied => none
      :stretched => bounds[index].map(seen => Stretch(placed.buffer, placed.area, seen))
    }
  })
}

fn enclosing(a: Area, b: Area) -> Area {
  Area {
    left: min(a.left, b.left),
    top: min(a.top, b.top),
    right: max(a.right, b.right),
    bottom: max(a.bottom, b.bottom),
  }
}

fn paint_run(
  placed: Placement,
  stretch: Stretch?,
  y: Int,
  run: Run,
  edit row: [u32],
  edit scratch: Scratch,
) {
  Placement { area, buffer, .. } = placed
  edit target = row[run.left..run.right]
  if stretch is some(prepared) {
    prepared.row(
      y,
      run.left,
      run.right,
      edit scratch,
      source => lay(source, buffer.format, edit target),
    )
  } else {
    lay(
      buffer.row(y - area.top)[run.left - area.left..run.right - area.left],
      buffer.format,
      edit target,
    )
  }
}

fn lay(source: [u32], format: Format, edit target: [u32]) {
  match format {
    :xrgb => target.copy_from(source)
    :argb => blend_row(source, edit target)
  }
}
