import ../buffer { Buffer, Format }
import ./bands { spans_kept, visible_bands }
import ./bounds { visible_bounds }
import ./samples { Edge, Side, noise, screen, stretched_over }

fn bounds_on_screen(job: Job) -> Bounds {
  visible_bounds(job.shapes, visible_bands(job.shapes, [screen], screen, spans_kept))
}

test "no filter is made for a buffer that's hidden" {
  plan = [stretched_over(2, 6, :xrgb), stretched_over(0, 8, :xrgb)]
  job = Job(plan, 0, [screen])
  bounds = bounds_on_screen(job)
  stretches = Pass(job, bounds, 0, stretch_bytes_kept).stretches
  expect stretches.map(stretch => stretch is not none) == [false, true]
}

test "a pass takes all the stretches that fit its limit, and at least one" {
  plan = List.filled(5, stretched_over(0, 8, :argb))
  job = Job(plan, 0, [screen])
  bounds = bounds_on_screen(job)
  one = bytes_needed(plan[0], bounds.areas[0])
  ends = [0, 3 * one - 1, 3 * one, 9 * one].map(limit => Pass(job, bounds, 1, limit).end())
  expect ends == [2, 3, 4, 5]
}

fn can_be_seen(plan: [Placement], index: Size, x: Int, y: Int) -> Bool {
  plan[index].opacity > 0 and plan[index].area.has(x, y) and not plan[index + 1..].any(front => {
    front.area.has(x, y) and front.buffer.format is :xrgb and front.opacity == 255
  })
}

test "just what can be seen is stretched, however few spans are kept" (
  drawn: [(Edge, Edge, Side, Side, Format, Bool)],
  max_spans: u8,
) {
  plan = drawn.map(((left, top, width, height, format, is_clear)) => {
    area = Area { left, top, right: left + width, bottom: top + height }
    buffer = Buffer(noise, 41, 1, format)
    Placement { id: 0, area, method: :stretched, buffer, opacity: if is_clear { 0 } else { 255 } }
  })

  region = Area { left: 1, top: 22, right: 12, bottom: 58 }
  job = Job(plan, 0, [region])
  bands = visible_bands(job.shapes, [region], region, each(0, Int(max_spans), spans_kept))
  pass = Pass(job, visible_bounds(job.shapes, bands), 0, stretch_bytes_kept)
  for index, stretch in pass.stretches {
    var columns = List<Int>()
    for x in region.left..region.right {
      for y in region.top..region.bottom {
        if can_be_seen(plan, index, x, y) { columns.push(x) }
      }
    }

    expect (stretch?.part.left, stretch?.part.right)
      == (columns.first(), columns.last().map(x => x + 1))
  }
}
