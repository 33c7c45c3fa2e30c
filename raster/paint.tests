import ../buffer { Buffer }
import ../tests/model

const pixel: [u32] = [0]
const screen = Area { left: 0, top: 0, right: 10, bottom: 2 }

fn stretched_over(left: Int, right: Int, format: Format) -> Placement {
  area = Area { ..screen, left, right }
  Placement { id: 0, area, method: :stretched, buffer: Buffer(pixel, 1, 1, format) }
}

// Lists what gets painted as (placement, left, right), from front to back. The background is -1.
fn work_for(plan: [Placement]) -> List<(Int, u16, u16)> {
  strip = visible_bands(to_shapes(plan), [screen], screen, spans_kept)[0].strips[0]
  strip.spans.map(span => (Int(span.shape), span.run.left, span.run.right))
    + strip.gaps.map(gap => (-1, gap.left, gap.right))
}

test "nothing behind an xrgb buffer is painted" {
  plan = [stretched_over(0, 6, :xrgb), stretched_over(4, 8, :xrgb)]
  expect work_for(plan) == [(1, 4, 8), (0, 0, 4), (-1, 8, 10)]
}

test "everything behind an argb buffer is painted" {
  plan = [stretched_over(0, 6, :xrgb), stretched_over(4, 8, :argb)]
  expect work_for(plan) == [(1, 4, 8), (0, 0, 6), (-1, 6, 10)]
}

test "everything behind a faded buffer is painted" {
  plan = [stretched_over(0, 6, :xrgb), Placement { ..stretched_over(4, 8, :xrgb), opacity: 254 }]
  expect work_for(plan) == [(1, 4, 8), (0, 0, 6), (-1, 6, 10)]
}

test "no filter is made for a buffer that's hidden" {
  plan = [stretched_over(2, 6, :xrgb), stretched_over(0, 8, :xrgb)]
  bounds =
    visible_bounds(to_shapes(plan), visible_bands(to_shapes(plan), [screen], screen, spans_kept))
  stretches = prepare_pass(plan, [screen], bounds, 0, stretch_bytes_kept).stretches
  expect stretches.map(stretch => stretch is not none) == [false, true]
}

test "a pass takes all the stretches that fit its limit, and at least one" {
  plan = List.filled(5, stretched_over(0, 8, :argb))
  bounds =
    visible_bounds(to_shapes(plan), visible_bands(to_shapes(plan), [screen], screen, spans_kept))
  one = bytes_needed(plan[0], bounds.areas[0])
  ends = [0, 3 * one - 1, 3 * one, 9 * one].map(
    limit => prepare_pass(plan, [screen], bounds, 1, limit).end()
  )
  expect ends == [2, 3, 4, 5]
}

const noise = model.noise(1700, 1)

type Edge = Int where -3 <= it <= 36
type Side = Int where 1 <= it <= 40

test "a frame is the same however few spans and stretches are kept" (
  drawn: [(Edge, Edge, Side, Side, Format, Bool, Opacity?)],
  areas: [(Edge, Edge, Side, Side)],
  max_spans: u8,
  max_bytes: u16,
) {
  plan = drawn.map(((left, top, width, height, format, fits, opacity)) => {
    area = Area { left, top, right: left + width, bottom: top + height }
    buffer = Buffer(noise, if fits { width } else { 41 }, height, format)
    Placement {
      id: 0,
      area,
      method: if fits { :copied } else { :stretched },
      buffer,
      opacity: opacity else 255,
    }
  })

  region = Area { left: 1, top: 2, right: 20, bottom: 40 }
  listed = areas.map(((left, top, width, height)) => {
    Area { left, top, right: left + width, bottom: top + height }
  })

  wanted: List<Area> = if each(true, false) { [region] } else { parts_within(listed, region) }
  var usual = List.filled(21 * 40, u32(7)), crowded = List.filled(21 * 40, u32(7))
  paint(plan, 1, wanted, edit usual, 21)
  paint(plan, 1, wanted, edit crowded, 21, max_spans, each(0, Int(max_bytes), stretch_bytes_kept))
  expect crowded == usual
}

fn can_be_seen(plan: [Placement], index: Size, x: Int, y: Int) -> Bool {
  plan[index].opacity > 0 and plan[index].area.has(x, y) and not plan[index + 1..].any(front => {
    front.area.has(x, y) and front.buffer.format is :xrgb and front.opacity == 255
  })
}

test "just what can be seen is stretched, however few spans are kept" (
  drawn: [(Edge, Edge, Side, Side, Format, Bool)],
  max_spans: u8,
) {
  plan = drawn.map(((left, top, width, height, format, is_clear)) => {
    area = Area { left, top, right: left + width, bottom: top + height }
    buffer = Buffer(noise, 41, 1, format)
    Placement { id: 0, area, method: :stretched, buffer, opacity: if is_clear { 0 } else { 255 } }
  })

  region = Area { left: 1, top: 22, right: 12, bottom: 58 }
  bands = visible_bands(to_shapes(plan), [region], region, each(0, Int(max_spans), spans_kept))
  pass = prepare_pass(plan, [region], visible_bounds(to_shapes(plan), bands), 0, stretch_bytes_kept)
  for index, stretch in pass.stretches {
    var columns = List<Int>()
    for x in region.left..region.right {
      for y in region.top..region.bottom {
        if can_be_seen(plan, index, x, y) { columns.push(x) }
      }
    }

    expect (stretch?.part.left, stretch?.part.right)
      == (columns.first(), columns.last().map(x => x + 1))
  }
}

test "a frame is the same if its rows have too many spans to keep" {
  region = Area { left: 1, top: 0, right: 300, bottom: 2 }
  glass = List.filled_by(60, at => {
    Placement {
      id: 0,
      area: region,
      method: :stretched,
      buffer: Buffer(noise[at..], 200, 3, :argb),
    }
  })

  left = each(0, 100, 201)
  plan =
    glass + List.filled_by(50, bar => stretched_over(left + 2 * bar, left + 2 * bar + 1, :xrgb))
  expect strips(to_shapes(plan), [region], region, 2000).is_empty()

  var usual = [u32(7); 600], crowded = [u32(7); 600]
  paint(plan, 1, [region], edit usual, 300)
  paint(plan, 1, [region], edit crowded, 300, each(0, 2000), each(50_000, stretch_bytes_kept))
  expect crowded == usual
}

test "a band keeps just the strips that fit its limit" {
  low = Placement { ..stretched_over(4, 8, :argb), area: Area { ..screen, top: 1 } }
  plan = [stretched_over(0, 6, :xrgb), low]
  first_left_out = [0, 1, 2, 3].map(
    limit => visible_bands(to_shapes(plan), [screen], screen, limit)[0].crowded_area().top
  )
  expect first_left_out == [0, 1, 1, 2]
}
