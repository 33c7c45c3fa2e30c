import ../buffer { Buffer, Format }
import ../geometry { parts_within }
import ../opacity { Opacity }
import ./samples { Edge, Side, noise, stretched_over }
import ./shapes { to_shapes }
import ./strips { strips }

test "a frame is the same however few spans and stretches are kept" (
  drawn: [(Edge, Edge, Side, Side, Format, Bool, Opacity?)],
  areas: [(Edge, Edge, Side, Side)],
  max_spans: u8,
  max_bytes: u16,
) {
  plan = drawn.map(((left, top, width, height, format, fits, opacity)) => {
    area = Area { left, top, right: left + width, bottom: top + height }
    buffer = Buffer(noise, if fits { width } else { 41 }, height, format)
    Placement {
      id: 0,
      area,
      method: if fits { :copied } else { :stretched },
      buffer,
      opacity: opacity else 255,
    }
  })

  region = Area { left: 1, top: 2, right: 20, bottom: 40 }
  listed = areas.map(((left, top, width, height)) => {
    Area { left, top, right: left + width, bottom: top + height }
  })

  wanted: List<Area> = if each(true, false) { [region] } else { parts_within(listed, region) }
  var usual = List.filled(21 * 40, u32(7)), crowded = List.filled(21 * 40, u32(7))
  paint(plan, 1, wanted, edit usual, 21)
  paint(plan, 1, wanted, edit crowded, 21, max_spans, each(0, Int(max_bytes), stretch_bytes_kept))
  expect crowded == usual
}

test "a frame is the same if its rows have too many spans to keep" {
  region = Area { left: 1, top: 0, right: 300, bottom: 2 }
  glass = List.filled_by(60, at => {
    Placement {
      id: 0,
      area: region,
      method: :stretched,
      buffer: Buffer(noise[at..], 200, 3, :argb),
    }
  })

  left = each(0, 100, 201)
  plan =
    glass + List.filled_by(50, bar => stretched_over(left + 2 * bar, left + 2 * bar + 1, :xrgb))
  expect strips(to_shapes(plan), [region], region, 2000).is_empty()

  var usual = [u32(7); 600], crowded = [u32(7); 600]
  paint(plan, 1, [region], edit usual, 300)
  paint(plan, 1, [region], edit crowded, 300, each(0, 2000), each(50_000, stretch_bytes_kept))
  expect crowded == usual
}
