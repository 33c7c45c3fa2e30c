import ../buffer { Buffer }
import ../raster/filter { Filter }

const blank = List.filled(24, u32(0))

test "a pixel reaches every stretched pixel that the filter gives any of it" {
  source = each(1..=24)
  area = Area { left: 0, top: 0, right: each(1..=24), bottom: 2 }
  placed = Placement { id: 0, area, method: :stretched, buffer: Buffer(blank, source, 1, :xrgb) }
  filter = Filter(source, area.right, 0, area.right)
  for x, start in filter.starts {
    for tap, weight in filter.weights_of(x) {
      pixel = Area { left: start + tap, top: 0, right: start + tap + 1, bottom: 1 }
      expect weight == 0 or (reach(placed, pixel) is some(reached) and reached.has(x, 0))
    }
  }
}
