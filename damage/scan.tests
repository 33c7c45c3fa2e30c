import random { Rng }
import ./search { Content }

fn any_piece(edit rng: Rng, number: Size) -> Piece {
  (left, top) = (rng.below(140) - 9, rng.below(32))
  area = Area { left, top, right: left + 15 + rng.below(150), bottom: top + 3 + rng.below(40) }
  content: Content = match rng.below(10) {
    0 => :changed
    1..=3 => :opaque(number)
    else => :translucent(number)
  }

  Piece { area, content }
}

fn plainly_seen(pieces: [Piece], x: Int, y: Int) -> List<Piece> {
  over = pieces.filter(piece => piece.area.has(x, y))
  last = over.find_where(piece => piece.content is not :translucent(_)) else over.size
  copy over.first_items(last + 1)
}

test "a cell of several tiles has each pixel that differs once, in order" (seed: u32) {
  var rng = random.new(seed)
  cell = Area { left: 3, top: 2, right: 140, bottom: 34 }
  before = List.filled_by(1 + rng.below(12), number => any_piece(edit rng, number))
  var after = copy before
  for _ in 0..rng.below(4) { after.swap(rng.below(after.size), rng.below(after.size)) }
  if rng.below(3) == 0 { after[rng.below(after.size)] = any_piece(edit rng, 99) }

  found = scan(before, after, cell) else panic("32 rows fit in the lanes")
  for _ in 0..150 {
    (x, y) = (rng.below(143), rng.below(36))
    (was, now) = (plainly_seen(before, x, y), plainly_seen(after, x, y))
    is_different = cell.has(x, y) and (was != now or now.any(piece => piece.content is :changed))
    expect found.count(area => area.has(x, y)) == Int(is_different)
  }

  for at in 1..found.size {
    (a, b) = (found[at - 1], found[at])
    expect a.bottom <= b.top or ((a.top, a.bottom) == (b.top, b.bottom) and a.right <= b.left)
  }
}

test "a tall area is scanned just if its rows fit in the lanes" {
  area = Area { left: 0, top: 0, right: 9, bottom: 1000 }
  stairs = List.filled_by(33, top => Piece { area: Area { ..area, top }, content: :changed })
  expect scan([], stairs[..32], area)?.size == 32
  expect scan([], stairs, area) is none
}
