type Edge = Int where -1 <= it <= 9
type Side = Int where 1 <= it <= 12
type Number = Int where 0 <= it <= 7

const screen = Area { left: 0, top: 0, right: 10, bottom: 8 }

fn plainly_seen(pieces: [Piece], x: Int, y: Int) -> List<Content> {
  var contents = List<Content>()
  for piece in pieces.filter(piece => piece.area.has(x, y)) {
    contents.push(piece.content)
    if piece.content is not :translucent(_) { break }
  }

  contents
}

fn all_found(
  before: [Piece],
  after: [Piece],
  known: Area? = none,
  max_pieces: Size = uncrowded_pieces,
) -> List<Area> {
  var search = Search(before, after, screen, max_pieces), found = List<Area>()
  while search.next(known) is some(area) { found.push(area) }
  found
}

test "each pixel that differs is found once, in order" (
  sides: [(Edge, Edge, Side, Side); 8],
  orders: [List<Number>; 2],
) {
  stacks = orders.map(order => order.map(number => {
    (left, top, width, height) = sides[number]
    content: Content = match number {
      0 => :changed
      1..=3 => :opaque(number)
      else => :translucent(number)
    }

    Piece { area: Area { left, top, right: left + width, bottom: top + height }, content }
  }))

  found = all_found(stacks[0], stacks[1], max_pieces: each(0, 3, uncrowded_pieces))
  for y in -1..=8 {
    for x in -1..=10 {
      (was, now) = (plainly_seen(stacks[0], x, y), plainly_seen(stacks[1], x, y))
      differs = screen.has(x, y) and (was != now or now.has(:changed))
      expect found.count(area => area.has(x, y)) == Int(differs)
    }
  }

  for at in 1..found.size {
    (a, b) = (found[at - 1], found[at])
    expect a.bottom <= b.top or ((a.top, a.bottom) == (b.top, b.bottom) and a.right <= b.left)
  }
}

test "changes that fill the monitor are found at once, whatever is behind them" {
  bars = List.filled_by(10, x => {
    Piece { area: Area { ..screen, left: x, right: x + 1 }, content: :changed }
  })

  window = Piece { area: Area { left: 2, top: 2, right: 5, bottom: 5 }, content: :opaque(0) }
  expect all_found([window], bars + [window]) == [screen]
}

test "an area that's already known is passed over" {
  (left, right) = (Area { ..screen, right: 2 }, Area { ..screen, left: 7 })
  after = [left, right].map(area => Piece { area, content: :changed })
  expect all_found([], after) == [left, right]
  expect all_found([], after, known: Area { ..screen, right: 8 }) == [right]
}

test "a restacked pile is found at once, whatever translucent pieces are among it" {
  (a, b) = (
    Piece { area: screen, content: :translucent(0) },
    Piece { area: screen, content: :translucent(1) },
  )
  small = Piece { area: Area { left: 2, top: 2, right: 5, bottom: 5 }, content: :translucent(2) }
  expect all_found([small, a, b], [small, b, a]) == [screen]
}

test "but an opaque piece in front of the pile still hides it" {
  (a, b) = (
    Piece { area: screen, content: :translucent(0) },
    Piece { area: screen, content: :translucent(1) },
  )
  side = Piece { area: Area { ..screen, right: 4 }, content: :opaque(2) }
  expect all_found([side, a, b], [side, b, a]) == [Area { ..screen, left: 4 }]
}
