part of outline

spec fn are_on_screen(areas: [Area]) -> Bool {
  every area in areas { area.is_on_screen() }
}

proof fn differences_are_tight(area: Area, before: [Piece], after: [Piece], screen: Area) {
  require area.is_on_screen()
  require every x: Int {
    every y: Int {
      if area.covers(x, y) { is_difference(before, after, screen, x, y) }
    }
  }

  claim is_tight(area, before, after, screen)

  prove is_difference(before, after, screen, area.left, area.top)
  prove is_difference(before, after, screen, area.right - 1, area.bottom - 1)
}

proof fn the_bounds_are_tight(
  areas: [Area],
  bounds: Area,
  before: [Piece],
  after: [Piece],
  screen: Area,
) {
  require are_on_screen(areas), bounds_of(areas) == bounds
  require every x: Int {
    every y: Int {
      if any_covers(areas, x, y) { is_difference(before, after, screen, x, y) }
    }
  }

  claim is_tight(bounds, before, after, screen)

  prove every area in areas { is_tight(area, before, after, screen) } by {
    differences_are_tight(area, before, after, screen)
  }
}

proof fn growing_stays_tight(
  bounds: Area,
  area: Area,
  before: [Piece],
  after: [Piece],
  screen: Area,
) {
  require is_tight(bounds, before, after, screen), area.is_on_screen()
  require every x: Int {
    every y: Int {
      if area.covers(x, y) { is_difference(before, after, screen, x, y) }
    }
  }

  claim is_tight(enclosing(bounds, area), before, after, screen)

  differences_are_tight(area, before, after, screen)
}
