// Why the stacks of pieces differ at just the pixels that are damaged.

part of record

// Nothing else matters about a view that shows a change.
spec fn changed_view() -> View { View { pieces: [], is_open: false, is_changed: true } }

spec fn in_front_of(front: View, behind: View) -> View {
  if front.is_changed or (front.is_open and behind.is_changed) { return changed_view() }
  if not front.is_open { return front }

  View { ..behind, pieces: front.pieces + behind.pieces }
}

spec fn gist(seen: View) -> View {
  if seen.is_changed { changed_view() } else { seen }
}

spec fn view_of_looks(looks: [Look], kept: Set<Look>, x: Int, y: Int) -> View {
  shown = showing(looks, x, y)
  if any look in shown.looks { not kept.has(look) } { return changed_view() }

  pieces = shown.looks.map(look => piece_of(look, kept))
  View { pieces, is_open: shown.has_background, is_changed: false }
}

spec fn view_of_layers(layers: [Layer], monitor: Monitor, kept: Set<Look>, x: Int, y: Int) -> View {
  if is_redrawn(layers, monitor, x, y) { return changed_view() }

  view_of_looks(looks_of(layers, monitor), kept, x, y)
}

spec fn has_marked(before: [Piece], after: [Piece], placed: Placement, redrawn: [Area]) -> Bool {
  every x: Int {
    every y: Int {
      if view(before, x, y).is_open and any_reaches(placed, redrawn, x, y) {
        view(after, x, y).is_changed
      } else {
        view(after, x, y) == view(before, x, y)
      }
    }
  }
}

proof fn one_more_look(pieces: [Piece], looks: [Look], kept: Set<Look>) {
  require looks.size > 0
  claim every x: Int {
    every y: Int {
      in_front_of(view(pieces, x, y), view_of_looks(looks, kept, x, y)) == in_front_of(
        view(pieces + [piece_of(looks[looks.size - 1], kept)], x, y),
        view_of_looks(looks[..looks.size - 1], kept, x, y),
      )
    }
  }
}

proof fn one_more_layer(
  pieces: [Piece],
  marked: [Piece],
  layers: [Layer],
  placed: Placement,
  monitor: Monitor,
  kept: Set<Look>,
) {
  require layers.last() is some(front)
    and identical(place(front, monitor), placed)
    and has_marked(pieces, marked, placed, front.window.redrawn)
  claim every x: Int {
    every y: Int {
      in_front_of(view(pieces, x, y), view_of_layers(layers, monitor, kept, x, y)) == in_front_of(
        view(marked + [piece_of(look_of(placed), kept)], x, y),
        view_of_layers(layers[..layers.size - 1], monitor, kept, x, y),
      )
    }
  }

  prove looks_of(layers, monitor)
    == looks_of(layers[..layers.size - 1], monitor) + [look_of(placed)]

  one_more_look(marked, looks_of(layers, monitor), kept)
}

proof fn the_background_shows_behind_glass(looks: [Look], x: Int, y: Int) {
  spec shown = showing(looks, x, y)

  claim shown.has_background
    == every look in shown.looks { is_see_through(look.format, look.opacity) }

  if looks.size > 0 {
    the_background_shows_behind_glass(looks[..looks.size - 1], x, y)
  }
}
