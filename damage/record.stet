// What's kept of a scene for the next frame, and the damage that's found by comparing with it.

part proofs/record

must not panic

import ../buffer { Format }
import ../geometry { Area, Length, Monitor }
import ../opacity { Opacity, is_opaque }
import ../placement { Placement, place }
import ../tree { Layer }
import ./outline { differences, is_difference }
import ./reach { reach }
import ./rule {
  any_reaches, drawn_ids, is_damage, is_damaged, is_redrawn, is_see_through, looks_of, showing,
}
import ./search { Content, Piece, View, view }

// All that decides what a window paints, apart from its pixels.
pub data Look {
  id: Int,
  area: Area,
  width: Length,
  height: Length,
  format: Format,
  opacity: Opacity,
}

pub fn look_of(placed: Placement) -> Look {
  Placement { id, area, buffer, opacity, .. } = placed
  Look { id, area, width: buffer.width, height: buffer.height, format: buffer.format, opacity }
}

// What a scene showed on a monitor. It borrows nothing, so it outlives the windows and their
// pixels.
pub type Record {
  internal readonly screen: Area,
  internal readonly background: u32,
  internal readonly looks: List<Look>,
  internal readonly shared_ids: Set<Int>,
}

pub spec fn is_record_of(
  made: Record,
  layers: [Layer],
  distant_ids: [Int],
  background: u32,
  monitor: Monitor,
) -> Bool {
  (made.screen, made.background) == (monitor.area(), background)
    and made.looks == looks_of(layers, monitor)
    and every id: Int {
      made.shared_ids.has(id) == (drawn_ids(layers, distant_ids).count_of(id) > 1)
    }
}

// `distant_ids` are those of the windows that have buffers but are too far away to be layers.
pub fn record(layers: [Layer], distant_ids: [Int], background: u32, monitor: Monitor) -> Record {
  claim is_record_of(result, layers, distant_ids, background, monitor)

  ids = layers.filter_map(layer => layer.window.buffer.map(_ => layer.window.id)) + distant_ids
  looks = layers.filter_map(layer => place(layer, monitor).map(placed => look_of(placed)))
  Record { screen: monitor.area(), background, looks, shared_ids: repeated(ids) }
}

fn repeated(ids: [Int]) -> Set<Int> {
  claim every id: Int { result.has(id) == (ids.count_of(id) > 1) }

  var once = Set<Int>(), again = Set<Int>()
  for count, id in ids {
    invariant every other: Int {
      once.has(other) == (ids[..count].count_of(other) > 0)
        and again.has(other) == (ids[..count].count_of(other) > 1)
    }

    if not once.add(id) { again.add(id) }
  }

  again
}

// `now` is the record of these layers on this monitor.
pub fn damage(earlier: Record, now: Record, layers: [Layer], monitor: Monitor) -> List<Area> {
  proved require now.screen == monitor.area() and now.looks == looks_of(layers, monitor)
  claim result.size <= 256 and is_damage(result, earlier, now, layers, monitor)

  if earlier.screen != now.screen { return [now.screen] }

  kept = kept_looks(earlier, now)
  before = stack_of_looks(earlier.looks, kept)
  var after = stack_of_layers(layers, monitor, kept)
  if now.background != earlier.background {
    after.push(Piece { area: now.screen, content: :changed })
  }

  prove every x: Int {
    every y: Int {
      is_difference(before, after, now.screen, x, y)
        == is_damaged(earlier, now, layers, monitor, x, y)
    }
  } by {
    the_background_shows_behind_glass(earlier.looks, x, y)
  }

  differences(before, after, now.screen)
}

fn stack_of_looks(looks: [Look], kept: Set<Look>) -> List<Piece> {
  claim every x: Int {
    every y: Int { gist(view(result, x, y)) == view_of_looks(looks, kept, x, y) }
  }

  var pieces = List<Piece>()
  for count, look in reverse looks {
    invariant every x: Int {
      every y: Int {
        in_front_of(view(pieces, x, y), view_of_looks(looks[..count], kept, x, y))
          == view_of_looks(looks, kept, x, y)
      }
    }

    proof one_more_look(pieces, looks[..count + 1], kept)
    pieces.push(piece_of(look, kept))
  }

  pieces
}

// What's redrawn lies just in front of its window, so the same windows hide both.
fn stack_of_layers(layers: [Layer], monitor: Monitor, kept: Set<Look>) -> List<Piece> {
  claim every x: Int {
    every y: Int {
      gist(view(result, x, y)) == view_of_layers(layers, monitor, kept, x, y)
    }
  }

  var pieces = List<Piece>()
  for count, layer in reverse layers {
    invariant every x: Int {
      every y: Int {
        in_front_of(view(pieces, x, y), view_of_layers(layers[..count], monitor, kept, x, y))
          == view_of_layers(layers, monitor, kept, x, y)
      }
    }

    placed = place(layer, monitor) else continue
    spec in_front = pieces
    push_redrawn(edit pieces, placed, layer.window.redrawn)
    proof one_more_layer(in_front, pieces, layers[..count + 1], placed, monitor, kept)
    pieces.push(piece_of(look_of(placed), kept))
  }

  pieces
}

fn push_redrawn(edit pieces: List<Piece>, placed: Placement, redrawn: [Area]) {
  proved require placed.is_valid(), not placed.area.is_empty()
  claim has_marked(old pieces, pieces, placed, redrawn)

  for rectangle in redrawn {
    if reach(placed, rectangle) is some(area) { pieces.push(Piece { area, content: :changed }) }
  }
}

// The windows that are the same in both, and can be told apart from all the others.
fn kept_looks(earlier: Record, now: Record) -> Set<Look> {
  claim every look: Look {
    result.has(look)
      == (earlier.looks.has(look)
        and now.looks.has(look)
        and not earlier.shared_ids.has(look.id)
        and not now.shared_ids.has(look.id))
  }

  had = Set.of(earlier.looks)
  Set.of(now.looks.filter(look => {
    had.has(look) and not earlier.shared_ids.has(look.id) and not now.shared_ids.has(look.id)
  }))
}

// A window that wasn't kept is damage wherever it shows, in either scene.
fn piece_of(look: Look, kept: Set<Look>) -> Piece {
  content: Content = match kept.position(look) {
    some(number) => if is_opaque(look.format, look.opacity) {
      :opaque(number)
    } else {
      :translucent(number)
    }
    none => :changed
  }

  Piece { area: look.area, content }
}
