// What's kept of a scene for the next frame, and the damage that's found by comparing with it.

must not panic

import ../buffer { Format }
import ../geometry { Area, Length, Monitor }
import ../placement { Placement, place }
import ../tree { Layer }
import ./outline { differences }
import ./reach { reach }
import ./search { Content, Piece }

// All that decides what a window paints, apart from its pixels.
pub data Look { id: Int, area: Area, width: Length, height: Length, format: Format }

pub fn look_of(placed: Placement) -> Look {
  Placement { id, area, buffer, .. } = placed
  Look { id, area, width: buffer.width, height: buffer.height, format: buffer.format }
}

// What a scene showed on a monitor. It borrows nothing, so it outlives the windows and their
// pixels.
pub type Record { screen: Area, background: u32, looks: List<Look>, shared_ids: Set<Int> }

// `distant_ids` are those of the windows that have buffers but are too far away to be layers.
pub fn record(layers: [Layer], distant_ids: [Int], background: u32, monitor: Monitor) -> Record {
  ids = layers.filter_map(layer => layer.buffer.map(_ => layer.id)) + distant_ids
  looks = layers.filter_map(layer => place(layer, monitor).map(placed => look_of(placed)))
  Record { screen: monitor.area(), background, looks, shared_ids: repeated(ids) }
}

fn repeated(ids: [Int]) -> Set<Int> {
  var once = Set<Int>(), again = Set<Int>()
  for id in ids {
    if not once.add(id) { again.add(id) }
  }

  again
}

// `now` is the record of these layers on this monitor.
pub fn damage(earlier: Record, now: Record, layers: [Layer], monitor: Monitor) -> List<Area> {
  if earlier.screen != monitor.area() { return [monitor.area()] }

  kept = kept_looks(earlier, now)
  before = earlier.looks.reversed().map(look => piece_of(look, kept))
  var after = List<Piece>()
  for layer in reverse layers {
    placed = place(layer, monitor) else continue

    // What's redrawn lies just in front of its window, so the same windows hide both.
    for rectangle in layer.redrawn {
      if reach(placed, rectangle) is some(area) { after.push(Piece { area, content: :changed }) }
    }

    after.push(piece_of(look_of(placed), kept))
  }

  if now.background != earlier.background {
    after.push(Piece { area: monitor.area(), content: :changed })
  }

  differences(before, after, monitor.area())
}

// The windows that are the same in both, and can be told apart from all the others.
fn kept_looks(earlier: Record, now: Record) -> Set<Look> {
  had = Set.of(earlier.looks)
  Set.of(now.looks.filter(look => {
    had.has(look) and not earlier.shared_ids.has(look.id) and not now.shared_ids.has(look.id)
  }))
}

// A window that wasn't kept is damage wherever it shows, in either scene.
fn piece_of(look: Look, kept: Set<Look>) -> Piece {
  content: Content = match kept.position(look) {
    some(number) => if look.format is :xrgb { :opaque(number) } else { :translucent(number) }
    none => :changed
  }

  Piece { area: look.area, content }
}
