// Finds where two stacks differ in a crowded cell, by following each pixel down the earlier stack.
//
// Cutting up a crowd can make a cell for each pixel, with a list of all the pieces over it. Here a
// pixel has just a depth, which says how far down the later stack it has got. It differs if it
// meets a piece that isn't in that stack, or one that it should have met already.

part proofs/scan

must not panic

import parallel
import ../geometry { Area, any_covers }
import ../runs { Run, columns_of }
import ./search { Piece, differs, view }

// A cell's rows are followed side by side, one in each lane of a vector. Rows that have no piece's
// edge between them share a lane, so a cell of any height will do if it has few enough edges.
const lane_count = 32

type PerLane = [u32; lane_count]

// The cores share the tiles. A step that goes right across one is taken once, and not for each
// column.
const tile_width = 64

// A pixel's depth is 0 at first, and then the `rank` of the last piece that showed there. Once it's
// known to differ, it's this for good.
const lost: u32 = 0xffff_ffff

// What a piece does to the pixels that it covers, which is to `advance` each of them.
type Step { columns: Run, top: u16, bottom: u16, limit: u32, depth: u32 }
  claim @limit <= @depth

// Returns a pixel's new depth, when a piece covers it at the depth `from`.
// - If it's deeper than `limit`, it has already seen something that's behind this piece in the
//   later stack. So the stacks differ there, and it's lost.
// - If not, and it's odd, it has stopped at an opaque piece that hides this one in both stacks.
// - Otherwise the piece shows, and takes it to `depth`.
// It never goes back up, so a limit of `lost` and a depth of 0 leave any pixel as it is.
inline fn advance(from: u32, limit: u32, depth: u32) -> u32 {
  if from > limit { lost } else if from % 2 == 1 { from } else { max(from, depth) }
}

// Grows with a piece's position in the later stack, and is odd if it hides what's behind it.
fn rank(at: Size, piece: Piece) -> u32 {
  require at < 1 << 30

  u32(2 * at + if piece.content is :translucent(_) { 2 } else { 3 })
}

// Lists the pixels of the area that differ, in a search's order. Returns none if its rows need too
// many lanes, or the pieces can't be ranked.
pub fn scan(before: [Piece], after: [Piece], area: Area) -> List<Area>? {
  proved require area.is_on_screen()
  proved require every piece in before { piece.is_in(area) }
  proved require every piece in after { piece.is_in(area) }
  claim if result is some(found) {
    (every part in found { part.is_on_screen() }) and every x: Int {
      every y: Int {
        any_covers(found, x, y) == (area.covers(x, y) and differs(before, after, x, y))
      }
    }
  }

  edges = try lane_edges(before, after, area)
  steps = try steps_for(before, after, area)
  tiles = parallel.filled_by((area.right - area.left).ceil_div(tile_width), index => {
    left = area.left + index * tile_width
    lost_in(steps, edges, Area { ..area, left, right: min(left + tile_width, area.right) })
  })

  var found = List<Area>()
  for count, tile in tiles {
    spec done = Area { ..area, right: min(area.left + count * tile_width, area.right) }

    invariant are_lost(found, steps, done)

    found.extend(tile)
  }

  found.sort_by_int(part => part.top)
  found
}

// Returns the top of each lane, and then the area's bottom.
fn lane_edges(before: [Piece], after: [Piece], area: Area) -> List<Int>? {
  proved require area.is_on_screen()
  claim if result is some(edges) {
    divide(edges, area) and has_edges_of(edges, before, area) and has_edges_of(edges, after, area)
  }

  var is_edge = List.filled(area.bottom - area.top, false)
  mark_edges(edit is_edge, before, area)
  mark_edges(edit is_edge, after, area)

  var edges: List<Int> = [area.top]
  for y in area.top + 1..area.bottom {
    invariant every done in area.top + 1..y { not is_edge[done - area.top] or edges.has(done) }

    if not is_edge[y - area.top] { continue }
    if edges.size == lane_count { return none }

    edges.push(y)
  }

  edges.push(area.bottom)
  edges
}

fn mark_edges(edit is_edge: [Bool], pieces: [Piece], area: Area) {
  proved require area.is_on_screen(), is_edge.size == area.bottom - area.top
  claim every at, was in old is_edge { not was or is_edge[at] }
  claim every piece in pieces {
    Area { top, bottom, .. } = piece.area
    (if area.top < top < area.bottom { is_edge[top - area.top] })
      and (if area.top < bottom < area.bottom { is_edge[bottom - area.top] })
  }

  for piece in pieces {
    Area { top, bottom, .. } = piece.area
    if area.top < top < area.bottom { is_edge[top - area.top] = true }
    if area.top < bottom < area.bottom { is_edge[bottom - area.top] = true }
  }
}

// Makes a step for each earlier piece, and then for each later one that those didn't meet. Returns
// none if a window is in a stack twice, which it never is in a record's.
fn steps_for(before: [Piece], after: [Piece], area: Area) -> List<Step>? {
  proved require area.is_on_screen()
  proved require every piece in before { piece.is_in(area) }
  proved require every piece in after { piece.is_in(area) }
  claim if result is some(steps) {
    every x: Int {
      every y: Int {
        if area.covers(x, y) {
          (depth_at(steps, x, y) == lost) == differs(before, after, x, y)
        }
      }
    }
  }

  claim if result is some(steps) {
    every step in steps {
      step.has_rows_of(before, area) or step.has_rows_of(after, area)
    }
  }

  positions = try positions_in(after)
  var steps = List<Step>(), is_met = List.filled(after.size, false)
  for count, piece in before {
    invariant is_met.size == after.size and are_met_once(before[..count], after)
    invariant every at, later in after { is_met[at] == has_met(before[..count], later) }
    invariant every x: Int {
      every y: Int {
        if area.covers(x, y) {
          depth_at(steps, x, y) == depth_after(before[..count], after, x, y)
        }
      }
    }

    var later_rank = lost
    if number_of(piece) is some(number)
        and positions.get(number) is some(at)
        and after[at] == piece {
      if is_met[at] { return none }

      is_met[at] = true
      later_rank = rank(at, piece)
    }

    prove later_rank == rank_in(after, piece)
    steps.push(Step.for_earlier(piece, area, later_rank))
  }

  for count, piece in after {
    invariant every x: Int {
      every y: Int {
        depth = depth_after(before, after, x, y)
        if area.covers(x, y) {
          depth_at(steps, x, y)
            == if misses(before, after[..count], depth, x, y) { lost } else { depth }
        }
      }
    }

    if not is_met[count] { steps.push(Step.for_unmet(piece, area, rank(count, piece))) }
  }

  prove every x: Int {
    every y: Int {
      if area.covers(x, y) {
        (depth_at(steps, x, y) == lost) == differs(before, after, x, y)
      }
    }
  } by {
    the_lost_differ(before, after, x, y)
  }

  steps
}

// Says where each number is in a stack.
fn positions_in(pieces: [Piece]) -> Map<Size, Size>? {
  claim if result is some(positions) { can_rank(pieces) and are_positions(positions, pieces) }

  if pieces.size > 1 << 30 { return none }

  var positions = Map<Size, Size>()
  for at, piece in pieces {
    invariant are_positions(positions, pieces[..at])

    number = number_of(piece) else continue
    if positions.put(number, at) is not none { return none }
  }

  positions
}

fn number_of(piece: Piece) -> Size? {
  match piece.content {
    :opaque(number) | :translucent(number) => number
    :changed => none
  }
}

// An earlier piece takes a pixel to its rank in the later stack, unless the pixel is past that
// already. If it isn't in that stack, its rank is `lost`, so it loses each pixel where it shows.
fn Step.for_earlier(piece: Piece, area: Area, later_rank: u32) -> Step {
  proved require area.is_on_screen(), piece.is_in(area)

  Step(piece, area, limit: later_rank, depth: later_rank)
}

// A piece that's only in the later stack loses each pixel that didn't stop in front of it.
fn Step.for_unmet(piece: Piece, area: Area, later_rank: u32) -> Step {
  proved require area.is_on_screen(), piece.is_in(area)

  Step(piece, area, limit: later_rank, depth: lost)
}

fn Step.new(piece: Piece, area: Area, limit: u32, depth: u32) -> Step {
  proved require area.is_on_screen(), piece.is_in(area), limit <= depth

  part = piece.area.intersection(area)
  Step { columns: columns_of(part), top: u16(part.top), bottom: u16(part.bottom), limit, depth }
}

// Lists the pixels of a tile that the steps lose, by lanes.
fn lost_in(steps: [Step], edges: [Int], tile: Area) -> List<Area> {
  proved require tile.is_on_screen(), tile.right - tile.left <= tile_width, divide(edges, tile)
  proved require every step in steps { edges.has(step.top) and edges.has(step.bottom) }
  claim are_lost(result, steps, tile)

  var rows: PerLane = [0; lane_count]
  for lane in 0..edges.size - 1 { rows[lane] = u32(edges[lane]) }

  var columns: [PerLane; tile_width] = [[0; lane_count]; tile_width]
  follow(steps, rows, tile.left, edit columns[..tile.right - tile.left])

  var found = List<Area>()
  for lane in 0..edges.size - 1 {
    invariant are_lost(found, steps, Area { ..tile, bottom: edges[lane] })

    strip = Area { ..tile, top: edges[lane], bottom: edges[lane + 1] }
    proof a_lane_has_one_depth(steps, edges, lane)
    push_lost(edit found, columns[..tile.right - tile.left], lane, strip)
  }

  found
}

// Adds the runs of a lane's pixels that are lost. `strip` is where the lane is.
fn push_lost(edit found: List<Area>, columns: [PerLane], lane: Size, strip: Area) {
  proved require strip.is_on_screen(), columns.size == strip.right - strip.left, lane < lane_count
  proved require every part in found { part.is_on_screen() }
  claim every part in found { part.is_on_screen() }
  claim every x: Int {
    every y: Int {
      any_covers(found, x, y)
        == (any_covers(old found, x, y)
          or (strip.covers(x, y) and columns[x - strip.left][lane] == lost))
    }
  }

  var left = strip.left
  for right in strip.left..strip.right {
    invariant strip.left <= left <= right and every part in found { part.is_on_screen() }
    invariant every x in left..right { columns[x - strip.left][lane] == lost }
    invariant every x: Int {
      every y: Int {
        any_covers(found, x, y)
          == (any_covers(old found, x, y)
            or (x < left and strip.covers(x, y) and columns[x - strip.left][lane] == lost))
      }
    }

    if columns[right - strip.left][lane] == lost { continue }
    if left < right { found.push(Area { ..strip, left, right }) }
    left = right + 1
  }

  if left < strip.right { found.push(Area { ..strip, left }) }
}

// Takes all the steps in some columns, which begin at `left`. `rows` says where each lane is.
simd fn follow(steps: [Step], rows: PerLane, left: Size, edit columns: [PerLane]) {
  proved require left < 1 << 16, 0 < columns.size <= tile_width
  proved require every column in columns {
    every lane in 0..lane_count { column[lane] == 0 }
  }

  claim every at, column in columns {
    every lane in 0..lane_count { column[lane] == depth_at(steps, left + at, rows[lane]) }
  }

  // The steps that go right across are saved up, until one comes that doesn't.
  var saved = Move {}, has_saved = false
  for count, step in steps {
    invariant saved.is_sound() and (has_saved or saved == Move {})
    invariant every at, column in columns {
      every lane in 0..lane_count {
        saved.moved(column, lane) == depth_at(steps[..count], left + at, rows[lane])
      }
    }

    (first, end) = (max(step.columns.left - left, 0), min(step.columns.right - left, columns.size))
    if first >= end { continue }

    if end - first == columns.size {
      saved.add(Move(step, rows))
      has_saved = true
    } else {
      if has_saved { saved.make(edit columns) }
      (saved, has_saved) = (Move {}, false)
      Move(step, rows).make(edit columns[first..end])
    }
  }

  saved.make(edit columns)
}

// What some steps in a row do to each lane. By default, that's nothing.
data Move { limits: PerLane = [lost; lane_count], depths: PerLane = [0; lane_count] }

inline fn Move.new(step: Step, rows: PerLane) -> Move {
  claim every lane in 0..lane_count {
    (result.limits[lane], result.depths[lane])
      == if step.top <= rows[lane] < step.bottom { (step.limit, step.depth) } else { (lost, 0) }
  }

  var move = Move {}
  for lane in 0..lane_count {
    is_in = u32(step.top) <= rows[lane] and rows[lane] < u32(step.bottom)
    move.limits[lane] = if is_in { step.limit } else { lost }
    move.depths[lane] = if is_in { step.depth } else { 0 }
  }

  move
}

inline fn Move.add(edit self, next: Move) {
  claim every lane in 0..lane_count {
    @limits[lane] == min((old @limits)[lane], next.limits[lane])
      and @depths[lane] == next.moved(old @depths, lane)
  }

  for lane in 0..lane_count {
    @limits[lane] = min(@limits[lane], next.limits[lane])
    @depths[lane] = advance(@depths[lane], next.limits[lane], next.depths[lane])
  }
}

inline fn Move.make(self, edit columns: [PerLane]) {
  claim every at, column in columns {
    every lane in 0..lane_count { column[lane] == @moved((old columns)[at], lane) }
  }

  for edit column in columns {
    for lane in 0..lane_count {
      column[lane] = advance(column[lane], @limits[lane], @depths[lane])
    }
  }
}
