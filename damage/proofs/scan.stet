// Why the steps lose just the pixels where two stacks differ.

part of scan

spec fn depth_at(steps: [Step], x: Int, y: Int) -> u32 {
  step = steps.last() else return 0
  from = depth_at(steps[..steps.size - 1], x, y)
  if step.columns.has(x) and step.top <= y < step.bottom {
    advance(from, step.limit, step.depth)
  } else {
    from
  }
}

// Whether the areas have just the pixels of `within` that the steps lose.
spec fn are_lost(areas: [Area], steps: [Step], within: Area) -> Bool {
  (every area in areas { area.is_on_screen() }) and every x: Int {
    every y: Int {
      any_covers(areas, x, y) == (within.covers(x, y) and depth_at(steps, x, y) == lost)
    }
  }
}

spec fn Move.moved(self, column: PerLane, lane: Int) -> u32 {
  require 0 <= lane < lane_count

  advance(column[lane], @limits[lane], @depths[lane])
}

// What it takes for two moves to add up.
spec fn Move.is_sound(self) -> Bool {
  every lane in 0..lane_count { @depths[lane] == 0 or @limits[lane] <= @depths[lane] }
}

spec fn go_down(edges: [Int]) -> Bool {
  every j in 0..edges.size {
    every i in 0..j { edges[i] < edges[j] }
  }
}

spec fn divide(edges: [Int], area: Area) -> Bool {
  2 <= edges.size <= lane_count + 1
    and go_down(edges)
    and (edges[0], edges[edges.size - 1]) == (area.top, area.bottom)
}

spec fn has_edges_of(edges: [Int], pieces: [Piece], area: Area) -> Bool {
  every piece in pieces {
    Area { top, bottom, .. } = piece.area
    (if area.top < top < area.bottom { edges.has(top) })
      and (if area.top < bottom < area.bottom { edges.has(bottom) })
  }
}

spec fn Step.has_rows_of(self, pieces: [Piece], area: Area) -> Bool {
  any piece in pieces {
    @top == max(piece.area.top, area.top) and @bottom == min(piece.area.bottom, area.bottom)
  }
}

proof fn a_lane_has_one_depth(steps: [Step], edges: [Int], lane: Int) {
  require go_down(edges), 0 <= lane < edges.size - 1
  require every step in steps { edges.has(step.top) and edges.has(step.bottom) }
  claim every x: Int {
    every y in edges[lane]..edges[lane + 1] {
      depth_at(steps, x, y) == depth_at(steps, x, edges[lane])
    }
  }

  if steps.size > 0 { a_lane_has_one_depth(steps[..steps.size - 1], edges, lane) }
}

spec fn are_positions(positions: Map<Size, Size>, pieces: [Piece]) -> Bool {
  (every _, at in positions { at < pieces.size }) and every at, piece in pieces {
    if number_of(piece) is some(number) { positions.get(number) == at }
  }
}

spec fn can_rank(after: [Piece]) -> Bool {
  after.size <= 1 << 30 and every j, piece in after {
    every i in 0..j { after[i] != piece or piece.content is :changed }
  }
}

// What's `:changed` is unlike anything else, so it's never met.
spec fn has_met(done: [Piece], piece: Piece) -> Bool {
  piece.content is not :changed and done.has(piece)
}

spec fn are_met_once(before: [Piece], after: [Piece]) -> Bool {
  every j, piece in before {
    every i in 0..j { before[i] != piece or not has_met(after, piece) }
  }
}

spec fn rank_in(after: [Piece], piece: Piece) -> u32 {
  at = after.find(piece) else return lost
  if piece.content is :changed or at >= 1 << 30 { lost } else { rank(at, piece) }
}

// A pixel's depth after the steps for some of the earlier pieces.
spec fn depth_after(done: [Piece], after: [Piece], x: Int, y: Int) -> u32 {
  piece = done.last() else return 0
  from = depth_after(done[..done.size - 1], after, x, y)
  if piece.area.covers(x, y) {
    advance(from, rank_in(after, piece), rank_in(after, piece))
  } else {
    from
  }
}

// Whether a later piece that wasn't met would show at a pixel that has ended at this depth.
spec fn misses(before: [Piece], after: [Piece], depth: u32, x: Int, y: Int) -> Bool {
  any at, piece in after {
    piece.area.covers(x, y) and not has_met(before, piece) and (depth % 2 == 0 or at < depth / 2)
  }
}

// Whether the pixel has seen the same as it does in the later stack, down to this depth.
spec fn is_in_step(done: [Piece], after: [Piece], depth: u32, x: Int, y: Int) -> Bool {
  seen = view(done, x, y)
  depth / 2 <= after.size
    and seen == view(after[..depth / 2], x, y)
    and not seen.is_changed
    and seen.is_open == (depth % 2 == 0)
    and every at, piece in after {
      if piece.area.covers(x, y) {
        if at < depth / 2 {
          has_met(done, piece)
        } else {
          not (seen.is_open and has_met(done, piece))
        }
      }
    }
}

// Whether the pixel is lost, or has gone past a piece whose step is still to come, and will lose
// it.
spec fn has_skipped(done: [Piece], after: [Piece], depth: u32, x: Int, y: Int) -> Bool {
  depth == lost or any at, piece in after {
    piece.area.covers(x, y) and not has_met(done, piece) and at + 1 < depth / 2
  }
}

// The position of the first piece over a pixel, from `from` onward.
spec fn next_over(pieces: [Piece], from: Int, x: Int, y: Int) -> Int {
  require 0 <= from <= pieces.size
  decreases pieces.size - from

  claim from <= result <= pieces.size
    and (result == pieces.size or pieces[result].area.covers(x, y))
  claim every at in from..result { not pieces[at].area.covers(x, y) }

  if from == pieces.size or pieces[from].area.covers(x, y) {
    from
  } else {
    next_over(pieces, from + 1, x, y)
  }
}

proof fn a_view_goes_on(pieces: [Piece], count: Int, x: Int, y: Int) {
  spec (start, whole) = (view(pieces[..count], x, y), view(pieces, x, y))

  require 0 <= count <= pieces.size

  claim start.pieces.is_prefix_of(whole.pieces) and (start.is_open or whole == start)

  if count < pieces.size { a_view_goes_on(pieces[..pieces.size - 1], count, x, y) }
}

proof fn what_is_seen_next(pieces: [Piece], from: Int, x: Int, y: Int) {
  spec (start, next) = (view(pieces[..from], x, y), next_over(pieces, from, x, y))

  require 0 <= from <= pieces.size, start.is_open
  decreases pieces.size - from

  claim view(pieces[..next], x, y) == start
  claim view(pieces, x, y).pieces.get(start.pieces.size) == pieces.get(next)

  if next > from { what_is_seen_next(pieces, from + 1, x, y) }
}

proof fn one_step_from_in_step(
  before: [Piece],
  after: [Piece],
  count: Int,
  from: u32,
  x: Int,
  y: Int,
) {
  spec (done, ranked) = (before[..count + 1], rank_in(after, before[count]))
  spec depth = advance(from, ranked, ranked)

  require 0 <= count < before.size, can_rank(after), are_met_once(before, after)
  require before[count].area.covers(x, y), is_in_step(before[..count], after, from, x, y)

  claim is_in_step(done, after, depth, x, y)
    or (has_skipped(done, after, depth, x, y) and differs(before, after, x, y))

  piece = before[count]
  prove not (has_met(before[..count], piece) and has_met(after, piece))
  if from % 2 == 0 {
    what_is_seen_next(after, from / 2, x, y)
    what_is_seen_next(before, count, x, y)

    // A pixel that's still open stays in step just if this is the piece that it would see next.
    if after.get(next_over(after, from / 2, x, y)) == piece and piece.content is not :changed {
      prove is_in_step(done, after, depth, x, y)
    } else {
      prove differs(before, after, x, y)
    }
  }
}

proof fn in_step_or_different(before: [Piece], after: [Piece], count: Int, x: Int, y: Int) {
  spec done = before[..count]
  spec depth = depth_after(done, after, x, y)

  require 0 <= count <= before.size, can_rank(after), are_met_once(before, after)
  decreases count

  claim is_in_step(done, after, depth, x, y)
    or (has_skipped(done, after, depth, x, y) and differs(before, after, x, y))

  if count > 0 {
    in_step_or_different(before, after, count - 1, x, y)
    from = depth_after(before[..count - 1], after, x, y)
    if is_in_step(before[..count - 1], after, from, x, y) and before[count - 1].area.covers(x, y) {
      one_step_from_in_step(before, after, count - 1, from, x, y)
    }
  }
}

proof fn the_lost_differ(before: [Piece], after: [Piece], x: Int, y: Int) {
  spec depth = depth_after(before, after, x, y)

  require can_rank(after), are_met_once(before, after)

  claim (depth == lost or misses(before, after, depth, x, y)) == differs(before, after, x, y)

  in_step_or_different(before, after, before.size, x, y)
  if is_in_step(before, after, depth, x, y) {
    a_view_goes_on(after, depth / 2, x, y)
    if depth % 2 == 0 { what_is_seen_next(after, depth / 2, x, y) }
  }
}
