// Why a crowded row can be painted one shape at a time.

part of crowd

// Whether it has all that shows of the job in its rows, and that's within the pass's bounds.
spec fn is_crowd_of(pass: Pass, crowd: Crowd) -> Bool {
  crowd.area.is_on_screen()
    and stand_for(crowd.unhidden, pass.job.shapes, crowd.area)
    and pass.bounds.has_crowd(pass.job.shapes, crowd.area)
}

// `spans` are where the shape with `count` others in front of it shows in the row `y`.
proof fn what_shows_is_paintable(pass: Pass, crowd: Crowd, count: Int, spans: [Span], y: Int) {
  spec unhidden = crowd.unhidden

  require is_crowd_of(pass, crowd), crowd.area.top <= y < crowd.area.bottom
  require 0 <= count < unhidden.size
  require every span in spans {
    span.shape == unhidden[count].index and every x: Int {
      if span.run.has(x) {
        unhidden[count].area.covers(x, y) and sight_of(unhidden[..count], x, y).is_open
      }
    }
  }

  claim are_paintable(spans, pass, y, crowd.area.right)

  prove every span in spans {
    (left, last) = (Int(span.run.left), span.run.right - 1)
    span.run.has(left)
      and span.run.has(last)
      and sight(pass.job.shapes, 0, left, y).shapes.has(span.shape)
      and sight(pass.job.shapes, 0, last, y).shapes.has(span.shape)
  } by {
    what_shows_stays_seen(unhidden, count + 1, span.run.left, y)
    what_shows_stays_seen(unhidden, count + 1, span.run.right - 1, y)
  }
}

proof fn laying_in_two(
  pass: Pass,
  front: [Int],
  back: [Int],
  behind: u32,
  middle: u32,
  x: Int,
  y: Int,
) {
  spec whole = pass.laid(front + back, behind, x, y)

  require allows(pass.laid(back, behind, x, y), middle)

  claim whole is none or whole == pass.laid(front, middle, x, y)

  if front.size > 0 { laying_in_two(pass, front[1..], back, behind, middle, x, y) }
}
