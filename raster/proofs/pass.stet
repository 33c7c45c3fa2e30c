// What one pass has to do to a frame, in the words that the claims use.

part of pass

// The color of some of the placements, which go from front to back, over `behind`.
pub spec fn stacked(plan: [Placement], indexes: [Int], behind: u32?, x: Int, y: Int) -> u32? {
  front = indexes.first() else return behind
  laid_over(try plan.get(front), stacked(plan, indexes[1..], behind, x, y), x, y)
}

pub spec fn between(indexes: [Int], first: Int, end: Int) -> List<Int> {
  indexes.filter(index => first <= index < end)
}

// The color of those of the placements that are in the pass, over `behind`.
pub spec fn Pass.laid(self, indexes: [Int], behind: u32, x: Int, y: Int) -> u32? {
  stacked(@job.plan, between(indexes, @first, @end()), behind, x, y)
}

pub spec fn Job.sight(self, x: Int, y: Int) -> Sight {
  sight(@shapes, 0, x, y).only_if(any_covers(@wanted, x, y))
}

// What the pass makes of a pixel that was `before`. The first pass paints the background too.
pub spec fn Pass.color_at(self, before: u32, x: Int, y: Int) -> u32? {
  seen = @job.sight(x, y)
  behind = if @first == 0 and seen.is_open { @job.background } else { before }
  @laid(seen.shapes, behind, x, y)
}

// Whether it has painted the region and nothing else, in pixels that begin at the row `top`.
pub spec fn Pass.has_painted(
  self,
  region: Area,
  top: Int,
  stride: Int,
  before: [u32],
  after: [u32],
) -> Bool {
  require stride > 0

  after.size == before.size and every at, pixel in after {
    (x, y) = (at % stride, top + at / stride)
    if region.covers(x, y) {
      allows(@color_at(before[at], x, y), pixel)
    } else {
      pixel == before[at]
    }
  }
}

// The same, for the row `y` from `left` onward.
pub spec fn Pass.has_painted_row(self, left: Int, y: Int, before: [u32], after: [u32]) -> Bool {
  after.size == before.size and every x, pixel in after {
    if x >= left { allows(@color_at(before[x], x, y), pixel) } else { pixel == before[x] }
  }
}

spec fn bytes_of(stretch: Stretch?) -> Int {
  if stretch is some(made) { made.bytes() } else { 0 }
}

proof fn within_their_counts(stretches: [Stretch?], counts: [Int]) {
  require stretches.size == counts.size
  require every at, made in stretches { bytes_of(made) <= counts[at] }
  claim stretches.sum(made => bytes_of(made)) <= counts.sum()

  if counts.size > 0 {
    within_their_counts(stretches[..counts.size - 1], counts[..counts.size - 1])
  }
}
