// Why painting in several passes gives the same frame as painting in one.

part of paint

spec fn between(indexes: [Int], first: Int, end: Int) -> List<Int> {
  indexes.filter(index => first <= index < end)
}

spec fn Pass.sight(self, plan: [Placement], x: Int, y: Int) -> Sight {
  sight(shapes_of(plan), 0, x, y).only_if(any_covers(@wanted, x, y))
}

// What the pass makes of a pixel that was `before`. The first pass paints the background too.
spec fn Pass.color_at(
  self,
  plan: [Placement],
  background: u32,
  before: u32,
  x: Int,
  y: Int,
) -> u32? {
  seen = @sight(plan, x, y)
  behind = if @first == 0 and seen.is_open { background } else { before }
  @laid(plan, seen.shapes, behind, x, y)
}

// The color of those of the placements that are in the pass, over `behind`.
spec fn Pass.laid(self, plan: [Placement], indexes: [Int], behind: u32, x: Int, y: Int) -> u32? {
  stacked(plan, between(indexes, @first, @end()), behind, x, y)
}

// Like the plain `is_painted`, for what one pass does.
spec fn Pass.is_painted(
  self,
  plan: [Placement],
  background: u32,
  region: Area,
  top: Int,
  stride: Int,
  before: [u32],
  after: [u32],
) -> Bool {
  require stride > 0

  after.size == before.size and every at, pixel in after {
    (x, y) = (at % stride, top + at / stride)
    if region.covers(x, y) {
      allows(@color_at(plan, background, before[at], x, y), pixel)
    } else {
      pixel == before[at]
    }
  }
}

// A pixel's color once what's seen of the placements before `end` is painted.
spec fn color_up_to(end: Int, plan: [Placement], background: u32, x: Int, y: Int) -> u32? {
  seen = sight(shapes_of(plan), 0, x, y)
  stacked(plan, between(seen.shapes, 0, end), if seen.is_open { background } else { none }, x, y)
}

spec fn is_painted_up_to(
  end: Int,
  plan: [Placement],
  background: u32,
  wanted: [Area],
  region: Area,
  stride: Int,
  before: [u32],
  after: [u32],
) -> Bool {
  require stride > 0

  after.size == before.size and every at, pixel in after {
    (x, y) = (at % stride, at / stride)
    if region.covers(x, y) and any_covers(wanted, x, y) {
      allows(color_up_to(end, plan, background, x, y), pixel)
    } else {
      pixel == before[at]
    }
  }
}

proof fn a_batch_is_seen_once(spans: [Span], x: Int) {
  require is_batch(spans)
  claim shapes_at(spans, x)
    == if any span in spans { span.run.has(x) } { [Int(spans[0].shape)] } else { [] }

  if spans.size > 1 { a_batch_is_seen_once(spans[..spans.size - 1], x) }
}

proof fn one_more_batch(spans: [Span], first: Int, end: Int, pass: Pass) {
  require 0 <= first < end <= spans.size, is_batch(spans[first..end])
  claim every x: Int {
    is_laid = pass.has(spans[first].shape) and any span in spans[first..end] { span.run.has(x) }
    between(shapes_at(spans[first..], x), pass.first, pass.end())
      == (if is_laid { [Int(spans[first].shape)] } else { [] })
        + between(shapes_at(spans[end..], x), pass.first, pass.end())
  } by {
    a_batch_is_seen_once(spans[first..end], x)
  }
}

spec fn go_backward(indexes: [Int]) -> Bool {
  every j in 0..indexes.size {
    every i in 0..j { indexes[i] > indexes[j] }
  }
}

proof fn sights_go_backward(shapes: [Shape], first: Int, x: Int, y: Int) {
  require 0 <= first
  decreases shapes.size - first

  claim go_backward(sight(shapes, first, x, y).shapes)
  claim every index in sight(shapes, first, x, y).shapes { first <= index < shapes.size }

  if first < shapes.size { sights_go_backward(shapes, first + 1, x, y) }
}

proof fn stacking_in_two(
  plan: [Placement],
  indexes: [Int],
  first: Int,
  end: Int,
  behind: u32?,
  middle: u32,
  x: Int,
  y: Int,
) {
  spec whole = stacked(plan, between(indexes, 0, end), behind, x, y)

  require go_backward(indexes), 0 <= first <= end
  require allows(stacked(plan, between(indexes, 0, first), behind, x, y), middle)

  claim whole is none or whole == stacked(plan, between(indexes, first, end), middle, x, y)

  if indexes.size > 0 and indexes[0] >= first {
    stacking_in_two(plan, indexes[1..], first, end, behind, middle, x, y)
  } else {
    prove every index in indexes { index < first }
    prove between(indexes, first, end) == [], between(indexes, 0, end) == between(indexes, 0, first)
  }
}

proof fn one_more_pass_at(
  plan: [Placement],
  pass: Pass,
  background: u32,
  before: u32,
  x: Int,
  y: Int,
) {
  spec whole = color_up_to(pass.end(), plan, background, x, y)

  require any_covers(pass.wanted, x, y)
  require pass.first == 0 or allows(color_up_to(pass.first, plan, background, x, y), before)

  claim whole is none or whole == pass.color_at(plan, background, before, x, y)

  seen = sight(shapes_of(plan), 0, x, y)
  behind: u32? = if seen.is_open { background } else { none }
  middle = if pass.first == 0 and seen.is_open { background } else { before }
  sights_go_backward(shapes_of(plan), 0, x, y)
  stacking_in_two(plan, seen.shapes, pass.first, pass.end(), behind, middle, x, y)
}

proof fn one_more_pass(
  plan: [Placement],
  pass: Pass,
  background: u32,
  region: Area,
  stride: Int,
  original: [u32],
  before: [u32],
  after: [u32],
) {
  require stride > 0, pass.is_painted(plan, background, region, 0, stride, before, after)
  require if pass.first == 0 {
    before == original
  } else {
    is_painted_up_to(pass.first, plan, background, pass.wanted, region, stride, original, before)
  }

  claim is_painted_up_to(pass.end(), plan, background, pass.wanted, region, stride, original, after)

  prove every at, pixel in after {
    if region.covers(at % stride, at / stride)
        and any_covers(pass.wanted, at % stride, at / stride) {
      allows(color_up_to(pass.end(), plan, background, at % stride, at / stride), pixel)
    }
  } by {
    one_more_pass_at(plan, pass, background, before[at], at % stride, at / stride)
  }
}

proof fn all_passes_at(plan: [Placement], background: u32, x: Int, y: Int) {
  claim color_up_to(plan.size, plan, background, x, y) == color_at(plan, background, x, y)

  sights_go_backward(shapes_of(plan), 0, x, y)
  hidden_shapes_dont_matter(plan, background, 0, x, y)
}

proof fn all_passes(
  plan: [Placement],
  background: u32,
  wanted: [Area],
  region: Area,
  stride: Int,
  before: [u32],
  after: [u32],
) {
  require stride > 0,
    is_painted_up_to(plan.size, plan, background, wanted, region, stride, before, after)
  claim is_painted(plan, background, wanted, region, stride, before, after)

  prove every at in 0..after.size {
    (x, y) = (at % stride, at / stride)
    color_up_to(plan.size, plan, background, x, y) == color_at(plan, background, x, y)
  } by {
    all_passes_at(plan, background, at % stride, at / stride)
  }
}

proof fn laying_in_two(
  plan: [Placement],
  pass: Pass,
  front: [Int],
  back: [Int],
  behind: u32,
  middle: u32,
  x: Int,
  y: Int,
) {
  spec whole = pass.laid(plan, front + back, behind, x, y)

  require allows(pass.laid(plan, back, behind, x, y), middle)

  claim whole is none or whole == pass.laid(plan, front, middle, x, y)

  if front.size > 0 {
    laying_in_two(plan, pass, front[1..], back, behind, middle, x, y)
  }
}
