// Why painting in several passes gives the same frame as painting in one.

part of paint

// A pixel's color once what's seen of the placements before `end` is painted.
spec fn color_up_to(end: Int, job: Job, x: Int, y: Int) -> u32? {
  seen = sight(job.shapes, 0, x, y)
  stacked(
    job.plan,
    between(seen.shapes, 0, end),
    if seen.is_open { job.background } else { none },
    x,
    y,
  )
}

spec fn is_painted_up_to(
  end: Int,
  job: Job,
  region: Area,
  stride: Int,
  before: [u32],
  after: [u32],
) -> Bool {
  require stride > 0

  after.size == before.size and every at, pixel in after {
    (x, y) = (at % stride, at / stride)
    if region.covers(x, y) and any_covers(job.wanted, x, y) {
      allows(color_up_to(end, job, x, y), pixel)
    } else {
      pixel == before[at]
    }
  }
}

spec fn go_backward(indexes: [Int]) -> Bool {
  every j in 0..indexes.size {
    every i in 0..j { indexes[i] > indexes[j] }
  }
}

proof fn sights_go_backward(shapes: [Shape], first: Int, x: Int, y: Int) {
  require 0 <= first
  decreases shapes.size - first

  claim go_backward(sight(shapes, first, x, y).shapes)
  claim every index in sight(shapes, first, x, y).shapes { first <= index < shapes.size }

  if first < shapes.size { sights_go_backward(shapes, first + 1, x, y) }
}

proof fn stacking_in_two(
  plan: [Placement],
  indexes: [Int],
  first: Int,
  end: Int,
  behind: u32?,
  middle: u32,
  x: Int,
  y: Int,
) {
  spec whole = stacked(plan, between(indexes, 0, end), behind, x, y)

  require go_backward(indexes), 0 <= first <= end
  require allows(stacked(plan, between(indexes, 0, first), behind, x, y), middle)

  claim whole is none or whole == stacked(plan, between(indexes, first, end), middle, x, y)

  if indexes.size > 0 and indexes[0] >= first {
    stacking_in_two(plan, indexes[1..], first, end, behind, middle, x, y)
  } else {
    prove every index in indexes { index < first }
    prove between(indexes, first, end) == [], between(indexes, 0, end) == between(indexes, 0, first)
  }
}

proof fn one_more_pass_at(pass: Pass, before: u32, x: Int, y: Int) {
  spec whole = color_up_to(pass.end(), pass.job, x, y)

  require any_covers(pass.job.wanted, x, y)
  require pass.first == 0 or allows(color_up_to(pass.first, pass.job, x, y), before)

  claim whole is none or whole == pass.color_at(before, x, y)

  seen = sight(pass.job.shapes, 0, x, y)
  behind: u32? = if seen.is_open { pass.job.background } else { none }
  middle = if pass.first == 0 and seen.is_open { pass.job.background } else { before }
  sights_go_backward(pass.job.shapes, 0, x, y)
  stacking_in_two(pass.job.plan, seen.shapes, pass.first, pass.end(), behind, middle, x, y)
}

proof fn one_more_pass(
  pass: Pass,
  region: Area,
  stride: Int,
  original: [u32],
  before: [u32],
  after: [u32],
) {
  require stride > 0, pass.has_painted(region, 0, stride, before, after)
  require if pass.first == 0 {
    before == original
  } else {
    is_painted_up_to(pass.first, pass.job, region, stride, original, before)
  }

  claim is_painted_up_to(pass.end(), pass.job, region, stride, original, after)

  prove every at, pixel in after {
    if region.covers(at % stride, at / stride)
        and any_covers(pass.job.wanted, at % stride, at / stride) {
      allows(color_up_to(pass.end(), pass.job, at % stride, at / stride), pixel)
    }
  } by {
    one_more_pass_at(pass, before[at], at % stride, at / stride)
  }
}

proof fn all_passes_at(job: Job, x: Int, y: Int) {
  claim color_up_to(job.plan.size, job, x, y) == color_at(job.plan, job.background, x, y)

  sights_go_backward(job.shapes, 0, x, y)
  hidden_shapes_dont_matter(job.plan, job.background, 0, x, y)
}

proof fn all_passes(job: Job, region: Area, stride: Int, before: [u32], after: [u32]) {
  require stride > 0, is_painted_up_to(job.plan.size, job, region, stride, before, after)
  claim is_painted(job.plan, job.background, job.wanted, region, stride, before, after)

  prove every at in 0..after.size {
    (x, y) = (at % stride, at / stride)
    color_up_to(job.plan.size, job, x, y) == color_at(job.plan, job.background, x, y)
  } by {
    all_passes_at(job, at % stride, at / stride)
  }
}
