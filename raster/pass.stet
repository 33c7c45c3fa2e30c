// Divides the plan into passes, so that only so many stretches are prepared at once.

part proofs/pass

must not panic

import parallel
import ../geometry { Area, any_covers }
import ../placement { Placement }
import ./bounds { Bounds }
import ./picture { allows, laid_over }
import ./shapes { Shape, Sight, shapes_of, sight, to_shapes }
import ./stretch { Stretch, bytes_to_stretch }

// How many bytes of stretches are kept at once. One can take megabytes, and any number of windows
// can share a buffer. Past this limit a frame is painted in several passes, which is slower.
pub const stretch_bytes_kept = 64 << 20

// What there is to paint, which is the same for every pass over a frame.
pub type Job {
  pub readonly plan: [Placement],
  pub readonly shapes: List<Shape>,
  pub readonly background: u32,
  pub readonly wanted: [Area],
}
  claim @shapes == shapes_of(@plan) and every placed in @plan { placed.is_valid() }

pub fn Job.new(plan: [Placement], background: u32, wanted: [Area]) -> Job {
  proved require every placed in plan { placed.is_valid() }
  claim identical(result.plan, plan) and result.background == background and result.wanted == wanted

  Job { plan, shapes: to_shapes(plan), background, wanted }
}

// Placements that are painted together, from `first` onward. Each has an item in `stretches`, which
// is none if it's copied or can't be seen. Normally one pass has them all.
pub type Pass {
  pub readonly job: read Job,
  pub readonly bounds: ProofOnly<Bounds>,
  pub readonly first: Size,
  pub readonly stretches: List<Stretch?>,
} where first + stretches.size <= job.plan.size
  claim @bounds.are_inside(@job.shapes)
  claim every at, stretch in @stretches {
    if @bounds.areas[@first + at] is some(seen) {
      is_prepared(@job.plan[@first + at], stretch, seen)
    }
  }

pub fn Pass.end(self) -> Int { @first + @stretches.size }

pub fn Pass.has(self, index: Int) -> Bool { @first <= index < @end() }

// Whether `stretch` is what it takes to paint that part of the placement.
pub spec fn is_prepared(placed: Placement, stretch: Stretch?, part: Area) -> Bool {
  prepared = stretch else return placed.matches()
  not placed.matches()
    and identical(prepared.buffer, placed.buffer)
    and prepared.part.encloses(part)
}

// Takes as many placements as fit in `max_bytes`, or just one if that's too large by itself.
pub fn Pass.new(job: read Job, bounds: Bounds, first: Size, max_bytes: Size) -> Pass {
  proved require bounds.are_inside(job.shapes), first <= job.plan.size, max_bytes <= 64 << 20
  claim identical(result.job, job) and result.bounds == bounds
  claim result.first == first and min(first + 1, job.plan.size) <= result.end()
  claim result.stretches.size == 1 or result.stretches.sum(made => bytes_of(made)) <= max_bytes

  (plan, seen) = (job.plan, bounds.areas)
  spec var counted: List<Int> = []
  var end = first, room: Int = max_bytes
  while end < plan.size and room >= 0 {
    invariant room == max_bytes - counted.sum() and (room >= 0 or end == first + 1)
    invariant every at, bytes in counted {
      bytes == bytes_needed(plan[first + at], seen[first + at])
    }

    needed = bytes_needed(plan[end], seen[end])
    if needed > room and end > first { break }

    spec counted = counted + [needed]
    room -= needed
    end += 1
  }

  stretches =
    parallel.filled_by(end - first, at => prepare_stretch(plan[first + at], seen[first + at]))
  proof within_their_counts(stretches, counted)
  Pass { job, bounds: proof_only(bounds), first, stretches }
}

fn bytes_needed(placed: Placement, bound: Area?) -> Size {
  proved require placed.is_valid()
  proved require if bound is some(seen) { seen.is_on_screen() and placed.area.encloses(seen) }

  seen = bound else return 0
  if placed.method is :copied { 0 } else { bytes_to_stretch(placed.buffer, placed.area, seen) }
}

inline fn prepare_stretch(placed: Placement, bound: Area?) -> Stretch? {
  proved require placed.is_valid()
  proved require if bound is some(seen) { seen.is_on_screen() and placed.area.encloses(seen) }
  claim if bound is some(seen) { is_prepared(placed, result, seen) }
  claim bytes_of(result) <= bytes_needed(placed, bound)

  match placed.method {
    :copied => none
    :stretched => bound.map(seen => Stretch(placed.buffer, placed.area, seen))
  }
}
