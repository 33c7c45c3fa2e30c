// A slow, plain version of the package, which calls none of its code.

// The part of stretched pixel `at`, in 256ths, that comes from source pixels before `edge`.
fn share_before(edge: Int, at: Int, source: Int, target: Int) -> Int {
  if edge == 0 { return 0 }
  if edge == source { return 256 }

  radius = i128(max(source, target))
  center = (2 * i128(at) + 1) * source
  covered = (2 * i128(edge) * target - (center - radius)).clamp(0, 2 * radius)
  Int((256 * covered + radius) / (2 * radius))
}

pub fn weight(index: Int, at: Int, source: Int, target: Int) -> Int {
  share_before(index + 1, at, source, target) - share_before(index, at, source, target)
}
