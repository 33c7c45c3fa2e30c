// How much of a window can be seen.

must not panic

// At 0 a window can't be seen, and at 255 it isn't faded.
pub type Opacity = Int where 0 <= it <= 255

// Returns a * b / 255, to the nearest whole number. There are no ties, since 255 is odd.
pub fn times(a: Opacity, b: Opacity) -> Opacity {
  claim -255 < 2 * (255 * result - a * b) < 255

  // Nothing is more opaque than its parent, and 255 fades nothing.
  claim result <= min(a, b)
  claim if max(a, b) == 255 { result == min(a, b) }

  (a * b + 127) / 255
}
