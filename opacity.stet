// How much of a window can be seen.

must not panic

import ./buffer { Format }

// At 0 a window can't be seen, and at 255 it isn't faded.
pub type Opacity = Int where 0 <= it <= 255

// Returns a * b / 255, to the nearest whole number. There are no ties, since 255 is odd.
pub fn times(a: Opacity, b: Opacity) -> Opacity {
  claim -255 < 2 * (255 * result - a * b) < 255

  // Nothing is more opaque than its parent, and 255 fades nothing.
  claim result <= min(a, b)
  claim if max(a, b) == 255 { result == min(a, b) }

  (a * b + 127) / 255
}

// Whether a window hides all that's behind it, whatever its pixels are.
pub fn is_opaque(format: Format, opacity: Opacity) -> Bool { format is :xrgb and opacity == 255 }
