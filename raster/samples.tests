// Small plans, for the painter's tests.

import ../buffer { Buffer, Format }
import ../geometry { Area }
import ../placement { Placement }
import ../tests/model

const pixel: [u32] = [0]

pub const noise = model.noise(1700, 1)
pub const screen = Area { left: 0, top: 0, right: 10, bottom: 2 }

pub type Edge = Int where -3 <= it <= 36
pub type Side = Int where 1 <= it <= 40

pub fn stretched_over(left: Int, right: Int, format: Format) -> Placement {
  area = Area { ..screen, left, right }
  Placement { id: 0, area, method: :stretched, buffer: Buffer(pixel, 1, 1, format) }
}
