// All that it takes to work out what can be seen: where each placement is, and whether it hides
// what's behind it.

must not panic

import ../geometry { Area }
import ../opacity { is_opaque }
import ../placement { Placement }

// A list of shapes goes from back to front, and has one for each placement in the plan.
pub data Shape { area: Area, is_opaque: Bool }

const nowhere = Area { left: 0, top: 0, right: 0, bottom: 0 }

// A window at an opacity of 0 is left out, like one that's hidden.
pub fn to_shapes(plan: [Placement]) -> List<Shape> {
  plan.map(placed => Shape {
    area: if placed.opacity > 0 { placed.area } else { nowhere },
    is_opaque: is_opaque(placed.buffer.format, placed.opacity),
  })
}

// An `:xrgb` buffer that isn't faded hides what's behind it, so nothing there is painted. Nor is
// a buffer at an opacity of 0.
pub spec fn shapes_of(plan: [Placement]) -> List<Shape> {
  plan.map(placed => Shape {
    area: if placed.opacity > 0 { placed.area } else { nowhere },
    is_opaque: placed.buffer.format is :xrgb and placed.opacity == 255,
  })
}

// What's seen at one pixel: some shapes from front to back, and whether anything shows behind them.
pub spec data Sight { shapes: List<Int>, is_open: Bool }

pub spec fn Sight.then(self, index: Int, is_there: Bool, is_opaque: Bool) -> Sight {
  if @is_open and is_there {
    Sight { shapes: @shapes + [index], is_open: not is_opaque }
  } else {
    self
  }
}

// What's seen of the shapes from `first` onward.
pub spec fn sight(shapes: [Shape], first: Int, x: Int, y: Int) -> Sight {
  decreases shapes.size - first

  shape = shapes.get(first) else return Sight { shapes: [], is_open: true }
  sight(shapes, first + 1, x, y).then(first, shape.area.covers(x, y), shape.is_opaque)
}

// Nothing at all is seen at a pixel that isn't wanted.
pub spec fn Sight.only_if(self, is_wanted: Bool) -> Sight {
  if is_wanted { self } else { Sight { shapes: [], is_open: false } }
}
