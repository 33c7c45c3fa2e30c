// Finds an area around all that can be seen of each shape, so that no more of it is stretched.

must not panic

import ../geometry { Area, enclosing }
import ./bands { Band, Crowd }
import ./hidden { stand_for }
import ./shapes { Shape, sight }
import ./strips { Strip }

// An area for each shape, which is none if the shape is hidden.
pub data Bounds { areas: List<Area?> }

pub spec fn Bounds.are_inside(self, shapes: [Shape]) -> Bool {
  @areas.size == shapes.size and every index, bound in @areas {
    if bound is some(area) { area.is_on_screen() and shapes[index].area.encloses(area) }
  }
}

// Whether that part of a shape is within its bound.
pub spec fn Bounds.has_part(self, index: Int, part: Area) -> Bool {
  0 <= index < @areas.size and @areas[index] is some(bound) and bound.encloses(part)
}

pub spec fn Bounds.has_strip(self, strip: Strip) -> Bool {
  every span in strip.spans { @has_part(span.shape, strip.area_of(span.run)) }
}

// Whether each pixel of some crowded rows is within the bounds of the shapes that show there.
pub spec fn Bounds.has_crowd(self, shapes: [Shape], area: Area) -> Bool {
  every y in area.top..area.bottom {
    every x in area.left..area.right {
      every index in sight(shapes, 0, x, y).shapes {
        0 <= index < @areas.size and @areas[index] is some(bound) and bound.covers(x, y)
      }
    }
  }
}

pub spec fn Bounds.has_band(self, shapes: [Shape], band: Band) -> Bool {
  @has_crowd(shapes, band.crowded_area()) and every strip in band.strips { @has_strip(strip) }
}

spec fn Bounds.have_grown_from(self, before: Bounds) -> Bool {
  @areas.size == before.areas.size and every index, bound in before.areas {
    if bound is some(was) { @has_part(index, was) }
  }
}

pub fn visible_bounds(shapes: [Shape], bands: [Band]) -> Bounds {
  proved require every band in bands { band.fits(shapes) }
  claim result.are_inside(shapes)
  claim every band in bands { result.has_band(shapes, band) }

  var bounds = Bounds { areas: List.filled(shapes.size, none) }
  for band in bands { bounds.add_band(band, shapes) }
  bounds
}

fn Bounds.add_band(edit self, band: Band, shapes: [Shape]) {
  proved require @are_inside(shapes), band.fits(shapes)
  claim @are_inside(shapes), @have_grown_from(old self), @has_band(shapes, band)

  if band.crowd(shapes) is some(crowd) { @add_crowd(crowd, proof_only(shapes)) }
  for strip in band.strips { @add_strip(strip, proof_only(shapes), proof_only(band.area)) }
}

fn Bounds.add_crowd(edit self, crowd: Crowd, shapes: ProofOnly<[Shape]>) {
  proved require @are_inside(shapes), stand_for(crowd.unhidden, shapes, crowd.area)
  claim @are_inside(shapes), @have_grown_from(old self), @has_crowd(shapes, crowd.area)

  for count, shape in crowd.unhidden {
    invariant every done in crowd.unhidden[..count] { @has_part(done.index, done.area) }

    @add_part(shape.index, shape.area)
  }
}

inline fn Bounds.add_strip(
  edit self,
  strip: Strip,
  shapes: ProofOnly<[Shape]>,
  band: ProofOnly<Area>,
) {
  proved require @are_inside(shapes), band.is_on_screen()
  proved require strip.top < strip.bottom, strip.fits(shapes, band)
  claim @are_inside(shapes), @have_grown_from(old self), @has_strip(strip)

  for span in strip.spans { @add_part(span.shape, strip.area_of(span.run)) }
}

inline fn Bounds.add_part(edit self, index: Size, part: Area) {
  proved require index < @areas.size

  @areas[index] = enclosing(@areas[index] else part, part)
}
