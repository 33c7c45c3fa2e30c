// Divides a frame into bands of rows, which the cores share, and finds what can be seen in each.

must not panic

import parallel
import ../geometry { Area }
import ./hidden { Unhidden, band_height, stand_for, unhidden_in }
import ./shapes { Shape }
import ./strips { Strip, are_stacked, end_of, strips }

// How many spans a band keeps while it waits to be painted. A few thousand windows can cut each
// other into a billion spans, which wouldn't fit in memory. The rows past this limit are worked out
// as they're painted, which is slower. A 4K frame of 100,000 small windows stays under it.
pub const spans_kept = 1 << 16

// Some rows of the region that's painted. The strips begin at its top, and normally have them all.
pub data Band { area: Area, strips: List<Strip> }

// Whether its strips follow each other within it, and their spans are within their shapes.
pub spec fn Band.fits(self, shapes: [Shape]) -> Bool {
  @area.is_on_screen()
    and @area.bottom - @area.top <= band_height
    and are_stacked(@strips, @area.top)
    and end_of(@strips, @area.top) <= @area.bottom
    and every strip in @strips { strip.fits(shapes, @area) }
}

// Whether they also have just what's seen at the wanted pixels.
pub spec fn Band.shows(self, shapes: [Shape], wanted: [Area]) -> Bool {
  @fits(shapes) and every strip in @strips { strip.shows(shapes, wanted, @area) }
}

pub spec fn band_of(region: Area, index: Int) -> Area {
  require region.is_on_screen(), 0 <= index < 1 << 16

  top = region.top + index * band_height
  Area { ..region, top, bottom: min(top + band_height, region.bottom) }
}

pub fn visible_bands(shapes: [Shape], wanted: [Area], region: Area, max_spans: Size) -> List<Band> {
  proved require region.is_on_screen(), max_spans <= 1 << 16
  claim result.size == (region.bottom - region.top).ceil_div(band_height)
  claim every index, band in result {
    band.area == band_of(region, index) and band.shows(shapes, wanted)
  }

  claim every band in result { band.strips.sum(strip => strip.spans.size) <= max_spans }

  parallel.filled_by((region.bottom - region.top).ceil_div(band_height), index => {
    top = region.top + index * band_height
    area = Area { ..region, top, bottom: min(top + band_height, region.bottom) }
    Band { area, strips: strips(shapes, wanted, area, max_spans) }
  })
}

// Returns the rows that have no strips, because there wasn't room for their spans.
pub fn Band.crowded_area(self) -> Area {
  Area { ..@area, top: @strips.last()?.bottom else @area.top }
}

// A band's crowded rows, and the shapes that show in them.
pub data Crowd { area: Area, unhidden: List<Unhidden> }

// Returns none if the band has no crowded rows. The band doesn't keep its crowd, since any number
// of windows can reach through all the bands, and each band would hold a list of them at once.
pub fn Band.crowd(self, shapes: [Shape]) -> Crowd? {
  proved require @fits(shapes)
  claim (result is none) == @crowded_area().is_empty()
  claim if result is some(crowd) {
    crowd.area == @crowded_area() and stand_for(crowd.unhidden, shapes, crowd.area)
  }

  area = @crowded_area()
  if area.is_empty() { return none }

  Crowd { area, unhidden: unhidden_in(shapes, area) }
}
