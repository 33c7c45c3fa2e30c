// Paints nested windows onto monitors with fractional scales, with no gaps between neighbors.

pub module

must not panic
must terminate

import ./advice
import ./buffer
import ./damage/record as records
import ./damage/rule { is_damage }
import ./geometry
import ./opacity
import ./placement
import ./raster/paint as raster
import ./raster/picture { is_frame_of, is_painted }
import ./tree

pub type Area = geometry.Area
pub type Coordinate = geometry.Coordinate
pub type Length = geometry.Length
pub type ModeLength = geometry.ModeLength
pub type Monitor = geometry.Monitor
pub type Rect = geometry.Rect
pub type Scale = geometry.Scale
pub type ScaleTerm = geometry.ScaleTerm

pub type Advice = advice.Advice
pub type BadLayout = buffer.BadLayout
pub type Buffer = buffer.Buffer
pub type Format = buffer.Format
pub type Method = placement.Method
pub type Opacity = opacity.Opacity
pub type Placement = placement.Placement
pub type Record = records.Record
pub type Window = tree.Window

// What's on the desktop at one moment. It borrows the windows, so make a new one for each frame.
pub type Scene { layers: List<tree.Layer>, distant_ids: List<Int>, background: u32 }

// `windows` are the top-level windows, from back to front, and `background` is the color behind
// them.
pub fn Scene.new(windows: [Window], background: u32 = 0xff00_0000) -> Scene {
  claim identical(result.layers, tree.layers_of(tree.locate(windows)))
  claim result.distant_ids == tree.distant_ids_of(tree.locate(windows))
  claim result.background == background

  (layers, distant_ids) = tree.flatten(windows)
  Scene { layers, distant_ids, background }
}

// Paints a monitor's frame, whose format is `:xrgb`. `stride` is in pixels, and by default is the
// monitor's width. With `damage`, no pixel outside that area is written.
pub fn Scene.paint(
  self,
  monitor: Monitor,
  edit frame: [u32],
  stride: Int? = none,
  damage: Area? = none,
) fails BadLayout {
  spec step = stride else monitor.width

  claim succeeds == buffer.is_layout(frame.size, monitor.width, monitor.height, step)
  claim if succeeds {
    is_painted(
      @plan(monitor),
      @background,
      [damage else monitor.area()],
      monitor.area(),
      step,
      old frame,
      frame,
    )
  }

  claim if fails { frame == old frame }

  @paint_areas(monitor, edit frame, [damage else monitor.area()], stride)
}

// Like `paint`, for just the pixels that are in any of the areas. They may come in any order,
// overlap, be empty or reach off the monitor, and each pixel is painted once.
pub fn Scene.paint_areas(
  self,
  monitor: Monitor,
  edit frame: [u32],
  areas: [Area],
  stride: Int? = none,
) fails BadLayout {
  spec step = stride else monitor.width

  claim succeeds == buffer.is_layout(frame.size, monitor.width, monitor.height, step)
  claim if succeeds {
    is_painted(@plan(monitor), @background, areas, monitor.area(), step, old frame, frame)
  }

  claim if fails { frame == old frame }

  row_step = stride else monitor.width
  buffer.check_layout(frame.size, monitor.width, monitor.height, row_step)
  wanted = geometry.parts_within(areas, monitor.area())

  // An idle desktop has no damage, and shouldn't pay for a plan.
  if wanted.is_empty() { return }

  raster.paint(@plan(monitor), @background, wanted, edit frame, row_step)
}

// Returns a new frame for each monitor. To reuse frames, which is faster, call `paint`.
pub fn Scene.paint_all(self, monitors: [Monitor]) -> List<List<u32>> {
  claim result.size == monitors.size
  claim every index, monitor in monitors {
    is_frame_of(@plan(monitor), @background, monitor, result[index])
  }

  monitors.map(monitor => {
    var frame = List.filled(monitor.width * monitor.height, u32(0))
    raster.paint(@plan(monitor), @background, [monitor.area()], edit frame, monitor.width)
    frame
  })
}

// Returns what the next scene's `damage` needs to know about this one. It has none of the pixels.
pub fn Scene.record(self, monitor: Monitor) -> Record {
  claim records.is_record_of(result, @layers, @distant_ids, @background, monitor)

  records.record(@layers, @distant_ids, @background, monitor)
}

// Lists the areas that have to be repainted in a frame of the recorded scene. They don't overlap,
// and go from top to bottom and then from left to right. If there would be more than 256, it gives
// one around them all. With no record, or one of another size, it gives the whole monitor.
pub fn Scene.damage(self, monitor: Monitor, record: read Record?) -> List<Area> {
  claim result.size <= 256
  claim if record is some(earlier) {
    is_damage(result, earlier, @record(monitor), @layers, monitor)
  } else {
    result == [monitor.area()]
  }

  earlier = record else return [monitor.area()]
  records.damage(earlier, @record(monitor), @layers, monitor)
}

// Lists the buffers that reach the monitor, from back to front. A compositor that paints with a
// GPU, or gives a buffer a plane of its own, can work from this.
pub fn Scene.plan(self, monitor: Monitor) -> List<Placement> {
  claim identical(result, @layers.filter_map(layer => placement.place(layer, monitor)))
  claim every placed in result { placed.is_valid() }

  @layers.filter_map(layer => placement.place(layer, monitor))
}

// Tells each window the scale of the monitor that has most of it, and the size of buffer that
// would be copied there. A window that's on no monitor gets no advice, and should keep its last.
pub fn Scene.advise(self, monitors: [Monitor]) -> List<Advice> {
  @layers.filter_map(layer => advice.advise(layer.window.id, layer.rect, monitors))
}
