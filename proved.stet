// The rules that compare several calls, by subject. Those about one call are claims on the methods
// in hairline.stet. proofs/terms.stet defines the words here, and the other parts have lemmas.

part proofs/terms, proofs/scene, proofs/repaint

import ./advice { Advice, advise }
import ./buffer { BadLayout, Buffer, Format, is_layout }
import ./damage/record { look_of }
import ./damage/rule {
  any_reaches, drawn_ids, is_redrawn, is_see_through, looks_of, showing, spreads_to,
}
import ./geometry { Area, Monitor, Rect, Scale, any_covers }
import ./hairline { Scene }
import ./opacity { Opacity }
import ./placement { Placement, fits, place }
import ./raster/blend { blend_pixel, fade_pixel }
import ./raster/picture { allows, color_at, own_color }
import ./tree { Layer, Located, Window, distant_ids_of, layers_of, locate }

// ---- Snapping ----

// A monitor's pixel goes to just those rectangles that its center is in. So however windows tile a
// part of the desktop, no pixel there is left out, and none is given to two of them.
pub proof fn a_pixel_goes_by_its_center(monitor: Monitor, rect: Rect, x: i32, y: i32) {
  claim monitor.round(rect).has(x, y)
    == (holds_center(monitor.scale, rect.x - monitor.x, rect.width, x)
      and holds_center(monitor.scale, rect.y - monitor.y, rect.height, y))
  claim if monitor.area().has(x, y) {
    monitor.snap(rect).has(x, y) == monitor.round(rect).has(x, y)
  }
}

// The windows that a plan puts at a pixel are just those that its center is in, from back to front,
// however they're nested and however far away their parents are. Each has its effective opacity.
pub proof fn nested_windows_get_their_pixels(
  windows: [Window],
  background: u32,
  monitor: Monitor,
  x: i32,
  y: i32,
) {
  require monitor.area().has(x, y)

  claim identical(
    planned_at(Scene(windows, background).plan(monitor), x, y),
    logically_at(locate(windows), monitor, x, y)
      .map(located => (located.window.id, located.opacity)),
  )

  all_get_their_pixels(locate(windows), monitor, x, y)
}

// Rectangles that touch on the desktop touch on the monitor.
pub proof fn neighbors_share_an_edge(monitor: Monitor, a: Rect, b: Rect) {
  claim if a.x + a.width == b.x { monitor.snap(a).right == monitor.snap(b).left }
  claim if a.y + a.height == b.y { monitor.snap(a).bottom == monitor.snap(b).top }
}

// The last logical edge goes to the last pixel edge, and every other goes to the nearest.
pub proof fn only_the_last_edge_is_moved(monitor: Monitor, rect: Rect) {
  spec (snapped, rounded) = (monitor.snap(rect), monitor.round(rect))
  spec (last_x, last_y) =
    (monitor.x + monitor.logical_size().0, monitor.y + monitor.logical_size().1)

  claim snapped.left == if rect.x == last_x { monitor.width } else { rounded.left }
  claim snapped.top == if rect.y == last_y { monitor.height } else { rounded.top }
  claim snapped.right == if rect.x + rect.width == last_x { monitor.width } else { rounded.right }
  claim snapped.bottom
    == if rect.y + rect.height == last_y { monitor.height } else { rounded.bottom }
}

// ---- Painting ----

// What a finished frame has at a pixel, given the front window of those that its center is in.
pub proof fn the_front_window_arrives_untouched(
  windows: [Window],
  background: u32,
  monitor: Monitor,
  x: i32,
  y: i32,
) {
  spec front = logically_at(locate(windows), monitor, x, y).last()
  spec painted = Scene(windows, background).paint_all([monitor])[0][y * monitor.width + x]

  require monitor.area().has(x, y)

  claim if front is none { painted == background }

  // An opaque pixel of a buffer that fits is there bit for bit, unless it's faded.
  claim if front is some(located)
      and located.opacity == 255
      and located.layer() is some(layer)
      and layer.window.buffer is some(drawn) {
    area = monitor.snap(layer.rect)
    if fits(drawn, layer.rect, monitor) {
      own = drawn.pixel(x - area.left, y - area.top)
      if drawn.format is :xrgb or own >= 0xff00_0000 { painted == own }
    }
  }

  // So is an opaque, flat color, whatever its buffer's size, and even at the window's edge.
  claim if front is some(located)
      and located.opacity == 255
      and located.window.buffer is some(drawn)
      and drawn.is_flat() {
    own = drawn.pixel(0, 0)
    if drawn.format is :xrgb or own >= 0xff00_0000 { painted == own }
  }

  the_front_window_has_the_color(locate(windows), background, monitor, x, y)
  prove (y * monitor.width + x) % monitor.width == x, (y * monitor.width + x) / monitor.width == y
}

// ---- Advice ----

// Each window that's on a monitor gets one piece of advice, which suits it, and no other gets any.
pub proof fn every_window_on_a_monitor_is_advised(
  windows: [Window],
  background: u32,
  monitors: [Monitor],
) {
  claim are_advised(
    on_any_of(monitors, locate(windows)),
    Scene(windows, background).advise(monitors),
    monitors,
  )

  all_are_advised(locate(windows), monitors)
}

// A buffer of the advised size is copied on the advised monitor.
pub proof fn taking_the_advice_is_sharp(layer: Layer, monitors: [Monitor]) {
  claim if advise(layer.window.id, layer.rect, monitors) is some(advised)
      and layer.window.buffer is some(drawn)
      and (drawn.width, drawn.height) == (advised.width, advised.height)
      and place(layer, monitors[advised.monitor]) is some(placed) {
    placed.method is :copied
  }
}

// ---- Full screen ----

// Plugging in more monitors, wherever they are, never makes a full-screen window draw at a smaller
// scale than its own monitor's. If it's advised its own, as it is when that's the only one, then
// it's advised that monitor's size.
pub proof fn no_other_monitor_coarsens_a_full_screen_window(
  window: Window,
  monitors: [Monitor],
  own: Size,
) {
  require own < monitors.size, fills(window, monitors[own])

  claim Scene([window]).advise(monitors) is [advised]
    and 0 <= advised.monitor < monitors.size
    and advised.scale.numerator * monitors[own].scale.denominator
      >= monitors[own].scale.numerator * advised.scale.denominator
    and (if advised.monitor == own {
      (advised.width, advised.height) == (monitors[own].width, monitors[own].height)
    })

  rect = Rect { x: window.x, y: window.y, width: window.width, height: window.height }
  filling_covers_the_monitor(window, monitors[own])
  if advise(window.id, rect, monitors) is some(given) {
    advice.filling_is_the_most(rect, own, monitors, given)
  }
}

// A full-screen buffer of the monitor's own size is copied to the whole frame, pixel for pixel.
pub proof fn a_full_screen_window_is_sharp(window: Window, monitor: Monitor, x: i32, y: i32) {
  require fills(window, monitor), monitor.area().has(x, y)

  claim if window.buffer is some(drawn)
      and (drawn.width, drawn.height) == (monitor.width, monitor.height) {
    own = drawn.pixel(x, y)
    Scene([window]).plan(monitor) is [placed]
      and placed.method is :copied
      and placed.area == monitor.area()
      and (if window.opacity == 255 and (drawn.format is :xrgb or own >= 0xff00_0000) {
        Scene([window]).paint_all([monitor])[0][y * monitor.width + x] == own
      })
  }

  filling_covers_the_monitor(window, monitor)
  one_gets_its_pixels(
    Located { window, x: window.x, y: window.y, opacity: window.opacity },
    monitor,
    x,
    y,
  )
  the_front_window_arrives_untouched([window], 0xff00_0000, monitor, x, y)
}

// ---- Fading ----

// A frame has the colors that it would have without the windows at 0, whatever their buffers are.
pub proof fn a_window_at_0_changes_no_color(
  windows: [Window],
  background: u32,
  monitor: Monitor,
  x: i32,
  y: i32,
) {
  spec scene = Scene(windows, background)
  spec at = y * monitor.width + x

  require monitor.area().has(x, y)

  claim allows(
    color_at(scene.plan(monitor).filter(placed => placed.opacity > 0), background, x, y),
    scene.paint_all([monitor])[0][at],
  )

  the_unseen_dont_matter(scene.plan(monitor), background, x, y)
}

// Fading isn't filtering, so each pixel still comes from just its own.
pub proof fn a_faded_full_screen_window_is_sharp(window: Window, monitor: Monitor, x: i32, y: i32) {
  spec at = y * monitor.width + x

  require fills(window, monitor), monitor.area().has(x, y), window.opacity < 255

  claim if window.buffer is some(drawn)
      and (drawn.width, drawn.height) == (monitor.width, monitor.height) {
    faded = fade_pixel(drawn.pixel(x, y), drawn.format, window.opacity)
    Scene([window]).paint_all([monitor])[0][at] == blend_pixel(faded, 0xff00_0000)
  }

  filling_covers_the_monitor(window, monitor)
  one_faded_copy(Scene([window]).plan(monitor), 0xff00_0000, x, y)
  prove at % monitor.width == x, at / monitor.width == y
}

// ---- Damage ----

// No pixel is left stale. One that's outside the damage already has the color that a whole paint
// would give it, and `paint_areas` gives the others theirs.
pub proof fn what_isnt_damaged_hasnt_changed(
  before: [Window],
  after: [Window],
  backgrounds: [u32; 2],
  monitors: [Monitor; 2],
  x: i32,
  y: i32,
) {
  spec (earlier, scene) = (Scene(before, backgrounds[0]), Scene(after, backgrounds[1]))
  spec at = y * monitors[1].width + x

  require monitors[1].area().has(x, y)
  require list_all_they_redrew(locate(before), locate(after))

  // The colors are only known where no stretched buffer of several colors shows.
  claim if not any_covers(scene.damage(monitors[1], earlier.record(monitors[0])), x, y)
      and color_at(earlier.plan(monitors[0]), backgrounds[0], x, y) is not none
      and color_at(scene.plan(monitors[1]), backgrounds[1], x, y) is not none {
    earlier.paint_all([monitors[0]])[0][at] == scene.paint_all([monitors[1]])[0][at]
  }

  undamaged_colors_agree(locate(before), locate(after), backgrounds, monitors, x, y)
  prove at % monitors[1].width == x, at / monitors[1].width == y
}

// Ids are counted over all the windows that have buffers, however far away they are.
pub proof fn every_drawn_window_is_counted(windows: [Window], id: Int) {
  spec all = locate(windows)

  claim drawn_ids(layers_of(all), distant_ids_of(all)).count_of(id) == drawn_with(id, all)

  all_are_counted(all, id)
}

// ---- Layouts ----

// These two are ordinary functions, since they're about whether a call panics or fails. They're
// only here to be proved, and nothing calls them.

// A caller can pass on any numbers that a client or the advice gives it. They're taken if they're
// in range and the pixels fit them, and are otherwise refused.
pub fn any_size_of_buffer_is_safe(
  pixels: [u32],
  width: Int,
  height: Int,
  format: Format,
  stride: Int?,
) -> Buffer fails BadLayout {
  claim never panics
  claim succeeds == is_layout(pixels.size, width, height, stride else width)

  Buffer(pixels, width, height, format, stride)
}

// So can it for a frame's stride.
pub fn any_stride_of_frame_is_safe(scene: Scene, monitor: Monitor, edit frame: [u32], stride: Int)
    fails BadLayout {
  claim never panics
  claim succeeds == is_layout(frame.size, monitor.width, monitor.height, stride)

  scene.paint(monitor, edit frame, stride)
}
