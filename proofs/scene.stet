// Why what holds for each window holds for a whole scene.

part of proved

proof fn all_get_their_pixels(all: [Located], monitor: Monitor, x: i32, y: i32) {
  require monitor.area().has(x, y)
  claim identical(
    planned_at(plan_of(layers_of(all), monitor), x, y),
    logically_at(all, monitor, x, y).map(located => (located.window.id, located.opacity)),
  )

  if all.last() is some(last) {
    all_get_their_pixels(all[..all.size - 1], monitor, x, y)
    one_gets_its_pixels(last, monitor, x, y)
  }
}

proof fn filling_covers_the_monitor(window: Window, monitor: Monitor) {
  spec rect = Rect { x: window.x, y: window.y, width: window.width, height: window.height }

  require fills(window, monitor)

  claim identical(layers_of(locate([window])), [Layer { rect, opacity: window.opacity, window }])
  claim monitor.snap(rect) == monitor.area()
}

proof fn all_are_advised(all: [Located], monitors: [Monitor]) {
  claim are_advised(
    on_any_of(monitors, all),
    layers_of(all).filter_map(layer => advise(layer.window.id, layer.rect, monitors)),
    monitors,
  )

  if all.last() is some(last) {
    all_are_advised(all[..all.size - 1], monitors)
    prove every monitor in monitors {
      is_on(monitor, last)
        == (last.layer() is some(layer) and advice.has_logical_area(monitor, layer.rect))
    }
  }
}

proof fn the_front_window_has_the_color(
  all: [Located],
  background: u32,
  monitor: Monitor,
  x: i32,
  y: i32,
) {
  spec color = color_at(plan_of(layers_of(all), monitor), background, x, y)

  require monitor.area().has(x, y)

  claim if logically_at(all, monitor, x, y).last() is some(front) {
    front.layer() is some(layer)
      and place(layer, monitor) is some(placed)
      and placed.area.has(x, y)
      and (if own_color(placed, x, y) is some(own)
          and front.opacity == 255
          and (placed.buffer.format is :xrgb or own >= 0xff00_0000) {
            color == own
          })
  } else {
    color == background
  }

  if all.last() is some(last) {
    the_front_window_has_the_color(all[..all.size - 1], background, monitor, x, y)
    one_gets_its_pixels(last, monitor, x, y)
  }
}

proof fn one_faded_copy(plan: [Placement], background: u32, x: Int, y: Int) {
  claim if plan is [placed]
      and placed.opacity < 255
      and placed.matches()
      and placed.area.covers(x, y) {
    own = placed.buffer.pixel(x - placed.area.left, y - placed.area.top)
    color_at(plan, background, x, y)
      == blend_pixel(fade_pixel(own, placed.buffer.format, placed.opacity), background)
  }
}

proof fn the_unseen_dont_matter(plan: [Placement], background: u32, x: Int, y: Int) {
  claim color_at(plan, background, x, y)
    == color_at(plan.filter(placed => placed.opacity > 0), background, x, y)

  if plan.size > 0 {
    the_unseen_dont_matter(plan[..plan.size - 1], background, x, y)
  }
}

proof fn one_gets_its_pixels(located: Located, monitor: Monitor, x: i32, y: i32) {
  require monitor.area().has(x, y)
  claim has_center(located, monitor, x, y)
    == (located.layer() is some(layer) and monitor.snap(layer.rect).has(x, y))

  if located.layer() is some(layer) { a_pixel_goes_by_its_center(monitor, layer.rect, x, y) }
}
