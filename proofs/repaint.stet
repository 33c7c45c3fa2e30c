// Why a pixel that's outside the damage keeps its color.

part of proved

proof fn all_are_counted(all: [Located], id: Int) {
  claim drawn_ids(layers_of(all), distant_ids_of(all)).count_of(id) == drawn_with(id, all)

  if all.size > 0 { all_are_counted(all[..all.size - 1], id) }
}

spec fn agree(a: u32?, b: u32?) -> Bool { a is none or b is none or a == b }

// Returns the buffer's pixel that's under a stretched one, along one axis.
spec fn under(at: Int, source: Int, target: Int) -> Int {
  require 0 <= at < target, source > 0
  claim 0 <= result < source and result * target <= at * source < (result + 1) * target

  at * source / target
}

proof fn spreading_covers_whats_over(at: Int, start: Int, end: Int, source: Int, target: Int) {
  require 0 <= at < target, source > 0
  claim if start <= under(at, source, target) < end { spreads_to(at, start, end, source, target) }
}

proof fn unlisted_colors_agree(was: Placement, now: Placement, redrawn: [Area], x: Int, y: Int) {
  require now.is_valid(), look_of(was) == look_of(now), now.area.covers(x, y)
  require lists_its_changes(was.buffer, now.buffer, redrawn), not any_reaches(now, redrawn, x, y)
  claim agree(own_color(was, x, y), own_color(now, x, y))

  Placement { area, buffer, .. } = now
  (across, down) = (x - area.left, y - area.top)

  // A flat buffer has to list the pixel that's under this one, if its color changes.
  if not now.matches() {
    (width, height) = (area.right - area.left, area.bottom - area.top)
    (column, row) = (under(across, buffer.width, width), under(down, buffer.height, height))
    prove every listed in redrawn { not listed.covers(column, row) } by {
      // The same goes for each axis.
      spreading_covers_whats_over(across, listed.left, listed.right, buffer.width, width)
      spreading_covers_whats_over(down, listed.top, listed.bottom, buffer.height, height)
    }

    prove was.buffer.pixel(column, row) == buffer.pixel(column, row)
  }
}

// Whether the same windows show at the pixel, and nothing there has been redrawn.
spec fn is_still(
  was: [Layer],
  now: [Layer],
  backgrounds: [u32; 2],
  monitors: [Monitor; 2],
  x: Int,
  y: Int,
) -> Bool {
  shown = showing(looks_of(now, monitors[1]), x, y)
  showing(looks_of(was, monitors[0]), x, y).looks == shown.looks
    and (backgrounds[0] == backgrounds[1] or not shown.has_background)
    and not is_redrawn(now, monitors[1], x, y)
}

spec fn list_their_changes(was: [Layer], now: [Layer], id: Int) -> Bool {
  every a in was {
    every b in now {
      if a.window.id == id and b.window.id == id {
        lists_its_changes(a.window.buffer, b.window.buffer, b.window.redrawn)
      }
    }
  }
}

proof fn the_front_layer(layers: [Layer], monitor: Monitor) {
  spec (behind, placed) = (layers[..layers.size - 1], place(layers[layers.size - 1], monitor))

  require layers.size > 0

  claim if placed is some(front) {
    identical(plan_of(layers, monitor), plan_of(behind, monitor) + [front])
      and looks_of(layers, monitor) == looks_of(behind, monitor) + [look_of(front)]
  } else {
    identical(plan_of(layers, monitor), plan_of(behind, monitor))
      and looks_of(layers, monitor) == looks_of(behind, monitor)
  }
}

spec fn front_at(layers: [Layer], monitor: Monitor, x: Int, y: Int) -> Placement? {
  placed = try place(try layers.last(), monitor)
  if placed.area.covers(x, y) { placed } else { none }
}

proof fn still_colors_agree(
  was: [Layer],
  now: [Layer],
  backgrounds: [u32; 2],
  monitors: [Monitor; 2],
  x: Int,
  y: Int,
) {
  require is_still(was, now, backgrounds, monitors, x, y)
  require every look in showing(looks_of(now, monitors[1]), x, y).looks {
    list_their_changes(was, now, look.id)
  }

  decreases was.size + now.size

  claim agree(
    color_at(plan_of(was, monitors[0]), backgrounds[0], x, y),
    color_at(plan_of(now, monitors[1]), backgrounds[1], x, y),
  )

  if was.size > 0 { the_front_layer(was, monitors[0]) }
  if now.size > 0 { the_front_layer(now, monitors[1]) }
  if was.size > 0 and front_at(was, monitors[0], x, y) is none {
    still_colors_agree(was[..was.size - 1], now, backgrounds, monitors, x, y)
  } else if now.size > 0 and front_at(now, monitors[1], x, y) is none {
    still_colors_agree(was, now[..now.size - 1], backgrounds, monitors, x, y)
  } else if front_at(was, monitors[0], x, y) is some(a)
      and front_at(now, monitors[1], x, y) is some(b) {
    prove showing(looks_of(was, monitors[0]), x, y).looks[0] == look_of(a)
    prove showing(looks_of(now, monitors[1]), x, y).looks[0] == look_of(b)
    prove list_their_changes(was, now, b.id)
    unlisted_colors_agree(a, b, now[now.size - 1].window.redrawn, x, y)
    if is_see_through(b.buffer.format, b.opacity) {
      still_colors_agree(was[..was.size - 1], now[..now.size - 1], backgrounds, monitors, x, y)
    }
  }
}

proof fn undamaged_colors_agree(
  before: [Located],
  after: [Located],
  backgrounds: [u32; 2],
  monitors: [Monitor; 2],
  x: Int,
  y: Int,
) {
  spec (was, now) = (layers_of(before), layers_of(after))
  spec (old_ids, ids) =
    (drawn_ids(was, distant_ids_of(before)), drawn_ids(now, distant_ids_of(after)))
  spec shown = showing(looks_of(now, monitors[1]), x, y).looks

  require list_all_they_redrew(before, after)

  claim if is_still(was, now, backgrounds, monitors, x, y) and every look in shown {
    old_ids.count_of(look.id) <= 1 and ids.count_of(look.id) <= 1
  } {
    agree(
      color_at(plan_of(was, monitors[0]), backgrounds[0], x, y),
      color_at(plan_of(now, monitors[1]), backgrounds[1], x, y),
    )
  }

  if is_still(was, now, backgrounds, monitors, x, y) and every look in shown {
    old_ids.count_of(look.id) <= 1 and ids.count_of(look.id) <= 1
  } {
    prove every look in shown { list_their_changes(was, now, look.id) } by {
      all_are_counted(before, look.id)
      all_are_counted(after, look.id)
    }

    still_colors_agree(was, now, backgrounds, monitors, x, y)
  }
}
