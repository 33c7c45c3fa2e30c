// Changes random desktops, and compares their damage with the model's and their frames with whole
// ones.

import hairline { Area, Buffer, Format, Length, Monitor, Opacity, Scale, Scene, Window }
import random { Rng }
import ./damage_model { Desktop }
import ./model

const noise = model.noise(2000, 1)
const scales = [Scale(1, 1), Scale(5, 4), Scale(3, 2), Scale(211, 120), Scale(2, 3)]

// A window and the pixels that it owns.
data Client { window: Window, pixels: List<u32>, width: Length, height: Length, format: Format }

fn any_client(edit rng: Rng, monitor: Monitor) -> Client {
  window = Window {
    id: rng.below(30),
    x: i32(rng.below(24) - 6),
    y: i32(rng.below(24) - 6),
    width: 1 + rng.below(20),
    height: 1 + rng.below(20),
    opacity: model.any_opacity(edit rng),
  }

  var width = 1 + rng.below(40), height = 1 + rng.below(12)
  if rng.below(2) == 0 and Scene([window]).advise([monitor]) is [advice] {
    (width, height) = (advice.width, advice.height)
  }

  pixels = copy noise[rng.below(500)..][..width * height]
  Client { window, pixels, width, height, format: Format.all[rng.below(2)] }
}

// Lists a rectangle, and changes every pixel of it.
fn Client.redraw(edit self, listed: Area) {
  @window.redrawn.push(listed)
  for at in 0..@pixels.size {
    if listed.has(at % @width, at / @width) { @pixels[at] = @pixels[at] +% 0x8181_8181 }
  }
}

fn change(edit clients: List<Client>, edit rng: Rng, monitor: Monitor) {
  if clients.is_empty() { return }

  at = rng.below(clients.size)
  match rng.below(13) {
    0 => _ = clients.remove(at)
    1 => {
      var opened = any_client(edit rng, monitor)
      opened.redraw(Area { left: 0, top: 0, right: opened.width, bottom: opened.height })
      clients.insert(at, opened)
    }
    2 => clients.swap(at, rng.below(clients.size))
    3 => rng.shuffle(edit clients)
    4 => clients[at].window.x += i32(rng.below(5) - 2)
    5 => clients[at].window.height += 1
    6 => clients[at].format = Format.all[rng.below(2)]
    7 => clients[at].window.opacity = model.any_opacity(edit rng)
    else => {
      (left, top) = (rng.below(clients[at].width + 3) - 2, rng.below(clients[at].height + 3) - 2)
      clients[at].redraw(Area { left, top, right: left + rng.below(6), bottom: top + rng.below(6) })
    }
  }
}

// The first few are children of a window that has no buffer, and has this opacity.
fn windows_of(clients: [Client], opacity: Opacity = 255) -> List<Window> {
  windows = clients.map(client => {
    Window {
      ..client.window,
      buffer: Buffer(client.pixels, client.width, client.height, client.format),
    }
  })

  half = windows.size / 2
  [Window { id: 0, width: 1, height: 1, children: copy windows[..half], opacity }] + windows[half..]
}

fn check_repaint(before: Desktop, after: Desktop) {
  (earlier, scene) =
    (Scene(before.windows, before.background), Scene(after.windows, after.background))
  damage = scene.damage(after.monitor, earlier.record(before.monitor))
  expect damage == damage_model.damage(before, after)

  var frame = earlier.paint_all([before.monitor])[0]
  scene.paint_areas(after.monitor, edit frame, damage)
  expect [frame] == scene.paint_all([after.monitor])
}

test "the damage is the model's, and repainting it gives the whole frame" (seed: u32) {
  var rng = random.new(seed)
  monitor = Monitor {
    width: 1 + rng.below(24),
    height: 1 + rng.below(36),
    scale: scales[rng.below(scales.size)],
  }

  earlier = List.filled_by(rng.below(9), _ => any_client(edit rng, monitor))
  var clients = copy earlier
  for _ in 0..rng.below(5) { change(edit clients, edit rng, monitor) }

  moved = Monitor { ..monitor, x: i32(rng.below(12) == 0) }
  opacity = model.any_opacity(edit rng)
  check_repaint(
    Desktop { windows: windows_of(earlier, opacity), background: 1, monitor },
    Desktop {
      windows: windows_of(clients, if rng.below(6) == 0 { rng.below(256) } else { opacity }),
      background: 1 + u32(rng.below(6) == 0),
      monitor: moved,
    },
  )
}

test "so it is with about as many areas as a list can have" (seed: u32) {
  var rng = random.new(seed)
  monitor = Monitor { width: 40, height: 36, scale: Scale(1, 1) }
  window = Window { id: 99, width: 40, height: 36 }
  pane = Client { window, pixels: copy noise[..40 * 36], width: 40, height: 36, format: :xrgb }
  earlier: List<Client> = [pane, any_client(edit rng, monitor)]
  var clients = copy earlier
  for _ in 0..300 + rng.below(200) {
    (left, top) = (1 + rng.below(38), 1 + rng.below(34))
    clients[0].redraw(Area { left, top, right: left + 1, bottom: top + 1 })
  }

  for _ in 0..rng.below(3) { change(edit clients, edit rng, monitor) }

  check_repaint(
    Desktop { windows: windows_of(earlier), background: 1, monitor },
    Desktop { windows: windows_of(clients), background: 1, monitor },
  )
}

test "so it is in a crowd, which is scanned" {
  var rng = random.new(u32(each(0..8)))
  monitor = Monitor { width: 70, height: 40, scale: Scale(2, 1) }
  earlier = List.filled_by(90, id => {
    window = Window { id, x: i32(rng.below(25)), y: i32(rng.below(12)), width: 12, height: 9 }
    format: Format = if id % 30 == 7 { :xrgb } else { :argb }
    Client { window, pixels: copy noise[id..][..24 * 18], width: 24, height: 18, format }
  })

  var clients = copy earlier
  for _ in 0..3 { change(edit clients, edit rng, monitor) }

  check_repaint(
    Desktop { windows: windows_of(earlier), background: 1, monitor },
    Desktop { windows: windows_of(clients), background: 1, monitor },
  )
}

test "no rectangle, position, size or scale is too extreme" (
  at: [i32; 4],
  size: [Length; 2],
  scale: Scale,
  redrawn: List<Area>,
) {
  monitor = Monitor { x: at[0], y: at[1], width: 9, height: 3, scale }
  buffer = Buffer(noise, 5, 4, :argb)
  window = Window { id: 0, x: at[2], y: at[3], width: size[0], height: size[1], buffer, redrawn }
  desktop = Desktop { windows: [window], background: 1, monitor }
  check_repaint(desktop, desktop)
}

test "any part of a huge window is repainted" {
  side = each(100_000, 0x7fff_ffff)
  scale = each(Scale(5, 4), Scale(65_535, 1), Scale(1, 1000))
  x = i32(side / 5 * each(0..=5))
  monitor = Monitor { x: x - 4, y: x - 1, width: 9, height: 3, scale }
  window = Window { id: 0, width: side, height: side }
  earlier = [Client { window, pixels: copy noise[..25], width: 5, height: 5, format: :xrgb }]
  var clients = copy earlier
  left = each(0..5)
  clients[0].redraw(Area { left, top: left, right: left + 1, bottom: left + 1 })
  check_repaint(
    Desktop { windows: windows_of(earlier), background: 1, monitor },
    Desktop { windows: windows_of(clients), background: 1, monitor },
  )
}
