// Plays the compositor and its clients for one frame. Three tiled windows lie across monitors at
// 125 and 150 percent. It prints what's done with each, and saves both monitors in desktop.ppm.

import hairline { Advice, Buffer, Length, Monitor, Scale, Scene, Window }
import io

const monitors = [
  Monitor { width: 500, height: 360, scale: Scale(5, 4) },
  Monitor { x: 400, width: 600, height: 360, scale: Scale(3, 2) },
]

table Client | color: u32 {
  editor     | 0xff35_5c7d
  sidebar    | 0xff2a_9d8f
  browser    | 0xffc8_8a3c
  menu       | 0xc090_9098
  terminal   | 0xff6c_5b7b
}

// What a client has drawn, at the size that it was advised.
data Drawing { advice: Advice, pixels: List<u32> }
type Drawings = Map<Int, Drawing>

// The tree is built anew for each frame, and borrows the clients' pixels.
fn layout(drawings: Drawings) -> List<Window> {
  var editor = window_of(drawings, :editor, 101, 21, 177, 197)
  editor.children.push(window_of(drawings, :sidebar, -79, 0, 79, 197))

  var browser = window_of(drawings, :browser, 278, 21, 287, 197)
  browser.children.push(window_of(drawings, :menu, -35, 31, 87, 75))

  [editor, browser, window_of(drawings, :terminal, 565, 21, 213, 197)]
}

fn window_of(
  drawings: Drawings,
  client: Client,
  x: i32,
  y: i32,
  width: Length,
  height: Length,
) -> Window {
  window = Window { id: Int(client), x, y, width, height }
  drawn = drawings.get(window.id) else return window
  Window { ..window, buffer: Buffer(drawn.pixels, drawn.advice.width, drawn.advice.height, :argb) }
}

// A client draws a grid of one-pixel lines, which shows any filtering.
fn draw(advice: Advice) -> List<u32> {
  color = Client.all[advice.id].color
  List.filled_by(advice.width * advice.height, at => {
    (x, y) = (at % advice.width, at / advice.width)
    if x % 16 == 8 or y % 16 == 8 { color + 0x0028_2828 } else { color }
  })
}

// Returns a PPM picture of the frames, side by side.
fn picture_of(frames: [List<u32>]) -> List<u8> {
  height = monitors[0].height
  var picture = concat(["P6 {monitors.sum(monitor => monitor.width)} {height} 255\n"])
  for y in 0..height {
    for index, monitor in monitors {
      for pixel in frames[index].chunk(y, monitor.width) { picture.extend(pixel.be_bytes()[1..]) }
    }
  }

  picture
}

fn main() {
  advised = Scene(layout(Map())).advise(monitors)
  drawings = Map.of(advised, advice => (advice.id, Drawing { advice, pixels: draw(advice) }))
  for advice in advised {
    name = Client.all[advice.id].name
    Console.print("{name} should draw {advice.width} by {advice.height}, at {advice.scale}")
  }

  windows = layout(drawings)
  scene = Scene(windows, background: 0xff14_1820)
  for monitor in monitors {
    methods = scene.plan(monitor).map(placed => "{Client.all[placed.id].name} {placed.method.name}")
    Console.print("At {monitor.scale}: {methods.join(", ")}")
  }

  io.save("desktop.ppm", picture_of(scene.paint_all(monitors)))
}
