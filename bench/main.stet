// Times frames of a 4K monitor at 125 percent, including building the scene.

import hairline { Area, BadLayout, Buffer, Format, Length, Monitor, Scale, Scene, Window }
import random

const monitor = Monitor { width: 3840, height: 2160, scale: Scale(5, 4) }

// Prints the median time that `paint` takes, and returns it.
fn time(title: Str, paint: fn(edit [u32]) fails BadLayout) -> Duration {
  var frame = List.filled(monitor.width * monitor.height, u32(0))
  times = List.filled_by(21, _ => {
    start = Clock.monotonic()
    paint(edit frame)
    Clock.monotonic() - start
  })

  median = times.sorted()[times.size / 2]
  checksum = frame.sum(pixel => Int(pixel))
  Console.print("{title.pad_end(36)} {"{median}".pad_start(10)}   checksum {checksum.hex(14)}")
  median
}

fn time_frames(title: Str, windows: [Window]) -> ignorable Duration {
  time(title, (edit frame) => Scene(windows).paint(monitor, edit frame))
}

// A caret and a clock are redrawn in the two front windows. One is copied, and the other stretched.
fn time_two_spots(take windows: List<Window>, whole: Duration) {
  windows[windows.size - 2].redrawn = [Area { left: 300, top: 200, right: 302, bottom: 224 }]
  windows[windows.size - 1].redrawn = [Area { left: 1400, top: 10, right: 1560, bottom: 50 }]
  var record = Scene(windows).record(monitor)
  if Scene(windows).damage(monitor, record).size != 2 { panic("both spots should show") }

  spots = time("  two spots, found and repainted", (edit frame) => {
    scene = Scene(windows)
    scene.paint_areas(monitor, edit frame, scene.damage(monitor, record))
    record = scene.record(monitor)
  })

  percent = 100.0 * spots.float_seconds() / whole.float_seconds()
  Console.print("  which is {percent.to_fixed(1)}% of a whole frame, and should be under 10%")
}

fn full_screen(pixels: [u32], width: Length, height: Length, format: Format = :xrgb) -> Window {
  Window { id: 0, width: 3072, height: 1728, buffer: Buffer(pixels, width, height, format) }
}

// A third of the windows are translucent, and half of them are stretched.
fn scattered(pixels: [u32], count: Size, side: Length) -> List<Window> {
  var rng = random.new(1)
  List.filled_by(count, id => {
    drawn = if id % 2 == 0 { side * 5 / 4 } else { side * 2 }
    format: Format = if id % 3 == 0 { :argb } else { :xrgb }
    buffer = Buffer(pixels[rng.below(pixels.size / 2)..], drawn, drawn, format)
    (x, y) = (i32(rng.below(3072 - side)), i32(rng.below(1728 - side)))
    Window { id, x, y, width: side, height: side, buffer }
  })
}

fn main() {
  pixels = List.filled_by(7680 * 4320, at => u32.wrap(at * 2_654_435_761))
  time_frames("copied", [full_screen(pixels, 3840, 2160)])
  time_frames("blended", [full_screen(pixels, 3840, 2160, :argb)])
  time_frames("faded", [Window { ..full_screen(pixels, 3840, 2160), opacity: 128 }])
  time_frames("enlarged from 100 percent", [full_screen(pixels, 3072, 1728)])
  time_frames("shrunk from 200 percent", [full_screen(pixels, 6144, 3456)])

  large = full_screen(pixels, 7680, 4320)
  time_frames("8K shrunk to a third", [Window { ..large, width: 2048, height: 1152 }])
  time_frames("8K shrunk to a thumbnail", [Window { ..large, width: 320, height: 180 }])
  desktop = scattered(pixels, 40, 800)
  whole = time_frames("40 large windows", desktop)
  time_two_spots(desktop, whole)
  time_frames("1,000 large windows", scattered(pixels, 1000, 800))
  time_frames("100,000 tiny windows", scattered(pixels, 100_000, 8))
}
